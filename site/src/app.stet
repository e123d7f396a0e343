import ./picture/scene { Viewpoint }
import ./ui/stage { Stage }

view Page() {
  <main class="park light"><Stage viewpoint={Viewpoint {}}/></main>
}

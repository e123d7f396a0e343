// Turns what she types, and what she drags on a plan, into walls.
import ../rules/design { Edit, Extent, grid }
import ../rules/space { Span }

pub table Axis | label: Str | ahead: Str | behind: Str {
  east         | "East"     | "east"     | "west"
  north        | "North"    | "north"    | "south"
  ana          | "Ana"      | "ana"      | "kata"
}

// What the fields hold before she has chosen a wall.
pub const first_wall = Extent { east: Span(100, 130), north: Span(-100, 100), ana: Span(-100, 100) }

pub fn Axis.span_of(self, wall: Extent) -> Span {
  match self {
    :east => wall.east
    :north => wall.north
    :ana => wall.ana
  }
}

// The from and the to of each direction, in turn.
pub fn as_typed(wall: Extent) -> List<Text> {
  Axis.all.flat_map(axis => ["{axis.span_of(wall).low}", "{axis.span_of(wall).high}"])
}

pub fn read_typed(typed: [Text]) -> Extent? {
  [west, east, south, north, kata, ana] =
    typed.filter_map(text => text.trim().replace("−", "-").to_int()) else return none
  Extent { east: Span(west, east), north: Span(south, north), ana: Span(kata, ana) }
}

pub table Plan | label: Str   | right: Axis | up: Axis {
  east_north   | "East–north" | :east       | :north
  ana_north    | "Ana–north"  | :ana        | :north
  east_ana     | "East–ana"   | :east       | :ana
}

// A place on a plan, in centimeters from the middle.
pub data Mark { right: Int, up: Int }

// A wall that's dropped here is removed. It's below the plot, and clear of any handle.
pub const bin_right = Span(-600, 600)
pub const bin_up = Span(-740, -620)

// Handles stand this far outside a wall, so that even a thin one can be held by its middle.
const handle_distance = 50
const handle_reach = 40
const wall_reach = 25

// Which ends of a span follow the pointer.
pub type Grip = neither | low | high | both

pub data Handle { at: Mark, right: Grip, up: Grip }

pub fn Plan.handles(self, wall: Extent) -> List<Handle> {
  (right, up) =
    (@right.span_of(wall).widened(handle_distance), @up.span_of(wall).widened(handle_distance))
  [
    Handle { at: Mark { right: right.low, up: up.middle() }, right: :low, up: :neither },
    Handle { at: Mark { right: right.high, up: up.middle() }, right: :high, up: :neither },
    Handle { at: Mark { right: right.middle(), up: up.low }, right: :neither, up: :low },
    Handle { at: Mark { right: right.middle(), up: up.high }, right: :neither, up: :high },
  ]
}

pub fn Plan.area(self, wall: Extent) -> Int {
  @right.span_of(wall).length() * @up.span_of(wall).length()
}

// A mouse, a finger or a pen. `x` and `y` are its pixels in the window.
pub data Pointer { id: Int, is_mouse: Bool, x: F64, y: F64, at: Mark }

// A press is a tap, which only chooses, until it has gone far enough in two ways. A finger or a pen
// slips on the glass whatever the plan's size, so it first has to pass 10 pixels. Then any pointer
// has to go 20 cm on the plan. A press never goes back a stage.
type Stage = within_pixels | within_centimeters | dragging

// The browser's positions are a little inexact, so this is a hair over 10.
const tap_pixels = 10.01
const least_drag = 20

// `index` is the wall that's held, and is none while a new one is drawn. `right` and `up` are how
// it's gripped.
pub type Drag {
  pub readonly index: Size?,
  plan: Plan,
  wall: Extent,
  right: Grip = :both,
  up: Grip = :both,
  from: Pointer,
  to: Mark,
  stage: Stage,
}

fn Drag.new(plan: Plan, index: Size?, wall: Extent, from: Pointer) -> Drag {
  stage: Stage = if from.is_mouse { :within_centimeters } else { :within_pixels }
  Drag { index, plan, wall, from, to: from.at, stage }
}

// A new wall is two meters deep in the direction that the plan doesn't show.
pub fn Plan.draw_from(self, from: Pointer) -> Drag {
  deep = Span(-100, 100)
  Drag(self, none, Extent { east: deep, north: deep, ana: deep }, from)
}

// It takes a handle of the chosen wall, or else the smallest wall that's there, or else draws one.
pub fn Plan.press(self, from: Pointer, walls: [Extent], chosen: Size?) -> Drag {
  if chosen is some(index)
      and @handles(walls[index]).first_where(near => distance(near.at, from.at) <= handle_reach)
        is some(held) {
    return Drag { ..Drag(self, index, walls[index], from), right: held.right, up: held.up }
  }

  under = List.filled_by(walls.size, index => Size(index)).filter(index => {
    @right.span_of(walls[index]).widened(wall_reach).has(from.at.right)
      and @up.span_of(walls[index]).widened(wall_reach).has(from.at.up)
  })

  index = under.min_by(other => (@area(walls[other]), other != chosen)) else return @draw_from(from)
  Drag(self, index, walls[index], from)
}

fn distance(a: Mark, b: Mark) -> Int { max((a.right - b.right).abs(), (a.up - b.up).abs()) }

// It follows only the pointer that began it.
pub fn Drag.follow(edit self, moved: Pointer) {
  if moved.id != @from.id { return }
  @to = moved.at
  if @stage == :within_pixels and (moved.x - @from.x).hypot(moved.y - @from.y) > tap_pixels {
    @stage = :within_centimeters
  }

  if @stage == :within_centimeters and distance(@from.at, @to) >= least_drag { @stage = :dragging }
}

// What letting go would ask for, which may break a rule. It's none for a tap.
pub fn Drag.wanted(self) -> Edit? {
  if @stage != :dragging { return none }
  (from, to) = (@from.at, @to)
  index =
    @index else return :add(@with_spans(between(from.right, to.right), between(from.up, to.up)))
  if bin_right.has(to.right) and bin_up.has(to.up) { return :remove(index) }
  right = pulled(@plan.right.span_of(@wall), @right, to.right - from.right)
  up = pulled(@plan.up.span_of(@wall), @up, to.up - from.up)
  :change(index, @with_spans(right, up))
}

fn Drag.with_spans(self, right: Span, up: Span) -> Extent {
  match @plan {
    :east_north => Extent { ..@wall, east: right, north: up }
    :ana_north => Extent { ..@wall, ana: right, north: up }
    :east_ana => Extent { ..@wall, east: right, ana: up }
  }
}

// A straight stroke draws the thinnest wall.
fn between(a: Int, b: Int) -> Span {
  low = on_grid(min(a, b))
  Span(low, max(on_grid(max(a, b)), low + grid))
}

fn pulled(span: Span, grip: Grip, by: Int) -> Span {
  match grip {
    :neither => span
    :low => Span(span.low + on_grid(by), span.high)
    :high => Span(span.low, span.high + on_grid(by))
    :both => span.shifted(on_grid(by))
  }
}

fn on_grid(centimeters: Int) -> Int { (centimeters + grid / 2).floor_div(grid) * grid }

expect read_typed(as_typed(first_wall)) == first_wall
expect read_typed(["100", " 130 ", "−100", "+100", "-100", "100"]) == first_wall
expect read_typed(["100", each("", "1.5", "ten"), "-100", "100", "-100", "100"]) is none

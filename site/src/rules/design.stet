// The name and the walls of a courtyard that a visitor builds. Its types keep the building rules.
import ./space { Span }

pub const most_characters = 40
pub const most_walls = 24

// These are in centimeters, and the last two are from the middle of the plot.
pub const grid = 10
pub const plot_reach = 500
pub const prize_room = 80

pub type Flaw =
  | bad_name
  | blank_name
  | too_many_walls
  | off_plot
  | off_grid
  | backward
  | near_middle

// Measured from the middle of the plot. An Extent is whatever is asked for, and a Wall keeps the
// rules.
pub data Extent { east: Span, north: Span, ana: Span }

pub type Wall { pub readonly extent: Extent }
  claim @extent.keeps_the_rules()

pub spec fn Extent.keeps_the_rules(self) -> Bool {
  is_allowed(@east)
    and is_allowed(@north)
    and is_allowed(@ana)
    and not (is_near_middle(@east) and is_near_middle(@north) and is_near_middle(@ana))
}

spec fn is_allowed(span: Span) -> Bool {
  -500 <= span.low < span.high <= 500 and span.low % 10 == 0 and span.high % 10 == 0
}

spec fn is_near_middle(span: Span) -> Bool { span.low < 80 and span.high > -80 }

pub fn Wall.new(extent: Extent) -> Wall {
  claim succeeds == extent.keeps_the_rules()
  claim if succeeds { result.extent == extent }

  check_span(extent.east)
  check_span(extent.north)
  check_span(extent.ana)
  middle = Span.around(0, prize_room - 1)
  if extent.east.meets(middle) and extent.north.meets(middle) and extent.ana.meets(middle) {
    fail Flaw.near_middle
  }

  Wall { extent }
}

fn check_span(span: Span) {
  plot = Span.around(0, plot_reach)
  if not plot.has(span.low) or not plot.has(span.high) { fail Flaw.off_plot }
  if span.low % grid != 0 or span.high % grid != 0 { fail Flaw.off_grid }
  if span.low >= span.high { fail Flaw.backward }
}

pub type Design { pub readonly name: Text, pub readonly walls: List<Wall> }
  claim 1 <= @name.char_count() <= 40 and @walls.size <= 24
  claim not @name.is_blank()

pub fn Design.new(name: Str, take walls: List<Wall>) -> Design {
  claim succeeds == (1 <= name.char_count() <= 40 and not name.is_blank() and old walls.size <= 24)
  claim if succeeds { result.name == name and result.walls == old walls }

  if not (1 <= name.char_count() <= most_characters) { fail Flaw.bad_name }
  if name.is_blank() { fail Flaw.blank_name }
  if walls.size > most_walls { fail Flaw.too_many_walls }
  Design { name, walls }
}

// What she has before she builds anything.
pub const blank = Design { name: "My courtyard", walls: [] }

// A wall is known by its position in the list.
pub type Edit =
  | rename(Text)
  | start_from(List<Extent>)
  | add(Extent)
  | change(Size, Extent)
  | remove(Size)

pub fn Design.edited(self, chosen: Edit) -> Design {
  var walls = copy @walls
  match chosen {
    :rename(name) => return Design(name, walls)
    :start_from(extents) => walls = extents.map(extent => Wall(extent))
    :add(extent) => walls.push(Wall(extent))
    :change(index, extent) => walls[index] = Wall(extent)
    :remove(index) => _ = walls.remove(index)
  }

  Design(@name, walls)
}

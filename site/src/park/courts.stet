// The five courtyards. In the home slice each is closed on every side.
import ../rules/angle { degree, quarter_turn }
import ../rules/route { Move }
import ../rules/space { Area, Hyperball, Span }
import ../rules/world { Prize }
import ./color { Color, ana_rose, kata_blue }
import ./exhibit { Exhibit, Part, Plot }

// One move of the way in, with what the guide says about it.
pub data Leg { move: Move, words: Text }

// `reach` is from the middle to the outside of a wall, and `way_in` starts at the doorstep.
pub data Court { exhibit: Exhibit, reach: Int, way_in: List<Leg> }

pub const all: List<Court> = [thin_court(), cup(), keyhole(), nest(), slant()]

const thickness = 30
pub const height = Span(0, 150)

pub fn Court.prize(self) -> Prize {
  plot = @exhibit.plot
  Prize {
    jewel: jewel_on(plot),
    room: square_on(plot, @reach - thickness / 2),
    footprint: square_on(plot, @reach),
    route: plot.approach() + @way_in.map(leg => leg.move),
  }
}

fn square_on(plot: Plot, reach: Int) -> Area {
  plot.area(Span.around(0, reach), Span.around(0, reach))
}

pub fn jewel_on(plot: Plot) -> Hyperball {
  Hyperball { east: plot.east, north: plot.north, up: 95, ana: 0, radius: 50 }
}

fn Leg.new(move: Move, words: Str) -> Leg { Leg { move, words } }

fn thin_court() -> Court {
  plot = Plot(0, 0)
  note = "Four walls and no door. But the walls reach only a little way into the fourth direction."
    + " Give your slice a quarter turn, and walk around them to the golden prize."
  parts = four_walls(plot, 300, Span(-130, 130), Color(0xf3dcb4))
  way_in: List<Leg> = [
    Leg(
      :turn(quarter_turn),
      "A quarter turn swaps east for ana, the fourth direction. The side walls leave your slice.",
    ),
    Leg(:across(220), "The front wall is short in this direction, so step past its end."),
    Leg(:north(550), "You're beside the courtyard now, in a direction that it never guarded."),
    Leg(:across(-220), "Step back in."),
    Leg(:turn(-quarter_turn), "Turn home, and the four walls close around you."),
  ]

  Court { exhibit: Exhibit { name: "The Thin Court", note, plot, parts }, reach: 300, way_in }
}

fn cup() -> Court {
  plot = Plot(-1, 1)
  note = "This builder had heard of ana, and added a fifth wall. A room here needs six."
  parts = four_walls(plot, 300, Span(-250, 250), Color(0xf0a678)) + [ana_wall(plot, 300, 250)]
  way_in: List<Leg> = [
    Leg(:turn(quarter_turn), "A quarter turn shows the fifth wall, on the ana side."),
    Leg(:across(-340), "So go the other way, toward kata."),
    Leg(:north(550), "This side of the cup is wide open."),
    Leg(:across(340), "Walk in."),
    Leg(:turn(-quarter_turn), "Turn home, and the opening is nowhere to be seen."),
  ]

  Court { exhibit: Exhibit { name: "The Cup", note, plot, parts }, reach: 300, way_in }
}

fn keyhole() -> Court {
  plot = Plot(1, 1)
  note = "All six walls are here, but the ana wall has a slot near its east end."
    + " Where you stand when you turn decides which slice you get."
  parts = four_walls(plot, 300, Span(-250, 250), Color(0xb9dfd0)) + [
    kata_wall(plot, 300, 250),
    plot.box(Span(-300, 110), Span(-300, 300), height, Span(250, 280), ana_rose),
    plot.box(Span(240, 300), Span(-300, 300), height, Span(250, 280), ana_rose),
  ]
  way_in: List<Leg> = [
    Leg(:across(175), "First step east, to line up with the slot."),
    Leg(:turn(quarter_turn), "This slice passes through the slot, so it misses the ana wall."),
    Leg(:across(350), "Go out toward ana."),
    Leg(:north(550), "The wall is on both sides of your slice, but it isn't in it."),
    Leg(:across(-350), "What you can't see can't stop you."),
    Leg(:turn(-quarter_turn), "The prize isn't in this slice either. Turn home to find it."),
    Leg(:across(-175), "There it is."),
  ]

  Court { exhibit: Exhibit { name: "The Keyhole", note, plot, parts }, reach: 300, way_in }
}

fn nest() -> Court {
  plot = Plot(0, 2)
  note = "One cup sits inside another, and they open in opposite directions."
  parts = four_walls(plot, 450, Span(-420, 420), Color(0xcdbcec))
    + four_walls(plot, 200, Span(-170, 170), Color(0xf6efe0))
    + [kata_wall(plot, 450, 420), ana_wall(plot, 200, 170)]
  way_in: List<Leg> = [
    Leg(:turn(quarter_turn), "A quarter turn opens the two courts into a small maze."),
    Leg(:across(500), "The outer one opens toward ana."),
    Leg(:north(240), "Go around the end of its wall."),
    Leg(:across(-790), "The inner one opens toward kata, so cross to the other side."),
    Leg(:north(310), "Go around once more."),
    Leg(:across(290), "Walk in."),
    Leg(:turn(-quarter_turn), "Turn home, and there are eight walls around you."),
  ]

  Court { exhibit: Exhibit { name: "The Nest", note, plot, parts }, reach: 450, way_in }
}

fn slant() -> Court {
  (plot, stone) = (Plot(0, 3), Color(0x8d93b8))
  note = "It's shut at home, and shut after a quarter turn."
    + " Stand before the middle of the front wall, turn slowly, and watch the right side."
  parts = all_but_east_wall(plot, 300, Span(-450, 450), stone) + [
    east_wall(plot, 300, Span(-450, 200), stone),
    east_wall(plot, 300, Span(390, 450), stone),
    ana_wall(plot, 300, 450),
    kata_wall(plot, 300, 450),
  ]
  way_in: List<Leg> = [
    Leg(
      :turn(45 * degree),
      "Turn just halfway. The east wall has a door, three meters toward ana.",
    ),
    Leg(:across(520), "Each step now takes you east and ana at once."),
    Leg(:north(550), "This slice runs through both the door and the prize."),
    Leg(:across(-520), "Walk straight in."),
    Leg(:turn(-45 * degree), "Turn home, and the door is gone."),
  ]

  Court { exhibit: Exhibit { name: "The Slant", note, plot, parts }, reach: 300, way_in }
}

fn four_walls(plot: Plot, reach: Int, ana: Span, color: Color) -> List<Part> {
  all_but_east_wall(plot, reach, ana, color) + [east_wall(plot, reach, ana, color)]
}

fn all_but_east_wall(plot: Plot, reach: Int, ana: Span, color: Color) -> List<Part> {
  inner = reach - thickness
  [
    plot.box(Span(-reach, reach), Span(-reach, -inner), height, ana, color),
    plot.box(Span(-reach, reach), Span(inner, reach), height, ana, color),
    plot.box(Span(-reach, -inner), Span(-inner, inner), height, ana, color),
  ]
}

fn east_wall(plot: Plot, reach: Int, ana: Span, color: Color) -> Part {
  inner = reach - thickness
  plot.box(Span(inner, reach), Span(-inner, inner), height, ana, color)
}

fn ana_wall(plot: Plot, reach: Int, distance: Int) -> Part {
  floor = Span(-reach, reach)
  plot.box(floor, floor, height, Span(distance, distance + thickness), ana_rose)
}

fn kata_wall(plot: Plot, reach: Int, distance: Int) -> Part {
  floor = Span(-reach, reach)
  plot.box(floor, floor, height, Span(-distance - thickness, -distance), kata_blue)
}

// Four-dimensional space, and the solids in it. The fourth direction is called ana, and its
// opposite is kata. Lengths are whole centimeters, unless their name says that they're fine.
import ./angle { fine }

// The whole numbers from `low` to `high`, including both. It's empty if `low` is the greater.
pub data Span { low: Int, high: Int }

pub fn Span.new(low: Int, high: Int) -> Span { Span { low, high } }
pub fn Span.around(middle: Int, reach: Int) -> Span { Span(middle - reach, middle + reach) }

pub fn Span.has(self, n: Int) -> Bool { @low <= n <= @high }
pub fn Span.is_empty(self) -> Bool { @low > @high }
pub fn Span.length(self) -> Int { @high - @low }
pub fn Span.middle(self) -> Int { (@low + @high) / 2 }
pub fn Span.nearest(self, n: Int) -> Int { max(@low, min(n, @high)) }
pub fn Span.shifted(self, by: Int) -> Span { Span(@low + by, @high + by) }
pub fn Span.widened(self, by: Int) -> Span { Span(@low - by, @high + by) }
pub fn Span.in_fine_units(self) -> Span { Span(@low * fine, @high * fine) }

pub fn Span.shared_with(self, other: Span) -> Span {
  Span(max(@low, other.low), min(@high, other.high))
}

pub fn Span.covers(self, other: Span) -> Bool { @low <= other.low and other.high <= @high }
pub fn Span.meets(self, other: Span) -> Bool { max(@low, other.low) <= min(@high, other.high) }

// The shortest span that covers them all.
pub fn span_over(spans: [Span]) -> Span {
  require not spans.is_empty()
  claim every span in spans { result.covers(span) }
  claim any span in spans { span.low == result.low }
  claim any span in spans { span.high == result.high }

  var whole = spans[0]
  for span in spans {
    whole = Span(min(whole.low, span.low), max(whole.high, span.high))
  }

  whole
}

// East and ana are measured finely, so that a step along a turned slice lands exactly on a Point.
pub spec data Point { fine_east: Int, north: Int, up: Int, fine_ana: Int }

// A rectangle of the park's ground, including its edges. It's the same wherever one is in ana.
pub data Area { east: Span, north: Span }

pub fn Area.covers(self, other: Area) -> Bool {
  @east.covers(other.east) and @north.covers(other.north)
}

pub data Hyperbox { east: Span, north: Span, up: Span, ana: Span }
pub data Hyperball { east: Int, north: Int, up: Int, ana: Int, radius: Int }

pub fn Hyperbox.meets(self, other: Hyperbox) -> Bool {
  @east.meets(other.east)
    and @north.meets(other.north)
    and @up.meets(other.up)
    and @ana.meets(other.ana)
}

pub fn Hyperbox.covers(self, other: Hyperbox) -> Bool {
  @east.covers(other.east)
    and @north.covers(other.north)
    and @up.covers(other.up)
    and @ana.covers(other.ana)
}

// A wall is a thin box.
pub type Solid = box(Hyperbox) | ball(Hyperball)

pub fn Solid.bounds(self) -> Hyperbox {
  match self {
    :box(box) => box
    :ball(ball) => Hyperbox {
      east: Span.around(ball.east, ball.radius),
      north: Span.around(ball.north, ball.radius),
      up: Span.around(ball.up, ball.radius),
      ana: Span.around(ball.ana, ball.radius),
    }
  }
}

// It's false only if they have no point in common.
pub fn Solid.may_meet(self, region: Hyperbox) -> Bool {
  claim every point: Point {
    if @has(point) and Solid.box(region).has(point) { result }
  }

  match self {
    :box(box) => box.north.meets(region.north) and box.meets(region)
    :ball(ball) => {
      reach = ball.radius.abs()
      prove every point: Point {
        if @has(point) {
          (point.fine_east - ball.east * fine).abs() <= reach * fine
            and (point.north - ball.north).abs() <= reach
            and (point.fine_ana - ball.ana * fine).abs() <= reach * fine
        }
      } by {
        ball_is_within_radius(Hyperball { ..ball, radius: reach }, point)
      }

      region.north.low - reach <= ball.north <= region.north.high + reach
        and region.east.low - reach <= ball.east <= region.east.high + reach
        and region.ana.low - reach <= ball.ana <= region.ana.high + reach
    }
  }
}

// This is what it means to be in a solid. The claims about slices and walking all rest on it.
pub spec fn Solid.has(self, point: Point) -> Bool {
  match self {
    :box(box) => box.east.low * fine <= point.fine_east <= box.east.high * fine
      and box.north.low <= point.north <= box.north.high
      and box.up.low <= point.up <= box.up.high
      and box.ana.low * fine <= point.fine_ana <= box.ana.high * fine
    :ball(ball) => {
      east = point.fine_east - ball.east * fine
      north = point.north - ball.north
      up = point.up - ball.up
      ana = point.fine_ana - ball.ana * fine
      east * east + ana * ana + (north * north + up * up) * fine * fine
        <= ball.radius * ball.radius * fine * fine
    }
  }
}

pub proof fn ball_is_within_radius(ball: Hyperball, point: Point) {
  require ball.radius >= 0
  claim if Solid.ball(ball).has(point) {
    (point.fine_east - ball.east * fine).abs() <= ball.radius * fine
      and (point.north - ball.north).abs() <= ball.radius
      and (point.fine_ana - ball.ana * fine).abs() <= ball.radius * fine
  }

  // None of the four squares is negative, so none is more than their sum.
  if Solid.ball(ball).has(point) {
    is_within_root(point.fine_east - ball.east * fine, ball.radius * fine)
    is_within_root(point.north - ball.north, ball.radius)
    is_within_root(point.fine_ana - ball.ana * fine, ball.radius * fine)
    is_within_root(point.up - ball.up, ball.radius)
  }
}

proof fn is_within_root(n: Int, root: Int) {
  require root >= 0
  claim n * n >= 0
  claim if n * n <= root * root { n.abs() <= root }
}

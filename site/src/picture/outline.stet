// Convex polygons on the screen.

pub data Pixel { x: F64, y: F64 }
pub Pixel is vector

pub data Frame { left: F64, top: F64, right: F64, bottom: F64 }

// The frame around no pixels overlaps nothing.
pub fn Frame.around(pixels: [Pixel]) -> Frame {
  far = F64.infinity()
  var frame = Frame { left: far, top: far, right: -far, bottom: -far }
  for pixel in pixels {
    frame.left = min(frame.left, pixel.x)
    frame.top = min(frame.top, pixel.y)
    frame.right = max(frame.right, pixel.x)
    frame.bottom = max(frame.bottom, pixel.y)
  }

  frame
}

pub fn Frame.corners(self) -> List<Pixel> {
  [(@left, @top), (@right, @top), (@right, @bottom), (@left, @bottom)].map(((x, y)) => Pixel {
    x,
    y,
  })
}

pub fn Frame.widened(self, by: F64) -> Frame {
  Frame { left: @left - by, top: @top - by, right: @right + by, bottom: @bottom + by }
}

// The mean of a polygon's corners, which is always inside it.
pub fn middle_of(polygon: [Pixel]) -> Pixel? {
  var total = try polygon.first()
  for corner in polygon[1..] { total = total + corner }
  total / F64(polygon.size)
}

// The part of a polygon that's in this frame.
pub fn Frame.clip(self, polygon: [Pixel]) -> List<Pixel> {
  upright = trimmed(trimmed(polygon, pixel => pixel.x - @left), pixel => @right - pixel.x)
  trimmed(trimmed(upright, pixel => pixel.y - @top), pixel => @bottom - pixel.y)
}

// Cuts a polygon along the line where `margin` is zero, and drops the side where it's negative.
fn trimmed(polygon: [Pixel], margin: fn(Pixel) -> F64) -> List<Pixel> {
  var kept = List<Pixel>()
  for index, corner in polygon {
    next = polygon[(index + 1) % polygon.size]
    (here, there) = (margin(corner), margin(next))
    if here >= 0.0 { kept.push(corner) }
    if (here >= 0.0) != (there >= 0.0) {
      kept.push(corner + (next - corner) * (here / (here - there)))
    }
  }

  kept
}

pub fn Frame.overlaps(self, other: Frame) -> Bool {
  @left < other.right and other.left < @right and @top < other.bottom and other.top < @bottom
}

// The convex hull, by Andrew's monotone chain.
pub fn hull(pixels: [Pixel]) -> List<Pixel> {
  var sorted = pixels.list()
  sorted.sort_with((a, b) => a.x < b.x or (a.x == b.x and a.y < b.y))
  half_hull(sorted) + half_hull(sorted.reversed())
}

fn half_hull(sorted: [Pixel]) -> List<Pixel> {
  var chain = List<Pixel>()
  for pixel in sorted {
    while chain.size >= 2 and bend(chain[chain.size - 2], chain[chain.size - 1], pixel) <= 0.0 {
      _ = chain.pop()
    }

    chain.push(pixel)
  }

  _ = chain.pop()
  chain
}

// Either polygon may run clockwise or counterclockwise, and a single pixel counts as one.
pub fn overlap(a: [Pixel], b: [Pixel]) -> Bool {
  Frame.around(a).overlaps(Frame.around(b))
    and not has_parting_edge(a, b)
    and not has_parting_edge(b, a)
}

fn has_parting_edge(polygon: [Pixel], others: [Pixel]) -> Bool {
  var area = 0.0
  for index in 2..polygon.size { area += bend(polygon[0], polygon[index - 1], polygon[index]) }
  inward = if area < 0.0 { -1.0 } else { 1.0 }
  for index, corner in polygon {
    next = polygon[(index + 1) % polygon.size]
    if others.all(other => inward * bend(corner, next, other) < 0.0) { return true }
  }

  false
}

// Its sign says which side of the line from `a` to `b` has `c` on it.
fn bend(a: Pixel, b: Pixel, c: Pixel) -> F64 {
  (b.x - a.x) * (c.y - a.y) - (b.y - a.y) * (c.x - a.x)
}

test "a hull keeps the corners in order, and drops what's inside or repeated" {
  corners = [(0.0, 0.0), (4.0, 0.0), (4.0, 4.0), (0.0, 4.0)].map(((x, y)) => Pixel { x, y })
  expect hull(corners.reversed() + [Pixel { x: 1.0, y: 2.0 }, corners[2]]) == corners
  expect hull([]).is_empty()
}

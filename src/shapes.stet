// The shapes that a scene is drawn with. x grows to the right, and y grows downward.
import vectors { Vec2, vec2 }

// A drawing is in whole units, so that its opening can be fitted exactly. The range keeps every
// product of coordinates exact, as an Int and as a float.
pub const max_coordinate = 1_000_000

pub type Coordinate = Int where -max_coordinate <= it <= max_coordinate
pub type Length = Int where 1 <= it <= max_coordinate

// A spot on the drawing's grid.
pub data Spot { x: Coordinate, y: Coordinate }

// Any position at all, such as one that a pixel is traced back to.
pub type Point = Vec2<F64>

pub type Corners = List<Spot> where it.size >= 3
pub type Outline = polygon(Corners) | circle(center: Spot, radius: Length)

// A circle reaches as much as its radius beyond the range of a Coordinate.
pub type Edge = Int where -2 * max_coordinate <= it <= 2 * max_coordinate
pub data Bounds { left: Edge, top: Edge, right: Edge, bottom: Edge }

// An outline, with the smallest box around it, which rules most points out quickly.
pub type Shape {
  pub readonly outline: Outline,
  pub readonly bounds: Bounds,

  // The box's corners as floats, since every sample is compared with them.
  low: Point,
  high: Point,
}
  claim is_around(@bounds, @outline) and touches_each_side(@outline, @bounds)
  claim @bounds.left < @bounds.right and @bounds.top < @bounds.bottom
  claim @low == vec2(F64(@bounds.left), F64(@bounds.top))
  claim @high == vec2(F64(@bounds.right), F64(@bounds.bottom))

pub fn Spot.point(self) -> Point { vec2(F64(@x), F64(@y)) }

fn Bounds.low(self) -> Point { vec2(F64(@left), F64(@top)) }
fn Bounds.high(self) -> Point { vec2(F64(@right), F64(@bottom)) }

pub fn circle(center: Spot, radius: Length) -> Shape {
  claim result.outline == :circle(center, radius)

  bounds = Bounds {
    left: center.x - radius,
    top: center.y - radius,
    right: center.x + radius,
    bottom: center.y + radius,
  }

  Shape { outline: :circle(center, radius), bounds, low: bounds.low(), high: bounds.high() }
}

// Returns none if the corners enclose nothing, because they're all on one line.
pub fn polygon(take corners: List<Spot>) -> Shape? {
  claim if result is some(shape) { shape.outline is :polygon(kept) and kept == old corners }

  if corners.size < 3 or are_in_line(corners) { return none }
  first = corners[0]
  var bounds = Bounds { left: first.x, top: first.y, right: first.x, bottom: first.y }
  for at, corner in corners {
    invariant every done in corners[..at] { holds(bounds, done) }
    invariant any on in corners { on.x == bounds.left }
    invariant any on in corners { on.y == bounds.top }
    invariant any on in corners { on.x == bounds.right }
    invariant any on in corners { on.y == bounds.bottom }

    bounds = Bounds {
      left: min(bounds.left, corner.x),
      top: min(bounds.top, corner.y),
      right: max(bounds.right, corner.x),
      bottom: max(bounds.bottom, corner.y),
    }
  }

  Shape { outline: :polygon(corners), bounds, low: bounds.low(), high: bounds.high() }
}

// The rectangle with these opposite corners, or none if it has no width or no height.
pub fn rectangle(from: Spot, to: Spot) -> Shape? {
  polygon([from, Spot { x: to.x, y: from.y }, to, Spot { x: from.x, y: to.y }])
}

fn are_in_line(corners: [Spot]) -> Bool {
  a = corners.first() else return true
  b = corners.first_where(corner => corner != a) else return true
  corners.all(c => (b.x - a.x) * (c.y - a.y) == (b.y - a.y) * (c.x - a.x))
}

// A point on an edge goes with what's just to its right, or just below it if the edge is level.
// Near an edge, every shape rounds the point alike and then decides exactly. So shapes leave no
// gap, however they meet.
pub inline fn Shape.contains(self, point: Point) -> Bool {
  claim never panics

  if not (@low.x <= point.x < @high.x and @low.y <= point.y < @high.y) { return false }
  match @outline {
    :polygon(corners) => is_inside_polygon(corners, point)
    :circle(center, radius) => is_inside_circle(center, radius, point)
  }
}

// How far the point is beyond the box, across or down, whichever is more. It's below 0 inside.
fn Bounds.gap(self, point: Point) -> F64 {
  across = max(F64(@left) - point.x, point.x - F64(@right))
  down = max(F64(@top) - point.y, point.y - F64(@bottom))
  max(across, down)
}

// The even-odd rule: a point is inside if an odd number of sides pass to its right.
fn is_inside_polygon(corners: Corners, point: Point) -> Bool {
  proved require is_in_range(point.x), is_in_range(point.y)

  var is_inside = false, previous = corners[corners.size - 1]
  for next in corners {
    if (F64(previous.y) <= point.y) != (F64(next.y) <= point.y) {
      (top, bottom) = if previous.y < next.y { (previous, next) } else { (next, previous) }
      if is_left_of_side(top, bottom, point) { is_inside = not is_inside }
    }

    previous = next
  }

  is_inside
}

// Floats are quicker, so they decide where they can. Within a shape's box, the products below are
// at most 4e12, and all their rounding comes to much less than this.
const doubt = 0.01

fn is_left_of_side(top: Spot, bottom: Spot, point: Point) -> Bool {
  proved require is_in_range(point.x), is_in_range(point.y)

  rough = (bottom.point() - top.point()).cross(point - top.point())
  if rough.abs() > doubt { return rough > 0.0 }

  (across, down) = grains_from(top, point)
  down * (bottom.x - top.x) > across * (bottom.y - top.y)
}

fn is_inside_circle(center: Spot, radius: Length, point: Point) -> Bool {
  proved require is_in_range(point.x), is_in_range(point.y)

  rough = F64(radius * radius) - (point - center.point()).length_squared()
  if rough.abs() > doubt { return rough > 0.0 }

  (across, down) = grains_from(center, point)
  reach = i128(radius * grains_per_unit)
  room = reach * reach - across * across - down * down
  room > 0 or (room == 0 and across < 0)
}

const grains_per_unit = 1 << 40

// The point's offset from the spot, in whole grains.
fn grains_from(spot: Spot, point: Point) -> (i128, i128) {
  proved require is_in_range(point.x), is_in_range(point.y)

  (grains(point.x) - spot.x * grains_per_unit, grains(point.y) - spot.y * grains_per_unit)
}

// Rounding down keeps a point on its own side of every whole number, and so of each shape's box.
fn grains(position: F64) -> Int {
  proved require is_in_range(position)

  claim result.abs() <= 1 << 61

  // With `floor` here, the compiler would work it out for every point, and not just these few.
  scaled = position * F64(grains_per_unit)
  count = scaled.to_int() else panic("the point is in a shape's box")
  if F64(count) > scaled { count - 1 } else { count }
}

// How far the point is from the outline, whether it's inside or outside. If even the shape's box is
// further than `enough`, this only measures to the box, which is much quicker.
pub fn Shape.edge_distance(self, point: Point, enough: F64 = F64.infinity()) -> F64 {
  gap = @bounds.gap(point)
  if gap > enough { return gap }
  match @outline {
    :circle(center, radius) => ((point - center.point()).length() - F64(radius)).abs()
    :polygon(corners) => {
      var nearest = F64.infinity(), previous = corners[corners.size - 1]
      for corner in corners {
        nearest = min(nearest, squared_side_distance(previous, corner, point))
        previous = corner
      }

      nearest.sqrt()
    }
  }
}

fn squared_side_distance(from: Spot, to: Spot, point: Point) -> F64 {
  offset = point - from.point()
  if from == to { return offset.length_squared() }
  side = to.point() - from.point()
  along = (offset.dot(side) / side.length_squared()).clamp(0.0, 1.0)
  (offset - side * along).length_squared()
}

// Whether a shape's box could reach this far.
spec fn is_in_range(position: F64) -> Bool { position.abs() <= F64(2 * max_coordinate) }

pub spec fn is_around(box: Bounds, outline: Outline) -> Bool {
  match outline {
    :polygon(corners) => every corner in corners { holds(box, corner) }
    :circle(center, radius) => {
      box.left + radius <= center.x <= box.right - radius
        and box.top + radius <= center.y <= box.bottom - radius
    }
  }
}

spec fn holds(box: Bounds, spot: Spot) -> Bool {
  box.left <= spot.x <= box.right and box.top <= spot.y <= box.bottom
}

spec fn touches_each_side(outline: Outline, box: Bounds) -> Bool {
  match outline {
    :polygon(corners) => {
      (any corner in corners { corner.x == box.left })
        and (any corner in corners { corner.y == box.top })
        and (any corner in corners { corner.x == box.right })
        and (any corner in corners { corner.y == box.bottom })
    }
    :circle(center, radius) => {
      box.left + radius == center.x == box.right - radius
        and box.top + radius == center.y == box.bottom - radius
    }
  }
}

// A shape's box is the smallest: the boxes around its outline are just those around that box.
pub proof fn bounds_are_smallest(shape: Shape, box: Bounds) {
  claim is_around(box, shape.outline)
    == (box.left <= shape.bounds.left
      and shape.bounds.right <= box.right
      and box.top <= shape.bounds.top
      and shape.bounds.bottom <= box.bottom)
}

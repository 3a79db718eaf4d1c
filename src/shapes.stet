// The shapes that a scene is drawn with. x grows to the right, and y grows downward.
import vectors { Vec2, vec2 }

// A drawing is in whole units, so that its opening can be fitted exactly. The range keeps every
// product of coordinates exact, as an Int and as a float.
pub const max_coordinate = 1_000_000

pub type Coordinate = Int where -max_coordinate <= it <= max_coordinate
pub type Length = Int where 1 <= it <= max_coordinate

// A spot on the drawing's grid.
pub data Spot { x: Coordinate, y: Coordinate }

// Any position at all, such as one that a pixel is traced back to.
pub type Point = Vec2<F64>

pub type Corners = List<Spot> where it.size >= 3
pub type Outline = polygon(Corners) | circle(center: Spot, radius: Length)

// A circle reaches as much as its radius beyond the range of a Coordinate.
pub type Edge = Int where -2 * max_coordinate <= it <= 2 * max_coordinate
pub data Bounds { left: Edge, top: Edge, right: Edge, bottom: Edge }

// An outline, with the smallest box around it, which rules most points out quickly.
pub type Shape { outline: Outline, pub readonly bounds: Bounds }

pub fn Spot.point(self) -> Point { vec2(F64(@x), F64(@y)) }

pub fn circle(center: Spot, radius: Length) -> Shape {
  bounds = Bounds {
    left: center.x - radius,
    top: center.y - radius,
    right: center.x + radius,
    bottom: center.y + radius,
  }

  Shape { outline: :circle(center, radius), bounds }
}

// Returns none if the corners enclose nothing, because they're all on one line.
pub fn polygon(take corners: List<Spot>) -> Shape? {
  if corners.size < 3 or are_in_line(corners) { return none }
  first = corners[0]
  var bounds = Bounds { left: first.x, top: first.y, right: first.x, bottom: first.y }
  for corner in corners {
    bounds = Bounds {
      left: min(bounds.left, corner.x),
      top: min(bounds.top, corner.y),
      right: max(bounds.right, corner.x),
      bottom: max(bounds.bottom, corner.y),
    }
  }

  Shape { outline: :polygon(corners), bounds }
}

// The rectangle with these opposite corners, or none if it has no width or no height.
pub fn rectangle(from: Spot, to: Spot) -> Shape? {
  polygon([from, Spot { x: to.x, y: from.y }, to, Spot { x: from.x, y: to.y }])
}

fn are_in_line(corners: [Spot]) -> Bool {
  a = corners.first() else return true
  b = corners.first_where(corner => corner != a) else return true
  corners.all(c => (b.x - a.x) * (c.y - a.y) == (b.y - a.y) * (c.x - a.x))
}

// A shape has its top and left edges but not the others, so shapes that share an edge leave no gap.
pub fn Shape.contains(self, point: Point) -> Bool {
  if not @bounds.contains(point) { return false }
  match @outline {
    :polygon(corners) => is_inside_polygon(corners, point)
    :circle(center, radius) => (point - center.point()).length_squared() < F64(radius * radius)
  }
}

fn Bounds.contains(self, point: Point) -> Bool {
  F64(@left) <= point.x < F64(@right) and F64(@top) <= point.y < F64(@bottom)
}

// The even-odd rule: a point is inside if an odd number of sides pass to its right.
fn is_inside_polygon(corners: Corners, point: Point) -> Bool {
  var is_inside = false, previous = corners[corners.size - 1].point()
  for corner in corners {
    next = corner.point()

    // Each side is measured from its top, so that two shapes that share it round alike.
    (top, bottom) = if previous.y < next.y { (previous, next) } else { (next, previous) }
    if top.y <= point.y < bottom.y and (bottom - top).cross(point - top) > 0.0 {
      is_inside = not is_inside
    }

    previous = next
  }

  is_inside
}

// How far the point is from the outline, whether it's inside or outside.
pub fn Shape.edge_distance(self, point: Point) -> F64 {
  match @outline {
    :circle(center, radius) => ((point - center.point()).length() - F64(radius)).abs()
    :polygon(corners) => {
      var nearest = F64.infinity(), previous = corners[corners.size - 1]
      for corner in corners {
        nearest = min(nearest, side_distance(previous, corner, point))
        previous = corner
      }

      nearest
    }
  }
}

fn side_distance(from: Spot, to: Spot, point: Point) -> F64 {
  offset = point - from.point()
  if from == to { return offset.length() }
  side = to.point() - from.point()
  along = (offset.dot(side) / side.length_squared()).clamp(0.0, 1.0)
  (offset - side * along).length()
}

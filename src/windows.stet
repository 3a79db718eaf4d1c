// The part of the drawing that the opening shows of each copy.
//
// A point on the opening's edge is traced to the edge of that part, which is often the canvas's
// edge too. Rounding can carry it just beyond, to a color that should be hidden. So can a tilt,
// since an opening holds its top and left edges, and a canvas doesn't hold the other two.
import vectors { vec2 }
import ./nesting { Canvas, Nesting }
import ./shapes { Outline, Point, Spot, max_coordinate }

pub type Window {
  canvas: Area,
  shown: Area,         // The smallest box of whole units around all that the opening shows.
  shown_canvas: Area,  // What those two share, where no point is moved. Most points are here.
  rounding: F64,       // The furthest that rounding can move a point from one copy to the next.
}
  claim every point: Point {
    if @shown_canvas.holds(point) { @shown.holds(point) }
  }

// A box that holds all its edges, so that a point can be clamped into it. To leave out a right or
// bottom edge, it ends at the float just before, which the whole numbers of a `Bounds` can't do.
data Area { low: Point, high: Point }

pub fn Window.new(size: Canvas, opening: Outline, copies: Nesting) -> Window {
  // A step to the next copy rounds about ten times, and magnifies what it rounds.
  rounding = 2e-15 * (F64(max_coordinate) + copies.center.length()) * copies.growth()
  traced = traced_area(opening, copies)
  shown = half_open_area(
    traced.low.map(edge => (edge + rounding).floor()),
    traced.high.map(edge => (edge - rounding).ceil()),
  )

  canvas = half_open_area(vec2(0.0, 0.0), vec2(F64(size.width), F64(size.height)))
  shown_canvas = Area { low: shown.low.max(canvas.low), high: shown.high.min(canvas.high) }
  Window { shown, canvas, shown_canvas, rounding }
}

// The box around the points of the drawing that the first copy has on this outline.
fn traced_area(outline: Outline, copies: Nesting) -> Area {
  match outline {
    :circle(center, radius) => {
      reach = vec2(1.0, 1.0) * (F64(radius) * copies.growth())
      Area { low: traced_point(center, copies) - reach, high: traced_point(center, copies) + reach }
    }
    :polygon(corners) => {
      var low = traced_point(corners[0], copies), high = low
      for corner in corners {
        point = traced_point(corner, copies)
        (low, high) = (low.min(point), high.max(point))
      }

      Area { low, high }
    }
  }
}

fn traced_point(spot: Spot, copies: Nesting) -> Point {
  copies.center + copies.enlarge(spot.point() - copies.center)
}

// Like a rect, this holds its left and top edges, and stops just short of the other two.
fn half_open_area(start: Point, end: Point) -> Area {
  Area { low: start, high: end.map(edge => edge.nextafter(F64.min_value())) }
}

// Brings back a point of a copy that has strayed past the edge of its canvas, or of what's shown.
pub fn Window.settle(self, point: Point) -> Point {
  // Nothing is seen from outside the box around what the opening shows.
  claim if point == point and @shown.low.x <= @shown.high.x and @shown.low.y <= @shown.high.y {
    @shown.holds(result)
  }

  // A point of the canvas that's in that box stays in place, so a gap that was drawn still shows.
  claim if @shown.holds(point) and @canvas.holds(point) { result == point }

  if @shown_canvas.holds(point) { return point }

  on_canvas = @canvas.nearest(point)
  has_strayed = (point - on_canvas).max_abs_component() <= @rounding
  @shown.nearest(if has_strayed { on_canvas } else { point })
}

fn Area.holds(self, point: Point) -> Bool {
  @low.x <= point.x <= @high.x and @low.y <= point.y <= @high.y
}

fn Area.nearest(self, point: Point) -> Point {
  vec2(point.x.clamp(@low.x, @high.x), point.y.clamp(@low.y, @high.y))
}

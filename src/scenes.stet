// A drawing with an opening in it, and what one copy of it shows at each point.
import colors { Color }
import ./hazes { Haze }
import ./nesting { Canvas, Misfit, Nesting, Placement }
import ./shapes { Bounds, Outline, Point, Shape }
import ./windows { Window }

pub data Painted { shape: Shape, color: Color }

// In each list, later shapes cover earlier ones. The opening is cut out of the ground and the
// backdrop, and the foreground stands in front of it.
pub data Drawing {
  canvas: Canvas,
  ground: Color,
  backdrop: List<Painted>,
  opening: Shape,
  foreground: List<Painted>,
  placement: Placement? = none,  // Without one, the copy is fitted to the opening.
  haze: Haze? = none,
}

// A drawing whose opening shrinks it.
pub type Scene { pub readonly drawing: Drawing, pub readonly nesting: Nesting, window: Window }
  claim @drawing.opening.bounds.right - @drawing.opening.bounds.left < @drawing.canvas.width
  claim @drawing.opening.bounds.bottom - @drawing.opening.bounds.top < @drawing.canvas.height

// A point of the drawing that tracing visits, and its offset from the center. Tracing magnifies the
// offset, and with it any rounding, so it's kept apart from the point, which has far fewer digits
// near the center.
pub type Waypoint { pub readonly point: Point, pub readonly offset: Point }

pub fn Scene.new(take drawing: Drawing) -> Scene {
  claim (fails Misfit.bad_copy_size) == not is_copy_usable(old drawing)

  // `nesting.fit` and `nesting.place` go by the opening's box. These go by the outline that was
  // drawn, so a wrong box would break them.
  claim (fails Misfit.too_large)
    == (is_copy_usable(old drawing)
      and not is_smaller(old drawing.opening.outline, old drawing.canvas))
  claim succeeds
    == (is_copy_usable(old drawing)
      and is_smaller(old drawing.opening.outline, old drawing.canvas)
      and lies_within(old drawing.opening.outline, old drawing.canvas))

  claim if succeeds {
    result.drawing == old drawing
      and if old drawing.placement is some(placement) {
        nesting.is_placed(result.nesting, old drawing.canvas, placement)
      } else {
        identical(result.nesting, nesting.fit(old drawing.canvas, old drawing.opening.bounds))
      }
  }

  copies = if drawing.placement is some(placement) {
    nesting.place(drawing.canvas, drawing.opening.bounds, placement)
  } else {
    nesting.fit(drawing.canvas, drawing.opening.bounds)
  }

  window = Window(drawing.canvas, drawing.opening.outline, copies)
  Scene { nesting: copies, drawing, window }
}

pub fn Scene.waypoint_at(self, point: Point) -> Waypoint {
  claim identical(result.point, point) and identical(result.offset, point - @nesting.center)

  Waypoint { point, offset: point - @nesting.center }
}

// The waypoint at this offset from the center, in a copy that's seen through the opening. If its
// point has strayed past an edge, it's moved back, as `Window.settle` says. Its offset never is.
pub fn Scene.settled_waypoint(self, offset: Point) -> Waypoint {
  claim identical(result.point, @window.settle(@nesting.center + offset))
  claim identical(result.offset, offset)

  Waypoint { point: @window.settle(@nesting.center + offset), offset }
}

// Returns none where the next copy shows through. Tracing calls this for each copy of each sample,
// and is much quicker with it inline.
pub inline fn Drawing.color_at(self, point: Point) -> Color? {
  claim every at in 0..@foreground.size {
    if is_on_top(@foreground, at, point) { result == @foreground[at].color }
  }

  claim (result is none) == (@opening.contains(point) and is_bare(@foreground, point))
  claim if is_bare(@foreground, point) and not @opening.contains(point) {
    (if is_bare(@backdrop, point) { result == @ground }) and every at in 0..@backdrop.size {
      if is_on_top(@backdrop, at, point) { result == @backdrop[at].color }
    }
  }

  if top_color(@foreground, point) is some(color) { return color }
  if @opening.contains(point) { return none }
  top_color(@backdrop, point) else @ground
}

// A color of the drawing, as it looks at this depth. See `Haze.fade`.
pub fn Drawing.faded(self, drawn: Color, depth_ticks: Int) -> Color {
  claim if @haze is none or depth_ticks <= 0 { result == drawn }
  claim if @haze is some(haze) { result == haze.fade(drawn, depth_ticks) }

  if @haze is some(haze) { haze.fade(drawn, depth_ticks) } else { drawn }
}

// The radius around the point within which the next copy shows through. It's 0 if it doesn't here.
pub fn Drawing.clearance(self, point: Point) -> F64 {
  if @color_at(point) is not none { return 0.0 }
  @edge_distance(point)
}

// How far the point is from the nearest edge of the opening or of a front shape. An answer that's
// above `enough` may fall short of that.
pub fn Drawing.edge_distance(self, point: Point, enough: F64 = F64.infinity()) -> F64 {
  var radius = @opening.edge_distance(point)
  for painted in @foreground {
    radius = min(radius, painted.shape.edge_distance(point, enough))
  }

  radius
}

inline fn top_color(layer: [Painted], point: Point) -> Color? {
  layer.last_where(painted => painted.shape.contains(point))?.color
}

// Whether the shape at this index is the last one in its layer that holds the point.
pub spec fn is_on_top(layer: [Painted], at: Int, point: Point) -> Bool {
  0 <= at < layer.size
    and layer[at].shape.contains(point)
    and every later in at + 1..layer.size { not layer[later].shape.contains(point) }
}

spec fn is_bare(layer: [Painted], point: Point) -> Bool {
  every painted in layer { not painted.shape.contains(point) }
}

spec fn is_copy_usable(drawing: Drawing) -> Bool {
  if drawing.placement is some(placement) {
    nesting.has_usable_size(drawing.canvas, placement)
  } else {
    true
  }
}

// Whether the outline is both narrower and shorter than the canvas.
spec fn is_smaller(outline: Outline, canvas: Canvas) -> Bool {
  match outline {
    :circle(_, radius) => 2 * radius < canvas.width and 2 * radius < canvas.height
    :polygon(corners) => every a in corners {
      every b in corners { a.x - b.x < canvas.width and a.y - b.y < canvas.height }
    }
  }
}

spec fn lies_within(outline: Outline, canvas: Canvas) -> Bool {
  shapes.is_around(Bounds { left: 0, top: 0, right: canvas.width, bottom: canvas.height }, outline)
}

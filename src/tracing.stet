// Follows a point back through the copies, to the color that it has in the drawing.
import colors { Color }
import vectors { vec2 }
import ./nesting { Place }
import ./scenes { Scene, is_on_top }
import ./shapes { Point }

// The color at `start`, when the drawing is the outermost copy.
pub fn color_seen(scene: Scene, start: Place) -> Color {
  claim every at in 0..scene.drawing.foreground.size {
    if is_on_top(scene.drawing.foreground, at, start.point) {
      result == scene.drawing.foreground[at].color
    }
  }

  // Only the opening is changed.
  claim if not scene.drawing.opening.contains(start.point) {
    scene.drawing.color_at(start.point) == result
  }

  // Each copy covers the deeper ones, wherever it has a wall or a front shape.
  claim if is_traced_copy_by_copy(scene, start) { is_from_nearest_copy(scene, start, result) }
  claim if is_traced_copy_by_copy(scene, start) { front_covers_deeper(scene, start, result) } by {
    if is_traced_copy_by_copy(scene, start) { nearest_copy_is_in_front(scene, start, result) }
  }

  color = scene.drawing.color_at(start.point) else return color_through_opening(scene, start)
  proof only_one_is_nearest(scene, start, 0, color)
  color
}

// The next copy shows at this point what the drawing has further from the center. So each step
// moves outward, and the walk ends no later than when it leaves the opening.
fn color_through_opening(scene: Scene, start: Place) -> Color {
  proved require scene.drawing.color_at(start.point) is none

  claim if is_traced_copy_by_copy(scene, start) { is_from_nearest_copy(scene, start, result) }

  // The center itself is in the opening of every copy, so none of them gives it a color.
  if start.offset == vec2(0.0, 0.0) { return scene.drawing.ground }
  if leaps(scene) { return color_by_leaps(scene, start) }

  var offset = start.offset
  spec var depth = 0
  loop {
    // The walk has reached copy `depth`, and every copy so far has let the next show through.
    invariant identical(offset, offset_in_copy(scene, start, depth))
    invariant is_in_view(scene, start, depth + 1)

    offset = scene.nesting.enlarge(offset)
    spec depth += 1
    if scene.drawing.color_at(scene.nesting.center + offset) is some(color) {
      proof only_one_is_nearest(scene, start, depth, color)
      return color
    }
  }
}

// From a growth of 1.05 up, there are too few copies for leaping over them to be worth its cost. A
// leap goes in a straight line, so it doesn't suit a placed copy, which may be tilted. At 99% or
// less, those have few enough copies to step through.
fn leaps(scene: Scene) -> Bool {
  100 * scene.nesting.scale.under < 105 * scene.nesting.scale.across
    and scene.drawing.placement is none
}

// This has a loop of its own, so that a walk that only steps doesn't pay to prepare for leaps.
fn color_by_leaps(scene: Scene, start: Place) -> Color {
  var offset = start.offset
  loop {
    offset = offset * leap(scene, offset)
    if scene.drawing.color_at(scene.nesting.center + offset) is some(color) { return color }
  }
}

// The growth of as many steps as fit in the clear space around the point, or else of one. An
// opening that barely shrinks the scene would otherwise take millions of steps for each pixel.
fn leap(scene: Scene, offset: Point) -> F64 {
  growth = scene.nesting.growth()

  // Measuring to every side of every shape would cost far more than the steps that it saves.
  one_step = offset.length() * (growth - 1.0)
  room = scene.drawing.edge_distance(scene.nesting.center + offset, enough: one_step)
  steps = ((room / offset.length()).log1p() / growth.ln()).floor()
  growth.pow(max(steps, 1.0))
}

// The claims about deeper copies leave out the center, which is the same point in all of them, and
// the fitted copies that shrink so little that the walk leaps.
pub spec fn is_traced_copy_by_copy(scene: Scene, start: Place) -> Bool {
  start.offset != vec2(0.0, 0.0)
    and (scene.drawing.placement is not none
      or 100 * scene.nesting.scale.across <= 95 * scene.nesting.scale.under)
}

// Whether this is the color of the nearest copy that has one at `start`.
pub spec fn is_from_nearest_copy(scene: Scene, start: Place, color: Color) -> Bool {
  every depth: Size {
    if is_in_view(scene, start, depth) and color_in_copy(scene, start, depth) is some(drawn) {
      color == drawn
    }
  }
}

// Where any copy has a front shape, the color is that shape's, or else it's from a nearer copy.
pub spec fn front_covers_deeper(scene: Scene, start: Place, color: Color) -> Bool {
  every depth: Size {
    every at, front in scene.drawing.foreground {
      if is_on_top(scene.drawing.foreground, at, point_in_copy(scene, start, depth)) {
        if is_in_view(scene, start, depth) {
          color == front.color
        } else {
          any nearer in 0..depth { color_in_copy(scene, start, nearer) == color }
        }
      }
    }
  }
}

// Whether every nearer copy lets this one show through at `start`. The drawing itself is copy 0.
spec fn is_in_view(scene: Scene, start: Place, depth: Int) -> Bool {
  every nearer in 0..depth { color_in_copy(scene, start, nearer) is none }
}

spec fn color_in_copy(scene: Scene, start: Place, depth: Int) -> Color? {
  scene.drawing.color_at(point_in_copy(scene, start, depth))
}

// The point of the drawing that this copy has at `start`.
spec fn point_in_copy(scene: Scene, start: Place, depth: Int) -> Point {
  if depth == 0 { start.point } else { scene.nesting.center + offset_in_copy(scene, start, depth) }
}

spec fn offset_in_copy(scene: Scene, start: Place, depth: Int) -> Point {
  if depth <= 0 { return start.offset }
  scene.nesting.enlarge(offset_in_copy(scene, start, depth - 1))
}

proof fn only_one_is_nearest(scene: Scene, start: Place, depth: Int, color: Color) {
  require depth >= 0, is_in_view(scene, start, depth), color_in_copy(scene, start, depth) == color

  claim is_from_nearest_copy(scene, start, color)
}

proof fn nearest_copy_is_in_front(scene: Scene, start: Place, color: Color) {
  require is_from_nearest_copy(scene, start, color)

  claim front_covers_deeper(scene, start, color)

  // If a copy is hidden, the first one that hides it is in view, and so gives the color.
  prove every depth: Size {
    is_in_view(scene, start, depth)
      or any nearer in 0..depth { color_in_copy(scene, start, nearer) == color }
  }
}

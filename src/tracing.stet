// Follows a point back through the copies, to the color that it has in the drawing.
import colors { Color }
import ./scenes { Scene, is_on_top }
import ./shapes { Point }

// Above this growth, there are too few copies for leaping over them to be worth its cost.
const leap_below = 1.05

// The color at `start`, when the drawing is the outermost copy.
pub fn color_seen(scene: Scene, start: Point) -> Color {
  claim every at in 0..scene.drawing.foreground.size {
    if is_on_top(scene.drawing.foreground, at, start) {
      result == scene.drawing.foreground[at].color
    }
  }

  // Only the opening is changed.
  claim if not scene.drawing.opening.contains(start) { scene.drawing.color_at(start) == result }

  scene.drawing.color_at(start) else color_through_opening(scene, start)
}

// The next copy shows at this point what the drawing has further from the center. So each step
// moves outward, and the walk ends no later than when it leaves the opening.
fn color_through_opening(scene: Scene, start: Point) -> Color {
  center = scene.nesting.center()
  growth = scene.nesting.growth()

  // The center itself is in the opening of every copy, so none of them gives it a color.
  if start == center { return scene.drawing.ground }

  // The offset is kept apart from the center, whose rounding could swallow a small step.
  var offset = start - center
  loop {
    offset = offset * if growth < leap_below { leap(scene, offset) } else { growth }
    if scene.drawing.color_at(center + offset) is some(color) { return color }
  }
}

// The growth of as many steps as fit in the clear space around the point, or else of one. An
// opening that barely shrinks the scene would otherwise take millions of steps for each pixel.
fn leap(scene: Scene, offset: Point) -> F64 {
  growth = scene.nesting.growth()
  room = scene.drawing.clearance(scene.nesting.center() + offset)
  steps = ((room / offset.length()).log1p() / growth.ln()).floor()
  growth.pow(max(steps, 1.0))
}

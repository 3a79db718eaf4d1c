// The whole rule for what a picture shows at the center, which is where the copies converge.
//
// Unless something is drawn over it, that point is in the opening of every copy, so tracing would
// never find it a color. With haze, it has the haze's. Without, it has that of a point beside it.
import colors { Color }
import vectors { vec2 }
import ./scenes { Scene }
import ./shapes { Point }

// A sample that's on the center can be rounded off it, by less than this. It still counts as the
// center, or it would get its color by chance, from a copy that's too near for a thin haze to hide.
const rounding = 1e-9

// How far to the right the point beside the center is. That's a thousand times `rounding`, so its
// color doesn't come by chance too, and yet it's less than the smallest pixel.
const distance_beside = 1e-6

// Where a point of the picture gets its color.
pub type Sight = haze(Color) | traced(Point)

pub inline fn sight_at(scene: Scene, point: Point) -> Sight {
  // Any other point is traced as it is, and so is a center that's drawn over.
  claim identical(result, Sight.traced(point))
    or (scene.drawing.color_at(point) is none
      and (point.x - scene.nesting.center.x).abs() <= 1e-9
      and (point.y - scene.nesting.center.y).abs() <= 1e-9)

  claim if point - scene.nesting.center == vec2(0.0, 0.0)
      and scene.drawing.color_at(point) is none {
    if scene.drawing.haze is none {
      identical(result, Sight.traced(scene.nesting.center + vec2(0.000001, 0.0)))
    } else {
      result is :haze(_)
    }
  }

  claim if result is :haze(color) { scene.drawing.haze?.color == color }

  if not is_center(scene, point) or is_drawn_over(scene, point) { return :traced(point) }
  if scene.drawing.haze is some(haze) { return :haze(haze.color) }
  :traced(scene.nesting.center + vec2(distance_beside, 0.0))
}

fn is_center(scene: Scene, point: Point) -> Bool {
  offset = point - scene.nesting.center
  offset.x.abs() < rounding and offset.y.abs() < rounding
}

fn is_drawn_over(scene: Scene, point: Point) -> Bool { scene.drawing.color_at(point) is not none }

// Tells the designer what was worked out from her scene.
import ./endless { Blocked, Endless }
import ./scenes { Scene }
import ./winding { Arms }

pub fn measurements(scene: Scene, arms: Arms) -> Text {
  center = scene.nesting.center
  scale = scene.nesting.scale.size()
  "The copies converge at {number(center.x)},{number(center.y)}.\n"
    + "Each is {number(scale * 100.0)}% of the size of the one before.\n"
    + "{twist(scene, arms)}\n"
}

fn twist(scene: Scene, arms: Arms) -> Text {
  spiral = Endless(scene, arms) catch blocked { return "Note: {why_not(blocked)}." }
  if arms == 0 { return "With no arms, there's no twist." }
  degrees = spiral.winding.twist().to_degrees().abs()
  direction = if arms > 0 { "clockwise" } else { "counterclockwise" }
  "A spiral of {arms.abs().with_noun("arm", "arms")} joins up with a twist of {number(degrees)} "
    + "degrees, and winds inward {direction}."
}

pub fn why_not(blocked: Blocked) -> Text {
  match blocked {
    :by_foreground | :by_edge => "{blocked.message}, so only a straight poster can be drawn"
    :by_tilt => blocked.message
  }
}

fn number(x: F64) -> Text { x.to_fixed(4).without_trailing_zeros() }

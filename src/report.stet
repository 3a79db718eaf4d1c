// Tells the designer what was worked out from her scene.
import ./endless { Blocked, Endless }
import ./scenes { Scene }
import ./winding { Arms }

pub fn measurements(scene: Scene, arms: Arms) -> Text {
  center = scene.nesting.center
  scale = scene.nesting.scale.size()
  "The copies converge at {number(center.x)},{number(center.y)}.\n"
    + "Each is {number(scale * 100.0)}% of the size of the one before.\n"
    + tilt_line(scene)
    + "{twist(scene, arms)}\n"
}

fn tilt_line(scene: Scene) -> Text {
  degrees = scene.nesting.scale.tilt().to_degrees()
  if degrees == 0.0 { return "" }
  "Each is turned {number(degrees.abs())} degrees {direction(degrees > 0.0)}.\n"
}

fn twist(scene: Scene, arms: Arms) -> Text {
  spiral = Endless(scene, arms) catch blocked { return "Note: {why_not(blocked)}." }
  if arms == 0 { return "With no arms, there's no twist." }
  degrees = spiral.winding.twist().to_degrees().abs()
  "A spiral of {arms.abs().with_noun("arm", "arms")} joins up with a twist of {number(degrees)} "
    + "degrees, and winds inward {direction(arms > 0)}."
}

pub fn why_not(blocked: Blocked) -> Text {
  match blocked {
    :by_foreground | :by_edge => "{blocked.message}, so only a straight poster can be drawn"
    :by_tilt => blocked.message
  }
}

fn direction(is_clockwise: Bool) -> Str {
  if is_clockwise { "clockwise" } else { "counterclockwise" }
}

fn number(x: F64) -> Text {
  text = x.to_fixed(4).without_trailing_zeros()
  if text == "-0" { "0" } else { text }
}

// Tells the designer what was worked out from her scene.
import ./scenes { Scene }

pub fn measurements(scene: Scene) -> Text {
  center = scene.nesting.center()
  scale = scene.nesting.scale.float()
  "The copies converge at {number(center.x)},{number(center.y)}.\n"
    + "Each is {number(scale * 100.0)}% of the size of the one before.\n"
}

fn number(x: F64) -> Text { x.to_fixed(4).without_trailing_zeros() }

import vectors { vec2 }
import ./shapes { Length, Spot }

const white = colors.rgb(255, 255, 255)
const red = colors.rgb(255, 0, 0)
const green = colors.rgb(0, 255, 0)
const blue = colors.rgb(0, 0, 255)

// Everything here is a circle along the line y = 50.
fn disc(x: u8, radius: Length) -> Shape { shapes.circle(Spot { x, y: 50 }, radius) }

fn porthole(radius: Length) -> Drawing {
  Drawing {
    canvas: Canvas { width: 100, height: 100 },
    ground: white,
    backdrop: [
      Painted { shape: disc(25, 20), color: red },
      Painted { shape: disc(10, 3), color: blue },
    ],
    opening: disc(50, radius),
    foreground: [
      Painted { shape: disc(70, 10), color: green },
      Painted { shape: disc(62, 3), color: blue },
    ],
  }
}

fn color_along(x: F64) -> Color? { porthole(20).color_at(vec2(x, 50.0)) }

test "later shapes cover earlier ones, and the ground is behind them all" {
  expect color_along(2.0) == white
  expect color_along(20.0) == red
  expect color_along(10.0) == blue
}

test "the opening is cut out of the backdrop" {
  expect color_along(35.0) is none
  expect color_along(50.0) is none
}

test "the foreground covers the opening and what's around it" {
  expect color_along(68.0) == green
  expect color_along(75.0) == green
  expect color_along(62.0) == blue
}

test "a drawing is only a scene if its opening shrinks it" {
  expect Scene(porthole(49)).nesting.scale.size() == 0.98
  expect Scene(porthole(50)) fails :too_large
}

test "the clear space around a point ends at the opening's edge or at the foreground" {
  expect [34.0, 50.0, 68.0, 20.0].map(x => porthole(20).clearance(vec2(x, 50.0)))
    == [4.0, 9.0, 0.0, 0.0]
}

import math

const canvas = Canvas { width: 400, height: 200 }

test "an opening in the middle converges on the middle" {
  nesting = fit(canvas, Bounds { left: 150, top: 75, right: 250, bottom: 125 })
  expect nesting.scale.size() == 0.25
  expect nesting.center == vec2(200.0, 100.0)
}

test "an opening off to one side converges further to that side" {
  nesting = fit(canvas, Bounds { left: 20, top: 100, right: 220, bottom: 200 })
  expect nesting.scale.size() == 0.5
  expect nesting.center == vec2(40.0, 200.0)
}

test "a tall doorway gets a copy of its own height, which it crops" {
  nesting = fit(canvas, Bounds { left: 90, top: 60, right: 130, bottom: 160 })
  expect nesting.scale.size() == 0.5
  expect nesting.center == vec2(100.0, 120.0)
}

test "an opening has to be both narrower and shorter than the canvas" {
  expect fit(canvas, Bounds { left: 0, top: 0, right: 400, bottom: 200 }) fails :too_large
  expect fit(canvas, Bounds { left: 0, top: 50, right: 400, bottom: 60 }) fails :too_large
  expect fit(canvas, Bounds { left: 50, top: -9, right: 60, bottom: 300 }) fails :too_large
  expect fit(canvas, Bounds { left: 0, top: 0, right: 399, bottom: 199 }).scale.size() == 0.9975
}

test "an opening has to have an area, on the canvas" {
  expect fit(canvas, Bounds { left: -1, top: 0, right: 40, bottom: 20 }) fails :off_canvas
  expect fit(canvas, Bounds { left: 0, top: 190, right: 40, bottom: 201 }) fails :off_canvas
  expect fit(canvas, Bounds { left: 9, top: 0, right: 9, bottom: 20 }) fails :empty
}

const door = Bounds { left: 90, top: 60, right: 130, bottom: 160 }

fn between(left: (Int, Int), right: (Int, Int)) -> Placement {
  Placement { top_left: Spot { x: left.0, y: left.1 }, top_right: Spot { x: right.0, y: right.1 } }
}

test "a placed copy takes its size and its tilt from its top corners" {
  nesting = place(canvas, door, between((250, 0), (250, 200)))
  expect nesting.scale.size() == 0.5
  expect nesting.scale.tilt().to_degrees() == 90.0
  expect nesting.center == vec2(200.0, 100.0)
}

test "tilt is clockwise, above -180 degrees and up to 180" {
  (corner, degrees) = each(((9, 0), 0.0), ((9, -9), -45.0), ((-9, -9), -135.0), ((-9, 0), 180.0))
  expect place(canvas, door, between((0, 0), corner)).scale.tilt().to_degrees() == degrees
}

test "the copies may converge off the canvas" {
  expect place(canvas, door, between((-50, 300), (150, 300))).center == vec2(-100.0, 600.0)
}

test "a placed copy's points differ, and are at most 99% of the width apart, exactly" {
  wide = Canvas { width: 1_000_000, height: 200 }
  for corner in [(1, 0), (0, -1), (990_000, 0), (0, 990_000), (-594_000, 792_000)] {
    expect place(wide, door, between((0, 0), corner)) succeeds
  }

  for corner in [(0, 0), (990_000, 1), (-1, -990_000), (594_001, 792_000), (1_000_000, 0)] {
    expect place(wide, door, between((0, 0), corner)) fails :bad_copy_size
  }

  farthest = between((-1_000_000, -1_000_000), (1_000_000, 1_000_000))
  expect place(wide, door, farthest) fails :bad_copy_size
}

test "the opening's own rules stand for a placed copy, whose size is checked first" {
  small = between((0, 0), (10, 0))
  expect place(canvas, Bounds { ..door, left: 0, right: 400 }, small) fails :too_large
  expect place(canvas, Bounds { ..door, bottom: 201 }, small) fails :off_canvas
  expect place(canvas, Bounds { ..door, bottom: 201 }, between((0, 0), (0, 0))) fails :bad_copy_size
}

test "a center that a float can hold isn't rounded, however large the canvas" {
  side = 999_999
  left = each(100_001..100_040)
  nesting =
    place(Canvas { width: side, height: side }, door, between((left, left), (side - left, left)))
  expect nesting.center == vec2(499_999.5, 499_999.5)
}

// Checks that the first copy has the canvas's corners in a rectangle that hangs from its top edge.
fn check_corners(sheet: Canvas, placement: Placement) {
  nesting = place(sheet, Bounds { left: 0, top: 0, right: 1, bottom: 1 }, placement)
  (left, right) = (placement.top_left.point(), placement.top_right.point())
  (width, height) = (F64(sheet.width), F64(sheet.height))
  side = vec2(left.y - right.y, right.x - left.x) * (height / width)
  for (in_copy, corner) in [
    (left, vec2(0.0, 0.0)),
    (right, vec2(width, 0.0)),
    (left + side, vec2(0.0, height)),
    (right + side, vec2(width, height)),
  ] {
    traced = nesting.center + nesting.enlarge(in_copy - nesting.center)
    expect (traced - corner).length() < 0.001
  }
}

test "a placed copy's corners are traced to the canvas's, unstretched and unmirrored" (
  placement: Placement,
) {
  check_corners(Canvas { width: 1_000_000, height: 700_000 }, placement) catch :bad_copy_size {}
}

test "the largest and smallest copies' corners are traced to the canvas's, from furthest away" {
  (x, y) = (each(-1, 1), each(-1, 1))
  (across, down) =
    each((990_000, 0), (989_999, 1), (0, 990_000), (700_000, 700_000), (1, 0), (1, 1))
  far = (1_000_000 * x, 1_000_000 * y)
  near = (far.0 - across * x, far.1 - down * y)
  largest = Canvas { width: 1_000_000, height: 1_000_000 }
  check_corners(largest, each(between(far, near), between(near, far)))
}

fn makes_full_turn(across: Coordinate, down: Coordinate, count: Int) -> Bool {
  Scale { across, down, under: 1_000_000 }.makes_full_turn(count)
}

test "tilts that add up to just a full turn count as one, with their signs" {
  (across, down, least) =
    each((7, 7, 8), (0, 7, 4), (-7, 7, 3), (-7, 0, 2), (7, -7, -8), (0, -7, -4))
  for count in [-1000, 1000] + List.filled_by(21, i => i - 10) {
    expect makes_full_turn(across, down, count) == (count * least.sign() >= least.abs())
  }

  expect not makes_full_turn(7, 0, each(-1000, 0, 1000))
}

// Continued fractions, worked to 70 digits, give these as the nearest misses that a scene can hold.
test "tilts make a full turn if they pass it by a trillionth of a radian, but not if as short" {
  sign = each(1, -1)
  expect not makes_full_turn(740_557, 84_971 * sign, 55 * sign)
  expect not makes_full_turn(905_935, 133_326 * sign, 43 * sign)
  expect makes_full_turn(380_223, 6440 * sign, 371 * sign)
  expect makes_full_turn(161_643, 497_486 * sign, 5 * sign)
}

test "away from a tie, floats agree on which tilts make a full turn" (edge: Spot, count: i8) {
  turns = F64(count) * F64(edge.y).atan2(F64(edge.x)) / math.tau
  if (turns - 1.0).abs() < 1e-9 { return }
  expect makes_full_turn(edge.x, edge.y, count) == (turns > 1.0)
}

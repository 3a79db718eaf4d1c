import ./hazes { Percent }
import ./model { Placing, Sketch, scene_of }

type FewArms = Int where -5 <= it <= 5

const red = colors.rgb(255, 0, 0)

fn check_against_painting(scene: Scene, arms: Arms, endless: Endless) {
  for i, point in model.probes(scene).first_items(40) {
    frame = i % 5
    expect model.paint_frame(scene, arms, F64(frame) / 5.0, point)
      == endless.color_seen(point, progress_at(frame, 5))
  }
}

test "a spiral's frames agree with painting the copies and taking a complex power" (
  sketch: Sketch,
  arms: FewArms,
) {
  scene = sketch.scene() else return
  check_against_painting(scene, arms, Endless(scene, arms) catch _ { return })
}

test "the lobby's frames agree with painting the copies and taking a complex power" {
  arms = each(-3..4)
  check_against_painting(model.lobby(), arms, Endless(model.lobby(), arms))
}

// The canvas has the area of a square that reaches 600 from its middle, and the copy's reaches 150.
// Their geometric mean is 300, and the copies converge at 800,500.
const hall = "canvas 1600 900 white\nopening rect 600,375 1000,600\n"

test "every spiral leaves a dot at its anchor where it was drawn" {
  spiral = Endless(scene_of("{hall}circle 800,200 2 red"), each(-5..=5))
  expect spiral.color_seen(vec2(800.0, 200.0)) == red
  expect spiral.color_seen(vec2(800.0, 195.0)) != red
  expect spiral.color_seen(vec2(800.0, 205.0)) != red
}

test "around the anchor, the drawing is turned by the twist and shrunk by its cosine" {
  spiral = Endless(scene_of("{hall}circle 810,200 1 red"), each(-5..=5))
  twist = spiral.winding.twist()
  moved = vec2(800.0, 200.0) + vec2(twist.cos(), twist.sin()) * (10.0 * twist.cos())
  expect spiral.color_seen(moved) == red
}

// The opening has a red frame.
const target = "canvas 100 100 white\ncircle 50,50 30 red\nopening circle 50,50 25"

// How many times a walk around the center of the target's spiral enters the frame.
fn arms_crossed(spiral: Endless) -> Int {
  is_red = List.filled_by(721, i => {
    angle = F64(i) / 720.0 * tau
    spiral.color_seen(vec2(50.0 + 33.0 * angle.cos(), 50.0 + 33.0 * angle.sin())) == red
  })

  List.filled_by(720, i => is_red[i + 1] and not is_red[i]).count(x => x)
}

test "a walk around the center crosses the door's frame once for each arm" {
  arms = each(-7, -1, 0, 1, 2, 3, 12)
  expect arms_crossed(Endless(scene_of(target), arms)) == arms.abs()
}

// Compares the colors at `gap` to each side of the point that's this far below the center.
fn check_no_seam(spiral: Endless, down: F64, gap: F64, agree: fn(Color, Color) -> Bool) {
  (point, side) = (spiral.scene.nesting.center + vec2(0.0, down), vec2(gap, 0.0))
  expect agree(spiral.color_seen(point - side), spiral.color_seen(point + side))
}

test "the lobby's spiral is the same on both sides of the line where its angles start again" {
  spiral = Endless(model.lobby(), each(-3..4))
  for down in 1..570 { check_no_seam(spiral, F64(down), 1e-7, (a, b) => a == b) }
}

test "the center has to be in plain view" {
  canvas = "canvas 90 90 white\n"
  door = "{canvas}opening rect 30,30 60,60\n"
  expect Endless(scene_of("{door}front circle 45,45 1 red"), 1) fails :by_foreground
  expect Endless(scene_of("{door}front polygon 0,90 90,0 0,0 red"), 1) fails :by_foreground
  expect Endless(scene_of("{canvas}opening rect 30,60 60,90"), 1) fails :by_edge
  expect Endless(scene_of("{canvas}opening rect 0,30 30,60"), 1) fails :by_edge
  expect Endless(scene_of("{canvas}opening circle 11,11 10"), 1) fails :by_edge

  beside = Endless(scene_of("{door}front circle 47,45 1 red"), 1)
  expect beside.color_seen(vec2(45.0, 45.0)) == colors.rgb(255, 255, 255)
}

// The copies converge at a third of 100,100, which no float holds. Each line passes through it.
test "a center that's exactly on a slanted edge is refused, whichever way it's rounded" {
  line = each("100,0 0,50", "0,100 50,0", "0,25 100,50", "25,0 50,100", "0,40 100,20")
  corner = each("0,0", "100,100", "0,99", "99,0")
  scene =
    scene_of("canvas 100 100 white\nopening rect 10,10 80,80\nfront polygon {line} {corner} red")
  expect Endless(scene, 1) fails :by_foreground
}

test "a center that a front shape misses by a thousandth is accepted" {
  scene = scene_of("""
    canvas 1000 1000 white
    opening rect 250,250 750,750
    front polygon 499,500 1499,499 499,0 red
    """)
  expect Endless(scene, 1) succeeds
}

// A straight zoom only magnifies, by the same factor in each frame. A spiral's also turns.
test "each frame is the first one, magnified and turned about the center" {
  arms = each(0, 1, -3)
  endless = Endless(model.lobby(), arms)
  center = model.lobby().nesting.center
  frame = each(0..=6)
  k = F64(arms) * 2.25.ln() / tau
  log_factor = 2.25.ln() * F64(frame) / 6.0 / (1.0 + k * k)
  turn = vec2((k * log_factor).cos(), (k * log_factor).sin())
  for point in model.probes(model.lobby()) {
    moved = center + (point - center).rotate(turn) * log_factor.exp()
    expect endless.color_seen(moved, progress_at(frame, 6)) == endless.color_seen(point, 0)
  }
}

// The proof that front shapes cover deeper copies starts from the drawing, so it relies on this.
fn check_larger_copies_are_clear(endless: Endless) {
  center = endless.scene.nesting.center
  for i, point in model.probes(endless.scene) {
    waypoint = endless.untwist(point, progress_at(i % 7, 7)).waypoint
    for level in 1..6 {
      in_larger = center + model.deeper(endless.scene, waypoint.offset, F64(level))
      expect endless.scene.drawing.color_at(in_larger) is none
    }
  }
}

test "no larger copy has anything at the place that a point is traced from" (
  sketch: Sketch,
  arms: FewArms,
) {
  check_larger_copies_are_clear(Endless(sketch.scene() else return, arms) catch _ { return })
}

test "the larger copies are clear even if an edge almost touches the center" {
  obstacle = each(
    "opening rect 300,300 600,600\nfront circle 461,450 10 red",
    "opening rect 300,300 600,600\nfront rect 0,0 900,449 red",
    "opening polygon 300,300 600,300 600,600 449,451 300,600",
    "opening rect 9,9 891,891\nfront polygon 0,0 900,0 450,449 red",
  )

  check_larger_copies_are_clear(Endless(scene_of("canvas 900 900 white\n{obstacle}"), each(0, 3)))
}

// This frame magnifies the circle some 300 times, and the copies converge a millionth from an edge.
test "a circle stays round in a zoom through a pinhole by the canvas's edge" {
  zoom = Endless(
    scene_of("""
      canvas 1000000 1000000 white
      circle 1000,500000 800 red
      opening rect 1,499999 2,500000
      """),
    0,
  )
  center = zoom.scene.nesting.center
  for degrees in 0..360 {
    outward = vec2(F64(degrees).to_radians().cos(), F64(degrees).to_radians().sin())
    seen = [799.0, 801.0].map(radius => {
      drawn = vec2(1000.0, 500000.0) + outward * radius
      zoom.color_seen(center + (drawn - center) * 1e6.pow(5.0 / 12.0), progress_at(5, 12))
    })

    expect seen == [red, colors.rgb(255, 255, 255)]
  }
}

// Where a frame shows this point of the drawing. It's the inverse of the model's complex power.
fn shown_at(endless: Endless, zoom: F64, drawn: Point) -> Point {
  center = endless.scene.nesting.center
  power = model.power(endless.scene, endless.winding.arms)
  z = model.deeper(endless.scene, drawn - center, -zoom) / endless.anchor
  log = vec2(z.length().ln(), z.x.atan2(-z.y)).rotate(vec2(power.x, -power.y))
    / power.length_squared()
  center + vec2(log.y.sin(), -log.y.cos()) * log.x.exp() * endless.anchor
}

// Looks on each side of the edge of a red dot of radius 1, in each frame of a loop.
fn check_dot_is_sharp(scene: Scene, dot: Point) {
  endless = Endless(scene, each(0, 1, -2))
  for i in 0..12 {
    outward = vec2(F64(i).cos(), F64(i).sin())
    is_red = [0.99, 1.01].map(radius => {
      point = shown_at(endless, F64(i) / 12.0, dot + outward * radius)
      endless.color_seen(point, progress_at(i, 12)) == red
    })

    expect is_red == [true, false]
  }
}

// Draws the dot at several distances to the right of a square opening.
fn check_dot_beside_opening(left: Int, side: Int, front: Str) {
  x = left + side + each(2, 100, 1000, 30_000, 390_000)
  scene = scene_of("""
    canvas 1000000 1000000 white
    opening rect {left},{500_000 - side / 2} {left + side},{500_000 + side / 2}
    circle {x},500000 1 red
    {front}
    """)
  check_dot_is_sharp(scene, vec2(F64(x), 500_000.0))
}

test "the finest detail is true to a hundredth of a unit, whatever the opening's size and place" {
  check_dot_beside_opening(each(1, 100, 10_000, 400_000), each(2, 20, 2000, 200_000), "")
}

test "the finest detail stays true when a front shape misses the center by two millionths" {
  side = each(2, 20, 2000, 200_000)
  near_miss = "front polygon 500000,499999 499999,1000000 0,500000 blue"
  check_dot_beside_opening(500_000 - side / 2, side, near_miss)
}

// The scene with its copy's top edge along `edge`, converging near the middle of its opening.
fn tilted(scene: Scene, edge: (Int, Int)) -> Scene {
  model.placed(scene, Placing { edge, pivot: (0, 0) }, 1.0) else panic("the copy shrinks")
}

// No two sides of this are alike, and the front shape reaches over the opening.
const study = """
  canvas 60 40 white
  rect -20,31 90,70 red
  circle 9,8 11 gold
  polygon 50,2 66,20 47,25 teal
  opening polygon 17,9 44,6 46,30 15,33
  front polygon 36,45 38,3 43,44 navy
  """

// These are tilted by 0, 17, -31, 90, -112 and 180 degrees.
fn each_tilted_study() -> Scene {
  tilted(scene_of(study), each((25, 0), (33, 10), (50, -30), (0, 20), (-8, -20), (-30, 0)))
}

test "a placed copy's frames agree with painting, and its larger copies are clear" (
  sketch: Sketch,
  placing: Placing,
  arms: FewArms,
) {
  opening = each(sketch.opening, model.Figure.disc(30, 20, 15))
  upright = Sketch { ..sketch, opening }.scene() else return
  scene = model.placed(upright, placing, 0.1) else return
  endless = Endless(scene, arms) catch _ { return }
  check_against_painting(scene, arms, endless)
  check_larger_copies_are_clear(endless)
}

test "the gallery's frames agree with painting the copies" {
  (gallery, arms) = (scene_of(model.gallery_text), each(-1..=2))
  check_against_painting(gallery, arms, Endless(gallery, arms))
}

test "at each tilt, the study's frames agree with painting the copies" {
  (scene, arms) = (each_tilted_study(), each(-3..=1))
  check_against_painting(scene, arms, Endless(scene, arms))
}

test "at any tilt, a spiral is the same on both sides of the line where its angles start again" {
  spiral = Endless(each_tilted_study(), each(-3..=1))
  for i in 1..300 {
    check_no_seam(spiral, F64(i) / 10.0 + 0.013, 1e-8, (a, b) => a == b)
  }
}

test "at any tilt, a walk around the center crosses the frame once for each arm" {
  (edge, arms) = each(((40, 30), 9), ((40, 30), -12), ((0, -50), -3), ((-50, 0), 1), ((-50, 0), -7))
  expect arms_crossed(Endless(tilted(scene_of(target), edge), arms)) == arms.abs()
}

test "at any tilt, a spiral keeps its anchor, and turns a small square there by the twist" {
  spiral = Endless(each_tilted_study(), each(-3..=1))
  anchor = spiral.scene.nesting.center
    - vec2(0.0, (2400.0 * spiral.scene.nesting.scale.size()).sqrt() / 2.0)
  twist = spiral.winding.twist()
  shrink = twist.cos() / (1.0 - F64(spiral.winding.arms) * spiral.winding.tilt)
  for side in [vec2(0.0, 0.0), vec2(0.001, 0.0), vec2(0.0, 0.001)] {
    shown = anchor + side.rotate(vec2(twist.cos(), twist.sin())) * shrink
    expect is_traced_from(spiral, shown, 0, anchor + side - spiral.scene.nesting.center, 1e-6)
  }
}

// Whether a frame's point is traced from this offset, or from the same place in another copy.
fn is_traced_from(
  endless: Endless,
  shown: Point,
  progress: Progress,
  offset: Point,
  error: F64,
) -> Bool {
  waypoint = endless.untwist(shown, progress).waypoint
  copies = ((waypoint.offset.length() / offset.length()).ln() / endless.winding.log_growth).round()
  (model.deeper(endless.scene, waypoint.offset, copies) - offset).length() < error
}

// The last step is from the loop's last frame back to its first.
test "each step of a loop undoes an equal share of the size and the tilt, with no jump" {
  endless = Endless(each_tilted_study(), each(0, 1, -2))
  frame = each(0..7)
  for point in model.probes(endless.scene) {
    waypoint = endless.untwist(point, progress_at(frame, 7)).waypoint
    next = model.deeper(endless.scene, waypoint.offset, 1.0 / 7.0)
    expect is_traced_from(endless, point, progress_at((frame + 1) % 7, 7), next, 1e-6)
  }
}

test "a spiral is refused if its arms' tilts make a full turn, unless its center is hidden" {
  quarter = tilted(scene_of(study), (0, 20))
  expect Endless(quarter, each(-1000, -4, 0, 3)) succeeds
  expect Endless(quarter, each(4, 1000)) fails :by_tilt
  expect Endless(
    tilted(scene_of("{study}\nfront circle 30,20 5 red"), (0, 20)),
    4,
  ) fails :by_foreground
}

test "with a tilted copy, the finest detail is true to a hundredth of a unit" {
  edge = each("500001,500001", "498000,500700", "500000,300000", "400000,900000")
  scene = scene_of("""
    canvas 1000000 1000000 white
    opening rect 200000,200000 990000,990000
    copy 500000,500000 {edge}
    circle 100000,700000 1 red
    """)
  check_dot_is_sharp(scene, vec2(100_000.0, 700_000.0))
}

fn check_against_hazy_painting(scene: Scene, arms: Arms, percent: Percent) {
  endless = Endless(model.hazy(scene, percent), arms) catch _ { return }
  for i, point in model.probes(scene).first_items(40) {
    stroke = model.frame_stroke(scene, arms, F64(i % 6) / 5.0, point)
    expect model.is_faded(endless.color_seen(point, progress_at(i % 6, 5)), stroke, percent)
  }
}

test "with haze, the frames agree with painting the copies and fading each by its depth" (
  sketch: Sketch,
  arms: FewArms,
  percent: Percent,
) {
  opening = each(sketch.opening, model.Figure.disc(30, 20, 15))
  check_against_hazy_painting(Sketch { ..sketch, opening }.scene() else return, arms, percent)
}

test "hazy frames agree with painting and fading at each tilt, and where tracing leaps" {
  (arms, percent) = (each(-3, 0, 1), each(5, 100))
  check_against_hazy_painting(each_tilted_study(), arms, percent)
  check_against_hazy_painting(scene_of("canvas 60 40 red\nopening rect 1,1 59,39"), arms, percent)
}

// Nothing is drawn but the canvas, so a point's color only tells its depth.
const bare = "canvas 100 100 black\nopening circle 50,50 25"

fn each_bare_room() -> Scene { tilted(scene_of(bare), each((50, 0), (40, 30), (0, -50))) }

test "along any line toward the center, each copy is flat, and one step hazier than the last" {
  endless = Endless(model.hazy(each_bare_room(), 25), each(-3, 0, 1, 2))
  (angle, progress) = (each(0.3, 2.0, 4.5), progress_at(each(0, 1, 2), 3))
  var left = List.filled_by(400, i => {
    offset = vec2(angle.cos(), angle.sin()) * 500.0 * 0.95.powi(i)
    F64(
      model.mist.red() - endless.color_seen(endless.scene.nesting.center + offset, progress).red()
    )
  })

  // The first step is short, since the larger copies are no clearer than the drawing.
  left.dedup()
  expect left[0] == F64(model.mist.red()) and left[0] > left[1] >= left[0] * 0.75 - 0.5
  for k in 1..6 {
    expect (left[k + 1] - left[k] * 0.75).abs() <= 0.5 + 0.5 * 0.75
  }
}

// The brightest channel changes by 246 from clear to lost.
fn is_near(a: Color, b: Color, most: Int) -> Bool { (Int(a.red()) - Int(b.red())).abs() <= most }

test "a hazy spiral has no seam" {
  spiral = Endless(model.hazy(each_bare_room(), each(10, 100)), each(-3, 1, 2))
  down = each(-50.0, 50.0)
  for i in 0..100 {
    check_no_seam(spiral, down * 0.95.powi(i) + 0.0013, 1e-8, (a, b) => is_near(a, b, 1))
  }
}

// This follows a point of the picture outward for two loops, so it passes the end of one.
test "a copy comes out of the haze a little in each frame, even at 100%" {
  endless = Endless(model.hazy(each_bare_room(), each(10, 99, 100)), 0)
  seen = List.filled_by(101, frame => {
    offset = model.deeper(endless.scene, vec2(7.0, 5.0), F64(frame) / -50.0)
    endless.color_seen(endless.scene.nesting.center + offset, progress_at(frame % 50, 50))
  })

  expect seen[0] != seen[100] and seen[100] == colors.rgb(0, 0, 0)
  for frame in 0..100 { expect is_near(seen[frame], seen[frame + 1], 5) }
}

test "the center of a hazy spiral or zoom has the haze's color" {
  endless = Endless(model.hazy(scene_of(bare), 1), each(0, 2))
  expect endless.color_seen(vec2(50.0, 50.0), progress_at(each(0..=3), 3)) == model.mist
}

test "without haze, a spiral's or a zoom's center has the color beside it, however it's rounded" (
  sketch: Sketch,
  placing: Placing,
  arms: FewArms,
) {
  fitted = Sketch { ..sketch, opening: :disc(30, 20, 15) }.scene() else panic("the opening fits")
  scene = each(some(fitted), model.placed(fitted, placing, 0.1)) else return
  endless = Endless(scene, arms) catch _ { return }
  for frame in 0..3 {
    beside = endless.color_seen(scene.nesting.center + vec2(1e-6, 0.0), progress_at(frame, 3))
    for point in model.center_samples(scene) {
      expect endless.color_seen(point, progress_at(frame, 3)) == beside
    }
  }
}

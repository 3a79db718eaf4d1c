import ./hazes { Percent }
import ./model { Figure, Placing, Sketch, scene_of }

const white = colors.rgb(255, 255, 255)
const red = colors.rgb(255, 0, 0)
const blue = colors.rgb(0, 0, 255)

// The copies halve toward 40,40. A blue post stands in front of the opening.
const room = """
  canvas 80 80 white
  rect 0,0 10,80 red
  rect 65,0 80,80 red
  opening rect 20,20 60,60
  front rect 54,0 58,80 blue
  """

fn found_at(scene: Scene, point: Point) -> Found { find(scene, scene.waypoint_at(point)) }

test "the drawing comes back in each copy, at half the size" {
  shrink = 0.5.powi(each(0..40))
  seen = [-35.0, -25.0].map(x => found_at(scene_of(room), vec2(40.0 + x * shrink, 40.0)).color)
  expect seen == [red, white]
}

test "each copy's post covers the wall of the copy behind it" {
  shrink = 0.5.powi(each(0..40))
  seen = [13.0, 16.0, 19.0].map(x => found_at(scene_of(room), vec2(40.0 + x * shrink, 40.0)).color)
  expect seen == [red, blue, red]
}

// A millionth of a unit, doubled 24 times, reaches the post.
test "the point where the copies converge has the color that's just to its right" {
  expect color_seen(scene_of(room), vec2(40.0, 40.0)) == blue
}

test "however it's rounded, the center has the color beside it, unless it's drawn over" (
  sketch: Sketch,
  placing: Placing,
) {
  opening = each(sketch.opening, Figure.disc(30, 20, 15))
  fitted = Sketch { ..sketch, opening }.scene() else return
  scene = each(some(fitted), model.placed(fitted, placing, 0.2)) else return
  beside = color_seen(scene, scene.nesting.center + vec2(1e-6, 0.0))
  for point in model.center_samples(scene) {
    expect color_seen(scene, point) == (scene.drawing.color_at(point) else beside)
  }
}

fn check_against_painting(scene: Scene) {
  for point in model.probes(scene) {
    expect model.paint(scene, point, 0, model.copies_to_paint(scene)) == color_seen(scene, point)
  }
}

test "tracing agrees with painting the copies one over another" (sketch: Sketch) {
  check_against_painting(sketch.scene() else return)
}

test "tracing agrees with painting however the copy is placed, and wherever the copies converge" (
  sketch: Sketch,
  placing: Placing,
) {
  opening = each(sketch.opening, Figure.block((2, 3), (55, 40)))
  scene = Sketch { ..sketch, opening }.scene() else return
  check_against_painting(model.placed(scene, placing, each(0.2, 2.0)) else return)
}

test "tracing the lobby agrees with painting it" { check_against_painting(model.lobby()) }

test "leaping over clear copies misses nothing that painting shows" (sketch: Sketch) {
  opening = each(Figure.block((1, 1), (59, 39)), Figure.triangle([(1, 1), (59, 5), (25, 39)]))
  scene = Sketch { ..sketch, opening }.scene() else panic("the opening shrinks the scene")
  expect leaps(scene)
  check_against_painting(scene)
}

test "tracing steps past the claims' 95% up to 100/105, and agrees with painting on both sides" {
  width = each(1995, 1996, 2000, 2001)
  scene = scene_of("""
    canvas 2100 2100 white
    rect 0,0 900,2100 red
    opening rect 50,60 {50 + width},2040
    front circle 1500,700 200 blue
    """)
  expect leaps(scene) == (width > 2000)
  check_against_painting(scene)
}

test "a million copies deep, a wire in the foreground is still found" {
  scene = scene_of("""
    canvas 1000000 1000000 white
    opening circle 500000,500000 499999
    front rect 600000,0 600002,1000000 blue
    """)
  expect color_seen(scene, vec2(500000.001, 500000.0)) == blue
  expect color_seen(scene, vec2(499999.999, 500000.0)) == white
}

// The copy's canvas only reaches from 30,30 to 50,50, in an opening that's twice as large.
test "past the copy's canvas are the shapes drawn past its edges, on the canvas's color" {
  scene = scene_of("""
    canvas 80 80 white
    rect -99,70 199,199 red
    opening rect 20,20 60,60
    copy 30,30 50,30
    front circle -20,40 9 blue
    """)
  seen =
    [vec2(40.0, 59.0), vec2(25.0, 40.0), vec2(55.0, 40.0)].map(point => color_seen(scene, point))
  expect seen == [red, blue, white]
}

test "a front shape is found in its own copy, and the wall behind it in the next" {
  copy_number = each(0..40)
  found =
    [13.0, 16.0].map(x => found_at(scene_of(room), vec2(40.0 + x * 0.5.powi(copy_number), 40.0)))
  expect found
    == [Found { color: red, copy_number: copy_number + 1 }, Found { color: blue, copy_number }]
}

test "a leap counts the copies that it passes over" {
  scene = scene_of("canvas 1000000 1000000 white\nopening circle 500000,500000 499999")
  copy_number = each(1, 2, 3, 100, 12_345, 5_000_000)
  radius = 499_999.0 * 0.999998.pow(F64(copy_number) - 0.5)
  expect found_at(scene, vec2(500_000.0 + radius, 500_000.0)) == Found { color: white, copy_number }
}

fn check_against_hazy_painting(scene: Scene, percent: Percent) {
  hazy = model.hazy(scene, percent)
  for point in model.probes(scene) {
    expect model.is_faded(color_seen(hazy, point), model.poster_stroke(scene, point), percent)
    expect found_at(hazy, point) == found_at(scene, point)
  }
}

test "haze fades each copy as a whole, and moves nothing" (sketch: Sketch, percent: Percent) {
  check_against_hazy_painting(sketch.scene() else return, percent)
}

test "haze only fades each copy where tracing leaps, and where the copy is placed" (
  sketch: Sketch,
  placing: Placing,
) {
  scene = Sketch { ..sketch, opening: :block((1, 1), (59, 39)) }.scene() else panic("it shrinks")
  expect leaps(scene)
  check_against_hazy_painting(scene, 3)
  check_against_hazy_painting(model.placed(scene, placing, 0.2) else return, 30)
}

test "haze only fades each copy of the lobby and the gallery" {
  check_against_hazy_painting(
    scene_of(each(model.lobby_text, model.gallery_text)),
    each(1, 25, 100),
  )
}

test "with haze, the point where the copies converge has its color, unless it's drawn over" {
  percent = each(1, 100)
  center = vec2(40.0, 40.0)
  expect color_seen(model.hazy(scene_of(room), percent), center) == model.mist
  expect color_seen(model.hazy(scene_of("{room}\nfront circle 40,40 1 red"), percent), center)
    == red
}

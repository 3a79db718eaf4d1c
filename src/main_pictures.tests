// Pictures without haze: straight posters, then spirals, then zooms, and last all three against the
// slow model.
import colors { Color }
import math { tau }
import vectors { vec2 }
import server/scenarios { run_command, write_file }
import ./main {
  Image, check_printed, draw, letter, letters, room, target, tilted_porthole, with_tool,
}
import ./model
import ./shapes { Point }

test "a poster has the scene in its own opening, behind the post" with scenarios {
  expect letters(draw(room, "poster --size 16 --samples 1", 16, 12)) == """
    RRRRRRRR..B.....
    RRRRRRRR..B.....
    RRRRRRRR..B.....
    RRRRRRRR..B.....
    RRRRRRRR.BB.....
    RRRRRRRR.BB.....
    ....RRRRBBB.....
    .......RBBB.....
    ........BBB.....
    .........BB.....
    ..........B.....
    ..........B.....
    """
}

test "a star has a hole, and a door that's off to one side crops its copy" with scenarios {
  scene = """
    canvas 130 87 #2e2e2e
    polygon 38,1 63,83 1,29 77,29 12,83 #535353
    polygon 88,0 130,0 130,19 88,19 #3d3d3d
    opening polygon 83,26 124,26 124,78 83,78
    front circle 118,72 13 #464646
    """
  picture = """
    ...........=====
    ....S......=====
    ....S...........
    ....SS......===.
    .SS...SSS...===.
    ..S...S...SS.==.
    ......S.......=.
    ..SS.SS.......F.
    ..SS..S......FFF
    ..S..........FFF
    ..............F.
    """
  check_printed(scene, "poster --size 16 --samples 1", [picture])
}

test "a floor that's drawn past the canvas runs on to the doorstep" with scenarios {
  scene = """
    canvas 120 120 #2e2e2e
    rect -200,91 320,400 #3d3d3d
    rect 0,0 33,33 #4c4c4c
    rect 0,-70 120,-29 #555555
    opening rect 30,20 90,120
    copy 31,42 90,42
    front rect 72,101 101,163 #464646
    """
  picture = """
    LLL.........
    LLL.........
    LLLUUUUUU...
    ............
    ...LL.......
    ...LLUUU....
    ............
    .....L......
    .....=F=....
    ======FF====
    =======FFF==
    =======FFF==
    """
  check_printed(scene, "poster --size 12 --samples 1", [picture])
}

// How many copies a path crosses, given the letters of the target's bands along it. It's below 0 if
// the path goes inward. A step back cancels a step forward, so a jagged edge makes no difference.
fn copies_outward(path: [u8]) -> F64 {
  var bands = 0
  for i in 1..path.size {
    if "RB.R".bytes.contains(path[i - 1..i + 1]) { bands += 1 }
    if "R.BR".bytes.contains(path[i - 1..i + 1]) { bands -= 1 }
  }

  F64(bands) / 3.0
}

// The letters on a clockwise walk around the middle of a picture that's 100 pixels square.
fn clockwise_walk(picture: Str) -> List<u8> {
  rows = picture.lines()
  List.filled_by(361, degrees => {
    angle = F64(degrees % 360) / 360.0 * tau
    x = (50.0 + 45.0 * angle.sin()).to_int_clamped()
    y = (50.0 - 45.0 * angle.cos()).to_int_clamped()
    rows[y][x]
  })
}

test "each whole number of arms gives its own poster, and no other number is taken" with scenarios {
  posters =
    [-2, -1, 0, 1, 2].map(arms => letters(draw(room, "poster --size 40 --arms {arms}", 40, 30)))
  expect Set.of(posters).size == 5
  with_tool(() => {
    expect run_command("poster room -o out --arms 1.5").exit_code == 2
  })
}

// An arm that winds inward clockwise passes inside someone who walks clockwise around a circle.
test "a spiral has the arms that were asked for, winding as measure says" with scenarios {
  command = each("poster", "zoom --frames 3 --only 1")
  arms = each(-7, -1, 1, 2)
  picture = letters(draw(target, "{command} --size 100 --samples 1 --arms {arms}", 100, 100))
  crossed = copies_outward(clockwise_walk(picture))
  expect crossed == F64(arms)

  direction = if crossed > 0.0 { "clockwise" } else { "counterclockwise" }
  with_tool(() => {
    write_file("target", target)
    expect run_command("measure target --arms {arms}").stdout.ends_with("inward {direction}.\n")
  })
}

test "a tilted copy makes a spiral" with scenarios {
  picture = """
    LLLL......OO
    LLLL........
    LLLLLL..OOFF
    ....LL..OOOF
    ......L.OOOF
    ......LOFFFF
    ....==FFFFFF
    ==..===FFFFF
    .=======....
    .=========..
    .===========
    ..==========
    """
  check_printed(tilted_porthole, "poster --arms 2 --size 12 --samples 1", [picture])
}

test "a zoom's frames all differ, and its loop closes, whether it's upright, tilted or hazy"
    with scenarios {
  (scene, height) = each(
    (room, 18),
    (tilted_porthole, 24),
    ("{tilted_porthole}\nhaze gold 25", 24),
    ("{tilted_porthole}\nhaze gold 100", 24),
  )

  command = "zoom --size 24 --frames 5 --arms {each(0, 1, -2, 12)}"
  frames = [0, 1, 2, 3, 4].flat_map(frame => draw(scene, "{command} --only {frame}", 24, height))
  expect frames.size == 5 and Set.of(frames).size == 5
  expect draw(scene, command, 24, height) == frames
  expect draw(scene, "{command} --only 5", 24, height) == [frames[0]]
}

// As the view moves in, the picture spreads outward, so each pixel shows what was further in.
test "a zoom's loop moves one copy into the opening, at every pixel" with scenarios {
  frames = draw(target, "zoom --size 10 --samples 1 --frames 8 --arms {each(0, 1, -2)}", 10, 10)
  for pixel in 0..100 {
    path = frames.map(frame => letter(frame.pixels[3 * pixel..3 * pixel + 3])).join("")
    expect copies_outward(path + path[..1]) == -1.0
  }
}

test "a zoom turns as it enters a tilted copy" with scenarios {
  picture = """
    LLL.....OOOO
    LLL..L..OOOO
    LLLLLL...OOF
    L...LL...OFF
    ......L.OOFF
    .........OFF
    .=..==.OFFFF
    ..====FFFFFF
    ..=====.....
    ...=========
    ...=========
    ============
    """
  check_printed(tilted_porthole, "zoom --frames 3 --only 1 --size 12 --samples 1", [picture])
}

test "a spiral's zoom starts from its poster" with scenarios {
  expect draw(room, "zoom --arms 2 --only 0 --size 24", 24, 18)
    == draw(room, "poster --arms 2 --size 24", 24, 18)
}

// No two sides of this are alike, and both front shapes reach over the opening.
const porch = """
  canvas 97 71 ivory
  rect -9,52 120,80 sienna
  circle 12,11 17 gold
  polygon 78,3 95,31 70,44 teal
  opening polygon 24,17 66,14 71,55 45,58 22,49
  front polygon 55,70 59,8 67,69 navy
  front circle 27,47 9 crimson
  """

// The porch at 20 by 15 pixels, each with the color of its middle.
fn porch_image(color_at: fn(Point) -> Color?) -> Image {
  var pixels = List<u8>()
  for y in 0..15 {
    for x in 0..20 {
      middle = vec2((F64(x) + 0.5) * 97.0 / 20.0, (F64(y) + 0.5) * 71.0 / 15.0)
      color = color_at(middle) else panic("enough copies were painted")
      pixels.extend([color.red(), color.green(), color.blue()])
    }
  }

  Image { width: 20, pixels }
}

test "a straight poster's file is what painting the copies gives" with scenarios {
  scene = model.scene_of(porch)
  painted = porch_image(point => model.paint(scene, point, 0, model.copies_to_paint(scene)))
  expect draw(porch, "poster --size 20 --samples 1", 20, 15) == [painted]
}

test "a spiral's file and each frame of a zoom are what painting the copies gives" with scenarios {
  scene = model.scene_of(porch)
  arms = each(0, 1, -3)
  painted = [0.0, 1.0, 2.0].map(frame => {
    porch_image(point => model.paint_frame(scene, arms, frame / 3.0, point))
  })

  options = "--size 20 --samples 1 --arms {arms}"
  expect draw(porch, "zoom --frames 3 {options}", 20, 15) == painted
  if arms != 0 {
    expect draw(porch, "poster {options}", 20, 15) == [painted[0]]
  }
}

// Runs the real main on a simulated machine, and tests its options. The main_*.tests files test the
// rest by subject, with the scenes and helpers that are here.
import colors { Color }
import math { tau }
import vectors { vec2 }
import server/scenarios { CommandResult, read_file_bytes, run_command, write_file }
import ./model
import ./shapes { Point }

pub const room = """
  canvas 80 60 white
  rect 0,0 40,30 red
  opening rect 20,20 60,50
  front rect 49,0 56,60 blue
  """

pub fn with_tool(steps: fn()) {
  scenarios.run(main, autostart: false, files: [("room", room)], steps)
}

data Image { width: Int, pixels: List<u8> }

// Runs the command on the scene, and returns each image that it saves, after checking its header.
pub fn draw(scene: Str, command: Str, width: Int, height: Int) -> List<Image> {
  var file = List<u8>()
  with_tool(() => {
    write_file("scene", scene)
    expect run_command("{command} scene -o out") == CommandResult {}
    file = read_file_bytes("out") else panic("it was saved")
  })

  header = "P6\n{width} {height}\n255\n"
  file.chunks(header.size + 3 * width * height).map(image => {
    pixels = image.strip_prefix(header) else panic("it has that size")
    Image { width, pixels }
  })
}

// Spells the images, one below another, with a letter for each pixel.
pub fn letters(images: [Image]) -> Text {
  var rows = List<Text>()
  for image in images {
    for row in image.pixels.chunks(3 * image.width) {
      rows.push(row.chunks(3).map(rgb => letter(rgb)).join(""))
    }
  }

  rows.join("\n")
}

fn letter(rgb: [u8]) -> Text {
  match rgb {
    [255, 255, 255] => "."
    [255, 0, 0] => "R"
    [0, 0, 255] => "B"
    else => "?"
  }
}

test "a poster has the scene in its own opening, behind the post" with scenarios {
  expect letters(draw(room, "poster --size 16 --samples 1", 16, 12)) == """
    RRRRRRRR..B.....
    RRRRRRRR..B.....
    RRRRRRRR..B.....
    RRRRRRRR..B.....
    RRRRRRRR.BB.....
    RRRRRRRR.BB.....
    ....RRRRBBB.....
    .......RBBB.....
    ........BBB.....
    .........BB.....
    ..........B.....
    ..........B.....
    """
}

test "each whole number of arms gives its own poster, and no other number is taken" with scenarios {
  posters =
    [-2, -1, 0, 1, 2].map(arms => letters(draw(room, "poster --size 40 --arms {arms}", 40, 30)))
  expect Set.of(posters).size == 5
  with_tool(() => {
    expect run_command("poster room -o out --arms 1.5").exit_code == 2
  })
}

test "a zoom's frames all differ, and its loop closes, whether it's upright, tilted or hazy"
    with scenarios {
  (scene, height) = each(
    (room, 18),
    (tilted_porthole, 24),
    ("{tilted_porthole}\nhaze gold 25", 24),
    ("{tilted_porthole}\nhaze gold 100", 24),
  )

  command = "zoom --size 24 --frames 5 --arms {each(0, 1, -2, 12)}"
  frames = [0, 1, 2, 3, 4].flat_map(frame => draw(scene, "{command} --only {frame}", 24, height))
  expect frames.size == 5 and Set.of(frames).size == 5
  expect draw(scene, command, 24, height) == frames
  expect draw(scene, "{command} --only 5", 24, height) == [frames[0]]
}

test "a spiral's zoom starts from its poster" with scenarios {
  expect draw(room, "zoom --arms 2 --only 0 --size 24", 24, 18)
    == draw(room, "poster --arms 2 --size 24", 24, 18)
}

test "a zoom needs a frame, and has none beyond the one that closes its loop" with scenarios {
  with_tool(() => {
    for options in ["--frames 0", "--only -1", "--frames 5 --only 6"] {
      expect run_command("zoom room -o out {options}").exit_code == 2
    }
  })
}

// Outward from the opening, each copy has a red band, a blue one and a white one.
pub const target = """
  canvas 100 100 white
  circle 50,50 40 blue
  circle 50,50 32 red
  opening circle 50,50 25
  """

// How many copies a path crosses, given the letters of the target's bands along it. It's below 0 if
// the path goes inward. A step back cancels a step forward, so a jagged edge makes no difference.
fn copies_outward(path: [u8]) -> F64 {
  var bands = 0
  for i in 1..path.size {
    if "RB.R".bytes.contains(path[i - 1..i + 1]) { bands += 1 }
    if "R.BR".bytes.contains(path[i - 1..i + 1]) { bands -= 1 }
  }

  F64(bands) / 3.0
}

// The letters on a clockwise walk around the middle of a picture that's 100 pixels square.
fn clockwise_walk(picture: Str) -> List<u8> {
  rows = picture.lines()
  List.filled_by(361, degrees => {
    angle = F64(degrees % 360) / 360.0 * tau
    x = (50.0 + 45.0 * angle.sin()).to_int_clamped()
    y = (50.0 - 45.0 * angle.cos()).to_int_clamped()
    rows[y][x]
  })
}

// An arm that winds inward clockwise passes inside someone who walks clockwise around a circle.
test "a spiral has the arms that were asked for, winding as measure says" with scenarios {
  command = each("poster", "zoom --frames 3 --only 1")
  arms = each(-7, -1, 1, 2)
  picture = letters(draw(target, "{command} --size 100 --samples 1 --arms {arms}", 100, 100))
  crossed = copies_outward(clockwise_walk(picture))
  expect crossed == F64(arms)

  direction = if crossed > 0.0 { "clockwise" } else { "counterclockwise" }
  with_tool(() => {
    write_file("target", target)
    expect run_command("measure target --arms {arms}").stdout.ends_with("inward {direction}.\n")
  })
}

// As the view moves in, the picture spreads outward, so each pixel shows what was further in.
test "a zoom's loop moves one copy into the opening, at every pixel" with scenarios {
  frames = draw(target, "zoom --size 10 --samples 1 --frames 8 --arms {each(0, 1, -2)}", 10, 10)
  for pixel in 0..100 {
    path = frames.map(frame => letter(frame.pixels[3 * pixel..3 * pixel + 3])).join("")
    expect copies_outward(path + path[..1]) == -1.0
  }
}

// The grays that some white samples and some black ones can add up to, darkest first.
fn possible_grays(count: Int) -> List<Int> {
  List.filled_by(count + 1, white => {
    (colors.linear_to_srgb(F64(white) / F64(count)) * 255.0).round().to_int_clamped()
  })
}

test "N by N samples give a black and white scene just that many steps of gray" with scenarios {
  ring = "canvas 100 100 white\ncircle 47,52 41 black\nopening circle 50,50 25"
  command = each("poster", "poster --arms 1", "zoom --only 5")
  (option, count) = each(("--samples 1", 1), ("--samples 2", 4), ("--samples 4", 16), ("", 9))
  images = draw(ring, "{command} --size 32 {option}", 32, 32)
  grays = Set.of(images[0].pixels.map(value => Int(value)))
  expect grays.keys().sorted() == possible_grays(count)
}

test "a poster is 1,600 pixels long, and a zoom is 48 straight frames of 640" with scenarios {
  strip = "canvas 6400 4 white\nopening rect 1600,1 4800,3"
  expect draw(strip, "poster --samples 1", 1600, 1).size == 1
  expect draw(strip, "zoom --samples 1 --only 0", 640, 1).size == 1

  command = "zoom --size 24 --samples 1"
  expect draw(room, command, 24, 18) == draw(room, "{command} --frames 48 --arms 0", 24, 18)
}

// No two sides of this are alike, and both front shapes reach over the opening.
const porch = """
  canvas 97 71 ivory
  rect -9,52 120,80 sienna
  circle 12,11 17 gold
  polygon 78,3 95,31 70,44 teal
  opening polygon 24,17 66,14 71,55 45,58 22,49
  front polygon 55,70 59,8 67,69 navy
  front circle 27,47 9 crimson
  """

// The porch at 20 by 15 pixels, each with the color of its middle.
fn porch_image(color_at: fn(Point) -> Color?) -> Image {
  var pixels = List<u8>()
  for y in 0..15 {
    for x in 0..20 {
      middle = vec2((F64(x) + 0.5) * 97.0 / 20.0, (F64(y) + 0.5) * 71.0 / 15.0)
      color = color_at(middle) else panic("enough copies were painted")
      pixels.extend([color.red(), color.green(), color.blue()])
    }
  }

  Image { width: 20, pixels }
}

test "a straight poster's file is what painting the copies gives" with scenarios {
  scene = model.scene_of(porch)
  painted = porch_image(point => model.paint(scene, point, 0, model.copies_to_paint(scene)))
  expect draw(porch, "poster --size 20 --samples 1", 20, 15) == [painted]
}

test "a spiral's file and each frame of a zoom are what painting the copies gives" with scenarios {
  scene = model.scene_of(porch)
  arms = each(0, 1, -3)
  painted = [0.0, 1.0, 2.0].map(frame => {
    porch_image(point => model.paint_frame(scene, arms, frame / 3.0, point))
  })

  options = "--size 20 --samples 1 --arms {arms}"
  expect draw(porch, "zoom --frames 3 {options}", 20, 15) == painted
  if arms != 0 {
    expect draw(porch, "poster {options}", 20, 15) == [painted[0]]
  }
}

// Checks that the command prints just these images of the scene. Each level is spelled as its ASCII
// character, so #2e2e2e is "..." in color, and "." in gray.
pub fn check_printed(scene: Str, command: Str, images: [Text], in_color: Bool = false) {
  var expected = ""
  for image in images {
    rows = image.lines()
    repeats = if in_color { 1 } else { 3 }
    expected.add("P6\n{rows[0].size * repeats / 3} {rows.size}\n255\n")
    for level in rows.join("").chars { expected.add("{level}".repeat(repeats)) }
  }

  with_tool(() => {
    write_file("scene", scene)
    expect run_command("{command} scene -o -") == CommandResult { stdout: expected }
  })
}

test "a floor that's drawn past the canvas runs on to the doorstep" with scenarios {
  scene = """
    canvas 120 120 #2e2e2e
    rect -200,91 320,400 #3d3d3d
    rect 0,0 33,33 #4c4c4c
    rect 0,-70 120,-29 #555555
    opening rect 30,20 90,120
    copy 31,42 90,42
    front rect 72,101 101,163 #464646
    """
  picture = """
    LLL.........
    LLL.........
    LLLUUUUUU...
    ............
    ...LL.......
    ...LLUUU....
    ............
    .....L......
    .....=F=....
    ======FF====
    =======FFF==
    =======FFF==
    """
  check_printed(scene, "poster --size 12 --samples 1", [picture])
}

const tilted_porthole = """
  canvas 120 120 #2e2e2e
  rect -200,91 320,400 #3d3d3d
  rect -40,-40 43,33 #4c4c4c
  circle 101,22 19 #4f4f4f
  opening circle 60,60 37
  copy 49,17 103,48
  front rect 77,62 113,83 #464646
  """

test "a tilted copy makes a spiral" with scenarios {
  picture = """
    LLLL......OO
    LLLL........
    LLLLLL..OOFF
    ....LL..OOOF
    ......L.OOOF
    ......LOFFFF
    ....==FFFFFF
    ==..===FFFFF
    .=======....
    .=========..
    .===========
    ..==========
    """
  check_printed(tilted_porthole, "poster --arms 2 --size 12 --samples 1", [picture])
}

test "a zoom turns as it enters a tilted copy" with scenarios {
  picture = """
    LLL.....OOOO
    LLL..L..OOOO
    LLLLLL...OOF
    L...LL...OFF
    ......L.OOFF
    .........OFF
    .=..==.OFFFF
    ..====FFFFFF
    ..=====.....
    ...=========
    ...=========
    ============
    """
  check_printed(tilted_porthole, "zoom --frames 3 --only 1 --size 12 --samples 1", [picture])
}

pub const porthole = "canvas 100 100 white\nopening circle 50,50 30\n"

// An image that's all #4c4c4c, like the shapes that cover these scenes.
fn all_wall(width: Int, height: Int) -> Text { ("L".repeat(width) + "\n").repeat(height) }

test "a zoom has no specks where two triangles meet one side of a third" with scenarios {
  scene = """
    canvas 1000 1000 #2e2e2e
    polygon 0,0 1000,0 1000,1000 #4c4c4c
    polygon 0,0 800,800 0,1000 #4c4c4c
    polygon 800,800 1000,1000 0,1000 #4c4c4c
    opening circle 500,500 80
    """
  check_printed(scene, "zoom --frames 4 --size 14", List.filled(4, all_wall(14, 14)))
}

test "there's no speck where the copies converge" with scenarios {
  scene = "canvas 100 100 #2e2e2e\nrect 0,0 100,100 #4c4c4c\nopening circle 50,50 30"
  size = each(9, 101)
  command = each("poster", "poster --arms 1", "zoom --only 7")
  check_printed(scene, "{command} --size {size}", [all_wall(size, size)])
}

test "there's no line along the opening's edge" with scenarios {
  scene = "canvas 1280 720 #2e2e2e\nrect 0,0 1280,720 #4c4c4c\nopening rect 40,150 1090,620"
  check_printed(scene, "poster --size 16", [all_wall(16, 9)])
}

test "there's no line along the edge of an opening that its copy fills upside down" with scenarios {
  scene = """
    canvas 120 120 #2e2e2e
    rect 0,0 120,120 #4c4c4c
    opening rect 35,35 95,95
    copy 95,95 35,95
    """
  check_printed(scene, "poster --size 12 --samples 1", [all_wall(12, 12)])
}

test "a gap of one unit still shows on the largest canvas" with scenarios {
  scene = """
    canvas 999999 999999 #2e2e2e
    rect 0,0 55555,999999 #4c4c4c
    rect 55556,0 999999,999999 #4c4c4c
    opening rect 400000,400000 450000,450000
    """
  check_printed(scene, "poster --size 9 --samples 1", [".LLLLLLLL\n".repeat(9)])
}

test "without haze, the middle pixel has the color that's just to its right" with scenarios {
  scene = """
    canvas 90 90 #2e2e2e
    polygon 50,38 90,38 90,52 50,52 #525252
    polygon 0,0 41,0 41,90 0,90 #4c4c4c
    opening circle 45,45 27
    """
  picture = """
    LLLL.....
    LLLL.....
    LLLL.....
    LLLL.....
    LLLLRRRRR
    LLLL.....
    LLLL.....
    LLLL.....
    LLLL.....
    """
  check_printed(scene, "poster --size 9 --samples 1", [picture])
}

test "a star has a hole, and a door that's off to one side crops its copy" with scenarios {
  scene = """
    canvas 130 87 #2e2e2e
    polygon 38,1 63,83 1,29 77,29 12,83 #535353
    polygon 88,0 130,0 130,19 88,19 #3d3d3d
    opening polygon 83,26 124,26 124,78 83,78
    front circle 118,72 13 #464646
    """
  picture = """
    ...........=====
    ....S......=====
    ....S...........
    ....SS......===.
    .SS...SSS...===.
    ..S...S...SS.==.
    ......S.......=.
    ..SS.SS.......F.
    ..SS..S......FFF
    ..S..........FFF
    ..............F.
    """
  check_printed(scene, "poster --size 16 --samples 1", [picture])
}

pub const hidden_center =
  "canvas 200 100 white\nopening rect 20,30 80,70\nfront circle 30,50 5 red\n"

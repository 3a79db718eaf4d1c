// Runs the real main on a simulated machine, and tests its options. The main_*.tests files test the
// rest by subject, with the scenes and helpers that are here.
import colors
import server/scenarios { CommandResult, read_file_bytes, run_command, write_file }

pub const room = """
  canvas 80 60 white
  rect 0,0 40,30 red
  opening rect 20,20 60,50
  front rect 49,0 56,60 blue
  """

// Outward from the opening, each copy has a red band, a blue one and a white one.
pub const target = """
  canvas 100 100 white
  circle 50,50 40 blue
  circle 50,50 32 red
  opening circle 50,50 25
  """

pub const porthole = "canvas 100 100 white\nopening circle 50,50 30\n"

pub const tilted_porthole = """
  canvas 120 120 #2e2e2e
  rect -200,91 320,400 #3d3d3d
  rect -40,-40 43,33 #4c4c4c
  circle 101,22 19 #4f4f4f
  opening circle 60,60 37
  copy 49,17 103,48
  front rect 77,62 113,83 #464646
  """

pub const hidden_center =
  "canvas 200 100 white\nopening rect 20,30 80,70\nfront circle 30,50 5 red\n"

pub fn with_tool(steps: fn()) {
  scenarios.run(main, autostart: false, files: [("room", room)], steps)
}

pub data Image { width: Int, pixels: List<u8> }

// Runs the command on the scene, and returns each image that it saves, after checking its header.
pub fn draw(scene: Str, command: Str, width: Int, height: Int) -> List<Image> {
  var file = List<u8>()
  with_tool(() => {
    write_file("scene", scene)
    expect run_command("{command} scene -o out") == CommandResult {}
    file = read_file_bytes("out") else panic("it was saved")
  })

  header = "P6\n{width} {height}\n255\n"
  file.chunks(header.size + 3 * width * height).map(image => {
    pixels = image.strip_prefix(header) else panic("it has that size")
    Image { width, pixels }
  })
}

// Spells the images, one below another, with a letter for each pixel.
pub fn letters(images: [Image]) -> Text {
  var rows = List<Text>()
  for image in images {
    for row in image.pixels.chunks(3 * image.width) {
      rows.push(row.chunks(3).map(rgb => letter(rgb)).join(""))
    }
  }

  rows.join("\n")
}

pub fn letter(rgb: [u8]) -> Text {
  match rgb {
    [255, 255, 255] => "."
    [255, 0, 0] => "R"
    [0, 0, 255] => "B"
    else => "?"
  }
}

// Checks that the command prints just these images of the scene. Each level is spelled as its ASCII
// character, so #2e2e2e is "..." in color, and "." in gray.
pub fn check_printed(scene: Str, command: Str, images: [Text], in_color: Bool = false) {
  var expected = ""
  for image in images {
    rows = image.lines()
    repeats = if in_color { 1 } else { 3 }
    expected.add("P6\n{rows[0].size * repeats / 3} {rows.size}\n255\n")
    for level in rows.join("").chars { expected.add("{level}".repeat(repeats)) }
  }

  with_tool(() => {
    write_file("scene", scene)
    expect run_command("{command} scene -o -") == CommandResult { stdout: expected }
  })
}

test "a poster is 1,600 pixels long, and a zoom is 48 straight frames of 640" with scenarios {
  strip = "canvas 6400 4 white\nopening rect 1600,1 4800,3"
  expect draw(strip, "poster --samples 1", 1600, 1).size == 1
  expect draw(strip, "zoom --samples 1 --only 0", 640, 1).size == 1

  command = "zoom --size 24 --samples 1"
  expect draw(room, command, 24, 18) == draw(room, "{command} --frames 48 --arms 0", 24, 18)
}

test "a zoom needs a frame, and has none beyond the one that closes its loop" with scenarios {
  with_tool(() => {
    for options in ["--frames 0", "--only -1", "--frames 5 --only 6"] {
      expect run_command("zoom room -o out {options}").exit_code == 2
    }
  })
}

// The grays that some white samples and some black ones can add up to, darkest first.
fn possible_grays(count: Int) -> List<Int> {
  List.filled_by(count + 1, white => {
    (colors.linear_to_srgb(F64(white) / F64(count)) * 255.0).round().to_int_clamped()
  })
}

test "N by N samples give a black and white scene just that many steps of gray" with scenarios {
  ring = "canvas 100 100 white\ncircle 47,52 41 black\nopening circle 50,50 25"
  command = each("poster", "poster --arms 1", "zoom --only 5")
  (option, count) = each(("--samples 1", 1), ("--samples 2", 4), ("--samples 4", 16), ("", 9))
  images = draw(ring, "{command} --size 32 {option}", 32, 32)
  grays = Set.of(images[0].pixels.map(value => Int(value)))
  expect grays.keys().sorted() == possible_grays(count)
}

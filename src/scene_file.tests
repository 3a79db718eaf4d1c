import vectors { vec2 }
import ./model { Sketch }

const sample = """
  // A porthole, with a cat in front of it.
  canvas 100 80 ivory

  front polygon 55,30 80,30 80,70 #000  // the cat
  rect 100,80 0,60 #804000
  opening circle 50,40 20
  circle -5,0 15 gold
  copy 30,20 75,-4
  haze gray 20
  """

// What's wrong with a line that follows a good canvas and opening.
fn complaint(line: Str) -> Text {
  _ = parse("canvas 9 9 red\nopening circle 4,4 2\n{line}") catch e {
    expect e.line == 3
    return e.message
  }

  "nothing"
}

test "each kind of line goes to its own layer" {
  drawing = parse(sample)
  expect drawing.canvas == Canvas { width: 100, height: 80 }
  expect drawing.color_at(vec2(20.0, 20.0)) == colors.rgb(255, 255, 240)
  expect drawing.color_at(vec2(20.0, 70.0)) == colors.rgb(128, 64, 0)
  expect drawing.color_at(vec2(2.0, 2.0)) == colors.rgb(255, 215, 0)
  expect drawing.color_at(vec2(65.0, 35.0)) == colors.rgb(0, 0, 0)
  expect drawing.color_at(vec2(50.0, 40.0)) is none
}

fn shape_text(shape: Shape) -> Text {
  match shape.outline {
    :circle(center, radius) => "circle {center.x},{center.y} {radius}"
    :polygon(corners) => "polygon " + corners.map(corner => "{corner.x},{corner.y}").join(" ")
  }
}

fn color_text(color: Color) -> Text {
  "#" + [color.red(), color.green(), color.blue()].map(value => Int(value).hex(2)).join("")
}

fn painted_text(painted: Painted) -> Text {
  "{shape_text(painted.shape)} {color_text(painted.color)}"
}

test "a drawing that's written out reads back, with each layer in order" (sketch: Sketch) {
  scene = Sketch { ..sketch, opening: :disc(30, 20, 9) }.scene() else panic("the opening fits")
  drawing = scene.drawing
  var text = "opening {shape_text(drawing.opening)}\n"
  for painted in drawing.foreground { text.add("front {painted_text(painted)}\n") }
  text.add("canvas {drawing.canvas.width} {drawing.canvas.height} {color_text(drawing.ground)}\n")
  for painted in drawing.backdrop { text.add("{painted_text(painted)}\n") }
  expect parse(text) == drawing
}

test "tabs, CR LF and a byte-order mark make no difference" {
  expect parse("\u{feff}" + sample.replace(" ", "\t").replace("\n", "\r\n")) == parse(sample)
}

test "a scene has one canvas and one opening" {
  expect parse("") fails Mistake { line: none, message: "the scene has no canvas" }
  expect parse("canvas 9 9 red") fails Mistake { line: none, message: "the scene has no opening" }
  expect complaint("canvas 9 9 red") == "a scene has only one canvas"
  expect complaint("opening circle 4,4 2") == "a scene has only one opening"
}

test "a scene may have one copy line, anywhere" {
  var lines: List<Text> = ["canvas 9 9 red", "opening circle 4,4 2"]
  expect parse(lines.join("\n")).placement is none
  lines.insert(each(0..=2), "copy -1,2 3,40")
  expect parse(lines.join("\n")).placement
    == Placement { top_left: Spot { x: -1, y: 2 }, top_right: Spot { x: 3, y: 40 } }
  expect parse(lines.join("\n") + "\ncopy -1,2 3,40") fails Mistake {
    line: 4,
    message: "a scene has only one copy",
  }
}

test "a malformed copy line is explained" {
  expect complaint(each("copy", "copy 1,1", "copy 1,1 2,2 3,3")) == "expected copy X,Y X,Y"
  expect complaint("copy 1,1 2") == "expected a point such as 40,25, but found '2'"
  expect complaint("copy 1.5,1 2,2").ends_with("but found '1.5'")
}

test "a scene may have one haze line, anywhere" {
  var lines: List<Text> = ["canvas 9 9 red", "opening circle 4,4 2"]
  expect parse(lines.join("\n")).haze is none
  percent = each(0, 1, 25, 100)
  lines.insert(each(0..=2), "haze #f6ead0 {percent}")
  expect parse(lines.join("\n")).haze
    == if percent == 0 { none } else { Haze(colors.rgb(246, 234, 208), percent) }
  expect parse(lines.join("\n") + "\nhaze red {each(0, 25)}") fails Mistake {
    line: 4,
    message: "a scene has only one haze",
  }
}

test "a malformed haze line is explained" {
  expect complaint(each("haze", "haze red", "haze red 5 5")) == "expected haze COLOR PERCENT"
  expect complaint("haze 25 red") == "expected a color such as #c0392b or teal, but found '25'"
  expect complaint("haze #f008 0") == "expected an opaque color, but found '#f008'"
  for word in ["101", "-1", "2.5", "25%", "99999999999999999999"] {
    expect complaint("haze red {word}")
      == "expected a whole number from 0 to 100, but found '{word}'"
  }
}

test "a line of the wrong form is explained" {
  expect complaint("canvas 9 9") == "expected canvas WIDTH HEIGHT COLOR"
  expect complaint("opening") == "expected a shape after opening"
  expect complaint("front") == "expected a shape and its color"
  expect complaint("star 1,1 red") == "expected {first_words}, but found 'star'"
  expect complaint("circle 1,1 red") == "a circle takes X,Y and a radius"
  expect complaint("rect 0 0 5 5 red") == "a rect takes two opposite corners"
  expect complaint("rect 0,0 0,5 red") == "a rect needs a width and a height"
  expect complaint("polygon 0,0 1,1 2,2 red") == "a polygon needs three corners that aren't in line"
}

const vocabulary: List<Text> = ["circle", "rect", "front", "copy", "1,1", "5,7", "20", "red", "#"]
type Word = Int where 0 <= it < 9

const first_words = "canvas, opening, copy, haze, front, circle, rect or polygon"

test "an unknown word is blamed, whatever follows it" (words: List<Word>) {
  rest = words.map(word => vocabulary[word]).join(" ")
  for word in ["openning", "Rect", "red", "1,1"] {
    expect complaint("{word} {rest}") == "expected {first_words}, but found '{word}'"
  }

  for word in ["#", "#note", "#fff"] {
    expect complaint(" {word} {rest}")
      == "expected {first_words}, but found '{word}': comments begin with //"
  }

  for word in ["star", "copy", "front", "opening", "red", "#"] {
    for start in ["front", "opening"] {
      expect complaint("{start} {word} {rest}")
        == "expected circle, rect or polygon, but found '{word}'"
    }
  }
}

test "an opening of any shape takes no color" (sketch: Sketch, rgb: [u8; 3]) {
  scene = Sketch { ..sketch, opening: :disc(30, 20, 9) }.scene() else panic("the opening fits")
  outlines = scene.drawing.backdrop.map(painted => shape_text(painted.shape))
  for outline in outlines + ["rect 30,30 60,60"] {
    for color in [color_text(colors.rgb(rgb[0], rgb[1], rgb[2])), "Red", "#f008"] {
      expect complaint("opening {outline} {color}") == "an opening takes no color"
    }
  }
}

test "a bad number or color is named" {
  coordinate = "expected a whole number from -1000000 to 1000000"
  expect complaint("circle -1000000,1000000 1000000 red") == "nothing"
  expect complaint("circle 1000001,0 1 red") == "{coordinate}, but found '1000001'"
  expect complaint("circle 0,1.5 1 red") == "{coordinate}, but found '1.5'"
  expect complaint("circle 7 1 red") == "expected a point such as 40,25, but found '7'"
  expect complaint("circle 0,0 0 red") == "expected a whole number from 1 to 1000000, but found '0'"
  expect complaint("circle 0,0 1") == "expected a color such as #c0392b or teal, but found '1'"
  expect complaint("circle 0,0 1 #f008") == "expected an opaque color, but found '#f008'"
}

test "a damaged file is read or refused, and never panics" (position: u16, new_byte: u8?) {
  var input = copy sample.bytes
  index = Int(position) % input.size
  if new_byte is some(byte) { input[index] = byte } else { input.truncate(index) }
  _ = parse(input.utf8_lossy()) catch _ { return }
}

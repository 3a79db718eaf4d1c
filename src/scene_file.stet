// Reads a drawing from its text. README.md describes the format.
import colors { Color }
import ./hazes { Haze, Percent }
import ./nesting { Canvas, Placement }
import ./scenes { Drawing, Painted }
import ./shapes { Coordinate, Length, Shape, Spot, max_coordinate }

// `line` is none if the mistake is that something is missing from the whole file.
pub data Mistake { line: Int?, message: Text }

type BadLine { message: Text }

type Statement =
  | canvas(Canvas, ground: Color)
  | opening(Shape)
  | placement(Placement)
  | haze(Haze?)
  | backdrop(Painted)
  | foreground(Painted)

type ShapeKind = circle | rect | polygon

pub fn parse(text: Str) -> Drawing {
  var sheet: (Canvas, Color)? = none, opening: Shape? = none, placement: Placement? = none
  var haze: Haze? = none, has_haze_line = false
  var backdrop = List<Painted>(), foreground = List<Painted>()
  for index, line in text.trim_prefix("\u{feff}").lines() {
    (code, _) = line.cut_text("//")
    if code.is_blank() { continue }
    statement = parse_statement(code.words().list()) catch e {
      fail Mistake { line: index + 1, message: e.message }
    }

    match take statement {
      :canvas(_, _) if sheet is not none => fail repeated("canvas", index + 1)
      :opening(_) if opening is not none => fail repeated("opening", index + 1)
      :placement(_) if placement is not none => fail repeated("copy", index + 1)
      :haze(_) if has_haze_line => fail repeated("haze", index + 1)
      :canvas(canvas, ground) => sheet = (canvas, ground)
      :opening(shape) => opening = shape
      :placement(corners) => placement = corners
      :haze(given) => (haze, has_haze_line) = (given, true)
      :backdrop(painted) => backdrop.push(painted)
      :foreground(painted) => foreground.push(painted)
    }
  }

  (canvas, ground) = sheet else fail missing("canvas")
  Drawing {
    canvas,
    ground,
    backdrop,
    opening: opening else fail missing("opening"),
    foreground,
    placement,
    haze,
  }
}

fn repeated(keyword: Str, line: Int) -> Mistake {
  Mistake { line, message: "a scene has only one {keyword}" }
}

fn missing(keyword: Str) -> Mistake {
  Mistake { line: none, message: "the scene has no {keyword}" }
}

fn parse_statement(words: [Str]) -> Statement {
  match words {
    ["canvas", width, height, ground] => {
      canvas = Canvas { width: parse_length(width), height: parse_length(height) }
      :canvas(canvas, parse_color(ground))
    }
    ["canvas", ..] => fail BadLine { message: "expected canvas WIDTH HEIGHT COLOR" }
    ["opening", kind, ..] => :opening(parse_opening(parse_kind(kind), words[2..]))
    ["opening"] => fail BadLine { message: "expected a shape after opening" }
    ["copy", left, right] => {
      :placement(Placement { top_left: parse_spot(left), top_right: parse_spot(right) })
    }
    ["copy", ..] => fail BadLine { message: "expected copy X,Y X,Y" }
    ["haze", color, percent] => :haze(parse_haze(parse_color(color), percent))
    ["haze", ..] => fail BadLine { message: "expected haze COLOR PERCENT" }
    ["front", kind, ..] => :foreground(parse_painted(parse_kind(kind), words[2..]))
    ["front"] | [] => fail BadLine { message: "expected a shape and its color" }
    [first, ..] => {
      kind = ShapeKind.from_name(first) else fail unknown_first_word(first)
      :backdrop(parse_painted(kind, words[1..]))
    }
  }
}

fn unknown_first_word(word: Str) -> BadLine {
  mistake = expected("canvas, opening, copy, haze, front, circle, rect or polygon", word)
  if not word.starts_with("#") { return mistake }
  BadLine { message: "{mistake.message}: comments begin with //" }
}

fn parse_kind(word: Str) -> ShapeKind {
  ShapeKind.from_name(word) else fail expected("circle, rect or polygon", word)
}

fn parse_opening(kind: ShapeKind, words: [Str]) -> Shape {
  if words is [.., last] and colors.parse(last) is not none {
    fail BadLine { message: "an opening takes no color" }
  }

  parse_shape(kind, words)
}

fn parse_painted(kind: ShapeKind, words: [Str]) -> Painted {
  [.., color] = words else fail BadLine { message: "expected a shape and its color" }
  Painted { color: parse_color(color), shape: parse_shape(kind, words[..words.size - 1]) }
}

fn parse_shape(kind: ShapeKind, words: [Str]) -> Shape {
  match kind {
    :circle => {
      [center, radius] = words else fail BadLine { message: "a circle takes X,Y and a radius" }
      shapes.circle(parse_spot(center), parse_length(radius))
    }
    :rect => {
      [from, to] = words else fail BadLine { message: "a rect takes two opposite corners" }
      shapes.rectangle(parse_spot(from), parse_spot(to))
        else fail BadLine { message: "a rect needs a width and a height" }
    }
    :polygon => {
      shapes.polygon(words.map(word => parse_spot(word)))
        else fail BadLine { message: "a polygon needs three corners that aren't in line" }
    }
  }
}

// Returns none at 0%, which changes nothing.
fn parse_haze(color: Color, percent: Str) -> Haze? {
  if percent.to_int() is some(number) {
    if number == 0 { return none }
    if Percent.of(number) is some(valid) { return Haze(color, valid) }
  }

  fail expected("a whole number from 0 to 100", percent)
}

fn parse_spot(word: Str) -> Spot {
  (x, some(y)) = word.cut(',') else fail expected("a point such as 40,25", word)
  Spot { x: parse_coordinate(x), y: parse_coordinate(y) }
}

fn parse_coordinate(word: Str) -> Coordinate {
  if word.to_int() is some(number) and Coordinate.of(number) is some(valid) { return valid }
  fail expected("a whole number from {-max_coordinate} to {max_coordinate}", word)
}

fn parse_length(word: Str) -> Length {
  if word.to_int() is some(number) and Length.of(number) is some(valid) { return valid }
  fail expected("a whole number from 1 to {max_coordinate}", word)
}

fn parse_color(word: Str) -> Color {
  color = colors.parse(word) else fail expected("a color such as #c0392b or teal", word)
  if color.alpha() != 255 { fail expected("an opaque color", word) }
  color
}

fn expected(what: Str, word: Str) -> BadLine {
  BadLine { message: "expected {what}, but found '{word}'" }
}

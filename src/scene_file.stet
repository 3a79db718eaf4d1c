// Reads a drawing from its text. README.md describes the format.
import colors { Color }
import ./hazes { Haze }
import ./nesting { Canvas, Placement }
import ./scenes { Drawing, Painted }
import ./shapes { Coordinate, Length, Shape, Spot, max_coordinate }

// `line` is none if the mistake is that something is missing from the whole file.
pub data Mistake { line: Int?, message: Text }

type BadLine { message: Text }

type Statement =
  | canvas(Canvas, ground: Color)
  | opening(Shape)
  | placement(Placement)
  | haze(HazeLine)
  | backdrop(Painted)
  | foreground(Painted)

// Unlike a Haze, this may be of 0%.
data HazeLine { color: Color, percent: Int } where 0 <= percent <= 100

type ShapeKind = circle | rect | polygon

pub fn parse(text: Str) -> Drawing {
  var sheet: (Canvas, Color)? = none, opening: Shape? = none, placement: Placement? = none
  var haze_line: HazeLine? = none
  var backdrop = List<Painted>(), foreground = List<Painted>()
  for index, line in text.trim_prefix("\u{feff}").lines() {
    (code, _) = line.cut_text("//")
    if code.is_blank() { continue }
    statement = parse_statement(code.words().list()) catch e {
      fail Mistake { line: index + 1, message: e.message }
    }

    match take statement {
      :canvas(_, _) if sheet is not none => fail repeated("canvas", index + 1)
      :opening(_) if opening is not none => fail repeated("opening", index + 1)
      :placement(_) if placement is not none => fail repeated("copy", index + 1)
      :haze(_) if haze_line is not none => fail repeated("haze", index + 1)
      :canvas(canvas, ground) => sheet = (canvas, ground)
      :opening(shape) => opening = shape
      :placement(corners) => placement = corners
      :haze(given) => haze_line = given
      :backdrop(painted) => backdrop.push(painted)
      :foreground(painted) => foreground.push(painted)
    }
  }

  (canvas, ground) = sheet else fail missing("canvas")
  Drawing {
    canvas,
    ground,
    backdrop,
    opening: opening else fail missing("opening"),
    foreground,
    placement,
    haze: haze_line?.haze(),
  }
}

// Returns none at 0%, which changes nothing.
fn HazeLine.haze(self) -> Haze? {
  if @percent == 0 { none } else { Haze(@color, @percent) }
}

fn repeated(keyword: Str, line: Int) -> Mistake {
  Mistake { line, message: "a scene has only one {keyword}" }
}

fn missing(keyword: Str) -> Mistake {
  Mistake { line: none, message: "the scene has no {keyword}" }
}

fn parse_statement(words: [Str]) -> Statement {
  match words {
    ["canvas", width, height, ground] => {
      canvas = Canvas { width: parse_length(width), height: parse_length(height) }
      :canvas(canvas, parse_color(ground))
    }
    ["canvas", ..] => fail BadLine { message: "expected canvas WIDTH HEIGHT COLOR" }
    ["opening", kind, ..] => :opening(parse_opening(parse_kind(kind), words[2..]))
    ["opening"] => fail BadLine { message: "expected a shape after opening" }
    ["copy", left, right] => {
      :placement(Placement { top_left: parse_spot(left), top_right: parse_spot(right) })
    }
    ["copy", ..] => fail BadLine { message: "expected copy X,Y X,Y" }
    ["haze", color, percent] => {
      :haze(HazeLine { color: parse_color(color), percent: parse_percent(percent) })
    }
    ["haze", ..] => fail BadLine { message: "expected haze COLOR PERCENT" }
    ["front", kind, ..] => :foreground(parse_painted(parse_kind(kind), words[2..]))
    ["front"] | [] => fail BadLine { message: "expected a shape and its color" }
    [first, ..] => {
      kind = ShapeKind.from_name(first) else fail unknown_first_word(first)
      :backdrop(parse_painted(kind, words[1..]))
    }
  }
}

fn unknown_first_word(word: Str) -> BadLine {
  mistake = expected("canvas, opening, copy, haze, front, circle, rect or polygon", word)
  if not word.starts_with("#") { return mistake }
  BadLine { message: "{mistake.message}: comments begin with //" }
}

fn parse_kind(word: Str) -> ShapeKind {
  ShapeKind.from_name(word) else fail expected("circle, rect or polygon", word)
}

fn parse_opening(kind: ShapeKind, words: [Str]) -> Shape {
  if words is [.., last] and colors.parse(last) is not none {
    fail BadLine { message: "an opening takes no color" }
  }

  parse_shape(kind, words)
}

fn parse_painted(kind: ShapeKind, words: [Str]) -> Painted {
  [.., color] = words else fail BadLine { message: "expected a shape and its color" }
  Painted { color: parse_color(color), shape: parse_shape(kind, words[..words.size - 1]) }
}

fn parse_shape(kind: ShapeKind, words: [Str]) -> Shape {
  match kind {
    :circle => {
      [center, radius] = words else fail BadLine { message: "a circle takes X,Y and a radius" }
      shapes.circle(parse_spot(center), parse_length(radius))
    }
    :rect => {
      [from, to] = words else fail BadLine { message: "a rect takes two opposite corners" }
      shapes.rectangle(parse_spot(from), parse_spot(to))
        else fail BadLine { message: "a rect needs a width and a height" }
    }
    :polygon => {
      shapes.polygon(words.map(word => parse_spot(word)))
        else fail BadLine { message: "a polygon needs three corners that aren't in line" }
    }
  }
}

fn parse_percent(word: Str) -> Int {
  if word.to_int() is some(number) and 0 <= number <= 100 { return number }
  fail expected("a whole number from 0 to 100", word)
}

fn parse_spot(word: Str) -> Spot {
  (x, some(y)) = word.cut(',') else fail expected("a point such as 40,25", word)
  Spot { x: parse_coordinate(x), y: parse_coordinate(y) }
}

fn parse_coordinate(word: Str) -> Coordinate {
  if word.to_int() is some(number) and Coordinate.of(number) is some(valid) { return valid }
  fail expected("a whole number from {-max_coordinate} to {max_coordinate}", word)
}

fn parse_length(word: Str) -> Length {
  if word.to_int() is some(number) and Length.of(number) is some(valid) { return valid }
  fail expected("a whole number from 1 to {max_coordinate}", word)
}

fn parse_color(word: Str) -> Color {
  color = colors.parse(word) else fail expected("a color such as #c0392b or teal", word)
  if color.alpha() != 255 { fail expected("an opaque color", word) }
  color
}

fn expected(what: Str, word: Str) -> BadLine {
  BadLine { message: "expected {what}, but found '{word}'" }
}

// Fits a copy of the canvas into the opening, in exact arithmetic.
import vectors { vec2 }
import ./shapes { Bounds, Edge, Length, Point, max_coordinate }

pub data Canvas { width: Length, height: Length }

pub data Ratio { over: Int, under: Length }

// Each copy is the one before it, shrunk by `scale` toward the center.
pub type Nesting { pub readonly scale: Ratio, center_x: Ratio, center_y: Ratio }
  claim 0 < @scale.over < @scale.under
  claim 0 <= @center_x.over <= max_coordinate * max_coordinate
  claim 0 <= @center_y.over <= max_coordinate * max_coordinate

// A point of the drawing, and its offset from the center. Tracing magnifies the offset, and with it
// any rounding, so it's kept apart from the point, which has far fewer digits near the center.
pub type Place { pub readonly point: Point, pub readonly offset: Point }

pub table Misfit | message: Str {
  too_large      | "the opening doesn't shrink the scene: make it narrower and shorter than the canvas"
  off_canvas     | "the opening has to lie within the canvas"
  empty          | "the opening has no area"
}

// Finds the smallest copy that covers the box around the opening.
pub fn fit(canvas: Canvas, opening: Bounds) -> Nesting {
  claim (fails Misfit.too_large) == not shrinks(canvas, opening)
  claim succeeds == is_usable(canvas, opening)
  claim if succeeds {
    is_between(result.center_x, opening.left, opening.right)
      and is_between(result.center_y, opening.top, opening.bottom)
  }

  claim if succeeds {
    covers(result.scale, result.center_x, canvas.width, opening.left, opening.right)
      and covers(result.scale, result.center_y, canvas.height, opening.top, opening.bottom)
  }

  // No smaller copy would do, since this one is just as wide as the opening, or just as tall.
  claim if succeeds {
    result.scale.over * canvas.width == (opening.right - opening.left) * result.scale.under
      or result.scale.over * canvas.height == (opening.bottom - opening.top) * result.scale.under
  }

  width = opening.right - opening.left
  height = opening.bottom - opening.top
  if width >= canvas.width or height >= canvas.height { fail Misfit.too_large }
  if width <= 0 or height <= 0 { fail Misfit.empty }
  if opening.left < 0 or opening.right > canvas.width { fail Misfit.off_canvas }
  if opening.top < 0 or opening.bottom > canvas.height { fail Misfit.off_canvas }

  scale = if width * canvas.height >= height * canvas.width {
    Ratio { over: width, under: canvas.width }
  } else {
    Ratio { over: height, under: canvas.height }
  }

  proof large_enough_covers(scale, canvas.width, opening.left, opening.right)
  proof large_enough_covers(scale, canvas.height, opening.top, opening.bottom)
  Nesting {
    scale,
    center_x: fixed_point(canvas.width, opening.left, opening.right),
    center_y: fixed_point(canvas.height, opening.top, opening.bottom),
  }
}

// The position that's as far through start..end, in proportion, as it is through 0..length.
fn fixed_point(length: Length, start: Int, end: Int) -> Ratio {
  proved require 0 <= start < end <= length and end - start < length

  Ratio { over: start * length, under: length - (end - start) }
}

pub fn Ratio.float(self) -> F64 { F64(@over) / F64(@under) }

// The point where the copies converge.
pub fn Nesting.center(self) -> Point {
  claim is_rounded(result.x, @center_x.over, @center_x.under)
  claim is_rounded(result.y, @center_y.over, @center_y.under)

  vec2(@center_x.float(), @center_y.float())
}

pub fn Nesting.place_at(self, point: Point) -> Place {
  claim identical(result.point, point) and identical(result.offset, point - @center())

  Place { point, offset: point - @center() }
}

pub fn Nesting.place_from_center(self, offset: Point) -> Place {
  claim identical(result.point, @center() + offset) and identical(result.offset, offset)

  Place { point: @center() + offset, offset }
}

// How many times larger each copy is than the next.
pub fn Nesting.growth(self) -> F64 {
  claim is_rounded(result, @scale.under, @scale.over)

  F64(@scale.under) / F64(@scale.over)
}

// Whether the float is this fraction, to 14 digits.
spec fn is_rounded(value: F64, over: Int, under: Int) -> Bool {
  (value * F64(under) - F64(over)).abs() <= 1e-14 * F64(over).abs() + 1e-30
}

spec fn shrinks(canvas: Canvas, opening: Bounds) -> Bool {
  opening.right - opening.left < canvas.width and opening.bottom - opening.top < canvas.height
}

pub spec fn is_usable(canvas: Canvas, opening: Bounds) -> Bool {
  shrinks(canvas, opening)
    and 0 <= opening.left < opening.right <= canvas.width
    and 0 <= opening.top < opening.bottom <= canvas.height
}

spec fn is_between(position: Ratio, start: Int, end: Int) -> Bool {
  start * position.under <= position.over <= end * position.under
}

// Whether 0..length still covers start..end once it has been shrunk toward the center.
spec fn covers(scale: Ratio, center: Ratio, length: Int, start: Int, end: Int) -> Bool {
  under = scale.under * center.under
  shrunk(scale, center, 0) <= start * under and end * under <= shrunk(scale, center, length)
}

// center + scale * (position - center), multiplied by both denominators.
spec fn shrunk(scale: Ratio, center: Ratio, position: Int) -> Int {
  center.over * scale.under + scale.over * (position * center.under - center.over)
}

// Shrinking toward the fixed point takes 0..length exactly onto start..end. Shrinking less covers
// it.
proof fn large_enough_covers(scale: Ratio, length: Length, start: Edge, end: Edge) {
  require 0 <= start < end <= length and end - start < length
  require scale.over * length >= (end - start) * scale.under

  claim covers(scale, fixed_point(length, start, end), length, start, end)
}

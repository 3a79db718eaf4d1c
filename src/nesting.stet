// Fits a copy of the canvas into the opening, or places it as the designer asks, in exact
// arithmetic.
import big { Integer }
import vectors { vec2 }
import ./shapes { Bounds, Coordinate, Edge, Length, Point, Spot }

pub data Canvas { width: Length, height: Length }

// Where the canvas's top corners land in the first copy.
pub data Placement { top_left: Spot, top_right: Spot }

// The largest that a placed copy may be.
const max_percent = 99

// These hold the center of any copy whose corners are in range.
type Numerator = Int where -(1 << 62) <= it <= 1 << 62
type Denominator = Int where 1 <= it <= 1 << 62

data Ratio { over: Numerator, under: Denominator }

// A level line that's `under` long runs `across` to the right and `down` in the next copy. Every
// other line is shrunk and turned as much, so no scale can stretch or mirror a copy.
pub data Scale { across: Coordinate, down: Coordinate, under: Length }

// Each copy is the one before it, shrunk and turned by `scale` about the center.
pub type Nesting {
  pub readonly scale: Scale,
  center_x: Ratio,
  center_y: Ratio,

  // Tracing needs these floats for every sample, so they're only worked out once.
  pub readonly center: Point,  // The point where the copies converge.
  undo: Point,                 // The inverse of `scale`, as a complex number.
}
  // Each copy is smaller than the one before.
  claim 0 < @scale.length_squared() < @scale.under * @scale.under

  claim is_rounded(@center.x, @center_x.lowest().over, @center_x.lowest().under)
  claim is_rounded(@center.y, @center_y.lowest().over, @center_y.lowest().under)
  claim is_rounded(@undo.x, @scale.under * @scale.across, @scale.length_squared())
  claim is_rounded(@undo.y, @scale.under * -@scale.down, @scale.length_squared())

pub table Misfit | message: Str {
  too_large      | "the opening doesn't shrink the scene: make it narrower and shorter than the canvas"
  off_canvas     | "the opening has to lie within the canvas"
  empty          | "the opening has no area"
  bad_copy_size  | "the copy has to shrink the scene: its two points must differ, and be at most 99% of the canvas's width apart"
}

// Finds the smallest copy that covers the box around the opening.
pub fn fit(canvas: Canvas, opening: Bounds) -> Nesting {
  claim (fails Misfit.too_large) == not shrinks(canvas, opening)
  claim succeeds == is_usable(canvas, opening)
  claim if succeeds { result.scale.across > 0 and result.scale.down == 0 }
  claim if succeeds {
    is_between(result.center_x, opening.left, opening.right)
      and is_between(result.center_y, opening.top, opening.bottom)
  }

  claim if succeeds {
    covers(result.scale, result.center_x, canvas.width, opening.left, opening.right)
      and covers(result.scale, result.center_y, canvas.height, opening.top, opening.bottom)
  }

  // No smaller copy would do, since this one is just as wide as the opening, or just as tall.
  claim if succeeds {
    result.scale.across * canvas.width == (opening.right - opening.left) * result.scale.under
      or result.scale.across * canvas.height == (opening.bottom - opening.top) * result.scale.under
  }

  check_opening(canvas, opening)
  width = opening.right - opening.left
  height = opening.bottom - opening.top
  scale = if width * canvas.height >= height * canvas.width {
    Scale { across: width, down: 0, under: canvas.width }
  } else {
    Scale { across: height, down: 0, under: canvas.height }
  }

  // The larger of the two scales covers the opening both ways.
  proof large_enough_covers(scale, canvas.width, opening.left, opening.right)
  proof large_enough_covers(scale, canvas.height, opening.top, opening.bottom)
  about(
    scale,
    center_x: fixed_point(canvas.width, opening.left, opening.right),
    center_y: fixed_point(canvas.height, opening.top, opening.bottom),
  )
}

// Puts the copy's top corners where the designer asked, whatever the opening's shape.
pub fn place(canvas: Canvas, opening: Bounds, placement: Placement) -> Nesting {
  claim (fails Misfit.bad_copy_size) == not has_usable_size(canvas, placement)
  claim (fails Misfit.too_large)
    == (has_usable_size(canvas, placement) and not shrinks(canvas, opening))

  claim succeeds == (has_usable_size(canvas, placement) and is_usable(canvas, opening))
  claim if succeeds { is_placed(result, canvas, placement) }

  start = placement.top_left
  across = placement.top_right.x - start.x
  down = placement.top_right.y - start.y
  if not (0 < 100 * 100 * (across * across + down * down) <= (max_percent * canvas.width).pow(2)) {
    fail Misfit.bad_copy_size
  }

  check_opening(canvas, opening)

  // As complex numbers, the point that doesn't move is start / (1 - scale).
  rest = canvas.width - across
  under = rest * rest + down * down
  about(
    Scale { across, down, under: canvas.width },
    center_x: Ratio { over: canvas.width * (start.x * rest - start.y * down), under },
    center_y: Ratio { over: canvas.width * (start.y * rest + start.x * down), under },
  )
}

fn check_opening(canvas: Canvas, opening: Bounds) {
  width = opening.right - opening.left
  height = opening.bottom - opening.top
  if width >= canvas.width or height >= canvas.height { fail Misfit.too_large }
  if width <= 0 or height <= 0 { fail Misfit.empty }
  if opening.left < 0 or opening.right > canvas.width { fail Misfit.off_canvas }
  if opening.top < 0 or opening.bottom > canvas.height { fail Misfit.off_canvas }
}

fn about(scale: Scale, center_x: Ratio, center_y: Ratio) -> Nesting {
  proved require 0 < scale.length_squared() < scale.under * scale.under

  undo = vec2(
    Ratio { over: scale.under * scale.across, under: scale.length_squared() }.float(),
    Ratio { over: scale.under * -scale.down, under: scale.length_squared() }.float(),
  )

  // A placed center's numerator can have more digits than a float. In lowest terms, a center such
  // as 250.5 still comes out exactly.
  center = vec2(center_x.lowest().float(), center_y.lowest().float())
  Nesting { scale, center_x, center_y, center, undo }
}

// The position that's as far through start..end, in proportion, as it is through 0..length.
fn fixed_point(length: Length, start: Int, end: Int) -> Ratio {
  proved require 0 <= start < end <= length and end - start < length

  Ratio { over: start * length, under: length - (end - start) }
}

fn Ratio.lowest(self) -> Ratio {
  claim result.over * @under == @over * result.under

  common = @over.gcd(@under)
  Ratio { over: @over / common, under: @under / common }
}

fn Ratio.float(self) -> F64 {
  claim is_rounded(result, @over, @under)

  F64(@over) / F64(@under)
}

fn Scale.length_squared(self) -> Int { @across * @across + @down * @down }

// Each copy's size, as a fraction of the one before.
pub fn Scale.size(self) -> F64 { F64(@length_squared()).sqrt() / F64(@under) }

// How far each copy is turned clockwise from the one before, in radians: above -pi, and up to pi.
pub fn Scale.tilt(self) -> F64 { F64(@down).atan2(F64(@across)) }

// Whether `count` times the tilt, with their signs, is a full turn clockwise or more. Floats can't
// settle a tie, so this turns a line again and again in whole numbers, and watches for it to come
// back to the half turn that it started in.
pub fn Scale.makes_full_turn(self, count: Int) -> Bool {
  is_clockwise = @down > 0 or (@down == 0 and @across < 0)
  if not (if count > 0 { is_clockwise } else { @down < 0 }) { return false }

  down = @down.abs()
  var x = Integer.from_int(1), y = Integer.from_int(0), is_past_half = false
  for _ in 0..count.abs() {
    (x, y) = (x.mul_int(@across).sub(y.mul_int(down)), x.mul_int(down).add(y.mul_int(@across)))
    is_in_first_half = y.sign() > 0 or (y.is_zero() and x.sign() > 0)
    if is_past_half and is_in_first_half { return true }
    is_past_half = not is_in_first_half
  }

  false
}

// How many times larger each copy is than the next.
pub fn Nesting.growth(self) -> F64 {
  claim if @scale.down == 0 { is_rounded(result, @scale.under, @scale.across.abs()) }
  claim is_over_root(result, F64(@scale.under), F64(@scale.length_squared())) by {
    prove 1 <= @scale.length_squared() <= 1_000_000_000_000
    square_of_quotient(F64(@scale.under), F64(@scale.length_squared()))
  }

  F64(@scale.under) / F64(@scale.length_squared()).sqrt()
}

// Given an offset from the center, returns the offset in the drawing of what the next copy has
// there.
pub fn Nesting.enlarge(self, offset: Point) -> Point {
  if @scale.down == 0 { return offset * @undo.x }  // This is the same, but quicker.
  vec2(offset.x * @undo.x - offset.y * @undo.y, offset.x * @undo.y + offset.y * @undo.x)
}

// Whether the float is this fraction, to 14 digits.
spec fn is_rounded(value: F64, over: Int, under: Int) -> Bool {
  (value * F64(under) - F64(over)).abs() <= 1e-14 * F64(over).abs() + 1e-30
}

// Whether the float is `side` over the square root of `area`, to 14 digits.
spec fn is_over_root(value: F64, side: F64, area: F64) -> Bool {
  value > 0.0 and (value * value * area - side * side).abs() <= 1e-14 * (side * side)
}

spec fn shrinks(canvas: Canvas, opening: Bounds) -> Bool {
  opening.right - opening.left < canvas.width and opening.bottom - opening.top < canvas.height
}

spec fn is_usable(canvas: Canvas, opening: Bounds) -> Bool {
  shrinks(canvas, opening)
    and 0 <= opening.left < opening.right <= canvas.width
    and 0 <= opening.top < opening.bottom <= canvas.height
}

// Whether the points differ, and are at most 99% of the canvas's width apart.
pub spec fn has_usable_size(canvas: Canvas, placement: Placement) -> Bool {
  x = placement.top_left.x - placement.top_right.x
  y = placement.top_left.y - placement.top_right.y
  placement.top_left != placement.top_right
    and 10_000 * (x * x + y * y) <= 9801 * canvas.width * canvas.width
}

// Whether the first copy has the canvas's top corners at just these points.
pub spec fn is_placed(nesting: Nesting, canvas: Canvas, placement: Placement) -> Bool {
  lands(nesting, 0, placement.top_left) and lands(nesting, canvas.width, placement.top_right)
}

spec fn lands(nesting: Nesting, x: Int, spot: Spot) -> Bool {
  under = nesting.scale.under * nesting.center_x.under
  (right, below) = in_first_copy(nesting, x, 0)
  nesting.center_x.under == nesting.center_y.under
    and right == spot.x * under
    and below == spot.y * under
}

// Where a placed copy has the point x,y. That's center + scale * (point - center), as complex
// numbers, multiplied by the scale's denominator and by the one that the center's two parts share.
spec fn in_first_copy(nesting: Nesting, x: Int, y: Int) -> (Int, Int) {
  (scale, center_x, center_y) = (nesting.scale, nesting.center_x, nesting.center_y)
  (right, below) = (x * center_x.under - center_x.over, y * center_x.under - center_y.over)
  (
    center_x.over * scale.under + scale.across * right - scale.down * below,
    center_y.over * scale.under + scale.across * below + scale.down * right,
  )
}

// In the copy, a square is still a square, and is smaller, with its corners in the same order.
pub proof fn is_never_stretched_or_mirrored(nesting: Nesting, x: Coordinate, y: Coordinate) {
  spec corner = in_first_copy(nesting, x, y)
  spec beside = in_first_copy(nesting, x + 1, y)
  spec below = in_first_copy(nesting, x, y + 1)
  spec top = (beside.0 - corner.0, beside.1 - corner.1)
  spec unit = nesting.scale.under * nesting.center_x.under

  claim below.0 - corner.0 == -top.1 and below.1 - corner.1 == top.0
  claim 0 < top.0 * top.0 + top.1 * top.1 < unit * unit
}

spec fn is_between(position: Ratio, start: Int, end: Int) -> Bool {
  start * position.under <= position.over <= end * position.under
}

// Whether 0..length still covers start..end once it has been shrunk toward the center.
spec fn covers(scale: Scale, center: Ratio, length: Int, start: Int, end: Int) -> Bool {
  under = scale.under * center.under
  shrunk(scale, center, 0) <= start * under and end * under <= shrunk(scale, center, length)
}

// center + scale * (position - center), multiplied by both denominators.
spec fn shrunk(scale: Scale, center: Ratio, position: Int) -> Int {
  center.over * scale.under + scale.across * (position * center.under - center.over)
}

// Shrinking toward the fixed point takes 0..length exactly onto start..end. Shrinking less covers
// it.
proof fn large_enough_covers(scale: Scale, length: Length, start: Edge, end: Edge) {
  require 0 <= start < end <= length and end - start < length
  require scale.across * length >= (end - start) * scale.under

  claim covers(scale, fixed_point(length, start, end), length, start, end)
}

// The prover only follows this rounding when it has the two floats by themselves.
proof fn square_of_quotient(side: F64, area: F64) {
  require 1.0 <= side <= 1e6, 1.0 <= area <= 1e12

  claim is_over_root(side / area.sqrt(), side, area)
}

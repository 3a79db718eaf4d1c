// Fades a color into the haze, by how deep its copy is.
import colors { Color }
import ./winding { whole }

// How much nearer to the haze each copy is than the one around it. A haze of 0 is no haze.
pub type Percent = Int where 1 <= it <= 100

// The share of its own color that a copy keeps, out of `clear`. That's fine enough for every color
// to round as it would with exact fractions.
const clear = 1 << 48
type Clarity = Int where 0 <= it <= clear

pub type Haze {
  pub readonly color: Color,
  pub readonly percent: Percent,
  clarities: List<Clarity>,  // One for each copy, until they're lost in the haze.
}
  claim every k, clarity in @clarities { clarity == clarity_after(@percent, k) }
  claim clarity_after(@percent, @clarities.size) == 0

pub fn Haze.new(color: Color, percent: Percent) -> Haze {
  claim result.color == color and result.percent == percent

  var clarities = List<Clarity>(), clarity: Clarity = clear
  while clarity > 0 {
    // The next entry is the clarity of the next copy.
    invariant clarity == clarity_after(percent, clarities.size)

    clarities.push(clarity)
    clarity = clarity * (100 - percent) / 100
  }

  Haze { color, percent, clarities }
}

// The depth is in ticks, `whole` to a copy, since a spiral or a zoom has depths between copies.
pub fn Haze.fade(self, drawn: Color, depth_ticks: Int) -> Color {
  claim result.red() == mixed(@color.red(), drawn.red(), clarity_between(@percent, depth_ticks))
  claim result.green()
    == mixed(@color.green(), drawn.green(), clarity_between(@percent, depth_ticks))
  claim result.blue() == mixed(@color.blue(), drawn.blue(), clarity_between(@percent, depth_ticks))

  if depth_ticks <= 0 { return drawn }
  clarity = @clarity_at(depth_ticks)
  colors.rgb(
    mix(@color.red(), drawn.red(), clarity),
    mix(@color.green(), drawn.green(), clarity),
    mix(@color.blue(), drawn.blue(), clarity),
  )
}

// This goes evenly from one copy's clarity to the next's. With a fractional power, a copy would
// jump out of a haze of 100%.
fn Haze.clarity_at(self, depth_ticks: Int) -> Clarity {
  require depth_ticks >= 0

  claim result == clarity_between(@percent, depth_ticks)

  nearer = @clarity_of_copy(depth_ticks / whole)
  deeper = @clarity_of_copy(depth_ticks / whole + 1)
  nearer - Int(i128(nearer - deeper) * (depth_ticks % whole) / whole)
}

fn Haze.clarity_of_copy(self, copies: Size) -> Clarity {
  claim result == clarity_after(@percent, copies)

  if copies < @clarities.size { @clarities[copies] } else { 0 }
}

fn mix(haze: u8, drawn: u8, clarity: Clarity) -> u8 {
  claim result == mixed(haze, drawn, clarity)

  u8((Int(haze) * (clear - clarity) + Int(drawn) * clarity + clear / 2) / clear)
}

// Copy k has haze + (drawn - haze) * (1 - percent / 100)^k, to the nearest whole number.
pub proof fn fades_by_its_percent(haze: Haze, drawn: Color, k: Int) {
  require 0 <= k, k * whole <= Int.max_value()

  claim if haze.fade(drawn, k * whole) returns seen {
    is_nearest(seen.red(), haze.color.red(), drawn.red(), haze.percent, k)
      and is_nearest(seen.green(), haze.color.green(), drawn.green(), haze.percent, k)
      and is_nearest(seen.blue(), haze.color.blue(), drawn.blue(), haze.percent, k)
  }

  mix_is_nearest(haze.color.red(), drawn.red(), haze.percent, k)
  mix_is_nearest(haze.color.green(), drawn.green(), haze.percent, k)
  mix_is_nearest(haze.color.blue(), drawn.blue(), haze.percent, k)
}

// Going deeper never takes a color away from the haze's, or past it.
pub proof fn deeper_is_never_clearer(haze: Haze, drawn: Color, nearer: Int, deeper: Int) {
  require nearer <= deeper

  claim if haze.fade(drawn, nearer) returns near {
    if haze.fade(drawn, deeper) returns far {
      is_between(far.red(), near.red(), haze.color.red())
        and is_between(far.green(), near.green(), haze.color.green())
        and is_between(far.blue(), near.blue(), haze.color.blue())
    }
  }

  spec (more, less) = (clarity_between(haze.percent, nearer), clarity_between(haze.percent, deeper))
  clarity_falls_between_copies(haze.percent, nearer, deeper)
  mix_nears_the_haze(haze.color.red(), drawn.red(), more, less)
  mix_nears_the_haze(haze.color.green(), drawn.green(), more, less)
  mix_nears_the_haze(haze.color.blue(), drawn.blue(), more, less)
}

spec fn is_between(value: Int, a: Int, b: Int) -> Bool { min(a, b) <= value <= max(a, b) }

// Whether `seen` is within a half, and a billionth, of the exact value.
spec fn is_nearest(seen: Int, haze: Int, drawn: Int, percent: Int, k: Int) -> Bool {
  error = (seen - haze) * 100.power(k) - (drawn - haze) * (100 - percent).power(k)
  1_000_000_000 * error.abs() <= 500_000_001 * 100.power(k)
}

spec fn clarity_after(percent: Percent, copies: Int) -> Int {
  claim 0 <= result <= clear

  if copies <= 0 { clear } else { clarity_after(percent, copies - 1) * (100 - percent) / 100 }
}

spec fn clarity_between(percent: Percent, depth_ticks: Int) -> Int {
  if depth_ticks <= 0 { return clear }
  nearer = clarity_after(percent, depth_ticks / whole)
  nearer
    - (nearer - clarity_after(percent, depth_ticks / whole + 1)) * (depth_ticks % whole) / whole
}

spec fn mixed(haze: Int, drawn: Int, clarity: Int) -> Int {
  haze + ((drawn - haze) * clarity + clear / 2).floor_div(clear)
}

proof fn mix_nears_the_haze(haze: Int, drawn: Int, more: Int, less: Int) {
  require 0 <= less <= more

  claim is_between(mixed(haze, drawn, less), mixed(haze, drawn, more), haze)
}

proof fn clarity_falls_between_copies(percent: Percent, nearer: Int, deeper: Int) {
  require nearer <= deeper

  claim 0 <= clarity_between(percent, deeper) <= clarity_between(percent, nearer)

  if nearer > 0 {
    // Clarity falls across the nearer copy.
    clarity_only_falls(percent, nearer / whole, nearer / whole + 1)
  }

  if nearer > 0 and nearer / whole < deeper / whole {
    clarity_only_falls(percent, nearer / whole + 1, deeper / whole)
  }
}

proof fn clarity_only_falls(percent: Percent, nearer: Int, deeper: Int) {
  require 0 <= nearer <= deeper

  claim clarity_after(percent, deeper) <= clarity_after(percent, nearer)
}

// Each step rounds down by less than 1, and shrinks the earlier errors by at least 1%.
proof fn clarity_is_close(percent: Percent, k: Int) {
  require k >= 0

  claim 100.power(k) > 0
  claim 0
    <= clear * (100 - percent).power(k) - clarity_after(percent, k) * 100.power(k)
    <= 100 * 100.power(k)

  if k > 0 { clarity_is_close(percent, k - 1) }
}

proof fn mix_is_nearest(haze: u8, drawn: u8, percent: Percent, k: Int) {
  require k >= 0

  claim is_nearest(mixed(haze, drawn, clarity_after(percent, k)), haze, drawn, percent, k)

  clarity_is_close(percent, k)
  spec (clarity, over, under) = (clarity_after(percent, k), (100 - percent).power(k), 100.power(k))
  spec (gap, left) = (Int(drawn) - haze, mixed(haze, drawn, clarity) - haze)
  errors_add_up(left, gap, clarity, over, under)
}

// The error is that of rounding the color, plus at most 255 times that of the clarity.
proof fn errors_add_up(left: Int, gap: Int, clarity: Int, over: Int, under: Int) {
  require under > 0, gap.abs() <= 255, (left * clear - gap * clarity).abs() <= clear / 2
  require 0 <= clear * over - clarity * under <= 100 * under

  claim 1_000_000_000 * (left * under - gap * over).abs() <= 500_000_001 * under

  mul_monotonic((left * clear - gap * clarity).abs(), clear / 2, under)
}

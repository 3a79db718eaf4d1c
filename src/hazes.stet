// Fades a color into the haze, by how deep its copy is.
import colors { Color }
import ./winding { whole }

// How much nearer to the haze each copy is than the one around it. A haze of 0 is no haze.
pub type Percent = Int where 1 <= it <= 100

// The share of its own color that a copy keeps, out of `clear`. That's fine enough for every color
// to round as it would with exact fractions.
const clear = 1 << 48
type Clarity = Int where 0 <= it <= clear

pub type Haze {
  pub readonly color: Color,
  pub readonly percent: Percent,
  clarities: List<Clarity>,  // One for each copy, until they're lost in the haze.
}

pub fn Haze.new(color: Color, percent: Percent) -> Haze {
  var clarities = List<Clarity>(), clarity: Clarity = clear
  while clarity > 0 {
    clarities.push(clarity)
    clarity = clarity * (100 - percent) / 100
  }

  Haze { color, percent, clarities }
}

// `depth` is in steps, with `whole` to a copy, since a spiral or a zoom has depths between copies.
pub fn Haze.fade(self, drawn: Color, depth: Int) -> Color {
  if depth <= 0 { return drawn }
  clarity = @clarity_at(depth)
  colors.rgb(
    mix(@color.red(), drawn.red(), clarity),
    mix(@color.green(), drawn.green(), clarity),
    mix(@color.blue(), drawn.blue(), clarity),
  )
}

// This goes evenly from one copy's clarity to the next's. With a fractional power, a copy would
// jump out of a haze of 100%.
fn Haze.clarity_at(self, depth: Int) -> Clarity {
  require depth >= 0

  nearer = @clarity_of_copy(depth / whole)
  deeper = @clarity_of_copy(depth / whole + 1)
  nearer - Int(i128(nearer - deeper) * (depth % whole) / whole)
}

fn Haze.clarity_of_copy(self, copies: Size) -> Clarity {
  if copies < @clarities.size { @clarities[copies] } else { 0 }
}

fn mix(haze: u8, drawn: u8, clarity: Clarity) -> u8 {
  u8((Int(haze) * (clear - clarity) + Int(drawn) * clarity + clear / 2) / clear)
}

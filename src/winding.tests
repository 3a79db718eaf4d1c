// Escher's Print Gallery holds a copy that's 256 times smaller. De Smit and Lenstra worked out that
// his one-armed spiral repeats when it's shrunk 22.5836845286 times and turned by 157.6255960832°.
const print_gallery = Winding { arms: 1, log_growth: 256.0.ln() }

fn is_near(a: Fraction, b: Fraction) -> Bool { min((a - b).abs(), whole - (a - b).abs()) < 10 }

test "one arm gives the twist of Escher's Print Gallery" {
  start = Polar { reach: 12345, angle: 67890 }
  repeat = Polar {
    reach: start.reach + nearest_tick(22.5836845286.ln() / 256.0.ln() * F64(whole)),
    angle: start.angle + nearest_tick(157.6255960832 / 360.0 * F64(whole)),
  }

  expect is_near(print_gallery.source(repeat, 0).reach, print_gallery.source(start, 0).reach)
  expect is_near(print_gallery.source(repeat, 0).angle, print_gallery.source(start, 0).angle)
  expect print_gallery.twist().to_degrees().is_near(41.43, 0.01)
}

test "with no arms, nothing is twisted" (reach: i32, angle: i32) {
  straight = Winding { arms: 0, log_growth: 2.0 }
  expect straight.source(Polar { reach, angle }, 0) == Source {
    reach: Int(reach).floor_mod(whole),
    angle: Int(angle).floor_mod(whole),
    depth_ticks: -Int(reach).floor_div(whole) * whole,
  }
}

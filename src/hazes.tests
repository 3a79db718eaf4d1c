import big { Integer }

const black = colors.rgb(0, 0, 0)
const white = colors.rgb(255, 255, 255)

fn channels(color: Color) -> List<Int> { [Int(color.red()), Int(color.green()), Int(color.blue())] }

test "red, green and blue each go their share of the way, from copy to copy" {
  haze = Haze(colors.rgb(200, 0, 100), 25)
  faded = [0, 1, 2, 3, 1_000_000].map(k => channels(haze.fade(colors.rgb(8, 64, 100), k * whole)))
  expect faded == [[8, 64, 100], [56, 48, 100], [92, 36, 100], [119, 27, 100], [200, 0, 100]]
}

// A channel's rounding depends only on how far it is from the haze's, so these are all the cases.
test "at every percentage and depth, every color is the nearest to the exact one" {
  percent = each(1..=100)
  haze = Haze(colors.rgb(0, 255, 0), percent)
  var over = Integer.from_int(1), under = Integer.from_int(1)
  for k in 0..haze.clarities.size + 2 {
    // Once even the furthest color is under a half from the haze's, it stands for them all.
    is_lost = over.mul_int(2 * 255).compare(under) < 0
    for gap in (if is_lost { 255 } else { 0 })..=255 {
      faded = haze.fade(colors.rgb(u8(gap), u8(255 - gap), 0), k * whole)
      for left in [Int(faded.red()), 255 - Int(faded.green())] {
        expect under.mul_int(left).sub(over.mul_int(gap)).abs().mul_int(2).compare(under) <= 0
      }
    }

    (over, under) = (over.mul_int(100 - percent), under.mul_int(100))
  }
}

test "between two copies a color fades evenly, even at 100%" {
  quarters = [0, 1, 2, 3, 4, 5, 6, 7, 8]
  gray = colors.rgb(160, 160, 160)
  expect quarters.map(n => Int(Haze(black, 50).fade(gray, n * whole / 4).red()))
    == [160, 140, 120, 100, 80, 70, 60, 50, 40]
  expect quarters.map(n => Int(Haze(black, 100).fade(gray, n * whole / 4).red()))
    == [160, 120, 80, 40, 0, 0, 0, 0, 0]
}

test "the drawing and the copies around it keep their colors" {
  depth_ticks = each(0, -1, -whole, Int.min_value())
  expect Haze(black, each(1, 100)).fade(white, depth_ticks) == white
}

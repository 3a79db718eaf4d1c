// Turns a color for each point of the canvas into the pixels of a binary PPM.
import colors { Color }
import parallel
import vectors { vec2, vec3 }
import ./nesting { Canvas }
import ./shapes { Point }

// This is over 8 meters at 300 pixels to the inch.
pub type Pixels = Int where 1 <= it <= 100_000

// A pixel is the average of a square of samples, with this many along each side.
pub type Samples = Int where 1 <= it <= 16

pub data Grid { canvas: Canvas, width: Pixels, height: Pixels, samples: Samples }

// Rows are made and written a band at a time, so that a large poster needs little memory.
const band_height = 128

const light_of_channel: List<F64> = List.filled_by(256, n => colors.srgb_to_linear(F64(n) / 255.0))

// The grid that has the canvas's proportions, and `size` pixels along its longer side.
pub fn Grid.new(canvas: Canvas, size: Pixels, samples: Samples) -> Grid {
  claim max(result.width, result.height) == size

  // Each side is the nearest to its share of `size`, unless that would leave it no pixel.
  claim is_nearest(result.width, size * canvas.width, max(canvas.width, canvas.height))
  claim is_nearest(result.height, size * canvas.height, max(canvas.width, canvas.height))

  longer = max(canvas.width, canvas.height)
  width = max((size * canvas.width + longer / 2) / longer, 1)
  height = max((size * canvas.height + longer / 2) / longer, 1)
  Grid { canvas, width, height, samples }
}

pub fn Grid.write_ppm<E>(self, color_at: pure fn(Point) -> Color, add: fn([u8]) fails E) {
  add("P6\n{@width} {@height}\n255\n")
  for top in 0..@height by band_height {
    count = min(band_height, @height - top)
    for row in parallel.filled_by(count, i => @row(top + i, color_at)) { add(row) }
  }
}

fn Grid.row(self, y: Int, color_at: pure fn(Point) -> Color) -> List<u8> {
  var bytes = List<u8>()
  for x in 0..@width { bytes.extend(@pixel(x, y, color_at)) }
  bytes
}

// Samples are averaged as amounts of light, so that fine detail doesn't turn dark.
fn Grid.pixel(self, x: Int, y: Int, color_at: pure fn(Point) -> Color) -> [u8; 3] {
  var total = vec3(0.0, 0.0, 0.0)
  for across in 0..@samples {
    for down in 0..@samples {
      color = color_at(@sample_point(x, y, across, down))
      total += vec3(light(color.red()), light(color.green()), light(color.blue()))
    }
  }

  mean = total / F64(@samples * @samples)
  [channel(mean.x), channel(mean.y), channel(mean.z)]
}

// The square of samples is turned a little, so that no two share a row or a column. That gives a
// nearly level or upright edge many more shades.
fn Grid.sample_point(self, x: Int, y: Int, across: Int, down: Int) -> Point {
  count = F64(@samples * @samples)
  right = (F64(across * @samples + down) + 0.5) / count
  below = (F64(down * @samples + @samples - 1 - across) + 0.5) / count
  vec2(
    (F64(x) + right) * (F64(@canvas.width) / F64(@width)),
    (F64(y) + below) * (F64(@canvas.height) / F64(@height)),
  )
}

fn light(value: u8) -> F64 { light_of_channel[Int(value)] }

fn channel(amount: F64) -> u8 {
  u8((colors.linear_to_srgb(amount) * 255.0).round().to_int_clamped(0, 255))
}

spec fn is_nearest(pixels: Int, over: Int, under: Int) -> Bool {
  2 * (pixels * under - over).abs() <= under or (pixels == 1 and over < under)
}

const black = colors.rgb(0, 0, 0)
const white = colors.rgb(255, 255, 255)

fn ppm(grid: Grid, color_at: pure fn(Point) -> Color) -> List<u8> {
  var bytes = List<u8>()
  grid.write_ppm(color_at, piece => bytes.extend(piece))
  bytes
}

fn size_for(width: u16, height: u16, size: Pixels) -> (Int, Int) {
  grid = Grid(Canvas { width, height }, size, 1)
  (grid.width, grid.height)
}

test "a picture has the canvas's proportions, and at least one pixel each way" {
  expect size_for(400, 300, 1000) == (1000, 750)
  expect size_for(200, 300, 100) == (67, 100)
  expect size_for(9000, 1, 10) == (10, 1)
}

test "every pixel is in its place, across several bands" {
  var expected = copy "P6\n3 300\n255\n".bytes
  for y in 0..300 {
    for x in 0..3 { expected.extend([u8(x), u8(y / 256), u8(y % 256)]) }
  }

  grid = Grid(Canvas { width: 6, height: 600 }, 300, each(1, 2, 3))
  expect expected == ppm(grid, point => {
    x = (point.x / 2.0).to_int_clamped()
    y = (point.y / 2.0).to_int_clamped()
    colors.rgb(u8(x), u8(y / 256), u8(y % 256))
  })
}

test "a pixel that an edge cuts gets its share of the light" {
  grid = Grid(Canvas { width: 16, height: 16 }, 1, 4)
  expect grid.pixel(0, 0, point => if point.x < 8.0 { white } else { black }) == [188; 3]
  expect grid.pixel(0, 0, point => if point.x < 1.0 { white } else { black }) == [71; 3]
  expect grid.pixel(0, 0, point => if point.y < 1.0 { white } else { black }) == [71; 3]
}

test "the samples are spread evenly, one to each cell of the pixel" {
  samples = each(1, 2, 3, 16)
  grid = Grid(Canvas { width: samples, height: samples }, 1, samples)
  var cells = Set<(Int, Int)>()
  for across in 0..samples {
    for down in 0..samples {
      point = grid.sample_point(0, 0, across, down)
      cell = (point.x.floor().to_int_clamped(), point.y.floor().to_int_clamped())
      expect 0 <= cell.0 < samples and 0 <= cell.1 < samples
      cells.add(cell)
    }
  }

  expect cells.size == samples * samples
}

test "a pixel inside a shape has exactly its color" {
  grid = Grid(Canvas { width: 1, height: 1 }, 1, each(1, 3, 16))
  for n in 0..256 {
    rgb = [u8(n), u8(255 - n), u8(n / 2)]
    expect grid.pixel(0, 0, _ => colors.rgb(rgb[0], rgb[1], rgb[2])) == rgb
  }
}

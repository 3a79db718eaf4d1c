// Each scene here is navy wherever it should be seen, so any other color has leaked through.
import colors { Color }
import vectors { vec2 }
import ./centers { sight_at }
import ./endless { Endless }
import ./model { Shift, scene_of }
import ./pictures { Grid }
import ./scenes { Scene }
import ./shapes { Point }
import ./tracing
import ./winding { progress_at }

const navy = colors.rgb(0, 0, 128)

type Few = Int where 1 <= it <= 4
type Spare = Int where 1 <= it <= 100
type Cell = (Int, Int)

// A canvas that's a few square cells across and down, and where those cells land in its copy. So
// an opening with its corners on the copy's cells has its edges exactly on the canvas's.
data Plan {
  cells: (Few, Few),
  cell_top: (Shift, Shift),  // How far across and down a cell's top edge runs in the copy.
  spare: Spare,              // How much larger the canvas's cells are than the opening needs.
  shift: (u32, u32),         // Chooses among the positions at which the opening fits.
}

// `side` is a cell's on the canvas, and `origin` is where the copy has its top left corner.
data Room { cells: Cell, side: Int, cell_top: Cell, origin: Cell, opening: List<Cell> }

// The stretch that an opening takes up, across or down.
data Span { start: Int, length: Int }

// This makes a canvas of up to about 400,000 units, where rounding is far coarser, and keeps shapes
// that reach past it in range. It's prime, so that sizes aren't round numbers that divide exactly.
const huge_factor = 997

fn corners_of(from: Cell, to: Cell) -> List<Cell> { [from, (to.0, from.1), to, (from.0, to.1)] }

// Tries the copy at the plan's tilt and at right angles, on a small canvas and on a huge one. The
// opening is at least `margin` from the canvas's edges.
fn Plan.each_room(self, opening: [Cell], margin: Int = 0) -> Room {
  cell_top: Cell = each(@cell_top, (@cell_top.0, 0), (0, @cell_top.1))
  unmoved = Room { cells: @cells, side: 0, cell_top, origin: (0, 0), opening }
  corners = opening.map(cell => unmoved.in_copy(cell))
  across = span_around(corners.map(corner => corner.0), margin)
  down = span_around(corners.map(corner => corner.1), margin)

  // With cells any larger than this, the opening is both narrower and shorter than the canvas.
  tight_side = max(across.length / @cells.0, down.length / @cells.1)
  side = tight_side + @spare * each(1, huge_factor)
  (width, height) = (side * @cells.0, side * @cells.1)
  origin = (across.move_to_fit(width, @shift.0), down.move_to_fit(height, @shift.1))
  Room { ..unmoved, side, origin }
}

fn span_around(positions: [Int], margin: Int) -> Span {
  sorted = positions.sorted()
  (start, end) = (sorted[0] - margin, sorted[sorted.size - 1] + margin)
  Span { start, length: end - start }
}

// How far to move the span so that it lies within 0..=limit. `choice` picks one of the ways.
fn Span.move_to_fit(self, limit: Int, choice: u32) -> Int {
  ways = limit - @length + 1
  Int(choice) % ways - @start
}

fn Room.in_copy(self, cell: Cell) -> Cell {
  (across, down) = @cell_top
  (@origin.0 + cell.0 * across - cell.1 * down, @origin.1 + cell.0 * down + cell.1 * across)
}

fn Room.on_canvas(self, cells: [Cell]) -> Text {
  cells.map(((x, y)) => "{x * @side},{y * @side}").join(" ")
}

fn Room.on_copy(self, cells: [Cell]) -> Text {
  cells.map(cell => "{@in_copy(cell).0},{@in_copy(cell).1}").join(" ")
}

// Returns none if the copy is of a size that the program refuses.
fn Room.scene(self, wall: [Cell], is_placed: Bool = true) -> Scene? {
  if @cell_top == (0, 0) { return none }
  var text = """
    canvas {@cells.0 * @side} {@cells.1 * @side} white
    polygon {@on_canvas(wall)} navy
    opening polygon {@on_copy(@opening)}
    """
  if is_placed { text.add("\ncopy {@on_copy([(0, 0), (@cells.0, 0)])}") }
  scene_of(text) catch :bad_copy_size { return none }
}

// Points all along this outline in the first copy, and in the next two, but for some corners.
fn Room.points_along(self, scene: Scene, outline: [Cell], except: [Cell] = []) -> List<Point> {
  center = scene.nesting.center
  corners = outline.map(cell => vec2(F64(@in_copy(cell).0), F64(@in_copy(cell).1)))
  var points = List<Point>()
  for i, from in corners {
    for step in 0..7 {
      if step == 0 and except.has(outline[i]) { continue }
      point = from + (corners[(i + 1) % corners.size] - from) * (F64(step) / 7.0)
      points.push(point)
      for copies in [1.0, 2.0] {
        points.push(center + model.deeper(scene, point - center, copies))
      }
    }
  }

  points
}

fn check_opening(scene: Scene, points: [Point]) {
  for point in points {
    if scene.drawing.opening.contains(point) { expect tracing.color_seen(scene, point) == navy }
  }
}

fn check_picture(grid: Grid, color_at: pure fn(Point) -> Color) {
  var seen = List<u8>(), plain = List<u8>()
  grid.write_ppm(color_at, piece => seen.extend(piece))
  grid.write_ppm(_ => navy, piece => plain.extend(piece))
  expect seen == plain
}

test "a covered canvas never shows at the edge of a copy that fills the opening" (plan: Plan) {
  canvas = corners_of((0, 0), plan.cells)
  room = plan.each_room(canvas)
  scene = room.scene(canvas, is_placed: each(true, false)) else return
  check_opening(scene, room.points_along(scene, canvas))
}

test "a covered canvas never shows anywhere in a poster, a spiral or a zoom" (
  plan: Plan,
  size: Few,
  samples: Few,
) {
  canvas = corners_of((0, 0), plan.cells)
  scene = plan.each_room(canvas).scene(canvas, is_placed: each(true, false)) else return

  // At two units to a pixel, many samples are on edges.
  longer = max(scene.drawing.canvas.width, scene.drawing.canvas.height)
  grid = Grid(scene.drawing.canvas, min(longer / 2, 3 * size), samples)
  check_picture(grid, point => tracing.color_seen(scene, point))
  for frame, arms in [0, 0, 1, -1] {
    endless = Endless(scene, arms) catch :by_edge { return }
    check_picture(grid, point => endless.color_seen(point, progress_at(frame % 2, 2)))
  }
}

test "an opening that crops its copy, or reaches past it, shows nothing from beyond its edge" (
  plan: Plan,
  start: (Few, Few),
  size: (Few, Few),
) {
  from = (start.0 - 3, start.1 - 3)
  shown = corners_of(from, (from.0 + size.0, from.1 + size.1))
  room = plan.each_room(shown)
  scene = room.scene(shown) else return
  check_opening(scene, room.points_along(scene, shown))
}

// The opening is the copy, with a spike out of two opposite corners.
test "an opening that reaches past its copy in places shows the canvas's color only there" (
  plan: Plan,
) {
  (across, down) = (Int(plan.cells.0), Int(plan.cells.1))
  canvas = corners_of((0, 0), (across, down))
  near: List<Cell> = [(0, 0), (-2, -1), (-1, -2)]
  far: List<Cell> = [(across + 2, down + 1), (across + 1, down + 2)]
  room = plan.each_room(near + canvas[..3] + far + canvas[2..], margin: 1)
  scene = room.scene(canvas) else return

  // White really does touch navy where a spike begins, and so at the center.
  points = room.points_along(scene, canvas, except: [canvas[0], canvas[2]])
  check_opening(scene, points.filter(point => sight_at(scene, point) == :traced(point)))

  (x, y) = room.in_copy((-1, -1))
  expect tracing.color_seen(scene, vec2(F64(x), F64(y))) == colors.rgb(255, 255, 255)
}

test "a gap of one unit shows in each copy of the largest canvas, even at its edge" {
  scene = scene_of("""
    canvas 1000000 1000000 white
    rect 1,0 200000,1000000 navy
    rect 200001,0 999999,1000000 navy
    opening rect 499500,499500 500500,500500
    """)
  (copies, gap) = (each(0.0, 1.0, 2.0), each(0.5, 200_000.5, 999_999.5))
  is_navy = [gap, gap + (500_000.0 - gap).sign()].map(x => {
    offset = model.deeper(scene, vec2(x - 500_000.0, 0.0), copies)
    tracing.color_seen(scene, scene.nesting.center + offset) == navy
  })

  expect is_navy == [false, true]
}

// The copy's canvas ends at 1,998.999, which is a thousandth of a unit short of the opening.
test "the canvas's color shows in a thin strip where the opening reaches past its copy" {
  scene = scene_of("""
    canvas 1000000 999999 white
    rect 0,0 1000000,999999 navy
    opening rect 999,999 1999,1999
    copy 999,999 1999,999
    """)
  is_navy = [1998.998999, 1998.999001].map(y => tracing.color_seen(scene, vec2(1500.0, y)) == navy)
  expect is_navy == [true, false]
}

// Generated scenes, and a slow and obvious way to paint them, for other modules' tests.
import colors { Color }
import math { tau }
import vectors { vec2 }
import ./hazes { Haze, Percent }
import ./nesting { Canvas, Placement }
import ./scene_file
import ./scenes { Drawing, Painted, Scene }
import ./shapes { Point, Shape, Spot }

pub fn scene_of(text: Str) -> Scene { Scene(scene_file.parse(text)) }

pub const lobby_text: Str = embed "../scenes/lobby.scene"

pub fn lobby() -> Scene { scene_of(lobby_text) }

pub const gallery_text: Str = embed "../scenes/gallery.scene"

pub type Across = Int where 0 <= it <= 60
pub type Down = Int where 0 <= it <= 40
pub type Radius = Int where 1 <= it <= 19

pub type Figure =
  | disc(x: Across, y: Down, radius: Radius)
  | block(from: (Across, Down), to: (Across, Down))
  | triangle([(Across, Down); 3])

pub data Sketch { opening: Figure, backdrop: List<Figure>, foreground: List<Figure> }

fn spot(at: (Across, Down)) -> Spot { Spot { x: at.0, y: at.1 } }

fn Figure.shape(self) -> Shape? {
  match self {
    :disc(x, y, radius) => shapes.circle(Spot { x, y }, radius)
    :block(from, to) => shapes.rectangle(spot(from), spot(to))
    :triangle(corners) => shapes.polygon(corners.map(corner => spot(corner)))
  }
}

// Gives each shape a color of its own.
fn layer(figures: [Figure], red: u8) -> List<Painted> {
  var painted = List<Painted>()
  for shape in figures.filter_map(figure => figure.shape()) {
    painted.push(Painted { shape, color: colors.rgb(red, u8.wrap(painted.size), 0) })
  }

  painted
}

// Returns none if the sketch's opening is one that the program refuses.
pub fn Sketch.scene(self) -> Scene? {
  drawing = Drawing {
    canvas: Canvas { width: 60, height: 40 },
    ground: colors.rgb(0, 0, 255),
    backdrop: layer(@backdrop, 100),
    opening: try @opening.shape(),
    foreground: layer(@foreground, 200),
  }

  Scene(drawing) catch _ { return none }
}

pub type Shift = Int where -60 <= it <= 60

// A copy's top edge, and a point near which the copies converge.
pub data Placing { edge: (Shift, Shift), pivot: (Shift, Shift) }

// The scene with its copy placed, or none if the program refuses that size. The pivot is counted
// from the middle of the opening, in steps of `unit`.
pub fn placed(scene: Scene, placing: Placing, unit: F64) -> Scene? {
  box = scene.drawing.opening.bounds
  middle = vec2(F64(box.left + box.right), F64(box.top + box.bottom)) / 2.0
  pivot = middle + spot_of(placing.pivot).point() * unit
  start = pivot - pivot.rotate(spot_of(placing.edge).point()) / F64(scene.drawing.canvas.width)
  (x, y) = (start.x.round().to_int_clamped(), start.y.round().to_int_clamped())
  placement = Placement {
    top_left: Spot { x, y },
    top_right: Spot { x: x + placing.edge.0, y: y + placing.edge.1 },
  }

  Scene(Drawing { ..scene.drawing, placement }) catch :bad_copy_size { return none }
}

fn spot_of(at: (Shift, Shift)) -> Spot { Spot { x: at.0, y: at.1 } }

// The first copy's top edge, as a share of the canvas's width.
fn top_edge(scene: Scene) -> Point {
  placement = scene.drawing.placement else return vec2(scene.nesting.scale.size(), 0.0)
  (placement.top_right.point() - placement.top_left.point()) / F64(scene.drawing.canvas.width)
}

// The point that the placing doesn't move. Placing any other point again and again leads to it.
fn center_of(scene: Scene) -> Point {
  placement = scene.drawing.placement else return scene.nesting.center
  edge = top_edge(scene)
  var point = vec2(0.0, 0.0)
  for _ in 0..4 * copies_to_paint(scene) {
    point = placement.top_left.point() + edge * point.x + vec2(-edge.y, edge.x) * point.y
  }

  point
}

fn size_of(scene: Scene) -> F64 { top_edge(scene).length() }

fn tilt_of(scene: Scene) -> F64 { top_edge(scene).y.atan2(top_edge(scene).x) }

// Shrinks and turns an offset from the center, as going this many copies deeper does.
pub fn deeper(scene: Scene, offset: Point, copies: F64) -> Point {
  angle = tilt_of(scene) * copies
  offset.rotate(vec2(angle.cos(), angle.sin())) * size_of(scene).pow(copies)
}

// Points spread over the canvas, at fractions that no copy of an edge passes through.
pub fn probes(scene: Scene) -> List<Point> {
  canvas = scene.drawing.canvas
  List.filled_by(150, i => {
    x = (F64(i + 1) * 0.7548776662466927).floor_mod(1.0)
    y = (F64(i + 1) * 0.5698402909980532).floor_mod(1.0)
    vec2(x * F64(canvas.width), y * F64(canvas.height))
  })
}

// The point where the copies converge, and where rounding might put a sample that's on it.
pub fn center_samples(scene: Scene) -> List<Point> {
  [(0.0, 0.0), (-1e-14, 0.0), (3e-12, 2e-12), (-2e-10, -5e-10)].map(((x, y)) => {
    scene.nesting.center + vec2(x, y)
  })
}

// Paints copies from the deepest outward, as a person would: each one's backdrop everywhere but in
// its opening, and then its foreground. Copy 0 is the drawing, and copy -1 is the one around it.
pub fn paint(scene: Scene, point: Point, outermost: Int, deepest: Int) -> Color? {
  paint_offset(scene, point - center_of(scene), outermost, deepest)?.color
}

// A color as it was drawn, and how many copies deep it's seen, which needn't be a whole number.
pub data Stroke { color: Color, depth: F64 }

pub fn poster_stroke(scene: Scene, point: Point) -> Stroke? {
  paint_offset(scene, point - center_of(scene), 0, copies_to_paint(scene))
}

fn paint_offset(scene: Scene, offset: Point, outermost: Int, deepest: Int) -> Stroke? {
  center = center_of(scene)
  edge = top_edge(scene)
  var stroke: Stroke? = none, in_copy = deeper(scene, offset, F64(-deepest))
  for level in reverse outermost..deepest + 1 {
    var color: Color? = none
    local = center + in_copy
    in_copy = edge * in_copy.x + vec2(-edge.y, edge.x) * in_copy.y
    if not scene.drawing.opening.contains(local) {
      color = scene.drawing.ground
      for painted in scene.drawing.backdrop {
        if painted.shape.contains(local) { color = painted.color }
      }
    }

    for painted in scene.drawing.foreground {
      if painted.shape.contains(local) { color = painted.color }
    }

    if color is some(drawn) { stroke = Stroke { color: drawn, depth: F64(level) } }
  }

  stroke
}

// No two of this haze's channels are alike.
pub const mist = colors.rgb(246, 130, 17)

pub fn hazy(scene: Scene, percent: Percent) -> Scene {
  Scene(Drawing { ..scene.drawing, haze: Haze(mist, percent) })
}

// Whether each channel is the nearest to the stroke's in the mist. A half may go either way.
pub fn is_faded(seen: Color, stroke: Stroke?, percent: Percent) -> Bool {
  Stroke { color, depth: level } = stroke else panic("enough copies were painted")
  kept = 1.0 - F64(percent) / 100.0
  (copies, beyond) = (max(level, 0.0).floor(), max(level, 0.0).floor_mod(1.0))
  share = kept.pow(copies) * (1.0 - beyond) + kept.pow(copies + 1.0) * beyond
  [
    (seen.red(), color.red(), mist.red()),
    (seen.green(), color.green(), mist.green()),
    (seen.blue(), color.blue(), mist.blue()),
  ].all(((got, drawn, haze)) => {
    (F64(haze) + (F64(drawn) - F64(haze)) * share - F64(got)).abs() <= 0.50001
  })
}

// Enough copies to shrink the scene 100,000 times, which is smaller than any probe's distance.
pub fn copies_to_paint(scene: Scene) -> Int {
  (0.00001.ln() / size_of(scene).ln()).ceil().to_int() else panic("it shrinks")
}

// The power to which a spiral raises an offset from the center, as a complex number. It takes one
// turn to a turn and a step outward for each arm, and a step outward also undoes a tilt.
pub fn power(scene: Scene, arms: Int) -> Point {
  vec2(tau - F64(arms) * tilt_of(scene), F64(arms) * size_of(scene).ln()) / tau
}

// The offset from the center at which the straight picture has what a spiral shows at this point.
// This is the spiral as it's usually written, with a complex power.
fn untwist(scene: Scene, arms: Int, point: Point) -> Point {
  z = (point - center_of(scene)) / anchor(scene)
  log = vec2(z.length().ln(), z.x.atan2(-z.y)).rotate(power(scene, arms))
  vec2(log.y.sin(), -log.y.cos()) * log.x.exp() * anchor(scene)
}

// How far above the center a spiral leaves the drawing in place, as NOTES.md gives it.
fn anchor(scene: Scene) -> F64 {
  half_side = (F64(scene.drawing.canvas.width) * F64(scene.drawing.canvas.height)).sqrt() / 2.0
  copy_half_side = half_side * size_of(scene)
  (half_side * copy_half_side).sqrt()
}

// What a frame shows at this point, when the zoom has gone this share of a copy into the opening.
// A spiral's poster is its frame at 0.
pub fn paint_frame(scene: Scene, arms: Int, zoom: F64, point: Point) -> Color? {
  frame_stroke(scene, arms, zoom, point)?.color
}

// As NOTES.md has it, a copy gets deeper clockwise around a spiral, and nearer through a zoom.
pub fn frame_stroke(scene: Scene, arms: Int, zoom: F64, point: Point) -> Stroke? {
  zoomed = deeper(scene, untwist(scene, arms, point), zoom)
  level = ((zoomed.length() / anchor(scene)).ln() / size_of(scene).ln()).to_int_clamped()
  stroke = try paint_offset(
    scene,
    zoomed,
    level - 3 * copies_to_paint(scene),
    level + 3 * copies_to_paint(scene),
  )
  offset = point - center_of(scene)
  Stroke { ..stroke, depth: stroke.depth + F64(arms) * offset.x.atan2(-offset.y) / tau - zoom }
}

// Follows a point back through the copies, to the color that it has in the drawing.
import colors { Color }
import vectors { vec2 }
import ./centers { sight_at }
import ./scenes { Scene, Waypoint, is_on_top }
import ./shapes { Point }
import ./winding { whole }

// A color as it was drawn, and the copy that it was found in. The drawing itself is copy 0.
pub data Found { color: Color, copy_number: Int }

// Where tracing starts, and the depth of the copy that stands in for the drawing there.
pub data Start { waypoint: Waypoint, depth_ticks: Int }

// The color at this point, when the drawing is the outermost copy. A poster is about 4% quicker
// with this inline.
pub inline fn color_seen(scene: Scene, point: Point) -> Color {
  claim every at in 0..scene.drawing.foreground.size {
    if is_on_top(scene.drawing.foreground, at, point) {
      result == scene.drawing.foreground[at].color
    }
  }

  // Only the opening is changed.
  claim if not scene.drawing.opening.contains(point) { scene.drawing.color_at(point) == result }

  claim if scene.drawing.haze is some(haze) and scene.drawing.color_at(point) is none {
    if point - scene.nesting.center == vec2(0.0, 0.0) { result == haze.color }
  }

  // Haze only changes the color that was found, by the depth of its copy.
  claim if sight_at(scene, point) is :traced(traced) {
    if find(scene, scene.waypoint_at(traced)) returns found {
      result == scene.drawing.faded(found.color, found.copy_number * whole)
    }
  }

  color_in_picture(scene, point, traced => Start {
    waypoint: scene.waypoint_at(traced),
    depth_ticks: 0,
  })
}

// The color at this point of any picture. A poster, a spiral and a zoom's frame differ only in
// where they start tracing a point, which `start_of` gives.
pub inline fn color_in_picture(
  scene: Scene,
  point: Point,
  start_of: pure fn(Point) -> Start,
) -> Color {
  match sight_at(scene, point) {
    :haze(color) => color
    :traced(traced) => {
      start = start_of(traced)
      found = find(scene, start.waypoint)
      scene.drawing.faded(found.color, start.depth_ticks + found.copy_number * whole)
    }
  }
}

// What shows at `start`, which may only be the center if something is drawn over it.
pub inline fn find(scene: Scene, start: Waypoint) -> Found {
  claim if scene.drawing.color_at(start.point) is some(color) {
    result == Found { color, copy_number: 0 }
  }

  // Each copy covers the deeper ones, wherever it has a wall or a front shape.
  claim if is_traced_copy_by_copy(scene, start) { is_from_nearest_copy(scene, start, result) }

  claim if is_traced_copy_by_copy(scene, start) {
    front_covers_deeper(scene, start, result.color)
  } by {
    if is_traced_copy_by_copy(scene, start) { nearest_copy_is_in_front(scene, start, result) }
  }

  if scene.drawing.color_at(start.point) is some(color) {
    proof only_one_is_nearest(scene, start, 0, color)
    return Found { color, copy_number: 0 }
  }

  find_through_opening(scene, start)
}

// The next copy shows at this point what the drawing has further from the center. So each step
// to a deeper copy moves outward, and the walk ends no later than when it leaves the opening.
fn find_through_opening(scene: Scene, start: Waypoint) -> Found {
  require start.offset != vec2(0.0, 0.0)
  proved require scene.drawing.color_at(start.point) is none

  claim if is_traced_copy_by_copy(scene, start) { is_from_nearest_copy(scene, start, result) }

  if leaps(scene) { return find_by_leaps(scene, start) }

  var offset = start.offset, copy_number = 0
  loop {
    // The walk has reached copy `copy_number`.
    invariant identical(offset, offset_in_copy(scene, start, copy_number))

    // Every copy so far has let the next show through.
    invariant is_in_view(scene, start, copy_number + 1)

    offset = scene.nesting.enlarge(offset)
    copy_number += 1
    if scene.drawing.color_at(scene.settled_waypoint(offset).point) is some(color) {
      proof only_one_is_nearest(scene, start, copy_number, color)
      return Found { color, copy_number }
    }
  }
}

// Where each copy is at least this percentage of the next, there are too few for leaping over them
// to be worth its cost. So tracing only leaps if a copy is over 100/105 of the size of the one
// before, which is about 95.24%. The claims stop a little short of that, at 95%.
const min_growth_percent_to_step = 105

// A leap goes in a straight line, so it doesn't suit a placed copy, which may be tilted. At 99% or
// less, those have few enough copies to step through.
fn leaps(scene: Scene) -> Bool {
  100 * scene.nesting.scale.under < min_growth_percent_to_step * scene.nesting.scale.across
    and scene.drawing.placement is none
}

// This has a loop of its own, so that a walk that only steps doesn't pay to prepare for leaps.
fn find_by_leaps(scene: Scene, start: Waypoint) -> Found {
  var offset = start.offset, copy_number = 0.0
  loop {
    copies = leap(scene, offset)
    offset = offset * scene.nesting.growth().pow(copies)
    copy_number += copies
    if scene.drawing.color_at(scene.settled_waypoint(offset).point) is some(color) {
      return Found { color, copy_number: copy_number.to_int() else panic("a leap is finite") }
    }
  }
}

// As many copies as fit in the clear space around the point, or else one. An opening that barely
// shrinks the scene would otherwise take millions of steps for each pixel.
fn leap(scene: Scene, offset: Point) -> F64 {
  growth = scene.nesting.growth()

  // Measuring to every side of every shape would cost far more than the steps that it saves.
  to_next_copy = offset.length() * (growth - 1.0)
  room = scene.drawing.edge_distance(scene.nesting.center + offset, enough: to_next_copy)
  copies = ((room / offset.length()).log1p() / growth.ln()).floor()
  max(copies, 1.0)
}

// The claims about deeper copies leave out the center, which is the same point in all of them, and
// fitted copies that are over 95% of the size. That's the round limit that README.md promises. It
// isn't taken from `leaps`, so that tuning can't narrow what's proved. From 95% up to where leaps
// begin, the walk still steps, but is only tested.
pub spec fn is_traced_copy_by_copy(scene: Scene, start: Waypoint) -> Bool {
  start.offset != vec2(0.0, 0.0)
    and (scene.drawing.placement is not none
      or 100 * scene.nesting.scale.across <= 95 * scene.nesting.scale.under)
}

// Whether this is the nearest copy that has a color at `start`, and that color.
pub spec fn is_from_nearest_copy(scene: Scene, start: Waypoint, found: Found) -> Bool {
  every copy_number: Size {
    if is_in_view(scene, start, copy_number)
        and color_in_copy(scene, start, copy_number) is some(drawn) {
      found.color == drawn and found.copy_number == copy_number
    }
  }
}

// Where any copy has a front shape, the color is that shape's, or else it's from a nearer copy.
pub spec fn front_covers_deeper(scene: Scene, start: Waypoint, color: Color) -> Bool {
  every copy_number: Size {
    every at, front in scene.drawing.foreground {
      if is_on_top(scene.drawing.foreground, at, point_in_copy(scene, start, copy_number)) {
        if is_in_view(scene, start, copy_number) {
          color == front.color
        } else {
          any nearer in 0..copy_number { color_in_copy(scene, start, nearer) == color }
        }
      }
    }
  }
}

// Whether every nearer copy lets this one show through at `start`. The drawing itself is copy 0.
spec fn is_in_view(scene: Scene, start: Waypoint, copy_number: Int) -> Bool {
  every nearer in 0..copy_number { color_in_copy(scene, start, nearer) is none }
}

spec fn color_in_copy(scene: Scene, start: Waypoint, copy_number: Int) -> Color? {
  scene.drawing.color_at(point_in_copy(scene, start, copy_number))
}

// The point of the drawing that this copy has at `start`.
spec fn point_in_copy(scene: Scene, start: Waypoint, copy_number: Int) -> Point {
  if copy_number == 0 { return start.point }
  scene.settled_waypoint(offset_in_copy(scene, start, copy_number)).point
}

spec fn offset_in_copy(scene: Scene, start: Waypoint, copy_number: Int) -> Point {
  if copy_number <= 0 { return start.offset }
  scene.nesting.enlarge(offset_in_copy(scene, start, copy_number - 1))
}

proof fn only_one_is_nearest(scene: Scene, start: Waypoint, copy_number: Int, color: Color) {
  require copy_number >= 0,
    is_in_view(scene, start, copy_number),
    color_in_copy(scene, start, copy_number) == color

  claim is_from_nearest_copy(scene, start, Found { color, copy_number })
}

proof fn nearest_copy_is_in_front(scene: Scene, start: Waypoint, found: Found) {
  require is_from_nearest_copy(scene, start, found)

  claim front_covers_deeper(scene, start, found.color)

  // If a copy is hidden, the first one that hides it is in view, and so gives the color.
  prove every copy_number: Size {
    is_in_view(scene, start, copy_number)
      or any nearer in 0..copy_number { color_in_copy(scene, start, nearer) == found.color }
  }
}

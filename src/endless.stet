// The picture that goes on outward as well as inward, so that it has no outermost copy. Only such a
// picture can be twisted into a spiral, or zoomed in a loop.
import colors { Color }
import math { tau }
import vectors { vec2 }
import ./centers { sight_at }
import ./scenes { Scene, Waypoint }
import ./shapes { Point }
import ./tracing { Start, front_covers_deeper, is_from_nearest_copy, is_traced_copy_by_copy }
import ./winding {
  Arms, Frames, Polar, Progress, Source, Winding, nearest_tick, progress_at, whole,
}

pub type Endless {
  pub readonly scene: Scene,
  pub readonly winding: Winding,
  anchor: F64,        // Straight above the center at this distance, the spiral matches the drawing.
  clear_radius: F64,  // A whole number of copies from the anchor, with nothing drawn inside it.
  clear_copies: Int,  // That number.
  clear_angle: F64,   // How far those copies are turned in all, in turns.
}
  // The center is in the opening, with no front shape over it.
  claim @scene.drawing.color_at(@scene.nesting.center) is none

// Whatever covered the center would be infinitely large further out, and would hide everything. And
// if the tilts of its arms made a full turn, a spiral would no longer go forward around the
// drawing.
pub table Blocked | message: Str {
  by_foreground   | "a front shape hides the point where the copies converge"
  by_edge         | "the copies converge on or past the edge of the opening"
  by_tilt         | "the copy's tilt allows no such spiral"
}

// A center that's on an edge can be rounded off it, though by far less than this.
const least_clearance = 1e-7

pub fn Endless.new(take scene: Scene, arms: Arms) -> Endless {
  claim if succeeds {
    identical(result.scene, old scene) and result.winding.arms == arms
  }

  center = scene.nesting.center
  opening = scene.drawing.opening
  if not opening.contains(center) or opening.edge_distance(center) < least_clearance {
    fail Blocked.by_edge
  }

  clearance = scene.drawing.clearance(center)
  if clearance < least_clearance { fail Blocked.by_foreground }
  if scene.nesting.scale.makes_full_turn(arms) { fail Blocked.by_tilt }

  // This is about halfway from the opening to the canvas's edge, where the main subject stands.
  canvas = scene.drawing.canvas
  anchor = (F64(canvas.width * canvas.height) * scene.nesting.scale.size()).sqrt() / 2.0
  log_growth = scene.nesting.growth().ln()
  copies_inward = ((anchor / clearance).ln() / log_growth).ceil()
  clear_radius = anchor * (-copies_inward * log_growth).exp()
  tilt = scene.nesting.scale.tilt() / tau
  clear_angle = (copies_inward * tilt).floor_mod(1.0)
  Endless {
    scene,
    winding: Winding { arms, log_growth, tilt },
    anchor,
    clear_radius,
    clear_copies: copies_inward.to_int() else panic("the center has some clearance"),
    clear_angle,
  }
}

pub inline fn Endless.color_seen(self, point: Point, progress: Progress = 0) -> Color {
  claim if sight_at(@scene, point) is :haze(color) { result == color }

  // Twisting and zooming only move points, so the copies cover each other as in a straight poster.
  claim if sight_at(@scene, point) is :traced(traced) {
    if @untwist(traced, progress) returns start {
      if is_traced_copy_by_copy(@scene, start.waypoint) {
        if tracing.find(@scene, start.waypoint) returns found {
          is_from_nearest_copy(@scene, start.waypoint, found)
            and front_covers_deeper(@scene, start.waypoint, found.color)
            and result
              == @scene.drawing.faded(found.color, start.depth_ticks + found.copy_number * whole)
        }
      }
    }
  }

  tracing.color_in_picture(@scene, point, traced => @untwist(traced, progress))
}

// Where the straight poster has what's seen at this point, which isn't the center. A spiral is
// about 4% quicker with this inline.
inline fn Endless.untwist(self, point: Point, progress: Progress) -> Start {
  source = @winding.source(@polar(point - @scene.nesting.center), progress)
  Start { waypoint: @waypoint_of(source), depth_ticks: source.depth_ticks - @clear_copies * whole }
}

// Angles go clockwise from straight up.
fn Endless.polar(self, offset: Point) -> Polar {
  Polar {
    reach: nearest_tick((offset.length() / @anchor).ln() / @winding.log_growth * F64(whole)),
    angle: nearest_tick(offset.x.atan2(-offset.y) / tau * F64(whole)),
  }
}

// Chooses the ring just outside the clear radius. Every larger copy is clear there, so the drawing
// can be traced as if it were the outermost.
fn Endless.waypoint_of(self, source: Source) -> Waypoint {
  copies_out = F64(source.reach) / F64(whole)
  radius = @clear_radius * (copies_out * @winding.log_growth).exp()
  angle = (F64(source.angle) / F64(whole) + (@clear_angle - copies_out * @winding.tilt)) * tau
  @scene.settled_waypoint(vec2(angle.sin(), -angle.cos()) * radius)
}

// The frame after the loop's last has the same color as its first, at every point.
pub proof fn loop_closes(endless: Endless, frames: Frames, point: Point) {
  claim if endless.color_seen(point, progress_at(0, frames)) returns first {
    if endless.color_seen(point, progress_at(frames, frames)) returns again { again == first }
  }
}

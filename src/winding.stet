// The arithmetic of the spiral and the zoom, in whole ticks so that they repeat exactly.
//
// A position is a reach, which is the logarithm of its distance from the center, and an angle. The
// endless picture repeats with each copy along the one, and with each turn along the other. A
// spiral slants the two, so that going once around also goes a whole number of copies outward.
//
// A tilted copy is turned as well as shrunk. So an angle in the drawing is counted from a curve
// that turns along with the copies, and both directions still repeat in whole ticks.
import math { tau }

// The ticks in one copy, and in one turn. Every reach and angle here is a number of ticks.
pub const whole = 1 << 32

pub type Fraction = Int where 0 <= it < whole

// Positive arms wind inward clockwise, and negative ones counterclockwise. 0 is straight.
pub type Arms = Int where -1000 <= it <= 1000

// This is 2^28 copies each way, which spans any picture even if each copy is only a millionth
// smaller than the last.
pub type Reach = Int where -(1 << 60) <= it <= 1 << 60
pub type Angle = Int where -whole <= it <= whole

pub data Polar { reach: Reach, angle: Angle }

// A position within one copy and one turn, and how deep in the picture that copy is seen.
pub data Source { reach: Fraction, angle: Fraction, depth_ticks: Int }

// How many ticks a zoom has moved into the opening, up to one whole copy.
pub type Progress = Int where 0 <= it <= whole

pub type Frames = Int where 1 <= it <= 1_000_000

// The natural logarithm of how much larger each copy is than the next, which is at most a million.
pub type LogGrowth = F64 where 0.0 < it <= 14.0

// `tilt` is how far each copy is turned clockwise from the one before, in turns.
pub data Winding { arms: Arms, log_growth: LogGrowth, tilt: F64 = 0.0 }

// The angle by which the spiral slants from a circle, in radians.
pub fn Winding.twist(self) -> F64 {
  (F64(@arms) * @log_growth / tau / (1.0 - @tilt_around())).atan()
}

// The turns that the tilts of all the arms add up to. A spiral needs this to be less than 1.
fn Winding.tilt_around(self) -> F64 { F64(@arms) * @tilt }

// The turns that the scene makes between one copy and the next. This is the amount that keeps its
// angles true, given the slant of the arms and the tilt.
pub fn Winding.turns_per_copy(self) -> F64 {
  slant = @log_growth / tau
  F64(@arms) * slant * slant - @tilt * (1.0 - @tilt_around())
}

// Where the straight picture has what the spiral shows at `seen`.
pub fn Winding.source(self, seen: Polar, progress: Progress) -> Source {
  claim (@unwound_reach(seen) - progress - result.reach) % whole == 0
  claim if @tilt == 0.0 {
    (seen.reach + @arms * seen.angle - progress - result.reach) % whole == 0
  }

  // Depth is a whole number of copies, but for what the turn has added and the zoom has taken off.
  claim (result.depth_ticks - @arms * seen.angle + progress) % whole == 0

  reach = (@unwound_reach(seen) - progress).floor_mod(whole)
  Source {
    reach,
    angle: (seen.angle - @turn_at(seen.reach)).floor_mod(whole),

    // Counting copies would leave a seam after a turn, and a jump after a loop. This is that count
    // plus the part of a copy that the turn and the zoom have made so far, which has neither.
    depth_ticks: reach - @copies_out(seen.reach),
  }
}

fn Winding.unwound_reach(self, seen: Polar) -> Int { @copies_out(seen.reach) + @arms * seen.angle }

// One turn of a spiral goes less than a turn around the drawing, by the tilts of the copies that it
// crosses. To keep angles true, going outward has to fall short by the same share.
fn Winding.copies_out(self, reach: Reach) -> Int {
  if @tilt == 0.0 { reach } else { nearest_tick(F64(reach) * (1.0 - @tilt_around())) }
}

fn Winding.turn_at(self, reach: Reach) -> Int {
  // This drops the whole turns just as `floor_mod` would, and is several times as quick.
  turns = F64(reach) * @turns_per_copy() / F64(whole)
  nearest_tick((turns - turns.floor()) * F64(whole))
}

pub fn nearest_tick(amount: F64) -> Int {
  amount.round().to_int() else panic("a position is finite")
}

// Frames are numbered from 0, so frame number `frames` is the one after the loop's last.
pub fn progress_at(frame: Int, frames: Frames) -> Progress {
  require 0 <= frame <= frames

  frame * whole / frames
}

pub proof fn zoom_is_steady(frame: Int, frames: Frames) {
  require 0 <= frame < frames

  // The loop goes exactly one copy deep, and each frame does its share of that, to within a tick.
  claim progress_at(0, frames) == 0 and progress_at(frames, frames) == whole
  claim (progress_at(frame + 1, frames) - progress_at(frame, frames) - whole / frames) is 0 | 1
}

// A zoom moves each point only along the curve that turns with the copies, by as much as it has
// gone. So a frame's share of the tilt is the same as its share of the size.
pub proof fn zoom_follows_the_tilt(winding: Winding, seen: Polar, progress: Progress) {
  claim if winding.source(seen, 0) returns first {
    if winding.source(seen, progress) returns later {
      later.angle == first.angle and (first.reach - progress - later.reach) % whole == 0
    }
  }
}

pub proof fn turns_meet(winding: Winding, before: Polar, after: Polar, progress: Progress) {
  require after.reach == before.reach, after.angle == before.angle + whole

  // Going once around crosses exactly as many copies as there are arms.
  claim if winding.unwound_reach(before) returns start {
    if winding.unwound_reach(after) returns end { end - start == winding.arms * whole }
  }

  // It comes back to the same place in the drawing, at the same depth, so there's no seam.
  claim if winding.source(before, progress) returns first {
    if winding.source(after, progress) returns again { again == first }
  }
}

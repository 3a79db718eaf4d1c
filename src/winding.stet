// The arithmetic of the spiral, in whole steps so that it repeats exactly.
//
// A position is a reach, which is the logarithm of its distance from the center, and an angle. The
// endless picture repeats with each copy along the one, and with each turn along the other. A
// spiral slants the two, so that going once around also goes a whole number of copies outward.
import math { tau }

// The steps in one copy, and in one turn.
pub const whole = 1 << 32

pub type Fraction = Int where 0 <= it < whole

// Positive arms wind inward clockwise, and negative ones counterclockwise. 0 is straight.
pub type Arms = Int where -1000 <= it <= 1000

// This is 2^28 copies each way, which spans any picture even if each copy is only a millionth
// smaller than the last.
pub type Reach = Int where -(1 << 60) <= it <= 1 << 60
pub type Angle = Int where -whole <= it <= whole

pub data Polar { reach: Reach, angle: Angle }

// A position within one copy and one turn.
pub data Source { reach: Fraction, angle: Fraction }

// The natural logarithm of how much larger each copy is than the next, which is at most a million.
pub type LogGrowth = F64 where 0.0 < it <= 14.0

pub data Winding { arms: Arms, log_growth: LogGrowth }

// The angle by which the spiral slants from a circle, in radians.
pub fn Winding.twist(self) -> F64 { (F64(@arms) * @log_growth / tau).atan() }

// The turns that the scene makes between one copy and the next. This is the amount that keeps its
// angles true, given the slant of the arms.
pub fn Winding.turns_per_copy(self) -> F64 {
  slant = @log_growth / tau
  F64(@arms) * slant * slant
}

// Where the straight picture has what the spiral shows at `seen`.
pub fn Winding.source(self, seen: Polar) -> Source {
  Source {
    reach: @unwound_reach(seen).floor_mod(whole),
    angle: (seen.angle - @turn_at(seen.reach)).floor_mod(whole),
  }
}

fn Winding.unwound_reach(self, seen: Polar) -> Int { seen.reach + @arms * seen.angle }

fn Winding.turn_at(self, reach: Reach) -> Int {
  steps((F64(reach) * @turns_per_copy()).floor_mod(F64(whole)))
}

pub fn steps(amount: F64) -> Int { amount.round().to_int() else panic("a position is finite") }

pub proof fn turns_meet(winding: Winding, before: Polar, after: Polar) {
  require after.reach == before.reach, after.angle == before.angle + whole

  // Going once around crosses exactly as many copies as there are arms.
  claim winding.unwound_reach(after) - winding.unwound_reach(before) == winding.arms * whole

  // It comes back to the same place in the drawing, so there's no seam.
  claim if winding.source(before) returns place {
    if winding.source(after) returns again { again == place }
  }
}

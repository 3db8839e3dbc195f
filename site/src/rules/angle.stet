// Angles, in tenths of a degree. As the angle grows, the bear turns to face the right.

pub const quarter_turn = 900
pub const half_turn = 2 * quarter_turn
pub const full_turn = 4 * quarter_turn

pub type Angle = Int where 0 <= it < full_turn

pub const front: Angle = 0
pub const side: Angle = quarter_turn
pub const back: Angle = half_turn
pub const far_side: Angle = 3 * quarter_turn

pub fn wrapped(turned: Int) -> Angle { turned.floor_mod(full_turn) }

// How far an angle is into its quarter of the turn.
pub type Progress = Int where 0 <= it <= quarter_turn

// Sines and cosines are fractions of this.
pub const one = 100_000

// This is Bhaskara's formula, which is within 0.2% of the sine. Since it uses whole numbers, it's
// exact at both ends, and the same in every browser.
pub fn sine(progress: Progress) -> Int {
  claim 0 <= result <= one
  claim (result == 0) == (progress == 0)
  claim if progress == quarter_turn { result == one }

  arch = progress * (half_turn - progress)
  4 * one * arch / (5 * quarter_turn * quarter_turn - arch)
}

pub fn cosine(progress: Progress) -> Int { sine(quarter_turn - progress) }

pub proof fn sine_never_falls(earlier: Progress, later: Progress) {
  require earlier <= later
  claim sine(earlier) <= sine(later)
}

expect sine(300) == one / 2 and cosine(600) == one / 2
expect wrapped(-900) == 2700 and wrapped(full_turn) == front

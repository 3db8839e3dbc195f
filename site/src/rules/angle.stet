// Angles, in tenths of a degree. As the angle grows, the bear turns to face the right.

pub const quarter_turn = 900
pub const half_turn = 2 * quarter_turn
pub const full_turn = 4 * quarter_turn

pub type Angle = Int where 0 <= it < full_turn

pub const front: Angle = 0
pub const side: Angle = quarter_turn
pub const back: Angle = half_turn
pub const far_side: Angle = 3 * quarter_turn

pub fn wrapped(turned: Int) -> Angle { turned.floor_mod(full_turn) }

// How far an angle is into its quarter of the turn.
pub type Progress = Int where 0 <= it <= quarter_turn

// Sines and cosines are fractions of this.
pub const one = 100_000

// This is Bhaskara's formula, which is within 0.2% of the sine. Since it uses whole numbers, it's
// exact at both ends, and the same in every browser.
pub fn sine(progress: Progress) -> Int {
  claim 0 <= result <= one
  claim (result == 0) == (progress == 0)
  claim if progress == quarter_turn { result == one }

  arch = progress * (half_turn - progress)
  4 * one * arch / (5 * quarter_turn * quarter_turn - arch)
}

pub fn cosine(progress: Progress) -> Int { sine(quarter_turn - progress) }

pub proof fn sine_never_falls(earlier: Progress, later: Progress) {
  require earlier <= later
  claim sine(earlier) <= sine(later)
}

// Near the top it rises by less than one, but there the cosine falls quickly.
proof fn sine_rises_at_first(progress: Progress) {
  require progress < quarter_turn / 2
  claim sine(progress) < sine(progress + 1)
}

// The sine and cosine of any angle, by the usual symmetries.
pub spec fn sine_of(turned: Angle) -> Int {
  if turned < side { return sine(turned) }
  if turned < back { return sine(back - turned) }
  if turned < far_side { -sine(turned - back) } else { -sine(full_turn - turned) }
}

pub spec fn cosine_of(turned: Angle) -> Int {
  if turned < side { return sine(side - turned) }
  if turned < back { return -sine(turned - side) }
  if turned < far_side { -sine(far_side - turned) } else { sine(turned - far_side) }
}

// How far the bear has to turn to the right to get from one angle to another.
pub spec fn onward(from: Angle, to: Angle) -> Int {
  if to >= from { to - from } else { to - from + full_turn }
}

// The sine of that turn, scaled by `one` twice.
pub spec fn sweep(from: Angle, to: Angle) -> Int {
  cosine_of(from) * sine_of(to) - sine_of(from) * cosine_of(to)
}

// Rounding never makes the bear seem to stand still or turn back, even by a tenth of a degree.
pub proof fn sweeps_onward(from: Angle, to: Angle) {
  require onward(from, to) < half_turn
  claim if from == to { sweep(from, to) == 0 } else { sweep(from, to) > 0 }

  (first, second) = (from % quarter_turn, to % quarter_turn)
  if first < second { slope_rises(first, second) }
  if second < first { slope_rises(second, first) }
  prove sine(first) * sine(second) >= 0 and cosine(first) * cosine(second) > 0
}

proof fn slope_rises(earlier: Progress, later: Progress) {
  require earlier < later < quarter_turn
  claim sine(earlier) * cosine(later) < sine(later) * cosine(earlier)

  sine_never_falls(earlier, later)
  sine_never_falls(quarter_turn - later, quarter_turn - earlier)
  if earlier < quarter_turn / 2 {
    sine_rises_at_first(earlier)
    sine_never_falls(earlier + 1, later)
  } else {
    // Past 45°, it's the cosine that's sure to change.
    sine_rises_at_first(quarter_turn - later)
    sine_never_falls(quarter_turn - later + 1, quarter_turn - earlier)
  }
}

test "the sine is within 0.2% of the true one" {
  for progress in 0..=quarter_turn {
    expect (F64(sine(progress)) / F64(one)).is_near(
      (F64(progress) / 10.0).to_radians().sin(),
      0.002,
    )
  }
}

expect sine(300) == one / 2 and cosine(600) == one / 2
expect wrapped(-900) == 2700 and wrapped(full_turn) == front

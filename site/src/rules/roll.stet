// How the bear moves when it's poked. We look down on the bed, so the angle that the bear has
// turned through also says how far across the bed it has rolled.
import math { pi }
import ./angle { full_turn, half_turn, quarter_turn }

// The bed has room for one whole turn each way from the middle.
pub type Position = Int where -full_turn <= it <= full_turn

pub type Way = left | right

pub data Roll { from: Position, to: Position }

// The bear gathers itself, rolls, and settles. These are in milliseconds.
const wind_up = 220
const rolling = 1300
const settling = 480
pub const duration = wind_up + rolling + settling

// The bear rolls the way that it's pushed, unless it would fall out of bed.
pub fn Roll.after_poke(from: Position, push: Way) -> Roll {
  claim result.from == from and result.to % half_turn == 0
  claim quarter_turn <= (result.to - from).abs() < 3 * quarter_turn

  // It comes toward the finger only if there's no room for a quarter turn the other way.
  spec room = if push == :right { full_turn - from } else { full_turn + from }
  claim (result.way() == push) == (room >= quarter_turn)
  claim (result.way() == :right) == (result.to > from)

  to_right = (from + quarter_turn).ceil_div(half_turn) * half_turn
  to_left = (from - quarter_turn).floor_div(half_turn) * half_turn
  goes_right = to_left < -full_turn or (push == :right and to_right <= full_turn)
  Roll { from, to: if goes_right { to_right } else { to_left } }
}

pub fn Roll.way(self) -> Way {
  if @to > @from { :right } else { :left }
}

// It never overshoots, since rocking over a drawn angle would make tied parts swap back and forth.
pub fn Roll.position_at(self, elapsed: Size) -> Position {
  claim min(@from, @to) <= result <= max(@from, @to)
  claim if elapsed == 0 { result == @from }
  claim if elapsed >= duration { result == @to }

  travelled = (@to - @from).abs() * eased((elapsed - wind_up).clamp(0, rolling)) / whole_way
  if @to > @from { @from + travelled } else { @from - travelled }
}

// Nor does it ever turn back on the way.
pub proof fn never_turns_back(roll: Roll, earlier: Size, later: Size) {
  require earlier <= later
  claim if roll.to > roll.from {
    roll.position_at(earlier) <= roll.position_at(later)
  } else {
    roll.position_at(earlier) >= roll.position_at(later)
  }

  easing_never_falls((earlier - wind_up).clamp(0, rolling), (later - wind_up).clamp(0, rolling))
}

proof fn easing_never_falls(earlier: Int, later: Int) {
  require 0 <= earlier <= later <= rolling
  claim eased(earlier) <= eased(later)
}

const whole_way = rolling * rolling * rolling

// How much of the way the bear has gone. It starts slowly and ends slowly.
fn eased(time: Int) -> Int {
  require 0 <= time <= rolling
  claim 0 <= result <= whole_way
  claim if time == 0 { result == 0 }
  claim if time == rolling { result == whole_way }

  time * time * (3 * rolling - 2 * time)
}

// How much wider and shorter the bear is than it was drawn, as a fraction.
pub fn squash_at(elapsed: Size) -> F64 {
  if elapsed < wind_up { return -0.06 * (pi * F64(elapsed) / F64(wind_up)).sin() }
  if elapsed < wind_up + rolling {
    return 0.05 * (pi * F64(elapsed - wind_up) / F64(rolling)).sin()
  }

  left = F64(max(duration - elapsed, 0)) / F64(settling)
  0.07 * left * (2.0 * pi * left).sin()
}

test "a bear at the edge of the bed rolls back, whichever way it's pushed" {
  expect Roll.after_poke(3600, :right).to == 1800 and Roll.after_poke(-3000, :left).to == -1800
}

test "a roll never turns back" (from: Position, push: Way) {
  roll = Roll.after_poke(from, push)
  for elapsed in 0..duration {
    step = roll.position_at(elapsed + 1) - roll.position_at(elapsed)
    expect step * (roll.to - roll.from) >= 0
  }
}

test "a roll never leaps, even by a degree in a millisecond" (from: Position, push: Way) {
  roll = Roll.after_poke(from, push)
  for elapsed in 0..duration {
    expect (roll.position_at(elapsed + 1) - roll.position_at(elapsed)).abs() < 10
  }
}

expect squash_at(0) == 0.0 and squash_at(duration) == 0.0

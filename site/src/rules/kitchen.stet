// The kitchen at the end of each garden, and the noises that draw a team to it.
import json { Json }
import ./luck

pub const fridge_ticks = 9
pub const squeal_ticks = 7

// A squeal is a false alarm, and holds the id of the guinea pig who raised it.
pub type Call = quiet | fridge | squeal(Int)
pub Call is Json

pub data Kitchen { call: Call = :quiet, ticks_left: Int = 0, has_had_squeal: Bool = false }
pub Kitchen is Json

pub fn Kitchen.is_fridge_open(self) -> Bool { @call is :fridge }

pub fn Kitchen.open_fridge(edit self) {
  claim @is_fridge_open()

  @call = :fridge
  @ticks_left = fridge_ticks
}

// A team falls for one squeal a day.
pub fn Kitchen.hear_squeal(edit self, squealer: Int) {
  if @call is not :quiet or @has_had_squeal { return }
  @call = :squeal(squealer)
  @ticks_left = squeal_ticks
  @has_had_squeal = true
}

pub fn Kitchen.pass_tick(edit self) {
  @ticks_left = max(@ticks_left - 1, 0)
  if @ticks_left == 0 { @call = :quiet }
}

// The day is split evenly between the snacks, and each comes at a random time in its own share,
// early enough for the fridge to be shut again before the next.
pub fn snack_times(keys: List<Int>, snacks: Int, day_ticks: Int) -> List<Int> {
  share = day_ticks / snacks
  latest = max(share - fridge_ticks - share / 4, 1)
  List.filled_by(snacks, at => at * share + share / 4 + luck.roll(copy keys + [at], latest))
}

test "snacks never overlap, and are over by the end of the day" (seed: Int) {
  for snacks in 1..=5 {
    times = snack_times([seed], snacks, 100) + [100]
    expect times.size == snacks + 1
    for at in 0..snacks { expect times[at] + fridge_ticks <= times[at + 1] }
  }
}

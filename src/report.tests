import random
import ./small_world { SmallTable }

test "shuffling the table doesn't change how its ties are reported" (drawn: SmallTable, seed: u16) {
  times = drawn.times()
  var rows = copy times.rows, rng = random.new(seed)
  rng.shuffle(edit rows)
  expect tie_section(MinimumTimes { rows, order: times.order }) == tie_section(times)
}

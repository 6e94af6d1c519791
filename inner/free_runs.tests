import random

const block_count = 70

fn are_free(is_free: [Bool], start: Size, length: Size) -> Bool {
  start + length <= is_free.size and is_free[start..start + length].all(it => it)
}

test "blocks are taken and freed as in a plain list, and the lowest that fit go first" (seed: u64) {
  var rng = random.new(seed), runs = FreeRuns.new(), is_free = List.filled(block_count, false)
  for _ in 0..200 {
    (start, length) = (rng.below(block_count), 1 + rng.below(9))
    match rng.below(4) {
      0 => {
        expect runs.take_at(start, length) == are_free(is_free, start, length)
        if are_free(is_free, start, length) { is_free[start..start + length].fill(false) }
      }
      1 => {
        power = rng.below(6)
        lowest =
          List.filled_by(block_count, at => at).find_where(at => are_free(is_free, at, 1 << power))
        expect runs.take_lowest(power) == lowest
        if lowest is some(at) { is_free[at..at + (1 << power)].fill(false) }
      }
      else => {
        in_use = min(length, is_free[start..].find(true) else block_count - start)
        runs.add(start, in_use)
        is_free[start..start + in_use].fill(true)
      }
    }

    expect runs.block_count() == is_free.count(it => it)
  }
}

test "one run can cover the largest device" {
  var runs = FreeRuns.new()
  runs.add(2, 0xffff_ffff - 2)
  expect runs.take_lowest(23) == 2 and runs.take_at(0xffff_fffe, 1)
  expect not runs.take_at(0xffff_ffff, 1 << 23)
}

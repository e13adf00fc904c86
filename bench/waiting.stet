// Times reaching and taking entries that have waited while urgent ones came and went, and gives the
// peak memory. Its arguments are:
// - how many far-off entries there are
// - the bits in their random priorities, or 0 for rising ones
// - how many urgent entries come between two of them, on average
// - how many come after them all, as a percentage of their number
import random

import blockqueue { BlockQueue, Handle }

import ./common { lost }
import /tests/programs/memory { peak_memory }

fn come_and_go(edit queue: BlockQueue<Int>, count: Int) {
  for _ in 0..count {
    queue.push(0, 0)
    _ = queue.pop()
  }
}

// Prints the nanoseconds that some work takes for each of `count` calls.
fn measure(title: Str, count: Int, work: fn()) {
  start = Clock.monotonic()
  work()
  nanoseconds = (Clock.monotonic() - start).float_seconds() * 1e9 / F64(count)
  Console.print("{title} {nanoseconds.to_fixed(1)} ns")
}

// Only this many handles are kept, so that they add little to the peak.
const most_handles = 1_000_000
const reads = 4_000_000

fn main() -> u8 {
  numbers = Env.args().filter_map(arg => arg.to_int())
  [size, bits, between, percent_after] = numbers else {
    Log.line("the arguments are four numbers, as in `10000000 24 0 300`")
    return 2
  }

  var queue = BlockQueue<Int>.new(), handles = List<Handle>(), rng = random.new(1), total = 0
  after = size * percent_after / 100
  measure("arrive", size * (between + 1) + after, () => {
    for n in 0..size {
      handle = queue.push(1 + if bits == 0 { n } else { rng.below(1 << bits) }, n)
      if n % size.ceil_div(most_handles) == 0 { handles.push(handle) }
      come_and_go(edit queue, rng.below(2 * between + 1))
    }

    come_and_go(edit queue, after)
  })

  measure("get", reads, () => {
    for _ in 0..reads {
      total += queue.get(handles[rng.below(handles.size)]) else lost()
    }
  })

  measure("pop", size, () => {
    for _ in 0..size { total += queue.pop()?.value else lost() }
  })

  // This uses the answers, so that the reads can't be left out.
  if total < 0 { lost() }
  Console.print("peak {(F64(peak_memory()) / 1e6).to_fixed(1)} MB")
  0
}

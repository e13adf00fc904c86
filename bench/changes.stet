// Times asking for a priority against reading a value, and changing one against canceling the entry
// and adding it again. Its arguments are the queue sizes to try, as in `1000 1000000`.
import random

import blockqueue { BlockQueue, Entry, Handle, NewPriority }

import ./common { column, lost, read_sizes }

// Each workload makes at least this many calls, and enough for a few rebuilds.
const least_calls = 4_000_000
const list_size = 256

table Workload    | title: Str {
  get             | "get"
  ask             | "get_priority"
  cancel_and_push | "cancel, then push"
  set             | "set_priority"
  set_lists       | "set_priorities"
}

// With few priorities, entries often go back to one that they've had before.
table Priorities | title: Str     | count: Int {
  narrow         | "8 priorities" | 8
  packed         | "2^24"         | 1 << 24
  wide           | "2^40"         | 1 << 40
}

// Returns the nanoseconds for each call, on entries that are picked at random.
fn measure(workload: Workload, size: Int, priorities: Int) -> F64 {
  var rng = random.new(1), queue = BlockQueue<Int>.new(), total = 0
  var handles = queue.push_all(List.filled_by(size, value => {
    Entry { priority: rng.below(priorities), value }
  }))

  if workload is :ask | :set | :set_lists { _ = queue.get_priority(handles[0]) }
  calls = max(least_calls, 3 * size).round_up(list_size)
  start = Clock.monotonic()
  match workload {
    :get => for _ in 0..calls { total +%= queue.get(handles[rng.below(size)]) else lost() }
    :ask => for _ in 0..calls {
      total +%= queue.get_priority(handles[rng.below(size)]) else lost()
    }
    :cancel_and_push => for _ in 0..calls {
      edit handle = handles[rng.below(size)]
      value = queue.cancel(handle) else lost()
      handle = queue.push(rng.below(priorities), value)
    }
    :set => for _ in 0..calls {
      queue.set_priority(handles[rng.below(size)], rng.below(priorities))
    }
    :set_lists => for _ in 0..calls / list_size {
      queue.set_priorities(List.filled_by(list_size, _ => {
        NewPriority { handle: handles[rng.below(size)], priority: rng.below(priorities) }
      }))
    }
  }

  time = Clock.monotonic() - start

  // This uses the answers, so that the reads can't be left out.
  if total == -1 or queue.count() != size { lost() }
  time.float_seconds() * 1e9 / F64(calls)
}

fn main() -> u8 {
  sizes = read_sizes([1000, 1_000_000, 10_000_000]) else return 2
  for size in sizes {
    heading = "{size.with_commas()} entries, in ns"
    Console.print(heading.pad_end(28) + Priorities.all.map(each => column(each.title)).join(""))
    for workload in Workload.all {
      times = Priorities.all.map(each => column(measure(workload, size, each.count).to_fixed(1)))
      Console.print("  {workload.title.pad_end(26)}{times.join("")}")
    }
  }

  0
}

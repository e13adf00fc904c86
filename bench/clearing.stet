// Times clearing a queue against dropping it and against taking its entries, and then the same work
// on a new queue and on a cleared one. Its arguments are the queue sizes to try, as in `5000000`.
import random

import blockqueue { BlockQueue }

import ./common { column, read_sizes }

const tries = 5

table Workload | title: Str {
  clear        | "clear"
  drop         | "drop"
  take_all     | "take every entry"
  use_new      | "fill and drain a new queue"
  use_cleared  | "fill and drain a cleared one"
}

fn fill(edit queue: BlockQueue<Int>, size: Int) {
  var rng = random.new(1)
  for value in 0..size { queue.push(rng.below(1 << 24), value) }
}

fn drain(edit queue: BlockQueue<Int>) {
  while not queue.is_empty() { _ = queue.pop_batch(256) }
}

// Each workload starts with a full queue, in which a priority may have been changed.
fn measure(workload: Workload, size: Int, has_changes: Bool) -> Duration {
  var queue = BlockQueue<Int>.new()
  fill(edit queue, size - 1)
  last = queue.push(1, size)
  if has_changes { queue.set_priority(last, 0) }
  if workload is :use_new { queue = BlockQueue.new() }
  if workload is :use_cleared { queue.clear() }

  start = Clock.monotonic()
  match workload {
    :clear => _ = queue.clear()
    :drop => queue = BlockQueue.new()
    :take_all => drain(edit queue)
    :use_new | :use_cleared => {
      fill(edit queue, size)
      drain(edit queue)
    }
  }

  time = Clock.monotonic() - start
  if not queue.is_empty() { panic("an entry was left") }
  time
}

fn best_time(workload: Workload, size: Int, has_changes: Bool) -> Text {
  var best = measure(workload, size, has_changes)
  for _ in 1..tries { best = min(best, measure(workload, size, has_changes)) }
  column((best.float_seconds() * 1000.0).to_fixed(3))
}

fn main() -> u8 {
  sizes = read_sizes([5_000_000]) else return 2
  for size in sizes {
    heading = "{size.with_commas()} entries, in ms"
    Console.print(heading.pad_end(32) + column("no changes") + column("changes"))
    for workload in Workload.all {
      times = best_time(workload, size, false) + best_time(workload, size, true)
      Console.print("  {workload.title.pad_end(30)}{times}")
    }
  }

  0
}

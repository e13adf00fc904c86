// Checks the peak memory of a queue whose entries wait while urgent ones come and go. A process's
// peak never falls, so test/waiting.sh runs this once for each workload and size.
import random

import blockqueue { BlockQueue, Entry }

import ./memory { peak_memory }

// The README's 420 MB for ten million.
const most_bytes_per_entry = 42

type Workload = singly | in_batches | widely_spread | among_few | among_many

fn come_and_go(edit queue: BlockQueue<Int>, count: Int) {
  for n in 0..count {
    queue.push(0, -n)
    if queue.pop() != Entry { priority: 0, value: -n } { panic("the wrong entry left") }
  }
}

fn wait_singly(size: Int) {
  var queue = BlockQueue<Int>.new()
  first = queue.push(1, 0)
  for n in 1..size { queue.push(n + 1, n) }
  come_and_go(edit queue, 3 * size)
  if queue.count() != size or queue.get(first) != 0 { panic("an entry was lost") }
  for n in 0..size {
    if queue.pop() != Entry { priority: n + 1, value: n } { panic("the wrong entry left") }
  }
}

fn wait_in_batches(size: Int) {
  var queue = BlockQueue<Int>.new(), rng = random.new(1)
  for n in 0..size { queue.push(1000 + rng.below(1_000_000), n) }
  for round in 0..size / 25 {
    urgent = List.filled_by(256, n => Entry { priority: 0, value: round + n })
    queue.push_all(urgent)
    if queue.pop_below(1) != urgent { panic("the wrong entries left") }
  }
}

// Each far-off entry is followed by about `between` urgent ones, and then they all wait.
fn arrive_among_urgent(size: Int, between: Int, spread: Int) {
  var queue = BlockQueue<Int>.new(), rng = random.new(1), total = 0
  for n in 0..size {
    queue.push(1 + rng.below(spread), n)
    come_and_go(edit queue, rng.below(2 * between + 1))
  }

  come_and_go(edit queue, 10 * size)
  while queue.pop() is some(entry) { total += entry.value }
  if total != size * (size - 1) / 2 { panic("an entry was lost") }
}

fn main() {
  [name, number] = Env.args() else panic("the arguments are a workload and a size")
  workload = Workload.all.first_where(each => name == each.name) else panic("no such workload")
  size = number.to_int() else panic("the size isn't a number")
  at_start = peak_memory()
  match workload {
    :singly => wait_singly(size)
    :in_batches => wait_in_batches(size)
    :widely_spread => arrive_among_urgent(size, 0, 1 << 60)
    :among_few => arrive_among_urgent(size, 1, 1_000_000)
    :among_many => arrive_among_urgent(size, 10, 1_000_000)
  }

  peak = peak_memory() - at_start
  Console.print("{size.with_commas()} entries, {workload.name}: a peak of {peak / 1_000_000} MB")
  if peak > most_bytes_per_entry * size { panic("entries that wait take too much memory") }
}

// Times the package against the standard binary heap, and checks that both return the same entries
// in the same order. Its arguments are the queue sizes and the workloads to try, as in
// `1000 50000 timers`.
import random

import blockqueue { BlockQueue, Handle }

import ./common { Tally }

// What the workloads need of a queue. Values are arrival numbers.
trait Contender {
  add(edit self, priority: Int, arrival: Int)
  remove(edit self) -> (Int, Int)?

  // Only an entry that was added this way can be canceled.
  add_cancelable(edit self, priority: Int, arrival: Int)
  cancel(edit self, arrival: Int)
}

type Blocks { queue: BlockQueue<Int> = BlockQueue.new(), handles: List<Handle> = [] }

Blocks is Contender {
  fn add(edit self, priority: Int, arrival: Int) { @queue.push(priority, arrival) }
  fn remove(edit self) -> (Int, Int)? { @queue.pop().map(entry => (entry.priority, entry.value)) }

  fn add_cancelable(edit self, priority: Int, arrival: Int) {
    @handles.push(@queue.push(priority, arrival))
  }

  fn cancel(edit self, arrival: Int) { @queue.cancel(@handles[arrival]) }
}

data Item { priority: Int, arrival: Int, value: Int }

fn is_earlier(a: Item, b: Item) -> Bool {
  (a.priority < b.priority) | ((a.priority == b.priority) & (a.arrival < b.arrival))
}

// The usual way to cancel from a heap is to flag the entry, and skip it when it comes out.
type Binary { heap: Heap<Item> = Heap(), is_canceled: List<Bool> = [] }

Binary is Contender {
  fn add(edit self, priority: Int, arrival: Int) {
    @heap.push(Item { priority, arrival, value: arrival }, is_earlier)
  }

  fn remove(edit self) -> (Int, Int)? {
    while @heap.pop(is_earlier) is some(item) {
      if @is_canceled.is_empty() or not @is_canceled[item.arrival] {
        return (item.priority, item.value)
      }
    }

    none
  }

  fn add_cancelable(edit self, priority: Int, arrival: Int) {
    @is_canceled.push(false)
    @add(priority, arrival)
  }

  fn cancel(edit self, arrival: Int) { @is_canceled[arrival] = true }
}

table Workload | title: Str {
  drain        | "fill, then drain"
  ties         | "the same, with 8 priorities"
  search       | "add 256, take 16"
  timers       | "take 1, add 1"
  cancels      | "fill, cancel 3 in 4, drain"
}

// Each workload is repeated until it has added at least this many entries.
const least_entries = 4_000_000
const spread = 1 << 40

fn take_some<Queue: Contender>(edit queue: Queue, count: Int, edit tally: Tally) {
  for _ in 0..count {
    (_, value) = queue.remove() else return
    tally.record(value)
  }
}

// Returns how many entries it added.
fn run<Queue: Contender>(
  workload: Workload,
  size: Int,
  edit queue: Queue,
  edit rng: random.Rng,
  edit tally: Tally,
) -> Int {
  var added = size
  match workload {
    :drain | :ties => {
      priorities = if workload is :ties { 8 } else { spread }
      for arrival in 0..size { queue.add(rng.below(priorities), arrival) }
      take_some(edit queue, size, edit tally)
    }
    :search => for arrival in 0..size {
      queue.add(rng.below(spread), arrival)
      if arrival % 256 == 255 { take_some(edit queue, 16, edit tally) }
    }
    :timers => {
      for arrival in 0..size { queue.add(rng.below(spread), arrival) }
      turns = max(2 * size, 10_000)
      for arrival in size..size + turns {
        (now, value) = queue.remove() else panic("the queue ran dry")
        tally.record(value)
        queue.add(now + rng.below(spread), arrival)
      }

      added += turns
    }
    :cancels => {
      for arrival in 0..size { queue.add_cancelable(rng.below(spread), arrival) }
      for arrival in 0..size {
        if arrival % 4 != 0 { queue.cancel(arrival) }
      }

      take_some(edit queue, size, edit tally)
    }
  }

  added
}

// Returns the nanoseconds for each entry that was added, and the hash of what came out.
fn measure<Queue: Contender>(
  workload: Workload,
  size: Int,
  new_queue: fn() -> Queue,
) -> (F64, u64) {
  var rng = random.new(1), tally = Tally.new(), added = 0
  start = Clock.monotonic()
  while added < least_entries {
    var queue = new_queue()
    added += run(workload, size, edit queue, edit rng, edit tally)
  }

  ((Clock.monotonic() - start).float_seconds() * 1e9 / F64(added), tally.hash)
}

fn main() -> u8 {
  var sizes = List<Int>(), workloads = List<Workload>()
  for arg in Env.args() {
    if arg.to_int() is some(size) and size > 0 {
      sizes.push(size)
    } else if Workload.all.first_where(each => arg == each.name) is some(workload) {
      workloads.push(workload)
    } else {
      Log.line("each argument has to be a workload's name, or a queue size of 1 or more")
      return 2
    }
  }

  if sizes.is_empty() { sizes = [1000, 100_000, 10_000_000] }
  if workloads.is_empty() { workloads = copy Workload.all }
  for size in sizes {
    Console.print("{size.with_commas()} entries, in ns for each one added")
    for workload in workloads {
      (binary, binary_hash) = measure(workload, size, () => Binary {})
      (blocks, blocks_hash) = measure(workload, size, () => Blocks {})
      if blocks_hash != binary_hash { panic("the queues returned different entries") }
      times = "heap {figure(binary)}  blocks {figure(blocks)}  speedup {figure(binary / blocks)}"
      Console.print("  {workload.title.pad_end(28)} {times}")
    }
  }

  0
}

fn figure(number: F64) -> Text { number.to_fixed(1).pad_start(6) }

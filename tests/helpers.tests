// What the tests of the queue share.
import sim

import blockqueue { BlockQueue, Entry, Handle, NewPriority }

// A value that can't be copied.
pub unique type Job { pub number: Int }

pub fn queue_of(pairs: [(Int, Str)]) -> BlockQueue<Text> {
  var queue = BlockQueue<Text>.new()
  queue.push_all(pairs.map(((priority, name)) => Entry<Text> { priority, value: name }))
  queue
}

// Returns the handles of 200 entries with equal priorities, whose values count up from 0.
pub fn push_200(edit queue: BlockQueue<Int>) -> List<Handle> {
  List.filled_by(200, n => queue.push(7, n))
}

pub fn changes_of(pairs: [(Handle, Int)]) -> List<NewPriority> {
  pairs.map(((handle, priority)) => NewPriority { handle, priority })
}

pub fn show(entries: [Entry<Text>]) -> Text {
  entries.map(entry => "{entry.value} at {entry.priority}").join(", ")
}

// Takes the entries one at a time, and shows them.
pub fn take_all(edit queue: BlockQueue<Text>) -> Text {
  var entries = List<Entry<Text>>()
  while queue.pop() is some(entry) { entries.push(entry) }
  show(entries)
}

// A copy takes as much memory as the original does, including any blocks that keys have left
// unused.
pub fn bytes_for<T: Owned + Copy>(value: T) -> Int {
  var copies = List<T>()
  copies.reserve(1)
  sim.bytes_allocated(() => copies.push(value))
}

// Leaves a queue with canceled keys and, if it's asked to, a table of priorities.
pub fn keep_busy(edit queue: BlockQueue<Int>, size: Size, spread: Int, changes_priorities: Bool) {
  handles: List<Handle> = List.filled_by(size, n => queue.push(n % 5 * spread, n))
  for n in 0..size by 3 { queue.cancel(handles[n]) }
  if changes_priorities {
    for n in 0..size by 4 { queue.set_priority(handles[n], 1) }
  }

  _ = queue.pop_batch(size / 2)
}

// A priority queue for programs that add and remove many entries at a time.
//
// The smallest priority leaves first, and equal priorities leave in the order they arrived.
//
//     var tasks = BlockQueue<Text>.new()
//     tasks.push(20, "sweep")
//     tasks.push(10, "cook")
//     while tasks.pop() is some(entry) { Console.print(entry.value) }

pub module

import ./src/block { Key }
import ./src/key_queue { KeyQueue }
import ./src/table { Table }

pub data Entry<T> { priority: Int, value: T }

pub type BlockQueue<T: Owned> { keys: KeyQueue, values: Table<T> }

pub fn BlockQueue.new() -> BlockQueue<T> {
  BlockQueue { keys: KeyQueue.new(), values: Table.new() }
}

// Returns how many entries are waiting.
pub fn BlockQueue.count(self) -> Size { @values.size }

pub fn BlockQueue.is_empty(self) -> Bool { @values.size == 0 }

// Adds an entry.
pub fn BlockQueue.push(edit self, priority: Int, take value: T) {
  ticket = @values.insert(value)
  @keys.push(Key { priority, ticket })
}

// Adds several entries, which arrive in the order of the list.
pub fn BlockQueue.push_all(edit self, take entries: List<Entry<T>>) {
  for entry in take entries { @push(entry.priority, take entry.value) }
}

// Returns the entry that will leave next, without copying its value, or none if the queue is empty.
pub fn BlockQueue.peek(self) -> Entry<read T>? {
  key = try @keys.first()
  value = @values.get(key.ticket) else panic("the first key has no value")
  Entry { priority: key.priority, value }
}

// Removes and returns the most urgent entry, or returns none if the queue is empty.
pub fn BlockQueue.pop(edit self) -> Entry<T>? {
  key = try @keys.first()
  value = @values.remove(key.ticket) else panic("the first key has no value")
  @keys.remove_first()
  Entry { priority: key.priority, value }
}

// Removes the `count` most urgent entries, or all of them if there are fewer, and returns them in
// order.
pub fn BlockQueue.pop_batch(edit self, count: Size) -> List<Entry<T>> {
  var batch = List<Entry<T>>()
  batch.reserve(min(count, @count()))
  while batch.size < count and @pop() is some(entry) { batch.push(entry) }
  batch
}

// Removes every entry whose priority is less than `deadline`, and returns them in order.
pub fn BlockQueue.pop_below(edit self, deadline: Int) -> List<Entry<T>> {
  var batch = List<Entry<T>>()
  while @keys.first() is some(key) and key.priority < deadline and @pop() is some(entry) {
    batch.push(entry)
  }

  batch
}

// A priority queue for programs that add and remove many entries at a time.
//
// The smallest priority leaves first, and equal priorities leave in the order they arrived.
//
//     var tasks = BlockQueue<Text>.new()
//     tasks.push(20, "sweep")
//     tasks.push(10, "cook")
//     while tasks.pop() is some(entry) { Console.print(entry.value) }

pub module

part src/contents

import ./src/block { Key }
import ./src/key_queue { KeyQueue }
import ./src/network { block_size }
import ./src/table { Table }

pub data Entry<T> { priority: Int, value: T }

// Refers to one entry for as long as it waits, and to nothing afterward. Use it only with the queue
// that it came from, since another queue may have an entry with the same handle.
pub type Handle { ticket: Int }

Handle is Equal

pub type Percent = Int where 0 <= it <= 100

pub type BlockQueue<T: Owned> { contents: Contents<T> }
  // An entry that has left or been canceled is never waiting again.
  claim every pub method {
    every handle: Handle {
      if (old self).is_gone(handle) { @is_gone(handle) }
    }
  }

// Returns an empty queue, which rebuilds itself whenever more than `max_canceled_percent` of the
// entries that it holds are canceled. A lower share saves memory, and costs more rebuilds. At 100,
// it never rebuilds by itself.
pub fn BlockQueue.new(max_canceled_percent: Percent = 50) -> BlockQueue<T> {
  claim every handle: Handle { not result.has(handle) }

  BlockQueue {
    contents: Contents { keys: KeyQueue.new(), values: Table.new(), max_canceled_percent },
  }
}

// Returns how many entries are waiting, which leaves out the canceled ones.
pub fn BlockQueue.count(self) -> Size { @contents.values.size }

// Returns how many canceled entries still take up room.
pub fn BlockQueue.canceled_count(self) -> Size { @contents.keys.size - @contents.values.size }

pub fn BlockQueue.is_empty(self) -> Bool { @contents.values.size == 0 }

// Returns an entry's value, without copying it, if the entry is still waiting.
pub fn BlockQueue.get(self, handle: Handle) -> read T? { @contents.values.get(handle.ticket) }

// Returns whether an entry is still waiting.
pub fn BlockQueue.has(self, handle: Handle) -> Bool { @contents.values.has(handle.ticket) }

// Adds an entry, and returns a handle that can cancel it.
pub inline fn BlockQueue.push(edit self, priority: Int, take value: T) -> ignorable Handle {
  claim not (old self).has(result) and not (old self).is_gone(result)
  claim identical(@get(result), some(old value))
  claim @differs_only_in(result, old self)

  ticket = @contents.values.insert(value)
  @contents.keys.push(Key { priority, ticket })
  Handle { ticket }
}

// Adds several entries, which arrive in the order of the list, and returns a handle for each.
pub fn BlockQueue.push_all(edit self, take entries: List<Entry<T>>) -> ignorable List<Handle> {
  first = @contents.values.next_ticket
  handles = List.filled_by(entries.size, at => Handle { ticket: first + at })
  @contents.keys.push_all(entries, first, entry => entry.priority)
  @contents.values.insert_all(entries, (take entry) => take entry.value)
  handles
}

// Returns the entry that will leave next, without copying its value, or none if the queue is empty.
pub fn BlockQueue.peek(self) -> Entry<read T>? {
  claim if result is some(entry) { @holds(entry.value) }

  key = try @contents.keys.first()
  value = @contents.values.get(key.ticket) else panic("the first key has no value")
  Entry { priority: key.priority, value }
}

// Removes and returns the most urgent entry, or returns none if the queue is empty.
pub inline fn BlockQueue.pop(edit self) -> Entry<T>? {
  claim if result is some(entry) {
    (old self).first_handle() is some(handle)
      and identical((old self).get(handle), some(entry.value))
      and @is_gone(handle)
      and @count() == (old self).count() - 1
      and @differs_only_in(handle, old self)
  } else {
    identical(self, old self)
  }

  key = try @contents.keys.first()
  value = @contents.values.remove(key.ticket) else panic("the first key has no value")
  @contents.remove_keys(1)
  @contents.drop_canceled()
  Entry { priority: key.priority, value }
}

// Removes the `count` most urgent entries, or all of them if there are fewer, and returns them in
// order.
pub fn BlockQueue.pop_batch(edit self, count: Size) -> List<Entry<T>> {
  claim result.size <= count
  claim every entry in result { (old self).holds(entry.value) }

  var batch = List<Entry<T>>()
  batch.reserve(min(count, @count()))
  @contents.pop_while(count, _ => true, edit batch)
  batch
}

// Removes every entry whose priority is less than `deadline`, and returns them in order.
pub fn BlockQueue.pop_below(edit self, deadline: Int) -> List<Entry<T>> {
  claim every entry in result { entry.priority < deadline and (old self).holds(entry.value) }

  var batch = List<Entry<T>>()
  @contents.pop_while(@count(), priority => priority < deadline, edit batch)
  batch
}

// Cancels an entry and returns its value. If the entry has already left or been canceled, this
// returns none and changes nothing.
pub inline fn BlockQueue.cancel(edit self, handle: Handle) -> ignorable T? {
  claim identical(result, (old self).get(handle))
  claim not @has(handle) and @differs_only_in(handle, old self)
  claim if result is not none { @is_gone(handle) }

  // Neither test reads the entry's slot, so a run of cancels can wait for several slots at once.
  value = @contents.values.remove(handle.ticket)
  if @contents.keys.first()?.ticket == handle.ticket or @contents.has_too_many_canceled() {
    @contents.drop_canceled()
  }

  value
}

// Rebuilds the queue without its canceled entries now, as a caller might when it's idle. The order
// and the handles of the others stay the same.
pub fn BlockQueue.compact(edit self) {
  claim identical(@contents.values, old @contents.values)

  @contents.compact()
}

// The claims above are written in terms of these definitions, which are never compiled.

// Whether a handle's entry has left or been canceled.
pub spec fn BlockQueue.is_gone(self, handle: Handle) -> Bool {
  @contents.values.is_spent(handle.ticket)
}

// Whether some waiting entry has this value.
pub spec fn BlockQueue.holds(self, value: T) -> Bool {
  any handle: Handle { identical(@get(handle), some(value)) }
}

pub spec fn BlockQueue.differs_only_in(self, handle: Handle, before: BlockQueue<T>) -> Bool {
  every other: Handle { other == handle or identical(@get(other), before.get(other)) }
}

pub spec fn BlockQueue.first_handle(self) -> Handle? {
  Handle { ticket: (try @contents.keys.first()).ticket }
}

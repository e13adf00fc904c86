// A priority queue for programs that add and remove many entries at a time.
//
// The smallest priority leaves first, and equal priorities leave in the order they arrived.
//
//     var tasks = BlockQueue<Text>.new()
//     tasks.push(20, "sweep")
//     tasks.push(10, "cook")
//     while tasks.pop() is some(entry) { Console.print(entry.value) }

pub module

import ./src/block { Key }
import ./src/key_queue { KeyQueue }
import ./src/network { block_size }
import ./src/table { Table }

pub data Entry<T> { priority: Int, value: T }

// Refers to one entry for as long as it waits, and to nothing afterward. Use it only with the queue
// that it came from, since another queue may have an entry with the same handle.
pub type Handle { ticket: Int }

Handle is Equal

pub type Percent = Int where 0 <= it <= 100

// Canceling an entry removes its value at once, but leaves its key behind. Such keys are dropped by
// a rebuild or as they reach the front, so the first key always has a value.
pub type BlockQueue<T: Owned> { keys: KeyQueue, values: Table<T>, max_canceled_percent: Percent }
  // An entry that has left or been canceled is never waiting again.
  claim every pub method {
    every handle: Handle {
      if (old self).is_gone(handle) { @is_gone(handle) }
    }
  }

// Returns an empty queue, which rebuilds itself whenever more than `max_canceled_percent` of the
// entries that it holds are canceled. A lower share saves memory, and costs more rebuilds. At 100,
// it never rebuilds by itself.
pub fn BlockQueue.new(max_canceled_percent: Percent = 50) -> BlockQueue<T> {
  claim every handle: Handle { not result.has(handle) }

  BlockQueue { keys: KeyQueue.new(), values: Table.new(), max_canceled_percent }
}

// Returns how many entries are waiting, which leaves out the canceled ones.
pub fn BlockQueue.count(self) -> Size { @values.size }

// Returns how many canceled entries still take up room.
pub fn BlockQueue.canceled_count(self) -> Size { @keys.size - @values.size }

pub fn BlockQueue.is_empty(self) -> Bool { @values.size == 0 }

// Returns an entry's value, without copying it, if the entry is still waiting.
pub fn BlockQueue.get(self, handle: Handle) -> read T? { @values.get(handle.ticket) }

// Returns whether an entry is still waiting.
pub fn BlockQueue.has(self, handle: Handle) -> Bool { @values.has(handle.ticket) }

// Adds an entry, and returns a handle that can cancel it.
pub inline fn BlockQueue.push(edit self, priority: Int, take value: T) -> ignorable Handle {
  claim not (old self).has(result) and not (old self).is_gone(result)
  claim identical(@get(result), some(old value))
  claim @differs_only_in(result, old self)

  ticket = @values.insert(value)
  @keys.push(Key { priority, ticket })
  Handle { ticket }
}

// Adds several entries, which arrive in the order of the list, and returns a handle for each.
pub fn BlockQueue.push_all(edit self, take entries: List<Entry<T>>) -> ignorable List<Handle> {
  first = @values.next_ticket
  handles = List.filled_by(entries.size, at => Handle { ticket: first + at })
  @keys.push_all(entries, first, entry => entry.priority)
  @values.insert_all(entries, (take entry) => take entry.value)
  handles
}

// Returns the entry that will leave next, without copying its value, or none if the queue is empty.
pub fn BlockQueue.peek(self) -> Entry<read T>? {
  claim if result is some(entry) { @holds(entry.value) }

  key = try @keys.first()
  value = @values.get(key.ticket) else panic("the first key has no value")
  Entry { priority: key.priority, value }
}

// Removes and returns the most urgent entry, or returns none if the queue is empty.
pub inline fn BlockQueue.pop(edit self) -> Entry<T>? {
  claim if result is some(entry) {
    (old self).first_handle() is some(handle)
      and identical((old self).get(handle), some(entry.value))
      and @is_gone(handle)
      and @count() == (old self).count() - 1
      and @differs_only_in(handle, old self)
  } else {
    identical(self, old self)
  }

  key = try @keys.first()
  value = @values.remove(key.ticket) else panic("the first key has no value")
  @remove_keys(1)
  @drop_canceled()
  Entry { priority: key.priority, value }
}

// Removes the `count` most urgent entries, or all of them if there are fewer, and returns them in
// order.
pub fn BlockQueue.pop_batch(edit self, count: Size) -> List<Entry<T>> {
  claim result.size <= count
  claim every entry in result { (old self).holds(entry.value) }

  var batch = List<Entry<T>>()
  batch.reserve(min(count, @count()))
  @pop_while(count, _ => true, edit batch)
  batch
}

// Removes every entry whose priority is less than `deadline`, and returns them in order.
pub fn BlockQueue.pop_below(edit self, deadline: Int) -> List<Entry<T>> {
  claim every entry in result { entry.priority < deadline and (old self).holds(entry.value) }

  var batch = List<Entry<T>>()
  @pop_while(@count(), priority => priority < deadline, edit batch)
  batch
}

// Cancels an entry and returns its value. If the entry has already left or been canceled, this
// returns none and changes nothing.
pub inline fn BlockQueue.cancel(edit self, handle: Handle) -> ignorable T? {
  claim identical(result, (old self).get(handle))
  claim not @has(handle) and @differs_only_in(handle, old self)
  claim if result is not none { @is_gone(handle) }

  // Neither test reads the entry's slot, so a run of cancels can wait for several slots at once.
  value = @values.remove(handle.ticket)
  if @keys.first()?.ticket == handle.ticket or @has_too_many_canceled() { @drop_canceled() }
  value
}

// Rebuilds the queue without its canceled entries now, as a caller might when it's idle. The order
// and the handles of the others stay the same.
pub fn BlockQueue.compact(edit self) {
  claim identical(@values, old @values)

  if @canceled_count() > 0 { @keys.retain(key => @values.has(key.ticket)) }
}

// Moves entries to an empty batch while they're due, until it has `most`. The result is the same as
// from one pop after another, but the keys are taken a run at a time.
simd fn BlockQueue.pop_while(
  edit self,
  most: Size,
  is_due: fn(Int) -> Bool,
  edit batch: List<Entry<T>>,
) {
  require batch.is_empty()

  claim batch.size <= most and @is_part_of(old self)
  claim every entry in batch { is_due(entry.priority) and (old self).holds(entry.value) }

  var waiting = [u8(0); block_size]
  loop {
    decreases most - batch.size
    invariant batch.size <= most and @is_part_of(old self)
    invariant every entry in batch { is_due(entry.priority) and (old self).holds(entry.value) }

    run = @next_run(most - batch.size, is_due)
    if run == 0 { return }

    // Canceled keys come in no pattern, so they're sifted out first, without a branch.
    var found = 0
    for at in 0..run {
      invariant found <= at and every i in 0..found { waiting[i] < run }

      waiting[found] = u8(at)
      found += Int(@values.has(@keys.ready_key(at).ticket))
    }

    if found == 0 { panic("the first key has no value") }
    batch.reserve(found)
    spec before = batch.size
    for done, at in waiting[..found] {
      invariant batch.size == before + done and @is_part_of(old self)
      invariant every entry in batch { is_due(entry.priority) and (old self).holds(entry.value) }

      key = @keys.ready_key(at)
      value = @values.remove(key.ticket) else panic("a waiting entry has no value")
      batch.push(Entry { priority: key.priority, value })
    }

    @remove_keys(run)
    @drop_canceled()
  }
}

// Returns how many of the first keys are due and can be taken together, up to `most`.
inline fn BlockQueue.next_run(self, most: Size, is_due: fn(Int) -> Bool) -> Size {
  claim result <= most and every at in 0..result { is_due(@keys.ready_key(at).priority) }

  limit = min(@keys.ready_count(), most)
  var run = 0
  while run < limit and is_due(@keys.ready_key(run).priority) { run += 1 }

  // A rebuild has to come after the very entry that calls for it, or `canceled_count` would depend
  // on how entries were taken.
  if @has_too_many_canceled(after_taking: run) { min(run, 1) } else { run }
}

// Values are scattered through the table, so each is fetched some time before its turn.
inline fn BlockQueue.remove_keys(edit self, count: Size) {
  claim @keys.size == old @keys.size - count

  @keys.remove_ready(count, ticket => @values.prefetch(ticket))
}

// This follows a pop as well as a cancel, since taking a waiting entry also raises the share of the
// canceled ones.
inline fn BlockQueue.drop_canceled(edit self) {
  if @keys.size != @count() { @drop_first_or_rebuild() }
}

fn BlockQueue.drop_first_or_rebuild(edit self) {
  claim identical(@values, old @values)

  while @keys.first() is some(key) and not @values.has(key.ticket) {
    decreases @keys.size

    @remove_keys(1)
  }

  if @has_too_many_canceled() { @compact() }
}

inline fn BlockQueue.has_too_many_canceled(self, after_taking: Size = 0) -> Bool {
  100 * (@count() - after_taking) < (100 - @max_canceled_percent) * (@keys.size - after_taking)
}

// The claims above are written in terms of these definitions, which are never compiled.

// Whether a handle's entry has left or been canceled.
pub spec fn BlockQueue.is_gone(self, handle: Handle) -> Bool { @values.is_spent(handle.ticket) }

// Whether some waiting entry has this value.
pub spec fn BlockQueue.holds(self, value: T) -> Bool {
  any handle: Handle { identical(@get(handle), some(value)) }
}

pub spec fn BlockQueue.differs_only_in(self, handle: Handle, before: BlockQueue<T>) -> Bool {
  every other: Handle { other == handle or identical(@get(other), before.get(other)) }
}

// Whether every entry that's waiting was also waiting before, and those that were gone still are.
spec fn BlockQueue.is_part_of(self, before: BlockQueue<T>) -> Bool {
  every handle: Handle {
    (not @has(handle) or identical(@get(handle), before.get(handle)))
      and (not before.is_gone(handle) or @is_gone(handle))
  }
}

pub spec fn BlockQueue.first_handle(self) -> Handle? {
  Handle { ticket: (try @keys.first()).ticket }
}

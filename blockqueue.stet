// A priority queue for programs that add and remove many entries at a time.
//
// The smallest priority leaves first, and equal priorities leave in the order they arrived.
//
//     var tasks = BlockQueue<Text>.new()
//     tasks.push(20, "sweep")
//     tasks.push(10, "cook")
//     while tasks.pop() is some(entry) { Console.print(entry.value) }
//
// Each call's claims say what's proved of it. They speak of "the line", which is the waiting
// entries in the order that they'll leave. It's defined before the first call, the claims' other
// terms are in terms.stet, and the steps that do the work are in contents.stet.

pub module

part contents, terms, proofs/contents

import ./block { Key, Priority }
import ./key_queue { KeyQueue, numbered, ready_keys_are_first }
import ./lists { has_no_repeats }
import ./network { block_size }
import ./table { Table }

pub data Entry<T> { priority: Int, value: T }

// Refers to one entry for as long as it waits, and to nothing afterward. Use it only with the queue
// that it came from, since another queue may have an entry with the same handle.
pub type Handle { ticket: Int }

Handle is Equal

pub data NewPriority { handle: Handle, priority: Int }

pub type Percent = Int where 0 <= it <= 100

const default_share = 50

pub type BlockQueue<T: Owned> { contents: Contents<T> }
  // Between calls, the contents agree with the line and have no tidying left to do.
  claim @contents.is_valid() and @contents.is_settled()
  // An entry that has left, been canceled or been cleared away is never waiting again.
  claim every pub method {
    every handle: Handle {
      if (old self).is_gone(handle) { @is_gone(handle) }
    }
  }

  // An entry keeps its priority until that's set or lowered.
  claim every pub method except [set_priority, lower_priority, set_priorities, lower_priorities] {
    (old self).priorities().is_prefix_of(@priorities())
  }

  claim every pub method { @share() == (old self).share() }

// The line: the handles of the waiting entries, in the order that they'll leave.
pub spec fn BlockQueue.line(self) -> [Handle] { @contents.line }

// The latest priority of each entry so far, in the order they arrived.
pub spec fn BlockQueue.priorities(self) -> [Int] { @contents.proof_priorities }

// How many entries arrived before this one.
pub spec fn Handle.arrival(self) -> Int { @ticket }

// The line has each waiting entry once, and no others. The smallest priority is first, and equal
// priorities are in the order they arrived.
pub proof fn line_is_in_order<T: Owned>(queue: BlockQueue<T>) {
  line = queue.line()
  claim every handle: Handle { queue.has(handle) == line.has(handle) }
  claim queue.count() == line.size and queue.is_empty() == line.is_empty()
  claim every handle in line { 0 <= handle.arrival() < queue.priorities().size }
  claim every later in 0..line.size {
    every earlier in 0..later {
      a = line[earlier].arrival()
      b = line[later].arrival()
      queue.priorities()[a] < queue.priorities()[b]
        or (queue.priorities()[a] == queue.priorities()[b] and a < b)
    }
  }
}

// Canceled entries are always within the chosen share of all that a queue holds.
pub proof fn canceled_are_within_share<T: Owned>(queue: BlockQueue<T>) {
  claim 100 * queue.canceled_count() <= queue.share() * (queue.count() + queue.canceled_count())
}

// Returns an empty queue, which rebuilds itself whenever more than `max_canceled_percent` of the
// entries that it holds are canceled. A lower share saves memory, and costs more rebuilds. At 100,
// it never rebuilds by itself.
pub fn BlockQueue.new(max_canceled_percent: Percent = default_share) -> BlockQueue<T> {
  claim every handle: Handle { not result.has(handle) }
  claim result.line().is_empty()
    and result.priorities().is_empty()
    and result.share() == max_canceled_percent

  BlockQueue {
    contents: Contents { keys: KeyQueue.new(), values: Table.new(), max_canceled_percent },
  }
}

// Returns how many entries are waiting, which leaves out the canceled ones.
pub fn BlockQueue.count(self) -> Size { @contents.values.size }

// Returns how many canceled entries still take up room. The room that a change of priority leaves
// behind counts as one.
pub fn BlockQueue.canceled_count(self) -> Size {
  claim never panics

  proof counting_keys(@contents)
  @contents.keys.size - @contents.values.size
}

pub fn BlockQueue.is_empty(self) -> Bool { @contents.values.size == 0 }

// Returns an entry's value, without copying it, if the entry is still waiting.
pub fn BlockQueue.get(self, handle: Handle) -> read T? {
  claim (result is not none) == @has(handle)

  @contents.values.get(handle.ticket)
}

// Returns whether an entry is still waiting.
pub fn BlockQueue.has(self, handle: Handle) -> Bool { @contents.values.has(handle.ticket) }

// Adds an entry, and returns a handle that can cancel it.
pub inline fn BlockQueue.push(edit self, priority: Int, take value: T) -> ignorable Handle {
  claim not (old self).has(result) and not (old self).is_gone(result)
  claim identical(@get(result), some(old value))
  claim @differs_only_in(result, old self)
  claim result.arrival() == (old self).priorities().size
    and @priorities() == (old self).priorities() + [priority]
  claim @count() == (old self).count() + 1

  Handle { ticket: @contents.add(priority, value) }
}

// Adds several entries, which arrive in the order of the list, and returns a handle for each.
pub fn BlockQueue.push_all(edit self, take entries: List<Entry<T>>) -> ignorable List<Handle> {
  spec arrivals = (old self).priorities().size
  claim result.size == old entries.size and @count() == (old self).count() + result.size
  claim @priorities().size == arrivals + result.size
  claim every at, handle in result {
    handle.arrival() == arrivals + at and @is_waiting(handle, old entries[at])
  }

  claim every handle in result {
    not (old self).has(handle) and not (old self).is_gone(handle)
  }

  claim every other: Handle {
    result.has(other) or identical(@get(other), (old self).get(other))
  }

  first = @contents.values.next_ticket
  handles = List.filled_by(entries.size, at => Handle { ticket: first + at })
  @contents.add_all(entries)
  handles
}

// Returns the entry that will leave next, without copying its value, or none if the queue is empty.
pub fn BlockQueue.peek(self) -> Entry<read T>? {
  claim never panics
  claim if result is some(entry) {
    @first_handle() is some(handle)
      and @priority_of(handle) == entry.priority
      and identical(@get(handle), some(entry.value))
  } else {
    @is_empty()
  }

  proof first_key_is_first(@contents)
  key = try @contents.keys.first()
  value = @contents.values.get(key.ticket) else panic("the first key has no value")
  Entry { priority: key.priority, value }
}

// Removes and returns the most urgent entry, or returns none if the queue is empty.
pub inline fn BlockQueue.pop(edit self) -> Entry<T>? {
  claim if result is some(entry) {
    (old self).first_handle() is some(handle)
      and (old self).is_waiting(handle, entry)
      and @is_gone(handle)
      and @count() == (old self).count() - 1
      and @differs_only_in(handle, old self)
      and @line() == (old self).line()[1..]
  } else {
    @is_empty() and identical(self, old self)
  }

  proof first_key_is_first(@contents)
  key = try @contents.keys.first()
  entry = @contents.take_first(key)
  @contents.remove_keys(1)
  @contents.drop_stale_keys()
  entry
}

// Removes the `count` most urgent entries, or all of them if there are fewer, and returns them in
// order.
pub fn BlockQueue.pop_batch(edit self, count: Int) -> List<Entry<T>> {
  require count >= 0

  claim result.size == min(count, (old self).count())
  claim @has_given_up(result, old self)

  size = min(count, @count())
  var batch = List<Entry<T>>()
  batch.reserve(size)
  @contents.pop_while(size, _ => true, edit batch)
  proof batch_has_left(self, batch, old self)
  batch
}

// Removes every entry whose priority is less than `deadline`, and returns them in order.
pub fn BlockQueue.pop_below(edit self, deadline: Int) -> List<Entry<T>> {
  claim every entry in result { entry.priority < deadline }
  claim every handle in @line() {
    @priority_of(handle) is some(priority) and priority >= deadline
  }

  claim @has_given_up(result, old self)

  var batch = List<Entry<T>>()
  @contents.pop_while(@count(), priority => priority < deadline, edit batch)
  proof batch_has_left(self, batch, old self)
  proof line_is_sorted(@contents)
  batch
}

// Cancels an entry and returns its value. If the entry has already left or been canceled, this
// returns none and changes nothing.
pub inline fn BlockQueue.cancel(edit self, handle: Handle) -> ignorable T? {
  claim identical(result, (old self).get(handle))
  claim not @has(handle) and @differs_only_in(handle, old self)
  claim if result is not none { @is_gone(handle) }
  claim @line() == (old self).line().filter(other => other != handle)

  value = @contents.remove_value(handle)
  @contents.drop_stale_keys_after(handle)
  value
}

// Returns an entry's priority, or none if the entry has left or been canceled.
//
// A queue only starts to track priorities by handle when one is first asked for or changed. That
// call takes time in proportion to the queue's size, and is why this one edits the queue.
pub inline fn BlockQueue.get_priority(edit self, handle: Handle) -> Int? {
  claim result == @waiting_priority(handle)
  claim @has_same_entries(old self) and @canceled_count() == (old self).canceled_count()

  @contents.get_priority(handle)
}

// Gives an entry another priority, and returns the one that it had. It keeps its handle, and its
// place among equal priorities. If the entry has left or been canceled, this returns none and
// changes nothing.
pub inline fn BlockQueue.set_priority(edit self, handle: Handle, priority: Int) -> ignorable Int? {
  claim result == (old self).waiting_priority(handle)
  claim if result is none {
    identical(self, old self)
  } else {
    @has_changed(handle, priority, old self)
  }

  @contents.change_priority(handle, priority, only_lower: false)
}

// Does the same, but only changes the priority if the new one is smaller. It returns the priority
// that the entry had either way.
pub inline fn BlockQueue.lower_priority(
  edit self,
  handle: Handle,
  priority: Int,
) -> ignorable Int? {
  claim result == (old self).waiting_priority(handle)
  claim if result is some(before) {
    @has_changed(handle, min(before, priority), old self)
  } else {
    identical(self, old self)
  }

  @contents.change_priority(handle, priority, only_lower: true)
}

// Calls `set_priority` for each item in order, and returns the answers. At any share, that costs no
// more than it would at the default one, plus one rebuild.
pub fn BlockQueue.set_priorities(edit self, changes: [NewPriority]) -> ignorable List<Int?> {
  claim @has_made(changes, false, result, old self)

  @contents.change_priorities(changes, only_lower: false)
}

// Does the same with `lower_priority`.
pub fn BlockQueue.lower_priorities(edit self, changes: [NewPriority]) -> ignorable List<Int?> {
  claim @has_made(changes, true, result, old self)

  @contents.change_priorities(changes, only_lower: true)
}

// Rebuilds the queue without its canceled entries now, as a caller might when it's idle. The order
// and the handles of the others stay the same. If there are none, it only rebuilds if most of its
// room for keys is unused.
pub fn BlockQueue.compact(edit self) {
  claim identical(@contents.values, old @contents.values)
  claim @line() == (old self).line() and @canceled_count() == 0

  @contents.compact()
}

// Throws away every waiting entry, with its value, and returns how many there were. The queue frees
// all its room and is as good as new, with the same share. A handle from before refers to nothing,
// whatever is added later.
pub fn BlockQueue.clear(edit self) -> ignorable Size {
  claim result == (old self).count()
  claim @line().is_empty() and @count() == 0 and @canceled_count() == 0
  claim every handle: Handle { not @has(handle) }
  claim every handle in (old self).line() { @is_gone(handle) }

  count = @count()
  @contents.clear()
  count
}

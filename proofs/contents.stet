// Why the keys and the values agree with the line of waiting entries.

part of blockqueue

spec fn key_of(handle: Handle, priorities: [Priority]) -> Key {
  Key { priority: priorities.get(handle.ticket) else 0, ticket: handle.ticket }
}

spec fn is_sorted(line: [Handle], priorities: [Priority]) -> Bool {
  every b in 0..line.size {
    every a in 0..b {
      key_of(line[a], priorities).rank() < key_of(line[b], priorities).rank()
    }
  }
}

// The current key of each entry in line.
spec fn Contents.lined_keys(self) -> [Key] {
  @line.map(handle => key_of(handle, @proof_priorities))
}

// This is `is_current` for claims, which needn't look at `tracked_priorities`.
spec fn Contents.is_live(self, key: Key) -> Bool {
  @values.has(key.ticket) and @proof_priorities.get(key.ticket) == key.priority
}

// Whether each key is some entry's, and each entry in line has a current key and is in its place.
spec fn agree(keys: [Key], line: [Handle], priorities: [Priority]) -> Bool {
  opaque

  (every key in keys { 0 <= key.ticket < priorities.size })
    and (every handle in line {
      0 <= handle.ticket < priorities.size and keys.has(key_of(handle, priorities))
    })
    and is_sorted(line, priorities)
}

// Whether each key is there once and has its entry's priority, as it does until one is changed.
spec fn are_unchanged(keys: [Key], priorities: [Priority]) -> Bool {
  opaque

  has_no_repeats(keys) and every key in keys { priorities.get(key.ticket) == key.priority }
}

// Whether a table has the priority of each waiting entry, and nothing else.
spec fn Contents.is_tracked_by(self, tracked: Table<Int>) -> Bool {
  tracked.next_ticket == @proof_priorities.size
    and every ticket: Int { tracked.get(ticket) == @waiting_priority(ticket) }
}

spec fn Contents.waiting_priority(self, ticket: Int) -> Int? {
  if @values.has(ticket) { @proof_priorities.get(ticket) } else { none }
}

spec fn Contents.is_valid(self) -> Bool {
  @keys.is_valid()
    and agree(@keys.keys(), @line, @proof_priorities)
    and @values.size == @line.size
    and @values.next_ticket == @proof_priorities.size
    and (every ticket: Int { @values.has(ticket) == @line.has(Handle { ticket }) })
    and if @tracked_priorities is some(tracked) {
      @is_tracked_by(tracked)
    } else {
      are_unchanged(@keys.keys(), @proof_priorities)
    }
}

// Whether the first key is current, and the stale ones are within a share.
spec fn Contents.is_settled_at(self, share: Percent) -> Bool {
  (@keys.ready().is_empty() or @is_live(@keys.ready()[0]))
    and 100 * @values.size >= (100 - share) * @keys.size
}

spec fn Contents.is_settled(self) -> Bool { @is_settled_at(@max_canceled_percent) }

spec fn Contents.share_in_force(self, in_list: Bool) -> Percent {
  if in_list { max(@max_canceled_percent, default_share) } else { @max_canceled_percent }
}

// A queue with these entries and some share, so that its terms can be used partway through a list.
spec fn Contents.as_queue(self, share: Percent) -> BlockQueue<T> {
  require @is_valid() and @is_settled_at(share)

  BlockQueue { contents: Contents { ..self, max_canceled_percent: share } }
}

spec fn Contents.is_waiting(self, handle: Handle, entry: Entry<T>) -> Bool {
  @proof_priorities.get(handle.ticket) == entry.priority
    and identical(@values.get(handle.ticket), some(entry.value))
}

spec fn Contents.has_same_entries(self, before: Contents<T>) -> Bool {
  identical(self, Contents { ..before, keys: @keys })
}

spec fn Contents.has_lost_only(self, handle: Handle, before: Contents<T>) -> Bool {
  identical(self, Contents {
    ..before,
    values: @values,
    tracked_priorities: @tracked_priorities,
    line: @line,
  })
    and not @values.has(handle.ticket)
    and every other: Int {
      other == handle.ticket or identical(@values.get(other), before.values.get(other))
    }
}

// Whether a batch is the entries that were first in line, the rest of the line is as it was, and no
// value or priority is new. `batch_has_left` turns this into what a user is told.
spec fn Contents.has_advanced_line(self, batch: [Entry<T>], before: Contents<T>) -> Bool {
  @proof_priorities == before.proof_priorities
    and @max_canceled_percent == before.max_canceled_percent
    and batch.size <= before.line.size
    and @line == before.line[batch.size..]
    and (every at, entry in batch { before.is_waiting(before.line[at], entry) })
    and every ticket: Int {
      not @values.has(ticket) or identical(@values.get(ticket), before.values.get(ticket))
    }
}

// Whether the first `count` keys include those of just the first `found` entries in line.
spec fn Contents.has_passed(self, count: Int, found: Int) -> Bool {
  0 <= found <= @line.size and 0 <= count <= @keys.ready().size and every i in 0..@line.size {
    (i < found)
      == (count > 0
        and key_of(@line[i], @proof_priorities).rank() <= @keys.ready()[count - 1].rank())
  }
}

// A sorted line, with one more entry in its place.
spec fn with_arrival(line: [Handle], priorities: [Priority], handle: Handle) -> [Handle] {
  opaque

  claim result.size == line.size + 1
  claim every other: Handle { result.has(other) == (other == handle or line.has(other)) }
  claim if is_sorted(line, priorities) and not line.has(handle) { is_sorted(result, priorities) }

  last = line.last() else return [handle]
  if key_of(last, priorities).rank() < key_of(handle, priorities).rank() { return line + [handle] }
  with_arrival(line[..line.size - 1], priorities, handle) + [last]
}

// The same, with the entry for each ticket in `first..end`.
spec fn with_arrivals(line: [Handle], priorities: [Priority], first: Int, end: Int) -> [Handle] {
  opaque

  require 0 <= first <= end <= Int.max_value() + 1
  decreases end
  claim result.size == line.size + end - first
  claim every other: Handle {
    result.has(other) == (first <= other.ticket < end or line.has(other))
  }

  claim if is_sorted(line, priorities) and every other in line { other.ticket < first } {
    is_sorted(result, priorities)
  }

  if end == first { return line }
  with_arrival(with_arrivals(line, priorities, first, end - 1), priorities, Handle {
    ticket: end - 1,
  })
}

proof fn line_is_sorted<T: Owned>(contents: Contents<T>) {
  require contents.is_valid()
  claim is_sorted(contents.line, contents.proof_priorities)
  claim every handle in contents.line { 0 <= handle.ticket < contents.proof_priorities.size }
}

proof fn keys_are_earlier<T: Owned>(contents: Contents<T>) {
  require contents.is_valid()
  claim every key in contents.keys.keys() { key.ticket < contents.proof_priorities.size }
}

proof fn joining_the_line(
  keys: [Key],
  line: [Handle],
  priorities: [Priority],
  added: [Key],
  more_keys: [Key],
  more_priorities: [Priority],
) {
  (first, end) = (priorities.size, more_priorities.size)

  require agree(keys, line, priorities), is_permutation(more_keys, keys + added)
  require end == first + added.size,
    end <= Int.max_value() + 1,
    priorities.is_prefix_of(more_priorities)
  require every at, key in added {
    key.ticket == first + at and key.priority == more_priorities[first + at]
  }

  claim agree(more_keys, with_arrivals(line, more_priorities, first, end), more_priorities)
  claim if are_unchanged(keys, priorities) { are_unchanged(more_keys, more_priorities) }

  permutation_has_same_items(more_keys, keys + added)
  if are_unchanged(keys, priorities) { new_tickets_are_new(keys, added, first) }
}

proof fn new_tickets_are_new(keys: [Key], added: [Key], first_ticket: Int) {
  require has_no_repeats(keys), every key in keys { key.ticket < first_ticket }
  require every at in 0..added.size { added[at].ticket == first_ticket + at }
  claim has_no_repeats(keys + added)
}

proof fn adding_entries<T: Owned>(before: Contents<T>, after: Contents<T>, added: [Key]) {
  (first, end) = (before.proof_priorities.size, after.proof_priorities.size)

  require before.is_valid(),
    before.is_settled(),
    after.max_canceled_percent == before.max_canceled_percent
  require after.keys.is_valid(), is_permutation(after.keys.keys(), before.keys.keys() + added)
  require end == first + added.size,
    end == after.values.next_ticket,
    before.proof_priorities.is_prefix_of(after.proof_priorities)
  require every at, key in added {
    key.ticket == first + at and key.priority == after.proof_priorities[first + at]
  }

  require after.line == with_arrivals(before.line, after.proof_priorities, first, end)
  require after.values.size == before.values.size + added.size
  require every ticket: Int {
    after.values.has(ticket) == (first <= ticket < end or before.values.has(ticket))
  }

  require if after.tracked_priorities is some(tracked) {
    after.is_tracked_by(tracked)
  } else {
    before.tracked_priorities is none
  }

  claim after.is_valid() and after.is_settled()

  joining_the_line(
    before.keys.keys(),
    before.line,
    before.proof_priorities,
    added,
    after.keys.keys(),
    after.proof_priorities,
  )
  ready_keys_are_first(before.keys)
  ready_keys_are_first(after.keys)
  permutation_size(after.keys.keys(), before.keys.keys() + added)
  if after.keys.ready().size > 0 {
    key_queue.first_is_old_or_added(before.keys, after.keys, added)
  }
}

proof fn leaving_the_line<T: Owned>(contents: Contents<T>, handle: Handle) {
  (keys, line, priorities) = (contents.keys.keys(), contents.line, contents.proof_priorities)

  require contents.is_valid()

  rest = line.filter(other => other != handle)
  claim agree(keys, rest, priorities) and rest.size == line.size - Int(line.has(handle))
  claim every other: Handle { rest.has(other) == (other != handle and line.has(other)) }
  claim line.first() != handle or rest == line[1..]

  if line.find(handle) is some(at) {
    prove every other in line[at + 1..] { other != handle }
  }
}

proof fn moving_in_line(
  keys: [Key],
  rest: [Handle],
  priorities: [Priority],
  handle: Handle,
  priority: Priority,
  more_keys: [Key],
) {
  require agree(keys, rest, priorities), not rest.has(handle), 0 <= handle.ticket < priorities.size
  require is_permutation(more_keys, keys + [Key { priority, ticket: handle.ticket }])

  changed = priorities.with_item_at(handle.ticket, priority)
  claim agree(more_keys, with_arrival(rest, changed, handle), changed)

  unfold agree(keys, rest, priorities)
  permutation_has_same_items(more_keys, keys + [Key { priority, ticket: handle.ticket }])
  prove every other in rest { key_of(other, changed) == key_of(other, priorities) }
  prove is_sorted(rest, changed)
}

proof fn changing_a_priority<T: Owned>(before: Contents<T>, after: Contents<T>, key: Key) {
  handle = Handle { ticket: key.ticket }
  rest = before.line.filter(other => other != handle)

  require before.is_valid(), before.is_settled_at(100), before.values.has(key.ticket)
  require 0 <= key.ticket < before.proof_priorities.size
  require identical(after.values, before.values), after.keys.is_valid()
  require is_permutation(after.keys.keys(), before.keys.keys() + [key])
  require after.proof_priorities == before.proof_priorities.with_item_at(key.ticket, key.priority)
  require after.line == with_arrival(rest, after.proof_priorities, handle)
  require after.tracked_priorities is some(tracked) and after.is_tracked_by(tracked)

  claim after.is_valid() and after.keys.size == before.keys.size + 1
  claim after.keys.ready().size > 0
    and (after.keys.ready()[0].ticket == key.ticket or after.is_live(after.keys.ready()[0]))

  leaving_the_line(before, handle)
  moving_in_line(
    before.keys.keys(),
    rest,
    before.proof_priorities,
    handle,
    key.priority,
    after.keys.keys(),
  )
  key_queue.first_is_old_or_added(before.keys, after.keys, [key])
}

proof fn dropping_keys<T: Owned>(before: Contents<T>, after: Contents<T>, dropped: [Key]) {
  require before.is_valid(), after.has_same_entries(before), after.keys.is_valid()
  require is_permutation(before.keys.keys(), dropped + after.keys.keys())
  require every key in dropped { not before.is_live(key) }
  claim after.is_valid()

  unfold agree(before.keys.keys(), before.line, before.proof_priorities)
  prove every handle in after.line {
    after.keys.keys().has(key_of(handle, after.proof_priorities))
  }

  if before.tracked_priorities is none {
    lists.parts_have_no_repeats(before.keys.keys(), dropped, after.keys.keys())
  }
}

// The line gives each current key once.
proof fn lined_keys_are_live<T: Owned>(contents: Contents<T>) {
  require contents.is_valid()

  lined = contents.lined_keys()
  claim has_no_repeats(lined) and lined.size == contents.values.size
  claim every key: Key { lined.has(key) == contents.is_live(key) }
  claim every key in lined { contents.keys.keys().has(key) }
}

// There's a key for each value, so any more keys than that are stale ones.
proof fn counting_keys<T: Owned>(contents: Contents<T>) {
  require contents.is_valid()
  claim contents.values.size <= contents.keys.size
  claim contents.keys.size > contents.values.size or contents.is_settled()

  // The line gives a different key for each value, and the queue has all of those.
  lined_keys_are_live(contents)
  lists.distinct_items_take_room(contents.lined_keys(), contents.keys.keys())
}

// Until a priority is changed, the keys that have values are the current ones, with no copies.
proof fn unchanged_keys_are_lined<T: Owned>(contents: Contents<T>) {
  require contents.is_valid(), contents.tracked_priorities is none

  (keys, values) = (contents.keys.keys(), contents.values)
  waiting = keys.filter(key => values.has(key.ticket))
  claim is_permutation(waiting, contents.lined_keys())

  unfold are_unchanged(keys, contents.proof_priorities)
  lined_keys_are_live(contents)
  lists.parts_have_no_repeats(keys, waiting, keys.filter(key => not values.has(key.ticket)))
  lists.same_items_are_reordered(waiting, contents.lined_keys())
}

// Copies of a current key are side by side once the keys are sorted by ticket.
proof fn dropping_copies<T: Owned>(contents: Contents<T>, sorted: [Key]) {
  require contents.is_valid(), every key: Key { sorted.has(key) == contents.is_live(key) }
  require every b in 0..sorted.size {
    every a in 0..b { sorted[a].ticket <= sorted[b].ticket }
  }

  claim is_permutation(sorted.deduped(), contents.lined_keys())

  lined_keys_are_live(contents)
  deduped_tickets_rise(sorted)
  lists.same_items_are_reordered(sorted.deduped(), contents.lined_keys())
}

proof fn deduped_tickets_rise(keys: [Key]) {
  require every b in 0..keys.size {
    every a in 0..b { keys[a].ticket < keys[b].ticket or keys[a] == keys[b] }
  }

  decreases keys.size

  deduped = keys.deduped()
  claim every key: Key { deduped.has(key) == keys.has(key) }
  claim every b in 0..deduped.size {
    every a in 0..b { deduped[a].ticket < deduped[b].ticket }
  }

  if keys.size > 0 { deduped_tickets_rise(keys[..keys.size - 1]) }
}

proof fn rebuilding<T: Owned>(before: Contents<T>, after: Contents<T>) {
  require before.is_valid(), after.has_same_entries(before), after.keys.is_valid()
  require is_permutation(after.keys.keys(), before.lined_keys())
  claim after.is_valid() and after.is_settled() and after.keys.size == after.values.size

  lined_keys_are_live(before)
  permutation_has_same_items(after.keys.keys(), before.lined_keys())
  lists.reordering_adds_no_repeats(before.lined_keys(), after.keys.keys())
}

proof fn untracked_keys_are_unchanged<T: Owned>(contents: Contents<T>, at: Int) {
  ready = contents.keys.ready()

  require contents.is_valid(), contents.tracked_priorities is none, 0 <= at < ready.size

  claim contents.proof_priorities.get(ready[at].ticket) == ready[at].priority
  claim at == 0 or ready[at - 1] != ready[at]

  ready_keys_are_first(contents.keys)
  unfold are_unchanged(contents.keys.keys(), contents.proof_priorities)
}

// The next key either is that of the next entry in line, or isn't current, or is a copy.
proof fn passing_a_key<T: Owned>(contents: Contents<T>, at: Int, found: Int) {
  require contents.is_valid(), contents.has_passed(at, found), at < contents.keys.ready().size

  key = contents.keys.ready()[at]
  is_next = contents.is_live(key) and (at == 0 or contents.keys.ready()[at - 1] != key)
  claim contents.has_passed(at + 1, found + Int(is_next))
  claim not is_next or key == key_of(contents.line[found], contents.proof_priorities)

  (keys, line, priorities) = (contents.keys.keys(), contents.line, contents.proof_priorities)
  unfold agree(keys, line, priorities)
  prove keys[at] == key
    and (at == 0
      or (keys[at - 1] == contents.keys.ready()[at - 1] and keys[at - 1].rank() <= key.rank()))
  prove every i in found..line.size { key.rank() <= key_of(line[i], priorities).rank() }

  if is_next {
    i = line.find(Handle { ticket: key.ticket }) else 0
    prove key_of(line[i], priorities) == key
    prove i == found
  }
}

proof fn first_key_is_first<T: Owned>(contents: Contents<T>) {
  require contents.is_valid(), contents.is_settled()
  claim contents.keys.ready().is_empty() == contents.line.is_empty()
  claim contents.line.is_empty()
    or contents.keys.ready()[0] == key_of(contents.line[0], contents.proof_priorities)
  claim contents.line.is_empty() or 0 <= contents.line[0].ticket < contents.proof_priorities.size

  counting_keys(contents)
  if not contents.keys.ready().is_empty() { passing_a_key(contents, 0, 0) }
}

proof fn passed_keys_are_stale<T: Owned>(
  before: Contents<T>,
  after: Contents<T>,
  count: Int,
  found: Int,
) {
  require before.is_valid(), before.has_passed(count, found), after.is_valid()
  require after.line == before.line[found..], after.proof_priorities == before.proof_priorities
  claim every at in 0..count { not after.is_live(before.keys.ready()[at]) }
}

proof fn advancing_by_one<T: Owned>(
  start: Contents<T>,
  before: Contents<T>,
  after: Contents<T>,
  batch: [Entry<T>],
  longer: [Entry<T>],
) {
  require before.has_advanced_line(batch, start),
    before.line.size > 0,
    after.line == before.line[1..]
  require after.has_lost_only(before.line[0], before)
  require longer.size == batch.size + 1,
    identical(longer[..batch.size], batch),
    before.is_waiting(before.line[0], longer[batch.size])
  claim after.has_advanced_line(longer, start)
}

proof fn batch_has_left<T: Owned>(after: BlockQueue<T>, batch: [Entry<T>], before: BlockQueue<T>) {
  require after.contents.has_advanced_line(batch, before.contents)
  claim after.has_given_up(batch, before)
  claim every handle: Handle {
    if before.is_gone(handle) { after.is_gone(handle) }
  }

  line_is_sorted(before.contents)
}

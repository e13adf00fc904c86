// What a BlockQueue holds, and the steps that its methods share. These may be called partway
// through a change, when the queue's own claims don't hold.

part of blockqueue

// A key is current if its entry is waiting and has that priority, and otherwise it's stale.
// Canceling an entry removes its value at once, and changing its priority adds a new key, but both
// leave a stale key behind. Those are what a user knows as canceled entries. They're dropped by a
// rebuild or as they reach the front, so the first key is always current between calls.
//
// After a change back to an earlier priority, an entry can have several copies of its current key.
// They leave side by side, and only the first finds the value, so the others count as stale.
type Contents<T: Owned> {
  keys: KeyQueue,
  values: Table<T>,
  // The user's share, which never changes.
  max_canceled_percent: Percent,
  // The priority of each waiting entry, from when one is first asked for or changed.
  tracked_priorities: Table<Int>? = none,
  // By ticket, each entry's latest priority, even if it has gone. Like the line, this is only for
  // proofs, and takes no room.
  proof_priorities: ProofOnly<List<Int>> = proof_only([]),
  // The waiting entries, in the order that they should leave.
  line: ProofOnly<List<Handle>> = proof_only([]),
}

// Adds an entry, and returns its ticket.
inline fn Contents.add(edit self, priority: Int, take value: T) -> Int {
  proved require @is_valid() and @is_settled()
  claim @is_valid() and @is_settled() and @max_canceled_percent == old @max_canceled_percent
  claim result == old @proof_priorities.size
    and @proof_priorities == old @proof_priorities + [priority]
  claim @values.size == old @values.size + 1 and identical(@values.get(result), some(old value))
  claim every other: Int {
    other == result or identical(@values.get(other), (old @values).get(other))
  }

  ticket = @values.insert(value)
  if edit @tracked_priorities is some(tracked) { track(edit tracked, priority) }
  key = Key { priority, ticket }
  @keys.push(key)
  @proof_priorities = proof_only(@proof_priorities + [priority])
  @line = proof_only(with_arrivals(@line, @proof_priorities, ticket, ticket + 1))
  proof adding_entries(old self, self, [key])
  ticket
}

// Adds entries under consecutive tickets.
inline fn Contents.add_all(edit self, take entries: List<Entry<T>>) {
  spec first = old @proof_priorities.size
  spec count = old entries.size
  proved require @is_valid() and @is_settled() and first + count - 1 <= Int.max_value()
  claim @is_valid() and @is_settled() and @max_canceled_percent == old @max_canceled_percent
  claim @proof_priorities == old @proof_priorities + (old entries).map(entry => entry.priority)
  claim @values.size == old @values.size + count
  claim every at in 0..count {
    identical(@values.get(first + at), some(old entries[at].value))
  }

  claim every other: Int {
    first <= other < first + count or identical(@values.get(other), (old @values).get(other))
  }

  spec priorities = entries.map(entry => entry.priority)
  proof keys_are_earlier(self)
  @keys.push_all(entries, @values.next_ticket, entry => entry.priority)
  if edit @tracked_priorities is some(tracked) {
    tracked.insert_all(entries.map(entry => entry.priority), (take priority) => priority)
  }

  @values.insert_all(entries, (take entry) => take entry.value)
  @proof_priorities = proof_only(@proof_priorities + priorities)
  @line = proof_only(with_arrivals(@line, @proof_priorities, first, first + count))
  proof adding_entries(old self, self, numbered(priorities, first))
}

// Removes an entry's value, if it's waiting, and leaves its key.
inline fn Contents.remove_value(edit self, handle: Handle) -> T? {
  proved require @is_valid()
  claim @is_valid()
    and @line == (old @line).filter(other => other != handle)
    and @has_lost_only(handle, old self)
  claim identical(result, (old @values).get(handle.ticket))

  proof leaving_the_line(self, handle)
  if edit @tracked_priorities is some(tracked) { untrack(edit tracked, handle.ticket) }
  value = @values.remove(handle.ticket)
  @line = proof_only(@line.filter(other => other != handle))
  value
}

// Returns the entry that's first in line, and leaves its key.
inline fn Contents.take_first(edit self, key: Key) -> Entry<T> {
  proved require @is_valid() and @line.size > 0 and key == key_of(@line[0], @proof_priorities)
  proved require @values.has(key.ticket)
  claim @is_valid() and @line == (old @line)[1..] and @has_lost_only(old @line[0], old self)
  claim (old self).is_waiting(old @line[0], result) and result.priority == key.priority

  proof leaving_the_line(self, @line[0])
  value = @remove_value(Handle { ticket: key.ticket }) else panic("the first key has no value")
  Entry { priority: key.priority, value }
}

// Returns a waiting entry's priority, and starts to track them all if this is the first time.
inline fn Contents.get_priority(edit self, handle: Handle) -> Int? {
  proved require @is_valid()
  claim @is_valid()
    and identical(self, Contents { ..old self, tracked_priorities: @tracked_priorities })
  claim result == @waiting_priority(handle.ticket)
  claim if result is none { identical(self, old self) } else { @tracked_priorities is not none }

  if @tracked_priorities is none and @values.has(handle.ticket) { @start_tracking() }
  tracked = try @tracked_priorities
  try tracked.get(handle.ticket)
}

fn Contents.start_tracking(edit self) {
  proved require @is_valid()
  claim @tracked_priorities is not none
  claim @is_valid()
    and identical(self, Contents { ..old self, tracked_priorities: @tracked_priorities })

  var tracked: Table<Int> = @values.empty_twin()
  current = @current_keys()
  proof lined_keys_are_live(self)
  for done, key in current {
    invariant tracked.next_ticket == @proof_priorities.size
    invariant every ticket: Int {
      not tracked.has(ticket) or tracked.get(ticket) == @waiting_priority(ticket)
    }

    invariant every earlier in current[..done] { tracked.has(earlier.ticket) }

    tracked.put(key.ticket, key.priority)
  }

  prove every ticket: Int {
    if @values.has(ticket) { tracked.has(ticket) }
  }

  @tracked_priorities = tracked
}

// These two aren't `inline`, so that they don't slow down a queue that tracks nothing.
fn track(edit tracked: Table<Int>, priority: Int) { _ = tracked.insert(priority) }

fn untrack(edit tracked: Table<Int>, ticket: Int) { _ = tracked.remove(ticket) }

// Sets or lowers an entry's priority, and returns the one that it had.
inline fn Contents.change_priority(
  edit self,
  handle: Handle,
  priority: Int,
  only_lower: Bool,
  in_list: Bool = false,
) -> Int? {
  previous = try @get_priority(handle)
  is_change = if only_lower { priority < previous } else { priority != previous }
  if is_change { @replace_key(handle, priority, in_list) }
  previous
}

// Does that for each item of a list, and returns the answers.
inline fn Contents.change_priorities(
  edit self,
  changes: [NewPriority],
  only_lower: Bool,
) -> List<Int?> {
  spec before = (old self).as_queue(old @max_canceled_percent)
  proved require @is_valid() and @is_settled()
  claim @is_valid() and @is_settled() and @max_canceled_percent == old @max_canceled_percent
  claim @as_queue(@max_canceled_percent).has_made(changes, only_lower, result, before)

  var answers = List<Int?>()
  answers.reserve(changes.size)
  spec share = @share_in_force(true)
  for done, change in changes {
    invariant @is_valid() and @is_settled_at(share)
    invariant @as_queue(share).has_made(changes[..done], only_lower, answers, before)

    answers.push(@change_priority(change.handle, change.priority, only_lower, in_list: true))
  }

  @drop_stale_keys()
  answers
}

// Gives a waiting entry a new key, and leaves its old one.
inline fn Contents.replace_key(edit self, handle: Handle, priority: Int, in_list: Bool) {
  proved require @is_valid()
    and @is_settled_at(@share_in_force(in_list))
    and @tracked_priorities is not none
  proved require @waiting_priority(handle.ticket) is not none
  claim @is_valid()
    and @is_settled_at(@share_in_force(in_list))
    and @max_canceled_percent == old @max_canceled_percent
  claim @proof_priorities == (old @proof_priorities).with_item_at(handle.ticket, priority)
  claim identical(@values, old @values) and @keys.size <= old @keys.size + 1

  if edit @tracked_priorities is some(tracked) { tracked.put(handle.ticket, priority) }
  key = Key { priority, ticket: handle.ticket }
  @keys.push(key)
  @proof_priorities = proof_only(@proof_priorities.with_item_at(handle.ticket, priority))
  @line =
    proof_only(with_arrival(@line.filter(other => other != handle), @proof_priorities, handle))
  proof changing_a_priority(old self, self, key)
  @drop_stale_keys_after(handle, in_list)
}

// Until priorities are tracked, none has changed, so any key with a value is current.
inline fn Contents.is_current(self, key: Key) -> Bool {
  claim if @is_valid() and @keys.keys().has(key) { result == @is_live(key) }

  tracked = @tracked_priorities else return @values.has(key.ticket)
  tracked.get(key.ticket) == key.priority
}

inline fn prefetch_priority(tracked: Table<Int>?, ticket: Int) {
  if tracked is some(priorities) { priorities.prefetch(ticket) }
}

// Moves entries to an empty batch while they're due, until it has `most`. The result is the same as
// from one pop after another, but the keys are taken a run at a time.
simd fn Contents.pop_while(
  edit self,
  most: Size,
  is_due: fn(Int) -> Bool,
  edit batch: List<Entry<T>>,
) {
  require batch.is_empty()
  proved require @is_valid() and @is_settled()

  claim terminates
  claim @is_valid() and @is_settled() and @has_advanced_line(batch, old self)
  claim batch.size <= most and every entry in batch { is_due(entry.priority) }
  claim batch.size == most
    or @line.is_empty()
    or not is_due(key_of(@line[0], @proof_priorities).priority)

  var waiting = [u8(0); block_size]
  loop {
    decreases most - batch.size

    // Between runs, the queue is as that many single pops would have left it.
    invariant @is_valid() and @is_settled() and @has_advanced_line(batch, old self)

    proof first_key_is_first(self)
    run = @next_run(most - batch.size, is_due)
    if run == 0 { return }
    found = @sift(run, edit waiting)

    // The first key is current, so each run takes at least one entry.
    prove found > 0
    batch.reserve(found)
    spec start = self
    spec before = batch.size
    for done, at in waiting[..found] {
      invariant @is_valid() and @has_advanced_line(batch, old self) and identical(@keys, start.keys)
      invariant batch.size == before + done and @line == start.line[done..]

      spec (earlier, taken) = (self, batch)
      batch.push(@take_first(@keys.ready_key(at)))
      proof advancing_by_one(old self, earlier, self, taken, batch)
    }

    proof passed_keys_are_stale(start, self, run, found)
    @remove_keys(run)
    @drop_stale_keys()
  }
}

// Returns how many of the first keys are due and can be taken together, up to `most`.
inline fn Contents.next_run(self, most: Size, is_due: fn(Int) -> Bool) -> Size {
  spec ready = @keys.ready()
  claim result <= min(most, ready.size) and every at in 0..result { is_due(ready[at].priority) }
  claim result > 0 or most == 0 or ready.is_empty() or not is_due(ready[0].priority)

  limit = min(@keys.ready_count(), most)
  var run = 0
  while run < limit and is_due(@keys.ready_key(run).priority) { run += 1 }

  // A rebuild has to come after the very entry that calls for it, or `canceled_count` would depend
  // on how entries were taken.
  if @exceeds(@max_canceled_percent, after_taking: run) { min(run, 1) } else { run }
}

// Lists which of the first `run` keys are current and aren't copies, and returns how many are.
// Stale keys come in no pattern, so this has no branch on them.
inline fn Contents.sift(self, run: Size, edit waiting: [u8; block_size]) -> Size {
  proved require @is_valid() and run <= @keys.ready().size
  claim result <= run and @has_passed(run, result)
  claim every i in 0..result {
    waiting[i] < run and @keys.ready()[waiting[i]] == key_of(@line[i], @proof_priorities)
  }

  var found = 0
  for at in 0..run {
    // The keys found so far are those of the first entries in line.
    invariant 0 <= found <= at and @has_passed(at, found)

    // And `waiting` says where each of them is.
    invariant every i in 0..found {
      waiting[i] < run and @keys.ready()[waiting[i]] == key_of(@line[i], @proof_priorities)
    }

    proof passing_a_key(self, at, found)
    proof if @tracked_priorities is none { untracked_keys_are_unchanged(self, at) }
    waiting[found] = u8(at)
    key = @keys.ready_key(at)
    is_copy = @tracked_priorities is not none and at > 0 and key == @keys.ready_key(at - 1)
    found += Int(@is_current(key) & (not is_copy))
  }

  found
}

// Values are scattered through the table, so each is fetched some time before its turn.
inline fn Contents.remove_keys(edit self, count: Size) {
  proved require @is_valid() and count <= @keys.ready().size
  proved require every at in 0..count { not @is_live(@keys.ready()[at]) }
  claim @keys.size == old @keys.size - count
  claim @is_valid() and @has_same_entries(old self)

  @keys.remove_ready(count, ticket => {
    @values.prefetch(ticket)
    prefetch_priority(@tracked_priorities, ticket)
  })

  proof dropping_keys(old self, self, (old @keys).ready()[..count])
}

// Drops any stale keys at the front, and then rebuilds if those that are left exceed the share.
// This follows a pop as well as a cancel, since taking a waiting entry also raises their share.
inline fn Contents.drop_stale_keys(edit self, in_list: Bool = false) {
  proved require @is_valid()
  claim @is_valid()
    and @is_settled_at(@share_in_force(in_list))
    and @has_same_entries(old self)
    and @keys.size <= old @keys.size

  proof counting_keys(self)
  if @keys.size != @values.size {
    if in_list { @drop_within_list() } else { @drop_between_calls() }
  }
}

// Does the same after one entry is canceled or changed, when the first key can only be stale if
// it's that entry's. Neither test reads the entry's slot, so a run of such calls can wait for
// several slots at once.
inline fn Contents.drop_stale_keys_after(edit self, handle: Handle, in_list: Bool = false) {
  if @keys.first()?.ticket == handle.ticket or @has_too_many_stale_keys(in_list) {
    @drop_stale_keys(in_list)
  }
}

// These two keep the work out of a caller's loop. One function that was passed `in_list` would do,
// but the extra argument made a loop of pops and pushes about 3% slower.
fn Contents.drop_between_calls(edit self) {
  proved require @is_valid()

  @drop_first_or_rebuild(in_list: false)
}

fn Contents.drop_within_list(edit self) {
  proved require @is_valid()

  @drop_first_or_rebuild(in_list: true)
}

inline fn Contents.drop_first_or_rebuild(edit self, in_list: Bool) {
  proved require @is_valid()
  claim @is_valid()
    and @is_settled_at(@share_in_force(in_list))
    and @has_same_entries(old self)
    and @keys.size <= old @keys.size

  while @keys.first() is some(key) and not @is_current(key) {
    decreases @keys.size

    @remove_keys(1)
  }

  if @has_too_many_stale_keys(in_list) { @compact() }
}

// The user's share only has to hold between calls, and a low one would rebuild again and again
// within a list of changes. So until the list ends, the default has to be exceeded too.
inline fn Contents.has_too_many_stale_keys(self, in_list: Bool) -> Bool {
  (not in_list or @exceeds(default_share)) and @exceeds(@max_canceled_percent)
}

// Whether the stale keys are more than a share of all the keys.
inline fn Contents.exceeds(self, share: Percent, after_taking: Size = 0) -> Bool {
  100 * (@values.size - after_taking) < (100 - share) * (@keys.size - after_taking)
}

// Rebuilds without the stale keys. Keys that have left the front, stale or not, leave room behind
// that only a rebuild frees.
//
// Once priorities can change, a current key can have copies. A test of one key at a time would keep
// them all, so the keys are listed first, and the copies removed there. That way would do for any
// queue, but it's slower, and its list takes 16 bytes for each key where a packed heap takes 8. So
// a queue that can't have copies moves its keys straight to the new heap.
fn Contents.compact(edit self) {
  proved require @is_valid()
  claim @is_valid() and @is_settled() and @has_same_entries(old self) and @keys.size == @values.size

  proof counting_keys(self)
  if @keys.size == @values.size and not @keys.is_mostly_unused() { return }
  if @tracked_priorities is none {
    proof unchanged_keys_are_lined(self)
    @keys.retain(key => @values.has(key.ticket))
  } else {
    current = @current_keys()
    @keys = KeyQueue.new()
    for done, key in current {
      invariant @has_same_entries(old self)
        and @keys.is_valid()
        and is_permutation(@keys.keys(), current[..done])

      @keys.push(key)
      prove current[..done + 1] == current[..done] + [key]
    }
  }

  proof rebuilding(old self, self)
}

// Only the share and the next ticket are kept. If tickets started again from 0, an old handle would
// refer to a new entry.
fn Contents.clear(edit self) {
  proved require @is_valid()
  claim @is_valid() and @is_settled() and @max_canceled_percent == old @max_canceled_percent
  claim @line.is_empty() and @keys.size == 0 and @proof_priorities == old @proof_priorities

  @keys = KeyQueue.new()
  @values.clear()
  @tracked_priorities = none
  @line = proof_only([])
}

// Lists each waiting entry's current key once.
fn Contents.current_keys(self) -> List<Key> {
  proved require @is_valid()
  claim is_permutation(result, @lined_keys())

  var current =
    @keys.filter(key => @is_current(key), ticket => prefetch_priority(@tracked_priorities, ticket))
  proof lined_keys_are_live(self)
  prove every key: Key { current.has(key) == @is_live(key) }
  proof lists.distinct_items_take_room(@lined_keys(), current)
  if current.size > @values.size {
    current.sort_by_int(key => key.ticket)
    proof dropping_copies(self, current)
    current.dedup()
  }

  current
}

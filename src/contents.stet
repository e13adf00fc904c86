// What a BlockQueue holds, and the steps that its methods share. These may be called partway
// through a change, when the queue's own claims don't hold.

part of blockqueue

// Canceling an entry removes its value at once, but leaves its key behind. Such keys are dropped by
// a rebuild or as they reach the front, so the first key always has a value between calls.
type Contents<T: Owned> { keys: KeyQueue, values: Table<T>, max_canceled_percent: Percent }

// Moves entries to an empty batch while they're due, until it has `most`. The result is the same as
// from one pop after another, but the keys are taken a run at a time.
simd fn Contents.pop_while(
  edit self,
  most: Size,
  is_due: fn(Int) -> Bool,
  edit batch: List<Entry<T>>,
) {
  require batch.is_empty()

  claim batch.size <= most and @is_part_of(old self)
  claim every entry in batch { is_due(entry.priority) and (old self).holds(entry.value) }

  var waiting = [u8(0); block_size]
  loop {
    decreases most - batch.size
    invariant batch.size <= most and @is_part_of(old self)
    invariant every entry in batch { is_due(entry.priority) and (old self).holds(entry.value) }

    run = @next_run(most - batch.size, is_due)
    if run == 0 { return }

    // Canceled keys come in no pattern, so they're sifted out first, without a branch.
    var found = 0
    for at in 0..run {
      invariant found <= at and every i in 0..found { waiting[i] < run }

      waiting[found] = u8(at)
      found += Int(@values.has(@keys.ready_key(at).ticket))
    }

    if found == 0 { panic("the first key has no value") }
    batch.reserve(found)
    spec before = batch.size
    for done, at in waiting[..found] {
      invariant batch.size == before + done and @is_part_of(old self)
      invariant every entry in batch { is_due(entry.priority) and (old self).holds(entry.value) }

      key = @keys.ready_key(at)
      value = @values.remove(key.ticket) else panic("a waiting entry has no value")
      batch.push(Entry { priority: key.priority, value })
    }

    @remove_keys(run)
    @drop_canceled()
  }
}

// Returns how many of the first keys are due and can be taken together, up to `most`.
inline fn Contents.next_run(self, most: Size, is_due: fn(Int) -> Bool) -> Size {
  claim result <= most and every at in 0..result { is_due(@keys.ready_key(at).priority) }

  limit = min(@keys.ready_count(), most)
  var run = 0
  while run < limit and is_due(@keys.ready_key(run).priority) { run += 1 }

  // A rebuild has to come after the very entry that calls for it, or `canceled_count` would depend
  // on how entries were taken.
  if @has_too_many_canceled(after_taking: run) { min(run, 1) } else { run }
}

// Values are scattered through the table, so each is fetched some time before its turn.
inline fn Contents.remove_keys(edit self, count: Size) {
  claim @keys.size == old @keys.size - count

  @keys.remove_ready(count, ticket => @values.prefetch(ticket))
}

// This follows a pop as well as a cancel, since taking a waiting entry also raises the share of the
// canceled ones.
inline fn Contents.drop_canceled(edit self) {
  if @keys.size != @values.size { @drop_first_or_rebuild() }
}

fn Contents.drop_first_or_rebuild(edit self) {
  claim identical(@values, old @values)

  while @keys.first() is some(key) and not @values.has(key.ticket) {
    decreases @keys.size

    @remove_keys(1)
  }

  if @has_too_many_canceled() { @compact() }
}

inline fn Contents.has_too_many_canceled(self, after_taking: Size = 0) -> Bool {
  100 * (@values.size - after_taking) < (100 - @max_canceled_percent) * (@keys.size - after_taking)
}

fn Contents.compact(edit self) {
  claim identical(@values, old @values)

  if @keys.size > @values.size { @keys.retain(key => @values.has(key.ticket)) }
}

spec fn Contents.holds(self, value: T) -> Bool {
  any ticket: Int { identical(@values.get(ticket), some(value)) }
}

// Whether every entry that's waiting was also waiting before, and those that were gone still are.
spec fn Contents.is_part_of(self, before: Contents<T>) -> Bool {
  every ticket: Int {
    (not @values.has(ticket) or identical(@values.get(ticket), before.values.get(ticket)))
      and (not before.values.is_spent(ticket) or @values.is_spent(ticket))
  }
}

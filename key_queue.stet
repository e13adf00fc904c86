// A priority queue of single keys, on top of a heap that only deals in whole blocks.
//
// Keys arrive in `buffer`, which joins the heap when it's full, and leave from `front`, which is
// refilled from the heap when it's empty. A key may be there more than once.

part proofs/key_queue

import ./block { Block, Key, Position, Priority, are_in_order }
import ./key_heap { KeyHeap }
import ./network { block_size }

// These fill up a block that's being sorted. No key comes before the one, or after the other.
const earliest_filler = Key { priority: Int.min_value(), ticket: Int.min_value() }
const latest_filler = Key { priority: Int.max_value(), ticket: Int.max_value() }

type Start = Int where 0 <= it <= block_size

pub type KeyQueue {
  // From `start` to its end, the first keys of the whole queue, in order. There's at least one
  // unless the queue is empty.
  front: Block = Block.new(),
  start: Start = block_size,
  heap: KeyHeap = KeyHeap.new(),
  // Its first `buffered` keys are stray ones, in no order.
  buffer: Block = Block.new(),
  buffered: Position = 0,
  pub readonly size: Size = 0,
}

pub fn KeyQueue.new() -> KeyQueue {
  claim result.is_valid() and result.keys().is_empty()

  KeyQueue {}
}

pub inline fn KeyQueue.first(self) -> Key? {
  claim result == @ready().first()

  if @start < block_size { @front.key(@start) } else { none }
}

internal inline fn KeyQueue.push(edit self, key: Key) {
  proved require @is_valid()
  claim @is_valid() and is_permutation(@keys(), (old self).keys() + [key])

  if @is_all_in_front() or key.is_before(@front.last()) {
    @add_to_front(key)
  } else {
    @add_to_buffer(key)
  }

  @size += 1
}

// Adds a key for each item. Their tickets count up from `first_ticket`, which is higher than any so
// far.
internal simd fn KeyQueue.push_all<Item>(
  edit self,
  items: [Item],
  first_ticket: Int,
  priority_of: fn(Item) -> Int,
) {
  spec added = numbered(items.map(priority_of), first_ticket)
  proved require @is_valid() and first_ticket + items.size - 1 <= Int.max_value()
  proved require every key in @keys() { key.ticket < first_ticket }
  claim @is_valid() and is_permutation(@keys(), (old self).keys() + added)

  var done = 0
  while done < items.size {
    decreases items.size - done
    invariant 0 <= done <= items.size
      and @is_valid()
      and is_permutation(@keys(), (old self).keys() + added[..done])

    run = min(items.size - done, block_size - @buffered)
    prove numbered(items[done..done + run].map(priority_of), first_ticket + done)
      == added[done..done + run]
    @push_run(items[done..done + run], first_ticket + done, priority_of)
    prove added[..done + run] == added[..done] + added[done..done + run]
    done += run
  }
}

// Does that for as many items as the buffer has room for.
inline fn KeyQueue.push_run<Item>(
  edit self,
  items: [Item],
  first_ticket: Int,
  priority_of: fn(Item) -> Int,
) {
  spec added = numbered(items.map(priority_of), first_ticket)
  proved require @is_valid()
    and first_ticket + items.size - 1 <= Int.max_value()
    and items.size <= block_size - @buffered
  proved require every key in @keys() { key.ticket < first_ticket }
  claim @is_valid() and is_permutation(@keys(), (old self).keys() + added)

  // The keys are copied to the buffer first, and only count as there if they all belong there.
  end = @buffered + items.size
  edit priorities = @buffer.priorities[@buffered..end]
  for k, edit priority in priorities { priority = priority_of(items[k]) }
  var least = Int.max_value()
  for priority in priorities { least = min(least, priority) }
  prove every k in 0..items.size {
    @buffer.priorities[@buffered + k] == added[k].priority and least <= added[k].priority
  }

  prove @strays() == (old self).strays()
  prove @keys() == (old self).keys() and @is_valid()
  if @is_all_in_front() or least < @front.last().priority {
    for at, item in items {
      invariant @is_valid() and is_permutation(@keys(), (old self).keys() + added[..at])

      @push(Key { priority: priority_of(item), ticket: first_ticket + at })
      prove added[..at + 1] == added[..at] + [added[at]]
    }

    prove added[..items.size] == added
  } else {
    for k, edit ticket in @buffer.tickets[@buffered..end] { ticket = first_ticket + k }
    prove @buffer.keys()[..end] == (old self).strays() + added
    prove (old self).keys()[block_size - 1 - @start] == @front.last()
    @size += items.size
    spec (ready, held) = (@ready(), @heap.keys())
    prove (old self).keys() + added == ready + (held + @buffer.keys()[..end])
    @fill_buffer_to(end)
    prove @keys() == ready + @later()
  }
}

// Returns how many of the first keys are in order and ready to leave, which is 0 only if the queue
// is empty.
pub inline fn KeyQueue.ready_count(self) -> Size {
  claim result == @ready().size

  block_size - @start
}

pub inline fn KeyQueue.ready_key(self, at: Size) -> Key {
  claim at < @ready().size and result == @ready()[at]

  @front.key(@start + at)
}

// Removes the first `count` keys. `prefetch` is given the tickets that will leave soon.
internal inline fn KeyQueue.remove_ready(edit self, count: Size, prefetch: fn(Int)) {
  require count <= @ready_count()
  proved require @is_valid()

  claim @size == old @size - count
  claim @is_valid() and is_permutation((old self).keys(), (old self).ready()[..count] + @keys())

  @start += count
  @size -= count
  prove (old self).keys() == (old self).ready()[..count] + @keys()
  if @start == block_size and @size > 0 { @refill_front(prefetch) }
}

pub fn KeyQueue.is_mostly_unused(self) -> Bool { @heap.is_mostly_unused() }

// Lists the keys that pass a test, in no particular order. `prefetch` is given most of the tickets
// a little before their keys are tested.
internal fn KeyQueue.filter(self, keep: fn(Key) -> Bool, prefetch: fn(Int)) -> List<Key> {
  proved require @is_valid()
  claim result == @keys().filter(keep)

  var kept = List<Key>(), block = Block.new()
  list_some(@front, @start, block_size, keep, edit kept)
  ids = @heap.block_ids()
  for done, id in ids {
    invariant kept == (@ready() + ids[..done].flat_map(other => @heap.keys_at(other))).filter(keep)

    proof key_heap.next_block(@heap, ids, done)
    @heap.read_block(id, edit block)
    for ticket in block.tickets { prefetch(ticket) }
    list_some(block, 0, block_size, keep, edit kept)
  }

  list_some(@buffer, 0, @buffered, keep, edit kept)
  kept
}

// Adds to a list those of a block's keys in `from..to` that pass a test.
fn list_some(block: Block, from: Size, to: Size, keep: fn(Key) -> Bool, edit kept: List<Key>) {
  proved require from <= to <= block_size
  claim kept == old kept + block.keys()[from..to].filter(keep)

  for at in from..to {
    invariant kept == old kept + block.keys()[from..at].filter(keep)

    prove block.keys()[from..at + 1] == block.keys()[from..at] + [block.key(at)]
    if keep(block.key(at)) { kept.push(block.key(at)) }
  }
}

// Rebuilds the queue with just the keys that pass a test, and frees the room that the others took.
//
// This and `push_some` are near copies of `filter` and `list_some`. Calling those would take the
// time and memory of a list, as `Contents.compact` explains. And they can't share a walk that takes
// a closure, since each loop's invariant has to say what has been kept so far.
internal fn KeyQueue.retain(edit self, keep: fn(Key) -> Bool) {
  proved require @is_valid()
  claim @is_valid() and is_permutation(@keys(), (old self).keys().filter(keep))

  var kept = KeyQueue.new(), block = Block.new()
  kept.push_some(@front, @start, block_size, keep, proof_only([]))
  ids = @heap.block_ids()
  for done, id in ids {
    spec seen = @ready() + ids[..done].flat_map(other => @heap.keys_at(other))

    invariant kept.is_valid() and is_permutation(kept.keys(), seen.filter(keep))

    @heap.read_block(id, edit block)
    kept.push_some(block, 0, block_size, keep, proof_only(seen))
  }

  kept.push_some(@buffer, 0, @buffered, keep, proof_only(@ready() + @heap.keys()))
  self = kept
}

// Adds those of a block's keys in `from..to` that pass a test, as those in `seen` were added.
fn KeyQueue.push_some(
  edit self,
  block: Block,
  from: Size,
  to: Size,
  keep: fn(Key) -> Bool,
  seen: ProofOnly<List<Key>>,
) {
  proved require from <= to <= block_size
  proved require @is_valid() and is_permutation(@keys(), seen.filter(keep))
  claim @is_valid() and is_permutation(@keys(), (seen + block.keys()[from..to]).filter(keep))

  for at in from..to {
    spec done = seen + block.keys()[from..at]

    invariant @is_valid() and is_permutation(@keys(), done.filter(keep))

    key = block.key(at)
    prove seen + block.keys()[from..at + 1] == done + [key]
    if keep(key) { @push(key) }
  }
}

inline fn KeyQueue.is_all_in_front(self) -> Bool { @size == @ready_count() }

fn KeyQueue.add_to_front(edit self, key: Key) {
  proved require @is_ordered()
  proved require @later().is_empty() or key.rank() <= @front.last().rank()
  claim @is_ordered() and is_permutation(@keys(), (old self).keys() + [key]) and @size == old @size

  if @start == 0 {
    @spill_front()
    if @front.last().is_before(key) { return @add_to_buffer(key) }
  }

  @insert_in_front(key)
}

inline fn KeyQueue.insert_in_front(edit self, key: Key) {
  proved require @is_ordered() and @start > 0
  proved require @later().is_empty() or key.rank() <= @front.last().rank()
  claim @is_ordered() and is_permutation(@keys(), (old self).keys() + [key]) and @size == old @size

  spec before = @front.keys()
  @start -= 1
  var at = @start
  while at < block_size - 1 and @front.key(at + 1).is_before(key) {
    decreases block_size - at

    invariant every i in at + 1..block_size { @front.keys()[i] == before[i] }

    @front.set(at, @front.key(at + 1))
    at += 1
  }

  @front.set(at, key)
  prove @ready() == before[@start + 1..at + 1] + [key] + before[at + 1..]
  prove (old self).ready() == before[@start + 1..at + 1] + before[at + 1..]
  proof inserting_keeps_order(before[@start + 1..at + 1], key, before[at + 1..])
}

// Makes room in a full front, by moving its later half to the buffer.
fn KeyQueue.spill_front(edit self) {
  proved require @is_ordered() and @start == 0
  claim @is_ordered()
    and is_permutation(@keys(), (old self).keys())
    and @size == old @size
    and 0 < @start < block_size

  half = block_size / 2
  spec before = @front.keys()
  for at in half..block_size {
    invariant @heap.is_valid() and @front == old @front and @size == old @size
    invariant is_permutation(@later(), (old self).later() + before[half..at])

    @add_to_buffer(@front.key(at))
    prove before[half..at + 1] == before[half..at] + [before[at]]
  }

  for at in 0..half {
    invariant every i in 0..half { @front.keys()[i] == before[i] }
    invariant every i in 0..at { @front.keys()[half + i] == before[i] }

    @front.set(half + at, @front.key(at))
  }

  @start = half
  prove @ready() == before[..half] and (old self).ready() == before[..half] + before[half..]
  prove @front.last() == before[half - 1]
    and before[half - 1].rank() <= before[block_size - 1].rank()
  prove every key in before[half..] { @front.last().rank() <= key.rank() }
}

inline fn KeyQueue.add_to_buffer(edit self, key: Key) {
  proved require @heap.is_valid()
  claim @heap.is_valid() and is_permutation(@later(), (old self).later() + [key])
  claim @front == old @front and @start == old @start and @size == old @size

  @buffer.set(@buffered, key)
  prove @heap.keys() + @buffer.keys()[..@buffered + 1] == (old self).later() + [key]
  @fill_buffer_to(@buffered + 1)
}

// Counts the buffer's first `end` keys as there, and moves them to the heap if that's all of them.
inline fn KeyQueue.fill_buffer_to(edit self, end: Size) {
  proved require end <= block_size and @heap.is_valid()
  claim @heap.is_valid()
    and is_permutation(@later(), (old @heap).keys() + (old @buffer).keys()[..end])
  claim @front == old @front and @start == old @start and @size == old @size

  if end < block_size {
    @buffered = end
  } else {
    @heap.push(@buffer)
    @buffered = 0
  }
}

// The next keys to leave are the lower half of the heap's first block and the buffer.
simd fn KeyQueue.refill_front(edit self, prefetch: fn(Int)) {
  proved require @heap.is_valid() and @start == block_size
  claim @is_ordered() and is_permutation(@keys(), (old self).keys()) and @size == old @size

  if not @heap.pop(edit @front, prefetch) { return @move_buffer_to_front() }
  @start = 0

  // In a large queue, the whole buffer nearly always comes later.
  last = @front.last()
  var earlier = 0
  for at in 0..block_size {
    invariant 0 <= earlier <= at
    invariant if earlier == 0 {
      every i in 0..min(at, @buffered) { last.rank() <= @buffer.key(i).rank() }
    }

    earlier += Int((at < @buffered) & @buffer.key(at).is_before(last))
  }

  prove @ready() == @front.keys()
  if earlier > 0 { @merge_buffer_with_front() }
}

inline fn KeyQueue.merge_buffer_with_front(edit self) {
  proved require @heap.is_valid() and @start == 0 and are_in_order(@front.keys())
  proved require every key in @heap.keys() { @front.last().rank() <= key.rank() }
  claim @is_ordered() and is_permutation(@keys(), (old self).keys()) and @size == old @size

  spec keys = @front.keys() + @strays()
  spec fillers = padding(latest_filler, block_size - @buffered)
  @sort_buffer(latest_filler)
  prove is_permutation(@front.keys() + @buffer.keys(), keys + fillers)
  @front.split_with(edit @buffer)
  proof padding_stays_last(@front.keys(), @buffer.keys(), keys, @buffered)
  prove @ready() == @front.keys()
  prove every key in @strays() { @front.last().rank() <= key.rank() }
}

fn KeyQueue.move_buffer_to_front(edit self) {
  proved require @heap.is_valid() and @heap.keys().is_empty() and @start == block_size
  claim @is_ordered() and is_permutation(@keys(), (old self).keys()) and @size == old @size

  @sort_buffer(earliest_filler)
  proof padding_stays_first(@buffer.keys(), (old self).strays())
  @front = @buffer
  @start = block_size - @buffered
  @buffered = 0
}

fn KeyQueue.sort_buffer(edit self, filler: Key) {
  claim identical(self, KeyQueue { ..old self, buffer: @buffer }) and are_in_order(@buffer.keys())
  claim is_permutation(
    @buffer.keys(),
    (old self).strays() + padding(filler, block_size - @buffered),
  )

  for at in @buffered..block_size {
    invariant every i in 0..at {
      @buffer.keys()[i] == if i < @buffered { (old @buffer).keys()[i] } else { filler }
    }

    @buffer.set(at, filler)
  }

  prove @buffer.keys() == (old self).strays() + padding(filler, block_size - @buffered)
  @buffer.sort()
}

// The first keys, in order.
pub spec fn KeyQueue.ready(self) -> [Key] { @front.keys()[@start..] }

// All the keys, starting with those.
pub spec fn KeyQueue.keys(self) -> [Key] { @ready() + @later() }

pub spec fn KeyQueue.is_valid(self) -> Bool { @is_ordered() and @size == @keys().size }

// The keys that some priorities get, if their tickets count up from one.
pub spec fn numbered(priorities: [Priority], first_ticket: Int) -> [Key] {
  opaque

  require Int.min_value() <= first_ticket and first_ticket + priorities.size - 1 <= Int.max_value()
  claim result.size == priorities.size
  claim every at in 0..result.size {
    result[at].priority == priorities[at] and result[at].ticket == first_ticket + at
  }

  priority = priorities.last() else return []
  before = priorities[..priorities.size - 1]
  numbered(before, first_ticket) + [Key { priority, ticket: first_ticket + before.size }]
}

// A priority queue of single keys, on top of a heap that only deals in whole blocks.
//
// Keys arrive in `buffer`, which joins the heap when it's full, and leave from `front`, which is
// refilled from the heap when it's empty.
import ./block { Block, Key, Position }
import ./key_heap { KeyHeap }
import ./network { block_size }

// These fill up a block that's being sorted. No real key has their tickets.
const earliest_filler = Key { priority: Int.min_value(), ticket: -1 }
const latest_filler = Key { priority: Int.max_value(), ticket: Int.max_value() }

type Start = Int where 0 <= it <= block_size

pub type KeyQueue {
  // From `start` to its end, the first keys of the whole queue, in order. There's at least one
  // unless the queue is empty.
  front: Block = Block.new(),
  start: Start = block_size,
  heap: KeyHeap = KeyHeap.new(),
  // Its first `buffered` keys are stray ones, in no order.
  buffer: Block = Block.new(),
  buffered: Position = 0,
  pub readonly size: Size = 0,
}

pub fn KeyQueue.new() -> KeyQueue { KeyQueue {} }

pub inline fn KeyQueue.first(self) -> Key? {
  if @start < block_size { @front.key(@start) } else { none }
}

pub inline fn KeyQueue.push(edit self, key: Key) {
  if @is_all_in_front() or key.is_before(@front.last()) {
    @add_to_front(key)
  } else {
    @add_to_buffer(key)
  }

  @size += 1
}

// Adds `count` keys whose tickets count up from `first_ticket`, which is higher than any so far.
pub simd fn KeyQueue.push_all(
  edit self,
  count: Size,
  first_ticket: Int,
  priority_at: fn(Size) -> Int,
) {
  var done = 0
  while done < count {
    decreases count - done

    // The keys are copied to the buffer first, and only count as there if they all belong there.
    run = min(count - done, block_size - @buffered)
    edit priorities = @buffer.priorities[@buffered..@buffered + run]
    for k, edit priority in priorities { priority = priority_at(done + k) }
    var least = Int.max_value()
    for priority in priorities { least = min(least, priority) }
    if @is_all_in_front() or least < @front.last().priority {
      for at in done..done + run {
        @push(Key { priority: priority_at(at), ticket: first_ticket + at })
      }
    } else {
      first = first_ticket + done
      for k, edit ticket in @buffer.tickets[@buffered..@buffered + run] { ticket = first + k }
      @size += run
      if @buffered + run < block_size { @buffered += run } else { @flush_buffer() }
    }

    done += run
  }
}

// Returns how many of the first keys are in order and ready to leave, which is 0 only if the queue
// is empty.
pub inline fn KeyQueue.ready_count(self) -> Size { block_size - @start }

pub inline fn KeyQueue.ready_key(self, at: Size) -> Key { @front.key(@start + at) }

// Removes the first `count` keys. `prefetch` is given the tickets that will leave soon.
pub inline fn KeyQueue.remove_ready(edit self, count: Size, prefetch: fn(Int)) {
  require count <= @ready_count()

  claim @size == old @size - count

  @start += count
  @size -= count
  if @start == block_size and @size > 0 { @refill_front(prefetch) }
}

// Rebuilds the queue with just the keys that pass a test, and frees the room that the others took.
pub fn KeyQueue.retain(edit self, keep: fn(Key) -> Bool) {
  var kept = KeyQueue.new(), block = Block.new()
  kept.push_some(@front, @start, block_size, keep)
  for id in @heap.block_ids() {
    @heap.read_block(id, edit block)
    kept.push_some(block, 0, block_size, keep)
  }

  kept.push_some(@buffer, 0, @buffered, keep)
  self = kept
}

// Adds those of a block's keys in `from..to` that pass a test.
fn KeyQueue.push_some(edit self, block: Block, from: Size, to: Size, keep: fn(Key) -> Bool) {
  for at in from..to {
    if keep(block.key(at)) { @push(block.key(at)) }
  }
}

inline fn KeyQueue.is_all_in_front(self) -> Bool { @size == @ready_count() }

fn KeyQueue.add_to_front(edit self, key: Key) {
  if @start == 0 {
    @spill_front()
    if @front.last().is_before(key) { return @add_to_buffer(key) }
  }

  @start -= 1
  var at = @start
  while at < block_size - 1 and @front.key(at + 1).is_before(key) {
    decreases block_size - at

    @front.set(at, @front.key(at + 1))
    at += 1
  }

  @front.set(at, key)
}

// Makes room in a full front, by moving its later half to the buffer.
fn KeyQueue.spill_front(edit self) {
  half = block_size / 2
  for at in half..block_size { @add_to_buffer(@front.key(at)) }
  for at in 0..half { @front.set(half + at, @front.key(at)) }
  @start = half
}

inline fn KeyQueue.add_to_buffer(edit self, key: Key) {
  @buffer.set(@buffered, key)
  if @buffered < block_size - 1 { @buffered += 1 } else { @flush_buffer() }
}

fn KeyQueue.flush_buffer(edit self) {
  @heap.push(@buffer)
  @buffered = 0
}

// The next keys to leave are the lower half of the heap's first block and the buffer.
simd fn KeyQueue.refill_front(edit self, prefetch: fn(Int)) {
  if not @heap.pop(edit @front, prefetch) { return @move_buffer_to_front() }
  @start = 0

  // In a large queue, the whole buffer nearly always comes later.
  last = @front.last()
  var earlier = 0
  for at in 0..block_size {
    earlier += Int((at < @buffered) & @buffer.key(at).is_before(last))
  }

  if earlier == 0 { return }
  @sort_buffer(latest_filler)
  @front.split_with(edit @buffer)
}

fn KeyQueue.move_buffer_to_front(edit self) {
  @sort_buffer(earliest_filler)
  @front = @buffer
  @start = block_size - @buffered
  @buffered = 0
}

fn KeyQueue.sort_buffer(edit self, filler: Key) {
  for at in @buffered..block_size { @buffer.set(at, filler) }
  @buffer.sort()
}

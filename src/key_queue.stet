// A priority queue of single keys, on top of a heap that only deals in whole blocks.
//
// Keys arrive in `buffer`, which joins the heap when it's full, and leave from `front`, which is
// refilled from the heap when it's empty.
import ./block { Block, Key, Position }
import ./key_heap { KeyHeap }
import ./network { block_size }

pub type KeyQueue {
  // The first keys of the whole queue, in reverse order, so that the next to leave is at the end.
  // It's only empty if the queue is.
  front: List<Key>,
  heap: KeyHeap,
  // Its first `buffered` keys are stray ones, in no order.
  buffer: Block,
  buffered: Position,
  pub readonly size: Size,
}

pub fn KeyQueue.new() -> KeyQueue {
  KeyQueue { front: [], heap: KeyHeap.new(), buffer: Block.new(), buffered: 0, size: 0 }
}

pub fn KeyQueue.first(self) -> Key? { try @front.last() }

pub inline fn KeyQueue.push(edit self, key: Key) {
  is_all_in_front = @size == @front.size
  @size += 1
  if is_all_in_front or key.is_before(@front[0]) { @add_to_front(key) } else { @add_to_buffer(key) }
}

// Removes the first key, if there is one. `prefetch` is given the tickets that will leave soon.
pub fn KeyQueue.remove_first(edit self, prefetch: fn(Int)) {
  tested claim if (old self).first() is not none { @size == old @size - 1 }

  if @front.pop() is none { return }
  @size -= 1
  if @front.is_empty() { @refill_front(prefetch) }
}

// Rebuilds the queue with just the keys that pass a test, and frees the room that the others took.
pub fn KeyQueue.retain(edit self, keep: fn(Key) -> Bool) {
  var kept = KeyQueue.new()
  for key in reverse @front {
    if keep(key) { kept.push(key) }
  }

  @heap.each_block(block => kept.push_some(block, block_size, keep))
  kept.push_some(@buffer, @buffered, keep)
  self = kept
}

// Adds those of a block's first `count` keys that pass a test.
fn KeyQueue.push_some(edit self, block: Block, count: Size, keep: fn(Key) -> Bool) {
  for at in 0..count {
    if keep(block.key(at)) { @push(block.key(at)) }
  }
}

fn KeyQueue.add_to_front(edit self, key: Key) {
  var at = @front.size
  @front.push(key)
  while at > 0 and @front[at - 1].is_before(key) {
    decreases at

    @front[at] = @front[at - 1]
    at -= 1
  }

  @front[at] = key
  if @front.size == 2 * block_size { @spill_front() }
}

// Moves the later half of the front to the heap, so that inserting into it stays cheap.
fn KeyQueue.spill_front(edit self) {
  var block = Block.new()
  for at in 0..block_size { block.set(at, @front[block_size - 1 - at]) }
  @front.remove_range(0, block_size)
  @heap.push(block)
}

inline fn KeyQueue.add_to_buffer(edit self, key: Key) {
  @buffer.set(@buffered, key)
  if @buffered < block_size - 1 { @buffered += 1 } else { @flush_buffer() }
}

fn KeyQueue.flush_buffer(edit self) {
  @heap.push(@buffer)
  @buffered = 0
}

// The next keys to leave are the heap's first block, and any in the buffer that come before its
// end.
fn KeyQueue.refill_front(edit self, prefetch: fn(Int)) {
  var root = Block.new()
  if @heap.pop(edit root) {
    for at in reverse 0..block_size { @front.push(root.key(at)) }
    for ticket in root.tickets { prefetch(ticket) }
  }

  // The buffer has less than a block, so this can't make the front spill.
  end = @front.first()
  for at in reverse 0..@buffered {
    key = @buffer.key(at)
    if end is some(last) and last.is_before(key) { continue }
    @buffered -= 1
    @buffer.set(at, @buffer.key(@buffered))
    @add_to_front(key)
  }
}

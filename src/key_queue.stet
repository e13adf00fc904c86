// A priority queue of single keys, on top of a heap that only deals in whole blocks.
//
// Keys arrive in `buffer`, which joins the heap when it's full, and leave from `front`, which is
// refilled from the heap when it's empty.
import ./block { Block, Key, Position, block_size, split }
import ./heap { BlockHeap }

// Fills the unused part of the buffer. No entry has this ticket, so it sorts after every real key.
const padding = Key { priority: Int.max_value(), ticket: Int.max_value() }

pub type KeyQueue {
  // The first keys of the whole queue, in reverse order, so that the next to leave is at the end.
  // It's only empty if the queue is.
  front: List<Key>,
  heap: BlockHeap,
  // Stray keys in no order, followed by padding.
  buffer: Block,
  buffered: Position,
  pub readonly size: Size,
}

pub fn KeyQueue.new() -> KeyQueue {
  KeyQueue { front: [], heap: BlockHeap.new(), buffer: Block.filled(padding), buffered: 0, size: 0 }
}

pub fn KeyQueue.first(self) -> Key? { try @front.last() }

pub fn KeyQueue.push(edit self, key: Key) {
  is_all_in_front = @size == @front.size
  @size += 1
  if is_all_in_front or key.is_before(@front[0]) { @add_to_front(key) } else { @add_to_buffer(key) }
}

// Removes the first key, if there is one.
pub fn KeyQueue.remove_first(edit self) {
  if @front.pop() is none { return }
  @size -= 1
  if @front.is_empty() { @refill_front() }
}

// Rebuilds the queue with just the keys that pass a test, and frees the room that the others took.
pub fn KeyQueue.retain(edit self, keep: fn(Key) -> Bool) {
  // Going from the root down visits the keys roughly in order, so few new blocks have far to rise.
  var kept = KeyQueue.new()
  for key in reverse @front {
    if keep(key) { kept.push(key) }
  }

  for block in @heap.blocks() { kept.push_some(block, block_size, keep) }
  kept.push_some(@buffer, @buffered, keep)
  self = kept
}

// Adds those of a block's first `count` keys that pass a test.
fn KeyQueue.push_some(edit self, block: Block, count: Size, keep: fn(Key) -> Bool) {
  for at in 0..count {
    if keep(block.key(at)) { @push(block.key(at)) }
  }
}

fn KeyQueue.add_to_front(edit self, key: Key) {
  var at = @front.size
  @front.push(key)
  while at > 0 and @front[at - 1].is_before(key) {
    decreases at

    @front[at] = @front[at - 1]
    at -= 1
  }

  @front[at] = key
  if @front.size == 2 * block_size { @spill_front() }
}

// Moves the later half of the front to the heap, so that inserting into it stays cheap.
fn KeyQueue.spill_front(edit self) {
  var block = Block.filled(padding)
  for at in 0..block_size { block.set(at, @front[block_size - 1 - at]) }
  @front.remove_range(0, block_size)
  @heap.push(block)
}

fn KeyQueue.add_to_buffer(edit self, key: Key) {
  @buffer.set(@buffered, key)
  if @buffered < block_size - 1 {
    @buffered += 1
    return
  }

  @buffer.sort()
  @heap.push(@buffer)
  @clear_buffer()
}

fn KeyQueue.clear_buffer(edit self) {
  @buffer = Block.filled(padding)
  @buffered = 0
}

// The next keys to leave are among those in the heap's root and the buffer.
fn KeyQueue.refill_front(edit self) {
  if @heap.pop() is some(root) {
    var next = copy root
    if @buffered > 0 {
      // The padding ends up in the upper half, so the buffer keeps its size.
      @buffer.sort()
      split(edit next, edit @buffer)
    }

    for at in reverse 0..block_size { @front.push(next.key(at)) }
  } else if @buffered > 0 {
    @buffer.sort()
    for at in reverse 0..@buffered { @front.push(@buffer.key(at)) }
    @clear_buffer()
  }
}

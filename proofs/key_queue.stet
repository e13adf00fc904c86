// Why the front always has the first keys, and why the buffer's padding never takes a key's place.

part of key_queue

spec fn KeyQueue.strays(self) -> [Key] { @buffer.keys()[..@buffered] }

// The keys that aren't in the front.
spec fn KeyQueue.later(self) -> [Key] { @heap.keys() + @strays() }

spec fn KeyQueue.is_ordered(self) -> Bool {
  @heap.is_valid()
    and are_in_order(@ready())
    and (@start < block_size or @later().is_empty())
    and every key in @later() { @front.last().rank() <= key.rank() }
}

// What a valid queue's callers need to know.
pub proof fn ready_keys_are_first(queue: KeyQueue) {
  require queue.is_valid()

  (ready, keys) = (queue.ready(), queue.keys())
  claim queue.size == keys.size and ready.is_empty() == keys.is_empty()
  claim ready.size <= keys.size and ready == keys[..ready.size]
  claim every b in 0..keys.size {
    every a in 0..min(b, ready.size) { keys[a].rank() <= keys[b].rank() }
  }
}

proof fn inserting_keeps_order(before: [Key], key: Key, after: [Key]) {
  require are_in_order(before + after), every other in before { other.rank() <= key.rank() }
  require after.is_empty() or key.rank() <= after[0].rank()
  claim are_in_order(before + [key] + after)
}

spec fn padding(filler: Key, count: Int) -> [Key] {
  opaque

  require count >= 0
  decreases count
  claim result.size == count and every key in result { key == filler }
  claim result.count_of(filler) == count

  if count == 0 { [] } else { padding(filler, count - 1) + [filler] }
}

proof fn padding_stays_first(sorted: [Key], keys: [Key]) {
  count = sorted.size - keys.size

  require count >= 0,
    are_in_order(sorted),
    is_permutation(sorted, keys + padding(earliest_filler, count))

  claim is_permutation(sorted[count..], keys)

  prove every at in 0..count { sorted[at] == earliest_filler } by {
    prove sorted == sorted[..at] + sorted[at..]
  }

  prove sorted == padding(earliest_filler, count) + sorted[count..]
}

proof fn padding_stays_last(low: [Key], high: [Key], keys: [Key], buffered: Int) {
  count = block_size - buffered

  require low.size == block_size, high.size == block_size, 0 <= buffered <= block_size
  require are_in_order(high), low[block_size - 1].rank() <= high[0].rank(), are_in_order(low)
  require is_permutation(low + high, keys + padding(latest_filler, count))

  claim is_permutation(low + high[..buffered], keys)

  prove every at in buffered..block_size { high[at] == latest_filler } by {
    prove high == high[..at + 1] + high[at + 1..]
    if high[at] != latest_filler {
      prove not high[..at + 1].has(latest_filler) and not low.has(latest_filler)
    }
  }

  prove high == high[..buffered] + padding(latest_filler, count)
}

// Once keys are added, the first is either one of those or the one that was first before.
pub proof fn first_is_old_or_added(before: KeyQueue, after: KeyQueue, added: [Key]) {
  require before.is_valid(), after.is_valid(), is_permutation(after.keys(), before.keys() + added)
  require after.ready().size > 0
  claim added.has(after.ready()[0]) or before.ready().first() == after.ready()[0]

  ready_keys_are_first(before)
}

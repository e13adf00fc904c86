// Why what's proved of the ranks in either heap is true of the keys that they stand for.

part of key_heap

spec fn KeyHeap.ranks(self) -> [Rank] {
  if @packing is none { @wide.ranks() } else { @packed.ranks() }
}

spec fn KeyHeap.ranks_at(self, id: NodeId) -> [Rank] {
  if @packing is none {
    if 0 <= id < @wide.blocks.size { ranks_of(@wide.blocks[id]) } else { [] }
  } else {
    if 0 <= id < @packed.blocks.size { ranks_of(@packed.blocks[id]) } else { [] }
  }
}

spec fn key_for(packing: Packing?, rank: Rank) -> Key {
  if packing is some(chosen) { chosen.key_of(rank) } else { key_of_rank(rank) }
}

spec fn decoded(packing: Packing?, ranks: [Rank]) -> [Key] {
  ranks.map(rank => key_for(packing, rank))
}

// Whether each rank stands for a key.
spec fn are_codes(packing: Packing?, ranks: [Rank]) -> Bool {
  packing is none or every rank in ranks { is_word(rank) }
}

spec fn can_hold(packing: Packing?, keys: [Key]) -> Bool {
  if packing is some(chosen) {
    every key in keys { chosen.has(key) }
  } else {
    true
  }
}

proof fn ranks_keep_order(packing: Packing?, a: Rank, b: Rank) {
  require packing is none or (is_word(a) and is_word(b)), a <= b
  claim key_for(packing, a).rank() <= key_for(packing, b).rank()

  if packing is some(chosen) { words_keep_order(chosen, b, a) }
}

proof fn taking_ranks(packing: Packing?, whole: [Rank], left: [Rank], taken: [Rank]) {
  require are_codes(packing, whole), is_permutation(whole, left + taken), taken.size == block_size
  require every b in 0..block_size {
    every a in 0..b { taken[a] <= taken[b] }
  }

  require every rank in left { taken[block_size - 1] <= rank }
  claim is_permutation(decoded(packing, whole), decoded(packing, left) + decoded(packing, taken))
  claim are_codes(packing, left) and are_in_order(decoded(packing, taken))
  claim every key in decoded(packing, left) {
    decoded(packing, taken)[block_size - 1].rank() <= key.rank()
  }

  prove every b in 0..block_size {
    every a in 0..b {
      key_for(packing, taken[a]).rank() <= key_for(packing, taken[b]).rank()
    }
  } by {
    ranks_keep_order(packing, taken[a], taken[b])
  }

  prove every rank in left {
    key_for(packing, taken[block_size - 1]).rank() <= key_for(packing, rank).rank()
  } by {
    ranks_keep_order(packing, taken[block_size - 1], rank)
  }
}

proof fn decoding_blocks(held: KeyHeap, ids: [NodeId]) {
  decreases ids.size
  claim decoded(held.packing, ids.flat_map(id => held.ranks_at(id)))
    == ids.flat_map(id => held.keys_at(id))

  if ids.size > 0 { decoding_blocks(held, ids[..ids.size - 1]) }
}

// The keys of some blocks are those before one, its own, and those after it.
pub proof fn next_block(held: KeyHeap, ids: [NodeId], at: Int) {
  require 0 <= at < ids.size

  through = ids[..at + 1].flat_map(id => held.keys_at(id))
  claim through == ids[..at].flat_map(id => held.keys_at(id)) + held.keys_at(ids[at])
  claim ids.flat_map(id => held.keys_at(id))
    == through + ids[at + 1..].flat_map(id => held.keys_at(id))
}

proof fn repacking(
  before: BlockHeap<PackedRow>,
  after: BlockHeap<PackedRow>,
  previous: Packing,
  next: Packing,
) {
  require before.is_valid(), after.has_shape_of(before), are_codes(previous, before.ranks())
  require can_hold(next, decoded(previous, before.ranks()))
  require every id in 0..before.blocks.size {
    heap.are_recoded(
      before.blocks[id],
      after.blocks[id],
      word => next.word_of(previous.key_of(word)),
    )
  }

  claim after.is_valid() and are_codes(next, after.ranks())
  claim decoded(next, after.ranks()) == decoded(previous, before.ranks())

  prove every a in before.ranks() {
    every b in before.ranks() {
      (a < b) == (next.word_of(previous.key_of(a)) < next.word_of(previous.key_of(b)))
    }
  } by {
    words_keep_order(previous, a, b)
    words_keep_order(next, next.word_of(previous.key_of(a)), next.word_of(previous.key_of(b)))
  }

  heap.recoding_keeps_order(before, after, word => next.word_of(previous.key_of(word)))
}

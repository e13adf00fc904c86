// The heap, as the rest of the queue sees it: blocks of keys go in, and sorted blocks come out.
//
// It packs its keys into one word each for as long as they fit, and otherwise holds them in full.

part proofs/key_heap

import ./block { Block, Key, WideRow, are_in_order, key_of_rank }
import ./heap { BlockHeap, NodeId }
import ./network { Rank, Rows, block_rows, block_size, lanes, ranks_of }
import ./packing { Extent, PackedRow, Packing, is_word, words_keep_order }

// Only one of the two heaps has keys.
pub type KeyHeap {
  // This is none if the keys are in `wide`, or if there have been none yet.
  packing: Packing? = none,
  packed: BlockHeap<PackedRow> = BlockHeap.new(),
  wide: BlockHeap<WideRow> = BlockHeap.new(),
}

pub fn KeyHeap.new() -> KeyHeap {
  claim result.is_valid() and result.keys().is_empty()

  KeyHeap {}
}

// Adds a block of keys, which can be in any order.
internal fn KeyHeap.push(edit self, block: Block) {
  proved require @is_valid()
  claim @is_valid() and is_permutation(@keys(), (old self).keys() + block.keys())

  if @push_packed(block) { return }
  if @wide.is_empty() { @make_fit(block) }
  @push_either(block)
}

// Moves the heap's first keys to `block`, in order, or returns false if it's empty. `prefetch` is
// given each of their tickets.
internal fn KeyHeap.pop(edit self, edit block: Block, prefetch: fn(Int)) -> Bool {
  proved require @is_valid()
  claim @is_valid()
  claim if result {
    is_permutation((old self).keys(), @keys() + block.keys())
      and are_in_order(block.keys())
      and every key in @keys() { block.last().rank() <= key.rank() }
  } else {
    @keys().is_empty() and identical(self, old self) and block == old block
  }

  if @packed.is_empty() and @wide.is_empty() { return false }
  if @packing is some(packing) {
    taken = @packed.pop(edit block, row => packing.unpack(row), prefetch)
    prove block.keys() == decoded(@packing, ranks_of(taken))
    proof taking_ranks(@packing, (old self).ranks(), @ranks(), ranks_of(taken))
  } else {
    taken = @wide.pop(edit block, row => row, prefetch)
    prove block.keys() == decoded(@packing, ranks_of(taken))
    proof taking_ranks(@packing, (old self).ranks(), @ranks(), ranks_of(taken))
  }

  true
}

pub fn KeyHeap.is_mostly_unused(self) -> Bool {
  @packed.is_mostly_unused() or @wide.is_mostly_unused()
}

// Returns where all the blocks are, in no particular order.
internal fn KeyHeap.block_ids(self) -> List<NodeId> {
  proved require @is_valid()
  claim @keys() == result.flat_map(id => @keys_at(id))

  ids = if @packing is none { @wide.block_ids() } else { @packed.block_ids() }
  proof decoding_blocks(self, ids)
  ids
}

// Copies one of those blocks, whose keys are in no particular order either.
pub simd fn KeyHeap.read_block(self, id: NodeId, edit block: Block) {
  claim block.keys() == @keys_at(id)

  if @packing is some(packing) {
    rows = @packed.blocks[id]
    for i in 0..block_rows {
      invariant every at in 0..i * lanes {
        block.key(at) == packing.key_of(rows[at / lanes].rank(at % lanes))
      }

      block.set_row(i, packing.unpack(rows[i]))
    }
  } else {
    block.set_rows(@wide.blocks[id])
  }
}

fn KeyHeap.push_either(edit self, block: Block) {
  proved require @is_valid() and can_hold(@packing, block.keys())
  claim @is_valid() and is_permutation(@keys(), (old self).keys() + block.keys())
  claim identical(@packing, old @packing)

  if not @push_packed(block) { @push_wide(block) }
}

// Returns false if the keys don't fit.
simd fn KeyHeap.push_packed(edit self, block: Block) -> Bool {
  proved require @is_valid()
  claim result == (@packing is not none and can_hold(@packing, block.keys()))
  claim @is_valid() and identical(@packing, old @packing)
  claim if result {
    is_permutation(@keys(), (old self).keys() + block.keys())
  } else {
    identical(self, old self)
  }

  packing = @packing else return false
  rows = block.rows()
  prove every i in 0..block_rows {
    every k in 0..lanes { rows[i].key(k) == block.keys()[i * lanes + k] }
  }

  prove every at in 0..block_size { block.keys()[at] == rows[at / lanes].key(at % lanes) }
  if not packing.fits(rows) { return false }
  var packed = [PackedRow.new(); block_rows]
  for i in 0..block_rows {
    invariant every j in 0..i {
      every k in 0..lanes { packed[j].rank(k) == packing.word_of(rows[j].key(k)) }
    }

    packed[i] = packing.pack(rows[i])
  }

  prove every at in 0..block_size { ranks_of(packed)[at] == packing.word_of(block.keys()[at]) }
  prove decoded(@packing, ranks_of(packed)) == block.keys()
  @packed.push(packed)
  true
}

simd fn KeyHeap.push_wide(edit self, block: Block) {
  proved require @is_valid() and @packing is none
  claim @is_valid()
    and is_permutation(@keys(), (old self).keys() + block.keys())
    and @packing is none

  rows = block.rows()
  prove decoded(@packing, ranks_of(rows)) == block.keys()
  @wide.push(rows)
}

// Finds a packing for the heap's keys and a new block's, or moves to wide keys if there is none.
fn KeyHeap.make_fit(edit self, block: Block) {
  proved require @is_valid()
  claim @is_valid()
    and is_permutation(@keys(), (old self).keys())
    and can_hold(@packing, block.keys())

  packing = Packing.around(@extent_with(block))

  // Repacking in place passes over the unused blocks too. A heap that has shrunk is made anew, so
  // that it doesn't pay for its old size each time.
  if packing is some(next) and @packing is some(previous) and not @packed.is_mostly_unused() {
    @repack(previous, next)
  } else {
    self = @remade(packing)
  }
}

simd fn KeyHeap.repack(edit self, previous: Packing, next: Packing) {
  proved require @is_valid() and identical(@packing, some(previous)) and can_hold(next, @keys())
  claim @is_valid() and @keys() == (old self).keys() and identical(@packing, some(next))

  @packed.recode(row => next.pack(previous.unpack(row)))
  @packing = next
  proof repacking(old @packed, @packed, previous, next)
}

simd fn KeyHeap.extent_with(self, block: Block) -> Extent {
  proved require @is_valid()
  claim every key in block.keys() { result.has(key) }
  claim every key in @keys() { result.has(key) }

  var extent = Extent.new(), held = Block.new()
  extent.add(block)
  ids = @block_ids()
  for done, id in ids {
    invariant every key in ids[..done].flat_map(other => @keys_at(other)) { extent.has(key) }

    @read_block(id, edit held)
    extent.add(held)
  }

  extent
}

// Returns a heap with the same keys, and another packing.
fn KeyHeap.remade(self, packing: Packing?) -> KeyHeap {
  proved require @is_valid() and can_hold(packing, @keys())
  claim result.is_valid()
    and is_permutation(result.keys(), @keys())
    and identical(result.packing, packing)

  var remade = KeyHeap { packing }, held = Block.new()
  ids = @block_ids()
  for done, id in ids {
    spec moved = ids[..done].flat_map(other => @keys_at(other))

    invariant remade.is_valid()
      and identical(remade.packing, packing)
      and is_permutation(remade.keys(), moved)

    @read_block(id, edit held)
    proof next_block(self, ids, done)
    remade.push_either(held)
  }

  remade
}

// All the keys, in no particular order.
pub spec fn KeyHeap.keys(self) -> [Key] { decoded(@packing, @ranks()) }

// The keys of one block.
pub spec fn KeyHeap.keys_at(self, id: NodeId) -> [Key] { decoded(@packing, @ranks_at(id)) }

pub spec fn KeyHeap.is_valid(self) -> Bool {
  @packed.is_valid()
    and @wide.is_valid()
    and are_codes(@packing, @ranks())
    and if @packing is none { @packed.ranks().is_empty() } else { @wide.ranks().is_empty() }
}

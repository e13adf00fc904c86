// The heap, as the rest of the queue sees it: blocks of keys go in, and sorted blocks come out.
//
// It packs its keys into one word each for as long as they fit, and otherwise holds them in full.
import ./block { Block, WideRow }
import ./heap { BlockHeap, NodeId }
import ./network { block_rows }
import ./packing { Extent, PackedRow, Packing }

// Only one of the two heaps has keys.
pub type KeyHeap {
  // This is none if the keys are in `wide`, or if there have been none yet.
  packing: Packing? = none,
  packed: BlockHeap<PackedRow> = BlockHeap.new(),
  wide: BlockHeap<WideRow> = BlockHeap.new(),
}

pub fn KeyHeap.new() -> KeyHeap { KeyHeap {} }

// Adds a block of keys, which can be in any order.
pub fn KeyHeap.push(edit self, block: Block) {
  if @push_packed(block) { return }
  if @wide.is_empty() { @make_fit(block) }
  @push_either(block)
}

// Moves the heap's first keys to `block`, in order, or returns false if it's empty. `prefetch` is
// given each of their tickets.
pub fn KeyHeap.pop(edit self, edit block: Block, prefetch: fn(Int)) -> Bool {
  if @packed.is_empty() and @wide.is_empty() { return false }
  if @packing is some(packing) {
    @packed.pop(edit block, row => packing.unpack(row), prefetch)
  } else {
    @wide.pop(edit block, row => row, prefetch)
  }

  true
}

// Returns where all the blocks are, in no particular order.
pub fn KeyHeap.block_ids(self) -> List<NodeId> {
  if @packing is none { @wide.block_ids() } else { @packed.block_ids() }
}

// Copies one of those blocks, whose keys are in no particular order either.
pub simd fn KeyHeap.read_block(self, id: NodeId, edit block: Block) {
  if @packing is some(packing) {
    for i in 0..block_rows { block.set_row(i, packing.unpack(@packed.blocks[id][i])) }
  } else {
    block.set_rows(@wide.blocks[id])
  }
}

fn KeyHeap.push_either(edit self, block: Block) {
  if not @push_packed(block) { @push_wide(block) }
}

// Returns false if the keys don't fit.
simd fn KeyHeap.push_packed(edit self, block: Block) -> Bool {
  packing = @packing else return false
  rows = block.rows()
  if not packing.fits(rows) { return false }
  var packed = [PackedRow.new(); block_rows]
  for i in 0..block_rows { packed[i] = packing.pack(rows[i]) }
  @packed.push(packed)
  true
}

simd fn KeyHeap.push_wide(edit self, block: Block) { @wide.push(block.rows()) }

// Finds a packing for the heap's keys and a new block's, or moves to wide keys if there is none.
simd fn KeyHeap.make_fit(edit self, block: Block) {
  packing = Packing.around(@extent_with(block))

  // Repacking in place passes over the unused blocks too. A heap that has shrunk is made anew, so
  // that it doesn't pay for its old size each time.
  if packing is some(next) and @packing is some(previous) and not @packed.is_mostly_unused() {
    @packed.recode(row => next.pack(previous.unpack(row)))
    @packing = next
  } else {
    self = @remade(packing)
  }
}

simd fn KeyHeap.extent_with(self, block: Block) -> Extent {
  var extent = Extent.new(), held = Block.new()
  extent.add(block)
  for id in @block_ids() {
    @read_block(id, edit held)
    extent.add(held)
  }

  extent
}

// Returns a heap with the same keys, and another packing.
fn KeyHeap.remade(self, packing: Packing?) -> KeyHeap {
  var remade = KeyHeap { packing }, held = Block.new()
  for id in @block_ids() {
    @read_block(id, edit held)
    remade.push_either(held)
  }

  remade
}

// The heap, as the rest of the queue sees it: blocks of keys go in, and sorted blocks come out.
//
// It packs its keys into one word each for as long as they fit, and otherwise holds them in full.
import ./block { Block, WideRow }
import ./heap { BlockHeap }
import ./network { block_rows }
import ./packing { Extent, PackedRow, Packing }

// Only one of the two heaps has keys.
pub type KeyHeap {
  // This is none if the keys are in `wide`, or if there have been none yet.
  packing: Packing? = none,
  packed: BlockHeap<PackedRow> = BlockHeap.new(),
  wide: BlockHeap<WideRow> = BlockHeap.new(),
}

pub fn KeyHeap.new() -> KeyHeap { KeyHeap {} }

// Adds a block of keys, which can be in any order.
pub fn KeyHeap.push(edit self, block: Block) {
  if @push_packed(block) { return }
  if @wide.is_empty() { @make_fit(block) }
  @push_either(block)
}

// Moves the heap's first keys to `block`, in order, or returns false if it's empty. `prefetch` is
// given each of their tickets.
pub fn KeyHeap.pop(edit self, edit block: Block, prefetch: fn(Int)) -> Bool {
  if @packed.is_empty() and @wide.is_empty() { return false }
  if @packing is some(packing) {
    @packed.pop(edit block, row => packing.unpack(row), prefetch)
  } else {
    @wide.pop(edit block, row => row, prefetch)
  }

  true
}

// Visits all the keys, a block at a time and in no particular order.
pub simd fn KeyHeap.each_block(self, visit: fn(Block)) {
  var block = Block.new()
  if @packing is some(packing) {
    @packed.each_block(rows => {
      for i in 0..block_rows { block.set_row(i, packing.unpack(rows[i])) }
      visit(block)
    })
  }

  @wide.each_block(rows => {
    block.set_rows(rows)
    visit(block)
  })
}

fn KeyHeap.push_either(edit self, block: Block) {
  if not @push_packed(block) { @push_wide(block) }
}

// Returns false if the keys don't fit.
simd fn KeyHeap.push_packed(edit self, block: Block) -> Bool {
  packing = @packing else return false
  rows = block.rows()
  if not packing.fits(rows) { return false }
  var packed = [PackedRow.new(); block_rows]
  for i in 0..block_rows { packed[i] = packing.pack(rows[i]) }
  @packed.push(packed)
  true
}

simd fn KeyHeap.push_wide(edit self, block: Block) { @wide.push(block.rows()) }

// Finds a packing for the heap's keys and a new block's, or moves to wide keys if there is none.
simd fn KeyHeap.make_fit(edit self, block: Block) {
  var extent = Extent.new()
  extent.add(block)
  @each_block(held => extent.add(held))
  packing = Packing.around(extent)

  // Repacking in place passes over the unused blocks too. A heap that has shrunk is made anew, so
  // that it doesn't pay for its old size each time.
  if packing is some(next) and @packing is some(previous) and not @packed.is_mostly_unused() {
    @packed.recode(row => next.pack(previous.unpack(row)))
    @packing = next
  } else {
    var remade = KeyHeap { packing }
    @each_block(held => remade.push_either(held))
    self = remade
  }
}

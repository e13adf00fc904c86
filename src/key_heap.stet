// The heap, as the rest of the queue sees it: blocks of keys go in, and sorted blocks come out.
import ./block { Block, WideRow }
import ./heap { BlockHeap }
import ./network { block_rows }

pub type KeyHeap { heap: BlockHeap<WideRow> }

pub fn KeyHeap.new() -> KeyHeap { KeyHeap { heap: BlockHeap.new() } }

// Adds a block of keys, which can be in any order.
pub simd fn KeyHeap.push(edit self, block: Block) { @heap.push(block.rows()) }

// Moves the heap's first keys to `block`, in order, or returns false if it's empty.
pub simd fn KeyHeap.pop(edit self, edit block: Block) -> Bool {
  rows = @heap.pop() else return false
  for i in 0..block_rows { block.set_row(i, rows[i]) }
  true
}

// Visits all the keys, a block at a time and in no particular order.
pub fn KeyHeap.each_block(self, visit: fn(Block)) {
  var block = Block.new()
  @heap.each_block(rows => {
    for i in 0..block_rows { block.set_row(i, rows[i]) }
    visit(block)
  })
}

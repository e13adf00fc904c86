// A binary heap whose nodes are full, sorted blocks. No key in a node comes after any key in its
// children, so the root holds the heap's first `block_size` keys.
import ./block { Block, split, split_into }

pub type BlockHeap { nodes: List<Block> = [] }

pub fn BlockHeap.new() -> BlockHeap { BlockHeap {} }

// Returns all the blocks, level by level from the root.
pub fn BlockHeap.blocks(self) -> [Block] { @nodes }

// Adds a block, which has to be sorted.
pub fn BlockHeap.push(edit self, block: Block) {
  @nodes.push(block)
  sift_up(edit @nodes, @nodes.size - 1)
}

// Removes the heap's first `block_size` keys, and returns them in order.
pub fn BlockHeap.pop(edit self) -> Block? {
  last = try @nodes.pop()
  if @nodes.is_empty() { return last }

  // Sinking the last block from the root would take two splits at each level. Sinking the hole
  // takes one, and a block that was already a leaf seldom rises far from the bottom.
  root = @nodes[0]
  hole = sink_hole(edit @nodes)
  @nodes[hole] = last
  sift_up(edit @nodes, hole)
  root
}

// Moves a leaf's early keys up toward the root, until the heap is in order.
fn sift_up(edit nodes: [Block], leaf: Size) {
  var child = leaf
  while child > 0 {
    decreases child

    parent = (child - 1) / 2
    if not nodes[child].first().is_before(nodes[parent].last()) { return }
    nodes.edit_two(parent, child, (edit low, edit high) => split(edit low, edit high))
    child = parent
  }
}

// Overwrites the root, by filling each node from its children. Returns the leaf that's left empty.
fn sink_hole(edit nodes: [Block]) -> Size {
  var hole: Size = 0
  while 2 * hole + 2 < nodes.size {
    decreases nodes.size - hole

    // The upper half has to go to the child that ends later. Its last key stays the same, so it's
    // still in order with its own children.
    left = 2 * hole + 1
    right_ends_first = Int(nodes[left + 1].last().is_before(nodes[left].last()))
    earlier = left + right_ends_first
    later = left + 1 - right_ends_first
    prefetch_children(nodes, earlier)
    nodes.edit_three(hole, earlier, later, (edit low, edit from, edit high) => {
      split_into(edit low, from, edit high)
    })

    hole = earlier
  }

  only_child = 2 * hole + 1
  if only_child >= nodes.size { return hole }
  nodes[hole] = nodes[only_child]
  only_child
}

// The lower levels of a large heap are out of the cache, so the next two blocks load during a
// split.
inline fn prefetch_children(nodes: [Block], parent: Size) {
  if 2 * parent + 2 >= nodes.size { return }
  nodes[2 * parent + 1].prefetch()
  nodes[2 * parent + 2].prefetch()
}

import random
import ./block { Key }

type Pair = (Int, Int)

fn pairs_of(rows: [WideRow; block_rows]) -> List<Pair> {
  List.filled_by(block_size, at => {
    (rows[at / lanes].priorities[at % lanes], rows[at / lanes].tickets[at % lanes])
  })
}

// Returns how many blocks a tree has. No path may have more forks than the tree's size class.
fn check_tree(heap: BlockHeap<WideRow>, id: NodeId, above: List<Pair>, size_class: Int) -> Int {
  if id == no_node { return 0 }
  node = heap.nodes[id]
  pairs = pairs_of(network.transposed(heap.blocks[id]))
  expect size_class >= 0 and (above + pairs).is_sorted() and node.last == last_key(heap.blocks[id])
  below = if node.left == no_node or node.right == no_node { size_class } else { size_class - 1 }
  1 + [node.left, node.right].sum(child => check_tree(heap, child, pairs, below))
}

fn check_shape(heap: BlockHeap<WideRow>, key_count: Int) {
  expect every at in 1..heap.trees.size {
    heap.trees[at - 1].size_class > heap.trees[at].size_class
  }

  linked = heap.trees.sum(tree => check_tree(heap, tree.root, [], tree.size_class))
  expect linked * block_size == key_count and heap.block_ids().size == linked
}

// Also checks that each ticket was prefetched.
fn pop_pairs(edit heap: BlockHeap<WideRow>) -> List<Pair> {
  var block = Block.new(), fetched = List<Int>()
  heap.pop(edit block, row => row, ticket => fetched.push(ticket))
  expect fetched == block.tickets.list()
  pairs_of(block.rows())
}

test "an empty heap has nothing to pop" { expect BlockHeap<WideRow>.new().is_empty() }

test "each pop returns the first keys of a sorted list" (seed: u64, spread: u16) {
  var rng = random.new(seed), heap = BlockHeap<WideRow>.new(), model = List<Pair>(), ticket = 0
  for step in 0..90 {
    // The heap mostly grows in the first 40 steps, and then it mostly shrinks.
    if rng.chance(if step < 40 { 0.85 } else { 0.15 }) {
      // Blocks start at different priorities, so some overlap and some don't.
      start = rng.below(100)
      var block = Block.new()
      for at in 0..block_size {
        block.set(at, Key { priority: start + rng.between(0, spread), ticket })
        ticket += 1
      }

      heap.push(block.rows())
      model = (model + pairs_of(block.rows())).sorted()
    } else if not heap.is_empty() {
      expect pop_pairs(edit heap) == model[..block_size]
      model.remove_range(0, block_size)
    }

    check_shape(heap, model.size)
  }
}

test "a steady turnover sorts large trees into chains, and keeps the order" {
  var rng = random.new(1), heap = BlockHeap<WideRow>.new(), model = Heap<Pair>(), chains = 0
  for step in 0..3 << chain_size_class {
    var block = Block.new()
    for at in 0..block_size {
      key = Key { priority: step + rng.below(400), ticket: step * block_size + at }
      block.set(at, key)
      model.push((key.priority, key.ticket), (a, b) => a < b)
    }

    heap.push(block.rows())
    if heap.trees.last() is some(tree) and tree.size_class == chain_size_class {
      chains += Int(heap.nodes[tree.root].right == no_node)
    }

    if step >= 300 {
      for pair in pop_pairs(edit heap) { expect model.pop((a, b) => a < b) == pair }
    }
  }

  expect chains > 0
  check_shape(heap, model.size)
}

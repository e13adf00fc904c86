import random
import ./block { Key, block_size }

type Pair = (Int, Int)

fn pairs_of(block: Block) -> List<Pair> {
  List.filled_by(block_size, at => (block.priorities[at], block.tickets[at]))
}

fn check_shape(heap: BlockHeap) {
  for at, node in heap.nodes {
    above = if at == 0 { [] } else { pairs_of(heap.nodes[(at - 1) / 2]) }
    expect (above + pairs_of(node)).is_sorted()
  }
}

test "an empty heap has nothing to pop" {
  var heap = BlockHeap.new()
  expect heap.pop() is none
}

test "each pop returns the first keys of a sorted list" (seed: u64, spread: u16) {
  var rng = random.new(seed), heap = BlockHeap.new(), model = List<Pair>(), ticket = 0
  for step in 0..90 {
    // The heap mostly grows in the first 40 steps, and then it mostly shrinks.
    if rng.chance(if step < 40 { 0.85 } else { 0.15 }) {
      // Blocks start at different priorities, so some overlap and some don't.
      start = rng.below(100)
      var block = Block.new()
      for at in 0..block_size {
        block.set(at, Key { priority: start + rng.between(0, spread), ticket })
        ticket += 1
      }

      block.sort()
      heap.push(block)
      model = (model + pairs_of(block)).sorted()
    } else if heap.pop() is some(block) {
      expect pairs_of(block) == model[..block_size]
      model.remove_range(0, block_size)
    }

    expect heap.nodes.size * block_size == model.size
    check_shape(heap)
  }
}

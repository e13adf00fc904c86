import random

// The tests use tuples, so that the order they expect is the language's and not `is_before`.
type Pair = (Int, Int)

fn block_of(pairs: [Pair]) -> Block {
  var block = Block.new()
  for at, pair in pairs { block.set(at, Key { priority: pair.0, ticket: pair.1 }) }
  block
}

fn Block.pairs(self) -> List<Pair> {
  List.filled_by(block_size, at => (@priorities[at], @tickets[at]))
}

fn check_split(a: [Pair], b: [Pair]) {
  var low = block_of(a.sorted()), high = block_of(b.sorted())
  split(edit low, edit high)
  expect low.pairs() + high.pairs() == (a + b).sorted()
}

fn check_sort(pairs: [Pair]) {
  var block = block_of(pairs)
  block.sort()
  expect block.pairs() == pairs.sorted()
}

// A network that merges every two sorted lists of zeros and ones merges all sorted lists (Knuth's
// zero-one principle), so this covers all of the wiring.
test "split merges every two sorted blocks of zeros and ones" {
  for zeros_in_a in 0..=block_size {
    for zeros_in_b in 0..=block_size {
      a = List.filled_by(block_size, at => (Int(at >= zeros_in_a), 0))
      b = List.filled_by(block_size, at => (Int(at >= zeros_in_b), 0))
      check_split(a, b)
    }
  }
}

const extremes = [Int.min_value(), Int.min_value() + 1, -1, 0, 1, Int.max_value()]

test "the networks order keys with many ties and extreme numbers" (seed: u64) {
  var rng = random.new(seed)
  pairs = List.filled_by(2 * block_size, _ => {
    (extremes[rng.below(extremes.size)], extremes[rng.below(extremes.size)])
  })

  check_sort(pairs[..block_size])
  check_split(pairs[..block_size], pairs[block_size..])
}

test "the networks order distinct keys" (seed: u64) {
  var rng = random.new(seed)
  pairs = List.filled_by(2 * block_size, ticket => (Int.wrap(rng.next()), ticket))
  check_sort(pairs[..block_size])
  check_split(pairs[..block_size], pairs[block_size..])
}

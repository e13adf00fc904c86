import random
import ./block { Block, Key, WideRow }

// The tests use tuples, so that the order they expect is the language's and not `is_before`.
type Pair = (Int, Int)

// Lays keys out down the columns, as a sorted block has them.
fn block_of(pairs: [Pair]) -> [WideRow; block_rows] {
  var rows = Block.new().rows()
  for at, pair in pairs {
    rows[at % block_rows].priorities[at / block_rows] = pair.0
    rows[at % block_rows].tickets[at / block_rows] = pair.1
  }

  rows
}

fn check_split(a: [Pair], b: [Pair]) {
  (low, high) = split(block_of(a.sorted()), block_of(b.sorted()))
  both = (a + b).sorted()
  expect low == block_of(both[..block_size]) and high == block_of(both[block_size..])
}

fn check_sort(pairs: [Pair]) { expect sorted(block_of(pairs)) == block_of(pairs.sorted()) }

test "a transposed block has its keys in order along the rows" {
  rows = transposed(block_of(List.filled_by(block_size, at => (at, -at))))
  for at in 0..block_size {
    expect rows[at / lanes].key(at % lanes) == Key { priority: at, ticket: -at }
  }
}

// A network that merges every two sorted lists of zeros and ones merges all sorted lists (Knuth's
// zero-one principle), so this covers all of the wiring.
test "split merges every two sorted blocks of zeros and ones" {
  for zeros_in_a in 0..=block_size {
    for zeros_in_b in 0..=block_size {
      a = List.filled_by(block_size, at => (Int(at >= zeros_in_a), 0))
      b = List.filled_by(block_size, at => (Int(at >= zeros_in_b), 0))
      check_split(a, b)
    }
  }
}

// By the same principle, these two cover each part of the sort.
test "sort_columns sorts every column of zeros and ones" {
  for bits in 0..1 << block_rows {
    pairs = List.filled_by(block_rows, at => ((bits >> at) & 1, 0))
    var rows = block_of(pairs)
    sort_columns(edit rows)
    expect rows == block_of(pairs.sorted())
  }
}

test "merge_lanes merges every two sorted runs of zeros and ones" {
  stages = each(1, 2, 3)
  run = block_rows << (stages - 1)
  for zeros_in_a in 0..=run {
    for zeros_in_b in 0..=run {
      group = List.filled_by(run, at => (Int(at >= zeros_in_a), 0))
        + List.filled_by(run, at => (Int(at >= zeros_in_b), 0))

      var rows = block_of(group.repeat(block_size / group.size))
      merge_lanes(edit rows, stages)
      expect rows == block_of(group.sorted().repeat(block_size / group.size))
    }
  }
}

const extremes = [Int.min_value(), Int.min_value() + 1, -1, 0, 1, Int.max_value()]

test "the networks order keys with many ties and extreme numbers" (seed: u64) {
  var rng = random.new(seed)
  pairs = List.filled_by(2 * block_size, _ => {
    (extremes[rng.below(extremes.size)], extremes[rng.below(extremes.size)])
  })

  check_sort(pairs[..block_size])
  check_split(pairs[..block_size], pairs[block_size..])
}

test "the networks order distinct keys" (seed: u64) {
  var rng = random.new(seed)
  pairs = List.filled_by(2 * block_size, ticket => (Int.wrap(rng.next()), ticket))
  check_sort(pairs[..block_size])
  check_split(pairs[..block_size], pairs[block_size..])
}

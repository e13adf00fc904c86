// Blocks of keys, and the bitonic networks that sort and merge them.
//
// A network makes the same comparisons whatever the keys are, so it has no branches to mispredict,
// and makes eight comparisons at a time in vector registers.

// An entry's place in the order. Tickets rise with each arrival, so they settle ties.
pub data Key { priority: Int, ticket: Int }

// This uses `|` and `&`, and not `or` and `and`, so that it compiles without branches.
pub inline fn Key.is_before(self, other: Key) -> Bool {
  (@priority < other.priority) | ((@priority == other.priority) & (@ticket < other.ticket))
}

// The networks below are wired for exactly four rows of eight keys. Two such blocks fill half of
// AVX-512's registers.
const lanes = 8
const block_rows = 4
pub const block_size = block_rows * lanes

pub type Position = Int where 0 <= it < block_size

// The two halves of a key are in separate arrays, so that a vector can load eight of either.
pub data Block { priorities: [Int; block_size], tickets: [Int; block_size] }

pub fn Block.new() -> Block {
  Block { priorities: [0; block_size], tickets: [0; block_size] }
}

pub inline fn Block.key(self, at: Position) -> Key {
  Key { priority: @priorities[at], ticket: @tickets[at] }
}

pub inline fn Block.set(edit self, at: Position, key: Key) {
  @priorities[at] = key.priority
  @tickets[at] = key.ticket
}

pub inline fn Block.first(self) -> Key { @key(0) }
pub inline fn Block.last(self) -> Key { @key(block_size - 1) }

// Starts loading the block into the cache. A row's priorities fill one cache line.
pub inline fn Block.prefetch(self) {
  for i in 0..block_rows {
    @priorities.prefetch(i * lanes)
    @tickets.prefetch(i * lanes)
  }
}

// Takes two sorted blocks, and leaves the lower half of their keys in `low` and the upper half in
// `high`, both sorted.
pub simd fn split(edit low: Block, edit high: Block) {
  store_halves(merged(low, high), edit low, edit high)
}

inline fn merged(low: Block, high: Block) -> [Row; 2 * block_rows] {
  // One block forward and the other backward make a bitonic sequence: it rises, and then falls.
  var rows = [low.row(0); 2 * block_rows]
  for i in 0..block_rows {
    rows[i] = low.row(i)
    rows[block_rows + i] = high.row(block_rows - 1 - i).reversed()
  }

  // Each stage compares keys that are half as far apart as the last did: 32, 16, and then 8 to 1.
  for i in 0..4 { (rows[i], rows[i + 4]) = in_order(rows[i], rows[i + 4]) }
  for half in 0..2 {
    for i in 0..2 {
      at = 4 * half + i
      (rows[at], rows[at + 2]) = in_order(rows[at], rows[at + 2])
    }
  }

  merge_pairs(edit rows, 4)
  rows
}

inline fn store_halves(rows: [Row; 2 * block_rows], edit low: Block, edit high: Block) {
  for i in 0..block_rows {
    low.set_row(i, rows[i])
    high.set_row(i, rows[block_rows + i])
  }
}

// Puts a block's keys in order.
pub simd fn Block.sort(edit self) {
  var rows = [@row(0), @row(1), @row(2), @row(3)]

  // Sorts runs of 2, 4, 8 and then 16 keys. Every other run is sorted backward, so that two
  // neighbors make a bitonic sequence for the next round.
  for stages in 1..=4 {
    invert_odd_runs(edit rows, 1 << stages)
    merge_pairs(edit rows, stages)
    invert_odd_runs(edit rows, 1 << stages)
  }

  for i in 0..2 { (rows[i], rows[i + 2]) = in_order(rows[i], rows[i + 2]) }
  merge_pairs(edit rows, 4)
  for i in 0..block_rows { @set_row(i, rows[i]) }
}

type Vector = [Int; lanes]
type RowNumber = Int where 0 <= it < block_rows

// Eight keys, in registers.
data Row { priorities: Vector, tickets: Vector }

inline fn Block.row(self, number: RowNumber) -> Row {
  var row = Row { priorities: [0; lanes], tickets: [0; lanes] }
  for k in 0..lanes {
    row.priorities[k] = @priorities[number * lanes + k]
    row.tickets[k] = @tickets[number * lanes + k]
  }

  row
}

inline fn Block.set_row(edit self, number: RowNumber, row: Row) {
  for k in 0..lanes { @priorities[number * lanes + k] = row.priorities[k] }
  for k in 0..lanes { @tickets[number * lanes + k] = row.tickets[k] }
}

// Runs the last stages of a bitonic merge on each pair of rows, which sorts every bitonic run of
// 2^stages keys.
//
// Keys can only be compared with the same lane of another row. Interleaving a pair brings keys that
// were 4 apart into the same lane, then 2, then 1, and a fourth time puts them all back.
inline fn merge_pairs<n>(edit rows: [Row; n], stages: Int) {
  for stage in 0..4 {
    // The pairs are independent, so the processor overlaps them if this is the inner loop.
    for pair in 0..n / 2 {
      var a = rows[2 * pair], b = rows[2 * pair + 1]
      if stage >= 4 - stages { (a, b) = in_order(a, b) }
      (rows[2 * pair], rows[2 * pair + 1]) = interleaved(a, b)
    }
  }
}

// Returns a row with the earlier key of each lane, and a row with the later one.
inline fn in_order(a: Row, b: Row) -> (Row, Row) {
  var low = a, high = b
  for k in 0..lanes {
    x = Key { priority: a.priorities[k], ticket: a.tickets[k] }
    y = Key { priority: b.priorities[k], ticket: b.tickets[k] }
    swaps = y.is_before(x)
    low.priorities[k] = if swaps { y.priority } else { x.priority }
    low.tickets[k] = if swaps { y.ticket } else { x.ticket }
    high.priorities[k] = if swaps { x.priority } else { y.priority }
    high.tickets[k] = if swaps { x.ticket } else { y.ticket }
  }

  (low, high)
}

// Flips all the bits of the keys in every other run. That reverses their order, and unlike
// negating them, it can't overflow.
inline fn invert_odd_runs(edit rows: [Row; block_rows], run_size: Int) {
  for i in 0..block_rows {
    for k in 0..lanes {
      mask = if ((i * lanes + k) & run_size) != 0 { -1 } else { 0 }
      rows[i].priorities[k] ^= mask
      rows[i].tickets[k] ^= mask
    }
  }
}

inline fn interleaved(a: Row, b: Row) -> (Row, Row) {
  (
    Row { priorities: zip_low(a.priorities, b.priorities), tickets: zip_low(a.tickets, b.tickets) },
    Row {
      priorities: zip_high(a.priorities, b.priorities),
      tickets: zip_high(a.tickets, b.tickets),
    },
  )
}

inline fn Row.reversed(self) -> Row {
  Row { priorities: backward(@priorities), tickets: backward(@tickets) }
}

inline fn zip_low(a: Vector, b: Vector) -> Vector {
  [a[0], b[0], a[1], b[1], a[2], b[2], a[3], b[3]]
}

inline fn zip_high(a: Vector, b: Vector) -> Vector {
  [a[4], b[4], a[5], b[5], a[6], b[6], a[7], b[7]]
}

inline fn backward(a: Vector) -> Vector { [a[7], a[6], a[5], a[4], a[3], a[2], a[1], a[0]] }

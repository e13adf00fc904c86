// Keys, and blocks of them.
import ./network { Lane, Picks, Rank, Row, block_rows, block_size, lanes, pick }

// An entry's place in the order. Tickets rise with each arrival, so they settle ties.
pub data Key { priority: Int, ticket: Int }

pub spec fn Key.rank(self) -> Rank { i128((@priority << 64) + @ticket + (1 << 63)) }

// This uses `|` and `&`, and not `or` and `and`, so that it compiles without branches.
pub inline fn Key.is_before(self, other: Key) -> Bool {
  (@priority < other.priority) | ((@priority == other.priority) & (@ticket < other.ticket))
}

pub type Position = Int where 0 <= it < block_size

// The two halves of a key are in separate arrays, so that a vector can load eight of either.
pub data Block { priorities: [Int; block_size], tickets: [Int; block_size] }

pub fn Block.new() -> Block {
  Block { priorities: [0; block_size], tickets: [0; block_size] }
}

pub inline fn Block.key(self, at: Position) -> Key {
  Key { priority: @priorities[at], ticket: @tickets[at] }
}

pub inline fn Block.set(edit self, at: Position, key: Key) {
  @priorities[at] = key.priority
  @tickets[at] = key.ticket
}

pub inline fn Block.last(self) -> Key { @key(block_size - 1) }

// Puts a block's keys in order.
pub simd fn Block.sort(edit self) { @set_rows(network.transposed(network.sorted(@rows()))) }

// Takes two sorted blocks, and leaves the lower half of their keys here and the upper half in
// `high`, both sorted.
pub simd fn Block.split_with(edit self, edit high: Block) {
  (lower, upper) = network.split(network.transposed(@rows()), network.transposed(high.rows()))
  @set_rows(network.transposed(lower))
  high.set_rows(network.transposed(upper))
}

// Returns the keys in the form that the networks work on, with the first eight in row 0.
pub inline fn Block.rows(self) -> [WideRow; block_rows] {
  var rows = [WideRow { priorities: [0; lanes], tickets: [0; lanes] }; block_rows]
  for i in 0..block_rows {
    for k in 0..lanes { rows[i].priorities[k] = @priorities[i * lanes + k] }
    for k in 0..lanes { rows[i].tickets[k] = @tickets[i * lanes + k] }
  }

  rows
}

pub inline fn Block.set_rows(edit self, rows: [WideRow; block_rows]) {
  for i in 0..block_rows { @set_row(i, rows[i]) }
}

pub inline fn Block.set_row(edit self, number: Int, row: WideRow) {
  for k in 0..lanes { @priorities[number * lanes + k] = row.priorities[k] }
  for k in 0..lanes { @tickets[number * lanes + k] = row.tickets[k] }
}

// Eight keys of any size.
pub data WideRow { priorities: [Int; lanes], tickets: [Int; lanes] }

pub WideRow is Row {
  Key = Key

  spec fn rank_of(key: Key) -> Rank { key.rank() }

  spec fn rank(self, lane: Lane) -> Rank {
    opaque

    Key { priority: @priorities[lane], ticket: @tickets[lane] }.rank()
  }

  inline fn key(self, lane: Lane) -> Key {
    Key { priority: @priorities[lane], ticket: @tickets[lane] }
  }

  inline fn is_before(a: Key, b: Key) -> Bool { a.is_before(b) }

  inline fn in_order(self, other: WideRow) -> (WideRow, WideRow) {
    var low = self, high = other
    for k in 0..lanes {
      x = @key(k)
      y = other.key(k)
      swaps = y.is_before(x)
      low.priorities[k] = if swaps { y.priority } else { x.priority }
      low.tickets[k] = if swaps { y.ticket } else { x.ticket }
      high.priorities[k] = if swaps { x.priority } else { y.priority }
      high.tickets[k] = if swaps { x.ticket } else { y.ticket }
    }

    (low, high)
  }

  inline fn shuffled(self, other: WideRow, picks: Picks) -> WideRow {
    WideRow {
      priorities: pick(@priorities, other.priorities, picks),
      tickets: pick(@tickets, other.tickets, picks),
    }
  }
}

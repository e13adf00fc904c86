// Keys, and blocks of them.
import ./network { Lane, Picks, Rank, Row, block_rows, block_size, lanes, pick, ranks_of }

// Any Int. A proof's own Ints have no limit, and this keeps one within code's.
pub type Priority = Int where Int.min_value() <= it <= Int.max_value()

// An entry's place in the order. Tickets rise with each arrival, so they settle ties.
pub data Key { priority: Int, ticket: Int }

// This uses `|` and `&`, and not `or` and `and`, so that it compiles without branches.
pub inline fn Key.is_before(self, other: Key) -> Bool {
  claim result == (@rank() < other.rank())

  (@priority < other.priority) | ((@priority == other.priority) & (@ticket < other.ticket))
}

pub type Position = Int where 0 <= it < block_size

// The two halves of a key are in separate arrays, so that a vector can load eight of either.
pub data Block { priorities: [Int; block_size], tickets: [Int; block_size] }

pub fn Block.new() -> Block {
  Block { priorities: [0; block_size], tickets: [0; block_size] }
}

pub inline fn Block.key(self, at: Position) -> Key {
  Key { priority: @priorities[at], ticket: @tickets[at] }
}

pub inline fn Block.set(edit self, at: Position, key: Key) {
  claim @keys() == (old self).keys().with_item_at(at, key)

  @priorities[at] = key.priority
  @tickets[at] = key.ticket
}

pub inline fn Block.last(self) -> Key { @key(block_size - 1) }

// Puts a block's keys in order.
pub simd fn Block.sort(edit self) {
  claim are_in_order(@keys()) and is_permutation(@keys(), (old self).keys())

  rows = @rows()
  sorted = network.sorted(rows)
  @set_columns(sorted)
  proof network.same_copies_are_reordered(sorted, rows)
  proof permutation_map(ranks_of(sorted), ranks_of(rows), key_of_rank)
}

// Takes two sorted blocks, and leaves the lower half of their keys here and the upper half in
// `high`, both sorted.
internal simd fn Block.split_with(edit self, edit high: Block) {
  proved require are_in_order(@keys()) and are_in_order(high.keys())
  claim are_in_order(@keys()) and are_in_order(high.keys()) and @last().rank() <= high.key(0).rank()
  claim is_permutation(@keys() + high.keys(), (old self).keys() + (old high).keys())

  claim @last().rank() <= (old self).last().rank()

  (a, b) = (@columns(), high.columns())
  (lower, upper) = network.split(a, b)
  @set_columns(lower)
  high.set_columns(upper)
  proof splitting_keeps_keys(a, b, lower, upper)
  proof network.halves_have_ends(a, b, lower, upper)
}

// Returns the keys in the form that the networks work on, with the first eight in row 0.
pub inline fn Block.rows(self) -> [WideRow; block_rows] {
  claim @has_rows(result) and @keys() == keys_of(result)

  var rows = [WideRow { priorities: [0; lanes], tickets: [0; lanes] }; block_rows]
  for i in 0..block_rows {
    for k in 0..lanes { rows[i].priorities[k] = @priorities[i * lanes + k] }
    for k in 0..lanes { rows[i].tickets[k] = @tickets[i * lanes + k] }
  }

  proof rows_have_keys(self, rows)
  rows
}

pub inline fn Block.set_rows(edit self, rows: [WideRow; block_rows]) {
  claim @has_rows(rows) and @keys() == keys_of(rows)

  for i in 0..block_rows { @set_row(i, rows[i]) }

  proof rows_have_keys(self, rows)
}

pub inline fn Block.set_row(edit self, number: Int, row: WideRow) {
  claim every at in 0..block_size {
    @key(at) == if at / lanes == number { row.key(at % lanes) } else { (old self).key(at) }
  }

  for k in 0..lanes { @priorities[number * lanes + k] = row.priorities[k] }
  for k in 0..lanes { @tickets[number * lanes + k] = row.tickets[k] }
}

// Returns a sorted block's keys in the order that the networks keep them, down the columns.
inline fn Block.columns(self) -> [WideRow; block_rows] {
  proved require are_in_order(@keys())
  claim network.is_sorted(result) and is_permutation(keys_of(result), @keys())
  claim network.last_rank(result) == @last().rank()

  rows = @rows()
  columns = network.transposed(rows)
  proof network.writing_keeps_order(rows, columns)
  columns
}

inline fn Block.set_columns(edit self, columns: [WideRow; block_rows]) {
  proved require network.is_sorted(columns)
  claim are_in_order(@keys()) and is_permutation(@keys(), keys_of(columns))
  claim @key(0).rank() == network.first_rank(columns)
    and @last().rank() == network.last_rank(columns)

  rows = network.transposed(columns)
  @set_rows(rows)
  proof network.reading_keeps_order(columns, rows)
  proof permutation_map(ranks_of(rows), ranks_of(columns), key_of_rank)
}

// Eight keys of any size.
pub data WideRow { priorities: [Int; lanes], tickets: [Int; lanes] }

pub WideRow is Row {
  Key = Key

  spec fn rank_of(key: Key) -> Rank { key.rank() }

  spec fn rank(self, lane: Lane) -> Rank {
    opaque

    Key { priority: @priorities[lane], ticket: @tickets[lane] }.rank()
  }

  inline fn key(self, lane: Lane) -> Key {
    Key { priority: @priorities[lane], ticket: @tickets[lane] }
  }

  inline fn is_before(a: Key, b: Key) -> Bool { a.is_before(b) }

  inline fn in_order(self, other: WideRow) -> (WideRow, WideRow) {
    var low = self, high = other
    for k in 0..lanes {
      x = @key(k)
      y = other.key(k)
      swaps = y.is_before(x)
      low.priorities[k] = if swaps { y.priority } else { x.priority }
      low.tickets[k] = if swaps { y.ticket } else { x.ticket }
      high.priorities[k] = if swaps { x.priority } else { y.priority }
      high.tickets[k] = if swaps { x.ticket } else { y.ticket }
    }

    (low, high)
  }

  inline fn shuffled(self, other: WideRow, picks: Picks) -> WideRow {
    WideRow {
      priorities: pick(@priorities, other.priorities, picks),
      tickets: pick(@tickets, other.tickets, picks),
    }
  }
}

// A key as one number, with the priority above the ticket.
pub spec fn Key.rank(self) -> Rank { i128((@priority << 64) + @ticket + (1 << 63)) }

pub spec fn key_of_rank(rank: Rank) -> Key {
  opaque

  claim result.rank() == rank

  priority = rank >> 64
  Key { priority: Int(priority), ticket: Int(rank - (priority << 64) - (1 << 63)) }
}

pub spec fn are_in_order(keys: [Key]) -> Bool {
  every b in 0..keys.size {
    every a in 0..b { keys[a].rank() <= keys[b].rank() }
  }
}

pub spec fn Block.keys(self) -> [Key] {
  opaque

  claim result.size == block_size
  claim every at in 0..block_size { result[at] == @key(at) }

  range_list(0, block_size).map(at => @key(at))
}

pub spec fn keys_of(rows: [WideRow; block_rows]) -> [Key] { ranks_of(rows).map(key_of_rank) }

pub spec fn Block.has_rows(self, rows: [WideRow; block_rows]) -> Bool {
  every at in 0..block_size { @key(at) == rows[at / lanes].key(at % lanes) }
}

proof fn rows_have_keys(block: Block, rows: [WideRow; block_rows]) {
  require block.has_rows(rows)
  claim block.keys() == keys_of(rows)

  prove every at in 0..block_size { ranks_of(rows)[at] == block.key(at).rank() }
}

proof fn splitting_keeps_keys(
  a: [WideRow; block_rows],
  b: [WideRow; block_rows],
  lower: [WideRow; block_rows],
  upper: [WideRow; block_rows],
) {
  require every rank: Rank {
    network.copies(lower, rank) + network.copies(upper, rank)
      == network.copies(a, rank) + network.copies(b, rank)
  }

  claim is_permutation(keys_of(lower) + keys_of(upper), keys_of(a) + keys_of(b))

  (after, before) = (ranks_of(lower) + ranks_of(upper), ranks_of(a) + ranks_of(b))
  prove every rank: Rank { after.count_of(rank) == before.count_of(rank) } by {
    network.copies_are_counted(a, rank)
    network.copies_are_counted(b, rank)
    network.copies_are_counted(lower, rank)
    network.copies_are_counted(upper, rank)
  }

  permutation_map(after, before, key_of_rank)
  map_join(ranks_of(lower), ranks_of(upper), key_of_rank)
}

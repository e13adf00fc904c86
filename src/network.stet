// The bitonic networks that sort a block of keys, and split two blocks into lower and upper halves.
//
// A network makes the same comparisons whatever the keys are, so it has no branches to mispredict,
// and makes eight comparisons at a time in vector registers.
//
// A block is eight rows of eight lanes, and is sorted down its columns: key number n is in row
// n % 8 of lane n / 8. Keys can only be compared with the same lane of another row, and that order
// needs the fewest moves between lanes.

pub const lanes = 8
pub const block_rows = 8
pub const block_size = block_rows * lanes

pub type Lane = Int where 0 <= it < lanes

// Eight keys, in registers.
pub trait Row: Plain {
  type Key: Plain
  key(self, lane: Lane) -> Self.Key
  is_before(a: Self.Key, b: Self.Key) -> Bool

  // Returns a row with the earlier key of each lane, and a row with the later one.
  in_order(self, other: Self) -> (Self, Self)
  shuffled(self, other: Self, picks: Picks) -> Self
}

pub type Rows<R: Row> = [R; block_rows]

// For each lane of a new row, the lane of two other rows that it comes from. The second row's lanes
// are numbered from 8.
pub type Picks = [Int; lanes]

pub inline fn pick<N: Plain>(a: [N; lanes], b: [N; lanes], picks: Picks) -> [N; lanes] {
  var picked = a
  for k in 0..lanes {
    picked[k] = if picks[k] < lanes { a[picks[k]] } else { b[picks[k] - lanes] }
  }

  picked
}

// Takes two sorted blocks, and returns the lower and the upper half of their keys, both sorted.
pub inline fn split<R: Row>(low: Rows<R>, high: Rows<R>) -> (Rows<R>, Rows<R>) {
  // One block forward and the other backward make a bitonic sequence: it rises, and then falls.
  // Each stage compares keys that are half as far apart as the last did: 64, then 32 to 8 across
  // the lanes, and then 4 to 1 down the rows.
  var lower = [low[0]; block_rows], upper = [high[0]; block_rows]
  for i in 0..block_rows {
    var (a, b) = low[i].in_order(mirrored(high[block_rows - 1 - i], 8))
    (a, b) = order_lanes(a, b, 4)
    (a, b) = order_lanes(a, b, 2)
    (a, b) = order_lanes(a, b, 1)
    (lower[i], upper[i]) = zip(a, b, 8)
  }

  merge_columns(edit lower)
  merge_columns(edit upper)
  (lower, upper)
}

// Returns a block's keys in order.
pub inline fn sorted<R: Row>(block: Rows<R>) -> Rows<R> {
  var rows = loaded(block)
  sort_columns(edit rows)
  merge_lanes(edit rows, 1)
  merge_lanes(edit rows, 2)
  merge_lanes(edit rows, 3)
  rows
}

// Turns a block's columns into rows, so that sorted keys can be read along each row in turn.
pub inline fn transposed<R: Row>(block: Rows<R>) -> Rows<R> {
  var rows = loaded(block)
  for i in 0..4 { (rows[i], rows[i + 4]) = exchange(rows[i], rows[i + 4], 4) }
  for i in 0..2 {
    (rows[i], rows[i + 2]) = exchange(rows[i], rows[i + 2], 2)
    (rows[i + 4], rows[i + 6]) = exchange(rows[i + 4], rows[i + 6], 2)
  }

  for i in 0..4 {
    (rows[2 * i], rows[2 * i + 1]) = exchange(rows[2 * i], rows[2 * i + 1], 1)
  }

  rows
}

// Blocks go in and out of registers a row at a time. If one is copied whole, the compiler may work
// in its memory instead, and store every stage of a network.
inline fn loaded<R: Row>(block: Rows<R>) -> Rows<R> {
  var rows = [block[0]; block_rows]
  store(block, edit rows)
  rows
}

pub inline fn store<R: Row>(rows: Rows<R>, edit block: Rows<R>) {
  for i in 0..block_rows { block[i] = rows[i] }
}

// This is the smallest network for eight keys.
inline fn sort_columns<R: Row>(edit rows: Rows<R>) {
  for i in 0..2 {
    order(edit rows, i, i + 2)
    order(edit rows, i + 4, i + 6)
  }

  for i in 0..4 { order(edit rows, i, i + 4) }
  for i in 0..4 { order(edit rows, 2 * i, 2 * i + 1) }
  for i in 2..4 { order(edit rows, i, i + 2) }
  for i in 0..2 { order(edit rows, 2 * i + 1, 2 * i + 4) }
  for i in 0..3 { order(edit rows, 2 * i + 1, 2 * i + 2) }
}

// Sorts each group of 2^stages lanes, whose two halves have to be sorted. As in `split`, each key
// first meets its mirror image, which is in the opposite row.
inline fn merge_lanes<R: Row>(edit rows: Rows<R>, stages: Int) {
  group = 1 << stages
  for i in 0..block_rows / 2 {
    var (a, b) = rows[i].in_order(mirrored(rows[block_rows - 1 - i], group))
    if group >= 8 { (a, b) = order_lanes(a, b, 2) }
    if group >= 4 { (a, b) = order_lanes(a, b, 1) }
    (rows[i], rows[block_rows - 1 - i]) = zip(a, b, group)
  }

  merge_columns(edit rows)
}

// Sorts each column, which has to be bitonic.
inline fn merge_columns<R: Row>(edit rows: Rows<R>) {
  for i in 0..4 { order(edit rows, i, i + 4) }
  for i in 0..2 {
    order(edit rows, i, i + 2)
    order(edit rows, i + 4, i + 6)
  }

  for i in 0..4 { order(edit rows, 2 * i, 2 * i + 1) }
}

inline fn order<R: Row>(edit rows: Rows<R>, low: Int, high: Int) {
  (rows[low], rows[high]) = rows[low].in_order(rows[high])
}

// Compares the keys of each row that are `distance` lanes apart. The earlier ones end up in the
// first row and the later ones in the second, and they stay there until a `zip`.
inline fn order_lanes<R: Row>(a: R, b: R, distance: Int) -> (R, R) {
  (left, right) = exchange(a, b, distance)
  left.in_order(right)
}

// Swaps every other run of `distance` lanes in `a` with the run before it in `b`.
inline fn exchange<R: Row>(a: R, b: R, distance: Int) -> (R, R) {
  match distance {
    1 => shuffle(a, b, [0, 8, 2, 10, 4, 12, 6, 14], [1, 9, 3, 11, 5, 13, 7, 15])
    2 => shuffle(a, b, [0, 1, 8, 9, 4, 5, 12, 13], [2, 3, 10, 11, 6, 7, 14, 15])
    else => shuffle(a, b, [0, 1, 2, 3, 8, 9, 10, 11], [4, 5, 6, 7, 12, 13, 14, 15])
  }
}

// Interleaves two rows, within each group of lanes.
inline fn zip<R: Row>(a: R, b: R, group: Int) -> (R, R) {
  match group {
    2 => exchange(a, b, 1)
    4 => shuffle(a, b, [0, 8, 1, 9, 4, 12, 5, 13], [2, 10, 3, 11, 6, 14, 7, 15])
    else => shuffle(a, b, [0, 8, 1, 9, 2, 10, 3, 11], [4, 12, 5, 13, 6, 14, 7, 15])
  }
}

// Reverses each group of lanes.
inline fn mirrored<R: Row>(row: R, group: Int) -> R {
  match group {
    2 => row.shuffled(row, [1, 0, 3, 2, 5, 4, 7, 6])
    4 => row.shuffled(row, [3, 2, 1, 0, 7, 6, 5, 4])
    else => row.shuffled(row, [7, 6, 5, 4, 3, 2, 1, 0])
  }
}

inline fn shuffle<R: Row>(a: R, b: R, first: Picks, second: Picks) -> (R, R) {
  (a.shuffled(b, first), a.shuffled(b, second))
}

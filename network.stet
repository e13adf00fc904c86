// The bitonic networks that sort a block of keys, and split two blocks into lower and upper halves.
//
// A network makes the same comparisons whatever the keys are, so it has no branches to mispredict,
// and makes eight comparisons at a time in vector registers.
//
// A block is eight rows of eight lanes, and is sorted down its columns: key number n is in row
// n % 8 of lane n / 8. Keys can only be compared with the same lane of another row, and that order
// needs the fewest moves between lanes.

part proofs/network

import ./lists

pub const lanes = 8
pub const block_rows = 8
pub const block_size = block_rows * lanes

pub type Lane = Int where 0 <= it < lanes

// Claims compare keys by their ranks. Each key has its own, and an earlier key has a lower one.
pub type Rank = i128

// Eight keys, in registers.
pub trait Row: Plain {
  type Key: Plain
  spec rank_of(key: Self.Key) -> Rank
  spec rank(self, lane: Lane) -> Rank

  key(self, lane: Lane) -> Self.Key
    claim Self.rank_of(result) == @rank(lane)

  is_before(a: Self.Key, b: Self.Key) -> Bool
    claim result == (Self.rank_of(a) < Self.rank_of(b))

  // Returns a row with the earlier key of each lane, and a row with the later one.
  in_order(self, other: Self) -> (Self, Self)
    claim every k in 0..lanes { result.0.rank(k) == min(@rank(k), other.rank(k)) }
    claim every k in 0..lanes { result.1.rank(k) == max(@rank(k), other.rank(k)) }

  shuffled(self, other: Self, picks: Picks) -> Self
    claim every k in 0..lanes {
      if 0 <= picks[k] < 2 * lanes {
        result.rank(k)
          == if picks[k] < lanes { @rank(picks[k]) } else { other.rank(picks[k] - lanes) }
      }
    }
}

pub type Rows<R: Row> = [R; block_rows]

// For each lane of a new row, the lane of two other rows that it comes from. The second row's lanes
// are numbered from 8.
pub type Picks = [Int; lanes]

pub inline fn pick<N: Plain>(a: [N; lanes], b: [N; lanes], picks: Picks) -> [N; lanes] {
  var picked = a
  for k in 0..lanes {
    picked[k] = if picks[k] < lanes { a[picks[k]] } else { b[picks[k] - lanes] }
  }

  picked
}

// Takes two sorted blocks, and returns the lower and the upper half of their keys, both sorted.
pub inline fn split<R: Row>(low: Rows<R>, high: Rows<R>) -> (Rows<R>, Rows<R>) {
  claim if is_sorted(low) and is_sorted(high) {
    is_sorted(result.0) and is_sorted(result.1) and last_rank(result.0) <= first_rank(result.1)
  }

  claim every rank: Rank {
    copies(result.0, rank) + copies(result.1, rank) == copies(low, rank) + copies(high, rank)
  }

  // One block forward and the other backward make a bitonic sequence: it rises, and then falls.
  // Each stage compares keys that are half as far apart as the last did: 64, then 32 to 8 across
  // the lanes, and then 4 to 1 down the rows.
  var lower = [low[0]; block_rows], upper = [high[0]; block_rows]
  for i in 0..block_rows {
    (lower[i], upper[i]) = split_rows(low[i], high[block_rows - 1 - i])
  }

  spec across = (lower, upper)
  merge_columns(edit lower)
  merge_columns(edit upper)
  proof if is_sorted(low) and is_sorted(high) { split_sorts(low, high, across, (lower, upper)) }
  (lower, upper)
}

// Takes two sorted rows, and returns the lower and the upper half of their keys, both sorted.
inline fn split_rows<R: Row>(low: R, high: R) -> (R, R) {
  claim has_same_keys(result, low, high)
  claim are_split(result, low, high)

  (lower, upper) = ordered(low, mirrored(high, 8))
  halves = sort_rows(lower, upper)
  proof rows_are_split(low, high, (lower, upper), halves)
  halves
}

// Sorts two rows, which have to be bitonic.
inline fn sort_rows<R: Row>(first: R, second: R) -> (R, R) {
  claim has_same_keys(result, first, second)
  claim sorts_row(result.0, first) and sorts_row(result.1, second)

  var (a, b) = order_lanes(first, second, 4)
  (a, b) = order_lanes(a, b, 2)
  (a, b) = order_lanes(a, b, 1)
  zip(a, b, 8)
}

// Returns a block's keys in order.
pub inline fn sorted<R: Row>(block: Rows<R>) -> Rows<R> {
  claim is_sorted(result)
  claim every rank: Rank { copies(result, rank) == copies(block, rank) }

  var rows = loaded(block)
  sort_columns(edit rows)
  merge_lanes(edit rows, 1)
  merge_lanes(edit rows, 2)
  merge_lanes(edit rows, 3)
  rows
}

// Turns a block's columns into rows, so that sorted keys can be read along each row in turn.
pub inline fn transposed<R: Row>(block: Rows<R>) -> Rows<R> {
  claim every i in 0..block_rows {
    every k in 0..lanes { result[i].rank(k) == block[k].rank(i) }
  }

  claim every rank: Rank { copies(result, rank) == copies(block, rank) }

  var rows = loaded(block)
  for i in 0..4 { (rows[i], rows[i + 4]) = exchange(rows[i], rows[i + 4], 4) }
  for i in 0..2 {
    (rows[i], rows[i + 2]) = exchange(rows[i], rows[i + 2], 2)
    (rows[i + 4], rows[i + 6]) = exchange(rows[i + 4], rows[i + 6], 2)
  }

  for i in 0..4 {
    (rows[2 * i], rows[2 * i + 1]) = exchange(rows[2 * i], rows[2 * i + 1], 1)
  }

  rows
}

// Blocks go in and out of registers a row at a time. If one is copied whole, the compiler may work
// in its memory instead, and store every stage of a network.
inline fn loaded<R: Row>(block: Rows<R>) -> Rows<R> {
  claim identical(result, block)

  var rows = [block[0]; block_rows]
  store(block, edit rows)
  rows
}

pub inline fn store<R: Row>(rows: Rows<R>, edit block: Rows<R>) {
  claim identical(block, rows)

  for i in 0..block_rows { block[i] = rows[i] }
}

// This is the smallest network for eight keys.
inline fn sort_columns<R: Row>(edit rows: Rows<R>) {
  claim has_sorted_groups(rows, 1)
  claim every rank: Rank { copies(rows, rank) == copies(old rows, rank) }

  order_as_cubes(edit rows)
  sort_cubes(edit rows)
}

inline fn order_as_cubes<R: Row>(edit rows: Rows<R>) {
  claim every k in 0..lanes { is_cube(rows, k) }
  claim every rank: Rank { copies(rows, rank) == copies(old rows, rank) }

  for i in 0..2 {
    order(edit rows, i, i + 2)
    order(edit rows, i + 4, i + 6)
  }

  for i in 0..4 { order(edit rows, i, i + 4) }
  for i in 0..4 { order(edit rows, 2 * i, 2 * i + 1) }
}

inline fn sort_cubes<R: Row>(edit rows: Rows<R>) {
  proved require every k in 0..lanes { is_cube(rows, k) }
  claim has_sorted_groups(rows, 1)
  claim every rank: Rank { copies(rows, rank) == copies(old rows, rank) }

  for i in 2..4 { order(edit rows, i, i + 2) }
  for i in 0..2 { order(edit rows, 2 * i + 1, 2 * i + 4) }
  for i in 0..3 { order(edit rows, 2 * i + 1, 2 * i + 2) }
}

// Sorts each group of 2^stages lanes, whose two halves have to be sorted. As in `split`, each key
// first meets its mirror image, which is in the opposite row.
inline fn merge_lanes<R: Row>(edit rows: Rows<R>, stages: Int) {
  proved require 1 <= stages <= 3 and has_sorted_groups(rows, 1 << (stages - 1))
  claim has_sorted_groups(rows, 1 << stages)
  claim every rank: Rank { copies(rows, rank) == copies(old rows, rank) }

  for i in 0..block_rows / 2 {
    opposite = block_rows - 1 - i
    (rows[i], rows[opposite]) = merge_rows(rows[i], rows[opposite], 1 << stages)
  }

  spec across = rows
  merge_columns(edit rows)
  proof merging_sorts(old rows, across, rows, 1 << stages)
}

// In each group of lanes, merges the first half of each row with the second half of the other.
inline fn merge_rows<R: Row>(row: R, opposite: R, group: Int) -> (R, R) {
  proved require group == 2 or group == 4 or group == 8
  claim has_same_keys(result, row, opposite)
  claim are_merged(result.0, row, opposite, group) and are_merged(result.1, opposite, row, group)

  var (a, b) = ordered(row, mirrored(opposite, group))
  if group >= 8 { (a, b) = order_lanes(a, b, 2) }
  if group >= 4 { (a, b) = order_lanes(a, b, 1) }
  zip(a, b, group)
}

// Sorts each column, which has to be bitonic.
inline fn merge_columns<R: Row>(edit rows: Rows<R>) {
  claim has_merged_columns(rows, old rows)
  claim every rank: Rank { copies(rows, rank) == copies(old rows, rank) }

  for i in 0..4 { order(edit rows, i, i + 4) }
  for i in 0..2 {
    order(edit rows, i, i + 2)
    order(edit rows, i + 4, i + 6)
  }

  for i in 0..4 { order(edit rows, 2 * i, 2 * i + 1) }
}

inline fn order<R: Row>(edit rows: Rows<R>, low: Int, high: Int) {
  proved require low != high
  claim every rank: Rank { copies(rows, rank) == copies(old rows, rank) }

  (rows[low], rows[high]) = ordered(rows[low], rows[high])
}

inline fn ordered<R: Row>(a: R, b: R) -> (R, R) {
  claim has_same_keys(result, a, b)

  pair = a.in_order(b)
  prove every rank: Rank {
    every k in 0..lanes {
      lane_copies(pair.0, k, rank) + lane_copies(pair.1, k, rank)
        == lane_copies(a, k, rank) + lane_copies(b, k, rank)
    }
  }

  pair
}

// Compares the keys of each row that are `distance` lanes apart. The earlier ones end up in the
// first row and the later ones in the second, and they stay there until a `zip`.
inline fn order_lanes<R: Row>(a: R, b: R, distance: Int) -> (R, R) {
  (left, right) = exchange(a, b, distance)
  ordered(left, right)
}

// Swaps every other run of `distance` lanes in `a` with the run before it in `b`.
inline fn exchange<R: Row>(a: R, b: R, distance: Int) -> (R, R) {
  claim has_same_keys(result, a, b)

  match distance {
    1 => shuffle(a, b, [0, 8, 2, 10, 4, 12, 6, 14], [1, 9, 3, 11, 5, 13, 7, 15])
    2 => shuffle(a, b, [0, 1, 8, 9, 4, 5, 12, 13], [2, 3, 10, 11, 6, 7, 14, 15])
    else => shuffle(a, b, [0, 1, 2, 3, 8, 9, 10, 11], [4, 5, 6, 7, 12, 13, 14, 15])
  }
}

// Interleaves two rows, within each group of lanes.
inline fn zip<R: Row>(a: R, b: R, group: Int) -> (R, R) {
  claim has_same_keys(result, a, b)

  match group {
    2 => exchange(a, b, 1)
    4 => shuffle(a, b, [0, 8, 1, 9, 4, 12, 5, 13], [2, 10, 3, 11, 6, 14, 7, 15])
    else => shuffle(a, b, [0, 8, 1, 9, 2, 10, 3, 11], [4, 12, 5, 13, 6, 14, 7, 15])
  }
}

// Reverses each group of lanes.
inline fn mirrored<R: Row>(row: R, group: Int) -> R {
  claim every rank: Rank { row_copies(result, rank) == row_copies(row, rank) }

  match group {
    2 => row.shuffled(row, [1, 0, 3, 2, 5, 4, 7, 6])
    4 => row.shuffled(row, [3, 2, 1, 0, 7, 6, 5, 4])
    else => row.shuffled(row, [7, 6, 5, 4, 3, 2, 1, 0])
  }
}

inline fn shuffle<R: Row>(a: R, b: R, first: Picks, second: Picks) -> (R, R) {
  (a.shuffled(b, first), a.shuffled(b, second))
}

// Whether a block's keys are in order down its columns.
pub spec fn is_sorted<R: Row>(rows: Rows<R>) -> Bool { has_sorted_groups(rows, lanes) }

// The rank of key number `at`, counting down the columns.
pub spec fn rank_at<R: Row>(rows: Rows<R>, at: Int) -> Rank {
  require 0 <= at < block_size

  rows[at % block_rows].rank(at / block_rows)
}

pub spec fn first_rank<R: Row>(rows: Rows<R>) -> Rank { rows[0].rank(0) }

pub spec fn last_rank<R: Row>(rows: Rows<R>) -> Rank { rows[block_rows - 1].rank(lanes - 1) }

// How many of a block's keys have a rank.
pub spec fn copies<R: Row>(rows: Rows<R>, rank: Rank) -> Int {
  row_copies(rows[0], rank)
    + row_copies(rows[1], rank)
    + row_copies(rows[2], rank)
    + row_copies(rows[3], rank)
    + row_copies(rows[4], rank)
    + row_copies(rows[5], rank)
    + row_copies(rows[6], rank)
    + row_copies(rows[7], rank)
}

// The ranks of a block's keys, along each row in turn.
pub spec fn ranks_of<R: Row>(rows: Rows<R>) -> [Rank] {
  opaque

  claim result.size == block_size
  claim every at in 0..block_size { result[at] == rows[at / lanes].rank(at % lanes) }

  range_list(0, block_size).map(at => rows[at / lanes].rank(at % lanes))
}

// Why the networks sort, and keep their keys.
//
// Take any limit, and look only at which keys are below it. A sorted run is then *cut*: its first
// few keys are below the limit, and the rest aren't. Each stage is shown to turn runs that are cut
// at c and d into one that's cut at c + d. A run that's cut at every limit is sorted.

part of network

type Column = [Rank; block_rows]

spec fn row_copies<R: Row>(row: R, rank: Rank) -> Int {
  opaque
  lane_copies(row, 0, rank)
    + lane_copies(row, 1, rank)
    + lane_copies(row, 2, rank)
    + lane_copies(row, 3, rank)
    + lane_copies(row, 4, rank)
    + lane_copies(row, 5, rank)
    + lane_copies(row, 6, rank)
    + lane_copies(row, 7, rank)
}

spec fn lane_copies<R: Row>(row: R, lane: Lane, rank: Rank) -> Int {
  opaque
  Int(row.rank(lane) == rank)
}

spec fn has_same_keys<R: Row>(pair: (R, R), a: R, b: R) -> Bool {
  every rank: Rank {
    row_copies(pair.0, rank) + row_copies(pair.1, rank) == row_copies(a, rank) + row_copies(b, rank)
  }
}

// Whether each group of lanes is sorted down its columns.
spec fn has_sorted_groups<R: Row>(rows: Rows<R>, group: Int) -> Bool {
  opaque

  require group > 0

  (every k in 0..lanes {
    every i in 1..block_rows { rows[i - 1].rank(k) <= rows[i].rank(k) }
  })
    and every k in 1..lanes {
      k % group == 0 or rows[block_rows - 1].rank(k - 1) <= rows[0].rank(k)
    }
}

spec fn is_group(from: Int, width: Int) -> Bool {
  (width == 1 or width == 2 or width == 4 or width == 8) and 0 <= from < lanes and from % width == 0
}

// Whether a column's keys rise along each edge of a cube, whose corners are the rows' numbers.
spec fn is_cube<R: Row>(rows: Rows<R>, lane: Lane) -> Bool {
  (every i in 0..4 { rows[i].rank(lane) <= rows[i + 4].rank(lane) })
    and (every i in 0..2 { rows[i].rank(lane) <= rows[i + 2].rank(lane) })
    and (every i in 4..6 { rows[i].rank(lane) <= rows[i + 2].rank(lane) })
    and every i in 0..4 { rows[2 * i].rank(lane) <= rows[2 * i + 1].rank(lane) }
}

// Whether just the first `count` of some lanes are below a limit.
spec fn is_cut<R: Row>(row: R, from: Int, width: Int, limit: Rank, count: Int) -> Bool {
  every k in 0..lanes {
    if from <= k < from + width { (row.rank(k) < limit) == (k - from < count) }
  }
}

// How many of a row's keys are among the first `count` of a group.
spec fn share(count: Int, row: Int) -> Int { count / block_rows + Int(row < count % block_rows) }

spec fn is_group_cut<R: Row>(
  rows: Rows<R>,
  from: Int,
  width: Int,
  limit: Rank,
  count: Int,
) -> Bool {
  every i in 0..block_rows { is_cut(rows[i], from, width, limit, share(count, i)) }
}

// Where a sorted group is cut.
spec fn count_below<R: Row>(rows: Rows<R>, from: Int, width: Int, limit: Rank) -> Int {
  opaque

  require 0 <= from and 0 < width and from + width <= lanes
  claim 0 <= result <= block_rows * width
  claim every n in 0..result { rank_at(rows, block_rows * from + n) < limit }
  claim result == block_rows * width or rank_at(rows, block_rows * from + result) >= limit

  for n in 0..block_rows * width {
    if rank_at(rows, block_rows * from + n) >= limit { return n }
  }

  block_rows * width
}

proof fn group_rises<R: Row>(rows: Rows<R>, from: Int, width: Int, a: Int, b: Int) {
  require is_group(from, width), has_sorted_groups(rows, width)
  require block_rows * from <= a <= b < block_rows * (from + width)
  decreases b
  claim rank_at(rows, a) <= rank_at(rows, b)

  if a < b { group_rises(rows, from, width, a, b - 1) }
}

proof fn group_is_cut<R: Row>(rows: Rows<R>, from: Int, width: Int, limit: Rank) {
  require is_group(from, width), has_sorted_groups(rows, width)
  claim is_group_cut(rows, from, width, limit, count_below(rows, from, width, limit))

  count = count_below(rows, from, width, limit)
  prove every i in 0..block_rows {
    every k in from..from + width { (rows[i].rank(k) < limit) == (k - from < share(count, i)) }
  } by {
    n = block_rows * (k - from) + i
    prove rows[i].rank(k) == rank_at(rows, block_rows * from + n)
    if n >= count {
      group_rises(rows, from, width, block_rows * from + count, block_rows * from + n)
    }
  }
}

// Whether the keys that are below a limit are the first `top` and the last `bottom` of a column. At
// a `base` of 0 a key has to be among either, and at 1 among both.
spec fn is_bitonic(column: Column, limit: Rank, top: Int, bottom: Int, base: Int) -> Bool {
  every i in 0..block_rows {
    (column[i] < limit) == (base < Int(i < top) + Int(block_rows - 1 - i < bottom))
  }
}

spec fn is_bitonic_row<R: Row>(row: R, limit: Rank, top: Int, bottom: Int, base: Int) -> Bool {
  every k in 0..lanes {
    (row.rank(k) < limit) == (base < Int(k < top) + Int(lanes - 1 - k < bottom))
  }
}

spec fn column_of<R: Row>(rows: Rows<R>, k: Lane) -> Column {
  [
    rows[0].rank(k),
    rows[1].rank(k),
    rows[2].rank(k),
    rows[3].rank(k),
    rows[4].rank(k),
    rows[5].rank(k),
    rows[6].rank(k),
    rows[7].rank(k),
  ]
}

spec fn min_max(a: Rank, b: Rank) -> (Rank, Rank) { (min(a, b), max(a, b)) }

// What `merge_columns` does to one column. Plain numbers are much quicker to reason about.
spec fn merged(column: Column) -> Column {
  var (a, e) = min_max(column[0], column[4])
  var (b, f) = min_max(column[1], column[5])
  var (c, g) = min_max(column[2], column[6])
  var (d, h) = min_max(column[3], column[7])
  (a, c) = min_max(a, c)
  (b, d) = min_max(b, d)
  (e, g) = min_max(e, g)
  (f, h) = min_max(f, h)
  [min(a, b), max(a, b), min(c, d), max(c, d), min(e, f), max(e, f), min(g, h), max(g, h)]
}

proof fn merged_is_cut(column: Column, limit: Rank, top: Int, bottom: Int, base: Int) {
  require 0 <= top < block_rows,
    0 <= bottom < block_rows,
    is_bitonic(column, limit, top, bottom, base)
  claim every i in 0..block_rows {
    (merged(column)[i] < limit) == (block_rows * base + i < top + bottom)
  }
}

// These say what each stage does.

spec fn has_merged_columns<R: Row>(after: Rows<R>, before: Rows<R>) -> Bool {
  opaque
  every k in 0..lanes { column_of(after, k) == merged(column_of(before, k)) }
}

proof fn column_is_cut<R: Row>(
  across: Rows<R>,
  after: Rows<R>,
  lane: Lane,
  place: Int,
  limit: Rank,
  a: Int,
  b: Int,
) {
  require has_merged_columns(after, across), a >= 0, b >= 0
  require every i in 0..block_rows {
    (across[i].rank(lane) < limit) == (place < share(a, i) + share(b, block_rows - 1 - i))
  }

  claim every i in 0..block_rows {
    (after[i].rank(lane) < limit) == (block_rows * place + i < a + b)
  }

  base = place - a / block_rows - b / block_rows
  merged_is_cut(column_of(across, lane), limit, a % block_rows, b % block_rows, base)
}

spec fn sorts_row<R: Row>(after: R, before: R) -> Bool {
  opaque
  every limit: Rank {
    every top in 0..=lanes {
      every bottom in 0..=lanes {
        every base in 0..2 {
          if is_bitonic_row(before, limit, top, bottom, base) {
            is_cut(after, 0, lanes, limit, top + bottom - lanes * base)
          }
        }
      }
    }
  }
}

proof fn row_is_cut<R: Row>(after: R, before: R, limit: Rank, top: Int, bottom: Int, base: Int) {
  require sorts_row(after, before), 0 <= top <= lanes, 0 <= bottom <= lanes, 0 <= base < 2
  require is_bitonic_row(before, limit, top, bottom, base)
  claim is_cut(after, 0, lanes, limit, top + bottom - lanes * base)
}

spec fn are_split<R: Row>(pair: (R, R), a: R, b: R) -> Bool {
  opaque
  every limit: Rank {
    every c in 0..=lanes {
      every d in 0..=lanes {
        if is_cut(a, 0, lanes, limit, c) and is_cut(b, 0, lanes, limit, d) {
          is_cut(pair.0, 0, lanes, limit, c + d) and is_cut(pair.1, 0, lanes, limit, c + d - lanes)
        }
      }
    }
  }
}

spec fn are_merged<R: Row>(row: R, a: R, b: R, group: Int) -> Bool {
  opaque

  require group > 0

  half = group / 2
  every from in 0..lanes {
    every limit: Rank {
      every c in 0..=half {
        every d in 0..=half {
          if from % group == 0
              and is_cut(a, from, half, limit, c)
              and is_cut(b, from + half, half, limit, d) {
            is_cut(row, from, group, limit, c + d)
          }
        }
      }
    }
  }
}

// These put the stages together. In each, `across` is the state between two stages.

proof fn rows_are_split<R: Row>(a: R, b: R, across: (R, R), after: (R, R)) {
  require every k in 0..lanes { across.0.rank(k) == min(a.rank(k), b.rank(lanes - 1 - k)) }
  require every k in 0..lanes { across.1.rank(k) == max(a.rank(k), b.rank(lanes - 1 - k)) }
  require sorts_row(after.0, across.0), sorts_row(after.1, across.1)
  claim are_split(after, a, b)

  prove every limit: Rank {
    every c in 0..=lanes {
      every d in 0..=lanes {
        if is_cut(a, 0, lanes, limit, c) and is_cut(b, 0, lanes, limit, d) {
          is_cut(after.0, 0, lanes, limit, c + d)
            and is_cut(after.1, 0, lanes, limit, c + d - lanes)
        }
      }
    }
  } by {
    row_is_cut(after.0, across.0, limit, c, d, 0)
    row_is_cut(after.1, across.1, limit, c, d, 1)
  }
}

proof fn split_is_cut<R: Row>(
  low: Rows<R>,
  high: Rows<R>,
  across: (Rows<R>, Rows<R>),
  after: (Rows<R>, Rows<R>),
  limit: Rank,
) {
  require is_sorted(low), is_sorted(high)
  require every i in 0..block_rows {
    are_split((across.0[i], across.1[i]), low[i], high[block_rows - 1 - i])
  }

  require has_merged_columns(after.0, across.0), has_merged_columns(after.1, across.1)

  (a, b) = (count_below(low, 0, lanes, limit), count_below(high, 0, lanes, limit))
  claim every k in 0..lanes {
    every i in 0..block_rows { (after.0[i].rank(k) < limit) == (block_rows * k + i < a + b) }
  }

  claim every k in 0..lanes {
    every i in 0..block_rows {
      (after.1[i].rank(k) < limit) == (block_rows * (lanes + k) + i < a + b)
    }
  }

  group_is_cut(low, 0, lanes, limit)
  group_is_cut(high, 0, lanes, limit)
  prove every i in 0..block_rows {
    count = share(a, i) + share(b, block_rows - 1 - i)
    is_cut(across.0[i], 0, lanes, limit, count)
      and is_cut(across.1[i], 0, lanes, limit, count - lanes)
  }

  prove every k in 0..lanes {
    every i in 0..block_rows { (after.0[i].rank(k) < limit) == (block_rows * k + i < a + b) }
  } by {
    column_is_cut(across.0, after.0, k, k, limit, a, b)
  }

  prove every k in 0..lanes {
    every i in 0..block_rows {
      (after.1[i].rank(k) < limit) == (block_rows * (lanes + k) + i < a + b)
    }
  } by {
    column_is_cut(across.1, after.1, k, lanes + k, limit, a, b)
  }
}

proof fn split_sorts<R: Row>(
  low: Rows<R>,
  high: Rows<R>,
  across: (Rows<R>, Rows<R>),
  after: (Rows<R>, Rows<R>),
) {
  require is_sorted(low), is_sorted(high)
  require every i in 0..block_rows {
    are_split((across.0[i], across.1[i]), low[i], high[block_rows - 1 - i])
  }

  require has_merged_columns(after.0, across.0), has_merged_columns(after.1, across.1)
  claim is_sorted(after.0) and is_sorted(after.1) and last_rank(after.0) <= first_rank(after.1)

  prove every k in 0..lanes {
    every i in 1..block_rows { after.0[i - 1].rank(k) <= after.0[i].rank(k) }
  } by {
    split_is_cut(low, high, across, after, after.0[i - 1].rank(k))
  }

  prove every k in 0..lanes {
    every i in 1..block_rows { after.1[i - 1].rank(k) <= after.1[i].rank(k) }
  } by {
    split_is_cut(low, high, across, after, after.1[i - 1].rank(k))
  }

  prove every k in 1..lanes { after.0[7].rank(k - 1) <= after.0[0].rank(k) } by {
    split_is_cut(low, high, across, after, after.0[7].rank(k - 1))
  }

  prove every k in 1..lanes { after.1[7].rank(k - 1) <= after.1[0].rank(k) } by {
    split_is_cut(low, high, across, after, after.1[7].rank(k - 1))
  }

  split_is_cut(low, high, across, after, last_rank(after.0))
}

proof fn merged_keys_rise<R: Row>(
  before: Rows<R>,
  across: Rows<R>,
  after: Rows<R>,
  from: Int,
  group: Int,
  i: Int,
  k: Int,
  j: Int,
  l: Int,
) {
  require is_group(from, group), group > 1, has_sorted_groups(before, group / 2)
  require every r in 0..block_rows {
    are_merged(across[r], before[r], before[block_rows - 1 - r], group)
  }

  require has_merged_columns(after, across)
  require 0 <= i < block_rows, 0 <= j < block_rows, from <= k <= l < from + group, k < l or i < j
  claim after[i].rank(k) <= after[j].rank(l)

  half = group / 2
  limit = after[i].rank(k)
  prove is_group(from, half) and is_group(from + half, half) and from + group <= lanes

  (a, b) = (count_below(before, from, half, limit), count_below(before, from + half, half, limit))
  group_is_cut(before, from, half, limit)
  group_is_cut(before, from + half, half, limit)
  prove every r in 0..block_rows {
    is_cut(across[r], from, group, limit, share(a, r) + share(b, block_rows - 1 - r))
  }

  column_is_cut(across, after, k, k - from, limit, a, b)
  column_is_cut(across, after, l, l - from, limit, a, b)
}

proof fn merging_sorts<R: Row>(before: Rows<R>, across: Rows<R>, after: Rows<R>, group: Int) {
  require group == 2 or group == 4 or group == 8, has_sorted_groups(before, group / 2)
  require every r in 0..block_rows {
    are_merged(across[r], before[r], before[block_rows - 1 - r], group)
  }

  require has_merged_columns(after, across)
  claim has_sorted_groups(after, group)

  prove every k in 0..lanes {
    every i in 1..block_rows { after[i - 1].rank(k) <= after[i].rank(k) }
  } by {
    merged_keys_rise(before, across, after, k - k % group, group, i - 1, k, i, k)
  }

  prove every k in 1..lanes {
    if k % group != 0 { after[7].rank(k - 1) <= after[0].rank(k) }
  } by {
    merged_keys_rise(before, across, after, k - k % group, group, 7, k - 1, 0, k)
  }
}

// These are for the heap, which thinks of a block as a list of ranks.

pub proof fn copies_are_counted<R: Row>(rows: Rows<R>, rank: Rank) {
  claim ranks_of(rows).count_of(rank) == copies(rows, rank)

  ranks = ranks_of(rows)
  prove every i in 0..block_rows {
    ranks[..lanes * (i + 1)].count_of(rank)
      == ranks[..lanes * i].count_of(rank) + row_copies(rows[i], rank)
  } by {
    prove every k in 0..lanes {
      ranks[..lanes * i + k + 1].count_of(rank)
        == ranks[..lanes * i + k].count_of(rank) + lane_copies(rows[i], k, rank)
    }
  }
}

pub proof fn keys_rise<R: Row>(rows: Rows<R>, a: Int, b: Int) {
  require is_sorted(rows), 0 <= a <= b < block_size
  claim rank_at(rows, a) <= rank_at(rows, b)

  group_rises(rows, 0, lanes, a, b)
}

pub proof fn ends_are_bounds<R: Row>(rows: Rows<R>) {
  require is_sorted(rows)
  claim copies(rows, first_rank(rows)) > 0 and copies(rows, last_rank(rows)) > 0
  claim first_rank(rows) < last_rank(rows) or copies(rows, first_rank(rows)) > 1
  claim every rank: Rank {
    copies(rows, rank) == 0
      or (copies(rows, rank) > 0 and first_rank(rows) <= rank <= last_rank(rows))
  }

  ranks = ranks_of(rows)
  prove every at in 0..block_size { first_rank(rows) <= ranks[at] <= last_rank(rows) } by {
    down = block_rows * (at % lanes) + at / lanes
    keys_rise(rows, 0, down)
    keys_rise(rows, down, block_size - 1)
  }

  prove every rank: Rank { copies(rows, rank) == ranks.count_of(rank) } by {
    copies_are_counted(rows, rank)
  }
}

pub proof fn same_copies_are_reordered<R: Row>(a: Rows<R>, b: Rows<R>) {
  require every rank: Rank { copies(a, rank) == copies(b, rank) }
  claim is_permutation(ranks_of(a), ranks_of(b))

  prove every rank: Rank { ranks_of(a).count_of(rank) == ranks_of(b).count_of(rank) } by {
    copies_are_counted(a, rank)
  }
}

// A sorted block's transpose has the same keys, in order along its rows.
pub proof fn reading_keeps_order<R: Row>(sorted: Rows<R>, rows: Rows<R>) {
  require is_sorted(sorted)
  require every i in 0..block_rows {
    every k in 0..lanes { rows[i].rank(k) == sorted[k].rank(i) }
  }

  require every rank: Rank { copies(rows, rank) == copies(sorted, rank) }
  claim is_permutation(ranks_of(rows), ranks_of(sorted))
  claim every at in 0..block_size { ranks_of(rows)[at] == rank_at(sorted, at) }
  claim every b in 0..block_size {
    every a in 0..b { ranks_of(rows)[a] <= ranks_of(rows)[b] }
  } by {
    keys_rise(sorted, a, b)
  }

  same_copies_are_reordered(rows, sorted)
}

// Where the halves of two sorted blocks start and end.
pub proof fn halves_have_ends<R: Row>(low: Rows<R>, high: Rows<R>, lower: Rows<R>, upper: Rows<R>) {
  require is_sorted(low), is_sorted(high)
  require is_sorted(lower), is_sorted(upper), last_rank(lower) <= first_rank(upper)
  require every rank: Rank {
    copies(lower, rank) + copies(upper, rank) == copies(low, rank) + copies(high, rank)
  }

  claim min(first_rank(low), first_rank(high)) <= first_rank(lower)
  claim last_rank(lower) <= last_rank(low)
    and last_rank(upper) == max(last_rank(low), last_rank(high))

  ends_are_bounds(low)
  ends_are_bounds(high)
  ends_are_bounds(lower)
  ends_are_bounds(upper)
  if last_rank(lower) > last_rank(low) {
    // Then all of `low` would be in `lower`, which would have no room for its own last key.
    prove every rank: Rank {
      ranks_of(low).count_of(rank) <= ranks_of(lower).count_of(rank)
    }

    copies_are_counted(low, last_rank(lower))
    copies_are_counted(lower, last_rank(lower))
    lists.part_is_smaller(ranks_of(low), ranks_of(lower), last_rank(lower))
  }
}

// The transpose of a block that's in order along its rows is sorted.
pub proof fn writing_keeps_order<R: Row>(rows: Rows<R>, sorted: Rows<R>) {
  require every at in 1..block_size { ranks_of(rows)[at - 1] <= ranks_of(rows)[at] }
  require every i in 0..block_rows {
    every k in 0..lanes { sorted[i].rank(k) == rows[k].rank(i) }
  }

  require every rank: Rank { copies(sorted, rank) == copies(rows, rank) }
  claim is_sorted(sorted) and is_permutation(ranks_of(sorted), ranks_of(rows))

  same_copies_are_reordered(sorted, rows)
  prove every i in 0..block_rows {
    every k in 0..lanes { sorted[i].rank(k) == ranks_of(rows)[lanes * k + i] }
  }

  unfold has_sorted_groups(sorted, lanes)
}

pub proof fn same_order_is_sorted<R: Row>(before: Rows<R>, after: Rows<R>) {
  require is_sorted(before)
  require every k in 0..lanes {
    every i in 1..block_rows {
      if before[i - 1].rank(k) <= before[i].rank(k) { after[i - 1].rank(k) <= after[i].rank(k) }
    }
  }

  require every k in 1..lanes {
    if before[7].rank(k - 1) <= before[0].rank(k) { after[7].rank(k - 1) <= after[0].rank(k) }
  }

  claim is_sorted(after)
}

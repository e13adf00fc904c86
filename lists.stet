// Definitions and lemmas about lists, which only proofs use.

pub spec fn has_no_repeats<T: Exact>(items: [T]) -> Bool {
  opaque

  every item in items { items.count_of(item) == 1 }
}

pub proof fn parts_have_no_repeats<T: Exact>(whole: [T], piece: [T], rest: [T]) {
  require has_no_repeats(whole), is_permutation(whole, piece + rest)
  claim has_no_repeats(piece) and has_no_repeats(rest)
}

pub proof fn reordering_adds_no_repeats<T: Exact>(before: [T], after: [T]) {
  require has_no_repeats(before), is_permutation(after, before)
  claim has_no_repeats(after)
}

// A list that's part of another is smaller, by at least the copies of an item that it lacks.
pub proof fn part_is_smaller<T: Exact>(piece: [T], whole: [T], item: T) {
  require every x in piece { piece.count_of(x) <= whole.count_of(x) }
  decreases piece.size
  claim piece.size - piece.count_of(item) <= whole.size - whole.count_of(item)

  if piece.last() is some(last) {
    rest = piece[..piece.size - 1]
    at = whole.find(last) else 0
    part_is_smaller(rest, whole.without(at), item)
  }
}

// A list with no repeats is no larger than one that has all of its items, and if it's as large, it
// has the same ones.
pub proof fn distinct_items_take_room<T: Exact>(piece: [T], whole: [T]) {
  require has_no_repeats(piece), every item in piece { whole.has(item) }
  claim piece.size < whole.size or is_permutation(whole, piece)

  if piece.size >= whole.size {
    prove every item in whole { whole.count_of(item) == piece.count_of(item) } by {
      part_is_smaller(piece, whole, item)
    }
  }
}

pub proof fn no_repeats_are_distinct<T: Exact>(items: [T]) {
  decreases items.size
  claim has_no_repeats(items) == every b in 0..items.size {
    every a in 0..b { items[a] != items[b] }
  }

  unfold has_no_repeats(items)
  if not has_no_repeats(items) and not items.is_empty() {
    no_repeats_are_distinct(items[..items.size - 1])
  }
}

pub proof fn same_items_are_reordered<T: Exact>(a: [T], b: [T]) {
  require has_no_repeats(a), has_no_repeats(b)
  require (every item in a { b.has(item) }), every item in b { a.has(item) }
  claim is_permutation(a, b)
}

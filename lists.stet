// Definitions and lemmas about lists, which only proofs use.

pub spec fn has_no_repeats<T: Exact>(items: [T]) -> Bool {
  opaque

  every item in items { items.count_of(item) == 1 }
}

pub proof fn is_there_once<T: Exact>(items: [T], item: T) {
  require has_no_repeats(items)
  claim items.count_of(item) <= 1

  unfold has_no_repeats(items)
}

pub proof fn parts_have_no_repeats<T: Exact>(whole: [T], piece: [T], rest: [T]) {
  require has_no_repeats(whole), is_permutation(whole, piece + rest)
  claim has_no_repeats(piece) and has_no_repeats(rest)

  prove every item in piece { piece.count_of(item) == 1 } by {
    is_there_once(whole, item)
    permutation_count_of(whole, piece + rest, item)
    count_of_positive(piece, item)
  }

  prove every item in rest { rest.count_of(item) == 1 } by {
    is_there_once(whole, item)
    permutation_count_of(whole, piece + rest, item)
    count_of_positive(rest, item)
  }

  unfold has_no_repeats(piece)
  unfold has_no_repeats(rest)
}

pub proof fn reordering_adds_no_repeats<T: Exact>(before: [T], after: [T]) {
  require has_no_repeats(before), is_permutation(after, before)
  claim has_no_repeats(after)

  parts_have_no_repeats(before, after, [])
}

pub proof fn two_places_count_twice<T: Exact>(items: [T], a: Int, b: Int) {
  require 0 <= a < b < items.size, items[a] == items[b]
  claim items.count_of(items[a]) >= 2

  prove items == items[..b] + items[b..]

  count_of_concat(items[..b], items[b..], items[a])
  prove items[..b][a] == items[a] and items[b..][0] == items[a]
  count_of_positive(items[..b], items[a])
  count_of_positive(items[b..], items[a])
}

// A list that's part of another is smaller, by at least the copies of an item that it lacks.
pub proof fn part_is_smaller<T: Exact>(piece: [T], whole: [T], item: T) {
  require every x in piece { piece.count_of(x) <= whole.count_of(x) }
  decreases piece.size
  claim piece.size - piece.count_of(item) <= whole.size - whole.count_of(item)

  if piece.last() is some(last) {
    rest = piece[..piece.size - 1]
    count_of_positive(piece, last)
    count_of_positive(whole, last)
    at = whole.find(last) else 0
    prove whole[at] == last
    prove every x in rest { rest.count_of(x) <= whole.without(at).count_of(x) }
    part_is_smaller(rest, whole.without(at), item)
  }
}

pub proof fn mapping_adds_no_repeats<T: Exact, U: Exact>(items: [T], f: fn(T) -> U) {
  require has_no_repeats(items)
  require every a in items {
    every b in items { a == b or f(a) != f(b) }
  }

  claim has_no_repeats(items.map(f))

  no_repeats_are_distinct(items)
  no_repeats_are_distinct(items.map(f))
}

pub proof fn mapping_hides_no_repeats<T: Exact, U: Exact>(items: [T], f: fn(T) -> U) {
  require has_no_repeats(items.map(f))
  claim has_no_repeats(items)

  no_repeats_are_distinct(items)
  no_repeats_are_distinct(items.map(f))
}

pub proof fn no_repeats_are_distinct<T: Exact>(items: [T]) {
  decreases items.size
  claim has_no_repeats(items) == every b in 0..items.size {
    every a in 0..b { items[a] != items[b] }
  }

  unfold has_no_repeats(items)
  if has_no_repeats(items) {
    prove every b in 0..items.size {
      every a in 0..b { items[a] != items[b] }
    } by {
      two_places_count_twice(items, a, b)
    }
  } else {
    if items.last() is some(last) {
      rest = items[..items.size - 1]
      no_repeats_are_distinct(rest)
      unfold has_no_repeats(rest)
    }
  }
}

pub proof fn same_items_are_reordered<T: Exact>(a: [T], b: [T]) {
  require has_no_repeats(a), has_no_repeats(b)
  require (every item in a { b.has(item) }), every item in b { a.has(item) }
  claim is_permutation(a, b)

  unfold has_no_repeats(a)
  unfold has_no_repeats(b)
}

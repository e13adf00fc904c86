// A set of small numbers, at one bit each.

pub const word_size = 64

pub type BitSet { words: List<u64> }

pub fn BitSet.new() -> BitSet {
  claim every number: Int { not result.holds(number) }

  BitSet { words: [] }
}

// Whether a number is in the set. This is `has` for claims, whose numbers have no limit.
pub spec fn BitSet.holds(self, number: Int) -> Bool {
  0 <= number < word_size * @words.size and has_bit(@words[number / word_size], number % word_size)
}

pub inline fn BitSet.has(self, number: Int) -> Bool {
  claim result == @holds(number)

  @words.get(number >> 6) is some(word) and ((word >> (number & 63)) & 1) == 1
}

pub inline fn BitSet.prefetch(self, number: Int) { @words.prefetch(number >> 6) }

// Makes room for the numbers below `end`.
pub fn BitSet.reserve(edit self, end: Size) {
  claim every number: Int { @holds(number) == (old self).holds(number) }

  @words.grow_to(end.ceil_div(word_size), 0)
}

pub inline fn BitSet.add(edit self, number: Int) {
  claim every other: Int {
    @holds(other) == (other == number or (old self).holds(other))
  }

  @words[number >> 6] = with_bits(@words[number >> 6], number & 63, number & 63)
}

// Adds `count` numbers in a row.
pub fn BitSet.add_range(edit self, first: Size, count: Size) {
  claim every number: Int {
    @holds(number) == (first <= number < first + count or (old self).holds(number))
  }

  var done = first
  while done < first + count {
    decreases first + count - done
    invariant first <= done <= first + count

    low = done & 63
    high = min(low + (first + count - done), word_size) - 1
    @words[done >> 6] = with_bits(@words[done >> 6], low, high)
    done += high - low + 1
  }
}

// Removes a number, and returns whether it was there.
pub inline fn BitSet.remove(edit self, number: Int) -> Bool {
  claim result == (old self).holds(number)
  claim every other: Int {
    @holds(other) == (other != number and (old self).holds(other))
  }

  edit word = @words.get(number >> 6) else return false
  if ((word >> (number & 63)) & 1) == 0 { return false }
  word = without_bit(word, number & 63)
  true
}

// Returns how many of the numbers below `words * word_size` are in the set.
pub fn BitSet.count_below(self, words: Size) -> Int {
  @words[..words].sum(word => word.count_ones())
}

pub fn BitSet.count(self) -> Int { @count_below(@words.size) }

// Calls `visit` on each of the set's numbers among the `word_size` from `at * word_size`.
pub inline fn BitSet.each_in_word(self, at: Size, visit: fn(Int)) {
  var rest = @words[at]
  while rest != 0 {
    decreases rest

    visit(at * word_size + rest.trailing_zeros())
    rest &= rest - 1
  }
}

// Returns whether the set has none of the `word_size` numbers from `at * word_size`.
pub inline fn BitSet.is_word_empty(self, at: Size) -> Bool {
  claim if result {
    every number in at * word_size..(at + 1) * word_size { not @holds(number) }
  }

  @words[at] == 0
}

// Subtracts `words * word_size` from every number, and drops those that would be negative.
pub fn BitSet.shift_down(edit self, words: Size) {
  claim every number: Int {
    @holds(number) == (number >= 0 and (old self).holds(number + words * word_size))
  }

  @words.remove_range(0, words)
  @words.grow_by(words, 0)
}

type Place = Int where 0 <= it < word_size

inline fn with_bits(word: u64, low: Place, high: Place) -> u64 {
  claim every k in 0..64 { has_bit(result, k) == (low <= k <= high or has_bit(word, k)) }

  word | ((u64.max_value() <<% low) & (u64.max_value() >> (63 - high)))
}

inline fn without_bit(word: u64, place: Place) -> u64 {
  claim every k in 0..64 { has_bit(result, k) == (k != place and has_bit(word, k)) }

  word & ~(u64(1) << place)
}

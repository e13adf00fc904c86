// A set of small numbers, at one bit each.

pub const word_size = 64

pub type Bits { words: List<u64> }

pub fn Bits.new() -> Bits { Bits { words: [] } }

// Makes room for the numbers below `end`.
pub fn Bits.reserve(edit self, end: Size) { @words.grow_to(end.ceil_div(word_size), 0) }

pub inline fn Bits.has(self, number: Int) -> Bool {
  @words.get(number >> 6) is some(word) and ((word >> (number & 63)) & 1) == 1
}

pub inline fn Bits.prefetch(self, number: Int) { @words.prefetch(number >> 6) }

pub inline fn Bits.add(edit self, number: Int) { @words[number >> 6] |= u64(1) << (number & 63) }

// Adds `count` numbers in a row.
pub fn Bits.add_range(edit self, first: Size, count: Size) {
  if count == 0 { return }
  last = first + count - 1
  for at in (first >> 6)..=(last >> 6) {
    from_first = if at == first >> 6 { u64.max_value() <<% (first & 63) } else { u64.max_value() }
    to_last = if at == last >> 6 { u64.max_value() >> (63 - (last & 63)) } else { u64.max_value() }
    @words[at] |= from_first & to_last
  }
}

// Removes a number, and returns whether it was there.
pub inline fn Bits.remove(edit self, number: Int) -> Bool {
  edit word = @words.get(number >> 6) else return false
  bit = u64(1) << (number & 63)
  if (word & bit) == 0 { return false }
  word ^= bit
  true
}

// Returns the words that stand for the numbers below `count * word_size`.
pub fn Bits.first_words(self, count: Size) -> [u64] { @words[..count] }

// Subtracts `count * word_size` from every number, and drops those that would be negative.
pub fn Bits.shift_down(edit self, count: Size) {
  @words.remove_range(0, count)
  @words.grow_by(count, 0)
}

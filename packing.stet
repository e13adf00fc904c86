// Packs a key into one word, with the priority above the ticket. That halves a block, and lets a
// network order two rows with just a minimum and a maximum.
//
// Each half is stored as an offset from the start of a range, so it's only the spread of the keys
// that has to fit. The word is held as a float, since positive floats are in the same order as
// their bits, and x86 has much faster minimums for them than for 64-bit integers.
import ./block { Block, Key, WideRow }
import ./network { Lane, Picks, Rank, Row, block_rows, block_size, lanes, pick }

// Words of this many bits stay clear of the NaNs, and adding `least_normal` keeps them clear of the
// subnormal floats, which some processors are slow at or treat as zero.
const word_bits = 62
const least_normal: u64 = 1 << 52

// Each range is at least four times what the keys need. So keys have to spread much further before
// they outgrow a packing, and repacking costs little for each key, whatever comes.
const least_spare_bits = 2

type BitCount = Int where 0 <= it <= word_bits

// The 2^bits numbers from `start`, all of which are Ints.
type Range { start: Int, bits: BitCount }
  claim @start + (1 << @bits) - 1 <= Int.max_value()

pub type Packing { priorities: Range, tickets: Range }
  claim @priorities.bits + @tickets.bits == word_bits

// The least and the greatest of some numbers.
type Spread { least: Int = Int.max_value(), most: Int = Int.min_value() }

pub type Extent { priorities: Spread = Spread {}, tickets: Spread = Spread {} }

pub fn Extent.new() -> Extent { Extent {} }

pub inline fn Extent.add(edit self, block: Block) {
  claim every at in 0..block_size { @has(block.key(at)) }
  claim every key: Key {
    if (old self).has(key) { @has(key) }
  }

  @priorities.add_all(block.priorities)
  @tickets.add_all(block.tickets)
}

inline fn Spread.add_all(edit self, numbers: [Int; block_size]) {
  claim @least <= old @least and @most >= old @most
  claim every number in numbers { @has(number) }

  for number in numbers {
    @least = min(@least, number)
    @most = max(@most, number)
  }
}

fn Spread.width(self) -> u64 { u64(i128(@most) - @least) }

// Returns a range around the numbers. Most of its room is above them, since they usually rise.
fn Spread.range(self, bits: BitCount) -> Range {
  proved require 0 <= @most - @least < 1 << bits
  claim result.bits == bits and result.has(@least) and result.has(@most)

  size = i128(1) << bits
  start = @least - (size - @width()) / 4
  Range { start: Int(start.clamp(Int.min_value(), Int.max_value() - size + 1)), bits }
}

// Returns a packing with room for the keys and for more like them, or none if they're too spread.
pub fn Packing.around(keys: Extent) -> Packing? {
  claim if result is some(packing) {
    every key: Key {
      if keys.has(key) { packing.has(key) }
    }
  }

  needed = keys.priorities.width().bit_width()
  spare = word_bits - needed - keys.tickets.width().bit_width()
  if spare < 2 * least_spare_bits { return none }
  bits = needed + spare / 2
  Packing { priorities: keys.priorities.range(bits), tickets: keys.tickets.range(word_bits - bits) }
}

// The offset of a number before the start wraps, and so is too large, like that of one past the
// end.
inline fn Range.offset(self, number: Int) -> u64 {
  claim @has(number) == (result < 1 << @bits)
  claim if @has(number) { result == number - @start }

  u64.wrap(number) -% u64.wrap(@start)
}

inline fn Range.at(self, offset: u64) -> Int {
  claim if offset < 1 << @bits { result == @start + offset }

  Int.wrap(u64.wrap(@start) +% offset)
}

pub inline fn Packing.fits(self, rows: [WideRow; block_rows]) -> Bool {
  claim result == every i in 0..block_rows {
    every k in 0..lanes { @has(rows[i].key(k)) }
  }

  spec all_fit = every i in 0..block_rows {
    every k in 0..lanes { @has(rows[i].key(k)) }
  }

  var priorities = [u64(0); lanes], tickets = [u64(0); lanes], excess: u64 = 0
  for i in 0..block_rows {
    invariant every j in 0..i {
      every k in 0..lanes {
        @priorities.offset(rows[j].priorities[k]) <= priorities[k]
          and @tickets.offset(rows[j].tickets[k]) <= tickets[k]
      }
    }

    invariant if all_fit {
      every k in 0..lanes {
        priorities[k] < 1 << @priorities.bits and tickets[k] < 1 << @tickets.bits
      }
    }

    for k in 0..lanes { priorities[k] |= @priorities.offset(rows[i].priorities[k]) }
    for k in 0..lanes { tickets[k] |= @tickets.offset(rows[i].tickets[k]) }
  }

  for k in 0..lanes {
    invariant if all_fit { excess == 0 }
    invariant if excess == 0 {
      every j in 0..k {
        priorities[j] < 1 << @priorities.bits and tickets[j] < 1 << @tickets.bits
      }
    }

    excess |= (priorities[k] >> @priorities.bits) | (tickets[k] >> @tickets.bits)
  }

  excess == 0
}

// The keys have to fit. Any that don't still give words, and never a NaN.
pub inline fn Packing.pack(self, row: WideRow) -> PackedRow {
  claim every k in 0..lanes { result.rank(k) == @word_of(row.key(k)) }

  var words = [0.0; lanes]
  for k in 0..lanes { words[k] = F64.from_bits(@encode(row.key(k))) }
  PackedRow { words }
}

pub inline fn Packing.unpack(self, row: PackedRow) -> WideRow {
  claim every k in 0..lanes { result.key(k) == @key_of(row.rank(k)) }

  var wide = WideRow { priorities: [0; lanes], tickets: [0; lanes] }
  for k in 0..lanes {
    key = @decode(row.words[k].bits())
    wide.priorities[k] = key.priority
    wide.tickets[k] = key.ticket
  }

  wide
}

inline fn Packing.encode(self, key: Key) -> u64 {
  claim is_word(result)
  claim if @has(key) { @key_of(result) == key }

  high = @priorities.offset(key.priority)
  low = @tickets.offset(key.ticket)
  word = ((high <<% @tickets.bits) | low) & ((1 << word_bits) - 1)
  proof if @has(key) { halves_come_back(high, low, @tickets.bits) }
  word + least_normal
}

inline fn Packing.decode(self, bits: u64) -> Key {
  word = bits -% least_normal
  Key {
    priority: @priorities.at(word >> @tickets.bits),
    ticket: @tickets.at(word & ((u64(1) << @tickets.bits) - 1)),
  }
}

pub type PackedRow { words: [F64; lanes] }
  claim every k in 0..lanes { is_word(@words[k].bits()) }

pub inline fn PackedRow.new() -> PackedRow {
  PackedRow { words: [F64.from_bits(least_normal); lanes] }
}

pub PackedRow is Row {
  Key = u64

  spec fn rank_of(key: u64) -> Rank { key }

  spec fn rank(self, lane: Lane) -> Rank {
    opaque

    @words[lane].bits()
  }

  inline fn key(self, lane: Lane) -> u64 { @words[lane].bits() }
  inline fn is_before(a: u64, b: u64) -> Bool { a < b }

  inline fn in_order(self, other: PackedRow) -> (PackedRow, PackedRow) {
    var low = self, high = other
    for k in 0..lanes {
      (x, y) = (@words[k], other.words[k])
      low.words[k] = if x < y { x } else { y }
      high.words[k] = if x > y { x } else { y }
    }

    (low, high)
  }

  inline fn shuffled(self, other: PackedRow, picks: Picks) -> PackedRow {
    PackedRow { words: pick(@words, other.words, picks) }
  }
}

pub spec fn is_word(bits: Int) -> Bool { least_normal <= bits < least_normal + (1 << word_bits) }

spec fn Spread.has(self, number: Int) -> Bool { @least <= number <= @most }

spec fn Range.has(self, number: Int) -> Bool { @start <= number < @start + (1 << @bits) }

pub spec fn Extent.has(self, key: Key) -> Bool {
  @priorities.has(key.priority) and @tickets.has(key.ticket)
}

pub spec fn Packing.has(self, key: Key) -> Bool {
  @priorities.has(key.priority) and @tickets.has(key.ticket)
}

// The key that a word stands for.
pub spec fn Packing.key_of(self, word: Rank) -> Key {
  opaque

  @decode(u64.wrap(word))
}

pub spec fn Packing.word_of(self, key: Key) -> Rank {
  opaque

  claim is_word(result) and (not @has(key) or @key_of(result) == key)

  @encode(key)
}

// Words are in the same order as the keys that they stand for.
pub proof fn words_keep_order(packing: Packing, a: Rank, b: Rank) {
  require is_word(a), is_word(b)
  claim (a < b) == (packing.key_of(a).rank() < packing.key_of(b).rank())

  halves_keep_order(u64(a - least_normal), u64(b - least_normal), packing.tickets.bits)
}

proof fn halves_come_back(high: u64, low: u64, bits: BitCount) {
  require high < 1 << (word_bits - bits), low < 1 << bits

  word = ((high <<% bits) | low) & ((1 << word_bits) - 1)
  claim word >> bits == high and word & ((u64(1) << bits) - 1) == low
}

proof fn halves_keep_order(a: u64, b: u64, bits: BitCount) {
  require a < 1 << word_bits, b < 1 << word_bits

  mask = (u64(1) << bits) - 1
  claim a >> bits < 1 << (word_bits - bits) and b >> bits < 1 << (word_bits - bits)
  claim a & mask < 1 << bits and b & mask < 1 << bits
  claim (a < b) == (a >> bits < b >> bits or (a >> bits == b >> bits and a & mask < b & mask))
}

// Packs a key into one word, with the priority above the ticket. That halves a block, and lets a
// network order two rows with just a minimum and a maximum.
//
// Each half is stored as an offset from the start of a range, so it's only the spread of the keys
// that has to fit. The word is held as a float, since positive floats are in the same order as
// their bits, and x86 has much faster minimums for them than for 64-bit integers.
import ./block { Block, WideRow }
import ./network { Lane, Picks, Rank, Row, block_rows, lanes, pick }

// Words of this many bits stay clear of the NaNs, and adding `least_normal` keeps them clear of the
// subnormal floats, which some processors are slow at or treat as zero.
const word_bits = 62
const least_normal: u64 = 1 << 52

// Each range is at least four times what the keys need. So keys have to spread much further before
// they outgrow a packing, and repacking costs little for each key, whatever comes.
const least_spare_bits = 2

type Bits = Int where 0 <= it <= word_bits

// The 2^bits numbers from `start`, all of which are Ints.
type Range { start: Int, bits: Bits }

pub type Packing { priorities: Range, tickets: Range }

// The least and the greatest of some numbers.
type Spread { least: Int = Int.max_value(), most: Int = Int.min_value() }

pub type Extent { priorities: Spread = Spread {}, tickets: Spread = Spread {} }

pub fn Extent.new() -> Extent { Extent {} }

pub inline fn Extent.add(edit self, block: Block) {
  for priority in block.priorities { @priorities.add(priority) }
  for ticket in block.tickets { @tickets.add(ticket) }
}

inline fn Spread.add(edit self, number: Int) {
  @least = min(@least, number)
  @most = max(@most, number)
}

fn Spread.width(self) -> u64 { u64(i128(@most) - @least) }

// Returns a range around the numbers. Most of its room is above them, since they usually rise.
fn Spread.range(self, bits: Bits) -> Range {
  size = i128(1) << bits
  start = @least - (size - @width()) / 4
  Range { start: Int(start.clamp(Int.min_value(), Int.max_value() - size + 1)), bits }
}

// Returns a packing with room for the keys and for more like them, or none if they're too spread.
pub fn Packing.around(keys: Extent) -> Packing? {
  needed = keys.priorities.width().bit_width()
  spare = word_bits - needed - keys.tickets.width().bit_width()
  if spare < 2 * least_spare_bits { return none }
  bits = needed + spare / 2
  Packing { priorities: keys.priorities.range(bits), tickets: keys.tickets.range(word_bits - bits) }
}

// The offset of a number before the start wraps, and so is too large, like that of one past the
// end.
inline fn Range.offset(self, number: Int) -> u64 { u64.wrap(number) -% u64.wrap(@start) }

inline fn Range.at(self, offset: u64) -> Int { Int.wrap(u64.wrap(@start) +% offset) }

pub inline fn Packing.fits(self, rows: [WideRow; block_rows]) -> Bool {
  var priorities = [u64(0); lanes], tickets = [u64(0); lanes], excess: u64 = 0
  for i in 0..block_rows {
    for k in 0..lanes { priorities[k] |= @priorities.offset(rows[i].priorities[k]) }
    for k in 0..lanes { tickets[k] |= @tickets.offset(rows[i].tickets[k]) }
  }

  for k in 0..lanes {
    excess |= (priorities[k] >> @priorities.bits) | (tickets[k] >> @tickets.bits)
  }

  excess == 0
}

// The keys have to fit. Any that don't still give words, and never a NaN.
pub inline fn Packing.pack(self, row: WideRow) -> PackedRow {
  var words = [0.0; lanes]
  for k in 0..lanes {
    high = @priorities.offset(row.priorities[k]) <<% @tickets.bits
    word = (high | @tickets.offset(row.tickets[k])) & ((1 << word_bits) - 1)
    words[k] = F64.from_bits(word + least_normal)
  }

  PackedRow { words }
}

pub inline fn Packing.unpack(self, row: PackedRow) -> WideRow {
  var wide = WideRow { priorities: [0; lanes], tickets: [0; lanes] }
  mask = (u64(1) << @tickets.bits) - 1
  for k in 0..lanes {
    word = row.words[k].bits() -% least_normal
    wide.priorities[k] = @priorities.at(word >> @tickets.bits)
    wide.tickets[k] = @tickets.at(word & mask)
  }

  wide
}

pub type PackedRow { words: [F64; lanes] }
  claim every k in 0..lanes { is_word(@words[k].bits()) }

spec fn is_word(bits: Int) -> Bool { least_normal <= bits < least_normal + (1 << word_bits) }

pub inline fn PackedRow.new() -> PackedRow {
  PackedRow { words: [F64.from_bits(least_normal); lanes] }
}

pub PackedRow is Row {
  Key = u64

  spec fn rank_of(key: u64) -> Rank { key }

  spec fn rank(self, lane: Lane) -> Rank {
    opaque

    @words[lane].bits()
  }

  inline fn key(self, lane: Lane) -> u64 { @words[lane].bits() }
  inline fn is_before(a: u64, b: u64) -> Bool { a < b }

  inline fn in_order(self, other: PackedRow) -> (PackedRow, PackedRow) {
    var low = self, high = other
    for k in 0..lanes {
      (x, y) = (@words[k], other.words[k])
      low.words[k] = if x < y { x } else { y }
      high.words[k] = if x > y { x } else { y }
    }

    (low, high)
  }

  inline fn shuffled(self, other: PackedRow, picks: Picks) -> PackedRow {
    PackedRow { words: pick(@words, other.words, picks) }
  }
}

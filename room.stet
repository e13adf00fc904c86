// The rules for a table's room. table.stet, stragglers.stet and compact_map.stet do the work, and
// ask here when to. No rule can change an answer, so each is only a trade of time against memory.
//
// A ring that has no slot for a new ticket does one of three things:
// - If its old values are outlasting its new ones, it goes on a shelf, and a new ring is started.
// - If its oldest slots are nearly empty, or it's already large for its values, it frees those
//   slots. Any values in them become loose stragglers, in a map.
// - Otherwise it grows.
//
// After that, any shelf or part of the map that has lost most of its values gives its room back.
import ./bit_set { BitSet, word_size }

data Fraction { numerator: u8, denominator: u8 }

// A ring grows, and frees its oldest slots, by one of this many parts at a time.
const steps_in_ring = 16

// Moving a value to the map costs far more than storing it did, so slots only count as nearly empty
// if at most one in this many has a value.
const slots_per_straggler = 64

// Once a ring has this many slots for each value, it frees its oldest however full they are.
const most_slots_per_value = 3

// Stragglers have room of their own. So if there are many, they only count toward that limit up to
// one value in this many.
const values_per_counted_straggler = 16

// Up to this many loose stragglers stay in a standard Map, which is a little faster. One more moves
// them to shards, which are smaller. It also makes the stragglers `many` for `should_free`, so
// raising this number lets a ring grow further too.
pub const most_in_map = 16_384

// What the rules need to know about a ring that has run out of slots.
pub data Ring {
  slot_count: Size,
  // Which slots have a value, from the oldest on.
  held: read BitSet,
  // How many of the words in `held` have had all their tickets issued.
  used_words: Int,
  // How many values the whole table has, stragglers included.
  table_size: Size,
  stragglers: StragglerAmount,
}

// There are `many` if there's a shelf, or the loose ones have ever been more than `most_in_map`.
pub type StragglerAmount = absent | few | many

// Returns how many words of slots a ring grows or frees at a time.
pub inline fn step_words(slot_count: Size) -> Int { slot_count / (steps_in_ring * word_size) + 1 }

// Whether a ring should free its oldest `words` of slots for some coming values, and not grow.
pub fn Ring.should_free(self, words: Size, coming: Size) -> Bool {
  if @starts_nearly_empty(words) { return true }
  counted = if @stragglers is :many {
    min(@table_size, @held.count() + @table_size / values_per_counted_straggler)
  } else {
    @table_size
  }

  @slot_count >= most_slots_per_value * (counted + coming)
}

fn Ring.starts_nearly_empty(self, words: Size) -> Bool {
  @held.count_below(words) * slots_per_straggler <= words * word_size
}

// A shelf has a cost of its own, which fewer values than this aren't worth.
const least_shelved = 256

// To keep the shelves few, each starts with at least one in this many of the table's values.
const most_values_per_shelved = 8

// A ring that's fuller than this is making good use of its slots.
const fullest_shelved_ring = Fraction { numerator: 2, denominator: 3 }

// With this much of its values in its older half, a ring's old values clearly outlast its new ones.
const least_in_older_half = Fraction { numerator: 9, denominator: 16 }

// Whether a ring should go on a shelf, because growing would only add slots that are soon empty,
// and freeing its oldest wouldn't be cheap.
pub fn Ring.should_shelve(self) -> Bool {
  values = if @stragglers is :absent { @table_size } else { @held.count() }
  values >= max(least_shelved, @table_size / most_values_per_shelved)
    and is_at_most(values, fullest_shelved_ring, of: @used_words * word_size)
    and not @starts_nearly_empty(@used_words.ceil_div(steps_in_ring))
    and is_at_least(@held.count_below(@used_words / 2), least_in_older_half, of: values)
}

// With more slots than this for each value, a shelf takes more room than the map would.
const thinnest_shelf = 3

// Moving a shelf's values takes room in both places, so it waits until they're at most one in this
// many of the table's.
const least_values_per_moved = 4

// Whether a shelf's values should move to the map, so that its slots can be freed.
pub inline fn should_give_up_shelf(slots: Size, values: Size, table_size: Size) -> Bool {
  slots > thinnest_shelf * values and values <= table_size / least_values_per_moved
}

// A table's twin, which holds the priorities, starts with at most this many slots for each value,
// in its ring and on each shelf. The values that have no slot go in its map.
const most_twin_slots_per_value = 64

pub inline fn most_twin_slots(values: Size) -> Int { most_twin_slots_per_value * values }

// Even an empty shard of the map has this many homes, and as many slots after them.
pub const spare_slots = 8

// A shard is made with this much of its homes in use, and made again when it has a fifth more.
const new_shard_load = Fraction { numerator: 7, denominator: 10 }
const full_shard_load = Fraction { numerator: 6, denominator: 7 }

// It's also made again, smaller, if so many values have left that each has more homes than this.
const most_homes_per_value = 2

// Returns how many homes a new shard needs.
pub inline fn homes_for(values: Size) -> Int {
  values * new_shard_load.denominator / new_shard_load.numerator + spare_slots
}

pub inline fn is_shard_full(homes: Size, used_slots: Size) -> Bool {
  is_at_least(used_slots, full_shard_load, of: homes)
}

pub inline fn is_shard_sparse(homes: Size, values: Size) -> Bool {
  homes > most_homes_per_value * (values + spare_slots)
}

inline fn is_at_least(count: Int, fraction: Fraction, of: Int) -> Bool {
  count * fraction.denominator >= of * fraction.numerator
}

inline fn is_at_most(count: Int, fraction: Fraction, of: Int) -> Bool {
  count * fraction.denominator <= of * fraction.numerator
}

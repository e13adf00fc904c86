// A map from tickets to values, for when there may be millions. It takes about two thirds of the
// room of a Map, and a value can be prefetched. room.stet says how large it should be.
import ./room { most_in_map, spare_slots }

// A shard holds two copies of its slots while it grows, so there are many, which grow one at a
// time.
const shard_count = 32

const no_ticket = -1

pub type CompactMap<T: Owned> {
  // The values are here until there are over `most_in_map`, and from then on in the shards.
  few: Map<Int, T> = Map(),
  shards: List<Shard<T>> = [],
}
  claim @shards.is_empty() or (@shards.size == shard_count and @few.is_empty())

// A hash table. A ticket's slot is the first, from its home on, that has it or has no ticket. It
// keeps that slot when its value is removed, until another takes it or the shard is made again.
type Shard<T: Owned> {
  tickets: List<Int>,
  values: List<T?>,
  // The first so many slots can be homes.
  homes: Size,
  // How many slots have a ticket, and how many have a value.
  used: Size = 0,
  size: Size = 0,
}
  claim @values.size == @tickets.size
  claim every slot, ticket in @tickets {
    if ticket == no_ticket { @values[slot] is none } else { @is_reached(ticket, slot) }
  }

// Whether a search for a ticket gets as far as a slot.
spec fn Shard.is_reached(self, ticket: Int, slot: Int) -> Bool {
  home = home_of(ticket, @homes)
  home <= slot and every at in home..slot {
    at < @tickets.size and @tickets[at] != ticket and @tickets[at] != no_ticket
  }
}

// Whether a slot is a ticket's own, or else the ticket has none and could have this one.
spec fn Shard.can_store(self, slot: Size, ticket: Int) -> Bool {
  @is_reached(ticket, slot)
    and if ticket != no_ticket and @tickets.has(ticket) {
      @tickets.get(slot) == ticket
    } else {
      slot >= @tickets.size or @values[slot] is none
    }
}

pub fn CompactMap.new() -> CompactMap<T> {
  claim every ticket: Int { not result.has(ticket) }

  CompactMap {}
}

pub inline fn CompactMap.get(self, ticket: Int) -> read T? {
  if @shards.is_empty() { return @few.get(ticket) }
  @shards[shard_of(ticket)].get(ticket)
}

pub inline fn CompactMap.has(self, ticket: Int) -> Bool { @get(ticket) is not none }

// Stores a value, in place of any that its ticket has.
pub fn CompactMap.put(edit self, ticket: Int, take value: T) {
  require ticket >= 0

  claim identical(@get(ticket), some(old value))
  claim every other: Int {
    other == ticket or identical(@get(other), (old self).get(other))
  }

  if @shards.is_empty() and @few.size == most_in_map { @move_to_shards() }
  if @shards.is_empty() { @few[ticket] = value } else { @put_in_shard(ticket, value) }
}

pub inline fn CompactMap.remove(edit self, ticket: Int) -> T? {
  claim identical(result, (old self).get(ticket)) and @get(ticket) is none
  claim every other: Int {
    other == ticket or identical(@get(other), (old self).get(other))
  }

  if @shards.is_empty() { return @few.swap_remove(ticket) }
  @shards[shard_of(ticket)].remove(ticket)
}

// Whether it has neither values nor shards.
pub inline fn CompactMap.is_new(self) -> Bool { @few.is_empty() and @shards.is_empty() }

pub inline fn CompactMap.is_large(self) -> Bool { not @shards.is_empty() }

// Starts loading what `remove` will read for a ticket into the cache, if the map is large.
pub inline fn CompactMap.prefetch(self, ticket: Int) {
  if @shards.get(shard_of(ticket)) is some(shard) { shard.prefetch(ticket) }
}

// Frees the room of the values that have been removed, if there's much of it.
pub fn CompactMap.tidy(edit self) {
  claim every ticket: Int { identical(@get(ticket), (old self).get(ticket)) }

  for edit shard in @shards {
    if room.is_shard_sparse(shard.homes, shard.size) { shard.remake() }
  }
}

inline fn CompactMap.put_in_shard(edit self, ticket: Int, take value: T) {
  proved require @is_large()
  claim @is_large() and identical(@get(ticket), some(old value))
  claim every other: Int {
    other == ticket or identical(@get(other), (old self).get(other))
  }

  @shards[shard_of(ticket)].put(ticket, value)
}

fn CompactMap.move_to_shards(edit self) {
  proved require not @is_large()
  claim every ticket: Int { identical(@get(ticket), (old self).get(ticket)) }

  var few = replace(edit @few, Map())
  @shards = List.filled_by(shard_count, _ => Shard<T>.with_room(0))
  while not few.is_empty() {
    decreases few.size
    invariant every ticket: Int {
      identical(
        (old self).get(ticket),
        if few.has(ticket) { few.get(ticket) } else { @get(ticket) },
      )
    }

    ticket = few.key_at(few.size - 1)
    value = few.swap_remove(ticket) else panic("a Map's key has no value")
    @put_in_shard(ticket, value)
  }
}

// One multiplication would put some evenly spaced tickets side by side.
inline fn hash_of(ticket: Int) -> u64 {
  mixed = u64.wrap(ticket) *% 0x9e37_79b9_7f4a_7c15
  (mixed ^ (mixed >> 32)) *% 0x9e37_79b9_7f4a_7c15
}

inline fn shard_of(ticket: Int) -> Int { Int(hash_of(ticket) >> 28) % shard_count }

// Returns an empty shard, with room for `count` values and some more.
fn Shard.with_room(count: Size) -> Shard<T> {
  claim every ticket: Int { result.get(ticket) is none }

  homes = room.homes_for(count)
  Shard {
    tickets: List.filled(homes + spare_slots, no_ticket),
    values: List.filled_by(homes + spare_slots, _ => none),
    homes,
  }
}

// Homes are in the order of the hashes, so growing reads and writes the slots in order.
inline fn home_of(ticket: Int, homes: Size) -> Size {
  Size(((hash_of(ticket) >> 32) *% u64(homes)) >> 32)
}

// The slot is one past the last if the ticket would need a new one.
inline fn Shard.slot_of(self, ticket: Int) -> Size {
  claim @is_reached(ticket, result)
  claim result >= @tickets.size or @tickets[result] == ticket or @tickets[result] == no_ticket

  var slot = home_of(ticket, @homes)
  @values.prefetch(slot)
  while slot < @tickets.size and @tickets[slot] != ticket and @tickets[slot] != no_ticket {
    decreases @tickets.size - slot

    slot += 1
  }

  slot
}

inline fn Shard.get(self, ticket: Int) -> read T? {
  claim every slot in 0..@tickets.size {
    if @tickets[slot] == ticket { identical(result, @values[slot]) }
  }

  claim result is none or @tickets.has(ticket)

  slot = @slot_of(ticket)
  if slot < @values.size and @values[slot] is some(value) { value } else { none }
}

inline fn Shard.remove(edit self, ticket: Int) -> T? {
  claim identical(result, (old self).get(ticket)) and @get(ticket) is none
  claim every other: Int {
    other == ticket or identical(@get(other), (old self).get(other))
  }

  slot = @slot_of(ticket)
  if slot == @values.size { return none }
  value = try @values[slot].take()
  @size -= 1
  value
}

inline fn Shard.prefetch(self, ticket: Int) {
  home = home_of(ticket, @homes)
  @tickets.prefetch(home)
  @values.prefetch(home)
}

fn Shard.put(edit self, ticket: Int, take value: T) {
  claim identical(@get(ticket), some(old value))
  claim every other: Int {
    other == ticket or identical(@get(other), (old self).get(other))
  }

  if room.is_shard_full(@homes, @used) { @remake() }
  @store(@slot_for_storing(ticket), ticket, value)
}

inline fn Shard.store(edit self, slot: Size, ticket: Int, take value: T) {
  require ticket != no_ticket
  proved require @can_store(slot, ticket)

  claim identical(@get(ticket), some(old value))
  claim every other: Int {
    other == ticket or identical(@get(other), (old self).get(other))
  }

  if slot == @tickets.size {
    @tickets.push(no_ticket)
    @values.push(none)
  }

  @used += Int(@tickets[slot] == no_ticket)
  @size += Int(@values[slot] is none)
  @tickets[slot] = ticket
  @values[slot] = value
}

// A new ticket takes over the slot of one that has no value, so that remaking is seldom needed.
inline fn Shard.slot_for_storing(self, ticket: Int) -> Size {
  claim @can_store(result, ticket)

  last = @slot_of(ticket)
  if @tickets.get(last) == ticket { return last }
  for slot in home_of(ticket, @homes)..last {
    if @values[slot] is none { return slot }
  }

  last
}

// Forgets the tickets that have no value, and sizes the shard for those that are left.
fn Shard.remake(edit self) {
  claim every ticket: Int { identical(@get(ticket), (old self).get(ticket)) }

  var remade = Shard<T>.with_room(@size)
  for slot, ticket in @tickets {
    invariant every other: Int {
      identical(
        remade.get(other),
        if @tickets[..slot].has(other) { (old self).get(other) } else { none },
      )
    }

    if @values[slot].take() is some(value) { remade.store(remade.slot_of(ticket), ticket, value) }
  }

  self = remade
}

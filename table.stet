// Holds the values of the waiting entries, each under its own ticket, so that the heap only has to
// move keys.
//
// Tickets count up from 0, so one gives an entry's order of arrival, and is a handle that's never
// reused. The recent tickets have a slot each in a ring, which needn't store them. A value that's
// still waiting when it has to leave the ring becomes a straggler. room.stet says when the ring
// grows, frees its oldest slots or is put on a shelf.
import ./bit_set { BitSet, word_size }
import ./room { Ring }
import ./shelf { Shelf }
import ./stragglers { Stragglers }

pub type Table<T: Owned> {
  // The ring, which has a slot for each ticket in `first_ticket..next_ticket`. Its last slots
  // aren't made until they're needed, which saves writing them twice.
  slots: List<T?>,
  ring_size: Size,
  // The ring's tickets that have a value, less `first_ticket`. This is small enough to stay in the
  // cache, so a ticket that has none is turned away without a wait for its slot.
  held: BitSet,
  first_ticket: Int,
  pub readonly next_ticket: Int,
  // The ticket of slot 0. Earlier ones are from the last lap, and are at the end of the ring.
  lap_start: Int,
  // The values whose tickets are before `first_ticket`.
  stragglers: Stragglers<T>,
  pub readonly size: Size,
}
  claim 0 <= @first_ticket <= @next_ticket <= @first_ticket + @ring_size
  claim 0 <= @lap_start <= @next_ticket <= @lap_start + @slots.size
  claim @slots.size == @ring_size or (@slots.size < @ring_size and @lap_start <= @first_ticket)
  claim every number: Int {
    if @held.holds(number) {
      number < @next_ticket - @first_ticket
        and @slots[@place_of(@first_ticket + number)] is not none
    }
  }

  claim @stragglers.are_before(@first_ticket)

// Whether a ticket's value has been removed.
pub spec fn Table.is_spent(self, ticket: Int) -> Bool { ticket < @next_ticket and not @has(ticket) }

// Where a ticket's slot is. This is `slot_of` for claims, whose numbers have no limit.
spec fn Table.place_of(self, ticket: Int) -> Int {
  if ticket < @lap_start { ticket - @lap_start + @slots.size } else { ticket - @lap_start }
}

pub fn Table.new() -> Table<T> {
  claim every ticket: Int { not result.has(ticket) }
  claim result.size == 0 and result.next_ticket == 0

  Table {
    slots: [],
    ring_size: 0,
    held: BitSet.new(),
    first_ticket: 0,
    next_ticket: 0,
    lap_start: 0,
    stragglers: Stragglers.new(),
    size: 0,
  }
}

// Returns an empty table whose next ticket is the same as this one's, so that `put` can give it a
// value for each of the tickets here. Its ring leaves out slots that would nearly all be empty.
pub fn Table.empty_twin<T: Owned, U: Owned>(self) -> Table<U> {
  claim every ticket: Int { not result.has(ticket) }
  claim result.size == 0 and result.next_ticket == @next_ticket

  ring_size = min(@next_ticket - @first_ticket, room.most_twin_slots(@size))
  var held = BitSet.new()
  held.reserve(ring_size)
  Table {
    slots: List.filled_by(ring_size, _ => none),
    ring_size,
    held,
    first_ticket: @next_ticket - ring_size,
    next_ticket: @next_ticket,
    lap_start: @next_ticket - ring_size,
    stragglers: @stragglers.empty_twin(),
    size: 0,
  }
}

// Drops every value, and frees all the room. Tickets go on from where they were, so none is issued
// twice.
pub fn Table.clear(edit self) {
  claim every ticket: Int { not @has(ticket) }
  claim @size == 0 and @next_ticket == old @next_ticket

  next = @next_ticket
  self = Table { ..Table<T>.new(), first_ticket: next, next_ticket: next, lap_start: next }
}

// Stores a value, and returns a ticket that's higher than any before it.
pub inline fn Table.insert(edit self, take value: T) -> Int {
  claim result == old @next_ticket and @next_ticket == result + 1 and @size == old @size + 1
  claim identical(@get(result), some(old value))
  claim every other: Int {
    other == result or identical(@get(other), (old self).get(other))
  }

  if @room() == 0 { @make_room(1) }
  ticket = @next_ticket
  if ticket - @lap_start == @ring_size { @lap_start = ticket }
  at = ticket - @lap_start
  if at == @slots.size { @slots.push(value) } else { @slots[at] = value }
  @held.add(ticket - @first_ticket)
  @next_ticket += 1
  @size += 1
  ticket
}

// Stores the value of each item, under consecutive tickets from `next_ticket`.
pub inline fn Table.insert_all<T: Owned, Item: Owned>(
  edit self,
  take items: List<Item>,
  value_of: fn(take Item) -> T,
) {
  claim @next_ticket == old @next_ticket + old items.size and @size == old @size + old items.size
  claim every at in 0..old items.size {
    identical(@get(old @next_ticket + at), some(value_of(old items[at])))
  }

  claim every ticket: Int {
    if ticket < old @next_ticket { identical(@get(ticket), (old self).get(ticket)) }
  }

  count = items.size
  if @room() < count { @make_room(count) }
  first = @next_ticket - @lap_start
  if first + count <= @slots.size {
    edit slots = @slots[first..first + count]
    for at, item in take items { slots[at] = value_of(item) }
  } else if first == @slots.size and first + count <= @ring_size {
    @slots.reserve(count)
    for item in take items { @slots.push(value_of(item)) }
  } else {
    for item in take items { _ = @insert(value_of(item)) }
    return
  }

  @held.add_range(@next_ticket - @first_ticket, count)
  @next_ticket += count
  @size += count
}

// Stores a value under a ticket that has been issued, in place of any that's there.
pub inline fn Table.put(edit self, ticket: Int, take value: T) {
  require 0 <= ticket < @next_ticket

  claim identical(@get(ticket), some(old value)) and @next_ticket == old @next_ticket
  claim every other: Int {
    other == ticket or identical(@get(other), (old self).get(other))
  }

  claim @size == old @size + Int(not (old self).has(ticket))

  @size += Int(not @has(ticket))
  if ticket < @first_ticket {
    @stragglers.put(ticket, value)
  } else {
    @slots[@slot_of(ticket)] = value
    @held.add(ticket - @first_ticket)
  }
}

pub inline fn Table.get(self, ticket: Int) -> read T? {
  if ticket < @first_ticket { return @stragglers.get(ticket) }
  if not @held.has(ticket - @first_ticket) { return none }
  if @slots[@slot_of(ticket)] is some(value) { value } else { none }
}

pub inline fn Table.has(self, ticket: Int) -> Bool {
  if ticket < @first_ticket { return @stragglers.has(ticket) }
  @held.has(ticket - @first_ticket)
}

pub inline fn Table.remove(edit self, ticket: Int) -> T? {
  claim identical(result, (old self).get(ticket)) and not @has(ticket)
  claim every other: Int {
    other == ticket or identical(@get(other), (old self).get(other))
  }

  claim @next_ticket == old @next_ticket and @size == old @size - Int(result is not none)

  if ticket < @first_ticket { return @remove_straggler(ticket) }
  if not @held.remove(ticket - @first_ticket) { return none }
  @size -= 1
  @slots[@slot_of(ticket)].take()
}

// Starts loading what `remove` will read for a ticket into the cache.
pub inline fn Table.prefetch(self, ticket: Int) {
  if ticket < @first_ticket { return @stragglers.prefetch(ticket) }
  @held.prefetch(ticket - @first_ticket)

  // A slot can lie across two cache lines, so this also asks for the start of the next one.
  slot = @slot_of(ticket)
  @slots.prefetch(slot)
  @slots.prefetch(slot + 1)
}

fn Table.remove_straggler(edit self, ticket: Int) -> T? {
  value = try @stragglers.remove(ticket)
  @size -= 1
  value
}

inline fn Table.slot_of(self, ticket: Int) -> Int { wrapped(ticket - @lap_start, @slots.size) }

// Tickets from both laps leave in no pattern, so this uses a mask and not a branch.
inline fn wrapped(offset: Int, size: Size) -> Int {
  claim result == if offset < 0 { offset + size } else { offset }

  offset + (size & (offset >> 63))
}

// Returns how many more tickets the ring has slots for.
inline fn Table.room(self) -> Int { @ring_size - (@next_ticket - @first_ticket) }

fn Table.make_room(edit self, count: Size) {
  claim @room() >= count and @next_ticket == old @next_ticket
  claim every ticket: Int { identical(@get(ticket), (old self).get(ticket)) }

  if @ring().should_shelve() { @shelve_ring() }
  step_words = room.step_words(@ring_size)
  while @room() < count {
    decreases count - @room()

    oldest_words = min(step_words, @used_words())
    if oldest_words > 0 and @ring().should_free(oldest_words, count) {
      @free_oldest(oldest_words)
    } else {
      @grow(max(step_words * word_size, count - @room()))
    }
  }

  @stragglers.tidy(@size)
}

inline fn Table.used_words(self) -> Int { (@next_ticket - @first_ticket) / word_size }

inline fn Table.ring(self) -> Ring {
  Ring {
    slot_count: @ring_size,
    held: @held,
    used_words: @used_words(),
    table_size: @size,
    stragglers: @stragglers.amount(),
  }
}

// Makes the ring into a shelf, and starts a new one. The values stay in the memory that they're in.
fn Table.shelve_ring(edit self) {
  claim every ticket: Int { identical(@get(ticket), (old self).get(ticket)) }

  (first, end, first_slot) = (@first_ticket, @next_ticket, @slot_of(@first_ticket))
  var slots = @slots.take()
  slots.rotate_left(first_slot)
  @stragglers.add_shelf(Shelf.of_slots(first, end, slots, replace(edit @held, BitSet.new())))
  (@ring_size, @first_ticket, @lap_start) = (0, end, end)
}

fn Table.free_oldest(edit self, words: Size) {
  require words * word_size <= @next_ticket - @first_ticket

  claim @room() == (old self).room() + words * word_size
  claim every ticket: Int { identical(@get(ticket), (old self).get(ticket)) }

  for at in 0..words {
    invariant are_moved(old self, at * word_size, @slots, @stragglers)

    if @held.is_word_empty(at) { continue }

    // This lets a word's values wait for their new slots all at once. A few stay in the cache.
    if @stragglers.amount() is :many {
      @held.each_in_word(at, number => @stragglers.prefetch(@first_ticket + number))
    }

    for number in at * word_size..(at + 1) * word_size {
      invariant are_moved(old self, number, @slots, @stragglers)

      if not @held.has(number) { continue }
      ticket = @first_ticket + number
      slot = wrapped(ticket - @lap_start, @slots.size)
      @stragglers.put(ticket, @slots[slot].take() else panic("a held ticket has no value"))
    }
  }

  @held.shift_down(words)
  @first_ticket += words * word_size
}

// Whether the values of a ring's first `count` tickets have become stragglers, and no others have.
spec fn are_moved<T: Owned>(
  before: Table<T>,
  count: Int,
  slots: [T?],
  stragglers: Stragglers<T>,
) -> Bool {
  end = before.first_ticket + count
  stragglers.are_before(end)
    and (every ticket: Int {
      identical(stragglers.get(ticket), if ticket < end { before.get(ticket) } else { none })
    })
    and every ticket in end..before.next_ticket {
      identical(slots[before.place_of(ticket)], before.slots[before.place_of(ticket)])
    }
}

// Adds empty slots after the newest ticket's, which moves those from the last lap up.
fn Table.grow(edit self, count: Size) {
  claim @room() == (old self).room() + count
  claim every ticket: Int { identical(@get(ticket), (old self).get(ticket)) }

  end = @ring_size
  @ring_size += count
  @held.reserve(@ring_size)
  if @lap_start <= @first_ticket { return }
  for added in 0..count {
    invariant @slots.size == end + added
      and every i in 0..end { identical(@slots[i], old @slots[i]) }

    @slots.push(none)
  }

  for at in reverse end - (@lap_start - @first_ticket)..end {
    invariant every i in at..end { identical(@slots[i + count], old @slots[i]) }

    @slots.swap(at, at + count)
  }
}

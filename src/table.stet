// Holds the values of the waiting entries, each under its own ticket, so that the heap only has to
// move keys.
//
// Tickets count up from 0, so one gives an entry's order of arrival, and is a handle that can't go
// stale. The recent tickets have a slot each in a ring, which needn't store them. A value that's
// still waiting when its slot is needed again moves to a Map, and the ring grows to keep that rare.
import ./bits { Bits, word_size }

// The ring grows, and frees its oldest slots, by this share of its size at a time. A step is a
// whole number of the words in `held`.
const steps_in_ring = 16

// Moving a value to the Map costs far more than storing it did, so a step's slots are only freed if
// at most one in this many has a value.
const slots_per_straggler = 64

// But once the ring has this many slots for each value, it doesn't grow any more.
const most_slots_per_value = 3

pub type Table<T: Owned> {
  // The ring, which has a slot for each ticket in `first_ticket..next_ticket`. Its last slots
  // aren't made until they're needed, which saves writing them twice.
  slots: List<T?>,
  ring_size: Size,
  // The ring's tickets that have a value, less `first_ticket`. This is small enough to stay in the
  // cache, so a ticket that has none is turned away without a wait for its slot.
  held: Bits,
  first_ticket: Int,
  pub readonly next_ticket: Int,
  // The ticket of slot 0. Earlier ones are from the last lap, and are at the end of the ring.
  lap_start: Int,
  // The values whose tickets are before `first_ticket`.
  stragglers: Map<Int, T>,
  pub readonly size: Size,
}
  claim 0 <= @first_ticket <= @next_ticket <= @first_ticket + @ring_size
  claim 0 <= @lap_start <= @next_ticket <= @lap_start + @slots.size
  claim @slots.size == @ring_size or (@slots.size < @ring_size and @lap_start <= @first_ticket)
  claim every number: Int {
    if @held.has(number) { number < @next_ticket - @first_ticket }
  }

  claim every ticket: Int {
    if @stragglers.has(ticket) { 0 <= ticket < @first_ticket }
  }

// Whether a ticket's value has been removed.
pub spec fn Table.is_spent(self, ticket: Int) -> Bool { ticket < @next_ticket and not @has(ticket) }

pub fn Table.new() -> Table<T> {
  tested claim every ticket: Int { not result.has(ticket) }

  Table {
    slots: [],
    ring_size: 0,
    held: Bits.new(),
    first_ticket: 0,
    next_ticket: 0,
    lap_start: 0,
    stragglers: Map(),
    size: 0,
  }
}

// Stores a value, and returns a ticket that's higher than any before it.
pub inline fn Table.insert(edit self, take value: T) -> Int {
  tested claim result >= old @next_ticket and @next_ticket == result + 1
  tested claim identical(@get(result), some(old value))
  tested claim every other: Int {
    other == result or identical(@get(other), (old self).get(other))
  }

  if @room() == 0 { @make_room(1) }
  ticket = @next_ticket
  if ticket - @lap_start == @ring_size { @lap_start = ticket }
  at = ticket - @lap_start
  if at == @slots.size { @slots.push(value) } else { @slots[at] = value }
  @held.add(ticket - @first_ticket)
  @next_ticket += 1
  @size += 1
  ticket
}

// Stores the value of each item, under consecutive tickets from `next_ticket`.
pub inline fn Table.insert_all<T: Owned, Item: Owned>(
  edit self,
  take items: List<Item>,
  value_of: fn(take Item) -> T,
) {
  count = items.size
  if @room() < count { @make_room(count) }
  first = @next_ticket - @lap_start
  if first + count <= @slots.size {
    edit slots = @slots[first..first + count]
    for at, item in take items { slots[at] = value_of(item) }
  } else if first == @slots.size and first + count <= @ring_size {
    @slots.reserve(count)
    for item in take items { @slots.push(value_of(item)) }
  } else {
    for item in take items { _ = @insert(value_of(item)) }
    return
  }

  @held.add_range(@next_ticket - @first_ticket, count)
  @next_ticket += count
  @size += count
}

pub inline fn Table.get(self, ticket: Int) -> read T? {
  if ticket < @first_ticket { return @stragglers.get(ticket) }
  if not @held.has(ticket - @first_ticket) { return none }
  if @slots[@slot_of(ticket)] is some(value) { value } else { none }
}

pub inline fn Table.has(self, ticket: Int) -> Bool {
  if ticket < @first_ticket { return @stragglers.has(ticket) }
  @held.has(ticket - @first_ticket)
}

pub inline fn Table.remove(edit self, ticket: Int) -> T? {
  tested claim identical(result, (old self).get(ticket)) and not @has(ticket)
  tested claim every other: Int {
    other == ticket or identical(@get(other), (old self).get(other))
  }

  tested claim @next_ticket == old @next_ticket

  if ticket < @first_ticket { return @remove_straggler(ticket) }
  if not @held.remove(ticket - @first_ticket) { return none }
  @size -= 1
  @slots[@slot_of(ticket)].take()
}

// Starts loading what `remove` will read for a ticket into the cache, if it's in the ring.
pub inline fn Table.prefetch(self, ticket: Int) {
  @held.prefetch(ticket - @first_ticket)

  // A slot can lie across two cache lines, so this also asks for the start of the next one.
  slot = @slot_of(ticket)
  @slots.prefetch(slot)
  @slots.prefetch(slot + 1)
}

fn Table.remove_straggler(edit self, ticket: Int) -> T? {
  value = try @stragglers.swap_remove(ticket)
  @size -= 1
  value
}

// Tickets from both laps leave in no pattern, so this uses a mask and not a branch.
inline fn Table.slot_of(self, ticket: Int) -> Int {
  offset = ticket - @lap_start
  offset + (@slots.size & (offset >> 63))
}

// Returns how many more tickets the ring has slots for.
inline fn Table.room(self) -> Int { @ring_size - (@next_ticket - @first_ticket) }

fn Table.make_room(edit self, count: Size) {
  step_words = @ring_size / (steps_in_ring * word_size) + 1
  while @room() < count {
    decreases count - @room()

    oldest_words = min(step_words, (@next_ticket - @first_ticket) / word_size)
    if oldest_words > 0 and @should_free(oldest_words, count) {
      @free_oldest(oldest_words)
    } else {
      @grow(max(step_words * word_size, count - @room()))
    }
  }
}

fn Table.should_free(self, words: Size, coming: Size) -> Bool {
  @ring_size >= most_slots_per_value * (@size + coming)
    or @held.first_words(words).sum(word => word.count_ones()) * slots_per_straggler
      <= words * word_size
}

fn Table.free_oldest(edit self, words: Size) {
  for at, word in @held.first_words(words) {
    if word == 0 { continue }
    first = @first_ticket + at * word_size
    for k in 0..word_size {
      if ((word >> k) & 1) == 0 { continue }
      if @slots[@slot_of(first + k)].take() is some(value) { @stragglers[first + k] = value }
    }
  }

  @held.shift_down(words)
  @first_ticket += words * word_size
}

// Adds empty slots after the newest ticket's, which moves those from the last lap up.
fn Table.grow(edit self, count: Size) {
  tested claim every ticket: Int { identical(@get(ticket), (old self).get(ticket)) }

  end = @ring_size
  @ring_size += count
  @held.reserve(@ring_size)
  if @lap_start <= @first_ticket { return }
  for _ in 0..count { @slots.push(none) }
  for at in reverse end - (@lap_start - @first_ticket)..end { @slots.swap(at, at + count) }
}

// Holds the values of the waiting entries, each under its own ticket, so that the heap only has to
// move keys.
//
// A ticket does three jobs. Tickets only rise, so one gives an entry's order of arrival. None is
// issued twice, so one is a handle that can't go stale. And its low bits are the number of its
// slot, so a lookup never searches. That works because the table skips any ticket whose slot is in
// use.

const first_capacity = 16

type Slot<T: Owned> { ticket: Int, value: T }

pub type Table<T: Owned> { slots: List<Slot<T>?>, next_ticket: Int, pub readonly size: Size }
  where slots.size.is_power_of_two(), next_ticket >= 0

pub fn Table.new() -> Table<T> {
  Table { slots: List.filled_by(first_capacity, _ => none), next_ticket: 0, size: 0 }
}

// Stores a value, and returns a ticket that's higher than any before it.
pub fn Table.insert(edit self, take value: T) -> Int {
  // With a quarter of the slots free, at most three tickets are skipped for each one that's used,
  // on average over a lap of the table.
  if 4 * @size >= 3 * @slots.size { @grow() }
  var ticket = @next_ticket
  while @slots[@slot_of(ticket)] is not none { ticket += 1 }
  @slots[@slot_of(ticket)] = Slot { ticket, value }
  @next_ticket = ticket + 1
  @size += 1
  ticket
}

pub fn Table.get(self, ticket: Int) -> read T? {
  if @slots[@slot_of(ticket)] is some(slot) and slot.ticket == ticket { slot.value } else { none }
}

pub fn Table.has(self, ticket: Int) -> Bool { @get(ticket) is not none }

pub fn Table.remove(edit self, ticket: Int) -> T? {
  if not @has(ticket) { return none }
  slot = try @slots[@slot_of(ticket)].take()
  @size -= 1
  take slot.value
}

// Starts loading a ticket's slot into the cache.
pub fn Table.prefetch(self, ticket: Int) { @slots.prefetch(@slot_of(ticket)) }

inline fn Table.slot_of(self, ticket: Int) -> Size { ticket & (@slots.size - 1) }

// Doubles the table. One more bit of each ticket now counts, so its value either stays where it is
// or moves to the same place in the new half.
fn Table.grow(edit self) {
  half = @slots.size
  var slots = replace(edit @slots, [none])
  slots.reserve_exact(half)
  for at in 0..half {
    moves = slots[at] is some(slot) and (slot.ticket & half) != 0
    slots.push(if moves { slots[at].take() } else { none })
  }

  @slots = slots
}

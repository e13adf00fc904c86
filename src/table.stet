// Holds the values of the waiting entries, each under its own ticket, so that the heap only has to
// move keys.
//
// A ticket does three jobs. Tickets only rise, so one gives an entry's order of arrival. None is
// issued twice, so one is a handle that can't go stale. And its low bits are the number of its
// slot, so a lookup never searches. That works because the table skips any ticket whose slot is in
// use.

const first_capacity = 16

type Slot<T: Owned> { ticket: Int, value: T }

pub type Table<T: Owned> { slots: List<Slot<T>?>, next_ticket: Int, pub readonly size: Size }
  claim @slots.size.is_power_of_two() and @next_ticket >= 0
  claim every at, item in @slots {
    if item is some(slot) {
      0 <= slot.ticket < @next_ticket and slot.ticket % @slots.size == at
    }
  }

// Whether a ticket's value has been removed, or the ticket was skipped.
pub spec fn Table.is_spent(self, ticket: Int) -> Bool { ticket < @next_ticket and not @has(ticket) }

pub fn Table.new() -> Table<T> {
  claim every ticket: Int { not result.has(ticket) }

  Table { slots: List.filled_by(first_capacity, _ => none), next_ticket: 0, size: 0 }
}

// Stores a value, and returns a ticket that's higher than any before it.
pub fn Table.insert(edit self, take value: T) -> Int {
  claim result >= old @next_ticket and @next_ticket == result + 1
  claim identical(@get(result), some(old value))
  claim every other: Int {
    other == result or identical(@get(other), (old self).get(other))
  }

  // With a quarter of the slots free, at most three tickets are skipped for each one that's used,
  // on average over a lap of the table.
  if 4 * @size >= 3 * @slots.size { @grow() }
  ticket = @first_free_ticket()
  @slots[@slot_of(ticket)] = Slot { ticket, value }
  @next_ticket = ticket + 1
  @size += 1
  ticket
}

pub fn Table.get(self, ticket: Int) -> read T? {
  if @slots[@slot_of(ticket)] is some(slot) and slot.ticket == ticket { slot.value } else { none }
}

pub fn Table.has(self, ticket: Int) -> Bool { @get(ticket) is not none }

pub fn Table.remove(edit self, ticket: Int) -> T? {
  claim identical(result, (old self).get(ticket)) and not @has(ticket)
  claim every other: Int {
    other == ticket or identical(@get(other), (old self).get(other))
  }

  claim @next_ticket == old @next_ticket

  if not @has(ticket) { return none }
  slot = try @slots[@slot_of(ticket)].take()
  @size -= 1
  take slot.value
}

// Starts loading a ticket's slot into the cache.
pub fn Table.prefetch(self, ticket: Int) { @slots.prefetch(@slot_of(ticket)) }

fn Table.first_free_ticket(self) -> Int {
  for ticket in @next_ticket..@next_ticket + @slots.size {
    if @slots[@slot_of(ticket)] is none { return ticket }
  }

  panic("the table didn't grow before it was full")
}

inline fn Table.slot_of(self, ticket: Int) -> Size { ticket & (@slots.size - 1) }

// Doubles the table. One more bit of each ticket now counts, so its value either stays where it is
// or moves to the same place in the new half.
fn Table.grow(edit self) {
  claim every ticket: Int { identical(@get(ticket), (old self).get(ticket)) }

  half = @slots.size
  prove (2 * half).is_power_of_two()
  proof one_more_bit(half)
  @slots.reserve_exact(half)
  for at in 0..half {
    invariant @slots.size == half + at
    invariant every i in at..half { identical(@slots[i], old @slots[i]) }
    invariant every i in 0..at {
      if old @slots[i] is some(slot) and slot.ticket % (2 * half) != i {
        @slots[i] is none and identical(@slots[half + i], old @slots[i])
      } else {
        @slots[half + i] is none and identical(@slots[i], old @slots[i])
      }
    }

    moves = @slots[at] is some(slot) and (slot.ticket & (2 * half - 1)) != at
    moved = if moves { @slots[at].take() } else { none }
    @slots.push(moved)
  }
}

proof fn one_more_bit(half: Int) {
  require half > 0
  claim every ticket: Int {
    ticket < 0
      or ticket % (2 * half) == ticket % half
      or ticket % (2 * half) == ticket % half + half
  }
}

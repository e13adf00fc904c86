// Holds values that have left a table's ring, from one stretch of tickets, without storing those.
import ./bit_set { BitSet }

pub type Shelf<T: Owned> {
  pub readonly first_ticket: Int,
  pub readonly end_ticket: Int,
  slots: List<T?>,
  // The slots that have a value.
  held: BitSet,
  pub readonly size: Size,
}
  claim 0 <= @first_ticket <= @end_ticket <= @first_ticket + @slots.size
  claim every slot: Int {
    if @held.holds(slot) {
      slot < @end_ticket - @first_ticket and @slots[slot] is not none
    }
  }

// Takes over a slot for each ticket in `first_ticket..end_ticket`, without copying them.
internal fn Shelf.of_slots(
  first_ticket: Int,
  end_ticket: Int,
  take slots: List<T?>,
  take held: BitSet,
) -> Shelf<T> {
  proved require 0 <= first_ticket <= end_ticket <= first_ticket + slots.size
  proved require every slot: Int {
    if held.holds(slot) { slot < end_ticket - first_ticket and slots[slot] is not none }
  }

  size = held.count()
  Shelf { first_ticket, end_ticket, slots, held, size }
}

// Returns an empty shelf that has slots for the same tickets.
pub fn Shelf.empty_twin<T: Owned, U: Owned>(self) -> Shelf<U> {
  claim result.first_ticket == @first_ticket and result.end_ticket == @end_ticket
  claim every ticket: Int { not result.has(ticket) }

  var held = BitSet.new()
  held.reserve(@slots.size)
  Shelf {
    first_ticket: @first_ticket,
    end_ticket: @end_ticket,
    slots: List.filled_by(@slots.size, _ => none),
    held,
    size: 0,
  }
}

pub inline fn Shelf.covers(self, ticket: Int) -> Bool { @first_ticket <= ticket < @end_ticket }

pub inline fn Shelf.slot_count(self) -> Size { @slots.size }

pub inline fn Shelf.has(self, ticket: Int) -> Bool {
  claim result == (@get(ticket) is not none)

  @covers(ticket) and @held.has(ticket - @first_ticket)
}

pub inline fn Shelf.get(self, ticket: Int) -> read T? {
  if not @covers(ticket) or not @held.has(ticket - @first_ticket) { return none }
  if @slots[ticket - @first_ticket] is some(value) { value } else { none }
}

// Stores a value, in place of any that its ticket has.
pub inline fn Shelf.put(edit self, ticket: Int, take value: T) {
  require @covers(ticket)

  claim identical(@get(ticket), some(old value))
  claim every other: Int {
    other == ticket or identical(@get(other), (old self).get(other))
  }

  @size += Int(not @has(ticket))
  @slots[ticket - @first_ticket] = value
  @held.add(ticket - @first_ticket)
}

pub inline fn Shelf.remove(edit self, ticket: Int) -> T? {
  require @covers(ticket)

  claim identical(result, (old self).get(ticket)) and @get(ticket) is none
  claim every other: Int {
    other == ticket or identical(@get(other), (old self).get(other))
  }

  if not @held.remove(ticket - @first_ticket) { return none }
  @size -= 1
  @slots[ticket - @first_ticket].take()
}

// Starts loading what `remove` will read for a ticket into the cache.
pub inline fn Shelf.prefetch(self, ticket: Int) {
  slot = ticket - @first_ticket
  @held.prefetch(slot)
  @slots.prefetch(slot)
  @slots.prefetch(slot + 1)
}

// Holds the values that were still waiting when they had to leave a table's ring.
//
// Those that left together, as a whole ring, are on a shelf. The rest are loose, in a map.
import ./compact_map { CompactMap }
import ./room { StragglerAmount }
import ./shelf { Shelf }

pub type Stragglers<T: Owned> {
  // In the order of their tickets.
  shelves: List<Shelf<T>> = [],
  // The values whose tickets have no slot on a shelf.
  loose: CompactMap<T> = CompactMap.new(),
}
  claim every later in 0..@shelves.size {
    every earlier in 0..later { @shelves[earlier].end_ticket <= @shelves[later].first_ticket }
  }

  claim every ticket: Int {
    if @loose.has(ticket) {
      every shelf in @shelves { not shelf.covers(ticket) }
    }
  }

// Whether every value and slot here is for a ticket before `end`.
pub spec fn Stragglers.are_before(self, end: Int) -> Bool {
  (every shelf in @shelves { shelf.end_ticket <= end }) and every ticket: Int {
    if @loose.has(ticket) { 0 <= ticket < end }
  }
}

pub fn Stragglers.new() -> Stragglers<T> {
  claim every ticket: Int { not result.has(ticket) }
  claim every end: Int { result.are_before(end) }

  Stragglers {}
}

// Returns an empty one with the same shelves, but for those that would be nearly empty.
pub fn Stragglers.empty_twin<T: Owned, U: Owned>(self) -> Stragglers<U> {
  claim every ticket: Int { not result.has(ticket) }
  claim every end: Int {
    if @are_before(end) { result.are_before(end) }
  }

  var shelves = List<Shelf<U>>()
  for done, shelf in @shelves {
    invariant every twin in shelves {
      done > 0
        and twin.end_ticket <= @shelves[done - 1].end_ticket
        and every ticket: Int { not twin.has(ticket) }
    }

    if shelf.slot_count() <= room.most_twin_slots(shelf.size) { shelves.push(shelf.empty_twin()) }
  }

  Stragglers { shelves }
}

// Adds a shelf whose tickets are later than all those here.
internal fn Stragglers.add_shelf(edit self, take shelf: Shelf<T>) {
  proved require @are_before(shelf.first_ticket)
  claim @are_before(old shelf.end_ticket)
  claim every ticket: Int {
    identical(
      @get(ticket),
      if (old shelf).covers(ticket) { (old shelf).get(ticket) } else { (old self).get(ticket) },
    )
  }

  @shelves.push(shelf)
}

// There's often just one shelf, so this and the calls below try the first before they search. That
// makes it about as fast as the ring.
pub inline fn Stragglers.get(self, ticket: Int) -> read T? {
  claim every shelf in @shelves {
    if shelf.covers(ticket) { identical(result, shelf.get(ticket)) }
  }

  claim (any shelf in @shelves { shelf.covers(ticket) }) or identical(result, @loose.get(ticket))

  if @is_on_first_shelf(ticket) { @shelves[0].get(ticket) } else { @search(ticket) }
}

pub inline fn Stragglers.has(self, ticket: Int) -> Bool {
  claim result == (@get(ticket) is not none)

  if @is_on_first_shelf(ticket) { @shelves[0].has(ticket) } else { @search(ticket) is not none }
}

pub inline fn Stragglers.remove(edit self, ticket: Int) -> T? {
  claim identical(result, (old self).get(ticket)) and @get(ticket) is none
  claim every other: Int {
    other == ticket or identical(@get(other), (old self).get(other))
  }

  claim every end: Int {
    if (old self).are_before(end) { @are_before(end) }
  }

  if @is_on_first_shelf(ticket) { @shelves[0].remove(ticket) } else { @search_and_remove(ticket) }
}

// Starts loading what `remove` will read for a ticket into the cache.
pub fn Stragglers.prefetch(self, ticket: Int) {
  if @is_on_first_shelf(ticket) {
    @shelves[0].prefetch(ticket)
  } else {
    @search_and_prefetch(ticket)
  }
}

pub inline fn Stragglers.amount(self) -> StragglerAmount {
  if not @shelves.is_empty() or @loose.is_large() { return :many }
  if @loose.is_new() { :absent } else { :few }
}

// Stores a value, in place of any that its ticket has.
pub fn Stragglers.put(edit self, ticket: Int, take value: T) {
  claim identical(@get(ticket), some(old value))
  claim every other: Int {
    other == ticket or identical(@get(other), (old self).get(other))
  }

  claim every end: Int {
    if (old self).are_before(end) and ticket < end { @are_before(end) }
  }

  if @shelf_for(ticket) is some(at) {
    @shelves[at].put(ticket, value)
  } else {
    @loose.put(ticket, value)
  }
}

// Frees the room that values have left, given how many the whole table has. `remove` doesn't, so
// that emptying a queue moves nothing.
pub fn Stragglers.tidy(edit self, table_size: Size) {
  claim every ticket: Int { identical(@get(ticket), (old self).get(ticket)) }
  claim every end: Int {
    if (old self).are_before(end) { @are_before(end) }
  }

  @loose.tidy()
  for at in reverse 0..@shelves.size {
    if room.should_give_up_shelf(@shelves[at].slot_count(), @shelves[at].size, table_size) {
      @give_up_shelf(at)
    }
  }
}

fn Stragglers.give_up_shelf(edit self, at: Size) {
  claim every ticket: Int { identical(@get(ticket), (old self).get(ticket)) }
  claim every end: Int {
    if (old self).are_before(end) { @are_before(end) }
  }

  var thin = @shelves.remove(at)
  for ticket in thin.first_ticket..thin.end_ticket {
    invariant every other: Int {
      other < ticket or identical(thin.get(other), (old @shelves[at]).get(other))
    }

    invariant every other: Int {
      identical(
        @loose.get(other),
        if thin.first_ticket <= other < ticket {
          (old @shelves[at]).get(other)
        } else {
          (old @loose).get(other)
        },
      )
    }

    if thin.remove(ticket) is some(value) { @loose.put(ticket, value) }
  }
}

fn Stragglers.search(self, ticket: Int) -> read T? {
  if @shelf_for(ticket) is some(at) { @shelves[at].get(ticket) } else { @loose.get(ticket) }
}

fn Stragglers.search_and_remove(edit self, ticket: Int) -> T? {
  if @shelf_for(ticket) is some(at) { @shelves[at].remove(ticket) } else { @loose.remove(ticket) }
}

fn Stragglers.search_and_prefetch(self, ticket: Int) {
  if @shelf_for(ticket) is some(at) {
    @shelves[at].prefetch(ticket)
  } else {
    @loose.prefetch(ticket)
  }
}

inline fn Stragglers.is_on_first_shelf(self, ticket: Int) -> Bool {
  @shelves.size > 0 and @shelves[0].covers(ticket)
}

// Returns the position of the shelf that has a slot for a ticket.
inline fn Stragglers.shelf_for(self, ticket: Int) -> Size? {
  claim if result is some(at) { at < @shelves.size and @shelves[at].covers(ticket) }
  claim every at, shelf in @shelves {
    if shelf.covers(ticket) { result == at }
  }

  at = @shelves.partition_point(shelf => shelf.end_ticket <= ticket)
  if at < @shelves.size and @shelves[at].first_ticket <= ticket { at } else { none }
}

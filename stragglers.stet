// Holds the values that were still waiting when they had to leave a table's ring.
//
// Those that left together, as a whole ring, are on a shelf. The rest are loose, in a map.
import ./shelf { Shelf }

// A shelf is given up once it has more than this many slots for each value.
const thinnest_shelf = 4

pub type Stragglers<T: Owned> {
  // In the order of their tickets.
  shelves: List<Shelf<T>> = [],
  // The values whose tickets have no slot on a shelf.
  loose: Map<Int, T> = Map(),
  has_thin_shelf: Bool = false,
}

pub fn Stragglers.new() -> Stragglers<T> { Stragglers {} }

// Returns an empty one with the same shelves, but for those with over `most_slots` for each value.
pub fn Stragglers.empty_twin<T: Owned, U: Owned>(self, most_slots: Size) -> Stragglers<U> {
  var shelves = List<Shelf<U>>()
  for shelf in @shelves {
    if not shelf.is_thinner_than(most_slots) { shelves.push(shelf.empty_twin()) }
  }

  Stragglers { shelves, has_thin_shelf: @has_thin_shelf }
}

// Adds a shelf whose tickets are later than all those here.
pub fn Stragglers.add_shelf(edit self, take shelf: Shelf<T>) {
  if shelf.is_thinner_than(thinnest_shelf) { @has_thin_shelf = true }
  @shelves.push(shelf)
}

pub inline fn Stragglers.has(self, ticket: Int) -> Bool {
  (@shelves.get(@shelf_for(ticket)) is some(shelf) and shelf.has(ticket)) or @loose.has(ticket)
}

pub inline fn Stragglers.get(self, ticket: Int) -> read T? {
  if @shelves.get(@shelf_for(ticket)) is some(shelf) and shelf.get(ticket) is some(value) {
    return value
  }

  @loose.get(ticket)
}

// Stores a value, in place of any that its ticket has.
pub fn Stragglers.put(edit self, ticket: Int, take value: T) {
  at = @shelf_for(ticket)
  if at < @shelves.size and @shelves[at].covers(ticket) {
    @shelves[at].put(ticket, value)
  } else {
    @loose[ticket] = value
  }
}

pub inline fn Stragglers.remove(edit self, ticket: Int) -> T? {
  at = @shelf_for(ticket)
  if at < @shelves.size and @shelves[at].remove(ticket) is some(value) {
    if @shelves[at].is_thinner_than(thinnest_shelf) { @has_thin_shelf = true }
    return value
  }

  @loose.swap_remove(ticket)
}

pub inline fn Stragglers.has_shelves(self) -> Bool { not @shelves.is_empty() }

// Starts loading what `remove` will read for a ticket into the cache, if it's on a shelf.
pub fn Stragglers.prefetch(self, ticket: Int) {
  if @shelves.get(@shelf_for(ticket)) is some(shelf) { shelf.prefetch(ticket) }
}

// Frees the room that values have left. `remove` doesn't, so that emptying a queue moves nothing.
pub fn Stragglers.tidy(edit self) {
  if not replace(edit @has_thin_shelf, false) { return }
  for at in reverse 0..@shelves.size {
    if @shelves[at].is_thinner_than(thinnest_shelf) { @give_up_shelf(at) }
  }
}

fn Stragglers.give_up_shelf(edit self, at: Size) {
  var thin = @shelves.remove(at)
  for ticket in thin.first_ticket..thin.end_ticket {
    if thin.remove(ticket) is some(value) { @loose[ticket] = value }
  }
}

// Returns the position of the only shelf that could have a ticket, which may be past the last.
inline fn Stragglers.shelf_for(self, ticket: Int) -> Size {
  @shelves.partition_point(shelf => shelf.end_ticket <= ticket)
}

// The terms that the queue's claims use, besides those at the top of blockqueue.stet. A user's own
// claims can use them too. None of this is compiled.

part of blockqueue

pub spec fn BlockQueue.priority_of(self, handle: Handle) -> Int? {
  @priorities().get(handle.arrival())
}

// An entry's priority, or none if it isn't waiting.
pub spec fn BlockQueue.waiting_priority(self, handle: Handle) -> Int? {
  if @has(handle) { @priority_of(handle) } else { none }
}

pub spec fn BlockQueue.first_handle(self) -> Handle? { @line().first() }

pub spec fn BlockQueue.share(self) -> Percent { @contents.max_canceled_percent }

// Whether an entry is waiting under a handle, with its priority and its value.
pub spec fn BlockQueue.is_waiting(self, handle: Handle, entry: Entry<T>) -> Bool {
  @priority_of(handle) == entry.priority and identical(@get(handle), some(entry.value))
}

// Whether a handle's entry has left, been canceled or been cleared away.
pub spec fn BlockQueue.is_gone(self, handle: Handle) -> Bool {
  @contents.values.is_spent(handle.ticket)
}

// Whether some waiting entry has this value. The queue's own claims say more, and name the entry,
// so this is only for a user's.
pub spec fn BlockQueue.holds(self, value: T) -> Bool {
  any handle: Handle { identical(@get(handle), some(value)) }
}

pub spec fn BlockQueue.differs_only_in(self, handle: Handle, before: BlockQueue<T>) -> Bool {
  every other: Handle { other == handle or identical(@get(other), before.get(other)) }
}

pub spec fn BlockQueue.has_same_entries(self, before: BlockQueue<T>) -> Bool {
  @has_same_values(before) and @priorities() == before.priorities() and @line() == before.line()
}

// Whether the same entries are waiting, with the same handles and values.
pub spec fn BlockQueue.has_same_values(self, before: BlockQueue<T>) -> Bool {
  @count() == before.count()
    and @priorities().size == before.priorities().size
    and every handle: Handle { identical(@get(handle), before.get(handle)) }
}

// Whether a waiting entry now has a priority, and nothing else has changed but the room that it
// left behind. The new order follows from `line_is_in_order`.
pub spec fn BlockQueue.has_changed(
  self,
  handle: Handle,
  priority: Int,
  before: BlockQueue<T>,
) -> Bool {
  @has_same_values(before)
    and @priority_of(handle) == priority
    and (every other: Handle {
      other == handle or @priority_of(other) == before.priority_of(other)
    })
    and @canceled_count() <= before.canceled_count() + Int(before.priority_of(handle) != priority)
}

// Whether a list of changes was made and answered one at a time.
pub spec fn BlockQueue.has_made(
  self,
  changes: [NewPriority],
  only_lower: Bool,
  answers: [Int?],
  before: BlockQueue<T>,
) -> Bool {
  @has_same_values(before)
    and answers.size == changes.size
    and (every at, change in changes {
      answers[at] == before.priority_after(change.handle, changes[..at], only_lower)
    })
    and (every handle: Handle {
      @waiting_priority(handle) == before.priority_after(handle, changes, only_lower)
    })
    and @canceled_count() <= before.canceled_count() + before.count_effective(changes, only_lower)
}

// The priority that an entry would have after some changes, or none if it isn't waiting.
pub spec fn BlockQueue.priority_after(
  self,
  handle: Handle,
  changes: [NewPriority],
  only_lower: Bool,
) -> Int? {
  last = changes.last() else return @waiting_priority(handle)
  earlier = try @priority_after(handle, changes[..changes.size - 1], only_lower)
  if last.handle != handle or (only_lower and last.priority >= earlier) {
    earlier
  } else {
    last.priority
  }
}

// How many of some changes would give their entry a different priority.
pub spec fn BlockQueue.count_effective(self, changes: [NewPriority], only_lower: Bool) -> Int {
  last = changes.last() else return 0
  earlier = changes[..changes.size - 1]
  @count_effective(earlier, only_lower) + Int(
    @priority_after(last.handle, changes, only_lower)
      != @priority_after(last.handle, earlier, only_lower)
  )
}

// Whether a batch is the entries that were first in line, those are gone, and all the others still
// wait with their values.
pub spec fn BlockQueue.has_given_up(self, batch: [Entry<T>], before: BlockQueue<T>) -> Bool {
  line = before.line()
  batch.size <= line.size
    and (every at, entry in batch { before.is_waiting(line[at], entry) and @is_gone(line[at]) })
    and @line() == line[batch.size..]
    and every handle in @line() { identical(@get(handle), before.get(handle)) }
}

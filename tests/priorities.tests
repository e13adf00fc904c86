import random
import sim

import blockqueue { BlockQueue, Entry, Handle, NewPriority, Percent }

import ./helpers { Job, changes_of, show, take_all }

test "a handle tells its entry's priority, whether it came before or after the first question" {
  var queue = BlockQueue<Int>.new()
  var handles: List<Handle> = List.filled_by(200, n => queue.push(n % 7 - 3, n))
  queue.cancel(handles[100])
  expect queue.get_priority(handles[0]) == -3

  handles.append(queue.push_all(List.filled_by(100, n => Entry { priority: n, value: n })))
  expect queue.pop()?.value == 0
  for n, handle in handles {
    priority = if n < 200 { n % 7 - 3 } else { n - 200 }
    expect queue.get_priority(handle) == if n == 0 or n == 100 { none } else { some(priority) }
  }
}

test "an entry leaves at its latest priority, and keeps its handle and its value" {
  var queue = BlockQueue<Text>.new()
  (a, b, c) = (queue.push(30, "a"), queue.push(20, "b"), queue.push(10, "c"))
  expect queue.set_priority(a, 5) == 30 and queue.set_priority(c, 25) == 10
  expect queue.get_priority(a) == 5 and queue.get_priority(b) == 20 and queue.get_priority(c) == 25
  expect queue.count() == 3 and queue.get(a) == "a"
  expect take_all(edit queue) == "a at 5, b at 20, c at 25"
}

test "among equal priorities, an entry keeps the place of its first arrival" {
  var queue = BlockQueue<Text>.new()
  (a, _, c, _) = (queue.push(9, "a"), queue.push(5, "b"), queue.push(1, "c"), queue.push(5, "d"))
  queue.set_priority(c, 5)
  queue.set_priority(a, 5)
  expect take_all(edit queue) == "a at 5, b at 5, c at 5, d at 5"
}

test "lowering never raises, and a call that leaves the priority alone takes no room" {
  var queue = BlockQueue<Text>.new()
  (a, _) = (queue.push(10, "a"), queue.push(7, "b"))
  expect queue.lower_priority(a, 12) == 10 and queue.lower_priority(a, 10) == 10
  expect queue.set_priority(a, 10) == 10 and queue.canceled_count() == 0
  expect queue.lower_priority(a, 6) == 10 and queue.lower_priority(a, 8) == 6
  expect take_all(edit queue) == "a at 6, b at 7"
}

test "an entry that goes back to an earlier priority leaves once" {
  var queue = BlockQueue<Text>.new(max_canceled_percent: 100)
  (_, b, _) = (queue.push(1, "a"), queue.push(10, "b"), queue.push(20, "c"))
  for (priority, answer) in [(30, 10), (10, 30), (30, 10), (10, 30)] {
    expect queue.set_priority(b, priority) == answer
  }

  expect queue.count() == 3 and queue.canceled_count() <= 4
  if each(false, true) {
    queue.compact()
    expect queue.canceled_count() == 0
  }

  expect show(queue.pop_batch(10)) == "a at 1, b at 10, c at 20" and queue.pop() is none
}

test "both keys that a change and its undoing leave behind count as canceled" {
  var queue = BlockQueue<Text>.new(max_canceled_percent: 100)
  (_, b, _) = (queue.push(1, "a"), queue.push(10, "b"), queue.push(20, "c"))
  expect queue.set_priority(b, 30) == 10 and queue.set_priority(b, 10) == 30
  expect queue.pop()?.value == "a" and queue.canceled_count() == 2
  expect show(queue.pop_batch(10)) == "b at 10, c at 20"
  expect queue.count() == 0 and queue.canceled_count() == 0
}

test "an entry at the largest priority is below no deadline until it's lowered" {
  largest = Int.max_value()
  var queue = BlockQueue<Text>.new()
  (_, _, c) = (queue.push(largest, "a"), queue.push(largest - 1, "b"), queue.push(largest, "c"))
  expect show(queue.pop_below(largest)) == "b at {largest - 1}"
  expect queue.lower_priority(c, largest - 1) == largest
  expect show(queue.pop_below(largest)) == "c at {largest - 1}"
  expect queue.pop()?.value == "a"
}

test "peeking and a deadline go by the latest priority" {
  var queue = BlockQueue<Text>.new()
  (a, _, c) = (queue.push(10, "a"), queue.push(20, "b"), queue.push(60, "c"))
  queue.set_priority(a, 50)
  queue.set_priority(c, 49)
  expect queue.peek() is some(next) and next.value == "b" and next.priority == 20
  expect show(queue.pop_below(50)) == "b at 20, c at 49"
  expect queue.cancel(a) == "a" and queue.is_empty()
}

test "a change doesn't bring back an entry that has left or been canceled" {
  var queue = BlockQueue<Text>.new()
  (a, b, c) = (queue.push(1, "a"), queue.push(2, "b"), queue.push(3, "c"))
  if each(false, true) { expect queue.get_priority(c) == 3 }
  expect queue.pop()?.value == "a"
  queue.cancel(b)
  queue.push(4, "d")
  for gone in [a, b] {
    expect queue.get_priority(gone) is none
    expect queue.set_priority(gone, 0) is none and queue.lower_priority(gone, 0) is none
  }

  expect take_all(edit queue) == "c at 3, d at 4"
}

test "a list may be empty, name an entry twice, or name one that's gone" {
  (smallest, largest) = (Int.min_value(), Int.max_value())
  var queue = BlockQueue<Text>.new()
  (a, b, c) = (queue.push(10, "a"), queue.push(20, "b"), queue.push(30, "c"))
  queue.cancel(b)
  expect queue.set_priorities(changes_of([(c, 1), (b, 0), (a, largest), (c, 40)]))
    == [some(30), none, some(10), some(1)]
  expect queue.lower_priorities(changes_of([(c, 50), (a, smallest), (a, 0)]))
    == [some(40), some(largest), some(smallest)]
  expect queue.set_priorities([]).is_empty() and queue.lower_priorities([]).is_empty()
  expect take_all(edit queue) == "a at {smallest}, c at 40"
}

test "a million changes stay within the share" {
  var queue = BlockQueue<Int>.new()
  handles: List<Handle> = List.filled_by(1000, n => queue.push(0, n))
  for t in 0..1_000_000 {
    queue.set_priority(handles[t % 1000], -(t + 1))
    expect queue.count() == 1000 and queue.canceled_count() <= 1000
  }

  for n in reverse 0..1000 {
    expect queue.pop() == Entry { priority: -999_001 - n, value: n }
  }

  expect queue.is_empty()
}

test "a change doesn't copy the value" {
  var queue = BlockQueue<Job>.new()
  handles: List<Handle> = List.filled_by(100, number => queue.push(0, Job { number }))
  queue.set_priority(handles[0], 1)
  queue.lower_priority(handles[99], -1)
  expect queue.pop()?.value.number == 99 and queue.pop()?.value.number == 1
}

fn change_all(edit queue: BlockQueue<Int>, changes: [NewPriority], only_lower: Bool) -> List<Int?> {
  if only_lower { queue.lower_priorities(changes) } else { queue.set_priorities(changes) }
}

test "one list can change 200,000 entries at a share of 0 or 1" {
  (share, most_canceled) = each((0, 0), (1, 2020))
  var queue = BlockQueue<Int>.new(share)
  handles: List<Handle> = List.filled_by(200_000, n => queue.push(n, n))
  changes = List.filled_by(200_000, n => NewPriority { handle: handles[n], priority: n - 1 })
  expect change_all(edit queue, changes, each(false, true)) == List.filled_by(200_000, n => some(n))
  expect queue.canceled_count() <= most_canceled
  expect queue.pop_batch(200_001)
    == List.filled_by(200_000, n => Entry { priority: n - 1, value: n })
}

test "one list can make a million changes to a thousand entries at a share of 0" {
  var queue = BlockQueue<Int>.new(max_canceled_percent: 0)
  handles: List<Handle> = List.filled_by(1000, n => queue.push(0, n))
  answers = queue.set_priorities(List.filled_by(1_000_000, t => {
    NewPriority { handle: handles[t % 1000], priority: -(t + 1) }
  }))

  expect answers[999] == 0 and answers[1000] == -1 and answers[999_999] == -999_000
  expect queue.canceled_count() == 0
  for n in reverse 0..1000 {
    expect queue.pop() == Entry { priority: -999_001 - n, value: n }
  }

  expect queue.is_empty()
}

test "a list at a share of 0 leaves no room behind, even if it goes back to earlier priorities" {
  var queue = BlockQueue<Text>.new(max_canceled_percent: 0)
  (a, b, c, _) =
    (queue.push(10, "a"), queue.push(20, "b"), queue.push(30, "c"), queue.push(20, "d"))
  queue.cancel(c)
  expect queue.set_priorities(changes_of([(a, 40), (b, 5), (c, 1), (b, 20), (a, 10), (a, 20)]))
    == [some(10), some(20), none, some(5), some(40), some(10)]
  expect queue.count() == 3 and queue.canceled_count() == 0
  expect queue.peek() is some(next) and next.value == "a" and next.priority == 20
  expect show(queue.pop_batch(10)) == "a at 20, b at 20, d at 20"
}

test "a list that stays within the share doesn't rebuild, and the share still holds after it" {
  var queue = BlockQueue<Text>.new(max_canceled_percent: 10)
  handles: List<Handle> = List.filled_by(100, n => queue.push(n, "{n}"))
  changes = handles[50..=54].map(handle => NewPriority { handle, priority: 200 })
  expect queue.set_priorities(changes) == [some(50), some(51), some(52), some(53), some(54)]
  expect queue.canceled_count() == 5

  for handle in handles[60..=64] { queue.cancel(handle) }
  expect queue.count() == 95 and queue.canceled_count() == 10
  queue.cancel(handles[65])
  expect queue.count() == 94 and queue.canceled_count() == 0
}

data ListShape { entries: u8, changes_per_entry: u8, priorities: u16, only_lower: Bool, seed: u64 }

// Returns the bytes that a list of changes allocates, and those that a rebuild after it does. Every
// rebuild allocates in proportion to its work, so this measures time without a clock.
fn cost_of_list(take queue: BlockQueue<Int>, shape: ListShape) -> (Int, Int) {
  var rng = random.new(shape.seed)
  (size, priorities) = (Int(shape.entries) + 1, Int(shape.priorities) + 2)
  handles: List<Handle> = List.filled_by(size, n => queue.push(rng.below(priorities), n))
  changes = List.filled_by(size * (shape.changes_per_entry % 8 + 1), _ => {
    NewPriority { handle: handles[rng.below(size)], priority: rng.below(priorities) }
  })

  list = sim.bytes_allocated(() => { _ = change_all(edit queue, changes, shape.only_lower) })
  (list, sim.bytes_allocated(() => queue.compact()))
}

test "at any share, a list costs about what it does at the default, plus one rebuild" (
  share: Percent,
  shape: ListShape,
) {
  (at_default, rebuild) = cost_of_list(BlockQueue.new(), shape)
  (at_share, _) = cost_of_list(BlockQueue.new(share), shape)
  expect at_share <= 2 * (at_default + rebuild)
}

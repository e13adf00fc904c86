// Tests of adding, taking, canceling and rebuilding, and those that have to look inside the queue.
// The rest are in tests/, by subject.
import sim

import ./tests/helpers { Job, bytes_for, keep_busy, push_200, queue_of, show, take_all }

test "an empty queue returns nothing" {
  var queue = BlockQueue<Text>.new()
  expect queue.is_empty() and queue.count() == 0
  expect queue.peek() is none and queue.pop() is none
  expect queue.pop_batch(3).is_empty() and queue.pop_below(Int.max_value()).is_empty()
}

test "the smallest priority leaves first, and ties leave in arrival order" {
  var queue = BlockQueue<Text>.new()
  for (priority, name) in [(5, "c"), (-1, "a"), (5, "d"), (2, "b"), (5, "e")] {
    queue.push(priority, name)
  }

  expect queue.count() == 5
  expect queue.peek() is some(first) and first.priority == -1 and first.value == "a"
  expect take_all(edit queue) == "a at -1, b at 2, c at 5, d at 5, e at 5"
}

test "every Int is a priority" {
  var queue = BlockQueue<Int>.new()
  priorities = [Int.max_value(), 0, Int.min_value()]
  entries = List.filled_by(500, n => Entry { priority: priorities[n % 3], value: n })
  for entry in entries { queue.push(entry.priority, entry.value) }
  for entry in entries.sorted_by(entry => entry.priority) { expect queue.pop() == entry }
  expect queue.is_empty()
}

test "a value doesn't have to be copyable" {
  var queue = BlockQueue<Job>.new()
  for number in 0..100 { queue.push(-number, Job { number }) }
  expect queue.pop()?.value.number == 99
}

test "a batch is as large as was asked for, until the queue runs out" {
  var queue = queue_of([(3, "c"), (1, "a"), (3, "d"), (2, "b")])
  expect show(queue.pop_batch(0)) == ""
  expect show(queue.pop_batch(3)) == "a at 1, b at 2, c at 3"
  expect show(queue.pop_batch(1 << 56)) == "d at 3"
}

test "an entry that's due exactly at the deadline stays" {
  var queue = queue_of([(10, "c"), (9, "b"), (-4, "a"), (11, "d")])
  expect show(queue.pop_below(Int.min_value())) == ""
  expect show(queue.pop_below(10)) == "a at -4, b at 9"
  expect take_all(edit queue) == "c at 10, d at 11"
}

test "a canceled entry is never returned, wherever it was" {
  var queue = BlockQueue<Text>.new()
  first = queue.push(1, "first")
  queue.push(2, "a")
  middle = queue.push(2, "middle")
  queue.push(2, "b")
  last = queue.push(3, "last")
  expect queue.cancel(middle) == "middle" and queue.cancel(last) == "last"
  expect queue.cancel(first) == "first"
  expect queue.count() == 2 and queue.peek()?.priority == 2
  expect take_all(edit queue) == "a at 2, b at 2"
}

test "the queue rebuilds once canceled entries exceed the share, and keeps its order" {
  var queue = BlockQueue<Int>.new(max_canceled_percent: 25)
  handles = push_200(edit queue)
  for n in 0..50 { queue.cancel(handles[2 * n + 1]) }
  expect queue.canceled_count() == 50

  queue.cancel(handles[101])
  expect queue.canceled_count() == 0 and queue.count() == 149

  // Handles from before the rebuild still work.
  expect queue.cancel(handles[199]) == 199 and queue.cancel(handles[1]) is none
  expected = List.filled_by(199, n => n).filter(n => n % 2 == 0 or n > 101)
  expect queue.pop_batch(200).map(entry => entry.value) == expected
}

test "taking entries can push the canceled ones over the share" {
  var queue = BlockQueue<Int>.new()
  handles = push_200(edit queue)
  for handle in handles[150..] { queue.cancel(handle) }
  expect queue.pop_batch(100).size == 100 and queue.canceled_count() == 50
  expect queue.pop()?.value == 100 and queue.canceled_count() == 0
}

test "at 0% a canceled entry is never kept" {
  var queue = BlockQueue<Int>.new(max_canceled_percent: 0)
  queue.cancel(push_200(edit queue)[100])
  expect queue.canceled_count() == 0 and queue.count() == 199
}

test "at 100% only compact rebuilds" {
  var queue = BlockQueue<Int>.new(max_canceled_percent: 100)
  handles = push_200(edit queue)
  for handle in handles[1..] { queue.cancel(handle) }
  expect queue.canceled_count() == 199

  queue.compact()
  expect queue.canceled_count() == 0 and queue.pop()?.value == 0 and queue.is_empty()
}

test "a batch stops to rebuild just where single pops would" {
  var queue = BlockQueue<Int>.new()
  handles = push_200(edit queue)
  for n in 0..50 {
    queue.cancel(handles[if n < 20 { 105 + n } else { 150 + n }])
  }

  // The 101st pop goes over the share. Had it gone on, 30 of the 70 left would be within it.
  expect queue.pop_batch(110).size == 110
  expect queue.count() == 40 and queue.canceled_count() == 0
}

test "a value can itself be none" {
  var queue = BlockQueue<Int?>.new()
  handles = queue.push_all([Entry<Int?> { priority: 1, value: none }])
  queue.push(2, none)
  expect queue.has(handles[0]) and queue.pop_batch(5).map(entry => entry.priority) == [1, 2]
}

test "a batch with no limit takes everything" {
  limit = each(Int.max_value(), (1 << 56) + 1)
  var queue = queue_of([(Int.max_value(), "b"), (1, "a")])
  expect show(queue.pop_batch(limit)) == "a at 1, b at {Int.max_value()}"
}

// A claim says nothing about an argument that a parameter's type refuses. So this test's types are
// written from the README, and not taken from the methods.
type Count = Int where it >= 0

test "every priority, deadline and count is accepted" (
  priorities: List<Int>,
  deadline: Int,
  count: Count,
) {
  entries = List.filled_by(priorities.size, n => Entry { priority: priorities[n], value: n })
  var queue = BlockQueue<Int>.new()
  for entry in entries { queue.push(entry.priority, entry.value) }
  queue.push_all(entries)

  line = (entries + entries).sorted_by(entry => entry.priority)
  due = line.count(entry => entry.priority < deadline)
  expect queue.pop_below(deadline) == line[..due]
  expect queue.pop_batch(count) == line[due..].first_items(count)
}

test "compact frees the room of canceled keys that were dropped at the front" {
  var queue = BlockQueue<Int>.new(max_canceled_percent: 100)
  queue.push(0, 0)
  for n in 1..5000 { queue.cancel(queue.push(n, n)) }
  expect bytes_for(queue.contents.keys) > 30_000

  expect queue.pop()?.value == 0 and queue.canceled_count() == 0
  queue.compact()
  expect bytes_for(queue.contents.keys) == bytes_for(KeyQueue.new())
}

type Change = push(u8) | pop_batch(u8) | cancel_newest(u8) | cancel_oldest(u8)
type Changes = List<Change> where it.size <= 30

test "after compact, keys take at most twice the room that they need" (
  changes: Changes,
  share: Percent,
  is_packed: Bool,
) {
  // A key's size includes its part of the node for its block.
  (spread, key_bytes) = if is_packed { (1, 9) } else { (1 << 60, 17) }
  var queue = BlockQueue<Int>.new(share), handles = Deque<Handle>()
  for change in changes {
    match change {
      :push(count) => for n in 0..Int(count) { handles.push_back(queue.push(n % 5 * spread, n)) }
      :pop_batch(count) => _ = queue.pop_batch(count)
      :cancel_newest(count) => for _ in 0..count {
        if handles.pop_back() is some(handle) { queue.cancel(handle) }
      }
      :cancel_oldest(count) => for _ in 0..count {
        if handles.pop_front() is some(handle) { queue.cancel(handle) }
      }
    }
  }

  queue.compact()
  expect bytes_for(queue.contents.keys) <= 2 * key_bytes * queue.count()

  // A caller may compact whenever it's idle, so doing it again mustn't rebuild.
  expect sim.bytes_allocated(() => queue.compact()) == 0
}

test "a queue has no table of priorities until a waiting entry's is asked for or changed" {
  var queue = BlockQueue<Int>.new()
  handles = push_200(edit queue)
  for handle in handles[50..] { queue.cancel(handle) }
  expect queue.pop_batch(10).size == 10 and queue.set_priorities([]).is_empty()
  expect queue.set_priority(handles[0], 1) is none and queue.contents.tracked_priorities is none

  expect queue.get_priority(handles[10]) == 7 and queue.contents.tracked_priorities?.size == 40
}

test "a cleared queue has no table of priorities" {
  var queue = BlockQueue<Int>.new()
  keep_busy(edit queue, 2000, spread: each(1, 1 << 60), changes_priorities: each(false, true))
  if each(false, true) { _ = queue.pop_batch(2000) }
  queue.clear()
  expect queue.contents.tracked_priorities is none
}

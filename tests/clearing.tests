import sim

import blockqueue { BlockQueue, Entry, Handle, NewPriority }

import ./helpers { Job, bytes_for, keep_busy, take_all }

test "clearing answers how many entries were waiting, and leaves none" {
  var queue = BlockQueue<Text>.new()
  for (priority, name) in [(30, "a"), (20, "b"), (10, "c")] { queue.push(priority, name) }
  expect queue.clear() == 3
  expect queue.is_empty() and queue.count() == 0 and queue.canceled_count() == 0
  expect queue.peek() is none and queue.pop() is none
  expect queue.pop_batch(10).is_empty() and queue.pop_below(100).is_empty()
  expect queue.clear() == 0
}

test "a new queue can be cleared" {
  var queue = BlockQueue<Text>.new()
  expect queue.clear() == 0
  queue.push(1, "a")
  expect take_all(edit queue) == "a at 1"
}

test "the answer leaves out canceled entries, and the room left by changes" {
  var queue = BlockQueue<Text>.new(max_canceled_percent: 100)
  (_, _, c, d) = (queue.push(1, "a"), queue.push(2, "b"), queue.push(3, "c"), queue.push(4, "d"))
  expect queue.pop()?.value == "a"
  queue.cancel(c)
  queue.set_priority(d, 9)
  expect queue.clear() == 2 and queue.canceled_count() == 0
}

test "priorities can be changed both before and after clearing" {
  (smallest, largest) = (Int.min_value(), Int.max_value())
  var queue = BlockQueue<Text>.new()
  (_, b) = (queue.push(1, "a"), queue.push(2, "b"))
  queue.set_priority(b, 0)
  queue.clear()

  (_, d) = (queue.push(5, "c"), queue.push(5, "d"))
  (_, f) = (queue.push(smallest, "e"), queue.push(largest, "f"))
  expect queue.lower_priority(f, 5) == largest and queue.cancel(d) == "d"
  expect take_all(edit queue) == "e at {smallest}, c at 5, f at 5"
}

test "a cleared queue keeps its share" {
  (share, after_c, after_d) = each((100, 1, 2), (0, 0, 0))
  var queue = BlockQueue<Text>.new(share)
  queue.push(1, "a")
  queue.clear()

  (_, c, d) = (queue.push(1, "b"), queue.push(2, "c"), queue.push(3, "d"))
  expect queue.cancel(c) == "c" and queue.canceled_count() == after_c
  expect queue.cancel(d) == "d" and queue.canceled_count() == after_d
  expect queue.count() == 1
}

test "a handle from before clearing refers to nothing, whatever is added later" {
  var queue = BlockQueue<Text>.new()
  stale = [queue.push(1, "left"), queue.push(2, "canceled"), queue.push(3, "cleared")]
  expect queue.pop()?.value == "left" and queue.cancel(stale[1]) == "canceled"
  for _ in 0..each(1, 2) { queue.clear() }

  handles: List<Handle> = [queue.push(1, "a"), queue.push(2, "b"), queue.push(3, "c")]
  if each(false, true) { expect queue.get_priority(handles[0]) == 1 }
  for handle in stale {
    expect not handles.has(handle) and not queue.has(handle) and queue.get(handle) is none
    expect queue.get_priority(handle) is none and queue.cancel(handle) is none
    expect queue.set_priority(handle, 0) is none and queue.lower_priority(handle, 0) is none
    changes = [NewPriority { handle, priority: 0 }]
    expect queue.set_priorities(changes)[0] is none and queue.lower_priorities(changes)[0] is none
  }

  expect take_all(edit queue) == "a at 1, b at 2, c at 3"
}

test "values that can't be copied can be cleared away" {
  var queue = BlockQueue<Job>.new()
  queue.push_all(List.filled_by(100, number => Entry { priority: 0, value: Job { number } }))
  expect queue.clear() == 100
  queue.push(1, Job { number: 100 })
  expect queue.pop()?.value.number == 100
}

test "a cleared queue takes the memory of a new one, at once and after the same work" {
  var queue = BlockQueue<Int>.new(), fresh = BlockQueue<Int>.new()
  keep_busy(edit queue, 2000, spread: each(1, 1 << 60), changes_priorities: each(false, true))
  if each(false, true) { _ = queue.pop_batch(2000) }
  expect bytes_for(queue) > 20_000

  queue.clear()
  expect bytes_for(queue) == bytes_for(fresh)

  // Room that was kept for later wouldn't show in a copy, but would save some allocations here.
  changes_priorities = each(false, true)
  expect sim.bytes_allocated(() => keep_busy(edit queue, 1000, 1, changes_priorities))
    == sim.bytes_allocated(() => keep_busy(edit fresh, 1000, 1, changes_priorities))
  expect bytes_for(queue) == bytes_for(fresh)
}

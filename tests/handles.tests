import blockqueue { BlockQueue, Handle }

import ./helpers { push_200, queue_of, show, take_all }

test "a user can compare handles, and keep them in a Set" {
  var queue = BlockQueue<Int>.new()
  handles: List<Handle> = List.filled_by(100, n => queue.push(0, n))
  expect handles[0] != handles[1] and Set.of(handles).size == 100
}

test "a stale handle cancels nothing, even after its memory is reused" {
  var queue = BlockQueue<Text>.new()
  left = queue.push(1, "left")
  canceled = queue.push(2, "canceled")
  queue.cancel(canceled)
  expect take_all(edit queue) == "left at 1"

  for _ in 0..100 {
    newest = queue.push(1, "newest")
    expect queue.cancel(left) is none and queue.cancel(canceled) is none
    expect queue.has(newest) and not queue.has(left)
    expect take_all(edit queue) == "newest at 1"
  }
}

test "a handle from a queue that has had more entries doesn't cause a panic" {
  var busier = BlockQueue<Int>.new(), queue = queue_of([(1, "a")])
  for handle in push_200(edit busier)[1..] {
    expect not queue.has(handle) and queue.get(handle) is none and queue.cancel(handle) is none
  }

  expect take_all(edit queue) == "a at 1"
}

test "asking for or changing a priority by a busier queue's handle doesn't cause a panic" {
  var busier = BlockQueue<Int>.new(), queue = queue_of([(1, "a")])
  handles = push_200(edit busier)
  if each(false, true) { expect queue.get_priority(handles[0]) == 1 }
  for handle in handles[1..] {
    expect queue.get_priority(handle) is none and queue.set_priority(handle, 0) is none
  }

  expect take_all(edit queue) == "a at 1"
}

test "a handle works in both a queue and its copy, and affects only the one that it's used on" {
  var original = BlockQueue<Text>.new()
  (a, b, c) = (original.push(1, "a"), original.push(2, "b"), original.push(3, "c"))
  var copied = copy original
  expect copied.cancel(a) == "a" and copied.set_priority(c, 0) == 3
  expect original.cancel(b) == "b"
  expect show(copied.pop_batch(10)) == "c at 0, b at 2"
  expect show(original.pop_batch(10)) == "a at 1, c at 3"
}

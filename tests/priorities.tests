import blockqueue { BlockQueue, Entry, Handle }

test "a handle tells its entry's priority, whether it came before or after the first question" {
  var queue = BlockQueue<Int>.new()
  var handles: List<Handle> = List.filled_by(200, n => queue.push(n % 7 - 3, n))
  queue.cancel(handles[100])
  expect queue.get_priority(handles[0]) == -3

  handles.append(queue.push_all(List.filled_by(100, n => Entry { priority: n, value: n })))
  expect queue.pop()?.value == 0
  for n, handle in handles {
    priority = if n < 200 { n % 7 - 3 } else { n - 200 }
    expect queue.get_priority(handle) == if n == 0 or n == 100 { none } else { some(priority) }
  }
}

fn drain(edit queue: BlockQueue<Text>) -> Text {
  var values = List<Text>()
  while queue.pop() is some(entry) { values.push(entry.value) }
  values.join(" ")
}

test "an empty queue returns nothing" {
  var queue = BlockQueue<Text>.new()
  expect queue.is_empty() and queue.count() == 0
  expect queue.peek() is none and queue.pop() is none
}

test "the smallest priority leaves first, and ties leave in arrival order" {
  var queue = BlockQueue<Text>.new()
  for (priority, name) in [(5, "c"), (-1, "a"), (5, "d"), (2, "b"), (5, "e")] {
    queue.push(priority, name)
  }

  expect queue.count() == 5
  expect queue.peek() is some(first) and first.priority == -1 and first.value == "a"
  expect drain(edit queue) == "a b c d e"
}

test "every Int is a priority" {
  var queue = BlockQueue<Int>.new()
  priorities = [Int.max_value(), 0, Int.min_value()]
  entries = List.filled_by(500, n => Entry { priority: priorities[n % 3], value: n })
  for entry in entries { queue.push(entry.priority, entry.value) }
  for entry in entries.sorted_by(entry => entry.priority) { expect queue.pop() == entry }
  expect queue.is_empty()
}

unique type Job { number: Int }

test "a value doesn't have to be copyable" {
  var queue = BlockQueue<Job>.new()
  for number in 0..100 { queue.push(-number, Job { number }) }
  expect queue.pop()?.value.number == 99
}

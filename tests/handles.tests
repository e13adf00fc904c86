import blockqueue { BlockQueue, Handle }

test "a user can compare handles, and keep them in a Set" {
  var queue = BlockQueue<Int>.new()
  handles: List<Handle> = List.filled_by(100, n => queue.push(0, n))
  expect handles[0] != handles[1] and Set.of(handles).size == 100
}

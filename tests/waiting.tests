// Tests of entries that wait a long time, while others come and go.
import random

import blockqueue { BlockQueue, Entry, Handle }

import ./helpers { bytes_for, show, take_all }

test "entries that outlast thousands of others keep their handles and their turn" {
  var queue = BlockQueue<Text>.new()
  lasting = queue.push_all(["a", "b", "c"].map(name => Entry<Text> { priority: 9, value: name }))
  for _ in 0..100 {
    queue.push_all(List.filled_by(30, _ => Entry<Text> { priority: 1, value: "brief" }))
    expect queue.pop_below(2).size == 30
  }

  queue.push(9, "d")
  expect queue.cancel(lasting[1]) == "b" and queue.cancel(lasting[1]) is none
  expect queue.get(lasting[2]) == "c" and show(queue.pop_batch(9)) == "a at 9, c at 9, d at 9"
}

fn come_and_go(edit queue: BlockQueue<Text>, count: Int) {
  for _ in 0..count {
    queue.push(0, "urgent")
    expect queue.pop()?.value == "urgent"
  }
}

test "tied entries keep their order across two long waits" {
  var queue = BlockQueue<Text>.new(), handles = List<Handle>()
  for first in [0, 1000] {
    for n in first..first + 1000 { handles.push(queue.push(5, "{n}")) }
    come_and_go(edit queue, 10_000)
  }

  expect queue.cancel(handles[0]) == "0"
  expect queue.set_priority(handles[1999], 4) == 5 and queue.set_priority(handles[1], 6) == 5
  expect show(queue.pop_batch(3)) == "1999 at 4, 2 at 5, 3 at 5"
  expect queue.pop_below(6)
    == List.filled_by(1995, at => Entry<Text> { priority: 5, value: "{4 + at}" })
  expect take_all(edit queue) == "1 at 6"
}

test "entries that arrived thinly among urgent ones can be canceled, changed and cleared" {
  var queue = BlockQueue<Text>.new(), handles = List<Handle>()
  for n in 0..40_000 {
    handles.push(queue.push(n + 1, "{n}"))
    come_and_go(edit queue, 10)
  }

  expect queue.cancel(handles[0]) == "0" and queue.lower_priority(handles[39_999], 2) == 40_000
  expect show(queue.pop_batch(3)) == "1 at 2, 39999 at 2, 2 at 3"
  expect queue.clear() == 39_996

  queue.push(1, "x")
  expect queue.cancel(handles[3]) is none and queue.pop()?.value == "x"
}

test "a million entries can be canceled, changed and cleared after a long wait" {
  var queue = BlockQueue<Int>.new()
  handles: List<Handle> = List.filled_by(1_000_000, n => queue.push(n + 1, n))
  for _ in 0..5_000_000 {
    queue.push(0, -1)
    expect queue.pop()?.value == -1
  }

  expect queue.cancel(handles[0]) == 0 and queue.cancel(handles[0]) is none
  expect queue.set_priority(handles[999_999], 2) == 1_000_000
  expect queue.get_priority(handles[1]) == 2
  expect queue.pop_batch(3).map(entry => (entry.value, entry.priority))
    == [(1, 2), (999_999, 2), (2, 3)]
  expect queue.clear() == 999_996
}

// Again and again, some far-off entries arrive, and then some urgent ones come and go.
data Traffic { stay: u8, brief: u8, scale: u8, rounds: u8, takes_oldest: Bool }
type Traffics = List<Traffic> where it.size <= 6

const most_waiting = 50_000

// The ring keeps the slots that it was given for the first stragglers, which a small Map held.
const fixed_bytes = 420_000

// Once the queue is full, a far-off entry only arrives if it `replaces` another.
fn run_traffic(
  edit queue: BlockQueue<u32>,
  traffic: Traffic,
  replaces: Bool,
  edit rng: random.Rng,
) {
  scale = 1 << (traffic.scale % 7)
  (stay, brief) = (Int(traffic.stay) * scale / 16, Int(traffic.brief) * scale / 4)
  for _ in 0..(Int(traffic.rounds) + 1) * most_waiting / (16 * (stay + brief + 1)) + 1 {
    for _ in 0..stay {
      if queue.count() == most_waiting {
        if not replaces { break }
        _ = queue.pop()
      }

      delay = if traffic.takes_oldest { most_waiting } else { rng.below(most_waiting) }
      queue.push((queue.peek()?.priority else 1) + delay, 0)
    }

    for _ in 0..brief {
      queue.push(0, 1)
      expect queue.pop()?.value == 1
    }
  }
}

test "however long entries wait, a queue's room stays in proportion to their number" (
  traffics: Traffics,
  starts_full: Bool,
  replaces: Bool,
  seed: u64,
) {
  // An Int's slot takes 9 bytes in an optimized build, but 16 in a test, where a u32's takes 8.
  var queue = BlockQueue<u32>.new(), rng = random.new(seed)
  if starts_full {
    for n in 0..most_waiting { queue.push(n + 1, 0) }
  }

  for traffic in traffics {
    run_traffic(edit queue, traffic, replaces, edit rng)

    // Entries that keep being replaced need a large ring, which stays even if nearly all of them
    // are later in the map. That's 25 bytes for each, and 24, and 9 for its key.
    expect bytes_for(queue) <= fixed_bytes + most_waiting * if replaces { 58 } else { 42 }
  }
}

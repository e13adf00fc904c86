// Checks that clearing gives a queue's memory back. test/clearing.sh runs it.
import blockqueue { BlockQueue, Entry }

import ./memory { peak_memory }

const megabyte = 1_000_000

fn clear_three(edit queue: BlockQueue<Text>) {
  for (priority, name) in [(3, "a"), (1, "b"), (2, "c")] { queue.push(priority, name) }
  if queue.pop() != Entry<Text> { priority: 1, value: "b" } { panic("the wrong entry left") }
  if queue.clear() != 2 { panic("clearing gave the wrong answer") }
}

// Even two bytes left behind by each round would show.
fn check_rounds() {
  var queue = BlockQueue<Text>.new()
  for _ in 0..1000 { clear_three(edit queue) }
  early = peak_memory()
  for _ in 1000..1_000_000 { clear_three(edit queue) }
  growth = peak_memory() - early
  Console.print("a million rounds: the peak grew by {growth.with_commas()} bytes")
  if growth > megabyte { panic("memory grows with the number of rounds") }
}

fn clear_five_million(edit queue: BlockQueue<Int>) {
  for n in 0..5_000_000 { queue.push(n * 7919 % 1_000_003, n) }
  if queue.clear() != 5_000_000 { panic("clearing gave the wrong answer") }
}

fn check_ten_queues() {
  var queues = List.filled_by(10, _ => BlockQueue<Int>.new())
  clear_five_million(edit queues[0])
  one = peak_memory()
  for edit queue in queues[1..] { clear_five_million(edit queue) }
  ten = peak_memory()
  Console.print("one queue: a peak of {one / megabyte} MB, and ten: {ten / megabyte} MB")
  if ten > one + one / 4 { panic("cleared queues keep their memory") }
  if not queues.all(queue => queue.is_empty()) { panic("a cleared queue has entries") }
}

fn main() {
  // The peak never falls, so the smaller check has to be first.
  check_rounds()
  check_ten_queues()
}

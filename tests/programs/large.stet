// Compares the queue with a plain heap on millions of entries. test/large.sh runs it.
import random

import blockqueue { Percent }

import ../comparison { Comparison, Direction, Pattern, PriorityStep, Step, Target }

fn any_push(patterns: [Pattern], edit rng: random.Rng) -> Step {
  pattern = patterns[rng.below(patterns.size)]
  count = u8(rng.below(256))
  if rng.chance(0.5) { :push(pattern, count) } else { :push_all(pattern, count) }
}

fn any_removal(edit rng: random.Rng) -> Step {
  count = u8(rng.below(256))
  match rng.below(10) {
    0 => :pop(count)
    1 => :pop_batch(count)
    2 => :pop_below(count)
    3 => :cancel_first(count)
    4 => :cancel_newest(count)
    else => :cancel_any(count)
  }
}

fn any_change(patterns: [Pattern], edit rng: random.Rng) -> PriorityStep {
  direction = Direction.all[rng.below(Direction.all.size)]
  target = Target.all[rng.below(Target.all.size)]
  pattern = patterns[rng.below(patterns.size)]
  count = u8(rng.below(256))
  match rng.below(6) {
    0 => :ask_any(count)
    1 => :go_back(target, count)
    2 | 3 => :change_all(direction, target, pattern, count)
    else => :change(direction, target, pattern, count)
  }
}

// Grows a queue to `size` entries, keeps it busy at about that size, and then empties it.
fn compare(size: Int, share: Percent, patterns: [Pattern]) {
  var rng = random.new(size), comparison = Comparison.new(share, rng.next())
  while comparison.count() < size { comparison.run(any_push(patterns, edit rng)) }
  for _ in 0..size / 100 + 2000 {
    comparison.run(
      if comparison.count() < size { any_push(patterns, edit rng) } else { any_removal(edit rng) }
    )
  }

  while comparison.count() > size / 4 { comparison.run(any_removal(edit rng)) }
  comparison.drain()
  Console.print("{size.with_commas()} entries, with {share}% allowed to be canceled: same order")
}

// Adds and takes at about the same rate, for long enough that the keys drift out of their packing,
// the table's ring goes round many times, and the heap makes chains.
fn compare_turnover(size: Int, rounds: Int) {
  var comparison = Comparison.new(50, u64(size))
  for _ in 0..rounds {
    comparison.run(:push_all(:in_seconds, 250))
    comparison.run(:push(:in_seconds, 5))
    comparison.run(:cancel_any(100))
    while comparison.count() > size { comparison.run(:pop_batch(70)) }
  }

  comparison.drain()
  Console.print("{size.with_commas()} entries, for {rounds.with_commas()} rounds: same order")
}

// Adds and takes more than a million entries in each call.
fn compare_batches(pattern: Pattern) {
  var comparison = Comparison.new(1, 1)
  comparison.push_all(pattern, 2_500_000)
  for _ in 0..80 { comparison.run(:cancel_any(250)) }
  comparison.pop_batch(1_100_000)
  comparison.push_all(pattern, 1_100_000)
  comparison.pop_below(Int.max_value())
  comparison.pop_batch(1 << 56)
  Console.print("batches of over a million, with {pattern.name} priorities: same order")
}

// Changes priorities while entries come and go, and then in lists of twice the queue's size.
fn compare_changes(size: Int, share: Percent, patterns: [Pattern]) {
  var rng = random.new(size), comparison = Comparison.new(share, rng.next())
  while comparison.count() < size { comparison.run(any_push(patterns, edit rng)) }
  for _ in 0..size / 200 + 1000 {
    comparison.run(
      if comparison.count() < size { any_push(patterns, edit rng) } else { any_removal(edit rng) }
    )

    comparison.run_priority_step(any_change(patterns, edit rng))
  }

  comparison.change_all(:set, :anywhere, :few_values, 2 * size)
  comparison.change_all(:lower, :anywhere, :scattered, 2 * size)
  comparison.drain()
  Console.print("{size.with_commas()} entries that change, at a share of {share}%: same order")
}

// Clears a busy queue and fills it again. Its priorities change in every other round.
fn compare_clearing(size: Int, patterns: [Pattern]) {
  var rng = random.new(size), comparison = Comparison.new(10, rng.next())
  for round in 0..4 {
    comparison.clear()
    while comparison.count() < size { comparison.run(any_push(patterns, edit rng)) }
    for _ in 0..size / 500 {
      comparison.run(any_removal(edit rng))
      if round % 2 == 0 { comparison.run_priority_step(any_change(patterns, edit rng)) }
    }
  }

  comparison.drain()
  Console.print("{size.with_commas()} entries, cleared and added again: same order")
}

// Far-off entries arrive with `between` urgent ones after each hundred, and then wait while more
// come and go. Their priorities are first asked for before the wait, or else after it.
fn compare_waiting(size: Int, between: Int, asks_first: Bool) {
  var rng = random.new(size), comparison = Comparison.new(10, rng.next())
  for round in 0..3 {
    while comparison.count() < size {
      comparison.push_all(:rising, 100)
      come_and_go(edit comparison, between)
      if asks_first { comparison.run_priority_step(:ask_any(1)) }
    }

    come_and_go(edit comparison, (round + 2) * size)
    while comparison.count() > size / 10 {
      comparison.run(any_removal(edit rng))
      comparison.run_priority_step(any_change([Pattern.rising, :few_values], edit rng))
      come_and_go(edit comparison, 100)
    }
  }

  comparison.drain()
  Console.print("{size.with_commas()} entries that wait, {between} urgent to each 100: same order")
}

fn come_and_go(edit comparison: Comparison, count: Int) {
  for done in 0..count by 250 {
    batch = min(count - done, 250)
    comparison.push_all(:falling, batch)
    comparison.pop_batch(batch)
  }
}

fn main() {
  // One extreme priority makes the heap hold all its keys in full, and not packed.
  for patterns in [Pattern.all.list(), Pattern.all.filter(pattern => pattern is not :extreme)] {
    compare(300, 0, patterns)
    compare(5000, 1, patterns)
    compare(100_000, 100, patterns)
    compare(200_000, 50, patterns)
    compare(2_000_000, 10, patterns)
    compare_changes(300, 0, patterns)
    compare_changes(5000, 10, patterns)
    compare_changes(50_000, 100, patterns)
    compare_changes(1_000_000, 50, patterns)
    compare_clearing(200_000, patterns)
  }

  for between in [0, 100, 1000] {
    for asks_first in [false, true] { compare_waiting(100_000, between, asks_first) }
  }

  compare_batches(:scattered)
  compare_batches(:extreme)
  compare_turnover(1000, 5000)
  compare_turnover(100_000, 10_000)
}

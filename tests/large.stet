// Compares the queue with a plain heap on millions of entries. test/large.sh runs it.
import random

import blockqueue { Percent }

import ./comparison { Comparison, Pattern, Step }

fn any_push(edit rng: random.Rng) -> Step {
  pattern = Pattern.all[rng.below(Pattern.all.size)]
  count = u8(rng.below(256))
  if rng.chance(0.5) { :push(pattern, count) } else { :push_all(pattern, count) }
}

fn any_removal(edit rng: random.Rng) -> Step {
  count = u8(rng.below(256))
  match rng.below(10) {
    0 => :pop(count)
    1 => :pop_batch(count)
    2 => :pop_below(count)
    3 => :cancel_first(count)
    4 => :cancel_newest(count)
    else => :cancel_any(count)
  }
}

// Grows a queue to `size` entries, keeps it busy at about that size, and then empties it.
fn compare(size: Int, share: Percent) {
  var rng = random.new(size), comparison = Comparison.new(share, rng.next())
  while comparison.count() < size { comparison.run(any_push(edit rng)) }
  for _ in 0..size / 100 + 2000 {
    comparison.run(
      if comparison.count() < size { any_push(edit rng) } else { any_removal(edit rng) }
    )
  }

  while comparison.count() > size / 4 { comparison.run(any_removal(edit rng)) }
  comparison.drain()
  Console.print("{size.with_commas()} entries, with {share}% allowed to be canceled: same order")
}

fn main() {
  compare(300, 0)
  compare(5000, 1)
  compare(100_000, 100)
  compare(200_000, 50)
  compare(2_000_000, 10)
}

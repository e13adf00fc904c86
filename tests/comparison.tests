type Steps = List<Step> where it.size <= 40

test "the queue agrees with a plain heap" (steps: Steps, share: Percent, seed: u64) {
  var comparison = Comparison.new(share, seed)
  for step in steps { comparison.run(step) }
  comparison.drain()
  expect comparison.count() == 0
}

test "batches of thousands agree with a plain heap" {
  pattern = each(Pattern.all)
  var comparison = Comparison.new(10, 1)
  comparison.push_all(pattern, 5000)
  comparison.run(:cancel_any(255))
  comparison.pop_batch(3000)
  comparison.push_all(pattern, 2000)
  comparison.pop_below(Int.max_value())
  comparison.pop_batch(1 << 56)
  expect comparison.count() == 0
}

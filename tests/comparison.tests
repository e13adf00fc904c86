type Steps = List<Step> where it.size <= 40

test "the queue agrees with a plain heap" (steps: Steps, share: Percent, seed: u64) {
  var comparison = Comparison.new(share, seed)
  for step in steps { comparison.run(step) }
  comparison.drain()
  expect comparison.count() == 0
}

type Steps = List<Step> where it.size <= 40

test "the queue agrees with a plain heap" (steps: Steps, share: Percent, seed: u64) {
  var comparison = Comparison.new(share, seed)
  for step in steps { comparison.run(step) }
  comparison.drain()
  expect comparison.count() == 0
}

type MixedStep = plain(Step) | priority(PriorityStep)
type MixedSteps = List<MixedStep> where it.size <= 30

fn run_mixed(edit comparison: Comparison, steps: [MixedStep]) {
  for step in steps {
    match step {
      :plain(plain) => comparison.run(plain)
      :priority(priority) => comparison.run_priority_step(priority)
    }
  }
}

test "it still agrees once priorities are asked for or changed" (
  before: Steps,
  steps: MixedSteps,
  share: Percent,
  seed: u64,
) {
  var comparison = Comparison.new(share, seed)
  for step in before.first_items(10) { comparison.run(step) }
  run_mixed(edit comparison, steps)
  comparison.drain()
  expect comparison.count() == 0
}

type Round = List<MixedStep> where it.size <= 12
type Rounds = List<Round> where it.size <= 4

test "it still agrees when it's cleared between rounds of calls" (
  rounds: Rounds,
  share: Percent,
  seed: u64,
) {
  var comparison = Comparison.new(share, seed)
  for round in rounds {
    comparison.clear()
    run_mixed(edit comparison, round)
  }

  comparison.drain()
  expect comparison.count() == 0
}

test "batches of thousands agree with a plain heap" {
  pattern = each(Pattern.all)
  var comparison = Comparison.new(10, 1)
  comparison.push_all(pattern, 5000)
  comparison.run(:cancel_any(255))
  comparison.pop_batch(3000)
  comparison.push_all(pattern, 2000)
  comparison.pop_below(Int.max_value())
  comparison.pop_batch(1 << 56)
  expect comparison.count() == 0
}

import random

type Pair = (Int, Int)

// Each of these sends keys down a different path: to the buffer, to the front, or to both.
type Pattern = scattered | rising | falling | equal | earliest_possible | latest_possible

fn priority_for(pattern: Pattern, ticket: Int, edit rng: random.Rng) -> Int {
  match pattern {
    :scattered => rng.between(-300, 300)
    :rising => ticket
    :falling => -ticket
    :equal => 0
    :earliest_possible => Int.min_value()
    :latest_possible => Int.max_value()
  }
}

type Step = push(Pattern, u8) | remove(u8) | drop_multiples(u8)
type Steps = List<Step> where it.size <= 24

// The model is sorted backward, so that its first key is at the end.
fn check_removal(edit queue: KeyQueue, edit model: List<Pair>) {
  expect queue.first().map(key => (key.priority, key.ticket)) == model.pop()
  queue.remove_ready(min(queue.size, 1), _ => {})
  expect queue.size == model.size
}

test "keys leave in the order of a sorted list" (steps: Steps, seed: u64) {
  var rng = random.new(seed), queue = KeyQueue.new(), model = List<Pair>(), ticket = 0
  for step in steps {
    match step {
      :push(pattern, count) => for _ in 0..count {
        priority = priority_for(pattern, ticket, edit rng)
        queue.push(Key { priority, ticket })
        model.insert(model.partition_point(pair => pair > (priority, ticket)), (priority, ticket))
        ticket += 1
      }
      :remove(count) => for _ in 0..count { check_removal(edit queue, edit model) }
      :drop_multiples(number) => {
        divisor = 1 + Int(number) % 5
        queue.retain(key => key.ticket % divisor != 0)
        model.retain(pair => pair.1 % divisor != 0)
      }
    }
  }

  while not model.is_empty() { check_removal(edit queue, edit model) }
  expect queue.first() is none
}

test "keys stay in order when every one is the most urgent so far" {
  var queue = KeyQueue.new()
  for ticket in 0..1000 { queue.push(Key { priority: -ticket, ticket }) }
  for ticket in reverse 0..1000 {
    expect queue.first() == Key { priority: -ticket, ticket }
    queue.remove_ready(1, _ => {})
  }
}

import random

type Pair = (Int, Int)

// Each of these sends keys down a different path: to the buffer, to the front, or to both.
type Pattern = scattered | rising | falling | equal | earliest_possible | latest_possible

fn priority_for(pattern: Pattern, ticket: Int, edit rng: random.Rng) -> Int {
  match pattern {
    :scattered => rng.between(-300, 300)
    :rising => ticket
    :falling => -ticket
    :equal => 0
    :earliest_possible => Int.min_value()
    :latest_possible => Int.max_value()
  }
}

type Step =
  | push(Pattern, u8)
  | push_all(Pattern, u8)
  // Adds more copies of one of the keys.
  | repeat(u8)
  | remove(u8)
  | drop_multiples(u8)

type Steps = List<Step> where it.size <= 24

// The model is sorted backward, so that its first key is at the end.
fn check_removal(edit queue: KeyQueue, edit model: List<Pair>) {
  expect queue.first().map(key => (key.priority, key.ticket)) == model.pop()
  queue.remove_ready(min(queue.size, 1), _ => {})
  expect queue.size == model.size
}

fn check_steps(steps: Steps, first_ticket: Int, seed: u64) {
  var rng = random.new(seed), queue = KeyQueue.new(), model = List<Pair>(), ticket = first_ticket
  for step in steps {
    match step {
      :push(pattern, count) => for _ in 0..count {
        priority = priority_for(pattern, ticket, edit rng)
        queue.push(Key { priority, ticket })
        model.insert(model.partition_point(pair => pair > (priority, ticket)), (priority, ticket))
        ticket += 1
      }
      :push_all(pattern, count) => {
        pairs =
          List.filled_by(count, n => (priority_for(pattern, ticket + n, edit rng), ticket + n))
        queue.push_all(pairs, ticket, pair => pair.0)
        model = (model + pairs).sorted().reversed()
        ticket += count
      }
      :repeat(count) => if not model.is_empty() {
        at = rng.below(model.size)
        (priority, repeated) = model[at]
        for _ in 0..count {
          queue.push(Key { priority, ticket: repeated })
          model.insert(at, (priority, repeated))
        }
      }
      :remove(count) => for _ in 0..count { check_removal(edit queue, edit model) }
      :drop_multiples(number) => {
        divisor = 1 + Int(number) % 5
        queue.retain(key => key.ticket % divisor != 0)
        model.retain(pair => pair.1 % divisor != 0)
      }
    }
  }

  listed = queue.filter(key => key.ticket % 3 != 0, _ => {}).map(key => (key.priority, key.ticket))
  expect listed.sorted().reversed() == model.filter(pair => pair.1 % 3 != 0)
  while not model.is_empty() { check_removal(edit queue, edit model) }
  expect queue.first() is none
}

test "keys leave in the order of a sorted list" (steps: Steps, seed: u64) {
  check_steps(steps, 0, seed)
}

// A scheduler that adds a million tasks a second passes ticket 2^31 within the hour.
const late_tickets = [(1 << 31) - 100, (1 << 32) - 100, (1 << 53) - 100, Int.max_value() - 10_000]

test "keys leave in order however many have come before" (steps: Steps, pick: u8, seed: u64) {
  check_steps(steps, late_tickets[pick % late_tickets.size], seed)
}

// The scattered keys spill from the front to the buffer, behind a few with the last priority. They
// come before the heap's first block, so the buffer is padded, sorted and merged with that.
test "a key with the last priority and a late ticket isn't lost among the buffer's padding" {
  first_ticket = late_tickets[each(0..late_tickets.size)]
  check_steps([:push(:latest_possible, 200), :push(:scattered, 40)], first_ticket, 1)
}

test "keys stay in order when every one is the most urgent so far" {
  var queue = KeyQueue.new()
  for ticket in 0..1000 { queue.push(Key { priority: -ticket, ticket }) }
  for ticket in reverse 0..1000 {
    expect queue.first() == Key { priority: -ticket, ticket }
    queue.remove_ready(1, _ => {})
  }
}

test "a key can be there often enough to fill whole blocks" {
  steps: Steps = [:push(each(Pattern.all), 200), :repeat(255), :repeat(255), :repeat(255)]
  check_steps(steps, 0, 1)
}

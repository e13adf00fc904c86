import random
import ./block { Key }
import ./network { block_size }

type Pair = (Int, Int)

// Adds a block whose priorities are up to 2^bits past `start`.
fn push_block(
  edit heap: KeyHeap,
  edit model: List<Pair>,
  start: Int,
  bits: Int,
  first_ticket: Int,
) {
  var rng = random.new(first_ticket), block = Block.new()
  for at in 0..block_size {
    key = Key { priority: start + rng.below(1 << bits), ticket: first_ticket + at }
    block.set(at, key)
    model.push((key.priority, key.ticket))
  }

  heap.push(block)
}

fn check_pop(edit heap: KeyHeap, edit model: List<Pair>) {
  var block = Block.new()
  expect heap.pop(edit block, _ => {}) == not model.is_empty()
  if model.is_empty() { return }
  model.sort()
  expect List.filled_by(block_size, at => (block.priorities[at], block.tickets[at]))
    == model[..block_size]

  model.remove_range(0, block_size)
}

type Shift = Int where 0 <= it <= 52

// A push's priorities spread over 2^a, and start 2^b from zero. Its tickets jump by 2^c.
type Step = push(Shift, Shift, Shift) | pop
type Steps = List<Step> where it.size <= 30

test "keys keep their order as they outgrow one packing after another" (steps: Steps) {
  var heap = KeyHeap.new(), model = List<Pair>(), ticket = 0
  for step in steps {
    match step {
      :push(spread, distance, jump) => {
        ticket += block_size + (1 << jump)
        push_block(edit heap, edit model, (ticket % 3 - 1) << distance, spread, ticket)
      }
      :pop => check_pop(edit heap, edit model)
    }
  }

  for _ in 0..=steps.size { check_pop(edit heap, edit model) }
}

test "keys stay packed while they drift far from where they began" {
  var heap = KeyHeap.new(), model = List<Pair>()
  for step in 0..200 {
    push_block(edit heap, edit model, step << 31, 33, step << 20)
    if step >= 3 { check_pop(edit heap, edit model) }
    expect heap.wide.is_empty()
  }
}

test "keys that are too spread are held in full, until the heap has emptied" {
  var heap = KeyHeap.new(), model = List<Pair>()
  push_block(edit heap, edit model, 0, 10, 0)
  push_block(edit heap, edit model, Int.min_value(), 10, 100)
  expect heap.packed.is_empty()

  for _ in 0..2 { check_pop(edit heap, edit model) }
  push_block(edit heap, edit model, 0, 10, 200)
  expect heap.wide.is_empty()
  check_pop(edit heap, edit model)
}

test "a heap that has shrunk gives up its unused blocks when it's repacked" {
  var heap = KeyHeap.new(), model = List<Pair>()
  for step in 0..10 { push_block(edit heap, edit model, 0, 10, step * block_size) }
  for _ in 0..8 { check_pop(edit heap, edit model) }
  expect heap.packed.is_mostly_unused()

  push_block(edit heap, edit model, -(1 << 45), 10, 1000)
  expect heap.wide.is_empty() and not heap.packed.is_mostly_unused()
  for _ in 0..4 { check_pop(edit heap, edit model) }
}

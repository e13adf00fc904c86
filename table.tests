import random

// The number for `remove` or `put` picks one of the tickets issued so far, whether or not it's
// still in use.
type Step = insert(u8) | insert_all(u8) | remove(u16) | come_and_go(u8) | put(u16) | move_to_twin
type Steps = List<Step> where it.size <= 40

test "it behaves like a Map whose keys only rise" (steps: Steps) {
  var table = Table<Text>.new(), model = Map<Int, Text>(), issued = List<Int>()
  for step in steps {
    match step {
      :insert(count) => for _ in 0..count % 16 {
        value = "value {issued.size}"
        issued.push(table.insert(value))
        model[issued[issued.size - 1]] = value
      }
      :insert_all(count) => {
        values = List.filled_by(count % 80, n => "value {issued.size + n}")
        for n, value in values {
          issued.push(table.next_ticket + n)
          model[table.next_ticket + n] = value
        }

        table.insert_all(values, (take value) => value)
      }
      :remove(pick) => if not issued.is_empty() {
        ticket = issued[Int(pick) % issued.size]
        expect table.remove(ticket) == model.swap_remove(ticket)
      }
      :come_and_go(count) => for _ in 0..count {
        issued.push(table.insert("brief"))
        expect table.remove(issued[issued.size - 1]) == "brief"
      }
      :put(pick) => if not issued.is_empty() {
        ticket = issued[Int(pick) % issued.size]
        table.put(ticket, "put {pick}")
        model[ticket] = "put {pick}"
      }
      :move_to_twin => {
        table = table.empty_twin()
        for ticket, value in model { table.put(ticket, value) }
      }
    }

    expect table.size == model.size
  }

  expect every at in 1..issued.size { issued[at - 1] < issued[at] }
  for ticket in -1..table.next_ticket + 40 { expect table.get(ticket) == model.get(ticket) }
}

test "a steady turnover needs no more memory, even beside a value that stays" {
  var table = Table<Int>.new()
  stays = table.insert(-1)
  for n in 0..1000 { expect table.remove(table.insert(n)) == n }
  expect table.slots.size <= 2 * word_size and table.get(stays) == -1
}

test "values keep their tickets when the ring grows partway through a lap" {
  for turnover in 0..300 by 7 {
    var table = Table<Int>.new()
    for n in 0..turnover + 20 {
      expect table.insert(n) == n
      if n >= 20 { expect table.remove(n - 20) == n - 20 }
    }

    for n in turnover + 20..500 { expect table.insert(n) == n }
    for n in 0..500 {
      expect table.get(n) == if n < turnover { none } else { some(n) }
    }
  }
}

test "the ring's size follows how many values wait, and not how long they do" {
  var table = Table<Int>.new()
  for n in 0..20_000 {
    expect table.insert(n) == n
    if n % 20 != 0 { expect table.remove(n) == n }
  }

  expect table.size == 1000 and table.slots.size < 3300
  for n in 0..20_000 by 20 { expect table.remove(n) == n }
}

test "tickets go on past 2^31, 2^32 and 2^53" {
  start = each(1 << 31, 1 << 32, 1 << 53) - 1000
  var table = Table {
    ..Table<Int>.new(),
    first_ticket: start,
    next_ticket: start,
    lap_start: start,
  }

  stays = table.insert(-1)
  for n in 1..2000 by 10 {
    expect table.insert(n) == start + n
    table.insert_all(List.filled_by(9, at => n + 1 + at), (take value) => value)
    for at in n..n + 10 { expect table.remove(start + at) == at }
  }

  expect table.size == 1 and table.get(stays) == -1
}

test "a twin's size follows how many values there are, and not how many there once were" {
  var table = Table<Int>.new()
  for n in 0..5000 { expect table.insert(n) == n }
  for n in 1..4999 { expect table.remove(n) == n }

  var twin: Table<Text> = table.empty_twin()
  twin.put(0, "first")
  twin.put(4999, "last")
  expect twin.slots.size <= 128 and twin.insert("next") == 5000
  expect twin.get(0) == "first" and twin.get(4999) == "last" and twin.size == 3
}

// Leaves values in the ring and among the stragglers, with the ring partway through a lap.
fn keep_one_in_20(edit table: Table<Int>, count: Int) {
  for n in 0..count {
    ticket = table.insert(n)
    if n % 20 != 0 { expect table.remove(ticket) == n }
  }
}

test "a cleared table is like a new one, but never issues a ticket again" {
  used = each(0, 1, 63, 5000)
  var table = Table<Int>.new(), fresh = Table<Int>.new()
  keep_one_in_20(edit table, used)
  table.clear()
  expect table.size == 0
    and table.slots.is_empty()
    and table.stragglers == Table<Int>.new().stragglers

  keep_one_in_20(edit table, 3000)
  keep_one_in_20(edit fresh, 3000)
  expect table.slots == fresh.slots and table.size == fresh.size
  for ticket in 0..used { expect table.remove(ticket) is none }
  for n in 0..3000 { expect table.get(used + n) == fresh.get(n) }
}

// These steps are large enough to make shelves, and to thin them out.
type LongStep =
  // Leaves one value waiting in each run of up to 2^n tickets.
  | keep_some(u8, u8)
  | wait(u8)
  | remove_some(u8)
  | put_some(u8)
  | move_to_twin

type LongSteps = List<LongStep> where it.size <= 12

fn come_and_go(edit table: Table<Int>, count: Int) {
  for n in 0..count { expect table.remove(table.insert(n)) == n }
}

test "it still behaves like a Map when many values wait a long time" (steps: LongSteps, seed: u64) {
  var table = Table<Int>.new(), model = Map<Int, Int>(), rng = random.new(seed)
  for step in steps {
    match step {
      :keep_some(count, n) => for value in 0..300 + 2 * Int(count) {
        model[table.insert(value)] = value
        come_and_go(edit table, rng.below(1 << (n % 8)))
      }
      :wait(count) => come_and_go(edit table, 20 * Int(count))
      :remove_some(chance) => for ticket in model.keys() {
        if rng.below(255) < chance { expect table.remove(ticket) == model.swap_remove(ticket) }
      }
      :put_some(count) => for value in 0..min(count, table.next_ticket) {
        ticket = rng.below(table.next_ticket)
        table.put(ticket, -value)
        model[ticket] = -value
      }
      :move_to_twin => {
        table = table.empty_twin()
        for ticket, value in model { table.put(ticket, value) }
      }
    }

    expect table.size == model.size
  }

  for ticket in -1..table.next_ticket + 1 {
    expect table.get(ticket) == model.get(ticket) and table.has(ticket) == model.has(ticket)
  }
}

test "values that outlast the newer ones are shelved, wherever the ring's lap starts" {
  var table = Table<Int>.new()
  for n in 0..2000 { expect table.insert(n) == n }
  for n in 0..2000 { expect table.remove(n) == n }
  come_and_go(edit table, each(0, 1, 700, 1999))
  tickets = List.filled_by(2000, n => table.insert(n))
  come_and_go(edit table, 1000)
  expect table.stragglers.amount() is :many and table.ring_size <= word_size
  for n, ticket in tickets { expect table.remove(ticket) == n }

  // An empty shelf is dropped as more values arrive.
  come_and_go(edit table, 100)
  expect table.stragglers.amount() is not :many
}

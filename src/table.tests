// A removal's number picks one of the tickets issued so far, whether or not it's still in use.
type Step = insert(u8) | remove(u16) | come_and_go(u8)
type Steps = List<Step> where it.size <= 40

test "it behaves like a Map whose keys only rise" (steps: Steps) {
  var table = Table<Text>.new(), model = Map<Int, Text>(), issued = List<Int>()
  for step in steps {
    match step {
      :insert(count) => for _ in 0..count % 16 {
        value = "value {issued.size}"
        issued.push(table.insert(value))
        model[issued[issued.size - 1]] = value
      }
      :remove(pick) => if not issued.is_empty() {
        ticket = issued[Int(pick) % issued.size]
        expect table.remove(ticket) == model.swap_remove(ticket)
      }
      :come_and_go(count) => for _ in 0..count {
        issued.push(table.insert("brief"))
        expect table.remove(issued[issued.size - 1]) == "brief"
      }
    }

    expect table.size == model.size
  }

  expect every at in 1..issued.size { issued[at - 1] < issued[at] }
  for ticket in -1..table.next_ticket + 40 { expect table.get(ticket) == model.get(ticket) }
}

test "a steady turnover needs no more memory, even beside a value that stays" {
  var table = Table<Int>.new()
  stays = table.insert(-1)
  for n in 0..1000 { expect table.remove(table.insert(n)) == n }
  expect table.slots.size == first_capacity and table.get(stays) == -1
}

import random

// Each step is for many tickets, which are drawn from the first 2^n.
type Step = put(u8) | remove(u8) | tidy
type Steps = List<Step> where it.size <= 20

test "it behaves like a Map" (steps: Steps, starts_large: Bool, n: u8, seed: u64) {
  var compact = CompactMap<Text>.new(), model = Map<Int, Text>(), rng = random.new(seed)
  end = 1 << (11 + n % 52)
  if starts_large { compact.move_to_shards() }
  for step in steps {
    match step {
      :put(count) => for value in 0..600 + 4 * Int(count) {
        ticket = rng.below(end)
        compact.put(ticket, "{value}")
        model[ticket] = "{value}"
      }
      :remove(chance) => for ticket in model.keys() {
        if rng.below(255) >= chance { continue }
        expect compact.remove(ticket) == model.swap_remove(ticket)
        expect compact.remove(ticket) is none
      }
      :tidy => compact.tidy()
    }
  }

  for ticket in model.keys() + List.filled_by(2100, at => at - 2) {
    expect compact.get(ticket) == model.get(ticket) and compact.has(ticket) == model.has(ticket)
  }
}

test "its room follows how many values it has, and their slots are near their homes" {
  gap = each(1, 64, 10_946, 832_040, 1 << 32)
  var compact = CompactMap<Int>.new()
  for n in 0..100_000 {
    compact.put(n * gap, n)
    if n >= 20_000 { expect compact.remove((n - 20_000) * gap) == n - 20_000 }
  }

  expect compact.shards.sum(shard => shard.tickets.size) < 32_000
  probes = List.filled_by(20_000, at => (80_000 + at) * gap).sum(ticket => {
    shard = compact.shards[shard_of(ticket)]
    shard.slot_of(ticket) - home_of(ticket, shard.homes) + 1
  })

  expect probes < 4 * 20_000

  for n in 80_000..99_000 { expect compact.remove(n * gap) == n }
  compact.tidy()
  expect compact.shards.sum(shard => shard.tickets.size) < 2600
}

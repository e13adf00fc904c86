import random
import ./block { Key }
import ./network { block_size }

// Returns a number that's up to 2^bits from another, on either side.
fn near(center: Int, bits: Int, edit rng: random.Rng) -> Int {
  center.saturating_add(Int.wrap(rng.next()) >> (63 - bits))
}

type Shift = Int where 0 <= it < 64

fn block_near(
  center: Key,
  priority_bits: Shift,
  ticket_bits: Shift,
  edit rng: random.Rng,
) -> Block {
  var block = Block.new()
  for at in 0..block_size {
    priority = near(center.priority, priority_bits, edit rng)
    block.set(at, Key { priority, ticket: near(center.ticket, ticket_bits, edit rng) })
  }

  block
}

fn packing_for(block: Block) -> Packing? {
  var extent = Extent.new()
  extent.add(block)
  Packing.around(extent)
}

fn check_packing(packing: Packing, block: Block) {
  for row in block.rows() {
    packed = packing.pack(row)
    expect packing.unpack(packed) == row
    for k in 1..lanes {
      expect (packed.words[k - 1] < packed.words[k]) == row.key(k - 1).is_before(row.key(k))
    }
  }
}

test "keys that fit keep their values and their order" (bits: [Shift; 4], seed: u64) {
  var rng = random.new(seed)
  centers = [Int.min_value(), -1, 0, 1_799_400_000_000_000_000, Int.max_value()]
  center = Key { priority: centers[rng.below(5)], ticket: centers[rng.below(5)] }
  block = block_near(center, bits[0], bits[1], edit rng)
  packing = packing_for(block) else {
    expect bits[0] + bits[1] > 56
    return
  }

  expect packing.fits(block.rows())
  check_packing(packing, block)

  other = block_near(center, bits[2], bits[3], edit rng)
  if packing.fits(other.rows()) { check_packing(packing, other) }
}

fn block_of(key: Key) -> Block {
  Block { priorities: [key.priority; block_size], tickets: [key.ticket; block_size] }
}

test "a range at one end of the Ints doesn't wrap around to the other" {
  edge = each(Int.min_value(), Int.max_value())
  packing = packing_for(block_of(Key { priority: edge, ticket: 0 })) else panic("one key fits")
  expect not packing.fits(block_of(Key { priority: ~edge, ticket: 0 }).rows())
}

test "a key fits up to the very ends of the ranges, wherever it is in its block" {
  packing = packing_for(Block.new()) else panic("one key fits")
  for at in 0..block_size {
    for offset in [-1, 0, (1 << 31) - 1, 1 << 31] {
      priority = packing.priorities.start + offset
      ticket = packing.tickets.start + offset
      for key in [
        Key { priority, ticket: 0 },
        Key { priority: 0, ticket },
        Key { priority, ticket },
      ] {
        var block = Block.new()
        block.set(at, key)
        expect packing.fits(block.rows()) == (0 <= offset < 1 << 31)
        if packing.fits(block.rows()) { check_packing(packing, block) }
      }
    }
  }
}

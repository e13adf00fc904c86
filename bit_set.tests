type Step = add(u8) | add_range(u8, u8) | remove(u8) | shift_down(u8)
type Steps = List<Step> where it.size <= 40

test "it behaves like a Set" (steps: Steps) {
  var bits = BitSet.new(), model = Set<Int>()
  bits.reserve(256)
  for step in steps {
    match step {
      :add(number) => {
        bits.add(number)
        model.add(number)
      }
      :add_range(a, b) => {
        bits.add_range(min(a, b), max(a, b) - min(a, b))
        for number in min(a, b)..max(a, b) { model.add(number) }
      }
      :remove(number) => expect bits.remove(number) == model.swap_remove(number)
      :shift_down(pick) => {
        words = Int(pick) % 3
        bits.shift_down(words)
        model = Set.of(model.map(n => n - words * word_size).filter(n => n >= 0))
      }
    }
  }

  for number in -70..330 { expect bits.has(number) == model.has(number) }
  expect bits.count() == model.size

  var visited = List<Int>()
  for at in 0..4 { bits.each_in_word(at, number => visited.push(number)) }
  expect visited == model.keys().sorted()
}

// What the benchmarks share.

// Hashes what comes out of a queue, so that two runs can be compared.
pub type Tally { pub readonly hash: u64 = 0 }

pub fn Tally.new() -> Tally { Tally {} }

pub fn Tally.record(edit self, number: Int) { @hash = @hash *% 1_000_003 +% u64.wrap(number) }

// Returns the queue sizes that the program's arguments give, or the defaults if there are none. If
// an argument isn't a size, it logs that and returns none.
pub fn read_sizes(defaults: [Int]) -> List<Int>? {
  var sizes = List<Int>()
  for arg in Env.args() {
    size = arg.to_int() else 0
    if size < 1 {
      Log.line("each argument has to be a queue size of 1 or more")
      return none
    }

    sizes.push(size)
  }

  if sizes.is_empty() { copy defaults } else { sizes }
}

pub fn column(text: Str) -> Text { text.pad_start(14) }

pub fn lost() -> never { panic("an entry was lost") }

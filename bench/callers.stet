// Times three ordinary callers: a best-first search, a scheduler and a server's timeouts. Its
// arguments name the ones to run. It prints a hash of all that the queue returned, and logs the
// time, so that `stet profile` can check that two builds agree.
import random

import blockqueue { BlockQueue, Entry, Handle, NewPriority }

import ./common { Tally }

// Adds hundreds of entries in each round and takes a few, so most of them never leave.
fn search(edit rng: random.Rng, edit tally: Tally) {
  var queue = BlockQueue<Int>.new(), added = 0, last_taken = 0
  while added < 5_000_000 {
    count = rng.between(100, 500)
    queue.push_all(List.filled_by(count, n => {
      Entry { priority: last_taken + rng.between(0, 100_000), value: added + n }
    }))

    added += count
    for entry in queue.pop_batch(rng.between(8, 32)) {
      last_taken = entry.priority
      tally.record(entry.value)
    }
  }

  tally.record(queue.count())
}

const millisecond = 1_000_000
const ticks_in_a_second = 1000
const longest_wait = 5 * ticks_in_a_second * millisecond

// Keeps about a million tasks waiting, and cancels some of those from the last second.
fn schedule(edit rng: random.Rng, edit tally: Tally) {
  var queue = BlockQueue<Int>.new(), added = 0, now = 1_799_400_000_000_000_000

  // The handles from each of the last second's ticks.
  var recent = List.filled_by(ticks_in_a_second, _ => List<Handle>())
  for tick in 0..60_000 {
    now += millisecond
    var handles = queue.push_all(List.filled_by(rng.between(100, 900), n => {
      Entry { priority: now + rng.below(longest_wait), value: added + n }
    }))

    for _ in 0..rng.between(5, 15) {
      handles.push(queue.push(now + rng.below(longest_wait), added + handles.size))
    }

    count = handles.size
    added += count
    recent[tick % ticks_in_a_second] = handles
    for _ in 0..count * 3 / 10 {
      batch = recent[rng.below(min(tick + 1, ticks_in_a_second))]
      if queue.cancel(batch[rng.below(batch.size)]) is some(task) { tally.record(task) }
    }

    for entry in queue.pop_below(now) { tally.record(entry.value) }
    tally.record(queue.canceled_count())
  }

  tally.record(queue.count())
}

const connections = 1_000_000

// Keeps a timeout for each connection. Traffic puts it off, and a request to close brings it
// nearer.
fn time_out(edit rng: random.Rng, edit tally: Tally) {
  var queue = BlockQueue<Int>.new(), now = 0
  var handles = queue.push_all(List.filled_by(connections, connection => {
    Entry { priority: rng.below(longest_wait), value: connection }
  }))

  for _ in 0..10_000 {
    now += millisecond
    queue.set_priorities(List.filled_by(rng.between(100, 900), _ => {
      NewPriority { handle: handles[rng.below(connections)], priority: now + longest_wait }
    }))

    for _ in 0..rng.between(5, 15) {
      queue.lower_priority(handles[rng.below(connections)], now + longest_wait / 5)
    }

    for entry in queue.pop_below(now) {
      tally.record(entry.value)
      handles[entry.value] = queue.push(now + longest_wait, entry.value)
    }
  }
}

type Caller = search | scheduler | timeouts

fn main() -> u8 {
  var callers = List<Caller>()
  for arg in Env.args() {
    caller = Caller.all.first_where(each => arg == each.name) else {
      Log.line("each argument has to be `search`, `scheduler` or `timeouts`")
      return 2
    }

    callers.push(caller)
  }

  if callers.is_empty() { callers = copy Caller.all }
  for caller in callers {
    var rng = random.new(1), tally = Tally.new()
    start = Clock.monotonic()
    match caller {
      :search => for _ in 0..10 { search(edit rng, edit tally) }
      :scheduler => schedule(edit rng, edit tally)
      :timeouts => time_out(edit rng, edit tally)
    }

    Log.line("{caller} took {(Clock.monotonic() - start).ms()} ms")
    Console.print("{caller.name} returned {tally.hash}")
  }

  0
}

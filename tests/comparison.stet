// Makes the same calls on a BlockQueue and a PlainQueue, and panics if they ever disagree.
import blockqueue { BlockQueue, Entry, Handle, NewPriority, Percent }
import random
import ./plain { PlainQueue }

// How a group of new or changed entries gets its priorities.
pub type Pattern = scattered | soon | in_seconds | few_values | rising | falling | extreme

pub type Step =
  | push(Pattern, u8)
  | push_all(Pattern, u8)
  | pop(u8)
  | pop_batch(u8)
  // The deadline is this far past the first entry's priority.
  | pop_below(u8)
  // These pick among all the handles so far, including those that have gone stale.
  | cancel_any(u8)
  | cancel_newest(u8)
  | cancel_first(u8)
  | compact

// The calls that make a queue track its priorities.
pub type PriorityStep =
  | ask_any(u8)
  | change(Direction, Target, Pattern, u8)
  | change_all(Direction, Target, Pattern, u8)
  // Moves an entry away from its priority and back again, this many times.
  | go_back(Target, u8)

pub type Direction = set | lower

// Which entries a step changes. Only `first` is sure to be waiting.
pub type Target = anywhere | first | newest_few

pub type Comparison {
  queue: BlockQueue<Int>,
  plain: PlainQueue,
  share: Percent,
  rng: random.Rng,
  pushed: Int = 0,
  // By arrival number.
  handles: List<Handle> = [],
}

pub fn Comparison.new(share: Percent, seed: u64) -> Comparison {
  Comparison {
    queue: BlockQueue.new(share),
    plain: PlainQueue.new(share),
    share,
    rng: random.new(seed),
  }
}

pub fn Comparison.count(self) -> Int { @queue.count() }

pub fn Comparison.run(edit self, step: Step) {
  match step {
    :push(pattern, count) => for _ in 0..count {
      entry = @new_entry(pattern)
      @handles.push(@queue.push(entry.priority, entry.value))
      @check_state()
    }
    :push_all(pattern, count) => @push_all(pattern, count)
    :pop(count) => for _ in 0..count {
      check(@queue.pop().map(pair_of) == @plain.pop(), "pop")
      @check_state()
    }
    :pop_batch(count) => @pop_batch(count)
    :pop_below(distance) => @pop_below(@after_first(distance))
    :cancel_any(count) => for _ in 0..min(count, @pushed) { @cancel(@rng.below(@pushed)) }
    :cancel_newest(count) => for back in 1..=min(count, @pushed) { @cancel(@pushed - back) }
    :cancel_first(count) => for _ in 0..count {
      if @plain.peek() is some(first) { @cancel(first.1) }
    }
    :compact => {
      @queue.compact()
      @plain.compact()
    }
  }

  @check_state()
}

pub fn Comparison.run_priority_step(edit self, step: PriorityStep) {
  match step {
    :ask_any(count) => for _ in 0..min(count, @pushed) { @ask(@rng.below(@pushed)) }
    :change(direction, target, pattern, count) => for _ in 0..count {
      if @pick(target) is some(arrival) { @change(direction, arrival, @new_priority(pattern)) }
    }
    :change_all(direction, target, pattern, count) => @change_all(direction, target, pattern, count)
    :go_back(target, count) => {
      arrival = @pick(target) else return
      priority = @plain.get_priority(arrival) else return
      for _ in 0..count {
        @change(:set, arrival, @new_priority(:soon))
        @change(:set, arrival, priority)
      }
    }
  }

  @check_state()
}

// A Step's batch is small, but these four take one of any size.
pub fn Comparison.push_all(edit self, pattern: Pattern, count: Size) {
  entries = List.filled_by(count, _ => @new_entry(pattern))
  handles = @queue.push_all(entries)
  check(handles.map(handle => @queue.get(handle) else -1) == entries.map(e => e.value), "push_all")
  @handles.append(handles)
  @check_state()
}

pub fn Comparison.pop_batch(edit self, count: Size) {
  var expected = List<(Int, Int)>()
  while expected.size < count and @plain.pop() is some(pair) { expected.push(pair) }
  check(@queue.pop_batch(count).map(pair_of) == expected, "pop_batch")
  @check_state()
}

pub fn Comparison.pop_below(edit self, deadline: Int) {
  var expected = List<(Int, Int)>()
  while @plain.peek() is some(pair) and pair.0 < deadline {
    expected.push(pair)
    _ = @plain.pop()
  }

  check(@queue.pop_below(deadline).map(pair_of) == expected, "pop_below")
  @check_state()
}

pub fn Comparison.change_all(
  edit self,
  direction: Direction,
  target: Target,
  pattern: Pattern,
  count: Size,
) {
  var changes = List<NewPriority>(), expected = List<Int?>()
  @plain.start_list()
  while changes.size < count and @pick(target) is some(arrival) {
    priority = @new_priority(pattern)
    changes.push(NewPriority { handle: @handles[arrival], priority })
    expected.push(@change_plain(direction, arrival, priority))
  }

  @plain.end_list()
  answers = match direction {
    :set => @queue.set_priorities(changes)
    :lower => @queue.lower_priorities(changes)
  }

  check(answers == expected, "a list of changes")
  @check_state()
}

// This isn't a Step, or generated queues would seldom grow large. The old handles are kept, so
// later steps try those too.
pub fn Comparison.clear(edit self) {
  check(@queue.clear() == @plain.clear(), "clear")
  @check_state()
}

// Takes out all that's left, so that a lost or misplaced entry can't hide deep in the heap.
pub fn Comparison.drain(edit self) {
  while @plain.count() > 0 { @pop_batch(255) }
}

fn Comparison.cancel(edit self, arrival: Int) {
  handle = @handles[arrival]
  check(@queue.has(handle) == @plain.has(arrival), "has")
  check(@queue.get(handle) == if @plain.has(arrival) { some(arrival) } else { none }, "get")
  check(@queue.cancel(handle) == @plain.cancel(arrival), "cancel")
  @check_state()
}

fn Comparison.ask(edit self, arrival: Int) {
  check(@queue.get_priority(@handles[arrival]) == @plain.get_priority(arrival), "get_priority")
}

fn Comparison.change(edit self, direction: Direction, arrival: Int, priority: Int) {
  handle = @handles[arrival]
  answer = match direction {
    :set => @queue.set_priority(handle, priority)
    :lower => @queue.lower_priority(handle, priority)
  }

  check(answer == @change_plain(direction, arrival, priority), "a change")
  @ask(arrival)
  @check_state()
}

fn Comparison.change_plain(edit self, direction: Direction, arrival: Int, priority: Int) -> Int? {
  match direction {
    :set => @plain.set_priority(arrival, priority)
    :lower => @plain.lower_priority(arrival, priority)
  }
}

// Returns an arrival number, or none if there are no entries to pick from.
fn Comparison.pick(edit self, target: Target) -> Int? {
  if @pushed == 0 { return none }
  match target {
    :anywhere => @rng.below(@pushed)
    :first => @plain.peek().map(first => first.1)
    :newest_few => @pushed - 1 - @rng.below(min(@pushed, 5))
  }
}

fn Comparison.check_state(self) {
  check(@queue.canceled_count() == @plain.canceled_count(), "canceled_count")
  check(@queue.canceled_count() * (100 - @share) <= @queue.count() * @share, "the share")
  check(@queue.count() == @plain.count(), "count")
  check(@queue.is_empty() == (@plain.count() == 0), "is_empty")
  check(@queue.peek().map(entry => (entry.priority, entry.value)) == @plain.peek(), "peek")
}

// Adds an entry to the plain queue, and returns it for the real one.
fn Comparison.new_entry(edit self, pattern: Pattern) -> Entry<Int> {
  priority = @new_priority(pattern)
  @pushed += 1
  Entry { priority, value: @plain.push(priority) }
}

fn Comparison.new_priority(edit self, pattern: Pattern) -> Int {
  match pattern {
    :scattered => @rng.between(-1_000_000, 1_000_000)
    :soon => @after_first(@rng.below(300))
    :in_seconds => @after_first(@rng.below(5_000_000_000))
    :few_values => @rng.below(3)
    :rising => @pushed
    :falling => -@pushed
    :extreme => [Int.min_value(), Int.max_value() - 1, Int.max_value()][@rng.below(3)]
  }
}

// Returns a priority a little after the first entry's, or the last one that there is.
fn Comparison.after_first(self, distance: Int) -> Int {
  (first, _) = @plain.peek() else (0, 0)
  first.saturating_add(distance)
}

fn pair_of(entry: Entry<Int>) -> (Int, Int) { (entry.priority, entry.value) }

fn check(agrees: Bool, what: Str) {
  if not agrees { panic("the queues disagree about {what}") }
}

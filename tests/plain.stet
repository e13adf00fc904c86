// The queue that SPEC.md describes, as a plain binary heap. It shares no code with the package.

pub type PlainQueue {
  // Each item is a priority and an arrival number. The number is also the entry's value.
  heap: Heap<(Int, Int)>,
  // By arrival number, whether the entry is still waiting.
  is_waiting: List<Bool>,
  priorities: List<Int>,
  waiting: Int,
  max_canceled_percent: Int,
}

fn is_earlier(a: (Int, Int), b: (Int, Int)) -> Bool { a < b }

pub fn PlainQueue.new(max_canceled_percent: Int) -> PlainQueue {
  PlainQueue { heap: Heap(), is_waiting: [], priorities: [], waiting: 0, max_canceled_percent }
}

pub fn PlainQueue.count(self) -> Int { @waiting }

pub fn PlainQueue.canceled_count(self) -> Int { @heap.size - @waiting }

pub fn PlainQueue.has(self, arrival: Int) -> Bool { @is_waiting[arrival] }

pub fn PlainQueue.get_priority(self, arrival: Int) -> Int? {
  if @is_waiting[arrival] { @priorities[arrival] } else { none }
}

// Adds an entry, and returns its arrival number.
pub fn PlainQueue.push(edit self, priority: Int) -> Int {
  arrival = @is_waiting.size
  @heap.push((priority, arrival), is_earlier)
  @is_waiting.push(true)
  @priorities.push(priority)
  @waiting += 1
  arrival
}

pub fn PlainQueue.peek(self) -> (Int, Int)? { try @heap.peek() }

pub fn PlainQueue.pop(edit self) -> (Int, Int)? {
  first = try @peek()
  _ = @cancel(first.1)
  first
}

// Returns the entry's value, if it was waiting.
pub fn PlainQueue.cancel(edit self, arrival: Int) -> Int? {
  if not @is_waiting[arrival] { return none }
  @is_waiting[arrival] = false
  @waiting -= 1
  while @peek() is some(first) and not @is_waiting[first.1] { @heap.pop(is_earlier) }
  if @canceled_count() > @heap.size * @max_canceled_percent / 100 { @compact() }
  arrival
}

pub fn PlainQueue.compact(edit self) { @heap.retain(item => @is_waiting[item.1], is_earlier) }

// The queue that SPEC.md and README.md describe, as a plain binary heap. It shares no code with the
// package.

// The arrival number is also the entry's value. An item is out of date once its entry has had more
// changes than this.
data Item { priority: Int, arrival: Int, changes: Int = 0 }

pub type PlainQueue {
  heap: Heap<Item>,
  // By arrival number, the entry's latest item if it's still waiting.
  latest: List<Item?>,
  waiting: Int,
  max_canceled_percent: Int,
  is_in_list: Bool = false,
}

fn is_earlier(a: Item, b: Item) -> Bool {
  (a.priority, a.arrival, -a.changes) < (b.priority, b.arrival, -b.changes)
}

pub fn PlainQueue.new(max_canceled_percent: Int) -> PlainQueue {
  PlainQueue { heap: Heap(), latest: [], waiting: 0, max_canceled_percent }
}

pub fn PlainQueue.count(self) -> Int { @waiting }

pub fn PlainQueue.canceled_count(self) -> Int { @heap.size - @waiting }

pub fn PlainQueue.has(self, arrival: Int) -> Bool { @latest[arrival] is not none }

pub fn PlainQueue.get_priority(self, arrival: Int) -> Int? { @latest[arrival]?.priority }

// Adds an entry, and returns its arrival number.
pub fn PlainQueue.push(edit self, priority: Int) -> Int {
  item = Item { priority, arrival: @latest.size }
  @heap.push(item, is_earlier)
  @latest.push(item)
  @waiting += 1
  item.arrival
}

// Returns a priority and an arrival number.
pub fn PlainQueue.peek(self) -> (Int, Int)? {
  @heap.peek().map(item => (item.priority, item.arrival))
}

pub fn PlainQueue.pop(edit self) -> (Int, Int)? {
  first = try @peek()
  _ = @cancel(first.1)
  first
}

// Returns the entry's value, if it was waiting.
pub fn PlainQueue.cancel(edit self, arrival: Int) -> Int? {
  if not @has(arrival) { return none }
  @latest[arrival] = none
  @waiting -= 1
  @settle()
  arrival
}

pub fn PlainQueue.set_priority(edit self, arrival: Int, priority: Int) -> Int? {
  before = try @latest[arrival]
  if priority != before.priority {
    item = Item { priority, arrival, changes: before.changes + 1 }
    @heap.push(item, is_earlier)
    @latest[arrival] = item
    @settle()
  }

  before.priority
}

pub fn PlainQueue.lower_priority(edit self, arrival: Int, priority: Int) -> Int? {
  @set_priority(arrival, min(priority, try @get_priority(arrival)))
}

// The changes between these two calls are one list, which can use the default share until it ends.
pub fn PlainQueue.start_list(edit self) { @is_in_list = true }

pub fn PlainQueue.end_list(edit self) {
  @is_in_list = false
  @settle()
}

pub fn PlainQueue.compact(edit self) {
  @heap.retain(item => @latest[item.arrival] == item, is_earlier)
}

// Returns how many entries were waiting.
pub fn PlainQueue.clear(edit self) -> Int {
  @heap = Heap()
  for edit item in @latest { item = none }
  replace(edit @waiting, 0)
}

fn PlainQueue.settle(edit self) {
  while @heap.peek() is some(first) and @latest[first.arrival] != first { @heap.pop(is_earlier) }
  share = if @is_in_list { max(@max_canceled_percent, 50) } else { @max_canceled_percent }
  if @canceled_count() > @heap.size * share / 100 { @compact() }
}

// The queue that SPEC.md describes, as a plain binary heap. It shares no code with the package.

pub type PlainQueue {
  // Each item is a priority and an arrival number. The number is also the entry's value.
  heap: Heap<(Int, Int)>,
  arrivals: Int,
}

fn is_earlier(a: (Int, Int), b: (Int, Int)) -> Bool { a < b }

pub fn PlainQueue.new() -> PlainQueue { PlainQueue { heap: Heap(), arrivals: 0 } }

pub fn PlainQueue.count(self) -> Int { @heap.size }

// Adds an entry, and returns its arrival number.
pub fn PlainQueue.push(edit self, priority: Int) -> Int {
  @heap.push((priority, @arrivals), is_earlier)
  @arrivals += 1
  @arrivals - 1
}

pub fn PlainQueue.peek(self) -> (Int, Int)? { try @heap.peek() }

pub fn PlainQueue.pop(edit self) -> (Int, Int)? { @heap.pop(is_earlier) }

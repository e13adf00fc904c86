# blockqueue

A priority queue for Stet programs that keep many entries, such as searches and schedulers. The smallest priority leaves first, equal priorities leave in the order they arrived, and a waiting entry can be canceled.

Add it with `stet add PATH/TO/blockqueue local/blockqueue`, and then:

```stet
import local/blockqueue { BlockQueue, Entry }

fn main() {
  var tasks = BlockQueue<Text>.new()
  tasks.push_all([Entry { priority: 30, value: "serve" }, Entry { priority: 5, value: "chop" }])
  tasks.push(5, "boil")
  pie = tasks.push(20, "bake")
  tasks.cancel(pie)

  for task in tasks.pop_below(30) { Console.print(task.value) }  // chop, boil
  for task in tasks.pop_batch(8) { Console.print(task.value) }  // serve
}
```

demo/main.stet is a longer example. Build and run it with `stet build demo/main.stet -o tmp/demo && tmp/demo`.

| Call | What it does |
|-|-|
| `new(max_canceled_percent = 50)` | Makes a queue that rebuilds whenever more than that share of what it holds is canceled. At 100, it never does. |
| `push(priority, value)` | Adds an entry, and returns its `Handle`. A priority is any `Int`. |
| `push_all(entries)` | Adds entries in the list's order, and returns their handles. |
| `peek()`, `pop()` | Look at or take the most urgent entry. They return none if the queue is empty. |
| `pop_batch(count)` | Takes the `count` most urgent entries, or all of them if there are fewer. |
| `pop_below(deadline)` | Takes every entry whose priority is less than `deadline`. |
| `cancel(handle)` | Cancels an entry and returns its value, or returns none if it's no longer waiting. |
| `has(handle)`, `get(handle)` | Say whether an entry is waiting, or return its value. |
| `count()`, `is_empty()` | Count the waiting entries, which leaves out the canceled ones. |
| `canceled_count()`, `compact()` | Count the canceled entries that still take up room, or rebuild without them now. |

Use a handle only with the queue that it came from. To change an entry's priority, cancel it and push its value again.

## How it works
Each entry has a key, which is its priority and a ticket that rises with each arrival. Values stay in a table, and only keys move.

| File | What it holds |
|-|-|
| src/block.stet | Blocks of 32 keys, and the SIMD networks that sort one or split two into lower and upper halves |
| src/heap.stet | The heap of sorted blocks |
| src/key_queue.stet | The buffer that gathers new keys into a block, and the short run of keys that leave next |
| src/table.stet | The values, by ticket |

## Speed
These are nanoseconds for each entry, with the standard binary `Heap` in parentheses, on one core of an AMD EPYC with AVX-512. With just AVX2, the queue takes about a third longer. To time your own machine, run `stet build bench/main.stet -o tmp/bench && tmp/bench 1000 1000000`.

| Entries | 1,000 | 1,000,000 | 10,000,000 |
|-|-:|-:|-:|
| Fill, then drain | 32 (45) | 74 (285) | 98 (1,024) |
| The same, with 8 priorities | 30 (42) | 61 (164) | 86 (417) |
| Take 1, add 1 | 26 (39) | 51 (317) | 77 (861) |
| Fill, cancel 3 in 4, drain | 43 (47) | 62 (232) | 89 (916) |
| Add 256, take 16 | 22 (16) | 29 (19) | 26 (23) |

The gain is in taking entries out. If nearly all of yours are never taken, as in the last row, and you don't need to cancel, a binary heap is faster.

Ten million Ints take about 440 MB. A rebuild happens inside the call that goes over the share, and takes time in proportion to the queue's size, so a very low share makes canceling slow.

## What's proved, and what's tested
These are proved, for a queue of Ints:
- A canceled entry is never returned. `peek`, `pop`, `pop_batch` and `pop_below` only give the values of waiting entries, and an entry that `pop` or `cancel` removed is never waiting again, whatever is called later.
- `cancel` returns the entry's value if it's waiting, and leaves the other entries waiting with their values. So a stale handle cancels nothing.
- `push` stores its value under a handle that's neither in use nor stale. Neither it, `pop` nor a rebuild changes what another handle refers to.
- `pop_batch` returns no more than was asked for, and `pop_below` returns nothing at or past the deadline.

The rest is only tested: **the order in which entries leave**, that each comes back once with its own priority, that a batch leaves out nothing, and that canceled entries stay within the share. The tests compare the queue with a plain heap, on generated calls and on two million entries, with and without AVX-512. They also try the merging network on every two sorted blocks of zeros and ones.

That the next key to leave has a value, and that the table has a free slot, are checked on every call, and some indexes and counters are checked at run time.

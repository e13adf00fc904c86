# blockqueue

A priority queue for Stet programs that keep many entries, such as searches and schedulers. The smallest priority leaves first, equal priorities leave in the order they arrived, and a waiting entry can be canceled or given another priority.

Add it with `stet add PATH/TO/blockqueue local/blockqueue`, and then:

```stet
import local/blockqueue { BlockQueue, Entry }

fn main() {
  var tasks = BlockQueue<Text>.new()
  tasks.push_all([Entry { priority: 30, value: "serve" }, Entry { priority: 5, value: "chop" }])
  tasks.push(5, "boil")
  pie = tasks.push(20, "bake")
  tasks.cancel(pie)

  for task in tasks.pop_below(30) { Console.print(task.value) }  // chop, boil
  for task in tasks.pop_batch(8) { Console.print(task.value) }  // serve
}
```

demo/main.stet is a longer example. Build and run it with `stet build demo/main.stet -o tmp/demo && tmp/demo`.

| Call | What it does |
|-|-|
| `new(max_canceled_percent = 50)` | Makes a queue that rebuilds whenever more than that share of what it holds is canceled. At 100, it never does. At 0, each single cancel or change rebuilds the whole queue, so see "Choosing a share". |
| `push(priority, value)` | Adds an entry, and returns its `Handle`. A priority is any `Int`. |
| `push_all(entries)` | Adds entries in the list's order, and returns their handles. |
| `peek()`, `pop()` | Look at or take the most urgent entry. They return none if the queue is empty. |
| `pop_batch(count)` | Takes the `count` most urgent entries, or all of them if there are fewer. `count` can't be negative. |
| `pop_below(deadline)` | Takes every entry whose priority is less than `deadline`. |
| `cancel(handle)` | Cancels an entry and returns its value, or returns none if it's no longer waiting. |
| `has(handle)`, `get(handle)` | Say whether an entry is waiting, or return its value. |
| `get_priority(handle)` | Returns an entry's priority, or none if it's no longer waiting. The queue has to be one that you can edit. |
| `set_priority(handle, priority)` | Changes an entry's priority, and returns the one that it had, or none if it's no longer waiting. |
| `lower_priority(handle, priority)` | Does the same if the new priority is smaller. It returns the one that the entry had either way. |
| `set_priorities(changes)`, `lower_priorities(changes)` | Make those calls for each `NewPriority { handle, priority }` in a list's order, and return the answers. |
| `count()`, `is_empty()` | Count the waiting entries, which leaves out the canceled ones. |
| `canceled_count()`, `compact()` | Count the canceled entries that still take up room, or rebuild without them now. |
| `clear()` | Throws away every waiting entry, frees the queue's room, and returns how many entries there were. |

Use a handle only with the queue that it came from. Handles are numbered by arrival, so one from another queue can cancel an unrelated entry, with no warning. If you replace a queue with a new one, drop its handles, or clear it instead. If you go back to an earlier copy, drop those that you've been given since.

## Choosing a share
A rebuild takes time in proportion to the queue's size. **At a share of 0, nearly every single cancel or change causes one.** Each then costs about 4 ns for every entry in the queue if it's a cancel, and 7 ns if it's a change. With 200,000 entries that's about a millisecond for each call, so 0 is about a thousand times slower than 1.

| Canceling 200,000 entries one at a time, at a share of | 0 | 1 | 10 | 50 |
|-|-:|-:|-:|-:|
| Time, on the EPYC below | 80 s | 90 ms | 14 ms | 4 ms |

Choose the default, or a share from 1 to 10 if memory is tight. To have no canceled entries at some moment, call `compact()` then.

A list of changes doesn't have that cost. While it runs, a share below 50 counts as 50, and it ends with a rebuild if your own share needs one. So at any share it takes no more time or memory than about what it would at the default, plus one rebuild. At a share of 0, a list that changes all 200,000 entries takes under 10 ms.

## Changing a priority
An entry whose priority changes keeps its handle and its value. Among equal priorities, it keeps the place that its first arrival gave it. Each change may leave room behind, which counts as one canceled entry. A call that leaves the priority as it was leaves none.

This search finds the shortest distance from home to each place. The queue holds the best distances so far, and ignores a route to a place that has already left it.

```stet
import local/blockqueue { BlockQueue, Handle }

const places: List<Text> = ["home", "mill", "bridge", "market"]

// One-way roads, as (from, to, miles).
const roads = [(0, 1, 7), (0, 2, 2), (2, 1, 3), (2, 3, 9), (1, 3, 1), (1, 0, 7)]

fn main() {
  var queue = BlockQueue<Int>.new(), handles = Map<Int, Handle>()
  handles[0] = queue.push(0, 0)
  while queue.pop() is some(nearest) {
    Console.print("{places[nearest.value]} {nearest.priority}")
    for (from, to, miles) in roads {
      if from != nearest.value { continue }
      distance = nearest.priority + miles
      if handles.get(to) is some(handle) {
        queue.lower_priority(handle, distance)
      } else {
        handles[to] = queue.push(distance, to)
      }
    }
  }
}
```

It prints:

```text
home 0
bridge 2
mill 5
market 6
```

## Clearing a queue
`clear()` empties a queue without taking its entries, as when a search has reached its goal. Its answer leaves out canceled entries, and the room left by changes of priority. The queue keeps its share, and is then as fast and as small as a new one, however large it was and even if its priorities were changed. Clearing an empty queue returns 0, and frees its room too.

A handle from before the clearing refers to nothing, like that of an entry that has left. It's safe to keep, and can't cancel or change an entry that's added later.

## How it works
Each entry has a key, which is its priority and a ticket that rises with each arrival. Values stay in a table, and only keys move. A change adds a new key, and a second table, of the latest priorities, tells which keys are out of date.

| File | What it holds |
|-|-|
| network.stet | The SIMD networks that sort a block of 64 keys, or split two into lower and upper halves |
| heap.stet | The heap of sorted blocks, as a few trees that are linked as they grow |
| block.stet, packing.stet | Keys in full, and packed into one word |
| key_heap.stet | The choice between those two |
| key_queue.stet | The buffer that gathers new keys into a block, and the block of keys that leave next |
| table.stet, bit_set.stet | The values and the latest priorities, by ticket |
| stragglers.stet, shelf.stet, compact_map.stet | Those of them that have waited a long time |
| room.stet | The rules for when those tables grow, set values aside and free room |
| contents.stet | The steps that keep the keys and the values together |
| proofs/, lists.stet | Lemmas, which are never compiled |

A key is packed into 8 bytes while the spread of the priorities, times the number of arrivals since the oldest entry, stays below about 2^57. Otherwise it takes 16, until the queue is nearly empty or is rebuilt. The answers are the same, but a priority such as `Int.max_value()` among small ones costs speed and memory.

## Speed
These times are from one core of a shared 2 GHz Xeon with AVX-512. With just AVX2, the queue takes about a fifth longer.

bench/callers.stet has ordinary callers, and its times include their own work. Run it with `stet build bench/callers.stet -o tmp/callers && tmp/callers`.

| Caller | Time | Peak memory |
|-|-:|-:|
| Ten searches, each of which adds 5 million entries in batches and takes 1 in 15 | 1.2 s | 87 MB |
| A scheduler that adds 30 million tasks, cancels about a quarter and holds a million | 3.0 s | 43 MB |

bench/versus_heap.stet makes single calls, with priorities spread over 2^40, so its larger queues can't pack their keys. These are nanoseconds for each entry, with the standard binary `Heap` in parentheses. Run it with `stet build bench/versus_heap.stet -o tmp/bench && tmp/bench 1000 1000000`.

| Entries | 1,000 | 1,000,000 | 10,000,000 |
|-|-:|-:|-:|
| Fill, then drain | 49 (96) | 157 (850) | 197 (1,675) |
| The same, with 8 priorities | 45 (79) | 83 (420) | 73 (692) |
| Take 1, add 1 | 57 (73) | 122 (821) | 151 (1,334) |
| Fill, cancel 3 in 4, drain | 96 (112) | 76 (872) | 103 (1,753) |
| Add 256, take 16 | 31 (31) | 46 (49) | 43 (58) |

Batches are faster than single calls. For a queue of a hundred entries or fewer, a binary heap is usually faster.

**An empty queue takes about 2.8 KB,** and one with three Ints about 2.9 KB. So a million small queues, such as one for each connection, take about 2,750 MB. Use one shared queue for that, or the standard `Heap`.

Ten million Ints take about 170 MB, or 250 MB if their keys can't be packed. While a queue rebuilds or unpacks its keys, it holds two copies of them, so those ten million can briefly take 260 to 420 MB. A rebuild happens inside the call that goes over the share, and takes time in proportion to the queue's size. Keys that outgrow their packing are repacked inside a push, which takes time in proportion to the size too, but is rare.

### The cost of waiting a long time
The times from here on are from a faster machine, one core of a shared AMD EPYC with AVX-512, so don't compare them with those above.

Ten million Ints that wait while urgent entries come and go take **about 220 MB,** however many those are, and fewer take less in proportion. With keys in full they take 300 MB, and they briefly take 380 MB if their keys are unpacked while they wait. Their values stay where they are, and are about as fast to reach as new ones.

Far-off entries that arrive thinly among urgent ones, with more than about two urgent ones to each, have their values moved to a hash table. That adds about 100 ns to each one's arrival, in a large queue, and they're slower to reach.

| Ten million Ints, at random priorities | Peak memory | `get` | `pop` |
|-|-:|-:|-:|
| Just added | 170 MB | 50 ns | 35 ns |
| Added together, and then left waiting | 220 MB | 50 ns | 40 ns |
| Added with 1 or 2 urgent entries to each, and then left waiting | 290 to 380 MB | 60 ns | 45 ns |
| The same, with 3 to 100 | 340 to 400 MB | 140 ns | 100 ns |

The last two rows take 80 MB more with keys in full. If far-off entries also keep replacing each other, as timers with delays of every size do, allow up to about 600 MB. Run `stet build bench/waiting.stet -o tmp/waiting && tmp/waiting 10000000 24 0 300` for the second row, and see that file for the others.

### The cost of changing priorities
A queue on which no priority is asked for or changed has no table of priorities. It takes the same memory as it did before those calls were added, and typically 0 to 5% more time in the benchmarks above. The worst was 7%, for single calls on 1,000 entries.

The first such call on a waiting entry makes that table, which takes 60 to 200 ms for ten million entries. After that, these are nanoseconds for each call or item, rebuilds included, on entries picked at random, with priorities spread over 2^24. Run `stet build bench/changes.stet -o tmp/changes && tmp/changes` for these and other spreads.

| Entries | 1,000 | 1,000,000 | 10,000,000 |
|-|-:|-:|-:|
| `get` | 2 | 26 | 52 |
| `get_priority` | 2 | 28 | 52 |
| `cancel`, then `push` | 33 | 117 | 177 |
| `set_priority` | 32 | 100 | 162 |
| `set_priorities`, in lists of 256 | 33 | 78 | 123 |

A change can take nearly twice as long as canceling and adding again if entries are changed in the order they arrived, or have waited long enough to move to the hash table.

**That table's size depends on how many entries have arrived, and not just on how many still wait.** It takes 9 bytes for each slot in the table of values, which has one for every recent arrival, even if that entry has left. That's as many slots as the most entries that the queue has held, or up to three times as many if entries come and go. It starts with at most 64 slots for each waiting entry, which is about 580 bytes, and an entry that's too old for a slot takes 25 to 40 bytes. It stays until the queue is cleared or dropped. The first call and each rebuild also briefly list the current keys, at 16 bytes each.

| Of ten million Ints, those still waiting at the first call | All | 1,000,000 | 200,000 | 20,000 |
|-|-:|-:|-:|-:|
| That call adds to the peak | 245 MB | 107 MB | 94 MB | 13 MB |

So plan by the most entries that the queue holds. This is for ten million that are all still waiting:

| Ten million Ints | Packed keys | Keys in full |
|-|-:|-:|
| Before the first call | 170 MB | 250 MB |
| During it, and after it | 420 and 265 MB | 510 and 350 MB |
| With as many old keys as the default share allows | 340 MB | 500 MB |
| During a rebuild | 690 MB | 680 MB |

bench/callers.stet's third caller keeps a million timeouts, and puts them off five million times. It takes 0.5 s and 100 MB.

### The cost of clearing
Clearing costs what dropping the queue does. On the EPYC, five million Ints are cleared in under 1 ms, where taking them takes about 140 ms. Values that own memory are freed one at a time, so five million Texts take about 20 ms. Run `stet build bench/clearing.stet -o tmp/clearing && tmp/clearing` for the Ints.

package.counts tells the compiler which branches are common. After a change to the busy code, make it again with `stet build bench/callers.stet -o tmp/callers --profile --for-package -- tmp/callers`.

## What's proved, and what's tested
These are proved for a queue whose values are Ints, at any size and after any calls:
- **Entries leave in order:** the smallest priority first, and equal priorities in the order they arrived. `peek` and `pop` give the first waiting entry, with its latest priority and the value that it was added with, and return none only if the queue is empty.
- `pop_batch` returns the first entries in that order, as many as were asked for or all that there are. `pop_below` returns all those below the deadline, and no others. What either returns is gone, and everything else still waits with its value.
- `push` and `push_all` store each entry under a handle that the queue has never given before, and leave the other entries alone. A list's entries arrive in its order.
- `cancel` returns the entry's value, and leaves the others waiting in the same order. If the entry is no longer waiting, it returns none and cancels nothing.
- `get_priority` returns an entry's latest priority. `set_priority` and `lower_priority` return the priority that the entry had, and leave it with the new one, or for lowering the smaller of the two. If the entry isn't waiting, all three return none and change nothing.
- A change keeps the entry's handle, its value and its place among equal priorities, and affects no other entry. It adds at most one to `canceled_count`, and nothing if the priority stays as it was.
- A list of changes gives the same answers, and the same order of leaving, as the single calls would. Only setting or lowering ever changes a priority.
- `clear` returns how many entries were waiting. It leaves `count` and `canceled_count` at 0, and keeps the share. Entries that are added afterward leave in the order that they'd leave a new queue.
- **No entry is lost.** One only stops waiting when it's taken, canceled or cleared away, and no rebuild changes the order.
- **No entry comes back.** Once it has been taken, canceled or cleared away, it's never returned, however often its priority was changed.
- `count` is the number of waiting entries. After every call, canceled entries are within the share, and after `compact` there are none.
- `peek` and `canceled_count` never panic.

The claims are in blockqueue.stet. They rest on proofs that the networks sort and keep their keys, that packing keeps a key and its order, that the heap, the buffer and a rebuild lose no key, and that a value stays under its own ticket wherever it's moved.

**Where the proofs stop.** They're about the source code, and say nothing of time or memory, or of a handle from another queue.

**These are only tested:**
- That every call ends, and that calls other than `peek` and `canceled_count` don't panic. The rules above say what a call has done if it returns.
- That the queue doesn't rebuild before the share is exceeded, and the exact value of `canceled_count`.
- That keys stay packed when they could be, and that `compact` frees their unused room.
- That a list of changes costs about the same at any share.
- That the table of values doesn't keep growing while the number of entries stays the same, and that ten million Ints which wait a long time stay within 420 MB, or fewer in proportion.
- That there's no table of priorities until one is needed.
- That clearing frees all the room, and that the queue then takes the memory that a new one would for the same work. Its speed is only measured.
- That the vector instructions give the same answers, with and without AVX-512.
- Values other than Ints. To prove a claim for your own type, put it on a function of yours that calls the queue.

The tests compare the queue with a plain heap, on generated calls, on two million entries, on a million whose priorities change and on batches of over a million, with keys packed and in full. Some of those queues are cleared and used again, and in some the entries wait a long time. They also try the keys and the table with tickets past 2^31, 2^32 and 2^53. test/readme.sh runs the search above, and test/clearing.sh checks a process's peak memory as it clears ten queues of five million entries, and one small queue a million times. test/waiting.sh checks it as one million and ten million entries wait.

## Changing this package
If a function has a `proved require` and another module calls it, make it `internal` and not `pub`, or each user's release has to prove the package again. That's why the modules are beside blockqueue.stet, and test/user.sh checks it.

`stet test` runs the tests beside each module, and those in tests/, which call the queue as a user would. The folder test/ is for what only a built program shows. It has the scripts that `stet test --scripts` also runs, and the programs that they build.

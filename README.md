# blockqueue

This is a priority queue for Stet programs that keep many entries, such as searches and schedulers. The smallest priority leaves first, and equal priorities leave in the order they arrived. You can add and take entries in batches, cancel one that's waiting, or give it another priority.

In a native build with a million entries, it's often several times faster than the standard `Heap`. Use that `Heap` instead if your queues are small, or if you build for JavaScript.

## Using it
Add the package with `stet add PATH/TO/blockqueue local/blockqueue`. This program adds four tasks, cancels one, and takes the others as they fall due.

```stet
import local/blockqueue { BlockQueue, Entry }

fn main() {
  var tasks = BlockQueue<Text>.new()
  tasks.push_all([Entry { priority: 30, value: "serve" }, Entry { priority: 5, value: "chop" }])
  tasks.push(5, "boil")
  pie = tasks.push(20, "bake")
  tasks.cancel(pie)

  for task in tasks.pop_below(30) { Console.print("now: {task.value}") }
  for task in tasks.pop_batch(8) { Console.print("later: {task.value}") }
}
```

It prints:

```text
now: chop
now: boil
later: serve
```

| Call | What it does |
|-|-|
| `new(max_canceled_percent = 50)` | Makes an empty queue with that *share*, which is explained below. |
| `push(priority, value)` | Adds an entry, and returns its `Handle`. A priority is any `Int`. |
| `push_all(entries)` | Adds entries in the list's order, and returns their handles. |
| `peek()`, `pop()` | Look at or take the most urgent entry. They return none if the queue is empty. |
| `pop_batch(count)` | Takes the `count` most urgent entries, or all of them if there are fewer. `count` can't be negative. |
| `pop_below(deadline)` | Takes every entry whose priority is less than `deadline`. |
| `cancel(handle)` | Cancels an entry, and returns its value. |
| `has(handle)`, `get(handle)` | Say whether an entry is waiting, or return its value. |
| `get_priority(handle)` | Returns an entry's priority. The queue has to be one that you can edit. |
| `set_priority(handle, priority)` | Changes an entry's priority, and returns the one that it had. |
| `lower_priority(handle, priority)` | Does the same if the new priority is smaller. It returns the old one either way. |
| `set_priorities(changes)`, `lower_priorities(changes)` | Make those calls for each `NewPriority { handle, priority }` in a list, and return the answers. |
| `count()`, `is_empty()` | Count the waiting entries, or say whether there are none. |
| `canceled_count()`, `compact()` | Count the canceled entries that still take up room, or rebuild without them now. |
| `clear()` | Throws away every waiting entry, and returns how many there were. The queue keeps its share. |

A canceled entry takes up room for a while, and each change of priority may leave room behind that counts as one. The queue rebuilds without them when they're more than its share of all that it holds, canceled or not. The share is a whole percentage from 0 to 100, and at 100 the queue never rebuilds by itself.

Once an entry has been taken, canceled or cleared away, its handle is safe to keep. `has` returns false for it, and the other calls return none and change nothing.

**Use a handle only with the queue that it came from.** Handles are numbered by arrival, so one from another queue can cancel an unrelated entry, with no warning. If you replace a queue with a new one, drop its handles, or clear it instead. If you go back to an earlier copy, drop those that you've been given since.

### Changing a priority
An entry whose priority changes keeps its handle, its value and its place among equal priorities. This search finds the shortest distance from home to each place. The queue holds the best distances so far, and ignores a route to a place that has already left it.

```stet
import local/blockqueue { BlockQueue, Handle }

const places: List<Text> = ["home", "mill", "bridge", "market"]

// One-way roads, as (from, to, miles).
const roads = [(0, 1, 7), (0, 2, 2), (2, 1, 3), (2, 3, 9), (1, 3, 1), (1, 0, 7)]

fn main() {
  var queue = BlockQueue<Int>.new(), handles = Map<Int, Handle>()
  handles[0] = queue.push(0, 0)
  while queue.pop() is some(nearest) {
    Console.print("{places[nearest.value]} {nearest.priority}")
    for (from, to, miles) in roads {
      if from != nearest.value { continue }
      distance = nearest.priority + miles
      if handles.get(to) is some(handle) {
        queue.lower_priority(handle, distance)
      } else {
        handles[to] = queue.push(distance, to)
      }
    }
  }
}
```

It prints:

```text
home 0
bridge 2
mill 5
market 6
```

## What's proved, and what's only tested
These are proved for a queue whose values are Ints, at any size and after any calls:
- **Entries leave in order:** the smallest priority first, and equal priorities in the order they arrived. `peek` and `pop` give the first waiting entry, with its latest priority and the value that it was added with, and return none only if the queue is empty.
- `pop_batch` returns the first entries in that order, as many as were asked for or all that there are. `pop_below` returns all those below the deadline, and no others. What either returns is gone, and everything else still waits with its value.
- `push` and `push_all` store each entry under a handle that the queue has never given before, and leave the other entries alone. A list's entries arrive in its order.
- `cancel` returns the entry's value, and leaves the others waiting in the same order. If the entry is no longer waiting, it returns none and cancels nothing.
- `get_priority` returns an entry's latest priority. `set_priority` and `lower_priority` return the priority that the entry had, and leave it with the new one, or for lowering the smaller of the two. If the entry isn't waiting, all three return none and change nothing.
- A change keeps the entry's handle, its value and its place among equal priorities, and affects no other entry. It adds at most one to `canceled_count`, and nothing if the priority stays as it was.
- A list of changes gives the same answers, and the same order of leaving, as the single calls would. Only setting or lowering ever changes a priority.
- `clear` returns how many entries were waiting. It leaves `count` and `canceled_count` at 0, and keeps the share. Entries that are added afterward leave in the order that they'd leave a new queue.
- **No entry is lost.** One only stops waiting when it's taken, canceled or cleared away, and no rebuild changes the order.
- **No entry comes back.** Once it has been taken, canceled or cleared away, it's never returned, however often its priority was changed.
- `count` is the number of waiting entries. After every call, canceled entries are within the share, and after `compact` there are none.
- `peek` and `canceled_count` never panic.

The claims are in blockqueue.stet. They're about the source code, and say what a call has done if it returns. They say nothing of time or memory, or of a handle from another queue.

These are only tested:
- Every call ends, and calls other than `peek` and `canceled_count` don't panic.
- The queue doesn't rebuild before the share is exceeded, and `canceled_count` has just the value that a plain heap would give.
- Keys stay packed when they could be, and `compact` frees their unused room.
- A list of changes costs about the same at any share.
- The table of values doesn't keep growing while the number of entries stays the same. Ten million Ints that are added together and then wait stay within 420 MB, and fewer in proportion.
- There's no table of priorities until one is needed.
- Clearing frees all the room, and the queue then takes the memory that a new one would.
- The vector instructions give the same answers, with and without AVX-512.
- The rules hold for values other than Ints. To prove a claim for your own type, put it on a function of yours that calls the queue.

The tests compare the queue with a plain heap, on generated calls and on millions of entries. Speed is only measured.

### What `stet add` reports
`stet add` says that the package has 5 calls of `panic`, about 120 unproved guards and 2 loops that may not terminate. You don't have to grant or do anything about them.

A guard is a check at run time, such as that an index is in range. If one failed, your program would panic, and wouldn't go on with a wrong answer. The only mistake of yours that's known to cause a panic is a number that's out of range: a negative count for `pop_batch`, or a share outside 0 to 100. Any other would be a bug in the package.

One of the loops links the heap's trees, and the other takes a batch. The package's claims prove that both end, but `stet add` doesn't use those proofs. `stet prove deps` checks them all in your own project.

## Costs to plan for
The times are for native builds, on one core of a shared 2.7 GHz Xeon with AVX-512, where they vary by a third from run to run. With just AVX2, the queue takes about a fifth longer. **In JavaScript, the standard `Heap` is several times faster than this queue.**

The queue keeps each value in a table, and sorts a *key* that's made of the entry's priority and its place in the order of arrival. A key is packed into 8 bytes while the spread of the priorities, times the number of arrivals since the oldest entry, stays below about 2^57. Otherwise keys are held in full, at 16 bytes, until the queue is nearly empty or is rebuilt. So one priority such as `Int.max_value()` among small ones costs speed and memory.

### Time
These are nanoseconds for each entry, with the standard `Heap` in parentheses. They're for single calls, with priorities spread over 2^40, and batches are faster. For a queue of a hundred entries or fewer, the `Heap` is usually faster.

| Entries | 1,000 | 1,000,000 | 10,000,000 |
|-|-:|-:|-:|
| Fill, then drain | 39 (60) | 78 (620) | 140 (1,600) |
| Take 1, add 1 | 28 (50) | 66 (640) | 100 (1,200) |
| Fill, cancel 3 in 4, drain | 55 (61) | 45 (650) | 91 (1,700) |
| Add 256, take 16 | 27 (23) | 24 (29) | 26 (36) |

Asking for a priority costs about what `get` does, and changing one about what canceling and adding again does. These are nanoseconds for each call or item, on entries picked at random, with priorities spread over 2^24.

| Entries | 1,000 | 1,000,000 | 10,000,000 |
|-|-:|-:|-:|
| `get` | 6 | 40 | 80 |
| `get_priority` | 6 | 65 | 85 |
| `cancel`, then `push` | 70 | 230 | 310 |
| `set_priority` | 65 | 210 | 300 |
| `set_priorities`, in lists of 256 | 65 | 170 | 240 |

Some work takes longer:
- **Some calls take time in proportion to the queue's size.** A rebuild happens inside the call that goes over the share, and on rare occasions a push repacks all the keys. The first call that asks for or changes a priority makes a table of them, which takes up to 300 ms for ten million entries.
- **At a share of 0, nearly every single cancel or change rebuilds the queue.** Canceling 200,000 entries one at a time takes 6 ms at the default share, 16 ms at 10, 120 ms at 1, and two minutes at 0. So choose the default, or 1 to 10 if memory is tight, and call `compact` when you need to have no canceled entries.
- A list of changes doesn't have that cost. While it runs, a share below 50 counts as 50, and it ends with a rebuild if your own share needs one. So at any share it takes about the time and memory that it would at the default, plus one rebuild.
- Far-off entries that arrive among urgent ones, with more than about two urgent ones to each, have their values moved to a hash table. In a large queue that adds about 300 ns to each one's arrival, and `get` and `pop` take over twice as long. Timers with delays of every size pay for such moves too.
- A change can take nearly twice as long as canceling and adding again if entries are changed in the order they arrived, or are in that hash table.
- Clearing costs what dropping the queue does. Five million Ints take about 1 ms, but values that own memory are freed one at a time, so five million Texts take about 65 ms.

### Memory
**An empty queue takes about 2.8 KB.** So a million small queues, such as one for each connection, take about 2,750 MB. Use one shared queue for that, or the standard `Heap`.

These are the peaks for ten million Ints, and fewer take less, roughly in proportion.

| Ten million Ints | Packed keys | Keys in full |
|-|-:|-:|
| Just added | 170 MB | 250 MB |
| Added together, and then left waiting while any number of urgent entries come and go | 220 MB | 300 MB |
| Added among urgent entries, and then left waiting | 290 to 400 MB | about 460 MB, and 480 at worst |
| During the first call that asks for or changes a priority | 420 MB | 510 MB |
| After that call | 265 MB | 350 MB |
| After as many changes as the default share allows | 340 MB | 500 MB |
| During the rebuild that follows | 690 MB | 680 MB |

If far-off entries also keep replacing each other, as timers with delays of every size do, allow up to about 600 MB. A queue holds two copies of its keys while it rebuilds or unpacks them, so even with no changes of priority, ten million Ints can briefly take 260 to 420 MB. Unpacking them after a long wait takes 380 MB.

**The table of priorities is sized by how many entries have arrived, and not just by how many still wait,** so plan by the most that the queue holds. It has a slot of 9 bytes for each of those, or up to three slots if entries come and go. It starts with at most 64 slots for each waiting entry, which is about 580 bytes, and an entry that's too old for a slot takes 25 to 40 bytes. So if only 200,000 of ten million still wait, the first call adds 94 MB. That call and each later rebuild also briefly list the keys, at 16 bytes each.

That table stays until the queue is cleared or dropped. Clearing frees all of a queue's room, even if it's already empty, and leaves it as fast and as small as a new one.

## Changing this package
NOTES.md has the rules that must always hold.

| File | What it holds |
|-|-|
| blockqueue.stet, terms.stet | The public calls with their claims, and the terms that those use |
| contents.stet | The steps that keep the keys and the values together |
| key_queue.stet | The buffer that gathers new keys into a block, and the block of keys that leave next |
| key_heap.stet, block.stet, packing.stet | The choice between keys in full and packed ones, and each of those |
| heap.stet | The heap of sorted blocks, as a few trees that are linked as they grow |
| network.stet | The SIMD networks that sort a block of 64 keys, or split two into lower and upper halves |
| table.stet, bit_set.stet | The values and the latest priorities, in the order of arrival |
| stragglers.stet, shelf.stet, compact_map.stet | Those of them that have waited a long time |
| room.stet | The rules for when those tables grow, set values aside and free room |
| proofs/, lists.stet | Lemmas, which are never compiled |
| tests/ | Tests that call the queue as a user would, and the plain heap that it's compared with. `stet test` runs these, and those beside each module |
| test/ | Only scripts, since `stet test --scripts` looks for them there. They check what only a built program shows, mostly by building those in tests/programs/ |
| bench/, demo/ | Benchmarks, which each say what they time, and a longer example |

To run a benchmark or the demo, build it first, as in `stet build bench/versus_heap.stet -o tmp/bench && tmp/bench 1000 1000000`.

package.counts tells the compiler which branches are common. After a change to the busy code, make it again with `stet build bench/callers.stet -o tmp/callers --profile --for-package -- tmp/callers`.

If a function has a `proved require` and another module calls it, make it `internal` and not `pub`, or each user's release has to prove the package again. That's why the modules are beside blockqueue.stet, and test/user.sh checks it.

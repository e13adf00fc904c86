# Reviews

## 2027-01-09, of commit 1bb47af
I found one bug, which costs time. I saw no wrong answer, lost entry or panic.

### What I tried
All of it was from a separate project that imports the package, in optimized builds.
- About 180 million random steps against a model of my own, with and without AVX-512. They mixed every call, at shares from 0 to 100, with stale handles, clearing and copies of the queue. Priorities were tied, rising, falling, spread over 1 to 64 bits, or at either end of the Ints. Values were Ints, optionals, Texts, Bools, Lists, arrays and an empty record.
- 200 tied entries that waited while over 2^32 others came and went, and were then changed, taken and followed by a clearing.
- Times for ten patterns of priority, at up to four million entries, and for one entry changed ten million times among a million.
- Clearing ten queues with changed priorities, unpacked keys and long-waiting entries. The peak was 217 MB, against 200 MB for one. Reusing a cleared queue was as fast as making a new one.
- The demo, a queue of queues, and a user's own claim about a queue of Texts.

### Bug: at a share of 0, one list of changes takes minutes
- **Input:** Make `BlockQueue<Int>.new(0)`, and add 200,000 entries, with entry i at priority i. Call `set_priorities` once, with a list that sets each entry i to i - 1, in that order.
- **Right answer:** It should return in well under a second. The share only has to hold after the call (NOTES.md, rule 6), and a list only has to match the single calls in its answers and its order of leaving (rule 8). The same list at a share of 100, and then `compact`, gives the same answers, order and counts in 7 ms.
- **What it did:** The call took 242 s, though its answers were right. `lower_priorities` does the same: 3.6 s for 25,000 entries, and 14 s for 50,000. README.md warns that a very low share makes canceling slow, but says that a call's rebuild takes time in proportion to the queue's size. This one call takes time in proportion to its square.

### For the owner to decide
These look deliberate, but could hurt a user.
1. **Entries that wait a long time take over four times the memory that README.md gives.** Add ten million Ints, which take 179 MB. Then add an urgent entry and take it, thirty million times. The count never passes 10,000,001, but the peak reaches 760 MB. README.md says that ten million Ints take about 170 MB, and of long-waiting entries only that they're slower to reach. Should they take less, or should it give this figure?
2. **The table of priorities can take about 500 bytes for each entry, where README.md says about 9.** Add ten million Ints at random priorities, take all but 200,000, and then call `get_priority` for the first time. The peak rises by 98 MB. Should it take less, or should README.md say so?
3. **Going back to an earlier copy lets an old handle reach a new entry.** Copy a queue, add x, put the copy back, and add y. Canceling by x's handle then cancels y, with no warning. README.md says to drop such handles. A handle from another queue does the same, which you've already accepted.

## 2027-01-09, of commit cbadce9
I found no new bug. The code hasn't changed since the review above, so its bug and its three questions are still open.

### What I tried
I looked where that review didn't, from a separate project that imports the package.
- **Other builds.** Random calls against a model of my own: nine million steps each in an optimized build, a `--min` build and Wasm, 2.7 million in a development build, and 870,000 in JavaScript. Priorities included those around 2^31, 2^32 and 2^53, and times in nanoseconds. A build for ARM compiles, but I couldn't run it.
- **Other values.** The same steps with floats (NaN and -0 among them), bytes, i128s, variants, Boxes, Frozens, Maps, stored functions, 4 KB records and a type that holds a queue of itself.
- **Values with a cleanup.** Each of 1.6 million was cleaned up exactly once. Canceling and clearing did so at once, even for entries that had waited a long time. The peak memory stayed level over ten million steps with Texts.
- **Memory after clearing.** Five million Ints with changed priorities fell from 155 MB to 8 MB. Five million Texts fell from 412 MB to 249 MB, and to 2 MB some seconds later, as a dropped queue or List does.
- **Inputs meant to be slow,** at up to twenty million entries: bursts of outlying priorities, entries that start at the largest priority and are lowered, entries that flip between first and last, one arrival in every 64 to 65,536 left waiting, compacting after every pop, and small work on a queue that once held ten million. None was quadratic, and a share of 1 wasn't either.
- **Other callers.** 200 tasks that share one queue, a queue used to compute a constant, a user's release under `must only panic explicitly`, and a user's `stet prove deps`.

### For the owner to decide
None of these breaks a rule, but each could hurt a user.
1. **At a share of 0, canceling entries one at a time takes time in proportion to the square of their number.** Add 200,000 entries at random priorities, and cancel them all in a random order. That takes 76 s, against 84 ms at a share of 1 and 6 ms at the default. Mending the bug above for lists needn't help here, since the share has to hold after each call. README.md only says that a very low share is slow. Should it be faster, or should README.md say how much worse 0 is than 1?
2. **Every queue takes about 2.7 KB, even when it's empty.** A million queues of three Ints, as with one for each connection, peak at 2,750 MB. A million standard `Heap`s of three priorities, arrivals and values take 125 MB. README.md says that a binary heap is faster for a small queue, but gives no such figure. Should it?
3. **In JavaScript, the queue is slower than the standard `Heap`.** Adding a million entries and taking them all takes 3.3 s against 0.8 s, and five million take 22 s against 11 s. In Wasm the queue is at least twice as fast as the `Heap`. README.md only gives times for x86. Should it tell those who build for JavaScript to use Wasm?

# Reviews

## 2027-01-09, of commit 1bb47af
I found one bug, which costs time. I saw no wrong answer, lost entry or panic.

### What I tried
All of it was from a separate project that imports the package, in optimized builds.
- About 180 million random steps against a model of my own, with and without AVX-512. They mixed every call, at shares from 0 to 100, with stale handles, clearing and copies of the queue. Priorities were tied, rising, falling, spread over 1 to 64 bits, or at either end of the Ints. Values were Ints, optionals, Texts, Bools, Lists, arrays and an empty record.
- 200 tied entries that waited while over 2^32 others came and went, and were then changed, taken and followed by a clearing.
- Times for ten patterns of priority, at up to four million entries, and for one entry changed ten million times among a million.
- Clearing ten queues with changed priorities, unpacked keys and long-waiting entries. The peak was 217 MB, against 200 MB for one. Reusing a cleared queue was as fast as making a new one.
- The demo, a queue of queues, and a user's own claim about a queue of Texts.

### Bug: at a share of 0, one list of changes takes minutes
- **Input:** Make `BlockQueue<Int>.new(0)`, and add 200,000 entries, with entry i at priority i. Call `set_priorities` once, with a list that sets each entry i to i - 1, in that order.
- **Right answer:** It should return in well under a second. The share only has to hold after the call (NOTES.md, rule 6), and a list only has to match the single calls in its answers and its order of leaving (rule 8). The same list at a share of 100, and then `compact`, gives the same answers, order and counts in 7 ms.
- **What it did:** The call took 242 s, though its answers were right. `lower_priorities` does the same: 3.6 s for 25,000 entries, and 14 s for 50,000. README.md warns that a very low share makes canceling slow, but says that a call's rebuild takes time in proportion to the queue's size. This one call takes time in proportion to its square.

### For the owner to decide
These look deliberate, but could hurt a user.
1. **Entries that wait a long time take over four times the memory that README.md gives.** Add ten million Ints, which take 179 MB. Then add an urgent entry and take it, thirty million times. The count never passes 10,000,001, but the peak reaches 760 MB. README.md says that ten million Ints take about 170 MB, and of long-waiting entries only that they're slower to reach. Should they take less, or should it give this figure?
2. **The table of priorities can take about 500 bytes for each entry, where README.md says about 9.** Add ten million Ints at random priorities, take all but 200,000, and then call `get_priority` for the first time. The peak rises by 98 MB. Should it take less, or should README.md say so?
3. **Going back to an earlier copy lets an old handle reach a new entry.** Copy a queue, add x, put the copy back, and add y. Canceling by x's handle then cancels y, with no warning. README.md says to drop such handles. A handle from another queue does the same, which you've already accepted.

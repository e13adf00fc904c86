# Notes

## Open questions about the spec
There are none.

## Rules that must always hold
1. Entries leave in the order that a plain heap gives: the smallest priority first, and equal priorities in the order they arrived. An entry goes by its latest priority, and a change isn't a new arrival.
2. Every entry that I add and don't cancel or clear away comes back exactly once, with its latest priority and its own value. That holds however often I change its priority, even back to an earlier one, and however long it waits, and its handle works until then.
3. A canceled entry is never returned, and nor is one that was waiting when I cleared the queue.
4. Canceling affects only the entry that I name. A handle whose entry has left, was canceled or was cleared away cancels nothing.
5. A batch has as many entries as I asked for, unless the queue runs out. Taking what's below a deadline takes all of those entries, and no others.
6. After any call, canceled entries are within the share that I chose, and the rebuilds that keep them there never change the order. The room that a change leaves behind counts as one canceled entry at most, and as none if the priority stays as it was.
7. A change affects only the entry that I name, and never brings back one that has left, was canceled or was cleared away.
8. Setting and lowering answer with the priority that the entry had just before, or with none if it's gone. A list of changes has the answers, and the order of leaving, of the single calls made in its order.
9. Clearing answers how many entries were waiting, and leaves both counts at 0. The entries that I add afterward leave in just the order that they'd leave a new queue.

## Other rules that a user would notice
- The share is a whole percentage of all that the queue holds, canceled or not, and may be 0. Reaching it doesn't cause a rebuild, and exceeding it does.
- At any share, a list of changes costs no more than about what it would at the default share, plus one rebuild. While it runs, a share below 50 counts as 50, and the queue rebuilds at its end if that leaves too many canceled entries.
- `cancel` hands the value back at once. Only the entry's key, of 8 or 16 bytes, waits for a rebuild. A change leaves the entry's old key behind in the same way.
- A canceled entry that reaches the front is dropped then, so `canceled_count` can fall without a rebuild.
- Taking entries can cause a rebuild too, since it raises the share of the canceled ones.
- The room of keys that have left or been dropped is kept for new ones, and a rebuild frees it. With nothing canceled, `compact` only rebuilds if more than half of the room for keys is unused, so it's cheap to call again.
- The table of values keeps its largest size for recent entries until they wait long enough to be set aside, or the queue is cleared or dropped. The room of those that were set aside is freed as later entries arrive. `compact` doesn't shrink either.
- With no priority asked for or changed, ten million Ints that are added together, and then wait while urgent entries come and go, take 420 MB at most, however many those are, and smaller queues in proportion.
- A queue on which no priority is asked for or changed pays at most about a twentieth for those calls, in time or memory. After the first of them, asking costs about what `get` does, and a change about what canceling and adding again does.
- Clearing frees all of a queue's room, even if it's already empty, and costs about what dropping it does. The queue keeps its share, and is then as fast and as small as a new one, even if priorities were changed before.

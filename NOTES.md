# Notes

## Open questions about the spec
There are none.

## Rules that must always hold
1. Entries leave in the order that a plain heap gives: the smallest priority first, and equal priorities in the order they arrived. An entry goes by its latest priority, and a change isn't a new arrival. Neither a rebuild nor an earlier clearing affects that order.
2. An entry waits until I take it, cancel it or clear it away, however long that is and however often I change its priority, even back to an earlier one. Until then its handle works, and I take it with its latest priority and its own value. After that it's gone for good: it's never returned again, and its handle cancels and changes nothing. Canceling or changing affects only the entry that I name.
3. A batch has as many entries as I asked for, unless the queue runs out. Taking what's below a deadline takes all of those entries, and no others.
4. After any call, canceled entries are within the share that I chose. The room that a change leaves behind counts as one canceled entry at most, and as none if the priority stays as it was.
5. Setting and lowering answer with the priority that the entry had just before, or with none if it's gone. A list of changes has the answers, and the order of leaving, of the single calls made in its order.
6. Clearing answers how many entries were waiting, and leaves both counts at 0.

## Other rules that a user would notice
- `cancel` hands the value back at once. Only the entry's key, of 8 or 16 bytes, waits for a rebuild. A change leaves the entry's old key behind in the same way.
- A canceled entry that reaches the front is dropped then, so `canceled_count` can fall without a rebuild.
- Taking entries can cause a rebuild too, since it raises the share of the canceled ones.
- The room of keys that have left or been dropped is kept for new ones, and a rebuild frees it. With nothing canceled, `compact` only rebuilds if more than half of the room for keys is unused, so it's cheap to call again.
- The table of values keeps its largest size for recent entries until they wait long enough to be set aside, or the queue is cleared or dropped. The room of those that were set aside is freed as later entries arrive. `compact` doesn't shrink either.

# Notes

## Open questions about the spec
- **What is a priority?** The spec doesn't say. Here it's any `Int`, and the smallest leaves first, so a deadline can be its own priority. Floats aren't supported.
- **Is an entry that's due exactly at the deadline "below" it?** Here it isn't, so it stays.
- **What is "the chosen share" a share of?** Here it's a whole percentage of all the entries that the queue holds, canceled or not. Reaching the share doesn't cause a rebuild, and exceeding it does.
- **Should a handle from another queue be refused?** Here it isn't, and it cancels whichever entry has the same arrival number. That includes a handle kept from before a queue was replaced, or put back to an earlier copy. Refusing it needs an id for each queue, which the caller would have to pass to `new`, or grant the package `Random` for. A copy would still share its original's id.
- **Should a share of 0 be allowed?** Here it is, and nearly every cancel then rebuilds, as the spec asks. Canceling 10,000 of 100,000 entries takes about 11 s, against 0.03 s at a share of 1.
- **Should `compact` shrink the table of values too?** Here it doesn't, so a queue that once held ten million Ints keeps about 90 MB until it's dropped.

## Rules that must always hold
1. Entries leave in the order that a plain heap gives: the smallest priority first, and equal priorities in the order they arrived.
2. Every entry that I add and don't cancel comes back exactly once, with its own priority and value.
3. A canceled entry is never returned.
4. Canceling affects only the entry that I name. A handle whose entry has left or was canceled cancels nothing.
5. A batch has as many entries as I asked for, unless the queue runs out. Taking what's below a deadline takes all of those entries, and no others.
6. After any call, canceled entries are within the share that I chose, and the rebuilds that keep them there never change the order.

## Other rules that a user would notice
- `cancel` hands the value back at once. Only the entry's key, of 8 or 16 bytes, waits for a rebuild.
- A canceled entry that reaches the front is dropped then, so `canceled_count` can fall without a rebuild.
- Taking entries can cause a rebuild too, since it raises the share of the canceled ones.
- The room of keys that have left or been dropped is kept for new ones, and a rebuild frees it. With nothing canceled, `compact` only rebuilds if more than half of the room for keys is unused, so it's cheap to call again.
- The table of values keeps its largest size until the queue is dropped.

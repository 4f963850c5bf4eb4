# Notes

## Open questions
- **Should scans that were lost in a hold-up spoil an entry?** They don't. If the socket's buffer fills, the rest are lost like any others. So if `12` is lost that way and `34#` is typed after the hold-up, the checker gets `34`.
- **Is a suspend of the whole machine a hold-up?** Only if the steady clock goes on counting, and on Linux it doesn't. An entry that was unfinished then goes on afterward, and one that was waiting is sent with its old expiry. The wall clock would show the gap, but then setting it forward would spoil entries too.

## Rules that must always hold
1. A stale or repeated datagram changes nothing, so a keypad's state never rolls back.
2. A key counts only after it has stayed closed for the debounce count, and holding it down counts once.
3. A bitmap with more than one key closed adds no digit.
4. An entry never holds more digits than the maximum, and one that runs past it is never cut short and taken for a PIN.
5. What one keypad sends never changes another's state, except that a new keypad evicts the longest-silent one from a full table.
6. Forged ids can't grow the table past its size, or be chosen to clump in one bucket.
7. The checker gets an entry at most once, and a PIN goes nowhere else, not even to the log.
8. A line's expiry is never more than 5 seconds after its entry ended, however long it waited to be sent.
9. No part of a spoiled entry ever reaches the checker.

## Other rules
- The debounce count is of accepted scans. A lost datagram neither counts nor starts the count again. So a bouncing key counts if its open scans are lost or late, and `1123` arrives as `123` if the release between the 1s is lost.
- A scan with several keys closed starts a press's count again. A key that's left alone after that counts once it has been alone for the debounce count, unless it had counted already.
- An entry that times out ends at its deadline, even if the collector notices later. Its expiry is then fixed, and doesn't follow a later jump of the wall clock.
- After a hold-up, every datagram counts as having waited until the socket is found empty, so a few that came just after it may too. Under a flood that keeps it from emptying, the first 200,000 do.
- A press has waited if the scan that completes its debounce count has. It's timed from when that scan is read.
- An entry that's both spoiled and too long is logged as spoiled.
- Pound with no digits before it does nothing.
- A discarded datagram doesn't end a device's silence, so replays can't keep it in the table. An evicted device's unfinished entry is dropped.
- Up to 65,536 entries wait for the checker. A further one is dropped, and logged.
- Entries go to the checker in batches of up to 4,096, one connection at a time. A batch is filled up when its connection opens. If that took over 250 ms, it takes every waiting entry, however many. A stalled connection holds up later entries until it's reset, and takes with it whatever of its batch hadn't arrived, even the newer entries.
- A shutdown drops unfinished entries, and waits until those that had ended are sent or too old.

# Notes

## Open questions
- **Should a scan be timed from when it arrived?** It's timed from when the collector reads it. If the collector is paused, the scans that waited count as new: a door can open late, and digits that were typed far apart can join in one entry.
- **Is a second long enough to connect to the checker?** An attempt is given up after that, and another is made. So a checker that always takes longer to reach, as behind a slow name lookup, gets no entries, and each is logged as too old.

## Rules that must always hold
1. A stale or repeated datagram changes nothing, so a keypad's state never rolls back.
2. A key counts only after it has stayed closed for the debounce count, and holding it down counts once.
3. A bitmap with more than one key closed adds no digit.
4. An entry never holds more digits than the maximum, and one that runs past it is never cut short and taken for a PIN.
5. What one keypad sends never changes another's state, except that a new keypad evicts the longest-silent one from a full table.
6. Forged ids can't grow the table past its size, or be chosen to clump in one bucket.
7. The checker gets an entry at most once, and a PIN goes nowhere else, not even to the log.
8. A line's expiry is never more than 5 seconds after its entry ended, however long it waited to be sent.

## Other rules
- The debounce count is of accepted scans. A lost datagram neither counts nor starts the count again. So a bouncing key counts if its open scans are lost or late, and `1123` arrives as `123` if the release between the 1s is lost.
- A scan with several keys closed starts a press's count again. A key that's left alone after that counts once it has been alone for the debounce count, unless it had counted already.
- An entry that times out ends at its deadline, even if the collector notices later. Its expiry is then fixed, and doesn't follow a later jump of the wall clock.
- Pound with no digits before it does nothing.
- A discarded datagram doesn't end a device's silence, so replays can't keep it in the table. An evicted device's unfinished entry is dropped.
- Up to 65,536 entries wait for the checker. A further one is dropped, and logged.
- Entries go to the checker in batches of up to 4,096, one connection at a time. A stalled connection holds up later entries until it's reset, and takes with it whatever of its batch hadn't arrived, even the newer entries.
- A shutdown drops unfinished entries, and waits until those that had ended are sent or too old.

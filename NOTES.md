# Notes

## Open questions
- **What should happen when a keypad restarts its count?** SPEC.md says that a number that isn't newer changes nothing, so a keypad that reboots to 0 is ignored until it passes its old number, is evicted, or the collector restarts. For now, keypads have to keep their count across a reboot.
- **Should an evicted keypad's number be remembered?** It isn't, since the table would then grow without limit. After an eviction or a restart of the collector, a keypad's next datagram is accepted whatever its number, so old datagrams can be replayed then. A key that's held across it counts again, and the digits typed after it make an entry of their own.
- **Should datagrams be authenticated?** SPEC.md doesn't ask for it. Anyone who can reach the port can type as any keypad, lock one out with a number far ahead, or evict it by sending a table's worth of ids between two of its scans.
- **Should the checker's line say when its entry ended?** It doesn't, so a checker that hangs while its machine still accepts connections reads old lines when it recovers, and opens those doors however late that is. Only the checker could prevent that, by a time on the line or by greeting each connection before it's written to.
- **Should a scan be timed from when it arrived?** It's timed from when the collector reads it. If the collector is paused, the scans that waited count as new: a door can open late, and digits that were typed far apart can join in one entry.
- **Should a gap in the sequence numbers start the debounce count again?** It doesn't, so that a lossy network loses fewer presses. But then a bouncing key counts if its open scans are lost or late. Either way, losing the release between two presses of one key makes them one, so `1123` can arrive as `123`.
- **Is a second long enough to connect to the checker?** An attempt is given up after that, and another is made. So a checker that always takes longer to reach, as behind a slow name lookup, gets no entries, and each is logged as too old.
- **Is an entry that timed out complete?** We take it to be, so it's handed over, marked `timeout`. The checker can refuse those.
- **What happens to an entry with too many digits?** It's dropped whole. Handing over its first digits would let a wrong PIN that starts with the right one open the door.

## Rules that must always hold
1. A stale or repeated datagram changes nothing, so a keypad's state never rolls back.
2. A key counts only after it has stayed closed for the debounce count, and holding it down counts once.
3. A bitmap with more than one key closed adds no digit.
4. An entry never holds more digits than the maximum, and one that runs past it is never cut short and taken for a PIN.
5. What one keypad sends never changes another's state, except that a new keypad evicts the longest-silent one from a full table.
6. Forged ids can't grow the table past its size, or be chosen to clump in one bucket.
7. The checker gets an entry at most once, and a PIN goes nowhere else, not even to the log.

## Other rules
- The debounce count is of accepted scans. A lost datagram neither counts nor starts the count again.
- A scan with several keys closed starts a press's count again. A key that's left alone after that counts once it has been alone for the debounce count, unless it had counted already.
- Pound with no digits before it does nothing.
- A discarded datagram doesn't end a device's silence, so replays can't keep it in the table. An evicted device's unfinished entry is dropped.
- Up to 65,536 entries wait for the checker. A further one is dropped, and logged.
- Entries go to the checker in batches of up to 4,096, one connection at a time. A stalled connection holds up later entries until it's reset, and takes with it whatever of its batch hadn't arrived, even the newer entries.
- A shutdown drops unfinished entries, and waits until those that had ended are sent or too old.

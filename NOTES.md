# Notes

## Open questions
None.

## Rules that must always hold
1. A stale or repeated datagram changes nothing, so a keypad's state never rolls back.
2. A key counts only after it has stayed closed for the debounce count, and holding it down counts once.
3. A bitmap with more than one key closed adds no digit.
4. An entry never holds more digits than the maximum, and one that runs past it is never cut short and taken for a PIN.
5. What one keypad sends never changes another's state, except that a new keypad evicts the longest-silent one from a full table.
6. Forged ids can't grow the table past its size, or be chosen to clump in one bucket.
7. The checker gets an entry at most once, and a PIN goes nowhere else, not even to the log.
8. A line's expiry is never more than 5 seconds after its entry ended, however long it waited to be sent.
9. No part of a spoiled entry ever reaches the checker.
10. With `--keys`, a datagram that wasn't sealed with its keypad's key changes nothing but the log.
11. With `--keys`, no recording of the traffic can make the checker get an entry again, or any part of one, whatever restarts or reloads come between. A bounce after an entry's end isn't a part of that entry.
12. No message shows a key, and DIR holds no digits or keys. So it doesn't say which key was held when an entry ended.
13. Once a reload is logged, only datagrams that are sealed with a key in the new list are accepted.
14. A FILE that's refused changes nothing but the log.
15. A reload never disturbs a keypad whose id and key are the same.
16. With `--keys`, the end of an entry that's dropped or cleared is saved as soon as the disk allows. After that, no recording brings any of it back.
17. A slow or failing disk never holds up scans, and idle keypads cause no new marks.

## Other rules
- The debounce count is of accepted scans. A lost datagram neither counts nor starts the count again. So a bouncing key counts if its open scans are lost or late, and `1123` arrives as `123` if the release between the 1s is lost.
- A scan with several keys closed starts a press's count again. A key that's left alone after that counts once it has been alone for the debounce count, unless it had counted already.
- An entry that times out ends at its deadline, even if the collector notices later. Its expiry is then fixed, and doesn't follow a later jump of the wall clock.
- After a hold-up, every datagram counts as having waited until the socket is found empty, so a few that came just after it may too. Under a flood that keeps it from emptying, the first 200,000 do.
- A press has waited if the scan that completes its debounce count has. It's timed from when that scan is read.
- An entry that's both spoiled and too long is logged as spoiled.
- Pound with no digits before it does nothing.
- A discarded datagram doesn't end a device's silence, so replays can't keep it in the table. An evicted device's unfinished entry is dropped.
- Up to 65,536 entries wait for the checker. A further one is dropped, and logged.
- Entries go to the checker in batches of up to 4,096, one connection at a time. A batch is filled up when its connection opens. If that took over 250 ms, it takes every waiting entry, however many. A stalled connection holds up later entries until it's reset, and takes with it whatever of its batch hadn't arrived, even the newer entries.
- A shutdown drops unfinished entries without logging them, and waits until those that had ended are sent or too old. Scans that are still in the socket aren't read. A failure of the socket stops the collector in the same way.
- In FILE, a line may end in CR LF, and one of only spaces or tabs is blank. Any other extra space makes a bad line.
- A datagram with a good seal, and a key outside the matrix, is malformed.
- A keypad's first boot count isn't a rise, unless DIR has a lower one for it. The datagram that brings a rise spoils the entry first, and then counts as a scan.
- An entry that both a hold-up and a reboot have spoiled is logged with the later one.
- DIR knows a keypad by its id and key together, and keeps a record for each such pair that has ever ended an entry.
- A mark doesn't count `*` or `#` as a held key, so neither hides the first press after a restart.
- Up to 65,536 PINs queue for the next save. A further one is dropped, and logged, and its end is saved all the same.
- A DIR without its file is taken for a new one.
- A reload takes effect between the signal and its line in the log. Keypads that are removed or changed are shut out one at a time, and then the new keys are all let in together.
- SIGHUPs that come during the start, or during a reload, cause one more reload after it. If FILE was still being read, that read is given up, so the two share one line in the log. One that comes during a shutdown does nothing.
- An entry whose timeout had passed when its keypad was shut out has ended, even if the collector hadn't noticed yet. An unfinished one is logged as dropped by the reload, even if it was spoiled or too long.
- Entries that a reload drops are held to the log's limit. So if it shuts out over 100 keypads in mid-entry, only about the first 100 are named.
- A keypad that's shut out is remembered by its last accepted datagram until the collector stops, even if that didn't end an entry. So if it's put back with the same key, what was stale is still stale.

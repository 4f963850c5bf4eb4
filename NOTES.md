# Notes
README.md explains the terms. FILE is what `--keys` names, and DIR is what `--state` names.

## Rules that must always hold
1. A stale or repeated datagram changes nothing, so a keypad's state never rolls back.
2. A button counts only after it has been the only one closed for the debounce count, and holding it down counts once.
3. An entry never holds more digits than the maximum, and one that runs past it is never cut short and taken for a PIN.
4. What one keypad sends never changes another's state, except that a new keypad evicts the longest-silent one from a full table.
5. Forged ids can't grow the table past its size, or be chosen to clump in one bucket.
6. The checker gets an entry at most once, and never any part of a spoiled one. With `--keys`, no replay brings back any part of an entry that the checker got, whatever restarts or reloads come between. That also goes for an entry that was dropped or cleared, once its end is saved, which is as soon as the disk allows. A bounce after an entry's end isn't a part of that entry.
7. A line's expiry is never more than 5 seconds after its entry ended, however long it waited to be sent.
8. A PIN goes only to the checker, and a key goes nowhere. Neither is in the log, in any other message or in DIR, which doesn't even say which button was held when an entry ended.
9. With `--keys`, a datagram changes nothing but the log unless it's sealed with its keypad's key in the list that's in force. Once a reload is logged, that's the new list.
10. A reload never disturbs a keypad whose id and key are the same, and a FILE that's refused changes nothing but the log.
11. A slow or failing disk never holds up scans, and idle keypads cause no new marks.

## Other rules
- The debounce count is of accepted scans. A lost datagram neither counts nor starts the count again.
- A scan with several buttons closed starts a press's count again. A button that's left alone after that counts once it has been alone for the debounce count, unless it had counted already.
- A `#` or `*` with no digits before it does nothing, and causes no new mark.
- An entry that times out ends at its deadline, even if the collector notices later, or shuts its keypad out before it notices. Its expiry and its 5 seconds are then fixed, and don't follow a later jump of the wall clock.
- After a hold-up, every datagram counts as having waited until the socket is found empty, so a few that came just after it may too. Under a flood that keeps it from emptying, the first 200,000 do.
- A press has waited if the scan that completes its debounce count has. It's timed from when that scan is read. Scans that waited still count for sequence numbers, held buttons and silence.
- An entry that's too long, spoiled or shut out is logged with its keypad's id, and one reason. Being shut out comes first, then being spoiled, and then being too long. If both a hold-up and a reboot spoiled it, the later one is given.
- A discarded datagram doesn't end a keypad's silence, so replays can't keep it in the table. An evicted keypad's unfinished entry is dropped.
- Up to 65,536 entries wait for the checker, and up to 65,536 PINs for the next save. A further one is dropped and logged, and its mark is saved all the same.
- While entries wait for the checker, an attempt to connect begins every 250 ms. Each gets 5 seconds, and the first that opens is used.
- Entries go to the checker in batches of up to 4,096, one connection at a time. A batch is filled up when its connection opens. If that took over 250 ms, it takes every waiting entry, however many. A stalled connection holds up later entries until it's reset, and takes with it whatever of its batch hadn't arrived, even the newer entries.
- A stop drops unfinished entries without logging them, and waits until those that had ended are sent or too old. Scans that are still in the socket aren't read. A failure of the socket stops the collector in the same way.
- In FILE, a line may end in CR LF, and one of only spaces or tabs is blank. Any other extra space makes a bad line.
- A datagram with a good seal, and a button outside the matrix, is malformed.
- A keypad's first boot count isn't logged as a reboot, unless DIR has a lower one for it. The datagram that brings a higher count spoils the entry first, and then counts as a scan, so a button that's held across a reboot counts once.
- DIR knows a keypad by its id and key together, and keeps a mark for each such pair that has ever ended an entry. A DIR without its file is taken for a new one.
- A reload takes effect between the signal and its line in the log. Keypads that are removed or changed are shut out one at a time, and then the new keys are all let in together.
- SIGHUPs that come during the start, or during a reload, cause one more reload after it. If FILE was still being read, that read is given up, so the two share one line in the log. One that comes during a stop does nothing.
- A keypad that's shut out is remembered by its last accepted datagram until the collector stops, even if that didn't end an entry. So if it's put back with the same key, what was stale is still stale.

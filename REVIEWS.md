# Reviews

## 2027-01-07, at cb5f39c
Two bugs. Neither shows in ordinary use: the first needs a failed save, and the second close to the largest table. All of this was seen on the built server. Keypads type as in TICKET.md's cases.

### Bug 1: a failed save of a spoiled or shut-out entry isn't tried again, so a replay can open the door
Input, with `--keys`, an empty DIR and the default options:
1. Keypad 17 types `12`. Stop the server for 1.2 s (SIGSTOP, then SIGCONT), which spoils the entry.
2. Make saves fail for 0.1 s, while keypad 17 types `34#`: rename DIR away, and then back.
3. Wait 6 s, and stop the server with SIGTERM. It exits with 0.
4. Start it again, and replay all of keypad 17's datagrams.

Right answer: the mark is saved about 250 ms after step 2, so the replay is stale, and the checker gets nothing. NOTES.md says that the end of a spoiled entry is saved "so that a replay after a restart doesn't revive it", and that "a save that fails is tried again every 250 ms, until its entries are 5 seconds old". Rule 9 says that no part of a spoiled entry reaches the checker.

What it did: it logged `couldn't save the state` once. DIR was still empty after step 3, and the checker got `17 1234 E pound` in step 4. Without step 2's fault, the checker gets nothing. With the fault and no hold-up, the save is tried again, and the replay is stale.

An entry that a reload drops goes the same way. Type `12`, remove keypad 17 by a reload during the fault, and list it again for step 4: the replay gives `17 12 E timeout`. DIR also stays empty for an entry that a reboot spoiled.

### Bug 2: a very large reload drops the PINs of a keypad that hasn't changed
Input, with `--max-devices 1000000 --debounce 1 --entry-timeout 10m`, and ids 0 to 999,999 listed:
1. Each keypad but 0 sends one scan with `1` closed, so that it has an unfinished entry.
2. Reload with only keypad 0 listed, under the same key. For 3 s from the signal, keypad 0 types `12#` over and over, with a scan every 3 ms.
3. Wait 2 s, and send SIGTERM. Start again with the first list, and replay step 1. Every 500th keypad then goes on to press `#`.

Right answer: the checker gets all of keypad 0's entries, since "a reload never disturbs a keypad whose id and key are the same" (TICKET.md, and rule 15). It gets nothing in step 3, since NOTES.md says that the end of an entry that a reload drops is saved.

What it did: 153 of keypad 0's 156 entries arrived. For the other three it logged `dropped an entry because too many are waiting to be saved device=0`. In step 3, 92 of the 2,000 keypads gave their dropped digit, as in `64501 1 E pound`, and the log hadn't said that their marks were lost. Giving the others new keys, in place of removing them, lost 2 of 186. With 65,536, 150,000 or 300,000 keypads, nothing was lost on this machine.

### For the owner to decide
README.md or NOTES.md gives each of these as a limit or a question. Each was tried, and could hurt someone.
- **After a restart, a recording can open a door with a PIN that the checker never got.** `1234#` was dropped while saves failed for 5.5 s. The disk then worked for 3 s before a clean stop, and a replay still gave `17 1234 E pound`. With no fault at all, `1234*`, a restart, and a replay without the star gave `17 1234 E timeout`.
- **What a keypad sends while it's off the list can be replayed** once the same key is put back. That gave `17 9876 E pound`.
- **Datagrams that someone holds back count when they arrive,** and their line gets a fresh expiry. Deleting DIR lets old PINs be replayed too.
- **A restart, or letting a keypad in, partway through a PIN gives the end of it alone.** `1234#` arrived as `34`, which a checker may count as a wrong try.
- **A reload only names the first 100 entries that it drops** (the open question in NOTES.md). With 200 keypads shut out in mid-entry, 100 were named, and no line said that any had been skipped. TICKET.md asks for each to be logged with its device.

These were settled in earlier tickets, and behave as README.md says: a lost release (`1123` arrives as `123`), scans lost in a hold-up (`34` for `1234`), a held key's mark hiding the first press after a restart (`234`), a bounce that's replayed after a timeout, and replays and lockouts without `--keys`. A suspend of the machine wasn't tried.

### What else was tried, with nothing found
- FILE: CR LF, no last newline, cut short, a byte-order mark, a comment that isn't UTF-8, ids 0, 2³² − 1, 2³² + 23, `0023` and `+23`, a gigabyte of zeros, 100 million blank lines, a folder, and a named pipe. Links to it or to its folder that are pointed elsewhere before a reload, and FILE inside DIR.
- DIR: reached through a link, deleted and made again, shared with a second collector, and its file cut short or empty.
- Signals: 2,000 SIGHUPs in a row, 300 while the read hangs, one during the start, SIGTERM during a reload, under `nohup`, and on one processor.
- Datagrams that are empty, 65,507 bytes long, plain, wrongly sealed or outside the matrix, and reloads under a flood of wrong seals. Timeouts from 1 µs to 100 million hours.
- 40 random runs against a plain model, with replays, reboots, wrapping numbers, kills and 533 reloads in a table of four. All 847 entries and every reload's counts matched.
- 200 keypads typing through 20 reloads, and repeated reloads of a million keypads, which took up to about 2 s and 600 MB.

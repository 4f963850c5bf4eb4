# Reviews

## 2027-01-07, a second review, at 19a8267
One more bug, which takes a busy site. This review looked at steady traffic from many keypads, at the checker's side, and at faults in system calls. All of it was seen on the built server, on 4 processors with Linux's default socket buffer of 212,992 bytes. The code hasn't changed since the review below, so its two bugs stand.

### Bug 3: on a busy site, a reload that changes nothing gives the checker wrong PINs
Input, with `--keys`, an empty DIR and the default options:
1. List ids 0 to 65,535. Keypads 0 to 9,999 each send 10 scans a second, evenly spaced, so 100,000 arrive in a second.
2. Each of them types `1234#` once, with three scans for each press and each release. Keypad `n` begins after `n % 30` idle scans, and sends idle scans afterward.
3. After 2.5 s, send SIGHUP, with FILE untouched.

Right answer: `1234` from all 10,000, as in every run without step 3. TICKET.md says that a keypad whose id and key are the same "notices nothing, and its entry goes on, even with 10,000 keypads listed". That's a must-hold, and rule 15.

What it did: 23 to 80 PINs were lost or wrong in each of five runs. Most arrived with a digit missing, as `123`, `124`, `134` or `234`. The log had only `added=0 removed=0 changed=0`. The socket's count of drops in /proc/net/udp rose by 52 to 182 in the 0.3 s after the signal, and at no other time.

| Listed | Sending | Lost or wrong, with one reload | With none |
|-|-|-|-|
| 10,000 | 10,000, at 10 scans a second | 1 to 7 of 10,000, in 3 runs of 10 | 0, in 10 runs |
| 65,536 | 10,000, at 10 | 23 to 80 of 10,000, in 5 runs of 5 | 0, in 2 runs |
| 1,000,000, with `--max-devices` to match | 1,000, at 50, typing over and over | 346 of 19,000, in 1 run | 0, in 1 run |

Where a pound was lost, two entries arrived as one, `12341234`. Unlike bug 2, this needs no keypad to be shut out. With 10,000 listed, only a run's first reload lost scans, and with a million, each one did. Presses of four scans came through the last row's load, but not twice its rate. Nothing was lost with 1,000 of 65,536 keypads at 50 scans a second, or with 200 of a million.

### For the owner to decide
- **A pause that's too short to be a hold-up changes PINs, and nothing is logged.** 200 keypads typed `1234#` over and over at 50 scans a second, and the server was stopped for 0.1 s. Of 1,800 PINs, 232 were lost or wrong. After 0.4 s, some arrived as `1`, `12334` or `121234`. 20 keypads were enough at 0.4 s. README.md says that lost scans can hide a press, but its limit on a full socket only speaks of hold-ups and of the end of a PIN.
- **A stranger with no key can change a PIN by flooding.** Under three senders of wrong seals, five entries of `1234#`, with 40 scans to a press, arrived as `12334`, `123` and `14`. README.md only says that a flood can crowd datagrams out. A checker may count these as wrong tries.
- **The checker has one second to finish with a connection, which README.md doesn't say.** One that took 0.3 s over each line, and answered it, got a broken pipe and handled 5 of a batch of 8, though all were in time. README.md does tell it to read to the end first. One that read everything after 1.2 s lost nothing, but each batch was logged as `the checker may have missed entries`.

### What else was tried, with nothing found
- The checker: it greets first, shuts down its side first, never closes, or replies without end. It's down, or never answers, for 90 s of entries and 393 reloads, and then comes back. Memory, threads and open files didn't grow.
- The disk: a sync or a rename that stalls for 2 s while a keypad types and the keys are reloaded, also with DIR behind a link. A sync or a rename that fails. A kill at a save's write, its rename and its last sync, and then a replay. A DIR with a million marks, under 1,000 typists.
- The network: a sender's port of 0, a bad checksum, IPv6 with 65,527 bytes, host names, a second collector on the same port, and failures of `socket`, `connect`, `sendto` and `recvfrom`. Floods of stale datagrams and of forged entries, and SIGTERM during each.
- A log that's on a full disk, unread or closed. `--debounce 255` with `--max-digits 1` and `--max-devices 1`, across a wrap.

A jump of the real wall clock, a slow name server and a suspend of the machine weren't tried.

## 2027-01-07, at cb5f39c
Two bugs. Neither shows in ordinary use: the first needs a failed save, and the second close to the largest table. All of this was seen on the built server. Keypads type as in TICKET.md's cases.

### Bug 1: a failed save of a spoiled or shut-out entry isn't tried again, so a replay can open the door
Input, with `--keys`, an empty DIR and the default options:
1. Keypad 17 types `12`. Stop the server for 1.2 s (SIGSTOP, then SIGCONT), which spoils the entry.
2. Make saves fail for 0.1 s, while keypad 17 types `34#`: rename DIR away, and then back.
3. Wait 6 s, and stop the server with SIGTERM. It exits with 0.
4. Start it again, and replay all of keypad 17's datagrams.

Right answer: the mark is saved about 250 ms after step 2, so the replay is stale, and the checker gets nothing. NOTES.md says that the end of a spoiled entry is saved "so that a replay after a restart doesn't revive it", and that "a save that fails is tried again every 250 ms, until its entries are 5 seconds old". Rule 9 says that no part of a spoiled entry reaches the checker.

What it did: it logged `couldn't save the state` once. DIR was still empty after step 3, and the checker got `17 1234 E pound` in step 4. Without step 2's fault, the checker gets nothing. With the fault and no hold-up, the save is tried again, and the replay is stale.

An entry that a reload drops goes the same way. Type `12`, remove keypad 17 by a reload during the fault, and list it again for step 4: the replay gives `17 12 E timeout`. DIR also stays empty for an entry that a reboot spoiled.

### Bug 2: a very large reload drops the PINs of a keypad that hasn't changed
Input, with `--max-devices 1000000 --debounce 1 --entry-timeout 10m`, and ids 0 to 999,999 listed:
1. Each keypad but 0 sends one scan with `1` closed, so that it has an unfinished entry.
2. Reload with only keypad 0 listed, under the same key. For 3 s from the signal, keypad 0 types `12#` over and over, with a scan every 3 ms.
3. Wait 2 s, and send SIGTERM. Start again with the first list, and replay step 1. Every 500th keypad then goes on to press `#`.

Right answer: the checker gets all of keypad 0's entries, since "a reload never disturbs a keypad whose id and key are the same" (TICKET.md, and rule 15). It gets nothing in step 3, since NOTES.md says that the end of an entry that a reload drops is saved.

What it did: 153 of keypad 0's 156 entries arrived. For the other three it logged `dropped an entry because too many are waiting to be saved device=0`. In step 3, 92 of the 2,000 keypads gave their dropped digit, as in `64501 1 E pound`, and the log hadn't said that their marks were lost. Giving the others new keys, in place of removing them, lost 2 of 186. With 65,536, 150,000 or 300,000 keypads, nothing was lost on this machine.

### For the owner to decide
README.md or NOTES.md gives each of these as a limit or a question. Each was tried, and could hurt someone.
- **After a restart, a recording can open a door with a PIN that the checker never got.** `1234#` was dropped while saves failed for 5.5 s. The disk then worked for 3 s before a clean stop, and a replay still gave `17 1234 E pound`. With no fault at all, `1234*`, a restart, and a replay without the star gave `17 1234 E timeout`.
- **What a keypad sends while it's off the list can be replayed** once the same key is put back. That gave `17 9876 E pound`.
- **Datagrams that someone holds back count when they arrive,** and their line gets a fresh expiry. Deleting DIR lets old PINs be replayed too.
- **A restart, or letting a keypad in, partway through a PIN gives the end of it alone.** `1234#` arrived as `34`, which a checker may count as a wrong try.
- **A reload only names the first 100 entries that it drops** (the open question in NOTES.md). With 200 keypads shut out in mid-entry, 100 were named, and no line said that any had been skipped. TICKET.md asks for each to be logged with its device.

These were settled in earlier tickets, and behave as README.md says: a lost release (`1123` arrives as `123`), scans lost in a hold-up (`34` for `1234`), a held key's mark hiding the first press after a restart (`234`), a bounce that's replayed after a timeout, and replays and lockouts without `--keys`. A suspend of the machine wasn't tried.

### What else was tried, with nothing found
- FILE: CR LF, no last newline, cut short, a byte-order mark, a comment that isn't UTF-8, ids 0, 2³² − 1, 2³² + 23, `0023` and `+23`, a gigabyte of zeros, 100 million blank lines, a folder, and a named pipe. Links to it or to its folder that are pointed elsewhere before a reload, and FILE inside DIR.
- DIR: reached through a link, deleted and made again, shared with a second collector, and its file cut short or empty.
- Signals: 2,000 SIGHUPs in a row, 300 while the read hangs, one during the start, SIGTERM during a reload, under `nohup`, and on one processor.
- Datagrams that are empty, 65,507 bytes long, plain, wrongly sealed or outside the matrix, and reloads under a flood of wrong seals. Timeouts from 1 µs to 100 million hours.
- 40 random runs against a plain model, with replays, reboots, wrapping numbers, kills and 533 reloads in a table of four. All 847 entries and every reload's counts matched.
- 200 keypads typing through 20 reloads, and repeated reloads of a million keypads, which took up to about 2 s and 600 MB.

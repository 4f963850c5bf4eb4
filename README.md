# Door Keypad Collector

A UDP server that gathers raw matrix scans from many door keypads, debounces their keys, and hands each completed PIN entry to a checker. With `--keys`, it only hears your own keypads. Without it, datagrams aren't authenticated or encrypted, so run it on a network that only the keypads can reach. NOTES.md has the rules, and any open questions.

## Run it
Build it with `stet build`, and start it:

    tmp/main --listen 127.0.0.1:7000 --checker 127.0.0.1:7001

This plays both a keypad and the checker, and prints `17 1234 pound` if the line hasn't expired:

```sh
python3 - <<'END'
import socket, struct, time
checker = socket.create_server(("127.0.0.1", 7001))
keypad = socket.socket(type=socket.SOCK_DGRAM)
scans = [b for key in "1234#" for b in [1 << "123456789*0#".index(key)] * 3 + [0] * 3]
for sequence, bitmap in enumerate(scans):
    keypad.sendto(struct.pack(">4sIIH", b"KPD1", 17, sequence, bitmap), ("127.0.0.1", 7000))
with checker.accept()[0] as connection, connection.makefile() as received:
    lines = received.readlines()
for line in lines:
    if line.endswith("\n"):
        device, digits, expiry, ending = line.split()
        if time.time() * 1000 <= int(expiry):
            print(device, digits, ending)
END
```

A second run against the same server is a replay, and is discarded.

| Option | Default | Meaning |
|-|-|-|
| `--debounce` | 3 | Scans in a row that make a press, or a release (1 to 255) |
| `--max-digits` | 8 | The most digits in an entry (1 to 255) |
| `--entry-timeout` | 5s | How long after its last press an entry ends |
| `--max-devices` | 65536 | The table's size (1 to 1,000,000). The largest takes about 200 MB when it's full, and creeps toward 300 MB under a long flood of forged ids |
| `--keys` | | The file of keypads' keys, which SIGHUP reloads. It needs `--state` |
| `--state` | | The folder for what has to outlast a restart. It needs `--keys` |

Evictions, reboots, failed saves, discarded datagrams and dropped entries are logged to standard error, without any digits. After a burst of 100, each kind of line is held to 10 a second, and its next line says how many were `skipped`. SIGTERM stops the server. SIGHUP reloads the keys, or without `--keys` is only logged. The line that answers a SIGHUP isn't held to that limit.

## Keypads
Without `--keys`, a keypad sends one 14-byte datagram for each scan, and gets no reply. Numbers are big-endian.

| Bytes | Field |
|-|-|
| 0-3 | `KPD1` |
| 4-7 | The device's id |
| 8-11 | The sequence number, which wraps. It's newer if it's 1 to 2³¹ − 1 ahead of the last that was accepted |
| 12-13 | The closed keys. Bits 0 to 11 are `1 2 3 4 5 6 7 8 9 * 0 #`, and the rest have to be 0 |

`#` ends an entry, and `*` clears it. An entry that times out is handed over, marked `timeout`. One that runs past the maximum is dropped whole when it ends.

## Keys
    tmp/main --listen 127.0.0.1:7000 --checker 127.0.0.1:7001 --keys keys.txt --state state

Each line of the file has a keypad's id in decimal, a space, and its 32-byte key as 64 hex digits, in either case. Blank lines, and lines that begin with `#`, are skipped. Give each keypad a random key of its own:

    echo "17 $(python3 -c 'import secrets; print(secrets.token_hex(32))')" >> keys.txt

The file is read at the start, and again on SIGHUP. A bad line, or a repeated id or key, stops the start with exit code 2 and the line's number. A file that's unreadable, lists no keypad, or lists more than `--max-devices` gives code 2 as well. So no keypad is ever evicted.

Only this 34-byte datagram is then accepted, and only from a listed keypad. Numbers are big-endian, and HMAC means HMAC-SHA-256 with that keypad's key.

| Bytes | Field |
|-|-|
| 0-3 | `KPD2` |
| 4-7 | The device's id |
| 8-11 | The boot count |
| 12-15 | The sequence number |
| 16-17 | The closed keys, as above, XORed with the first 2 bytes of the HMAC of bytes 0-15 |
| 18-33 | The first 16 bytes of the HMAC of bytes 0-17, as sent |

Anything else is discarded, and logged as malformed, as from an unlisted id, or as having a wrong seal.

### Adding a keypad, or shutting one out
Write a new file, rename it over the old one, and send SIGHUP. A file that's edited in place can be read half written, and whatever it lacks is then shut out. Changing the file does nothing without the signal.

With the server's process id in `$pid`, this adds keypad 31:

    cp -p keys.txt keys.new
    echo "31 $(python3 -c 'import secrets; print(secrets.token_hex(32))')" >> keys.new
    mv keys.new keys.txt && kill -HUP "$pid"

And this shuts out keypad 23:

    cp -p keys.txt keys.new
    grep -v '^23 ' keys.txt > keys.new
    mv keys.new keys.txt && kill -HUP "$pid"

**Then look for the reload's line in the log.** From that line on, only the new list's keys are accepted. It counts the ids that are new, those that have gone, and those whose key differs. If the file would have stopped the start, the old list stays, and the line says why. That goes for an empty list too, so shut out the last keypad by changing its key.

    info: reloaded the keys added=1 removed=0 changed=0
    warn: refused the file of keys, and kept the old list reason=line 2 repeats an id

- A keypad whose id and key are the same notices nothing, and its entry goes on.
- One that's removed, or whose key is changed, loses its unfinished entry, which is logged with its device. An entry that had already ended is still delivered.
- A reload usually takes up to 0.1 s. With a million keypads it takes a second or two, or about 5 s if they're all shut out in mid-entry, and up to about 350 MB more. Scans come first, so a flood slows it down, though it still finishes.

### Reboots
**A keypad must raise its boot count at every start, and before it has sent 2³¹ datagrams under one count.** Under one count, it numbers its datagrams one after another. A keypad that breaks this can be ignored, or have its datagrams replayed or read.
- Boot counts don't wrap. A higher one is newer, whatever the sequence number, and a lower one is stale. With an equal one, the sequence number decides.
- A rise is logged, and spoils that keypad's unfinished entry, as a hold-up does. Otherwise it's like a gap in the numbers, so a key that's held across it counts once.

### Restarts
When an entry ends, the collector saves its keypad's *mark* in the state folder, which it creates if it's missing. A mark is the boot count and number of the last datagram that had been accepted, and whether a digit's key was still held. The entry only goes to the checker once that's on the disk. So its datagrams stay stale after a restart, even after a kill or a power cut.
- An entry that gives no PIN has its mark saved too, whether it was cleared, spoiled, too long, or dropped by a reload or a stop. A `*` or `#` with no digits before it causes no new mark, and nor does an idle keypad.
- A save that fails is logged, and tried again every 250 ms for as long as it takes. An entry whose mark can't be saved within its 5 seconds is dropped, and logged, and its mark is still saved when the disk allows. A slow disk doesn't hold up scans, or put off an expiry.
- SIGTERM waits at most 5 seconds for every mark to be saved. If that fails, it logs `couldn't save the state before stopping`, and still exits with 0.
- State that's damaged, or in use by another collector, stops the start with exit code 1. What a kill or a power cut leaves isn't damage.
- The folder holds no digits or keys. Its one file takes about 30 bytes for each key that has been used, and is rewritten for each batch of entries.
- A replaced keypad gets a new key, and starts afresh under its old id. Taking a line out of the file, or changing its key, and later putting it back forgets nothing, whether by a restart or a reload.

## Hold-ups
If the collector is held up, as when its process is stopped, it can't know when the waiting scans came. So an entry is *spoiled* if it was unfinished when the hold-up began, or if any of its digits or its pound is among the scans that waited.
- A spoiled entry is dropped whole when it ends, by pound or timeout, along with any digits added later. That's logged with its device.
- `*` clears it, and the next entry is an ordinary one.
- The scans that waited still count for sequence numbers, held keys and silence.

**The limit is 750 ms** between two of the collector's checks, which it makes at least every 100 ms. So a longer hold-up always counts, even while it's idle. One of under half a second never does, and nor does a time without traffic.

## The checker
The collector connects over TCP, writes a line for each waiting entry, and shuts down its side. **The checker should read to the end and close, and only then act,** on whole lines alone. Any reply is ignored, and a connection may carry no lines.

    17 1234 1799314497250 pound
    23 0042 1799314498003 timeout

A line has the device, the digits, an expiry and what ended the entry. The expiry is the moment when the entry is 5 seconds old, in whole milliseconds since 1970 UTC, by the collector's wall clock. Waiting for the checker doesn't put it off.

**The checker has to refuse a line after its expiry, and the two machines' clocks have to agree.** Otherwise a door can open after the person has gone, since a line that has reached the checker's machine can't be taken back, however late the checker reads it.

**The checker has one second to read a connection and close it,** from when it opens, however many lines it carries. Later entries wait meanwhile. Past that, the collector logs `the checker may have missed entries`, whether or not it did, and closes the connection as soon as the checker's machine has every line. A checker that's still replying then gets a broken pipe, and can lose the lines that it hasn't handled. They aren't sent again.

A checker that takes up to 3 seconds to connect to, or that's down and comes back, gets each entry that's still in time when the connection opens. While entries wait, the collector begins an attempt every 250 ms, gives each 5 seconds, and uses the first that opens.

A line is sent at most once. An entry that can't be sent within 5 seconds is dropped, even if the wall clock jumps. If a connection stalls, it's reset when its oldest entry is 5 seconds old, or up to a second later.

## Limits
With `--keys`:
- **Datagrams after a keypad's mark may be accepted again after a restart, until a newer one arrives.** So a recording can then give the checker an entry that it never got, such as one that was typed while the collector was down, or all or part of one whose mark was never saved. That can happen if the collector is killed or loses power while the entry is unfinished or waits for the disk, or if the disk never recovers before a stop. And a key that bounced while it was held past its timeout can count again, if the replay leaves out the scans between the bounces.
- If a keypad's last entry timed out with a key held, a press that's under way at its very first scans after a restart doesn't count. The same goes for one whose entry a stop dropped with a key held, and for one that was shut out with a key held and is put back.
- What a keypad sent while it was off the list can be replayed if it's put back with the same key, until a newer datagram arrives. So give a keypad that was stolen a new key.
- If a keypad is let in partway through a PIN, the end of that PIN arrives alone.
- Deleting the state, or restoring an old copy, lets old datagrams be replayed. If it's lost or damaged, give every keypad a new key before you start afresh.
- Someone who can hold back a keypad's datagrams can deliver them late. The lines to the checker aren't sealed.

Without it:
- A keypad has to keep its count across a reboot. One that restarts at 0 is ignored until it passes its old number, is evicted, or the collector restarts.
- An evicted keypad's number is forgotten. After an eviction or a restart of the collector, its next datagram is accepted whatever its number, so old datagrams can be replayed then. A key that's held across it counts again, and the digits typed after it make an entry of their own.
- Datagrams aren't authenticated. Anyone who can reach the port can type as any keypad, lock one out with a number far ahead, or evict it by sending a table's worth of ids between two of its scans.

Either way:
- **Scans that the socket can't hold are lost, and spoil nothing. So a short pause or a flood can change a PIN, with nothing logged:** `1234` can arrive as `124`, `12334` or just its end, and two entries can arrive as one. The pause can be far too short to be a hold-up, such as 0.1 s with 200 busy keypads, and the flood needs no key. Listen on a fixed port, since port 0 gets a smaller buffer.
- A suspend of the whole machine isn't a hold-up if the steady clock misses it, as it does on Linux. An unfinished entry goes on afterward, and one that was waiting is sent with its old expiry.

## What's proved
The *table* holds each keypad's state. An entry that ends goes from there to the *outbox*, where it waits for the checker. With `--keys`, it first waits in the *saver* until its mark is on the disk. The outbox and the saver refuse an entry that they're *offered* when they're full. No proof says that an entry reaches the checker, or that a mark reaches the disk.

Of the table:
- For a device in the table, a scan is stale exactly when its boot count is lower, or is equal and its number isn't newer, and a stale scan changes nothing.
- Any other scan is a press exactly when a key has been the only one closed for the debounce count, and hasn't already counted since it was last open for that long. So a bounce never counts, and a held key counts once. That goes by the scans that were accepted: if some are lost or late, a bounce can count, and a real press can be missed.
- A bitmap with several keys closed leaves the entry as it was.
- An entry never holds more than the maximum. The PIN that it gives is every digit pressed since it began, in order, and it gives none if there were too many.
- An entry is spoiled exactly when it had begun as the table was told of a hold-up or its keypad's boot count rose, or a scan that waited pressed one of its digits or its pound. It stays so until it ends or is cleared, and never gives a PIN. Otherwise a scan that waited counts like any other.
- A scan never takes away an entry's digits, as `*` and `#` do, without the table reporting that the entry has ended.
- The table never grows past its size, or holds an id twice. Only a new device evicts, only from a full table, and no device has been silent for longer than the one that goes. The newcomer inherits no keys or digits. Apart from that, a scan touches only its own device.
- Only a press puts off an entry's timeout. When the table is asked for entries that have timed out, it gives none early, and leaves none that's due. The device loses its digits, and keeps its number, its held keys and its length of silence.
- Each id is in the bucket that its SipHash picks, under a key of 16 bytes that the run drew at random. There's a bucket for each device that the table can hold. That SipHash then spreads out chosen ids is only tested.
- A keypad that's resumed from a mark has that boot count and number, and no digits. If the mark says that a key was held, no key counts while it has been closed in every scan since. That a mark is taken correctly, and that each keypad is resumed from its latest, is only tested.
- Removing a device from the table drops its unfinished entry, and gives its mark but no PIN. No other device is touched.
- The table's limits are those of the options.

Of the server around it:
- With `--keys`, a datagram is read as a scan exactly when it's sealed as above with the key that's listed for its id. Any other never reaches the table, the saver or the outbox. Without `--keys`, it's read exactly when it has the plain format.
- The table gets a datagram's scan once. It first gives up every overdue entry, by a time that was read after the datagram came, so a late press begins a new entry.
- Over a second between two of the server's checks is a hold-up, and under 600 ms isn't. The table is told of it before it gives up another entry or gets another scan. From then on, scans count as having waited until the socket is found empty, or more have been read than 2 MiB can hold.
- Each PIN that the table gives is offered once, with its device and what ended it, and no other PIN is. Without `--keys` it's offered to the outbox. With `--keys` it's offered to the saver, along with its keypad's mark, under that keypad's current key.
- With `--keys`, the saver is offered the mark of each entry that the table reports as ended, even if it gave no PIN. When the server stops reading datagrams, it's also offered the mark of each that's unfinished, and no PIN.
- The saver never refuses a mark, and only other PINs can crowd out a PIN.
- A file that a reload refuses changes nothing. The `reloaded` line is only logged once the server has answered that the reload is done. That the file's list reaches the server unchanged, and that the answer is for that list, is only tested.
- Datagrams are checked against the keys of the latest reload to finish, or else the ones that the server began with. While a reload is under way, no key is added, and only those that the new list lacks are dropped.
- A reload never shuts out a keypad whose id and key are the same, or removes it from the table. That the keypad notices nothing else is only tested.
- Before a reload shuts a keypad out, the table gives up every overdue entry. If the keypad loses an unfinished entry, the saver is offered its mark, and no PIN.
- The saver only offers the outbox entries that it had set aside before a save began, and only once that save has succeeded. Each save has the marks that came since the one before it began. That it keeps the earlier marks too, and that they last, is only tested.
- A batch that's taken from the outbox, with any entries that join it while its connection opens, is written at most once, as a line for each entry, with none added or repeated. An entry that's over 5 seconds old once the connection has opened is left out, and no other is, unless the delivery is interrupted. That doesn't say when the line arrives, or that it does.
- An entry's age counts from its timeout's deadline, or from when the collector read its pound. Its line's expiry is 5 seconds after that, by the wall clock as it was read when the table gave up the entry.
- After a write, the connection is reset unless the system says that the checker's machine has all of it. That this happens on time is only tested.
- If the loop that reads datagrams reports that its socket failed, the server ends with a failure.

The compiler also checks that:
- A completed PIN can't be printed. Its digits are only read to make the checker's line, and nothing else is written to the network.
- Once a secret key has been read, it can't be printed, and is only used to check a datagram or to name its mark.
- Once it's listening, the thread that reads scans never uses a file, or parses a list of keys. It takes no new memory to begin a reload, and neither takes nor frees any to choose what becomes of each keypad.
- The delivery never goes by the wall clock.
- Every warning but a SIGHUP's goes through the log's limiter.

## What's only tested
- That the parts are joined up properly, from a datagram to the checker's line, and that the server wakes for a timeout on time. The table is compared with a plain model, and a simulation has several keypads type while datagrams bounce, repeat, arrive out of order and get lost.
- That the server checks for a hold-up every 100 ms, from before its socket opens, and looks for the end of the waiting scans at once. Pauses and typing are drawn at random, and compared with a plain model.
- That a checker that's slow to reach, or that comes back, gets its entries. The proofs would allow waiting until they're too old.
- That no replay gives an entry again, or revives one that was dropped. Entries, their ends and faults of the disk are drawn at random, and any part of the recording is replayed after a power cut. A simulation kills the server, cuts the power and fails the disk while two keypads type, and then replays it all. Other tests change the keys, hold a key through a timeout, stall the disk, and damage or share the folder.
- That a failed save is tried again until it works, and that a stop waits 5 seconds for the disk and logs it if that fails.
- That SIGHUP leads to a reload, that it finishes, and its counts. That every keypad that's shut out does leave the table. That a reload isn't a hold-up, while 200 keypads type or the disk stalls. A simulation also has keypads come and go while the server and the disk fail, and then replays it all.
- Reading the file of keys, that a keyed table never evicts, and that the state doesn't depend on the digits. That HMAC can't be forged is assumed.
- That the saver and the outbox pass on each entry unchanged, once and in order, and refuse one when they're full.
- That the log shows no digits or secret keys. The compiler's check doesn't cover a raw bitmap, an unfinished entry, the text of the file of keys, or the reason why a write failed. So tests expect exact lines for an entry that's delivered, timed out, cleared, too long, spoiled, replayed, evicted, too old, cut off, shut out, not saved, or refused by the saver or the outbox.
- That a checker has one second.
- Shutdown, the options' defaults and the log's limits.
- The built server, with the longest PIN, with a checker that hangs or stalls, when it's paused, when it's killed and replayed with a million keys, when it reloads that many while a keypad types, and with a flood of forged ids through the largest table.
- That a reload loses no scans while thousands of keypads type, and that dropping a million entries at once loses no mark. These need a quiet machine and a few minutes, so run them by hand, with `PROGRAM=tmp/main slow/reloads.py`.

That the clock never goes backwards is checked at run time. The server isn't proved free of panics.

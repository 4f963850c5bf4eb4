# Door Keypad Collector

This server, the *collector*, turns what people type on a building's door keypads into PINs. It hands each PIN to the *checker*, a program of yours that decides whether to open the door.

Many times a second, each keypad sends a *scan*, a UDP datagram that says which of its twelve buttons are closed. Contacts bounce, so a button only counts as pressed once it has been the only one closed for several scans in a row. The digits that someone types make up an *entry*. It ends at `#` or at a timeout, and its digits are then the PIN. `*` clears an entry, and one with too many digits is dropped whole when it ends.

**Real doors need `--keys`.** Each keypad then has a secret *key*, with which it *seals* its scans so that nobody else can read or forge them. Without keys, anyone who can reach the collector can type as any keypad.

## Try it
Run this from the project's top. It makes a key for keypad 17, starts the collector, and then plays both the keypad and the checker.

```sh
stet build && cd tmp
echo "17 $(python3 -c 'import secrets; print(secrets.token_hex(32))')" > keys.txt
./main --listen 127.0.0.1:7000 --checker 127.0.0.1:7001 --keys keys.txt --state state &
pid=$!
sleep 1

python3 - <<'END'
import hmac, socket, struct
key = bytes.fromhex(open("keys.txt").read().split()[1])
checker = socket.create_server(("127.0.0.1", 7001))
keypad = socket.socket(type=socket.SOCK_DGRAM)

# Each button is closed for three scans, and then open for three.
scans = [bits for button in "1234#" for bits in [1 << "123456789*0#".index(button)] * 3 + [0] * 3]
for sequence, bits in enumerate(scans):
    head = struct.pack(">4sIII", b"KPD2", 17, 1, sequence)
    pad = int.from_bytes(hmac.digest(key, head, "sha256")[:2], "big")
    body = head + struct.pack(">H", bits ^ pad)
    keypad.sendto(body + hmac.digest(key, body, "sha256")[:16], ("127.0.0.1", 7000))

with checker.accept()[0] as connection, connection.makefile() as lines:
    print(lines.read(), end="")
END
```

It prints the checker's line, such as `17 1234 1799314497250 pound`. The long number is the time after which the door mustn't open. `kill "$pid"` stops the collector.

## Options
| Option | Default | Meaning |
|-|-|-|
| `--listen` | | The address to which keypads send their scans |
| `--checker` | | The checker's TCP address |
| `--keys` | | The file of keys. It needs `--state` |
| `--state` | | The folder for what has to outlast a restart. It needs `--keys` |
| `--debounce` | 3 | How many scans in a row make a press, or a release (1 to 255) |
| `--max-digits` | 8 | The most digits in an entry (1 to 255) |
| `--entry-timeout` | 5s | How long after its last press an entry ends |
| `--max-devices` | 65536 | How many keypads the collector remembers (1 to 1,000,000). A million take about 200 MB, which creeps toward 300 MB under a long flood of forged ids |

When the collector already remembers `--max-devices` keypads, a new one *evicts* the one that has been silent for longest, which is forgotten. That never happens with `--keys`.

The collector logs evictions, reboots, failed saves, discarded datagrams and dropped entries to standard error, without any digits. After a burst of 100, each kind of line is held to 10 a second, and its next line says how many were `skipped`.

SIGTERM stops the collector. It exits with 2 for a bad option or file of keys, and with 1 for any other failure.

## What the checker has to do
The collector connects over TCP, writes a line for each waiting entry, and shuts down its side. Any reply is ignored, and a connection may carry no lines.

    17 1234 1799314497250 pound
    23 0042 1799314498003 timeout

A line has the keypad's id, the digits, an *expiry* and what ended the entry. The expiry is 5 seconds after the entry ended, in whole milliseconds since 1970 UTC, by the collector's clock. The checker has three duties:
1. **Read to the end and close, and only then act,** on whole lines alone.
2. **Close within one second** of the connection's opening, however many lines it carries. Later entries wait meanwhile. Past that, the collector logs `the checker may have missed entries`, and closes as soon as the checker's machine has every line. A checker that's still replying then gets a broken pipe, and can lose the lines that it hasn't handled.
3. **Refuse a line after its expiry,** by a clock that agrees with the collector's. A line can't be taken back, so a door could otherwise open after the person has gone.

A line is sent at most once, and an entry that can't be sent within 5 seconds is dropped. A checker that takes up to 3 seconds to connect to, or that's down and comes back, gets each entry that's still in time when the connection opens. If a connection stalls, it's reset when its oldest entry is 5 seconds old, or up to a second later.

## The file of keys
Each line has a keypad's id in decimal, a space, and its 32-byte key as 64 hex digits, in either case. Give each keypad a random key of its own. Blank lines, and lines that begin with `#`, are skipped.

The collector won't start if the file is unreadable, has a bad line, repeats an id or a key, lists no keypad, or lists more than `--max-devices`. It names a faulty line by its number.

SIGHUP causes a *reload*, in which the collector reads the file again. Without `--keys`, the signal is only logged. Write a new file and rename it over the old one, since a file that's edited in place can be read half written, and whatever it lacks is then shut out. To go on with the example, this adds keypad 31 and shuts out keypad 17:

```sh
cp -p keys.txt keys.new
grep -v '^17 ' keys.txt > keys.new
echo "31 $(python3 -c 'import secrets; print(secrets.token_hex(32))')" >> keys.new
mv keys.new keys.txt && kill -HUP "$pid"
```

**Then look for the reload's line in the log,** which is never skipped. From that line on, only the new list's keys are accepted. It counts the ids that are new, that have gone, and whose key differs. If the file would have stopped the start, the old list stays, and the line says why. That goes for an empty list too, so shut out the last keypad by changing its key.

    info: reloaded the keys added=1 removed=1 changed=0
    warn: refused the file of keys, and kept the old list reason=line 2 repeats an id

A keypad whose id and key are the same notices nothing. One that's removed, or whose key is changed, loses its unfinished entry, though an entry that had ended is still delivered.

## What a keypad sends
A keypad sends one datagram for each scan, and gets no reply. Numbers are big-endian. Any datagram that doesn't fit is discarded, and logged as malformed, as from an unlisted id, or as having a wrong seal.

With `--keys`, a datagram has 34 bytes. HMAC means HMAC-SHA-256 with that keypad's key.

| Bytes | Field |
|-|-|
| 0-3 | `KPD2` |
| 4-7 | The keypad's id |
| 8-11 | The *boot count*, which tells the keypad's starts apart |
| 12-15 | The sequence number |
| 16-17 | The closed buttons, XORed with the first 2 bytes of the HMAC of bytes 0-15 |
| 18-33 | The first 16 bytes of the HMAC of bytes 0-17, as sent |

Without `--keys`, it has 14 bytes.

| Bytes | Field |
|-|-|
| 0-3 | `KPD1` |
| 4-7 | The keypad's id |
| 8-11 | The sequence number |
| 12-13 | The closed buttons |

Bits 0 to 11 of the closed buttons are `1 2 3 4 5 6 7 8 9 * 0 #`, and the rest have to be 0.

A scan is *stale*, and is discarded, unless it's newer than the last that was accepted from its keypad. A higher boot count is newer, and a lower one is stale, since boot counts don't wrap. With equal counts, a scan is newer if its sequence number, which does wrap, is 1 to 2³¹ − 1 ahead.

**A keypad must raise its boot count at every start, and before it has sent 2³¹ datagrams under one count.** Under one count, it numbers its datagrams one after another. A keypad that breaks this can be ignored, or have its datagrams read or used again.

## Entries that can't be trusted
A *hold-up* is a time when the collector couldn't run, as when its process was stopped. It can't know how old the scans are that waited meanwhile. The collector checks the time at least every 100 ms, and over 750 ms between two checks is a hold-up. A pause of under half a second never is, and nor is a time without traffic.

An entry is *spoiled* if it was unfinished when a hold-up began or its keypad's boot count rose, or if any of its digits or its `#` waited through a hold-up. A spoiled entry is dropped whole when it ends, along with any digits added later. `*` clears it, and the next entry is an ordinary one.

## Restarts
A *replay* is when someone records a keypad's datagrams and sends them again. They're stale for as long as the collector remembers that keypad. With `--keys`, the datagrams of an entry that has ended stay stale after a restart, a kill or a power cut.

For that, when an entry ends, the collector saves its keypad's *mark*: the boot count and number of its last accepted scan, and whether a digit's button was still held. The PIN only goes to the checker once the mark is on the disk. An entry that's cleared or dropped has its mark saved too.
- The collector creates the state folder if it's missing. The folder holds no digits or keys. Its one file takes about 30 bytes for each key that has been used, and is rewritten for each batch of entries.
- A failed save is tried again every 250 ms for as long as it takes. An entry that can't be saved within its 5 seconds is dropped. A slow disk doesn't hold up scans, or put off an expiry.
- SIGTERM waits at most 5 seconds for the marks to be saved. If that fails, the collector logs `couldn't save the state before stopping`, and still exits with 0.
- State that's damaged, or in use by another collector, stops the start. What a kill or a power cut leaves isn't damage.
- A keypad with a new key starts afresh under its old id. A key that's taken off the list and later put back keeps its mark.

## Limits
With `--keys`:
- **Datagrams after a keypad's mark may be accepted again after a restart, until a newer one arrives.** So a replay can then give the checker an entry that it never got, such as one that was typed while the collector was down, or all or part of one whose mark was never saved. That happens if the collector is killed or loses power while the entry is unfinished or waits for the disk, or if the disk never recovers before a stop. A button that bounced while it was held past its timeout can also count again, if the replay leaves out the scans between the bounces.
- If a button was held when an entry timed out or a stop dropped it, a press that's under way at that keypad's very first scans after a restart doesn't count. The same goes for a keypad that was shut out with a button held, and is put back.
- What a keypad sent while it was off the list can be replayed if it's put back with the same key, until a newer datagram arrives. So give a keypad that was stolen a new key.
- If a keypad is let in partway through a PIN, the end of that PIN arrives alone.
- Deleting the state, or restoring an old copy, lets old datagrams be replayed. If it's lost or damaged, give every keypad a new key before you start afresh.
- Someone who can hold back a keypad's datagrams can deliver them late. The lines to the checker aren't sealed.
- A reload usually takes up to 0.1 s. With a million keypads it takes a second or two, or about 5 s if they're all shut out in mid-entry, and up to about 350 MB more memory. A flood slows it down, though it still finishes. If it drops over 100 entries, the log only names about the first 100.

Without `--keys`:
- Datagrams are neither authenticated nor encrypted, so use a network that only the keypads can reach. Anyone on it can type as any keypad, lock one out with a number far ahead, or evict it by sending `--max-devices` ids between two of its scans.
- A keypad has to keep its sequence number across a reboot. One that restarts at 0 is ignored until it passes its old number, is evicted, or the collector restarts.
- After an eviction or a restart of the collector, a keypad's next datagram is accepted whatever its number, so old ones can be replayed then. A button that's held across it counts again, and the digits typed after it make an entry of their own.

Either way:
- **Scans that the socket can't hold are lost, and spoil nothing. So a short pause or a flood can change a PIN, with nothing logged.** `1234` can arrive as `124`, `12334` or just its end, and two entries can arrive as one. A pause of 0.1 s is enough with 200 busy keypads, and the flood needs no key. Listen on a fixed port, since port 0 gets a smaller buffer.
- Scans that the network loses or delays can do the same. A bounce can then count, and `1123` arrives as `123` if the release between the 1s is lost.
- A suspend of the whole machine isn't a hold-up if the system's steady clock misses it, as it does on Linux. An unfinished entry goes on afterward, and one that was waiting is sent with its old expiry.

## What's proved
`stet prove` shows that these hold for every input. Each is about one part of the collector, and says where its proof stops. That the parts add up to a working whole is only tested.

- **Only your own keypads are heard.** With `--keys`, a datagram is taken for a scan exactly when it's sealed with the key that's listed for its id. No other changes a keypad's state or gives a PIN. That HMAC can't be forged is assumed, and reading the file of keys is only tested.
- **A stale scan changes nothing,** for as long as the collector remembers its keypad.
- **One press counts once.** Among the scans that were accepted, a bounce never counts, a held button counts once, and a scan with several buttons closed adds no digit. A new press that lasts for `--debounce` scans always counts.
- **A PIN is all that was typed.** It's every digit that counted since its entry began, in order. An entry that's longer than `--max-digits`, or spoiled, gives no PIN.
- **A hold-up or a reboot spoils the entries that it interrupts,** and nothing else spoils one. Over a second between two checks of the time is a hold-up, and under 600 ms isn't. The exact 750 ms, and that the checks come every 100 ms, are only tested.
- **An abandoned entry ends at its timeout.** It never times out early, only a press puts off its timeout, and a press that's read after the timeout begins a new entry. That the collector wakes for a timeout on time is only tested.
- **One keypad can't disturb another,** except that a new one evicts the longest-silent when there's no room. The collector never remembers more than `--max-devices`, and it places ids by a hash with a random secret. That this spreads out forged ids, and that there's no eviction with `--keys`, are only tested.
- **A PIN is handed over once, and never tried twice.** Each one joins a queue once, under its own keypad's id, unless that's full. What's taken from the queue for the checker is written at most once, with nothing added. That the queues pass on each entry unchanged, once and in order, is only tested.
- **An old PIN isn't sent.** An entry that's over 5 seconds old once the connection has opened is left out, and no other is unless the delivery is interrupted. A line's expiry is 5 seconds after its entry ended. The connection is reset unless the checker's machine has all that was written. That the reset comes on time is only tested.
- **A PIN waits for the disk.** With `--keys`, it only goes on once a save that began after it ended has succeeded. Every entry that ends, or that a reload or a stop drops, has its mark queued for the next save, and no mark is refused. That marks are right, that they last, and that each keypad starts from its latest, are only tested.
- **A reload shuts out only the keypads that it should.** One whose id and key are the same is never shut out, and a file that's refused changes nothing. Once a reload has finished, only its list's keys are accepted. That the signal leads to a reload, that the list is the file's, and that the log's line is for that list, are only tested.
- **A failed socket isn't taken for a clean stop.** If the loop that reads scans reports one, the collector ends with a failure.

The compiler also checks that a finished PIN is only read to make the checker's line, that nothing else is written to the network, and that a key can't be printed once it has been read. It checks that the thread that reads scans uses no file once it's listening, and that every warning but a SIGHUP's is held to the log's limit.

## What's only tested
`stet test --scripts` runs the collector on a simulated network and disk, and the built program with up to a million keypads. Besides what's named above, these rest on those tests alone:
- **A PIN that's typed does reach the checker,** even one that's slow or comes back, and that checker has its one second. No proof says that anything arrives.
- **A replay doesn't open a door after a restart or a reload.** The tests kill the collector, cut the power and fail the disk while keypads type, and then replay any part of what they sent.
- **The log shows no digits or keys.** The compiler's check doesn't cover a raw scan, an unfinished entry, the text of the file of keys or the reason why a write failed. So tests expect the log's exact lines.
- A failed save is tried again, a stop waits 5 seconds for the disk, and the state doesn't depend on the digits.
- A reload finishes, gives the right counts, and doesn't disturb keypads that type meanwhile.
- The options have their defaults, the log keeps to its limit, and SIGTERM stops the collector.

`PROGRAM=tmp/main slow/reloads.py` checks that a reload loses no scans while thousands of keypads type, and that dropping a million entries loses no mark. It needs a quiet machine and a few minutes, so run it by hand.

That the clock never goes backwards is checked as the collector runs. The collector isn't proved free of crashes. NOTES.md has the rules that must always hold, and the finer points of its behavior.

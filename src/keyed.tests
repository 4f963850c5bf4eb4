// These tests run the real main with --keys and --state, on a simulated network, disk and clock.
import codec
import sim
import tasks
import server/scenarios {
  DiskFault, checkpoint, close, kill, listen_at, main_host, power_loss, read_file_bytes,
  reload_config, remove_file, send_sigterm, set_disk_fault, start, wait, write_bytes, write_file,
}
import ./keypads { Datagrams, Keypad, key_from, line_for, with_e_for_expiry }
import ./main
import ./scenes { addresses, all_entries, both_keys, next_entries, next_lines, send }
import ./keyed/helpers {
  hold_up, keyed, keypad_23, keypad_31, marks_file, not_saved, only_17, only_23, reload, reloaded,
  restart, restart_with, shut_out, type_on, with_keys,
}

with scenarios

test "an entry isn't given again after a kill or a power cut" {
  with_keys(scenario: () => {
    var keypad = Keypad {}
    recording = keypad.typing("1234#")
    send(recording)
    expect next_entries() == "17 1234 E pound\n"
    restart()
    send(recording)
    expect all_entries() == ""

    later = keypad.typing("42")
    send(later)
    expect all_entries(6s) == "17 42 E timeout\n"
    restart()
    send(later)
    expect all_entries(7s) == ""
  })
}

test "a key that was held through a timeout isn't given again after a restart" {
  with_keys(scenario: () => {
    var keypad = Keypad {}
    send(keypad.typing("4") + keypad.holding("5"))
    expect all_entries(6s) == "17 45 E timeout\n"
    still_held = keypad.holding("5", 20) + keypad.holding("")
    send(still_held)

    for _ in 0..2 {
      restart()
      send(still_held)
      expect all_entries(7s) == ""
    }

    send(keypad.typing("56#"))
    expect all_entries() == "17 56 E pound\n"
  })
}

test "a replay after a restart doesn't revive an entry that was spoiled or too long" {
  with_keys(scenario: () => {
    type_on(Keypad {}, "12")
    var keypad = Keypad { boot: 2 }
    spoiled = keypad.typing("34#")
    too_long = keypad.typing("123456789#")
    for (recording, replayed) in [(spoiled, spoiled), (too_long, copy too_long[12..])] {
      send(recording)
      expect all_entries() == ""
      restart()
      send(replayed)
      expect all_entries(6s) == ""
    }
  })
}

test "a new key starts afresh, and one that's put back has forgotten nothing" {
  with_keys(scenario: () => {
    var keypad = Keypad { boot: 5 }
    recording = keypad.typing("1234#")
    send(recording)
    expect all_entries() == "17 1234 E pound\n"

    restart_with(line_for(17, 64) + line_for(23, 32))
    type_on(Keypad { first_key_byte: 64, boot: 0 }, "5678#")
    expect all_entries() == "17 5678 E pound\n"
    restart_with(line_for(23, 32))
    type_on(keypad_23(), "1#")
    expect all_entries() == "23 1 E pound\n"

    restart_with(both_keys)
    send(recording)
    expect all_entries(6s) == ""
    send(keypad.typing("9#"))
    expect all_entries() == "17 9 E pound\n"
  })
}

test "a disk that stalls doesn't hold up scans, or put off an expiry" {
  with_keys(scenario: () => {
    since = checkpoint()
    var other = keypad_23()
    send(other.typing("56"))
    set_disk_fault(each(DiskFault.stalled("var/state"), DiskFault.slow(2s)))
    ended_at = checkpoint().at
    type_on(Keypad {}, "1234#")
    expect next_lines(1s) == ""
    send(other.typing("7"))
    expect next_lines(900ms) == ""
    set_disk_fault(:ok)

    line = next_lines()
    expect with_e_for_expiry(line) == "17 1234 E pound\n"
    expect line.words().get(2)?.to_int() is some(expiry) and (expiry - ended_at - 5_000).abs() < 200
    send(other.typing("8#"))
    expect all_entries() == "23 5678 E pound\n" and since.log_lines().is_empty()
  })
}

test "entries that can't be saved are dropped and logged on time, and later ones get through" {
  (fault, reason) = each(
    (DiskFault.full, `"var/state/marks": the disk is full`),
    (DiskFault.error, `"var/state/marks": the system reported an error`),
    (DiskFault.stalled("var/state"), ""),
  )
  with_keys(scenario: () => {
    since = checkpoint()
    set_disk_fault(fault)
    var keypad = Keypad {}
    send(keypad.typing("1234#"))
    wait(1s)
    type_on(keypad_23(), "5678#")
    expect all_entries(5_500ms) == ""
    failure = "warn: couldn't save the state reason={reason}"
    expect since.log_lines().filter(line => line != failure) == [not_saved(17), not_saved(23)]

    set_disk_fault(:ok)
    send(keypad.typing("9#"))
    expect all_entries(6s) == "17 9 E pound\n"
  })
}

const stopped_unsaved: Text = "warn: couldn't save the state before stopping"

test "SIGTERM waits for an entry to be saved, but not for a disk that never answers" {
  is_stalled = each(false, true)
  with_keys(scenario: () => {
    since = checkpoint()
    set_disk_fault(if is_stalled { :stalled("var/state") } else { :slow(1s) })
    type_on(Keypad {}, "1234#")
    (_, lines) = tasks.all(send_sigterm, () => next_entries(5s))
    expect since.exit_codes() == [0] and checkpoint().at - since.at < 5_500
    expect lines == if is_stalled { "" } else { "17 1234 E pound\n" }
    expect since.log_lines() == if is_stalled { [not_saved(17), stopped_unsaved] } else { [] }
  })
}

test "idle keypads and empty entries cause no writes, and the state doesn't grow with entries" {
  with_keys(scenario: () => {
    var keypad = Keypad { sequence: 1_000_000 }
    send(keypad.typing("1#"))
    expect all_entries() == "17 1 E pound\n"
    size = read_file_bytes(marks_file)?.size
    for _ in 0..50 { send(keypad.typing("1#")) }
    expect all_entries() == "17 1 E pound\n".repeat(50)
      and read_file_bytes(marks_file)?.size == size

    changes = main_host().edit_disk(disk => disk.changes_tried)
    for boot in 2..5 {
      keypad = Keypad { boot: u32(boot) }
      send(keypad.holding("", 100) + keypad.typing("*#"))
      wait(10s)
    }

    expect main_host().edit_disk(disk => disk.changes_tried) == changes
  })
}

test "the state holds no key, and doesn't depend on the digits" {
  with_keys(scenario: () => {
    var files = List<List<u8>>()
    for (typed, held) in [("905", "5"), ("387", "2")] {
      var keypad = Keypad {}
      send(keypad.typing(typed) + keypad.holding(held))
      expect all_entries(6s) == "17 {typed}{held} E timeout\n"
      kill()
      files.push(read_file_bytes(marks_file) else panic("an entry was saved"))
      remove_file(marks_file)
      start([])
    }

    expect files[0] == files[1] and not files[0].contains(key_from(0)[..4])
  })
}

// Returns every PIN's digits that the checker gets, even on a line that's cut off.
fn digits_received(silence: Duration = 500ms) -> Text {
  var digits = ""
  loop {
    reply = write_bytes("checker", [], silence)
    for line in reply.bytes().utf8_lossy().lines() { digits.add(line.words().get(1) else "") }
    if reply.is_closed() { close("checker") } else if reply.bytes().is_empty() { return digits }
  }
}

test "whatever fails while two keypads type, no replay gives any part of an entry again" {
  with_keys(scenario: () => {
    var first = Keypad {}, second = keypad_23()
    recordings = [first.typing("12#"), second.typing("34#"), first.typing("56#")]
    var received = ""
    simulate(() => {
      _ = tasks.map(recordings[..2], recording => send(recording))
      received += digits_received()
      send(recordings[2])
      received += digits_received()
    })

    received += digits_received(6s)
    power_loss()
    close("checker")  // It may be stuck on a connection that stalled.
    listen_at("checker", 7001)
    start([])
    for recording in recordings { send(recording) }
    received += digits_received(6s)
    expect received.bytes.all(digit => received.bytes.count(other => other == digit) == 1)

    send(first.typing("*78#"))
    expect all_entries() == "17 78 E pound\n"
  })
}

fn refused(reason: Str) -> Text {
  "warn: refused the file of keys, and kept the old list reason={reason}"
}

fn expect_discarded(datagrams: Datagrams, as_what: Str) {
  since = checkpoint()
  send(datagrams)
  expect since.log_lines().map(line => line.contains(as_what)) == datagrams.map(_ => true)
}

test "a keypad that's added is heard after the signal, and not before" {
  with_keys(scenario: () => {
    var keypad = Keypad {}, added = keypad_31()
    send(keypad.typing("12"))
    write_file("keys", both_keys + line_for(31, 64))
    wait(2s)
    expect_discarded(added.typing("9#"), "from an unlisted id")

    expect reload(both_keys + line_for(31, 64)) == [reloaded("added=1 removed=0 changed=0")]
    send(added.typing("56#") + keypad.typing("34#"))
    expect all_entries(6s) == "31 56 E pound\n17 1234 E pound\n"
  })
}

test "a keypad that's removed loses its entry, and is no longer heard" {
  with_keys(scenario: () => {
    var keypad = keypad_23()
    send(keypad.typing("56"))
    expect reload(only_17) == [shut_out(23), reloaded("added=0 removed=1 changed=0")]
    expect_discarded(keypad.typing("78#"), "from an unlisted id")
    expect all_entries(7s) == ""
  })
}

test "a keypad whose key is changed loses its entry, and starts afresh" {
  with_keys(scenario: () => {
    var keypad = Keypad { boot: 5 }
    send(keypad.typing("12"))
    expect reload(line_for(17, 64) + only_23)
      == [shut_out(17), reloaded("added=0 removed=0 changed=1")]
    expect_discarded(keypad.typing("34#"), "with a wrong seal")
    type_on(Keypad { first_key_byte: 64, boot: 0 }, "5678#")
    expect all_entries(6s) == "17 5678 E pound\n"
  })
}

test "a file that's refused changes nothing but the log" {
  with_keys(["--max-devices", "2"], () => {
    var keypad = Keypad {}
    send(keypad.typing("12"))
    expect reload("{line_for(31, 64)}17 {codec.hex(key_from(0))[1..]}\n")
      == [refused("line 2 isn't an id, a space and 64 hex digits")]
    expect reload("") == [refused("it lists no keypad")]
    expect reload(none) == [refused("the file can't be read: no such file or folder")]
    expect reload(both_keys + line_for(31, 64))
      == [refused("it lists more keypads than --max-devices")]

    type_on(keypad_31(), "9#")
    send(keypad.typing("34#"))
    type_on(keypad_23(), "7#")
    expect all_entries(6s) == "17 1234 E pound\n23 7 E pound\n"
    expect reload(only_23) == [reloaded("added=0 removed=1 changed=0")]
  })
}

test "a keypad that's the same keeps its entry and its held key, among 10,000" {
  lines = [only_17] + List.filled_by(9_999, at => "{100 + at} {(0xabc000 + at).hex(64)}\n")
  with_keys(scenario: () => {
    restart_with(lines.join(""))
    var keypad = Keypad {}
    send(keypad.typing("12") + keypad.holding("3"))
    expect reload("# doors\n{lines.reversed().join("").upper_ascii()}")
      == [reloaded("added=0 removed=0 changed=0")]
    send(keypad.holding("3") + keypad.holding("") + keypad.typing("4#"))
    expect all_entries(6s) == "17 1234 E pound\n"
  })
}

test "an entry that waits for the checker is delivered after its keypad is removed" {
  scenarios.run(main.main, settings: addresses + keyed, files: [("keys", both_keys)], () => {
    type_on(keypad_23(), "56#")
    wait(500ms)
    expect reload(only_17) == [reloaded("added=0 removed=1 changed=0")]
    wait(1s)
    listen_at("checker", 7001)
    expect all_entries(6s) == "23 56 E pound\n"
  })
}

test "a keypad that's put back has forgotten nothing, whether or not its entry had ended" {
  (keys, lines) = each(("1234#", "17 1234 E pound\n"), ("12", ""), ("12*", ""))
  meanwhile = each(only_23, line_for(17, 64))
  with_keys(scenario: () => {
    var keypad = Keypad { boot: 5 }
    recording = keypad.typing(keys)
    send(recording)
    _ = reload(meanwhile)
    type_on(Keypad { first_key_byte: 64, boot: 9 }, "*")
    _ = reload(both_keys)
    expect_discarded(recording, "stale or repeated")
    expect all_entries(6s) == lines

    send(keypad.typing("9#"))
    expect all_entries() == "17 9 E pound\n"
  })
}

test "a keypad that's added resumes from the mark that an earlier run saved" {
  with_keys(scenario: () => {
    var keypad = Keypad {}
    recording = keypad.typing("1234#")
    send(recording)
    expect all_entries() == "17 1234 E pound\n"

    restart_with(only_23)
    expect reload(both_keys) == [reloaded("added=1 removed=0 changed=0")]
    send(recording + keypad.typing("9#"))
    expect all_entries(6s) == "17 9 E pound\n"
  })
}

test "a key that's held while its keypad is removed and put back counts once" {
  with_keys(scenario: () => {
    var keypad = Keypad {}
    send(keypad.holding("5"))
    expect all_entries(6s) == "17 5 E timeout\n"
    _ = reload(only_23)
    _ = reload(both_keys)
    send(keypad.holding("5", 20) + keypad.holding("") + keypad.typing("6#"))
    expect all_entries(6s) == "17 6 E pound\n"
  })
}

test "an entry that waits for the disk is delivered, and saved under the key that typed it" {
  meanwhile = each(only_23, line_for(17, 64))
  with_keys(scenario: () => {
    var keypad = Keypad {}
    recording = keypad.typing("12#34#")
    set_disk_fault(:stalled("var/state"))
    send(recording)
    _ = reload(meanwhile)
    _ = reload(both_keys)
    expect_discarded(recording, "stale or repeated")
    _ = reload(meanwhile)
    set_disk_fault(:ok)
    expect all_entries() == "17 12 E pound\n17 34 E pound\n"

    restart_with(both_keys)
    send(recording)
    expect all_entries(6s) == ""
  })
}

test "a replay after a restart doesn't revive an entry that a reload dropped" {
  with_keys(scenario: () => {
    var keypad = keypad_23()
    recording = keypad.typing("56")
    send(recording)
    _ = reload(only_17)
    wait(100ms)
    restart_with(both_keys)
    send(recording)
    expect all_entries(7s) == ""
  })
}

test "a file that's slow to read holds up neither scans nor a shutdown" {
  with_keys(scenario: () => {
    since = checkpoint()
    var keypad = Keypad {}
    send(keypad.typing("12"))
    write_file("keys", only_23)
    set_disk_fault(:stalled("keys"))
    reload_config([])
    wait(2s)
    send(keypad.typing("34#"))
    expect all_entries() == "17 1234 E pound\n"
    send_sigterm()
    expect since.exit_codes() == [0] and since.log_lines().is_empty()
  })
}

test "a signal that comes during a reload isn't lost" {
  with_keys(scenario: () => {
    since = checkpoint()
    for file in [only_17, "", only_23] { reload_config([("keys", file.bytes)]) }
    wait(1s)
    type_on(Keypad {}, "1#")
    type_on(keypad_23(), "2#")
    expect all_entries() == "23 2 E pound\n"
    expect since.log_lines().filter(line => line.contains("keys")).last()
      == reloaded("added=1 removed=1 changed=0")
  })
}

test "200 keypads that type through reloads lose no digit, and no line of a reload is skipped" {
  keypads = List.filled_by(200, at => Keypad { id: u32(100 + at), first_key_byte: u8(at) })
  listed = List.filled_by(200, at => line_for(u32(100 + at), u8(at))).join("")
  files = [listed + line_for(5, 210), listed + line_for(5, 211) + line_for(6, 212), "bad", listed]
  with_keys(scenario: () => {
    restart_with(listed)
    since = checkpoint()
    (_, lines, _) = tasks.all(
      () => for turn in 0..200 { expect reload(files[turn % files.size]).size == 1 },
      () => all_entries(4s),
      () => tasks.map(keypads, keypad => {
        var typist = copy keypad
        _ = tasks.sleep(1ms * keypad.id)
        for datagram in typist.typing("{keypad.id}#") {
          send([datagram])
          _ = tasks.sleep(100ms)
        }
      }),
    )

    expect lines.lines().sorted().join(",")
      == keypads.map(keypad => "{keypad.id} {keypad.id} E pound").join(",")
    expect since.log_lines().size == 200
  })
}

test "whatever fails while keypads come and go, no replay gives any part of an entry again" {
  with_keys(scenario: () => {
    var first = Keypad {}, second = keypad_23()
    recordings = [first.typing("12#"), second.typing("34#5")]
    var received = ""
    simulate(() => {
      for file in [only_17, both_keys, only_23] {
        _ = tasks.map(recordings, recording => send(recording))
        reload_config([("keys", file.bytes)])
        received += digits_received()
      }
    })

    received += digits_received(6s)
    power_loss()
    close("checker")  // It may be stuck on a connection that stalled.
    listen_at("checker", 7001)
    write_file("keys", only_17)
    start([])
    _ = reload(both_keys)
    for recording in recordings { send(recording) }
    received += digits_received(6s)
    expect received.bytes.all(digit => received.bytes.count(other => other == digit) == 1)

    send(second.typing("*78#"))
    expect all_entries() == "23 78 E pound\n"
  })
}

// Saves fail from the start of `during` until this long after it, and then work for a second.
fn while_saves_fail(time: Duration, during: fn()) {
  set_disk_fault(:error)
  during()
  wait(time)
  set_disk_fault(:ok)
  wait(1s)
}

test "a spoiled entry that ends while saves fail doesn't come back after a kill" {
  with_keys(scenario: () => {
    var keypad = Keypad {}
    (start_of_pin, rest) = (keypad.typing("12"), keypad.typing("34#"))
    send(start_of_pin)
    hold_up()
    while_saves_fail(100ms, () => send(rest))
    restart()
    send(start_of_pin + rest)
    expect all_entries(6s) == ""
  })
}

test "no part of a long entry that ends while saves fail comes back after a kill" {
  with_keys(scenario: () => {
    var keypad = Keypad {}
    (start_of_pin, rest) = (keypad.typing("12345"), keypad.typing("6789#"))
    while_saves_fail(100ms, () => send(start_of_pin + rest))
    restart()
    send(rest)
    expect all_entries(6s) == ""
  })
}

test "an entry that a reload drops while saves fail doesn't come back after a kill" {
  with_keys(scenario: () => {
    var keypad = Keypad {}
    recording = keypad.typing("12")
    send(recording)
    write_file("keys", only_23)
    while_saves_fail(100ms, () => reload_config([]))
    restart_with(both_keys)
    send(recording)
    expect all_entries(6s) == ""
  })
}

test "a PIN that was too old by the time that saves worked doesn't come back after a kill" {
  with_keys(scenario: () => {
    since = checkpoint()
    var keypad = Keypad {}
    recording = keypad.typing("1234#")
    while_saves_fail(5_500ms, () => send(recording))
    expect since.log_lines().has(not_saved(17))
    restart()
    send(recording)
    expect all_entries(6s) == ""
    send(keypad.typing("56#"))
    expect all_entries() == "17 56 E pound\n"
  })
}

test "an entry that was cleared, or unfinished at SIGTERM, doesn't come back after a restart" {
  with_keys(scenario: () => {
    var keypad = Keypad {}, other = keypad_23()
    (cleared, unfinished) = (keypad.typing("1234"), other.typing("78"))
    send(cleared + keypad.typing("*"))
    wait(1s)
    restart()
    send(cleared)
    expect all_entries(6s) == ""

    send(unfinished)
    since = checkpoint()
    send_sigterm()
    expect since.exit_codes() == [0] and checkpoint().at - since.at < 200
    expect since.log_lines().is_empty()
    start([])
    send(unfinished + cleared)
    expect all_entries(6s) == ""

    send(keypad.holding("") + keypad.typing("56#"))
    expect all_entries() == "17 56 E pound\n"
  })
}

test "the star that cleared an entry doesn't hide the first press after a restart" {
  with_keys(scenario: () => {
    var keypad = Keypad {}
    send(keypad.typing("12*"))
    wait(1s)
    restart()
    send(keypad.typing("56#"))
    expect all_entries() == "17 56 E pound\n"
  })
}

test "a stop that can't save an unfinished entry's end says so, and exits with 0 after 5 seconds" {
  with_keys(scenario: () => {
    type_on(Keypad {}, "12")
    set_disk_fault(each(DiskFault.error, DiskFault.stalled("var/state"), DiskFault.slow(20s)))
    since = checkpoint()
    send_sigterm()
    expect since.exit_codes() == [0] and 5_000 <= checkpoint().at - since.at < 5_500
    expect since.log_lines().last() == stopped_unsaved and all_entries() == ""
  })
}

type Event =
  | digit
  | many_digits
  | pound
  | star
  | time_out
  | hold_up
  | reboot
  | shut_out
  | disk(Disk)

type Disk = working | full | broken | stalled

type Events = List<Event> where it.size <= 8

// Returns what keypad 17 sent meanwhile.
fn Keypad.go_through(edit self, event: Event) -> Datagrams {
  var sent = Datagrams()
  match event {
    :digit => sent = @typing("5")
    :many_digits => sent = @typing("123456789")
    :pound => sent = @typing("#")
    :star => sent = @typing("*")
    :time_out => wait(5_100ms)
    :hold_up => hold_up()
    :reboot => {
      self = Keypad { boot: @boot + 1 }
      sent = @holding("")
    }
    :shut_out => for file in [only_23, both_keys] { _ = reload(file) }
    :disk(disk) => set_disk_fault(fault_for(disk), optional: true)
  }

  send(sent)
  sent
}

fn fault_for(disk: Disk) -> DiskFault {
  match disk {
    :working => :ok
    :full => :full
    :broken => :error
    :stalled => :stalled("var/state")
  }
}

type Recovery = soon | later | much_later

// Leaves the disk as it is for this long, and then has it work for just long enough.
fn recover_after(time: Duration) {
  wait(time)
  set_disk_fault(:ok, optional: true)
  wait(300ms)
}

test "once an entry has ended and the disk works, no part of a recording brings it back" (
  disk: Disk,
  events: Events,
  recovery: Recovery,
) {
  with_keys(scenario: () => {
    var keypad = Keypad {}, recording = Datagrams()
    for event in [Event.disk(disk), :digit] + events { recording.append(keypad.go_through(event)) }

    if sim.one_of([Event.pound, :star, :time_out, :shut_out, none]) is some(ending) {
      recording.append(keypad.go_through(ending))
      recover_after([100ms, 5_500ms, 1m][Int(recovery)])
    } else {
      // It's left to a clean stop, which only waits 5 seconds for the disk.
      _ = tasks.all(send_sigterm, () => recover_after([0s, 100ms, 4_500ms][Int(recovery)]))
    }

    power_loss()
    _ = all_entries()

    // The replay leaves out any amount of the recording's start, and of its end.
    start([])
    from = Sim.below(recording.size)
    send(recording[from..recording.size - Sim.below(recording.size - from)])
    expect all_entries(6s) == ""

    send(keypad.holding("") + keypad.typing("78#"))
    expect all_entries() == "17 78 E pound\n"
  })
}

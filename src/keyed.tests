// These tests run the real main with --keys and --state, on a simulated network, disk and clock.
import codec
import sim
import tasks
import server/scenarios {
  DiskFault, checkpoint, close, listen_at, power_loss, reload_config, send_sigterm, set_disk_fault,
  start, wait, write_bytes, write_file,
}
import ./keypads { Datagrams, Keypad, key_from, line_for }
import ./main
import ./scenes { addresses, all_entries, both_keys, send }
import ./keyed/helpers {
  hold_up, keyed, keypad_23, keypad_31, only_17, only_23, reload, reloaded, restart_with, shut_out,
  type_on, with_keys,
}

with scenarios

// Returns every PIN's digits that the checker gets, even on a line that's cut off.
fn digits_received(silence: Duration = 500ms) -> Text {
  var digits = ""
  loop {
    reply = write_bytes("checker", [], silence)
    for line in reply.bytes().utf8_lossy().lines() { digits.add(line.words().get(1) else "") }
    if reply.is_closed() { close("checker") } else if reply.bytes().is_empty() { return digits }
  }
}

test "whatever fails while two keypads type, no replay gives any part of an entry again" {
  with_keys(scenario: () => {
    var first = Keypad {}, second = keypad_23()
    recordings = [first.typing("12#"), second.typing("34#"), first.typing("56#")]
    var received = ""
    simulate(() => {
      _ = tasks.map(recordings[..2], recording => send(recording))
      received += digits_received()
      send(recordings[2])
      received += digits_received()
    })

    received += digits_received(6s)
    power_loss()
    close("checker")  // It may be stuck on a connection that stalled.
    listen_at("checker", 7001)
    start([])
    for recording in recordings { send(recording) }
    received += digits_received(6s)
    expect received.bytes.all(digit => received.bytes.count(other => other == digit) == 1)

    send(first.typing("*78#"))
    expect all_entries() == "17 78 E pound\n"
  })
}

fn refused(reason: Str) -> Text {
  "warn: refused the file of keys, and kept the old list reason={reason}"
}

fn expect_discarded(datagrams: Datagrams, as_what: Str) {
  since = checkpoint()
  send(datagrams)
  expect since.log_lines().map(line => line.contains(as_what)) == datagrams.map(_ => true)
}

test "a keypad that's added is heard after the signal, and not before" {
  with_keys(scenario: () => {
    var keypad = Keypad {}, added = keypad_31()
    send(keypad.typing("12"))
    write_file("keys", both_keys + line_for(31, 64))
    wait(2s)
    expect_discarded(added.typing("9#"), "from an unlisted id")

    expect reload(both_keys + line_for(31, 64)) == [reloaded("added=1 removed=0 changed=0")]
    send(added.typing("56#") + keypad.typing("34#"))
    expect all_entries(6s) == "31 56 E pound\n17 1234 E pound\n"
  })
}

test "a keypad that's removed loses its entry, and is no longer heard" {
  with_keys(scenario: () => {
    var keypad = keypad_23()
    send(keypad.typing("56"))
    expect reload(only_17) == [shut_out(23), reloaded("added=0 removed=1 changed=0")]
    expect_discarded(keypad.typing("78#"), "from an unlisted id")
    expect all_entries(7s) == ""
  })
}

test "a keypad whose key is changed loses its entry, and starts afresh" {
  with_keys(scenario: () => {
    var keypad = Keypad { boot: 5 }
    send(keypad.typing("12"))
    expect reload(line_for(17, 64) + only_23)
      == [shut_out(17), reloaded("added=0 removed=0 changed=1")]
    expect_discarded(keypad.typing("34#"), "with a wrong seal")
    type_on(Keypad { first_key_byte: 64, boot: 0 }, "5678#")
    expect all_entries(6s) == "17 5678 E pound\n"
  })
}

test "a file that's refused changes nothing but the log" {
  with_keys(["--max-devices", "2"], () => {
    var keypad = Keypad {}
    send(keypad.typing("12"))
    expect reload("{line_for(31, 64)}17 {codec.hex(key_from(0))[1..]}\n")
      == [refused("line 2 isn't an id, a space and 64 hex digits")]
    expect reload("") == [refused("it lists no keypad")]
    expect reload(none) == [refused("the file can't be read: no such file or folder")]
    expect reload(both_keys + line_for(31, 64))
      == [refused("it lists more keypads than --max-devices")]

    type_on(keypad_31(), "9#")
    send(keypad.typing("34#"))
    type_on(keypad_23(), "7#")
    expect all_entries(6s) == "17 1234 E pound\n23 7 E pound\n"
    expect reload(only_23) == [reloaded("added=0 removed=1 changed=0")]
  })
}

test "a keypad that's the same keeps its entry and its held key, among 10,000" {
  lines = [only_17] + List.filled_by(9_999, at => "{100 + at} {(0xabc000 + at).hex(64)}\n")
  with_keys(scenario: () => {
    restart_with(lines.join(""))
    var keypad = Keypad {}
    send(keypad.typing("12") + keypad.holding("3"))
    expect reload("# doors\n{lines.reversed().join("").upper_ascii()}")
      == [reloaded("added=0 removed=0 changed=0")]
    send(keypad.holding("3") + keypad.holding("") + keypad.typing("4#"))
    expect all_entries(6s) == "17 1234 E pound\n"
  })
}

test "an entry that waits for the checker is delivered after its keypad is removed" {
  scenarios.run(main.main, settings: addresses + keyed, files: [("keys", both_keys)], () => {
    type_on(keypad_23(), "56#")
    wait(500ms)
    expect reload(only_17) == [reloaded("added=0 removed=1 changed=0")]
    wait(1s)
    listen_at("checker", 7001)
    expect all_entries(6s) == "23 56 E pound\n"
  })
}

test "a keypad that's put back has forgotten nothing, whether or not its entry had ended" {
  (keys, lines) = each(("1234#", "17 1234 E pound\n"), ("12", ""), ("12*", ""))
  meanwhile = each(only_23, line_for(17, 64))
  with_keys(scenario: () => {
    var keypad = Keypad { boot: 5 }
    recording = keypad.typing(keys)
    send(recording)
    _ = reload(meanwhile)
    type_on(Keypad { first_key_byte: 64, boot: 9 }, "*")
    _ = reload(both_keys)
    expect_discarded(recording, "stale or repeated")
    expect all_entries(6s) == lines

    send(keypad.typing("9#"))
    expect all_entries() == "17 9 E pound\n"
  })
}

test "a keypad that's added resumes from the mark that an earlier run saved" {
  with_keys(scenario: () => {
    var keypad = Keypad {}
    recording = keypad.typing("1234#")
    send(recording)
    expect all_entries() == "17 1234 E pound\n"

    restart_with(only_23)
    expect reload(both_keys) == [reloaded("added=1 removed=0 changed=0")]
    send(recording + keypad.typing("9#"))
    expect all_entries(6s) == "17 9 E pound\n"
  })
}

test "a key that's held while its keypad is removed and put back counts once" {
  with_keys(scenario: () => {
    var keypad = Keypad {}
    send(keypad.holding("5"))
    expect all_entries(6s) == "17 5 E timeout\n"
    _ = reload(only_23)
    _ = reload(both_keys)
    send(keypad.holding("5", 20) + keypad.holding("") + keypad.typing("6#"))
    expect all_entries(6s) == "17 6 E pound\n"
  })
}

test "an entry that waits for the disk is delivered, and saved under the key that typed it" {
  meanwhile = each(only_23, line_for(17, 64))
  with_keys(scenario: () => {
    var keypad = Keypad {}
    recording = keypad.typing("12#34#")
    set_disk_fault(:stalled("var/state"))
    send(recording)
    _ = reload(meanwhile)
    _ = reload(both_keys)
    expect_discarded(recording, "stale or repeated")
    _ = reload(meanwhile)
    set_disk_fault(:ok)
    expect all_entries() == "17 12 E pound\n17 34 E pound\n"

    restart_with(both_keys)
    send(recording)
    expect all_entries(6s) == ""
  })
}

test "a replay after a restart doesn't revive an entry that a reload dropped" {
  with_keys(scenario: () => {
    var keypad = keypad_23()
    recording = keypad.typing("56")
    send(recording)
    _ = reload(only_17)
    wait(100ms)
    restart_with(both_keys)
    send(recording)
    expect all_entries(7s) == ""
  })
}

test "a file that's slow to read holds up neither scans nor a shutdown" {
  with_keys(scenario: () => {
    since = checkpoint()
    var keypad = Keypad {}
    send(keypad.typing("12"))
    write_file("keys", only_23)
    set_disk_fault(:stalled("keys"))
    reload_config([])
    wait(2s)
    send(keypad.typing("34#"))
    expect all_entries() == "17 1234 E pound\n"
    send_sigterm()
    expect since.exit_codes() == [0] and since.log_lines().is_empty()
  })
}

test "a signal that comes during a reload isn't lost" {
  with_keys(scenario: () => {
    since = checkpoint()
    for file in [only_17, "", only_23] { reload_config([("keys", file.bytes)]) }
    wait(1s)
    type_on(Keypad {}, "1#")
    type_on(keypad_23(), "2#")
    expect all_entries() == "23 2 E pound\n"
    expect since.log_lines().filter(line => line.contains("keys")).last()
      == reloaded("added=1 removed=1 changed=0")
  })
}

test "200 keypads that type through reloads lose no digit, and no line of a reload is skipped" {
  keypads = List.filled_by(200, at => Keypad { id: u32(100 + at), first_key_byte: u8(at) })
  listed = List.filled_by(200, at => line_for(u32(100 + at), u8(at))).join("")
  files = [listed + line_for(5, 210), listed + line_for(5, 211) + line_for(6, 212), "bad", listed]
  with_keys(scenario: () => {
    restart_with(listed)
    since = checkpoint()
    (_, lines, _) = tasks.all(
      () => for turn in 0..200 { expect reload(files[turn % files.size]).size == 1 },
      () => all_entries(4s),
      () => tasks.map(keypads, keypad => {
        var typist = copy keypad
        _ = tasks.sleep(1ms * keypad.id)
        for datagram in typist.typing("{keypad.id}#") {
          send([datagram])
          _ = tasks.sleep(100ms)
        }
      }),
    )

    expect lines.lines().sorted().join(",")
      == keypads.map(keypad => "{keypad.id} {keypad.id} E pound").join(",")
    expect since.log_lines().size == 200
  })
}

test "whatever fails while keypads come and go, no replay gives any part of an entry again" {
  with_keys(scenario: () => {
    var first = Keypad {}, second = keypad_23()
    recordings = [first.typing("12#"), second.typing("34#5")]
    var received = ""
    simulate(() => {
      for file in [only_17, both_keys, only_23] {
        _ = tasks.map(recordings, recording => send(recording))
        reload_config([("keys", file.bytes)])
        received += digits_received()
      }
    })

    received += digits_received(6s)
    power_loss()
    close("checker")  // It may be stuck on a connection that stalled.
    listen_at("checker", 7001)
    write_file("keys", only_17)
    start([])
    _ = reload(both_keys)
    for recording in recordings { send(recording) }
    received += digits_received(6s)
    expect received.bytes.all(digit => received.bytes.count(other => other == digit) == 1)

    send(second.typing("*78#"))
    expect all_entries() == "23 78 E pound\n"
  })
}

type Event =
  | digit
  | many_digits
  | pound
  | star
  | time_out
  | hold_up
  | reboot
  | shut_out
  | disk(Disk)

type Disk = working | full | broken | stalled

type Events = List<Event> where it.size <= 8

// Returns what keypad 17 sent meanwhile.
fn Keypad.go_through(edit self, event: Event) -> Datagrams {
  var sent = Datagrams()
  match event {
    :digit => sent = @typing("5")
    :many_digits => sent = @typing("123456789")
    :pound => sent = @typing("#")
    :star => sent = @typing("*")
    :time_out => wait(5_100ms)
    :hold_up => hold_up()
    :reboot => {
      self = Keypad { boot: @boot + 1 }
      sent = @holding("")
    }
    :shut_out => for file in [only_23, both_keys] { _ = reload(file) }
    :disk(disk) => set_disk_fault(fault_for(disk), optional: true)
  }

  send(sent)
  sent
}

fn fault_for(disk: Disk) -> DiskFault {
  match disk {
    :working => :ok
    :full => :full
    :broken => :error
    :stalled => :stalled("var/state")
  }
}

type Recovery = soon | later | much_later

// Leaves the disk as it is for this long, and then has it work for just long enough.
fn recover_after(time: Duration) {
  wait(time)
  set_disk_fault(:ok, optional: true)
  wait(300ms)
}

test "once an entry has ended and the disk works, no part of a recording brings it back" (
  disk: Disk,
  events: Events,
  recovery: Recovery,
) {
  with_keys(scenario: () => {
    var keypad = Keypad {}, recording = Datagrams()
    for event in [Event.disk(disk), :digit] + events { recording.append(keypad.go_through(event)) }

    if sim.one_of([Event.pound, :star, :time_out, :shut_out, none]) is some(ending) {
      recording.append(keypad.go_through(ending))
      recover_after([100ms, 5_500ms, 1m][Int(recovery)])
    } else {
      // It's left to a clean stop, which only waits 5 seconds for the disk.
      _ = tasks.all(send_sigterm, () => recover_after([0s, 100ms, 4_500ms][Int(recovery)]))
    }

    power_loss()
    _ = all_entries()

    // The replay leaves out any amount of the recording's start, and of its end.
    start([])
    from = Sim.below(recording.size)
    send(recording[from..recording.size - Sim.below(recording.size - from)])
    expect all_entries(6s) == ""

    send(keypad.holding("") + keypad.typing("78#"))
    expect all_entries() == "17 78 E pound\n"
  })
}

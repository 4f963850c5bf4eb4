// What a SIGHUP changes, and what it leaves alone.
import codec
import tasks
import server/scenarios {
  checkpoint, listen_at, reload_config, send_sigterm, set_disk_fault, wait, write_file,
}
import ./helpers {
  hold_up, keyed, keypad_23, keypad_31, only_17, only_23, reload, reloaded, restart_with, shut_out,
  type_on, with_keys,
}
import ../keypads { Datagrams, Keypad, key_from, key_line }
import ../main
import ../scenes { addresses, all_entries, both_keys, send }

with scenarios

fn refused(reason: Str) -> Text {
  "warn: refused the file of keys, and kept the old list reason={reason}"
}

fn expect_discarded(datagrams: Datagrams, as_what: Str) {
  since = checkpoint()
  send(datagrams)
  expect since.log_lines().map(line => line.contains(as_what)) == datagrams.map(_ => true)
}

test "a keypad that's added is heard after the signal, and not before" {
  with_keys(scenario: () => {
    var keypad = Keypad {}, added = keypad_31()
    send(keypad.typing("12"))
    write_file("keys", both_keys + key_line(31, 64))
    wait(2s)
    expect_discarded(added.typing("9#"), "from an unlisted id")

    expect reload(both_keys + key_line(31, 64)) == [reloaded("added=1 removed=0 changed=0")]
    send(added.typing("56#") + keypad.typing("34#"))
    expect all_entries(6s) == "31 56 E pound\n17 1234 E pound\n"
  })
}

test "a keypad that's removed loses its entry, and is no longer heard" {
  with_keys(scenario: () => {
    var keypad = keypad_23()
    send(keypad.typing("56"))
    expect reload(only_17) == [shut_out(23), reloaded("added=0 removed=1 changed=0")]
    expect_discarded(keypad.typing("78#"), "from an unlisted id")
    expect all_entries(7s) == ""
  })
}

test "a keypad whose key is changed loses its entry, and starts afresh" {
  with_keys(scenario: () => {
    var keypad = Keypad { boot: 5 }
    send(keypad.typing("12"))
    expect reload(key_line(17, 64) + only_23)
      == [shut_out(17), reloaded("added=0 removed=0 changed=1")]
    expect_discarded(keypad.typing("34#"), "with a wrong seal")
    type_on(Keypad { first_key_byte: 64, boot: 0 }, "5678#")
    expect all_entries(6s) == "17 5678 E pound\n"
  })
}

test "a file that's refused changes nothing but the log" {
  with_keys(["--max-devices", "2"], () => {
    var keypad = Keypad {}
    send(keypad.typing("12"))
    expect reload("{key_line(31, 64)}17 {codec.hex(key_from(0))[1..]}\n")
      == [refused("line 2 isn't an id, a space and 64 hex digits")]
    expect reload("") == [refused("it lists no keypad")]
    expect reload(none) == [refused("the file can't be read: no such file or folder")]
    expect reload(both_keys + key_line(31, 64))
      == [refused("it lists more keypads than --max-devices")]

    type_on(keypad_31(), "9#")
    send(keypad.typing("34#"))
    type_on(keypad_23(), "7#")
    expect all_entries(6s) == "17 1234 E pound\n23 7 E pound\n"
    expect reload(only_23) == [reloaded("added=0 removed=1 changed=0")]
  })
}

test "a keypad that's the same keeps its entry and its held button, among 10,000" {
  lines = [only_17] + List.filled_by(9_999, at => "{100 + at} {(0xabc000 + at).hex(64)}\n")
  with_keys(scenario: () => {
    restart_with(lines.join(""))
    var keypad = Keypad {}
    send(keypad.typing("12") + keypad.holding("3"))
    expect reload("# doors\n{lines.reversed().join("").upper_ascii()}")
      == [reloaded("added=0 removed=0 changed=0")]
    send(keypad.holding("3") + keypad.holding("") + keypad.typing("4#"))
    expect all_entries(6s) == "17 1234 E pound\n"
  })
}

test "an entry that waits for the checker is delivered after its keypad is removed" {
  scenarios.run(main.main, settings: addresses + keyed, files: [("keys", both_keys)], () => {
    type_on(keypad_23(), "56#")
    wait(500ms)
    expect reload(only_17) == [reloaded("added=0 removed=1 changed=0")]
    wait(1s)
    listen_at("checker", 7001)
    expect all_entries(6s) == "23 56 E pound\n"
  })
}

test "a keypad that's put back has forgotten nothing, whether or not its entry had ended" {
  (buttons, lines) = each(("1234#", "17 1234 E pound\n"), ("12", ""), ("12*", ""))
  meanwhile = each(only_23, key_line(17, 64))
  with_keys(scenario: () => {
    var keypad = Keypad { boot: 5 }
    recording = keypad.typing(buttons)
    send(recording)
    _ = reload(meanwhile)
    type_on(Keypad { first_key_byte: 64, boot: 9 }, "*")
    _ = reload(both_keys)
    expect_discarded(recording, "stale or repeated")
    expect all_entries(6s) == lines

    send(keypad.typing("9#"))
    expect all_entries() == "17 9 E pound\n"
  })
}

test "a keypad that's added resumes from the mark that an earlier run saved" {
  with_keys(scenario: () => {
    var keypad = Keypad {}
    recording = keypad.typing("1234#")
    send(recording)
    expect all_entries() == "17 1234 E pound\n"

    restart_with(only_23)
    expect reload(both_keys) == [reloaded("added=1 removed=0 changed=0")]
    send(recording + keypad.typing("9#"))
    expect all_entries(6s) == "17 9 E pound\n"
  })
}

test "a button that's held while its keypad is removed and put back counts once" {
  with_keys(scenario: () => {
    var keypad = Keypad {}
    send(keypad.holding("5"))
    expect all_entries(6s) == "17 5 E timeout\n"
    _ = reload(only_23)
    _ = reload(both_keys)
    send(keypad.holding("5", 20) + keypad.holding("") + keypad.typing("6#"))
    expect all_entries(6s) == "17 6 E pound\n"
  })
}

test "an entry that waits for the disk is delivered, and saved under the key that typed it" {
  meanwhile = each(only_23, key_line(17, 64))
  with_keys(scenario: () => {
    var keypad = Keypad {}
    recording = keypad.typing("12#34#")
    set_disk_fault(:stalled("var/state"))
    send(recording)
    _ = reload(meanwhile)
    _ = reload(both_keys)
    expect_discarded(recording, "stale or repeated")
    _ = reload(meanwhile)
    set_disk_fault(:ok)
    expect all_entries() == "17 12 E pound\n17 34 E pound\n"

    restart_with(both_keys)
    send(recording)
    expect all_entries(6s) == ""
  })
}

test "a replay after a restart doesn't revive an entry that a reload dropped" {
  with_keys(scenario: () => {
    var keypad = keypad_23()
    recording = keypad.typing("56")
    send(recording)
    _ = reload(only_17)
    wait(100ms)
    restart_with(both_keys)
    send(recording)
    expect all_entries(7s) == ""
  })
}

test "a file that's slow to read holds up neither scans nor a shutdown" {
  with_keys(scenario: () => {
    since = checkpoint()
    var keypad = Keypad {}
    send(keypad.typing("12"))
    write_file("keys", only_23)
    set_disk_fault(:stalled("keys"))
    reload_config([])
    wait(2s)
    send(keypad.typing("34#"))
    expect all_entries() == "17 1234 E pound\n"
    send_sigterm()
    expect since.exit_codes() == [0] and since.log_lines().is_empty()
  })
}

test "a signal that comes during a reload isn't lost" {
  with_keys(scenario: () => {
    since = checkpoint()
    for file in [only_17, "", only_23] { reload_config([("keys", file.bytes)]) }
    wait(1s)
    type_on(Keypad {}, "1#")
    type_on(keypad_23(), "2#")
    expect all_entries() == "23 2 E pound\n"
    expect since.log_lines().filter(line => line.contains("keys")).last()
      == reloaded("added=1 removed=1 changed=0")
  })
}

test "200 keypads that type through reloads lose no digit, and no line of a reload is skipped" {
  keypads = List.filled_by(200, at => Keypad { id: u32(100 + at), first_key_byte: u8(at) })
  listed = List.filled_by(200, at => key_line(u32(100 + at), u8(at))).join("")
  files = [listed + key_line(5, 210), listed + key_line(5, 211) + key_line(6, 212), "bad", listed]
  with_keys(scenario: () => {
    restart_with(listed)
    since = checkpoint()
    (_, lines, _) = tasks.all(
      () => for turn in 0..200 { expect reload(files[turn % files.size]).size == 1 },
      () => all_entries(4s),
      () => tasks.map(keypads, keypad => {
        var typist = copy keypad
        _ = tasks.sleep(1ms * keypad.id)
        for datagram in typist.typing("{keypad.id}#") {
          send([datagram])
          _ = tasks.sleep(100ms)
        }
      }),
    )

    expect lines.lines().sorted().join(",")
      == keypads.map(keypad => "{keypad.id} {keypad.id} E pound").join(",")
    expect since.log_lines().size == 200
  })
}

test "an entry that's spoiled and too long is only logged as shut out" {
  with_keys(scenario: () => {
    since = checkpoint()
    type_on(Keypad {}, "123456789")
    hold_up()
    _ = reload(only_23)
    expect all_entries(6s) == ""
    expect since.log_lines() == [shut_out(17), reloaded("added=0 removed=1 changed=0")]
  })
}

// `reload_config` would wait for the server to take the signal, so this sends its own.
test "a signal that comes during a stop does nothing" {
  scenarios.run(main.main, autostart: false, files: [("keys", both_keys)], () => {
    process = scenarios.start_command((addresses + keyed).join(" "))
    wait(1s)
    type_on(Keypad {}, "12#")
    wait(200ms)
    process.signal(:term)
    wait(500ms)
    write_file("keys", only_23)
    process.signal(:hup)
    wait(500ms)
    listen_at("checker", 7001)
    expect all_entries() == "17 12 E pound\n"
    expect process.wait_for_exit(1s) == 0 and process.stderr() == ""
  })
}

// What outlasts a stop, a kill or a power cut, while the disk works.
import server/scenarios {
  checkpoint, kill, main_host, read_file_bytes, remove_file, send_sigterm, start, wait,
}
import ./helpers { keypad_23, marks_file, restart, restart_with, type_on, with_keys }
import ../keypads { Keypad, key_from, key_line }
import ../scenes { all_entries, both_keys, next_entries, send }

with scenarios

test "an entry isn't given again after a kill or a power cut" {
  with_keys(scenario: () => {
    var keypad = Keypad {}
    recording = keypad.typing("1234#")
    send(recording)
    expect next_entries() == "17 1234 E pound\n"
    restart()
    send(recording)
    expect all_entries() == ""

    later = keypad.typing("42")
    send(later)
    expect all_entries(6s) == "17 42 E timeout\n"
    restart()
    send(later)
    expect all_entries(7s) == ""
  })
}

test "a button that was held through a timeout isn't given again after a restart" {
  with_keys(scenario: () => {
    var keypad = Keypad {}
    send(keypad.typing("4") + keypad.holding("5"))
    expect all_entries(6s) == "17 45 E timeout\n"
    still_held = keypad.holding("5", 20) + keypad.holding("")
    send(still_held)

    for _ in 0..2 {
      restart()
      send(still_held)
      expect all_entries(7s) == ""
    }

    send(keypad.typing("56#"))
    expect all_entries() == "17 56 E pound\n"
  })
}

test "a replay after a restart doesn't revive an entry that was spoiled or too long" {
  with_keys(scenario: () => {
    type_on(Keypad {}, "12")
    var keypad = Keypad { boot: 2 }
    spoiled = keypad.typing("34#")
    too_long = keypad.typing("123456789#")
    for (recording, replayed) in [(spoiled, spoiled), (too_long, copy too_long[12..])] {
      send(recording)
      expect all_entries() == ""
      restart()
      send(replayed)
      expect all_entries(6s) == ""
    }
  })
}

test "an entry that was cleared, or unfinished at SIGTERM, doesn't come back after a restart" {
  with_keys(scenario: () => {
    var keypad = Keypad {}, other = keypad_23()
    (cleared, unfinished) = (keypad.typing("1234"), other.typing("78"))
    send(cleared + keypad.typing("*"))
    wait(1s)
    restart()
    send(cleared)
    expect all_entries(6s) == ""

    send(unfinished)
    since = checkpoint()
    send_sigterm()
    expect since.exit_codes() == [0] and checkpoint().at - since.at < 200
    expect since.log_lines().is_empty()
    start([])
    send(unfinished + cleared)
    expect all_entries(6s) == ""

    send(keypad.holding("") + keypad.typing("56#"))
    expect all_entries() == "17 56 E pound\n"
  })
}

test "the star that cleared an entry doesn't hide the first press after a restart" {
  with_keys(scenario: () => {
    var keypad = Keypad {}
    send(keypad.typing("12*"))
    wait(1s)
    restart()
    send(keypad.typing("56#"))
    expect all_entries() == "17 56 E pound\n"
  })
}

test "a new key starts afresh, and one that's put back has forgotten nothing" {
  with_keys(scenario: () => {
    var keypad = Keypad { boot: 5 }
    recording = keypad.typing("1234#")
    send(recording)
    expect all_entries() == "17 1234 E pound\n"

    restart_with(key_line(17, 64) + key_line(23, 32))
    type_on(Keypad { first_key_byte: 64, boot: 0 }, "5678#")
    expect all_entries() == "17 5678 E pound\n"
    restart_with(key_line(23, 32))
    type_on(keypad_23(), "1#")
    expect all_entries() == "23 1 E pound\n"

    restart_with(both_keys)
    send(recording)
    expect all_entries(6s) == ""
    send(keypad.typing("9#"))
    expect all_entries() == "17 9 E pound\n"
  })
}

test "idle keypads and empty entries cause no writes, and the state doesn't grow with entries" {
  with_keys(scenario: () => {
    var keypad = Keypad { sequence: 1_000_000 }
    send(keypad.typing("1#"))
    expect all_entries() == "17 1 E pound\n"
    size = read_file_bytes(marks_file)?.size
    for _ in 0..50 { send(keypad.typing("1#")) }
    expect all_entries() == "17 1 E pound\n".repeat(50)
      and read_file_bytes(marks_file)?.size == size

    changes = main_host().edit_disk(disk => disk.changes_tried)
    for boot in 2..5 {
      keypad = Keypad { boot: u32(boot) }
      send(keypad.holding("", 100) + keypad.typing("*#"))
      wait(10s)
    }

    expect main_host().edit_disk(disk => disk.changes_tried) == changes
  })
}

test "the state holds no key, and doesn't depend on the digits" {
  with_keys(scenario: () => {
    var files = List<List<u8>>()
    for (typed, held) in [("905", "5"), ("387", "2")] {
      var keypad = Keypad {}
      send(keypad.typing(typed) + keypad.holding(held))
      expect all_entries(6s) == "17 {typed}{held} E timeout\n"
      kill()
      files.push(read_file_bytes(marks_file) else panic("an entry was saved"))
      remove_file(marks_file)
      start([])
    }

    expect files[0] == files[1] and not files[0].contains(key_from(0)[..4])
  })
}

test "a button that's held through a stop and a start doesn't count again" {
  with_keys(scenario: () => {
    since = checkpoint()
    var keypad = Keypad {}
    send(keypad.holding("5"))
    wait(100ms)
    send_sigterm()
    start([])
    send(keypad.holding("5", 20) + keypad.holding("") + keypad.typing("6#"))
    expect all_entries(6s) == "17 6 E pound\n" and since.log_lines().is_empty()
  })
}

test "a boot count only rises from one that was heard or saved" {
  with_keys(scenario: () => {
    since = checkpoint()
    type_on(Keypad { boot: 5 }, "1#")
    expect all_entries() == "17 1 E pound\n" and since.log_lines().is_empty()
    restart()
    type_on(Keypad { boot: 6 }, "2#")
    expect all_entries() == "17 2 E pound\n"
    expect since.log_lines() == ["warn: a keypad has rebooted device=17 boot=6"]
  })
}

// Which datagrams count: their seals and their boot counts.
import codec
import server/scenarios { checkpoint }
import ./helpers { hold_up, keyed, keypad_23, type_on, with_keys }
import ../keypads { Keypad, closed, encode, key_from, sealed }
import ../scenes { all_entries, send, with_server }
import ../wire { Scan }

with scenarios

test "sealed datagrams make an entry, and a server without keys discards them" {
  has_keys = each(true, false)
  with_server(if has_keys { keyed + ["--debounce", "1"] } else { ["--debounce", "1"] }, () => {
    since = checkpoint()
    send(
      [
        "4b50443200000011000000010000000010937aa477b4afc96bbafd348cfedc7ce388",
        "4b504432000000110000000100000001d36f57fbd4a0c0ad1d8e82f644d1e43f1a31",
      ].map(hex => codec.from_hex(hex) else panic("that is hex"))
    )

    expect all_entries(6s) == if has_keys { "17 7 E pound\n" } else { "" }
    expect since.log_lines().count(line => line.contains("malformed"))
      == if has_keys { 0 } else { 2 }
  })
}

test "forged datagrams change nothing but the log" {
  with_keys(["--max-devices", "2"], () => {
    since = checkpoint()
    var keypad = Keypad {}
    send(keypad.typing("12"))

    send(List.filled_by(12, at => encode(Scan {
      device: 17,
      sequence: u32(100 + at),
      bitmap: closed(["9", "", "#", ""][at / 3]),
    })))

    type_on(Keypad { first_key_byte: 32, boot: 99 }, "9#")
    var ahead = copy keypad
    next = ahead.holding("3", 1)[0]
    send(List.filled_by(272, bit => {
      var changed = copy next
      changed[bit / 8] ^= u8(1 << (bit % 8))
      changed
    }))

    send(List.filled_by(1_000, at => {
      sealed(Scan { device: u32(100 + at), sequence: 0, bitmap: 1 }, key_from(0))
    }))

    send(keypad.typing("34#"))
    expect all_entries(6s) == "17 1234 E pound\n"
    expect since.was_logged("from an unlisted id") and since.was_logged("with a wrong seal")
    expect since.log_lines().all(line => line.starts_with("warn: discarded a"))
    expect since.log_lines().size < 300
  })
}

test "a higher boot count is newer, a lower one is stale, and they don't wrap" {
  with_keys(scenario: () => {
    type_on(Keypad { sequence: 4_000_000 }, "1234#")
    type_on(Keypad { boot: 2 }, "5678#")
    type_on(Keypad { boot: 1, sequence: 5_000_000 }, "9#")
    type_on(Keypad { boot: 4_294_967_295, sequence: 4_294_967_290 }, "42#")
    type_on(Keypad { boot: 0 }, "9#")
    expect all_entries(6s) == "17 1234 E pound\n17 5678 E pound\n17 42 E pound\n"
  })
}

test "a reboot spoils the unfinished entry, and a button that's held across it counts once" {
  with_keys(scenario: () => {
    since = checkpoint()
    type_on(Keypad {}, "12")
    var keypad = Keypad { boot: 2 }
    send(keypad.typing("34#"))
    expect all_entries() == ""
      and since.log_lines() == [
        "warn: a keypad has rebooted device=17 boot=2",
        "warn: dropped an entry that was being typed while its keypad rebooted device=17",
      ]

    send(keypad.typing("12"))
    keypad = Keypad { boot: 3 }
    send(keypad.typing("*1234#"))
    expect all_entries() == "17 1234 E pound\n"

    send(keypad.holding("5", 20))
    expect all_entries(6s) == "17 5 E timeout\n"
    keypad = Keypad { boot: 4 }
    send(keypad.holding("5"))
    send(keypad.holding(""))
    send(keypad.typing("6#"))
    expect all_entries(6s) == "17 6 E pound\n"
  })
}

test "an entry that's spoiled twice, or too long as well, is logged with what spoiled it last" {
  with_keys(scenario: () => {
    since = checkpoint()
    var other = keypad_23()
    type_on(Keypad {}, "123456789")
    send(other.typing("12"))
    other = Keypad { ..keypad_23(), boot: 2 }
    send(other.holding("", 1))
    hold_up()
    type_on(Keypad { boot: 2 }, "#")
    send(other.typing("#"))
    expect all_entries(6s) == ""
    expect since.log_lines().filter(line => line.contains("dropped")) == [
      "warn: dropped an entry that was being typed while its keypad rebooted device=17",
      "warn: dropped an entry that was being typed while the collector was held up device=23",
    ]
  })
}

// These tests run the real main with --keys and --state, on a simulated network, disk and clock.
import codec
import tasks
import server/scenarios { checkpoint, close, listen_at, wait, write_bytes, write_file }
import ./keypads { closed, encode, key_from, line_for, sealed, with_e_for_expiry }
import ./main
import ./wire { Scan }

with scenarios

const addresses: List<Str> = ["--listen", "127.0.0.1:8090", "--checker", "127.0.0.1:7001"]
const keyed: List<Str> = ["--keys", "keys", "--state", "var/state"]
const both_keys: Text = line_for(17, 0) + line_for(23, 32)

fn with_server(options: [Str] = keyed, scenario: fn()) {
  scenarios.run(main.main, settings: addresses + options, files: [("keys", both_keys)], () => {
    listen_at("checker", 7001)
    scenario()
  })
}

type Datagrams = List<List<u8>>

fn send(datagrams: [List<u8>]) {
  :ok(socket) = Udp.connect("127.0.0.1", 8090) else panic("the network is up")
  for at, datagram in datagrams {
    _ = Udp.write(socket, datagram)
    if at % 50 == 49 { _ = tasks.sleep(1ms) }  // The socket's buffer would fill.
  }

  _ = tasks.sleep(1ms)
}

// Returns what the checker gets on its next connection, if that comes in time.
fn next_lines(within: Duration = 500ms) -> Text {
  reply = write_bytes("checker", [], within)
  if reply.is_closed() { close("checker") }
  reply.bytes().utf8_lossy()
}

// Returns what the checker gets until it has had nothing for this long.
fn entries(silence: Duration = 500ms) -> Text {
  var lines = ""
  loop {
    more = next_lines(silence)
    if more == "" { return with_e_for_expiry(lines) }
    lines += more
  }
}

type Keypad { id: u32 = 17, first_key_byte: u8 = 0, boot: u32 = 1, sequence: u32 = 0 }

fn Keypad.holding(edit self, keys: Str, scans: Int = 3) -> Datagrams {
  var datagrams = Datagrams()
  for _ in 0..scans {
    scan = Scan { device: @id, boot: @boot, sequence: @sequence, bitmap: closed(keys) }
    datagrams.push(sealed(scan, key_from(@first_key_byte)))
    @sequence +%= 1
  }

  datagrams
}

fn Keypad.typing(edit self, keys: Str) -> Datagrams {
  var datagrams = Datagrams()
  for at in 0..keys.size {
    datagrams.append(@holding(keys[at..at + 1]))
    datagrams.append(@holding(""))
  }

  datagrams
}

fn type_on(take keypad: Keypad, keys: Str) { send(keypad.typing(keys)) }

test "sealed datagrams make an entry, and a server without keys discards them" {
  has_keys = each(true, false)
  with_server(if has_keys { keyed + ["--debounce", "1"] } else { ["--debounce", "1"] }, () => {
    since = checkpoint()
    send(
      [
        "4b50443200000011000000010000000010937aa477b4afc96bbafd348cfedc7ce388",
        "4b504432000000110000000100000001d36f57fbd4a0c0ad1d8e82f644d1e43f1a31",
      ].map(hex => codec.from_hex(hex) else panic("that is hex"))
    )

    expect entries(6s) == if has_keys { "17 7 E pound\n" } else { "" }
    expect since.log_lines().count(line => line.contains("malformed"))
      == if has_keys { 0 } else { 2 }
  })
}

test "forged datagrams change nothing but the log" {
  with_server(keyed + ["--max-devices", "2"], () => {
    since = checkpoint()
    var keypad = Keypad {}
    send(keypad.typing("12"))

    send(List.filled_by(12, at => encode(Scan {
      device: 17,
      sequence: u32(100 + at),
      bitmap: closed(["9", "", "#", ""][at / 3]),
    })))

    type_on(Keypad { first_key_byte: 32, boot: 99 }, "9#")
    var ahead = copy keypad
    next = ahead.holding("3", 1)[0]
    send(List.filled_by(272, bit => {
      var changed = copy next
      changed[bit / 8] ^= u8(1 << (bit % 8))
      changed
    }))

    send(List.filled_by(1_000, at => {
      sealed(Scan { device: u32(100 + at), sequence: 0, bitmap: 1 }, key_from(0))
    }))

    send(keypad.typing("34#"))
    expect entries(6s) == "17 1234 E pound\n"
    expect since.was_logged("from an unlisted id") and since.was_logged("with a wrong seal")
    expect since.log_lines().all(line => line.starts_with("warn: discarded a"))
    expect since.log_lines().size < 300
  })
}

test "a higher boot count is newer, a lower one is stale, and they don't wrap" {
  with_server(scenario: () => {
    type_on(Keypad { sequence: 4_000_000 }, "1234#")
    type_on(Keypad { boot: 2 }, "5678#")
    type_on(Keypad { boot: 1, sequence: 5_000_000 }, "9#")
    type_on(Keypad { boot: 4_294_967_295, sequence: 4_294_967_290 }, "42#")
    type_on(Keypad { boot: 0 }, "9#")
    expect entries(6s) == "17 1234 E pound\n17 5678 E pound\n17 42 E pound\n"
  })
}

test "a reboot spoils the unfinished entry, and a key that's held across it counts once" {
  with_server(scenario: () => {
    since = checkpoint()
    type_on(Keypad {}, "12")
    var keypad = Keypad { boot: 2 }
    send(keypad.typing("34#"))
    expect entries() == ""
      and since.log_lines() == [
        "warn: a keypad has rebooted device=17 boot=2",
        "warn: dropped an entry that was being typed while its keypad rebooted device=17",
      ]

    send(keypad.typing("12"))
    keypad = Keypad { boot: 3 }
    send(keypad.typing("*1234#"))
    expect entries() == "17 1234 E pound\n"

    send(keypad.holding("5", 20))
    expect entries(6s) == "17 5 E timeout\n"
    keypad = Keypad { boot: 4 }
    send(keypad.holding("5"))
    send(keypad.holding(""))
    send(keypad.typing("6#"))
    expect entries(6s) == "17 6 E pound\n"
  })
}

fn run_with(options: Str) -> scenarios.CommandResult {
  scenarios.run_command("--listen 127.0.0.1:8091 --checker 127.0.0.1:7001 {options}")
}

test "--keys and --state go together" {
  scenarios.run(main.main, autostart: false, files: [("keys", both_keys)], () => {
    for option in ["--keys keys", "--state state"] {
      refusal = run_with(option)
      expect refusal.exit_code == 2 and refusal.stderr.contains("--keys and --state go together")
    }
  })
}

test "a bad file of keys is refused, and no key is shown" {
  hex = codec.hex(key_from(64))
  scenarios.run(main.main, autostart: false, () => {
    for (file, reason) in [
      ("{both_keys}5 {hex[1..]}\n", "line 3 isn't an id, a space and 64 hex digits"),
      ("{both_keys}17 {hex}\n", "line 3 repeats an id"),
      ("{both_keys}\n{line_for(5, 0)}", "line 4 repeats a key"),
      ("# 5 {hex}\n", "it lists no keypad"),
      ("{both_keys}5 {hex}\n", "it lists more keypads than --max-devices"),
    ] {
      write_file("keys", file)
      refusal = run_with("--keys keys --state state --max-devices 2")
      expect refusal.exit_code == 2
      expect refusal.stderr == "error: --keys: {reason}\n"
    }

    refusal = run_with("--keys {hex} --state state")
    expect refusal.exit_code == 2 and not refusal.stderr.contains(hex)
  })
}

test "a folder that's in use stops the start" {
  with_server(scenario: () => {
    refusal = run_with(keyed.join(" "))
    expect refusal.exit_code == 1 and refusal.stderr.contains("in use by another collector")
    type_on(Keypad {}, "1#")
    expect entries() == "17 1 E pound\n"
  })
}

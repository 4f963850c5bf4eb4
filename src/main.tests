// These tests run the real main on a simulated network and clock.
import server/scenarios {
  checkpoint, close, listen_at, main_host, move_clock, reload_config, send_sigterm, wait,
}
import sim
import tasks
import ./keypads { Keypad, closed, encode, plain_keypad }
import ./scenes {
  addresses, all_entries, next_entries, next_lines, pause, send_slowly, with_server,
}
import ./wire { Scan }

with scenarios

// Types on each of these keypads in no time.
fn type_at_once(devices: [u32], edit sequence: u32, buttons: Str) {
  :ok(socket) = Udp.connect("127.0.0.1", 8090) else panic("the network is up")
  for at in 0..buttons.size {
    for bitmap in List.filled(3, closed(buttons[at..at + 1])) + [0, 0, 0] {
      sequence += 1
      for device in devices {
        expect Udp.write(socket, encode(Scan { device, sequence, bitmap })) is :sent
      }
    }
  }
}

test "a PIN reaches the checker once, and is never logged, even when it's replayed" {
  with_server(scenario: () => {
    since = checkpoint()
    for expected in ["17 9055 E pound\n", ""] {
      var keypad = Keypad { ..plain_keypad(), sequence: 0xffff_fff1 }
      send_slowly(keypad.typing("9055#"))
      expect next_entries(10s) == expected
    }

    lines = since.log_lines()
    expect lines.size == 30 and not since.was_logged("9055")
    expect lines[0].contains("discarded a stale or repeated datagram from=\"127.0.0.1:")
    expect lines[0].ends_with(" device=17 sequence=4294967281")
  })
}

// A leak needn't spell the PIN out, so this expects the very same output whatever was typed. The
// malformed and the replayed datagram both have a button closed.
test "the log doesn't depend on the buttons that were pressed, whatever becomes of their entry" {
  digits = each("9055", "1", "3872")
  with_server(["--max-digits", "4", "--max-devices", "1"], () => {
    since = checkpoint()
    var keypad = plain_keypad()
    send_slowly(keypad.typing("{digits}#"))
    expect next_entries() == "17 {digits} E pound\n"
    send_slowly(keypad.typing(digits))
    expect next_entries(10s) == "17 {digits} E timeout\n"
    send_slowly(keypad.typing("{digits}*"))
    expect since.log_lines().is_empty()

    send_slowly(keypad.typing("{digits.repeat(5)}#{digits.repeat(5)}"))
    wait(6s)
    replayed = encode(Scan { device: 17, sequence: 1, bitmap: closed(digits[..1]) })
    send_slowly([replayed, replayed + [0]])

    send_slowly(keypad.typing(digits))
    keypad = plain_keypad(18)
    send_slowly(keypad.typing("{digits}#"))
    wait(10s)  // The checker doesn't accept this connection.
    send_slowly(keypad.typing("{digits}#"))
    expect next_entries() == "18 {digits} E pound\n"
    send_slowly(keypad.typing(digits))
    send_sigterm()

    expect since.output() == "" and since.exit_codes() == [0]
    expect since.log_lines() == [
      "warn: dropped an entry with too many digits device=17",
      "warn: dropped an entry with too many digits device=17",
      `warn: discarded a stale or repeated datagram from="127.0.0.1:40001" device=17 sequence=1`,
      `warn: discarded a malformed datagram from="127.0.0.1:40001" size=15`,
      "warn: evicted the longest-silent device device=17 for=18",
      "warn: dropped entries that couldn't reach the checker in time count=1",
    ]
  })
}

// Expects just this line, with E for an expiry that's at most 200 ms before `latest`.
fn expect_line(received: Str, line: Str, latest: Int) {
  expiry = received.words().get(2)?.to_int() else 0
  expect received == line.replace("E", "{expiry}") + "\n"
  expect latest - 200 <= expiry <= latest
}

test "a line expires 5 seconds after its pound or its timeout" {
  with_server(scenario: () => {
    var keypad = plain_keypad()
    send_slowly(keypad.typing("1234#"))
    pound_at = checkpoint().at
    expect_line(next_lines(), "17 1234 E pound", pound_at + 5_000)

    send_slowly(keypad.typing("42"))
    pressed_at = checkpoint().at
    expect_line(next_lines(6s), "17 42 E timeout", pressed_at + 10_000)
  })
}

test "waiting for the checker doesn't put off a line's expiry" {
  with_server(scenario: () => {
    close("checker")
    var keypad = plain_keypad()
    send_slowly(keypad.typing("1234#"))
    pound_at = checkpoint().at
    wait(3s)
    listen_at("checker", 7001)
    expect_line(next_lines(), "17 1234 E pound", pound_at + 5_000)
    expect next_entries(10s) == ""
  })
}

type ShortPauseMs = Int where 0 <= it < 500
type OutageMs = Int where 0 <= it <= 7_000

test "an entry's expiry and its 5 seconds go by when it ended, whatever happens next" (
  times_out: Bool,
  pause_ms: ShortPauseMs,
  outage_ms: OutageMs,
  jump_seconds: i16,
) {
  with_server(["--entry-timeout", "1s"], () => {
    close("checker")
    var sequence: u32 = 0
    type_at_once([17], edit sequence, if times_out { "42" } else { "42#" })
    _ = tasks.sleep(2ms)
    until_end = if times_out { 1s } else { 0s }
    ended_at = Clock.monotonic() + until_end
    latest_expiry = (Clock.now() + until_end + 5s).ms()
    if times_out { wait(850ms) }

    // This can make the collector late to notice the timeout.
    main_host().pause(pause_ms * 1ms)
    wait(510ms + outage_ms * 1ms)
    move_clock(Int(jump_seconds) * 1s)
    age_while_down = Clock.monotonic() - ended_at
    listen_at("checker", 7001)
    age_once_back = Clock.monotonic() - ended_at

    // The collector may take a quarter of a second to find that the checker is back.
    received = next_lines()
    if age_while_down > 5s {
      expect received == ""
    } else if age_once_back < 4_700ms or received != "" {
      expect_line(received, "17 42 E {if times_out { "timeout" } else { "pound" }}", latest_expiry)
    }
  })
}

const spoiled: Text =
  "warn: dropped an entry that was being typed while the collector was held up device=17"

test "a PIN that's typed during a hold-up is dropped, and its scans' numbers still count" {
  with_server(scenario: () => {
    since = checkpoint()
    var keypad = plain_keypad()
    pause(2s, () => send_slowly(keypad.typing("1234#")))
    expect next_entries(1s) == "" and since.log_lines() == [spoiled]

    keypad = plain_keypad()
    send_slowly(keypad.typing("1234#"))
    expect since.log_lines().count(line => line.contains("stale or repeated")) == 30
    send_slowly(keypad.typing("5678#"))
    expect next_entries() == "17 5678 E pound\n" and next_entries(10s) == ""
  })
}

test "an entry that was unfinished at a hold-up is dropped with its later digits, unless cleared" {
  (rest, lines, drops) = each(("34#", "", 1), ("34", "", 1), ("*1234#", "17 1234 E pound\n", 0))
  with_server(scenario: () => {
    since = checkpoint()
    var keypad = plain_keypad()
    send_slowly(keypad.typing("12"))
    pause(2s, () => {})
    wait(1s)
    send_slowly(keypad.typing(rest))
    expect next_entries(10s) == lines and since.log_lines() == List.filled(drops, spoiled)
  })
}

test "an entry that's due during a hold-up is dropped, and so is the one after it" {
  with_server(scenario: () => {
    since = checkpoint()
    var keypad = plain_keypad()
    send_slowly(keypad.typing("12"))
    pause(7s, () => send_slowly(keypad.typing("34#")))
    expect next_entries(20s) == "" and since.log_lines() == [spoiled, spoiled]
  })
}

test "a short pause spoils nothing, and nor does a time without traffic" {
  with_server(scenario: () => {
    var keypad = plain_keypad()
    send_slowly(keypad.typing("12"))
    pause(200ms, () => send_slowly(keypad.typing("3")))
    wait(3s)
    send_slowly(keypad.typing("4#"))
    expect next_entries() == "17 1234 E pound\n"
  })
}

// A plain model of what the checker and the log get when keypads 17 and 18 type the same buttons.
type Expected { digits: Text = "", is_spoiled: Bool = false, lines: Text = "", drops: Int = 0 }

fn Expected.end(edit self, ending: Str) {
  if @is_spoiled {
    @drops += 1
  } else if @digits != "" {
    for id in [17, 18] { @lines += "{id} {@digits} E {ending}\n" }
  }

  self = Expected { lines: @lines, drops: @drops }
}

fn Expected.type_in(edit self, buttons: Str, has_waited: Bool) {
  for button in buttons.chars {
    match button {
      '#' => @end("pound")
      '*' => self = Expected { lines: @lines, drops: @drops }
      else => {
        @digits.push_char(button)
        @is_spoiled = @is_spoiled or has_waited
      }
    }
  }
}

const pauses: List<Duration> = [0s, 499ms, 1_001ms, 6s]
const typings: List<Text> = ["", "1", "23", "#", "4#", "*", "*5", "6#7"]

test "whenever the collector is paused, the checker gets just the entries that weren't spoiled" (
  _run: u32,
) {
  with_server(["--max-digits", "255"], () => {
    since = checkpoint()
    var sequence: u32 = 0, expected = Expected {}, received = ""
    for _ in 0..5 {
      // The pause begins at any point in the collector's own waits.
      wait(Sim.below(300) * 1ms)
      time = sim.one_of(pauses)
      during = if time == 0s { "" } else { sim.one_of(typings) }
      pause(time, () => type_at_once([17, 18], edit sequence, during))
      if time > 1s and expected.digits != "" { expected.is_spoiled = true }
      if time > 5s { expected.end("timeout") }
      expected.type_in(during, has_waited: time > 1s)

      // There's always a press here, so only the long waits last until a timeout.
      wait(10ms)
      later = sim.one_of(typings[1..])
      type_at_once([17, 18], edit sequence, later)
      expected.type_in(later, has_waited: false)
      received += all_entries(300ms)
      if Sim.below(4) == 0 {
        received += all_entries(6s)
        expected.end("timeout")
      }

      expect received == expected.lines
    }

    expect since.log_lines()
      == List.filled(expected.drops, [spoiled, spoiled.replace("17", "18")]).flat_map(pair => pair)
  })
}

test "an entry times out though its keypad has gone silent" {
  with_server(["--entry-timeout", "2s"], () => {
    var keypad = plain_keypad()
    send_slowly(keypad.typing("12"))
    expect next_entries(1900ms) == ""
    expect next_entries(200ms) == "17 12 E timeout\n"
    send_slowly(keypad.typing("3#"))
    expect next_entries() == "17 3 E pound\n"
  })
}

test "the debounce count and the maximum come from the options" {
  with_server(["--debounce", "2", "--max-digits", "2"], () => {
    since = checkpoint()
    var keypad = plain_keypad()
    send_slowly(keypad.typing("123#"))
    expect next_entries() == ""
    expect since.was_logged("dropped an entry with too many digits device=17")

    for (buttons, scans) in [("1", 2), ("2", 1), ("34", 9), ("5", 9), ("#", 2)] {
      send_slowly(keypad.holding(buttons, scans))
    }

    expect next_entries() == "17 15 E pound\n"
  })
}

test "by default a press takes 3 scans, a PIN has up to 8 digits, and an entry lasts 5 seconds" {
  with_server(scenario: () => {
    var keypad = plain_keypad()
    send_slowly(keypad.typing("123456789#"))
    send_slowly(keypad.holding("9", 2))
    send_slowly(keypad.typing("12345678"))
    expect next_entries(4_900ms) == ""
    expect next_entries(200ms) == "17 12345678 E timeout\n"
  })
}

test "an eviction is logged, and the evicted keypad's unfinished entry is dropped" {
  with_server(["--max-devices", "2"], () => {
    since = checkpoint()
    for id in 1..=3 {
      var keypad = plain_keypad(u32(id))
      send_slowly(keypad.typing(if id == 2 { "*" } else { "7" }))
    }

    expect since.log_lines() == ["warn: evicted the longest-silent device device=1 for=3"]
    expect next_entries(10s) == "3 7 E timeout\n"
    expect next_entries(10s) == ""
  })
}

test "a malformed datagram is logged, whatever its size" {
  with_server(scenario: () => {
    since = checkpoint()
    send_slowly([encode(Scan { device: 1, sequence: 1, bitmap: 0 })])
    expect since.log_lines().is_empty()

    for size in [1, 14, 65_507] {
      send_slowly([List.filled(size, u8(0))])
      expect since.log_lines().last() is some(line) and line.ends_with("size={size}")
    }

    expect since.log_lines().count(line => line.contains("discarded a malformed datagram")) == 3
  })
}

test "SIGTERM stops the server at once, and an unfinished entry isn't handed over" {
  with_server(scenario: () => {
    var keypad = plain_keypad()
    send_slowly(keypad.typing("12"))
    since = checkpoint()
    send_sigterm()
    expect since.exit_codes() == [0] and checkpoint().at - since.at < 1000
    expect next_entries() == ""
  })
}

test "SIGTERM waits for a checker that's down, until an entry that had ended is too old" {
  with_server(scenario: () => {
    close("checker")
    var keypad = plain_keypad()
    send_slowly(keypad.typing("12#"))
    since = checkpoint()
    send_sigterm()
    expect since.exit_codes() == [0] and 4_900 < checkpoint().at - since.at < 5_500
    expect since.log_lines()
      == ["warn: dropped entries that couldn't reach the checker in time count=1"]
  })
}

test "an option that's out of range is refused" {
  scenarios.run(main, autostart: false, () => {
    for option in [
      "--debounce 0",
      "--debounce 256",
      "--max-digits 0",
      "--max-digits 256",
      "--max-devices 0",
      "--max-devices 1000001",
      "--entry-timeout 0s",
    ] {
      refusal = scenarios.run_command("{addresses.join(" ")} {option}")
      expect refusal.exit_code == 2 and refusal.stderr.contains(option.cut(' ').0)
    }
  })
}

test "a count that's too large is refused with its real range" {
  option = each("--debounce", "--max-digits")
  scenarios.run(main, autostart: false, () => {
    refusal = scenarios.run_command("{addresses.join(" ")} {option} 256")
    expect refusal.exit_code == 2 and refusal.stderr.contains("{option} must be 1 to 255\n")
  })
}

test "each whole-number option accepts just the range that its help and its refusals give" {
  scenarios.run(main, autostart: false, () => {
    helps = scenarios.run_command("--help").stdout.lines().filter(line => line.contains(" N "))
    expect helps.size == 3
    for help in helps {
      option = help.words().list()[0]
      command = "{addresses.join(" ")} {option}"
      message = scenarios.run_command("{command} 1000000000").stderr
      [.., from, "to", to] = message.words().list() else panic("no range in {message}")
      low = from.to_int() else panic("no range in {message}")
      high = to.to_int() else panic("no range in {message}")

      for value in [low, high] {
        process = scenarios.start_command("{command} {value}")
        expect process.wait_for_exit(1s) is none
        process.signal(:term)
        expect process.wait_for_exit(1s) == 0
      }

      for value in [-1, low - 1, high + 1] {
        refusal = scenarios.run_command("{command} {value}")
        expect refusal.exit_code == 2 and refusal.stderr == message
      }

      expect help.contains("({low} to {high})")
    }
  })
}

test "the table holds 65,536 devices by default" {
  scenarios.run(main, autostart: false, () => {
    help = scenarios.run_command("--help").stdout
    expect help.lines()
      .any(line => line.contains("--max-devices") and line.ends_with("(65536 by default)"))
  })
}

test "each run has its own hash key" { expect new_hash_key() != new_hash_key() }

test "without keys, SIGHUP is logged and changes nothing" {
  with_server(scenario: () => {
    since = checkpoint()
    var keypad = plain_keypad()
    send_slowly(keypad.typing("12"))
    reload_config([])
    send_slowly(keypad.typing("34#"))
    expect next_entries() == "17 1234 E pound\n"
    expect since.log_lines() == ["warn: ignored SIGHUP, since there's no --keys"]
  })
}

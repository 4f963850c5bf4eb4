// Several keypads type at once, while their buttons bounce and their datagrams are repeated,
// replayed and reordered. test_peers only dials over TCP, so it plays the checker, and `play` sends
// the keypads' scripts over UDP.
import fake_net { Network }
import queue
import settings
import sim
import system
import test_peers { Server, Step, with_peers }
import ./checker { Ending, Outbox }
import ./collector { Collector, Settings }
import ./keypads { closed, encode, key_from, key_line, sealed, with_e_for_expiry }
import ./pin { Pin }
import ./saver { Saver }
import ./wire { Scan }
import ./state

// Every keypad counts from here, so its number wraps partway through.
const first_sequence: u32 = 0xffff_ffe0

const typed: List<(DeviceId, Text)> = [(1, "114#"), (2, "90#"), (3, "7")]
const expected_lines: List<Text> = ["1 114 E pound", "2 90 E pound", "3 7 E timeout"]

fn new_table(debounce: u8) -> Collector {
  Collector.new(Settings { max_devices: 3, debounce, max_digits: 4, entry_timeout: 1s }, [7; 16])
}

with fake_net,
  Devices = new_table(debounce: 3),
  Outbox = checker.new_outbox(),
  Log = system.FakeLog.new()

with Saver = saver.SaveQueue.new(), Reloads = reload.Mailbox.new()

// The furthest that each device's number has been from `first_sequence`.
type Record { furthest: Map<DeviceId, u32> = Map() }

fn Record.note(edit self, id: DeviceId, sequence: u32) {
  @furthest[id] = max(sequence -% first_sequence, @furthest.get(id) else 0)
}

shared port Progress = Record { note }

with Progress = Record {}

// Wraps the table, and notes the number of each scan that it accepts.
type Watched {}

Watched is Devices {
  forward spoil_unfinished_entries, time_out, next_deadline, mark_of, typists, remove, resume

  fn receive(self, scan: Scan, now: MonotonicTime, has_waited: Bool) -> Outcome {
    outcome = Devices.receive(scan, now, has_waited)
    if outcome.effect is not :stale { Progress.note(scan.device, scan.sequence) }
    outcome
  }
}

// This runs at every step, so it reads the table directly. Calls through the port would leave a
// simulation time for fewer faults. A device is ahead of its record until its scan is noted.
fn no_sequence_went_back() -> Bool {
  Progress.furthest.all((id, furthest) => {
    Devices.device(id)?.last_sequence is some(last) and last -% first_sequence >= furthest
  })
}

// A scan every 10 ms. Each button bounces as it closes and opens, and is brushed along with the 5.
// Every third scan is sent twice, and is followed by a replay of one from the button before.
fn script(device: DeviceId, buttons: Str) -> List<Step> {
  var datagrams = List<List<u8>>(), steps = List<Step>()
  for at in 0..buttons.size {
    button = buttons[at..at + 1]
    for shape in "b.bbbbbbbb++.b........".bytes {
      bitmap = closed(match shape {
        'b' => button
        '+' => "{button}5"
        else => ""
      })

      count = datagrams.size
      datagrams.push(encode(Scan { device, sequence: first_sequence +% u32(count), bitmap }))
      steps.push(Step { after_ms: 10, action: :send(datagrams[count]) })
      if count % 3 == 0 {
        steps.push(Step { action: :send(datagrams[count]) })
        steps.push(Step { action: :send(datagrams[max(count - 14, 0)]) })
      }
    }
  }

  steps
}

fn play(steps: [Step]) {
  :ok(socket) = Udp.connect("127.0.0.1", 8090) else return
  for step in steps {
    :send(datagram) = step.action else panic("a keypad only sends")
    if step.after_ms > 0 { _ = tasks.sleep(step.after_ms * 1ms) }
    _ = Udp.write(socket, datagram)
  }
}

fn serve_keypads(socket: net.Socket) {
  _ = tasks.cancel_when(
    () => with Devices = Watched {} { collect(socket, Clock.monotonic()) },
    () => {
      _ = tasks.map(typed, ((device, buttons)) => play(script(device, buttons)))
      _ = tasks.sleep(2s)
    },
  )
  checker.close_outbox()
}

// Returns the lines that the checker got, in order of device.
fn run_keypads(socket: net.Socket) -> List<Text> {
  address = settings.parse_peer("127.0.0.1:7001") else panic("that is an address")
  var lines = List<Text>()
  outcome = with_peers(
    1h,
    [Server { port: 7001 }],
    [],
    (event, received) => {
      while test_peers.read_line(edit received) is some(line) {
        lines.push(with_e_for_expiry(line.utf8_lossy()))
      }

      if event.kind is :ended { [Step { action: :close }] } else { [] }
    },
    () => tasks.all(() => serve_keypads(socket), () => checker.deliver(address)),
  )
  expect outcome.result is not none
  lines.sorted_by(line => line[0])
}

test "every PIN arrives once, and no sequence number goes back" {
  // Longer delays at every wait would add up to a real timeout between two presses.
  sim.set_max_delay(1ms)

  // With these delays a scan can overtake the one before it, so at least every other is accepted.
  Network.set_faults(fake_net.Faults {
    ..fake_net.no_faults,
    duplicates_per_1000: 200,
    max_datagram_delay_ms: each(0, 15),
  })

  socket = net.listen_udp("127.0.0.1", 8090)
  lines = always(no_sequence_went_back, () => simulate(only: [], () => run_keypads(socket)))
  expect lines == expected_lines
  expect Progress.furthest.values().sorted() == [21, 65, 87]
}

fn is_subsequence(part: [u8], whole: [u8]) -> Bool {
  var matched = 0
  for byte in whole {
    if part.get(matched) == byte { matched += 1 }
  }

  matched == part.size
}

test "whatever is lost or fails, no digit is made up or doubled, and no number goes back" {
  Network.set_faults(fake_net.Faults {
    losses_per_1000: 200,
    duplicates_per_1000: 200,
    max_datagram_delay_ms: each(15, 200),
    resets_per_1000: 200,
    refusals_per_1000: 200,
  })

  socket = net.listen_udp("127.0.0.1", 8090)
  lines = always(no_sequence_went_back, () => simulate(() => run_keypads(socket)))
  for (device, buttons) in typed {
    pins = lines.filter(line => line.starts_with("{device} ")).map(line => line.words().list()[1])
    expect is_subsequence(pins.join(""), buttons)
  }
}

// Wraps a table so that it never asks to be woken, as when the process doesn't get to run at a
// deadline.
type Oversleeping {}

Oversleeping is Devices {
  forward receive, spoil_unfinished_entries, time_out, mark_of, typists, remove, resume

  fn next_deadline(self) -> MonotonicTime? { none }
}

fn press(after_ms: Int, device: DeviceId, sequence: u32, button: Str) -> Step {
  Step { after_ms, action: :send(encode(Scan { device, sequence, bitmap: closed(button) })) }
}

test "a late press doesn't join an overdue entry, even if it's what wakes the server"
    with Devices = new_table(debounce: 1), Devices = Oversleeping {} {
  Network.set_faults(fake_net.no_faults)
  socket = net.listen_udp("127.0.0.1", 8090)
  _ = tasks.cancel_when(
    () => collect(socket, Clock.monotonic()),
    () => {
      play([
        press(0, 1, 1, "1"),
        press(10, 2, 1, "2"),
        press(2_000, 2, 2, "3"),
        press(10, 2, 3, "#"),
      ])
      _ = tasks.sleep(100ms)
    },
  )

  :ok(entries) =
    queue.pop_many<Completed>(request => Outbox.handle(request), 10) else panic("there are entries")
  expect entries.map(entry => (entry.device, entry.pin, entry.ending))
    == [(1, Pin("1"), Ending.timeout), (2, Pin("2"), Ending.timeout), (2, Pin("3"), Ending.pound)]
}

test "the server gives up when its socket fails" {
  socket = net.listen_udp("127.0.0.1", 8090)
  Udp.receive.answer_next(each(:closed, :malformed))
  expect not collect(socket, Clock.monotonic())
}

test "the server gives up when its socket fails after a hold-up" {
  socket = net.listen_udp("127.0.0.1", 8090)
  Udp.receive_now.answer_next(:closed)
  expect not collect(socket, Clock.monotonic() - 2s)
}

test "scans that waited for the server to start are spoiled too" {
  Network.set_faults(fake_net.no_faults)
  started_at = Clock.monotonic()
  socket = net.listen_udp("127.0.0.1", 8090)
  play(List.filled_by(6, at => press(1, 1, u32(at), if at < 3 { "1" } else { "#" })))
  _ = tasks.sleep(2s)
  _ = tasks.cancel_when(() => collect(socket, started_at), () => { _ = tasks.sleep(100ms) })
  expect Outbox.handle never called
  expect Log.lines
    == ["warn: dropped an entry that was being typed while the collector was held up device=1"]
}

test "with keys, only a sealed scan reaches the table, and the log says why the others didn't" {
  Network.set_faults(fake_net.no_faults)
  socket = net.listen_udp("127.0.0.1", 8090)
  keys = keyring.parse(key_line(17, 0), 1)
  scan = Scan { device: 17, boot: 2, sequence: 9, bitmap: closed("5") }
  datagrams = [
    encode(scan),
    sealed(Scan { ..scan, device: 18 }, key_from(0)),
    sealed(scan, key_from(32)),
    sealed(scan, key_from(0)),
    sealed(Scan { ..scan, boot: 1 }, key_from(0)),
    sealed(Scan { ..scan, boot: 3 }, key_from(0)),
  ]

  _ = tasks.cancel_when(
    () => collect(socket, Clock.monotonic(), Roster.new(keys, state.FileMarks.new())),
    () => {
      play(datagrams.map(datagram => Step { after_ms: 1, action: :send(datagram) }))
      _ = tasks.sleep(100ms)
    },
  )

  expect Devices.receive.calls.map(call => call.args.scan.boot) == [2, 1, 3]
  from = `from="127.0.0.1:40001"`
  expect Log.lines == [
    "warn: discarded a malformed datagram {from} size=14",
    "warn: discarded a datagram from an unlisted id {from} device=18",
    "warn: discarded a datagram with a wrong seal {from} device=17",
    "warn: discarded a stale or repeated datagram {from} device=17 boot=1 sequence=9",
    "warn: a keypad has rebooted device=17 boot=3",
  ]
}

// Runs the server with these keys until `scenario` ends.
fn with_keys(file: Str, scenario: concurrent fn()) {
  Network.set_faults(fake_net.no_faults)
  socket = net.listen_udp("127.0.0.1", 8090)
  _ = tasks.cancel_when(
    () => collect(
      socket,
      Clock.monotonic(),
      Roster.new(keyring.parse(file, 3), state.FileMarks.new()),
    ),
    scenario,
  )
}

fn sealed_press(device: u8, sequence: u32, button: Str) -> Step {
  scan = Scan { device, sequence, bitmap: closed(button) }
  Step { after_ms: 1, action: :send(sealed(scan, key_from(device))) }
}

fn key_lines(devices: [u8]) -> Text { devices.map(device => key_line(device, device)).join("") }

fn reload_with(devices: [u8]) -> roster.Changes? {
  reload.put_in_force(keyring.parse(key_lines(devices), 3))
}

test "a keypad that's shut out loses its entry, unless that had timed out unnoticed"
    with Devices = new_table(debounce: 1), Devices = Oversleeping {} {
  (after, is_overdue) = each((850ms, false), (950ms, true))
  with_keys(key_lines([1, 2]), () => {
    play([sealed_press(1, 1, "5")])
    _ = tasks.sleep(after)
    expect reload_with([2]) == roster.Changes { removed: 1 }
    _ = tasks.sleep(2s)
  })

  [ended] = Saver.add.calls.map(call => call.args.ended) else panic("one mark is saved")
  expect ended.entry?.pin == if is_overdue { Pin("5") } else { none }
  expect Log.lines
    == if is_overdue {
      []
    } else {
      ["warn: dropped an entry that was being typed when its keypad was shut out device=1"]
    }
}

test "keypads that take the place of others in a full table evict nobody"
    with Devices = new_table(debounce: 1), Devices = Oversleeping {} {
  with_keys(key_lines([1, 2, 3]), () => {
    play([sealed_press(1, 1, "5"), sealed_press(2, 1, ""), sealed_press(3, 1, "")])
    for sequence, others in [[4, 5], [2, 3], [5, 2]] {
      listed = others.map(device => u8(device))
      expect reload_with([1] + listed) is not none
      play(listed.map(device => sealed_press(device, u32(2 + sequence), "")))
    }

    play([sealed_press(1, 2, "#")])
    _ = tasks.sleep(10ms)
  })

  expect Saver.add.calls.map(call => call.args.ended).map(ended => ended.entry?.pin) == [Pin("5")]
  expect Log.lines.is_empty()
}

test "a reload lets waiting scans go first, but doesn't wait for the end of a flood" {
  Network.set_faults(fake_net.no_faults)
  socket = net.listen_udp("127.0.0.1", 8090)
  others = List.filled_by(600, at => "{100 + at} {(0xabc000 + at).hex(64)}\n").join("")
  listed = Roster.new(keyring.parse(key_lines([1]) + others, 601), state.FileMarks.new())
  play(List.filled_by(200, at => Step { ..sealed_press(1, u32(at), ""), after_ms: 0 }))
  Reloads.offer(keyring.parse(key_lines([2]), 1))
  _ = tasks.cancel_when(
    () => collect(socket, Clock.monotonic(), listed),
    () => { _ = tasks.sleep(100ms) },
  )

  // Keypad 1 is shut out last, in the third turn.
  expect Devices.receive.calls.size == 1 + 2 * 32 and Reloads.finish called
}

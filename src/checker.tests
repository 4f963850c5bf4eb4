import fake_net { ConnectOutcome, Network }
import system
import test_peers { Server, Step, with_peers }
import ./keypads { just_ended }

with fake_net, Outbox = new_outbox(), Log = system.FakeLog.new()

const checker_port = 7001

fn submit_pin(device: DeviceId, digits: Str, ending: Ending = :pound) {
  expect submit(just_ended(device, digits, ending))
}

// Runs `producer` beside the delivery, and returns the lines that the checker got. The checker
// takes the steps in `on_open` when a connection opens and those in `reply` after each line, and
// closes `linger_ms` after the last.
fn lines_received(
  server: Server,
  reply: [Step] = [],
  linger_ms: Int = 0,
  on_open: [Step] = [],
  producer: concurrent fn(),
) -> List<Text> {
  checker = settings.parse_peer("127.0.0.1:7001") else panic("that is an address")
  var lines = List<Text>()
  outcome = with_peers(
    60s,
    [server],
    [],
    (event, received) => {
      var steps = List<Step>()
      if event.kind is :opened { steps.extend(on_open) }
      while test_peers.read_line(edit received) is some(line) {
        lines.push(line.utf8_lossy())
        steps.extend(reply)
      }

      if event.kind is :ended { steps.push(Step { after_ms: linger_ms, action: :close }) }
      steps
    },
    () => {
      _ = tasks.all(
        () => deliver(checker),
        () => {
          producer()
          close_outbox()
        },
      )
      true
    },
  )
  expect outcome.result == true
  lines
}

fn two_entries_apart() {
  submit_pin(1, "0042")
  _ = tasks.sleep(3s)
  submit_pin(0xffff_ffff, "7", :timeout)
}

const both_lines: List<Text> = ["1 0042 5000 pound", "4294967295 7 5000 timeout"]

// The tests compare whole lines of the log, so that none can carry a PIN in any form.
const too_old = "warn: dropped entries that couldn't reach the checker in time count=1"

fn maybe_missed(reason: Str, count: Int = 1) -> Text {
  "warn: the checker may have missed entries count={count} reason={reason}"
}

test "each entry is a line, whether or not the checker replies" {
  reply: List<Step> = each([], [test_peers.send(0, "ok\n")])
  expect lines_received(Server { port: checker_port }, reply, producer: two_entries_apart)
    == both_lines
  expect Log.lines.is_empty()
}

test "entries wait for a checker that's restarting" {
  server = Server { port: checker_port, opens_at_ms: 4_500 }
  expect lines_received(server, producer: two_entries_apart) == both_lines
}

test "an entry that has waited over five seconds is dropped" {
  server = Server { port: checker_port, opens_at_ms: 5_100 }
  expect lines_received(server, producer: two_entries_apart) == both_lines[1..]
  expect Log.lines == [too_old]
}

test "a checker that never answers doesn't keep the delivery from ending" {
  server = Server { port: checker_port, dials: [:silent] }
  expect lines_received(server, producer: two_entries_apart).is_empty()
  expect Log.lines == [too_old, too_old]
}

test "a checker that takes up to three seconds to reach gets each entry once" {
  server = Server { port: checker_port, dials: [:delay(each(1_100, 2_000, 3_000))] }
  expect lines_received(server, producer: two_entries_apart) == both_lines
  expect Log.lines.is_empty()
}

test "a checker that takes six seconds to reach gets nothing" {
  submit_pin(1, "1234")
  server = Server { port: checker_port, dials: [:delay(6_000)] }
  expect lines_received(server, producer: () => {}).is_empty()
  expect Log.lines == [too_old]
}

// Times are in tenths of a second.
type ConnectTime = Int where 0 <= it <= 30
type Time = Int where 0 <= it <= 90
type Times = List<Time> where it.size <= 6

test "whenever the checker comes back, and however slowly, it gets each entry that's in time" (
  endings: Times,
  back_at: Time,
  connect_time: ConnectTime,
) {
  while_down: ConnectOutcome = each(:silent, :refused(:not_listening))
  when_up: ConnectOutcome = :delay(connect_time * 100)
  server = Server { port: checker_port, dials: [if back_at > 0 { while_down } else { when_up }] }
  ended_at = endings.sorted()
  lines = lines_received(server, producer: () => {
    started = Clock.monotonic()
    for time in 0..=90 {
      _ = tasks.sleep(started + time * 100ms - Clock.monotonic())
      if time == back_at { Network.dials(checker_port, 0, [when_up]) }
      for device in 0..ended_at.size {
        if ended_at[device] == time { submit_pin(u32(device), "1") }
      }
    }
  })

  // The collector may take a quarter of a second to find that the checker is back.
  var expected = List<Text>()
  for device, time in ended_at {
    line = "{device} 1 5000 pound"
    age = max(time, back_at) + connect_time - time
    if age <= 47 or (age <= 50 and lines.has(line)) { expected.push(line) }
  }

  expect lines == expected
  dropped = Log.lines.filter_map(line => line.cut_text(" in time count=").1?.to_int())
  expect dropped.size == Log.lines.size and dropped.sum() == ended_at.size - lines.size
}

test "a checker that's slow to reach gets the whole of any backlog" {
  count = each(2, max_batch_size + 1, outbox_size)
  for device in 0..count { submit_pin(u32(device), "1") }
  server = Server { port: checker_port, dials: [:delay(each(240, 260, 900, 3_000))] }
  expect lines_received(server, producer: () => {})
    == List.filled_by(count, device => "{device} 1 5000 pound")
}

test "an entry isn't sent again when the checker resets the connection" {
  reply = [Step { action: :reset }]
  expect lines_received(Server { port: checker_port }, reply, producer: two_entries_apart)
    == both_lines
  expect Log.lines == List.filled(2, maybe_missed("the connection was lost"))
}

test "a checker that echoes an entry and stays connected is left, and its reply isn't logged" {
  reply = [test_peers.send(0, "1 0042 5000 pound\n")]
  expect lines_received(
    Server { port: checker_port },
    reply,
    linger_ms: 10_000,
    producer: two_entries_apart,
  ) == both_lines
  expect Log.lines == List.filled(2, maybe_missed("the peer timed out"))
}

test "a checker has one second to close its connection" {
  (linger_ms, logged) = each((950, 0), (1_050, 2))
  expect lines_received(
    Server { port: checker_port },
    linger_ms: linger_ms,
    producer: two_entries_apart,
  ) == both_lines
  expect Log.lines == List.filled(logged, maybe_missed("the peer timed out"))
}

test "a full outbox refuses an entry" {
  for _ in 0..outbox_size { submit_pin(1, "1") }
  expect not submit(just_ended(2, "2"))
}

test "a backlog for a checker that never answers is dropped without a wait for each batch" {
  for _ in 0..outbox_size { submit_pin(1, "1") }
  started = Clock.monotonic()
  expect lines_received(Server { port: checker_port, dials: [:silent] }, producer: () => {})
    .is_empty()
  expect Clock.monotonic() - started < 7s
}

test "a backlog of several batches arrives whole, once and in order" {
  count = 2 * max_batch_size + 1
  for device in 0..count { submit_pin(u32(device), "1") }
  expect lines_received(Server { port: checker_port }, producer: () => {})
    == List.filled_by(count, device => "{device} 1 5000 pound")
}

test "only the entries of a batch that are too old are dropped" {
  submit_pin(1, "1")
  _ = tasks.sleep(1s)
  submit_pin(2, "2")
  server = Server { port: checker_port, opens_at_ms: 4_500 }
  expect lines_received(server, producer: () => {}) == ["2 2 5000 pound"]
  expect Log.lines == [too_old]
}

test "an entry that gets too old while its connection opens is dropped" {
  submit_pin(1, "1")
  _ = tasks.sleep(4_500ms)
  server = Server { port: checker_port, dials: [:delay(900)] }
  expect lines_received(server, producer: () => {}).is_empty()
  expect Log.lines == [too_old]
}

test "a batch that's cut off partway isn't sent again, and doesn't hold up the next" {
  longest = "7".repeat(255)
  for device in 0..max_batch_size { submit_pin(u32(device), longest) }
  submit_pin(9_999, "5")
  lines =
    lines_received(Server { port: checker_port }, [Step { action: :reset }], producer: () => {})
  expect 1 < lines.size < max_batch_size
  expect lines
    == List.filled_by(lines.size - 1, device => "{device} {longest} 5000 pound")
      + ["9999 5 5000 pound"]
  expect Log.lines == [
    maybe_missed("the connection is closed for writing", count: max_batch_size),
    maybe_missed("the connection was lost"),
  ]
}

// The simulated network says that every write is acknowledged at once. With this, none is until the
// stall is over.
type Stalled { until: MonotonicTime }

Stalled is Net {
  forward listen,
    listen_as,
    accept,
    connect,
    connect_public,
    read,
    write,
    write_pieces,
    write_counted,
    read_some,
    peek,
    write_some,
    wait_for_any,
    wait_for_close,
    bytes_written,
    peer_key,
    cancel_on_close,
    shutdown,
    cancel_holder,
    close,
    reset_on_close,
    is_open,
    keep_open,
    attach_to_task

  fn unacked_bytes(self, connection: net.Conn) -> Int {
    if Clock.monotonic() < @until { Net.bytes_written(connection) } else { 0 }
  }
}

test "an entry whose connection stalls arrives if it's still in time, and otherwise never" {
  waited_ms = each(0, 3_000)
  stall_ms = each(500, 1_900, 2_100, 4_900, 5_100, 30_000)
  shuts_down_first = each(false, true)

  submit_pin(1, "1")
  _ = tasks.sleep(waited_ms * 1ms)
  var on_open: List<Step> = if shuts_down_first { [Step { action: :shutdown }] } else { [] }
  on_open.push(Step { action: :limit_reads(0, 1) })
  on_open.push(Step { after_ms: stall_ms, action: :limit_reads(1_000, 1) })
  lines = with Net = Stalled { until: Clock.monotonic() + stall_ms * 1ms } {
    lines_received(Server { port: checker_port }, on_open: on_open, producer: () => {})
  }

  expect lines == if waited_ms + stall_ms < 5_000 { ["1 1 5000 pound"] } else { [] }
}

test "a stalled connection that breaks is logged once, and isn't waited for" {
  submit_pin(1, "1")
  started = Clock.monotonic()
  on_open = [Step { action: :limit_reads(0, 1) }, Step { after_ms: 1_500, action: :reset }]
  lines = with Net = Stalled { until: started + 30s } {
    lines_received(Server { port: checker_port }, on_open: on_open, producer: () => {})
  }

  expect lines.is_empty() and Clock.monotonic() - started < 2s
  expect Log.lines == [maybe_missed("the peer timed out")]
}

test "a checker that resets every connection doesn't flood the log" {
  lines = lines_received(Server { port: checker_port }, [Step { action: :reset }], producer: () => {
    for _ in 0..500 {
      submit_pin(1, "1")
      _ = tasks.sleep(20ms)
    }

    // This one's line is logged, with the last count of those that were skipped.
    _ = tasks.sleep(1s)
    submit_pin(1, "1")
  })

  // The flood took 10 seconds, so there's room for the burst and 100 more.
  expect lines.size == 501 and 190 <= Log.lines.size - 1 <= 200
  skipped = Log.lines.filter_map(line => line.cut_text(" skipped=").1?.to_int())
  expect Log.lines.size + skipped.sum() == 501
}

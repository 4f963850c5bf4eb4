import fake_net
import system
import test_peers { Server, Step, with_peers }

with fake_net, Outbox = new_outbox(), Log = system.FakeLog.new()

const checker_port = 7001

fn submit_pin(device: DeviceId, digits: Str, ending: Ending = :pound) {
  expect submit(Completed { device, pin: Pin(digits), ending, ended_at: Clock.monotonic() })
}

// Runs `producer` beside the delivery, and returns the lines that the checker got. The checker
// takes the steps in `reply` after each line.
fn lines_received(server: Server, reply: [Step] = [], producer: concurrent fn()) -> List<Text> {
  checker = settings.parse_peer("127.0.0.1:7001") else panic("that is an address")
  var lines = List<Text>()
  outcome = with_peers(
    60s,
    [server],
    [],
    (event, received) => {
      var steps = List<Step>()
      while test_peers.read_line(edit received) is some(line) {
        lines.push(line.utf8_lossy())
        steps.extend(reply)
      }

      if event.kind is :ended { steps.push(Step { action: :close }) }
      steps
    },
    () => {
      _ = tasks.all(
        () => deliver(checker),
        () => {
          producer()
          close_outbox()
        },
      )
      true
    },
  )
  expect outcome.result == true
  lines
}

fn two_entries_apart() {
  submit_pin(1, "0042")
  _ = tasks.sleep(3s)
  submit_pin(0xffff_ffff, "7", :timeout)
}

const both_lines: List<Text> = ["1 0042 pound", "4294967295 7 timeout"]

fn warnings(text: Str) -> Int { Log.lines.count(line => line.contains(text)) }

test "each entry is a line, whether or not the checker replies" {
  reply: List<Step> = each([], [test_peers.send(0, "ok\n")])
  expect lines_received(Server { port: checker_port }, reply, two_entries_apart) == both_lines
  expect warnings("") == 0
}

test "entries wait for a checker that's restarting" {
  server = Server { port: checker_port, opens_at_ms: 4_500 }
  expect lines_received(server, producer: two_entries_apart) == both_lines
}

test "an entry that has waited over five seconds is dropped" {
  server = Server { port: checker_port, opens_at_ms: 5_100 }
  expect lines_received(server, producer: two_entries_apart) == both_lines[1..]
  expect warnings("couldn't reach the checker in time count=1") == 1
}

test "a checker that never answers doesn't keep the delivery from ending" {
  server = Server { port: checker_port, dials: [:silent] }
  expect lines_received(server, producer: two_entries_apart).is_empty()
  expect warnings("couldn't reach the checker in time count=1") == 2
}

test "an entry isn't sent again when the checker resets the connection" {
  reply = [Step { action: :reset }]
  expect lines_received(Server { port: checker_port }, reply, two_entries_apart) == both_lines
  expect warnings("the checker may have missed entries") == 2
}

test "a full outbox refuses an entry" {
  for _ in 0..outbox_size { submit_pin(1, "1") }
  expect not submit(Completed {
    device: 2,
    pin: Pin("2"),
    ending: :pound,
    ended_at: Clock.monotonic(),
  })
}

test "a backlog for a checker that never answers is dropped without a wait for each batch" {
  for _ in 0..outbox_size { submit_pin(1, "1") }
  started = Clock.monotonic()
  expect lines_received(Server { port: checker_port, dials: [:silent] }, producer: () => {})
    .is_empty()
  expect Clock.monotonic() - started < 7s
}

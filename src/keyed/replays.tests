// Faults and entries are drawn at random, and then the keypads' datagrams are replayed.
import sim
import tasks
import server/scenarios {
  DiskFault, close, listen_at, power_loss, reload_config, send_sigterm, set_disk_fault, start, wait,
  write_bytes, write_file,
}
import ./helpers { hold_up, keypad_23, only_17, only_23, reload, with_keys }
import ../keypads { Datagrams, Keypad }
import ../scenes { all_entries, both_keys, send }

with scenarios

// Returns every PIN's digits that the checker gets, even on a line that's cut off.
fn digits_received(silence: Duration = 500ms) -> Text {
  var digits = ""
  loop {
    reply = write_bytes("checker", [], silence)
    for line in reply.bytes().utf8_lossy().lines() { digits.add(line.words().get(1) else "") }
    if reply.is_closed() { close("checker") } else if reply.bytes().is_empty() { return digits }
  }
}

// Cuts the power, and replays the recordings, in which no digit is typed twice. `received` has the
// digits that the checker has got so far.
fn expect_no_digit_twice(take received: Text, recordings: [Datagrams], start_again: fn()) {
  received += digits_received(6s)
  power_loss()
  close("checker")  // It may be stuck on a connection that stalled.
  listen_at("checker", 7001)
  start_again()
  for recording in recordings { send(recording) }
  received += digits_received(6s)
  expect received.bytes.all(digit => received.bytes.count(other => other == digit) == 1)
}

test "whatever fails while two keypads type, no replay gives any part of an entry again" {
  with_keys(scenario: () => {
    var first = Keypad {}, second = keypad_23()
    recordings = [first.typing("12#"), second.typing("34#"), first.typing("56#")]
    var received = ""
    simulate(() => {
      _ = tasks.map(recordings[..2], recording => send(recording))
      received += digits_received()
      send(recordings[2])
      received += digits_received()
    })

    expect_no_digit_twice(received, recordings, start_again: () => start([]))
    send(first.typing("*78#"))
    expect all_entries() == "17 78 E pound\n"
  })
}

test "whatever fails while keypads come and go, no replay gives any part of an entry again" {
  with_keys(scenario: () => {
    var first = Keypad {}, second = keypad_23()
    recordings = [first.typing("12#"), second.typing("34#5")]
    var received = ""
    simulate(() => {
      for file in [only_17, both_keys, only_23] {
        _ = tasks.map(recordings, recording => send(recording))
        reload_config([("keys", file.bytes)])
        received += digits_received()
      }
    })

    expect_no_digit_twice(received, recordings, start_again: () => {
      write_file("keys", only_17)
      start([])
      _ = reload(both_keys)
    })

    send(second.typing("*78#"))
    expect all_entries() == "23 78 E pound\n"
  })
}

type Event =
  | digit
  | many_digits
  | pound
  | star
  | time_out
  | hold_up
  | reboot
  | shut_out
  | disk(Disk)

type Disk = working | full | broken | stalled

type Events = List<Event> where it.size <= 8

type Recovery = soon | later | much_later

// Returns what keypad 17 sent meanwhile.
fn Keypad.go_through(edit self, event: Event) -> Datagrams {
  var sent = Datagrams()
  match event {
    :digit => sent = @typing("5")
    :many_digits => sent = @typing("123456789")
    :pound => sent = @typing("#")
    :star => sent = @typing("*")
    :time_out => wait(5_100ms)
    :hold_up => hold_up()
    :reboot => {
      self = Keypad { boot: @boot + 1 }
      sent = @holding("")
    }
    :shut_out => for file in [only_23, both_keys] { _ = reload(file) }
    :disk(disk) => set_disk_fault(fault_for(disk), optional: true)
  }

  send(sent)
  sent
}

fn fault_for(disk: Disk) -> DiskFault {
  match disk {
    :working => :ok
    :full => :full
    :broken => :error
    :stalled => :stalled("var/state")
  }
}

// Leaves the disk as it is for this long, and then has it work for just long enough.
fn recover_after(time: Duration) {
  wait(time)
  set_disk_fault(:ok, optional: true)
  wait(300ms)
}

test "once an entry has ended and the disk works, no part of a recording brings it back" (
  disk: Disk,
  events: Events,
  recovery: Recovery,
) {
  with_keys(scenario: () => {
    var keypad = Keypad {}, recording = Datagrams()
    for event in [Event.disk(disk), :digit] + events { recording.append(keypad.go_through(event)) }

    if sim.one_of([Event.pound, :star, :time_out, :shut_out, none]) is some(ending) {
      recording.append(keypad.go_through(ending))
      recover_after([100ms, 5_500ms, 1m][Int(recovery)])
    } else {
      // It's left to a clean stop, which only waits 5 seconds for the disk.
      _ = tasks.all(send_sigterm, () => recover_after([0s, 100ms, 4_500ms][Int(recovery)]))
    }

    power_loss()
    _ = all_entries()

    // The replay leaves out any amount of the recording's start, and of its end.
    start([])
    from = Sim.below(recording.size)
    send(recording[from..recording.size - Sim.below(recording.size - from)])
    expect all_entries(6s) == ""

    send(keypad.holding("") + keypad.typing("78#"))
    expect all_entries() == "17 78 E pound\n"
  })
}

import tasks
import ./keypads { closed }
import ./pin { Pin }

fn new_collector(max_devices: MaxDevices) -> Collector {
  Collector.new(Settings { max_devices, debounce: 1, max_digits: 4, entry_timeout: 5s }, [7; 16])
}

fn Collector.hear(edit self, device: DeviceId, sequence: u32, buttons: Str = "") -> Outcome {
  @receive(Scan { device, sequence, bitmap: closed(buttons) }, Clock.monotonic(), has_waited: false)
}

fn timed_out(device: DeviceId, digits: Str, deadline: MonotonicTime) -> TimedOut {
  TimedOut { device, typed: :pin(Pin(digits)), deadline }
}

test "keypads that are used at the same time have their own entries and numbers" {
  var collector = new_collector(2)
  expect collector.hear(1, 500, "1").effect == :pressed(none)
  expect collector.hear(2, 7, "2").effect == :pressed(none)
  expect collector.hear(1, 501, "#").effect == :pressed(:pin(Pin("1")))
  expect collector.hear(2, 8, "#").effect == :pressed(:pin(Pin("2")))
}

test "a full table evicts the device that has been silent for longest" {
  var collector = new_collector(3)
  for id in [1, 2, 3, 1] {
    expect collector.hear(u32(id), u32(collector.devices.size)).evicted is none
  }

  expect collector.hear(4, 0).evicted == 2
  expect collector.hear(5, 0).evicted == 3
  expect collector.hear(6, 0).evicted == 1
}

test "a stale scan doesn't save a device from eviction" {
  var collector = new_collector(2)
  _ = collector.hear(1, 9)
  _ = collector.hear(2, 9)
  expect collector.hear(1, 9) == Outcome { effect: :stale }
  expect collector.hear(3, 9).evicted == 1
}

test "a newcomer inherits nothing from the device whose slot it takes" {
  var collector = new_collector(1)
  _ = collector.hear(1, 9, "5")
  expect collector.hear(2, 3, "5") == Outcome { effect: :pressed(none), evicted: 1 }
  expect collector.hear(2, 4, "#").effect == :pressed(:pin(Pin("5")))
}

test "a keypad that keeps scanning outlasts a flood of forged ids" {
  var collector = new_collector(100)
  for sequence, button in ["1", "2", "3", "4"] {
    _ = collector.hear(0, u32(sequence), button)
    for forged in 1..100 { _ = collector.hear(u32(sequence * 100 + forged), 0, "9") }
  }

  expect collector.hear(0, 4, "#").effect == :pressed(:pin(Pin("1234")))
  expect collector.devices.size == 100
}

test "an entry times out after its last press, whether or not its keypad keeps scanning" {
  var collector = new_collector(2)
  start = Clock.monotonic()
  _ = collector.hear(1, 0, "1")
  _ = collector.hear(2, 0, "2")
  _ = tasks.sleep(4s)
  _ = collector.hear(1, 1, "3")
  _ = collector.hear(2, 1, "2")

  expect collector.next_deadline() == start + 5s
  expect collector.time_out(start + 5s - 1us) is none
  expect collector.time_out(start + 5s) == timed_out(2, "2", start + 5s)
  expect collector.time_out(start + 5s) is none
  expect collector.time_out(start + 9s) == timed_out(1, "13", start + 9s)
  expect collector.next_deadline() is none
}

test "an entry that was ended, cleared or evicted doesn't time out" {
  var collector = new_collector(1)
  _ = collector.hear(1, 0, "1")
  (device, buttons) = each((1, "#"), (1, "*"), (2, ""))
  _ = collector.hear(u32(device), 1, buttons)
  expect collector.next_deadline() is none
}

test "a timeout of decades is kept exactly" {
  settings = Settings { max_devices: 1, debounce: 1, max_digits: 4, entry_timeout: forever }
  var collector = Collector.new(settings, [7; 16])
  _ = collector.hear(1, 0, "1")
  deadline = Clock.monotonic() + forever
  expect collector.time_out(deadline - 1us) is none
  expect collector.time_out(deadline) == timed_out(1, "1", deadline)
}

// Returns the table that the next run would start with.
fn Collector.restarted(self, id: DeviceId) -> Collector {
  var next = new_collector(2)
  next.resume(id, @mark_of(id) else panic("it has been heard"), Clock.monotonic())
  next
}

test "after a restart, scans up to the mark are stale, and the next press counts" {
  var collector = new_collector(2)
  _ = collector.hear(1, 8, "5")
  _ = collector.hear(1, 9, "#")
  expect collector.mark_of(1) == Mark { boot: 0, sequence: 9, is_button_held: false }

  collector = collector.restarted(1)
  expect collector.hear(1, 8, "5").effect == :stale and collector.hear(1, 9, "#").effect == :stale
  expect collector.hear(1, 10, "5").effect == :pressed(none)
  expect collector.hear(1, 11, "#").effect == :pressed(:pin(Pin("5")))
}

test "a button that was held at a timeout doesn't count again after a restart" {
  digit = each("1", "5", "0")
  var collector = new_collector(2)
  _ = collector.hear(1, 8, digit)
  _ = tasks.sleep(5s)
  expect collector.time_out(Clock.monotonic()) is not none
  expect collector.mark_of(1) == Mark { boot: 0, sequence: 8, is_button_held: true }

  collector = collector.restarted(1)
  for sequence, buttons in [digit, "{digit}9", digit, ""] {
    expect collector.hear(1, u32(9 + sequence), buttons).effect == :no_press
  }

  expect collector.hear(1, 13, digit).effect == :pressed(none)
  expect collector.hear(1, 14, "#").effect == :pressed(:pin(Pin(digit)))
}

test "a device that's removed loses its entry and makes room, and the others notice nothing" {
  gone = u32(each(1, 2, 3))
  var collector = new_collector(3)
  start = Clock.monotonic()
  for id in 1..=3 {
    _ = collector.hear(u32(id), 9, "{id}")
    _ = tasks.sleep(1s)
  }

  expect collector.remove(gone)
    == Removed { mark: Mark { boot: 0, sequence: 9, is_button_held: true }, had_entry: true }
  expect collector.remove(gone) is none
  expect collector.hear(4, 0).evicted is none

  for id in 1..=3 {
    if id == gone { continue }
    expect collector.hear(u32(id), 9).effect == :stale
    expect collector.time_out(start + 1m) == timed_out(u32(id), "{id}", start + 4s + 1s * id)
  }

  expect collector.time_out(start + 1m) is none
}

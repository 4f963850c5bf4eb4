import system
import ./checker { Outbox }
import ./collector { Collector, Settings }
import ./keypads { key_line }
import ./pin { Pin }
import ./wire { Scan }

const settings = Settings { max_devices: 1, debounce: 1, max_digits: 4, entry_timeout: 1s }

with Devices = Collector.new(settings, [7; 16]), Log = system.FakeLog.new()
with Outbox = checker.new_outbox(), Saver = saver.SaveQueue.new()

test "an entry that finds the outbox full is logged without its digits" {
  var warnings = Warnings.new()
  for _ in 0..=65_536 {
    now = Now { wall: Clock.now(), steady: Clock.monotonic() }
    end_entry(edit warnings, 17, :pin(Pin("9055")), :pound, now.steady, now, keyring: none)
  }

  expect Log.lines
    == ["warn: dropped an entry because too many are waiting for the checker device=17"]
}

test "an entry that finds the saver's queue full is logged without its digits" {
  var warnings = Warnings.new()
  keys = keyring.parse(key_line(17, 0), 1)
  now = Now { wall: Clock.now(), steady: Clock.monotonic() }
  _ = Devices.receive(Scan { device: 17, sequence: 1, bitmap: 0 }, now.steady, false)
  for _ in 0..=65_536 {
    end_entry(edit warnings, 17, :pin(Pin("9055")), :pound, now.steady, now, keys)
  }

  expect Outbox.handle never called
  expect Log.lines == ["warn: dropped an entry because too many are waiting to be saved device=17"]
}

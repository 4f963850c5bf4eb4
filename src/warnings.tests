import system
import tasks

with Log = system.FakeLog.new()

test "a flood of one warning is cut short and counted, and hides no other" {
  var warnings = Warnings.new()
  for _ in 0..1_000 { warnings.log(:stale, Clock.monotonic(), () => []) }
  expect Log.lines.size == 100

  warnings.log(:evicted, Clock.monotonic(), () => [("device", "7")])
  _ = tasks.sleep(1s)
  for _ in 0..2 { warnings.log(:stale, Clock.monotonic(), () => []) }
  expect Log.lines[100..] == [
    "warn: evicted the longest-silent device device=7",
    "warn: discarded a stale or repeated datagram skipped=900",
    "warn: discarded a stale or repeated datagram",
  ]
}

import io
import queue
import sim
import system { FakeDisk }
import ./checker { Outbox }
import ./keypads { fingerprint_of, just_ended }
import ./pin { Pin }

with Saver = SaveQueue.new(), Outbox = checker.new_outbox(), Log = system.FakeLog.new()
with Fs, Disk, FileInfo, FileControl = FakeDisk.new()

fn mark_at(sequence: u32) -> Mark { Mark { boot: 1, sequence, is_button_held: false } }

fn end_entry(device: DeviceId, sequence: u32, digits: Str) {
  entry = just_ended(device, digits)
  expect Saver.add(Ended { keypad: fingerprint_of(device), mark: mark_at(sequence), entry })
}

// Runs `producer` beside the saver, and returns the PINs that reached the outbox.
fn passed_on(producer: concurrent fn()) -> List<Pin> {
  io.make_folders("state")
  _ = tasks.all(
    () => save_marks("state", state.load("state")),
    () => { expect move_saved_to_outbox() },
    () => {
      producer()
      Saver.close(Clock.monotonic())
    },
  )

  queue.drain<Completed>(request => Outbox.handle(request)).map(entry => entry.pin)
}

fn saved(device: DeviceId) -> Mark? { state.load("state").get(fingerprint_of(device)) }

test "entries are passed on in order, and each keypad's last mark outlasts a power cut" {
  gap = each(0s, 1s)
  pins = passed_on(() => {
    for (device, sequence) in [(17, 1), (23, 2), (17, 3)] {
      end_entry(u32(device), u32(sequence), "{sequence}")
      _ = tasks.sleep(gap)
    }
  })

  Disk.restart(0)
  expect pins == [Pin("1"), Pin("2"), Pin("3")] and Log.lines.is_empty()
  expect saved(17) == mark_at(3) and saved(23) == mark_at(2)
}

test "an entry that gave no PIN has its mark saved" {
  expect passed_on(() => {
    expect Saver.add(Ended { keypad: fingerprint_of(17), mark: mark_at(7), entry: none })
  }).is_empty()

  expect saved(17) == mark_at(7)
}

test "one save keeps the marks of an id's old key and its new one" {
  _ = passed_on(() => {
    expect Saver.add(Ended { keypad: fingerprint_of(17), mark: mark_at(7), entry: none })
    expect Saver.add(Ended { keypad: fingerprint_of(17, 64), mark: mark_at(2), entry: none })
  })

  expect saved(17) == mark_at(7) and state.load("state").get(fingerprint_of(17, 64)) == mark_at(2)
}

test "a failed save is tried again every 250 ms, even once its entries are too old" {
  sim.set_max_delay(0ms)  // Otherwise each try takes 2 ms.
  pins = passed_on(() => {
    Disk.failing_syncs = 1_000
    end_entry(17, 1, "9055")
    _ = tasks.sleep(5_300ms)
    expect Log.lines.has("warn: dropped an entry that couldn't be saved in time device=17")
    failures_left = Disk.failing_syncs
    _ = tasks.sleep(1m)
    expect failures_left - Disk.failing_syncs == 240

    end_entry(23, 2, "3872")
    _ = tasks.sleep(4_500ms)
    Disk.failing_syncs = 0
  })

  expect pins == [Pin("3872")] and saved(17) == mark_at(1) and saved(23) == mark_at(2)
}

test "a full queue refuses a PIN, and still saves its mark" {
  pins = passed_on(() => {
    entry = just_ended(17, "1")
    first = Ended { keypad: fingerprint_of(17), mark: mark_at(1), entry }
    for _ in 0..max_queued_entries { expect Saver.add(first) }
    expect not Saver.add(Ended {
      keypad: fingerprint_of(23),
      mark: mark_at(2),
      entry: just_ended(23, "2"),
    })
  })

  expect pins == List.filled(65_536, Pin("1")) and saved(23) == mark_at(2)
}

test "the ends of very many dropped entries are all saved, and don't crowd out a PIN" {
  dropped = List.filled_by(70_000, at => {
    var fingerprint: Fingerprint = [0; 16]
    for place, byte in u32(at).be_bytes().reversed() { fingerprint[place] = byte }
    fingerprint
  })

  pins = passed_on(() => {
    for gone in dropped {
      _ = Saver.add(Ended { keypad: gone, mark: mark_at(7), entry: none })
    }

    end_entry(17, 1, "12")
  })

  marks = state.load("state")
  expect pins == [Pin("12")] and dropped.all(gone => marks.get(gone) == mark_at(7))
}

// An entry's way out of the table. Without keys, its PIN goes straight to the checker's outbox.
// With keys, it goes to the saver, along with its keypad's mark.
import tasks
import ./checker { Completed, Ending }
import ./collector { Devices }
import ./entry { Typed }
import ./keyring { Keyring }
import ./saver { Ended, Saver }
import ./state
import ./warnings { Warnings }
import ./wire { DeviceId }

// The steady clock gives an entry's age, and the wall clock gives its line's expiry.
pub data Now { steady: MonotonicTime, wall: Moment }

// Dates the PIN of an entry that the table has ended, or logs why it gave none, and sends it on.
pub fn end_entry(
  edit warnings: Warnings,
  device: DeviceId,
  typed: Typed,
  ending: Ending,
  ended_at: MonotonicTime,
  now: Now,
  keyring: read Keyring?,
) {
  wall_ended_at = now.wall - (now.steady - ended_at)
  var entry: Completed? = none
  match typed {
    :too_long => warnings.log_device(:too_long, now.steady, device)
    :spoiled(:hold_up) => warnings.log_device(:spoiled, now.steady, device)
    :spoiled(:reboot) => warnings.log_device(:cut_by_reboot, now.steady, device)
    :cleared => {}
    :pin(pin) => entry = Completed { device, pin, ending, ended_at, wall_ended_at }
  }

  to_saver_or_outbox(edit warnings, device, entry, keyring, now.steady)
}

// Call this as soon as an entry has ended. `entry` is none if it gave no PIN.
pub fn to_saver_or_outbox(
  edit warnings: Warnings,
  device: DeviceId,
  take entry: Completed?,
  keyring: read Keyring?,
  now: MonotonicTime,
) {
  // It goes either to the saver, with its device's mark, or else straight to the checker's outbox.
  claim Saver.add.calls.size == if keyring is not none { 1 } else { 0 }
  claim checker.submit.calls.size == if keyring is not none or entry is none { 0 } else { 1 }
  claim before checker.submit(offered) { offered == entry }
  claim before Saver.add(ended) {
    last Devices.mark_of(device) returned some(mark)
      and keyring is some(listed)
      and listed.keys.get(device) is some(key)
      and ended == Ended { keypad: state.fingerprint(device, key), mark, entry }
  }

  if keyring is some(listed) {
    key = listed.keys.get(device) else panic("only listed keypads are heard")
    mark = Devices.mark_of(device) else panic("a device that ends an entry has been heard")
    if not Saver.add(Ended { keypad: state.fingerprint(device, key), mark, entry }) {
      warnings.log_device(:queue_full, now, device)
    }
  } else if entry is some(completed) and not checker.submit(completed) {
    warnings.log_device(:outbox_full, now, device)
  }
}

// Call this when the server stops. It's the last that the saver hears from the server.
pub fn drop_unfinished_entries(edit warnings: Warnings, keyring: Keyring) {
  // Each of them is passed on, and without its digits.
  claim last Devices.typists returned ids
    and every id in ids { to_saver_or_outbox(device: id) called }
  claim before to_saver_or_outbox(_, _, entry, keys, _) {
    entry is none and identical(keys, keyring)
  }

  claim Saver.close called
  claim before Saver.add(_) { Saver.close never called }

  now = Clock.monotonic()
  for device in Devices.typists() {
    to_saver_or_outbox(edit warnings, device, none, keyring, now)
    _ = tasks.yield_now()  // There may be a million, and the checker is still owed its entries.
  }

  Saver.close(stopped_at: now)
}

// The server's part in a reload. It changes the roster and the table over to a new list in short
// turns, between its reads of the socket.
import ./collector { Devices, Removed }
import ./keyring { Keyring }
import ./reload { Reloads }
import ./roster { Roster }
import ./saver { Ended, Saver }
import ./state { Fingerprint }
import ./warnings { Warnings }
import ./wire { DeviceId }
import ./checker

// Scans come first, so a reload gets a turn when the socket is empty. But a flood mustn't keep a
// stolen keypad on the list, so it gets one anyway after this many datagrams in a row.
const max_reads_between_turns = 32

// Time is what ends a turn, since a step that shuts a keypad out costs far more than one that
// leaves it alone, and no count would suit both. The count is for a clock that doesn't move during
// a turn, as a coarse or a simulated one doesn't. One turn could otherwise be the whole reload.
const max_turn_time = 20us
const max_steps_in_turn = 256

pub type Pace { reads_since_turn: Int = 0 }

pub fn Pace.new() -> Pace { Pace {} }

// Call this after each attempt to read a datagram, while a reload is under way.
fn Pace.is_turn_due(edit self, has_read_datagram: Bool) -> Bool {
  @reads_since_turn += 1
  if has_read_datagram and @reads_since_turn < max_reads_between_turns { return false }
  @reads_since_turn = 0
  true
}

// Call this after each attempt to read a datagram, once no entry is overdue. A new list gets its
// first turn at once.
pub fn advance(
  edit warnings: Warnings,
  edit roster: Roster,
  edit pace: Pace,
  has_read_datagram: Bool,
  now: MonotonicTime,
) {
  claim if last Reloads.finish(_, _, list) returned _ {
    identical(roster.whole, list) and not roster.is_changing()
  } else {
    identical(roster.whole, old roster.whole)
  }

  claim Reloads.take_list called == not (old roster).is_changing()
  claim if roster.next is some(next) {
    if last Reloads.take_list returned some(offered) {
      identical(next, offered)
    } else {
      identical(old roster.next, next)
    }
  }

  is_turn_due = if roster.is_changing() {
    pace.is_turn_due(has_read_datagram)
  } else {
    begin_if_offered(edit roster)
  }

  if is_turn_due { take_turn(edit warnings, edit roster, now) }
}

// Returns false if no new list is waiting.
fn begin_if_offered(edit roster: Roster) -> Bool {
  roster.begin_change(Reloads.take_list() else return false)
  true
}

fn take_turn(edit warnings: Warnings, edit roster: Roster, now: MonotonicTime) {
  for _ in 0..max_steps_in_turn {
    invariant identical(roster.next, old roster.next) and identical(roster.whole, old roster.whole)
    invariant Reloads.finish never called

    match roster.step() else panic("a change is under way") {
      :nothing => {}
      :shut_out(device, keypad) => shut_out(edit warnings, edit roster, device, keypad, now)
      :resume(device, mark) => Devices.resume(device, mark, now)
      :finished(changes, retired) => return Reloads.finish(changes, retired, roster.whole)
    }

    if Clock.monotonic() - now >= max_turn_time { return }
  }
}

fn shut_out(
  edit warnings: Warnings,
  edit roster: Roster,
  device: DeviceId,
  keypad: Fingerprint,
  now: MonotonicTime,
) {
  // Its entry is never passed on. Only the mark is saved, so that a replay can't revive it.
  claim checker.submit never called
  claim Saver.add called == (Devices.remove returned some(Removed { had_entry: true, .. }))
  claim before Saver.add(ended) {
    last Devices.remove(device) returned some(removed)
      and ended == Ended { keypad, mark: removed.mark, entry: none }
  }

  Removed { mark, had_entry } = Devices.remove(device) else return
  roster.remember(keypad, mark)
  if had_entry {
    warnings.log_device(:cut_by_reload, now, device)
    _ = Saver.add(Ended { keypad, mark, entry: none })
  }
}

// The keys are those of the latest reload to finish, or else those that the server began with.
pub spec fn are_in_force(keys: read Keyring?, first: read Keyring?) -> Bool {
  (keys is none) == (first is none)
    and if keys is some(accepted) and first is some(original) {
      if last Reloads.finish(_, _, list) returned _ {
        is_kept_of(accepted, list)
      } else {
        is_kept_of(accepted, original)
      }
    }
}

// It has no key but the list's, and lacks none that the reload under way would keep.
spec fn is_kept_of(accepted: Keyring, list: Keyring) -> Bool {
  (every id, key in accepted.keys { list.keys.get(id) == key })
    and every id, key in list.keys { accepted.keys.get(id) == key or is_leaving(id, list) }
}

pub spec fn is_leaving(id: DeviceId, list: Keyring) -> Bool {
  last Reloads.take_list returned some(next)
    and list.keys.get(id) is some(key)
    and next.keys.get(id) != key
}

pub spec fn is_up_to_date(roster: Roster, first: Keyring) -> Bool {
  (if last Reloads.finish(_, _, list) returned _ {
    identical(roster.whole, list)
  } else {
    identical(roster.whole, first)
  })
    and if roster.next is some(next) {
      last Reloads.take_list returned some(offered) and identical(next, offered)
    }
}

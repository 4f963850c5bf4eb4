// With keys, an entry only goes to the checker's outbox once its keypad's mark is on the disk.
// Entries and marks wait for that here, so that a slow disk doesn't hold up the keypads' datagrams.
//
//     An entry goes         in            which is called by     on the thread that
//     into `queued`         add           the server             reads scans
//     on to `saving`        begin_save    save_marks             saves
//     on to `saved`         finish_save   save_marks             saves
//     out to the outbox     take_saved    move_saved_to_outbox   reads scans
//
// If a save fails, its entries stay in `saving`, and the next try adds to them. An entry that gets
// too old at any stage is dropped by move_saved_to_outbox, since the other thread may be stuck.
import tasks
import ./checker { Completed }
import ./device { Mark }
import ./sharded_marks { ShardedMarks }
import ./state { Fingerprint, FileMarks }
import ./warnings { Warnings }
import ./wire { DeviceId }

const max_queued_entries = 65_536
const retry_delay = 250ms
const max_wait_at_stop = 5s

// While no save finishes, this is how often entries that have got too old are looked for.
const max_time_between_sweeps = 100ms

// An entry that gave no PIN still has its mark saved, so that a replay can't revive it. `keypad`
// stands for the key that it was typed under, which may have left the list by the time of the save.
pub data Ended { keypad: Fingerprint, mark: Mark, entry: Completed? }

// It only keeps each keypad's latest mark, so it needs no limit on those.
pub type SaveQueue {
  new_marks: ShardedMarks = ShardedMarks.new(),  // those that came since the latest save began
  is_saving: Bool = false,                       // whether that save has yet to succeed
  queued: List<Completed> = [],                  // the entries whose marks no save has taken yet
  saving: List<Completed> = [],                  // those whose marks the latest save has
  saved: List<Completed> = [],                   // those whose marks are on the disk
  give_up_at: MonotonicTime? = none,             // set once nothing more will be added
}

pub locked port Saver = SaveQueue {
  add,
  close,
  begin_save,
  finish_save,
  drop_expired,
  take_saved,
  has_unsaved_marks,
  is_done,
  time_left,
}

const wakes_save_marks = tasks.Notify.new()
const wakes_move_saved = tasks.Notify.new()

pub fn SaveQueue.new() -> SaveQueue { SaveQueue {} }

// Returns false, and keeps just the mark, if too many entries are queued.
pub fn SaveQueue.add(edit self, take ended: Ended) -> Bool {
  // A mark is never refused, and only takes the place of its own keypad's.
  claim every keypad: Fingerprint {
    @new_marks.get(keypad)
      == if keypad == ended.keypad { ended.mark } else { (old @new_marks).get(keypad) }
  }

  // An entry is only ever crowded out by others that gave PINs.
  claim result == (ended.entry is none or old @queued.size < 65_536)
  claim @queued
    == if result and ended.entry is some(entry) { old @queued + [entry] } else { old @queued }
  claim @saving == old @saving and @saved == old @saved

  @new_marks.put(ended.keypad, ended.mark)
  wakes_save_marks.wake_all()
  entry = take ended.entry else return true
  if @queued.size >= max_queued_entries { return false }
  @queued.push(entry)
  true
}

// Call this once nothing more will be added, with the time when the server began to stop.
pub fn SaveQueue.close(edit self, stopped_at: MonotonicTime) {
  claim identical(self, SaveQueue { ..old self, give_up_at: stopped_at + 5s })

  @give_up_at = stopped_at + max_wait_at_stop
  wakes_save_marks.wake_all()
  wakes_move_saved.wake_all()
}

// Returns the marks that a save needs, besides those of earlier calls, to cover every entry so far.
pub fn SaveQueue.begin_save(edit self) -> ShardedMarks {
  claim identical(result, old @new_marks) and @has_unsaved_marks()
  claim @saving == old @saving + old @queued and @queued.is_empty() and @saved == old @saved

  @is_saving = true
  @saving.append(replace(edit @queued, []))
  replace(edit @new_marks, ShardedMarks.new())
}

pub fn SaveQueue.finish_save(edit self) {
  claim @saved == old @saved + old @saving and @saving.is_empty() and @queued == old @queued
  claim identical(@new_marks, old @new_marks)

  @is_saving = false
  @saved.append(replace(edit @saving, []))
  wakes_move_saved.wake_all()
}

// Drops the entries that have got too old, and returns their devices. Their marks are still saved.
pub fn SaveQueue.drop_expired(edit self, now: MonotonicTime) -> List<DeviceId> {
  claim identical(self, SaveQueue { ..old self, queued: @queued, saving: @saving, saved: @saved })
  claim @queued == in_time(old @queued, now)
    and @saving == in_time(old @saving, now)
    and @saved == in_time(old @saved, now)

  remove_expired(edit @saved, now)
    + remove_expired(edit @saving, now)
    + remove_expired(edit @queued, now)
}

spec fn in_time(entries: [Completed], now: MonotonicTime) -> [Completed] {
  entries.filter(entry => now - entry.ended_at <= 5s)
}

fn remove_expired(edit entries: List<Completed>, now: MonotonicTime) -> List<DeviceId> {
  devices = entries.filter(entry => not entry.is_in_time(now)).map(entry => entry.device)
  entries.retain(entry => entry.is_in_time(now))
  devices
}

pub fn SaveQueue.take_saved(edit self) -> List<Completed> {
  claim result == old @saved and identical(self, SaveQueue { ..old self, saved: [] })

  replace(edit @saved, [])
}

pub fn SaveQueue.has_unsaved_marks(self) -> Bool { @is_saving or not @new_marks.is_empty() }

// Whether it's closed, and every mark is on the disk.
pub fn SaveQueue.is_done(self) -> Bool { @give_up_at is not none and not @has_unsaved_marks() }

pub fn SaveQueue.time_left(self, now: MonotonicTime) -> Duration {
  (@give_up_at else return forever) - now
}

// Returns once the queue is closed and every mark is saved, or it's canceled. `marks` is what the
// folder has. This needs a thread of its own.
pub fn save_marks(folder: Path, take marks: FileMarks) {
  // A save only counts once it has succeeded, and only for what the queue had before it began.
  claim before Saver.finish_save() {
    last Saver.begin_save returned _
      and after Saver.begin_save returned _ {
        any state.save(to, _) returned _ { to == folder }
      }
  }

  // Each save has the marks that it took from the queue.
  claim before state.save(_, saved) {
    last Saver.begin_save returned taken and every keypad: Fingerprint {
      taken.get(keypad) is none or saved.get(keypad) == taken.get(keypad)
    }
  }

  // Every line that's logged is held to its kind's limit.
  claim never uses Log except [Warnings.log]

  var warnings = Warnings.new()
  while wakes_save_marks.wait_until(() => Saver.has_unsaved_marks() or Saver.is_done())
      and not Saver.is_done() {
    Saver.begin_save().copy_to(edit marks)

    // A save has no time limit. One that was abandoned could still finish, and undo the next.
    state.save(folder, marks) catch e {
      if tasks.is_canceled() { return }
      warnings.log(:save_failed, Clock.monotonic(), () => [("reason", "{e}")])
      if tasks.sleep(retry_delay) is :woke { continue } else { return }
    }

    Saver.finish_save()
  }
}

// Moves entries to the outbox as they're saved, and drops them on time while the disk fails or
// stalls. Returns true once the queue is closed and every mark is saved, or else false.
pub fn move_saved_to_outbox() -> Bool {
  claim before checker.submit(entry) { last Saver.take_saved returned saved and saved.has(entry) }

  // It only ends with marks unsaved if it has logged that.
  claim if result {
    last Saver.is_done returned true
  } else {
    last Warnings.log(_, warning, _, _) returned _ and warning is :stopped_unsaved
  }

  // Every line that's logged is held to its kind's limit.
  claim never uses Log except [Warnings.log]

  var warnings = Warnings.new()
  loop {
    is_done = Saver.is_done()
    now = Clock.monotonic()
    for device in Saver.drop_expired(now) { warnings.log_device(:not_saved, now, device) }

    for entry in Saver.take_saved() {
      device = entry.device
      if not checker.submit(entry) { warnings.log_device(:outbox_full, now, device) }
    }

    if is_done { return true }
    time_left = Saver.time_left(now)
    if time_left <= 0s
        or wakes_move_saved.wait(min(time_left, max_time_between_sweeps)) is :canceled {
      warnings.log(:stopped_unsaved, now, () => [])
      return false
    }
  }
}

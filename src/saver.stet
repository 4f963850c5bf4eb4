// With keys, an entry only goes to the checker's outbox once its keypad's mark is on the disk.
// Entries queue for that here, so that a slow disk doesn't hold up the keypads' datagrams.
import queue
import tasks
import ./checker { Completed }
import ./device { Mark }
import ./state { Fingerprint, Marks }
import ./warnings { Warnings }

const queue_size = 65_536
const retry_delay = 250ms
const check_interval = 100ms
const max_wait_at_stop = 5s

// An entry that gave no PIN still has its mark saved, so that a replay can't revive it. `keypad`
// stands for the key that it was typed under, which may have left the list by the time of the save.
pub data Ended { keypad: Fingerprint, mark: Mark, entry: Completed? }

pub shared port Unsaved = queue.Queue<Ended> { handle }

fn unsaved(take request: queue.Request<Ended>) -> queue.Response<Ended> { Unsaved.handle(request) }

pub fn new_queue() -> queue.Queue<Ended> { queue.Queue<Ended>.new(queue_size) }

// Never waits. Returns false, and drops the entry, if the queue is full.
pub fn submit(take ended: Ended) -> Bool {
  claim Unsaved.handle.calls.size == 1
  claim before Unsaved.handle(request) { request is :put(queued) and queued == ended }

  // A mark is never refused.
  claim result or ended.entry is not none

  queue.try_put(unsaved, ended)
}

pub fn close_queue() { queue.close(unsaved) }

// What has been taken from the queue, and still waits for the disk.
type Backlog {
  new_marks: Map<Fingerprint, Mark> = Map(),  // those that came since the latest save began
  later: List<Completed> = [],                // their entries
  covered: List<Completed> = [],              // the entries that the latest save would let through
  closed_at: MonotonicTime? = none,           // when the queue was found closed and empty
  warnings: Warnings = Warnings.new(),
}

// Returns once the queue is closed and every mark is saved, or 5 seconds later. `marks` is what the
// folder has. Only main's own task may call this.
pub fn run(folder: Path, edit marks: Marks) {
  // Every line that's logged is held to its kind's limit.
  claim never uses Log except [Warnings.log]

  var backlog = Backlog {}
  while backlog.wait_for_work() {
    backlog.cover(edit marks)
    while not save_and_pass_on(folder, marks, edit backlog) {
      if not backlog.is_out_of_time() { _ = tasks.sleep(retry_delay) }
      backlog.catch_up()
      if backlog.is_out_of_time() {
        return backlog.warnings.log(:stopped_unsaved, Clock.monotonic(), () => [])
      }

      backlog.cover(edit marks)
    }
  }
}

// Returns false if the save failed, or was given up for a shutdown.
fn save_and_pass_on(folder: Path, marks: Marks, edit backlog: Backlog) -> Bool {
  // Only the entries that were covered before the save began go on, and only once it has succeeded.
  claim before checker.submit(entry) {
    (old backlog).covered.has(entry)
      and any state.save(to, saved) returned _ { to == folder and identical(saved, marks) }
  }

  // They can't go on again with the next save.
  claim if result { backlog.covered.is_empty() } else { checker.submit never called }

  // A save has no time limit. One that was abandoned could still finish, and undo the next.
  tasks.cancel_when_with(edit backlog, () => state.save(folder, marks), watch) catch e {
    backlog.warnings.log(:save_failed, Clock.monotonic(), () => [("reason", "{e}")])
    return false
  }

  backlog.catch_up()
  for entry in replace(edit backlog.covered, []) {
    device = entry.device
    if not checker.submit(entry) {
      backlog.warnings.log(:outbox_full, Clock.monotonic(), () => [("device", "{device}")])
    }
  }

  true
}

// Drops entries on time while the disk stalls, until it's canceled or a stop runs out of time.
fn watch(edit backlog: Backlog) {
  claim every entry in backlog.covered { (old backlog).covered.has(entry) }

  while tasks.sleep(check_interval) is :woke {
    backlog.catch_up()
    if backlog.is_out_of_time() { return }
  }
}

// Returns false if there will never be any.
fn Backlog.wait_for_work(edit self) -> Bool {
  @catch_up()
  if @new_marks.is_empty() {
    if not queue.wait_for_item(unsaved) { return false }
    @catch_up()
  }

  true
}

fn Backlog.is_out_of_time(self) -> Bool {
  @closed_at is some(time) and Clock.monotonic() - time >= max_wait_at_stop
}

// Takes all that's in the queue, and drops the entries that have got too old.
fn Backlog.catch_up(edit self) {
  loop {
    match queue.try_pop(unsaved) {
      :ok(ended) => {
        @new_marks[ended.keypad] = ended.mark
        if ended.entry is some(entry) { @later.push(entry) }
      }
      :not_yet => break
      :done => {
        @closed_at = @closed_at else Clock.monotonic()
        break
      }
    }
  }

  now = Clock.monotonic()
  drop_expired(edit @covered, now, edit @warnings)
  drop_expired(edit @later, now, edit @warnings)
}

// Moves the new marks to `marks`, so that a save of those covers every entry so far.
fn Backlog.cover(edit self, edit marks: Marks) {
  for keypad, mark in @new_marks { marks.put(keypad, mark) }
  @new_marks.clear()
  @covered.append(replace(edit @later, []))
}

fn drop_expired(edit entries: List<Completed>, now: MonotonicTime, edit warnings: Warnings) {
  for entry in entries {
    if now - entry.ended_at > checker.max_age {
      warnings.log(:not_saved, now, () => [("device", "{entry.device}")])
    }
  }

  entries.retain(entry => now - entry.ended_at <= checker.max_age)
}

// Hands completed entries to the checker over TCP, a line for each. They wait in an outbox, so that
// a slow checker doesn't hold up the keypads' datagrams.
import error
import net
import queue
import settings
import tasks
import ./pin { Pin }
import ./warnings { Warnings }
import ./wire { DeviceId }

const outbox_size = 65_536
const max_batch_size = 4_096

// Any later, and the door could open after the person who typed has gone.
const max_age = 5s

// A full outbox only gets through in time, a batch at a time, if connections open faster than this.
const slow_connect = 250ms

const send_timeout = 1s
const retry_delay = 250ms
const receipt_poll_interval = 10ms

// Keeps a flood of entries from using up this machine's ports.
const pause_between_connections = 10ms

pub type Ending = pound | timeout

// The wall clock can jump, so it only gives the line's expiry. An entry's age goes by `ended_at`.
pub data Completed {
  device: DeviceId,
  pin: Pin,
  ending: Ending,
  ended_at: MonotonicTime,
  wall_ended_at: Moment,
}

// Once this is false, the entry is dropped, wherever it's waiting.
pub fn Completed.is_in_time(self, now: MonotonicTime) -> Bool { now - @ended_at <= max_age }

pub shared port Outbox = queue.Queue<Completed> { handle }

fn outbox(take request: queue.Request<Completed>) -> queue.Response<Completed> {
  Outbox.handle(request)
}

pub fn new_outbox() -> queue.Queue<Completed> { queue.Queue<Completed>.new(outbox_size) }

// Never waits. Returns false, and drops the entry, if the outbox is full.
pub fn submit(take entry: Completed) -> Bool {
  claim Outbox.handle.calls.size == 1
  claim before Outbox.handle(request) { request is :put(queued) and queued == entry }

  queue.try_put(outbox, entry)
}

pub fn close_outbox() { queue.close(outbox) }

// Returns once the outbox is closed, and each entry in it has been sent or dropped.
pub fn deliver(checker: settings.Peer) {
  // Each batch that's taken from the outbox is delivered at most once, and nothing is put back.
  claim before deliver_batch(_, batch) {
    last queue.pop_many<Completed>(_, _) returned :ok(popped)
      and batch == popped
      and deliver_batch.calls.size < queue.pop_many.calls.size
  }

  claim before Outbox.handle(request) { request is not :put(_) }

  // No batch is passed over: each is delivered before the next is taken, and so is the last.
  claim before queue.pop_many<Completed>(_, _) {
    after queue.pop_many<Completed>(_, _) returned :ok(_) { deliver_batch called }
  }

  claim after queue.pop_many<Completed>(_, _) returned :ok(_) { deliver_batch called }

  // No jump of the wall clock can change what's sent or dropped.
  claim never uses Clock.now except [Warnings.log]

  // Every line that's logged is held to its kind's limit.
  claim never uses Log except [Warnings.log]

  var warnings = Warnings.new()
  while queue.pop_many(outbox, max_batch_size) is :ok(batch) {
    deliver_batch(checker, batch, edit warnings)
    _ = tasks.sleep(pause_between_connections)
  }
}

// Each batch gets a new connection, since an idle one could have died without our knowing.
fn deliver_batch(checker: settings.Peer, take batch: List<Completed>, edit warnings: Warnings) {
  // The claims below see every entry that's taken, and every connection.
  claim never uses Outbox except [next_waiting]
  claim never uses Net.connect except [connect_while_needed]

  // Only connecting is tried again. A write that failed may still have opened a door.
  claim Net.write.calls.size <= 1

  // Only this batch's entries and those that joined it are sent, none more often than it was taken,
  // and none that was over 5 seconds old when the clock was read after connecting.
  claim before send(_, sent) {
    every entry in sent {
      sent.count_of(entry) <= batch.count_of(entry) + times_taken(entry)
    }
  }

  claim before send(_, sent) {
    connect_while_needed called and after connect_while_needed(_, _, _) returned _ {
      any Clock.monotonic returned now {
        every entry in sent { now - entry.ended_at <= 5s }
      }
    }
  }

  // Nothing is left for the system to send later: the checker's machine has it all, or the
  // connection is reset.
  claim after Net.write(_, _) returned _ {
    last Net.unacked_bytes(_) returned 0 or net.reset called
  }

  // Unless the task is interrupted, an entry only goes unsent because it got too old.
  claim every entry: Completed { not was_held(old batch, entry) or is_accounted_for(entry) }

  connection = connect_in_time(checker, edit batch, edit warnings) else return
  var problem: LogLine? = none
  tasks.limit_waits(send_timeout, () => send(connection, batch)) catch e { problem = "{e}" }

  // After an ordinary close, the system would go on trying to send for minutes.
  if not wait_for_receipt(connection, deadline: batch[0].ended_at + max_age) {
    net.reset(connection)
    problem = problem else "they weren't all received"
  }

  if problem is some(reason) {
    warnings.log(:maybe_missed, Clock.monotonic(), () => [
      ("count", "{batch.size}"),
      ("reason", reason),
    ])
  }
}

// Returns true once the checker's machine has all that was written, or false if the connection
// breaks or the deadline passes first.
fn wait_for_receipt(connection: net.Conn, deadline: MonotonicTime) -> Bool {
  while Net.unacked_bytes(connection) > 0 {
    if Net.peek(connection) is :broken or Clock.monotonic() >= deadline { return false }
    if tasks.sleep(receipt_poll_interval) is not :woke { return false }
  }

  true
}

// Drops entries as they get too old, and may add others from the outbox. Returns none if that
// leaves nothing to send.
fn connect_in_time(
  checker: settings.Peer,
  edit batch: List<Completed>,
  edit warnings: Warnings,
) -> net.Conn? {
  claim loses_only_the_old(old batch, batch)
  claim repeats_none(old batch, batch)
  claim if result is none { batch.is_empty() or was_interrupted() }

  drop_expired(edit batch, Clock.monotonic(), edit warnings)
  if batch.is_empty() { return none }
  Opened { connection, connect_time } =
    take try connect_while_needed(checker, edit batch, edit warnings)

  // The next connection may be too late for the entries that have come meanwhile. If it will be
  // slow, that goes for the whole outbox too.
  top_up(edit batch, max_batch_size + if connect_time > slow_connect { outbox_size } else { 0 })
  drop_expired(edit batch, Clock.monotonic(), edit warnings)
  if batch.is_empty() { none } else { connection }
}

fn connect_while_needed(
  checker: settings.Peer,
  edit batch: List<Completed>,
  edit warnings: Warnings,
) -> Opened? {
  (_, opened) =
    tasks.race(() => wait_while_needed(edit batch, edit warnings), () => connect(checker))
  opened
}

// Returns once it's canceled, or no entry is in time. A batch that gets too old gives way to the
// next, since an attempt that's under way may be that one's only chance.
fn wait_while_needed(edit batch: List<Completed>, edit warnings: Warnings) {
  claim loses_only_the_old(old batch, batch)
  claim repeats_none(old batch, batch)
  claim batch.is_empty() or wait_to_retry returned false

  while not batch.is_empty() and wait_to_retry() {
    drop_expired(edit batch, Clock.monotonic(), edit warnings)
    while batch.is_empty() {
      top_up(edit batch, max_batch_size)
      if batch.is_empty() { return }
      drop_expired(edit batch, Clock.monotonic(), edit warnings)
    }
  }
}

fn top_up(edit batch: List<Completed>, size: Int) {
  claim loses_only_the_old(old batch, batch)
  claim repeats_none(old batch, batch)

  while batch.size < size and next_waiting() is some(entry) { batch.push(entry) }
}

fn next_waiting() -> Completed? {
  if queue.try_pop(outbox) is :ok(entry) { entry } else { none }
}

type Opened { connection: net.Conn, connect_time: Duration }

// Begins an attempt after each `retry_delay`, until one opens or the task is canceled. They
// overlap, since a checker that's slow looks just like one that's down and doesn't answer.
fn connect(checker: settings.Peer) -> Opened? {
  started = Clock.monotonic()
  attempts = tasks.map_index(max_age / retry_delay, turn => {
    opened = keep_connecting(checker, first_at: started + retry_delay * turn)
    tasks.cancel_siblings()
    opened
  })

  for attempt in take attempts {
    if attempt is not none { return attempt }
  }

  none
}

// Makes an attempt once in each `max_age`, and gives it that long. Returns none if it's canceled.
fn keep_connecting(checker: settings.Peer, first_at: MonotonicTime) -> Opened? {
  var next_at = first_at
  while tasks.sleep(next_at - Clock.monotonic()) is :woke {
    started = Clock.monotonic()
    attempt = tasks.limit_waits(max_age, () => Net.connect(checker.host, checker.port))
    if take attempt is :ok(connection) {
      return Opened { connection, connect_time: Clock.monotonic() - started }
    }

    next_at += max_age
  }

  none
}

spec fn times_taken(entry: Completed) -> Int {
  next_waiting.calls.count(call => call.result is some(some(taken)) and taken == entry)
}

spec fn repeats_none(before: [Completed], after: [Completed]) -> Bool {
  every entry: Completed {
    after.count_of(entry) <= before.count_of(entry) + times_taken(entry)
  }
}

spec fn loses_only_the_old(before: [Completed], after: [Completed]) -> Bool {
  every entry: Completed {
    not was_held(before, entry) or after.has(entry) or got_too_old(entry)
  }
}

spec fn was_held(batch: [Completed], entry: Completed) -> Bool {
  batch.has(entry) or times_taken(entry) > 0
}

spec fn is_accounted_for(entry: Completed) -> Bool {
  (any send(_, sent) returned _ { sent.has(entry) })
    or (any send(_, sent) failed _ { sent.has(entry) })
    or got_too_old(entry)
    or was_interrupted()
}

// A connection that opens also ends the wait, and that's no excuse.
spec fn was_interrupted() -> Bool { wait_to_retry returned false and connect returned none }

spec fn got_too_old(entry: Completed) -> Bool {
  any Clock.monotonic returned now { now - entry.ended_at > 5s }
}

// Returns false if the task is interrupted.
fn wait_to_retry() -> Bool { tasks.sleep(retry_delay) is :woke }

fn drop_expired(edit batch: List<Completed>, now: MonotonicTime, edit warnings: Warnings) {
  claim batch == (old batch).filter(entry => now - entry.ended_at <= max_age)

  size_before = batch.size
  batch.retain(entry => entry.is_in_time(now))
  if batch.size < size_before {
    warnings.log(:too_old, now, () => [("count", "{size_before - batch.size}")])
  }
}

// The ending comes last, so that a line that's cut off can't be taken for a shorter PIN.
fn line_for(entry: Completed) -> Text uses nothing {
  claim result.bytes == line_of(entry)

  expiry = entry.wall_ended_at + max_age
  "{entry.device} {entry.pin.expose()} {expiry.ms()} {entry.ending.name}\n"
}

fn send(connection: net.Conn, batch: [Completed]) fails error.Error uses network.io {
  // It writes a line for each entry, in order, and nothing else.
  claim never uses network except [Net.write, Net.shutdown, net.Conn.next]
  claim Net.write.calls.size == 1
  claim before Net.write(_, bytes) { bytes == batch.flat_map(entry => line_of(entry)) }

  connection.add(batch.map(line_for).join(""))
  _ = Net.shutdown(connection)

  // Wait for the checker to close. Closing first, with a reply unread, would reset the connection.
  while connection.next() is not none {}
}

spec fn line_of(entry: Completed) -> [u8] {
  ending = if entry.ending is :pound { " pound\n" } else { " timeout\n" }
  expiry = signed_decimal((entry.wall_ended_at + 5s).ms())
  signed_decimal(entry.device) + [' '] + entry.pin.bytes() + [' '] + expiry + ending.bytes
}

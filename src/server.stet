// Reads the keypads' datagrams, and feeds their scans and the time to the table. dispatch.stet
// takes each entry that ends, and changeover.stet does a reload's work between the reads.
import net
import tasks
import ./changeover { Pace, are_in_force, is_leaving, is_up_to_date }
import ./checker { Completed }
import ./collector { Devices, Outcome, TimedOut }
import ./dispatch { Now, drop_unfinished_entries, end_entry, to_saver_or_outbox }
import ./hold_ups { HoldUps, check_interval }
import ./keyring { Keyring }
import ./reload { Reloads }
import ./roster { Roster }
import ./seal
import ./warnings { Warnings }
import ./wire { DeviceId }

// The socket silently drops a longer datagram, so this is large enough for all to be logged. With
// 65,536, `Udp.receive_now` would switch the socket to receiving in bursts.
const max_datagram_size = 65_535

// What came of trying to read a datagram. Only `empty` shows that none was waiting.
type Received = datagram(net.Peer) | empty | nothing | failed

// Reads datagrams, and then drops the entries that are left unfinished. Returns true if it was
// canceled, or false if the socket failed. `started_at` is from before the socket was opened.
pub fn collect(socket: net.Socket, started_at: MonotonicTime, take roster: Roster? = none) -> Bool {
  require if roster is some(first) { not first.is_changing() }

  // The table only gets a scan once it has said that no entry is overdue, so that a late press
  // begins a new entry. The time that it's told was read after the datagram came.
  claim before Devices.receive(_, now, _) { last Devices.time_out(now) returned none }
  claim before Devices.time_out(now) {
    after receive_datagram(_, _, _) returned _ { Clock.monotonic returned now }
  }

  // Entries are dated by a reading of the wall clock from just before that time. One from after it
  // would put off their expiry, if the process were paused between the two.
  claim before end_overdue_entry(_, now, _) { was_just_read(now) }
  claim before handle_datagram(_, _, _, now, _, _) { was_just_read(now) }

  // Every datagram and every entry is held to the keys, if there are any.
  claim before handle_datagram(_, _, _, _, _, keys) { are_in_force(keys, roster?.keyring) }
  claim before end_overdue_entry(_, _, keys) { are_in_force(keys, roster?.keyring) }

  // A reload finishes with the list that was offered. It only takes a keypad out of the table if
  // that list lacks its key, and only once the table has said that no entry is overdue.
  claim before Reloads.finish(_, _, list) {
    last Reloads.take_list returned some(offered) and identical(list, offered)
  }

  claim before Devices.remove(id) {
    roster is some(first)
      and if last Reloads.finish(_, _, list) returned _ {
        is_leaving(id, list)
      } else {
        is_leaving(id, first.keyring)
      }
  }

  claim before changeover.advance(_, _, _, _, now) { last Devices.time_out(now) returned none }

  claim never uses Udp except [receive_datagram]

  // Before the table gives up an entry or gets a scan, the time has been checked for a hold-up, and
  // each that was found has spoiled the unfinished entries. Nothing else spoils them.
  claim before Devices.time_out(now) {
    last HoldUps.check(_, now, _) returned _
      and after HoldUps.check(_, _, _) returned true { Devices.spoil_unfinished_entries called }
  }

  claim before Devices.spoil_unfinished_entries() { last HoldUps.check(_, _, _) returned true }
  claim before HoldUps.check(_, _, was_socket_empty) {
    was_socket_empty == (last receive_datagram(_, _, _) returned :empty)
  }

  // The table is told whether a scan waited, by what's known since that check.
  claim before Devices.receive(_, _, has_waited) {
    after HoldUps.check(_, _, _) returned _ { last HoldUps.is_behind(_) returned has_waited }
  }

  // Each datagram is handled before the next is read.
  claim before receive_datagram(_, _, _) {
    after receive_datagram(_, _, _) returned :datagram(_) { handle_datagram called }
  }

  // With keys, whatever ends the loop, the entries that it leaves unfinished have their ends saved.
  claim drop_unfinished_entries called == (old roster is not none)
  claim before Devices.receive(_, _, _) { drop_unfinished_entries never called }
  claim before drop_unfinished_entries(_, keys) { are_in_force(keys, roster?.keyring) }

  // Every line that's logged is held to its kind's limit.
  claim never uses Log except [Warnings.log]

  var warnings = Warnings.new()
  was_canceled = read_until_stopped(socket, started_at, edit roster, edit warnings)
  if roster is some(listed) { drop_unfinished_entries(edit warnings, listed.keyring) }
  was_canceled
}

// Returns true once it's canceled, or false if the socket fails.
fn read_until_stopped(
  socket: net.Socket,
  started_at: MonotonicTime,
  edit roster: Roster?,
  edit warnings: Warnings,
) -> Bool {
  proved require if roster is some(first) { not first.is_changing() }

  var hold_ups = HoldUps.new(started_at), pace = Pace.new(), datagram = List<u8>()
  datagram.reserve(max_datagram_size + 1)
  loop {
    invariant (roster is none) == (old roster is none)
    invariant if roster is some(current) and old roster is some(first) {
      is_up_to_date(current, first.keyring)
    }

    received = receive_datagram(socket, edit datagram, may_wait(hold_ups, roster))
    if tasks.is_canceled() { return true }

    now = read_clocks()
    catch_up(edit warnings, edit hold_ups, received, now, roster?.keyring)
    match received {
      :datagram(sender) =>
        handle_datagram(edit warnings, datagram, sender, now, hold_ups.is_behind(), roster?.keyring)
      :empty | :nothing => {}
      :failed => return false
    }

    if edit roster is some(listed) {
      has_read = received is :datagram(_)
      changeover.advance(edit warnings, edit listed, edit pace, has_read, now.steady)
    }
  }
}

// The server doesn't wait while it's behind, so that it finds where the old datagrams end, or while
// it has a reload to get on with.
fn may_wait(hold_ups: HoldUps, roster: read Roster?) -> Bool {
  not (hold_ups.is_behind() or roster is some(listed) and listed.is_changing())
}

fn receive_datagram(socket: net.Socket, edit datagram: List<u8>, should_wait: Bool) -> Received {
  claim Udp.receive.calls.size + Udp.receive_now.calls.size == 1
  claim (result is :datagram(_))
    == (Udp.receive returned :ok(_, _) or Udp.receive_now returned :ok(_, _))
  claim (result is :empty) == (Udp.receive_now returned :empty)

  datagram.clear()
  if not should_wait {
    _ = tasks.yield_now()
    return match Udp.receive_now(socket, edit datagram, max_datagram_size) {
      :ok(_, sender) => :datagram(sender)
      :empty => :empty
      :refused => :nothing
      :closed => :failed
    }
  }

  match tasks.limit_waits(
    time_to_wait(),
    () => Udp.receive(socket, edit datagram, max_datagram_size),
  ) {
    :ok(_, sender) => :datagram(sender)
    :timed_out | :canceled | :refused => :nothing  // :canceled is a deadline that had passed.
    :closed | :malformed => :failed
  }
}

fn read_clocks() -> Now {
  wall = Clock.now()
  Now { wall, steady: Clock.monotonic() }
}

spec fn was_just_read(now: Now) -> Bool {
  last Clock.now returned wall
    and wall == now.wall
    and (after receive_datagram(_, _, _) returned _ { Clock.now called })
    and after Clock.now returned _ { Clock.monotonic returned now.steady }
}

fn time_to_wait() -> Duration {
  deadline = Devices.next_deadline() else return check_interval
  min(deadline - Clock.monotonic(), check_interval)
}

// Tells the table what the time since the last read has brought: any hold-up, and then any
// timeouts.
fn catch_up(
  edit warnings: Warnings,
  edit hold_ups: HoldUps,
  received: Received,
  now: Now,
  keyring: read Keyring?,
) {
  if hold_ups.check(now.steady, was_socket_empty: received is :empty) {
    Devices.spoil_unfinished_entries()
  }

  while end_overdue_entry(edit warnings, now, keyring) {}
}

// Returns false if no entry is overdue.
fn end_overdue_entry(edit warnings: Warnings, now: Now, keyring: read Keyring?) -> Bool {
  // The entry that timed out is passed on, once and as its own device's, and nothing else.
  claim Devices.time_out.calls.size == 1 and to_saver_or_outbox.calls.size <= 1
  claim to_saver_or_outbox called == (Devices.time_out returned some(_))

  // It ended at its deadline, however late that's noticed.
  claim before to_saver_or_outbox(_, from, entry, keys, _) {
    last Devices.time_out(now.steady) returned some(TimedOut { device, typed, deadline })
      and from == device
      and identical(keys, keyring)
      and if typed is :pin(pin) {
        entry == Completed {
          device,
          pin,
          ending: :timeout,
          ended_at: deadline,
          wall_ended_at: now.wall - (now.steady - deadline),
        }
      } else {
        entry is none
      }
  }

  TimedOut { device, typed, deadline } = Devices.time_out(now.steady) else return false
  end_entry(edit warnings, device, typed, :timeout, deadline, now, keyring)
  true
}

fn handle_datagram(
  edit warnings: Warnings,
  datagram: [u8],
  sender: net.Peer,
  now: Now,
  has_waited: Bool,
  keyring: read Keyring?,
) {
  // The table gets the datagram's scan once, and nothing if it has none.
  claim Devices.receive.calls.size == if seal.read(datagram, keyring) is :scan(_) { 1 } else { 0 }
  claim before Devices.receive(scan, at, _) {
    seal.read(datagram, keyring) == :scan(scan) and at == now.steady
  }

  // With keys, a datagram that wasn't sealed with its keypad's key only reaches the log.
  claim if keyring is some(listed) and not seal.is_sealed_scan(datagram, listed) {
    Devices.receive never called and to_saver_or_outbox never called
  }

  // The entry that pound ended is passed on, once and as its own device's, and nothing else.
  claim to_saver_or_outbox.calls.size <= 1
  claim to_saver_or_outbox called
    == (Devices.receive returned Outcome { effect: :pressed(some(_)), .. })
  claim before to_saver_or_outbox(_, from, entry, keys, _) {
    last Devices.receive(scan, _, _) returned outcome
      and from == scan.device
      and identical(keys, keyring)
      and if outcome.effect is :pressed(some(:pin(pin))) {
        entry == Completed {
          device: scan.device,
          pin,
          ending: :pound,
          ended_at: now.steady,
          wall_ended_at: now.wall,
        }
      } else {
        entry is none
      }
  }

  scan = match seal.read(datagram, keyring) {
    :scan(found) => found
    :malformed => return warnings.log(:malformed, now.steady, () => [
      ("from", address_of(sender)),
      ("size", "{datagram.size}"),
    ])
    :unlisted(id) => return warnings.log(:unlisted, now.steady, () => origin(sender, id))
    :wrong_seal(id) => return warnings.log(:wrong_seal, now.steady, () => origin(sender, id))
  }

  outcome = Devices.receive(scan, now.steady, has_waited)
  if outcome.evicted is some(evicted) {
    warnings.log(:evicted, now.steady, () => [("device", "{evicted}"), ("for", "{scan.device}")])
  }

  if outcome.has_rebooted {
    warnings.log(:rebooted, now.steady, () => [
      ("device", "{scan.device}"),
      ("boot", "{scan.boot}"),
    ])
  }

  match outcome.effect {
    // The bitmap isn't logged, since it could show a PIN's digits.
    :stale => warnings.log(:stale, now.steady, () => {
      var fields = origin(sender, scan.device)
      if keyring is not none { fields.push(("boot", "{scan.boot}")) }
      fields.push(("sequence", "{scan.sequence}"))
      fields
    })
    :pressed(some(typed)) =>
      end_entry(edit warnings, scan.device, typed, :pound, now.steady, now, keyring)
    :pressed(none) | :no_press => {}
  }
}

fn origin(sender: net.Peer, device: DeviceId) -> List<(LogLine, LogLine)> {
  [("from", address_of(sender)), ("device", "{device}")]
}

fn address_of(sender: net.Peer) -> LogLine {
  "{sender.endpoint() else panic("a UDP sender has an address")}"
}

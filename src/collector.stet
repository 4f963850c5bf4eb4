// The table of devices. It uses no ports: callers pass the time, which mustn't go backwards.
import ./buttons { DebounceCount }
import ./device { Device, Effect, History, Mark }
import ./entry { MaxDigits, Typed }
import ./id_index { HashKey, IdIndex }
import ./timeline { Timeline }
import ./wire { DeviceId, Scan }

pub type MaxDevices = Int where 1 <= it <= 1_000_000

pub data Settings {
  max_devices: MaxDevices,
  debounce: DebounceCount,
  max_digits: MaxDigits,
  entry_timeout: Duration,
}

// A device's slot is its position in `devices`.
pub type Collector {
  settings: Settings,
  devices: List<Device> = [],
  index: IdIndex,
  heard: Timeline,   // when each device's last scan was accepted
  typing: Timeline,  // when each entry that has begun had its last press
}
  claim every method { @settings == old @settings }
  claim @devices.size <= @settings.max_devices
  claim every device in @devices { device.entry.digits.size <= @settings.max_digits }
  claim every device in @devices { device.entry.max_digits == @settings.max_digits }
  claim every device in @devices { device.debouncer.count == @settings.debounce }

  // The index keeps its secret key, and has a bucket for each device that the table can hold.
  claim every method {
    every key: HashKey { @is_keyed_by(key) == (old self).is_keyed_by(key) }
  }
  claim @index.bucket_count() == @settings.max_devices

  // The index finds every device and nothing else, so no id is in the table twice.
  claim every slot, device in @devices { @index.find(device.id) == slot }
  claim every id: DeviceId {
    if @index.find(id) is some(slot) { slot < @devices.size and @devices[slot].id == id }
  }

  claim @heard.slot_count() == @settings.max_devices
  claim every slot in 0..@settings.max_devices {
    (@heard.time_of(slot) is not none) == (slot < @devices.size)
  }

  // Every entry that has begun is waiting to time out.
  claim @typing.slot_count() == @settings.max_devices
  claim every slot in 0..@settings.max_devices {
    (@typing.time_of(slot) is not none)
      == (slot < @devices.size and @devices[slot].entry.is_begun())
  }

// The server's table.
// allow(slow-guard): `resume` only searches one of the table's buckets.
pub shared port Devices = Collector {
  receive,
  spoil_unfinished_entries,
  time_out,
  next_deadline,
  mark_of,
  typists,
  remove,
  resume,
}

pub fn Collector.new(settings: Settings, key: HashKey) -> Collector {
  claim result.settings == settings and result.is_keyed_by(key) and result.devices.is_empty()

  size = settings.max_devices
  Collector {
    settings,
    index: IdIndex.new(key, size),
    heard: Timeline.new(size),
    typing: Timeline.new(size),
  }
}

pub fn Collector.device(self, id: DeviceId) -> read Device? { @devices[try @index.find(id)] }

pub fn Collector.mark_of(self, id: DeviceId) -> Mark? uses nothing { (try @device(id)).mark() }

// Returns the devices whose entries have begun.
pub fn Collector.typists(self) -> List<DeviceId> uses nothing {
  claim every id: DeviceId { result.has(id) == not @history_of(id).digits.is_empty() }

  @devices.filter_map(known => if known.entry.is_begun() { known.id } else { none })
}

// Adds a device that was heard before it was removed, or by an earlier run. The table must have
// room for it.
pub fn Collector.resume(edit self, id: DeviceId, mark: Mark, now: MonotonicTime) uses nothing {
  require @device(id) is none and @devices.size < @settings.max_devices
  claim @device(id) is some(resumed) and device.is_resumed_from(resumed, mark)
  claim every other: DeviceId { other == id or @has_same_device(old self, other) }

  _ = @admit(Device.resumed(id, mark, @settings.debounce, @settings.max_digits), now)
}

// What's left of a device that has been removed. Its unfinished entry, if it had one, is lost.
pub data Removed { mark: Mark, had_entry: Bool }

// Returns none if the device hasn't been heard. Call `time_out` first, until it returns none, or an
// entry that has ended could be lost.
pub fn Collector.remove(edit self, id: DeviceId) -> Removed? uses nothing {
  claim @device(id) is none and @deadline_of(id) is none
  claim @devices.size == old @devices.size - if (old self).device(id) is none { 0 } else { 1 }
  claim result?.mark == (old self).mark_of(id)
  claim if result is some(removed) {
    removed.had_entry == not (old self).history_of(id).digits.is_empty()
  }

  // No other device is touched.
  claim every other: DeviceId { other == id or @has_same_device(old self, other) }

  slot = try @index.find(id)
  @index.remove(id)
  @heard.remove(slot)
  @typing.remove(slot)

  // The last device fills the gap.
  last = @devices.size - 1
  if slot != last {
    @index.remove(@devices[last].id)
    @index.add(@devices[last].id, slot)
    @heard.move(last, slot)
    @typing.move(last, slot)
  }

  removed = @devices.swap_remove(slot)
  Removed { mark: try removed.mark(), had_entry: removed.entry.is_begun() }
}

spec fn Collector.is_keyed_by(self, key: HashKey) -> Bool { @index.is_keyed_by(key) }

// A device that isn't in the table starts from nothing.
spec fn Collector.history_of(self, id: DeviceId) -> History {
  if @device(id) is some(known) {
    known.history()
  } else {
    History { began_held: false, scans: [], digits: [], is_spoiled: false }
  }
}

spec fn Collector.last_heard(self, id: DeviceId) -> MonotonicTime? {
  @heard.time_of(try @index.find(id))
}

spec fn Collector.deadline_of(self, id: DeviceId) -> MonotonicTime? {
  (try @typing.time_of(try @index.find(id))) + @settings.entry_timeout
}

// What became of a scan, which device was evicted to make room for its sender, and whether the
// sender's boot count rose.
pub data Outcome { effect: Effect, evicted: DeviceId? = none, has_rebooted: Bool = false }

// Call `time_out` first, until it returns none, or a late press would join an overdue entry.
// `has_waited` says that the scan may have waited through a hold-up.
pub fn Collector.receive(edit self, scan: Scan, now: MonotonicTime, has_waited: Bool) -> Outcome
    uses nothing {
  // A stale scan changes nothing, not even how long its device has been silent.
  claim (result.effect is :stale)
    == ((old self).device(scan.device) is some(known)
      and device.is_stale(known, scan.boot, scan.sequence))
  claim if result.effect is :stale {
    identical(self, old self)
  } else {
    @device(scan.device)?.boot == scan.boot
      and @device(scan.device)?.last_sequence == scan.sequence
      and @last_heard(scan.device) == now
  }

  claim result.has_rebooted
    == ((old self).device(scan.device) is some(known)
      and known.last_sequence is not none
      and scan.boot > known.boot)

  // Any other scan is debounced and added to its own device's entry, by the table's settings.
  claim result.effect is :stale
    or device.is_effect_of(
      result.effect,
      scan.bitmap,
      has_waited,
      (old self).history_of(scan.device).after_reboot_if(result.has_rebooted),
      @history_of(scan.device),
      @settings.debounce,
      @settings.max_digits,
    )

  // No door opens for a scan that waited, for a reboot's first scan, or for an entry that was
  // spoiled before it.
  claim if result.effect is :pressed(some(:pin(_))) {
    not has_waited and not result.has_rebooted and not (old self).history_of(scan.device).is_spoiled
  }

  // An entry's digits never go without its end being reported, and no other end is.
  claim (result.effect is :pressed(some(_)))
    == (not (old self).history_of(scan.device).digits.is_empty()
      and @history_of(scan.device).digits.is_empty())

  // A bitmap with several buttons closed adds no digit, and ends no entry.
  claim if scan.bitmap.count_ones() != 1 {
    result.effect is not :pressed(_)
      and @history_of(scan.device).digits == (old self).history_of(scan.device).digits
  }

  // Only a new device evicts, only from a full table, and nobody has been silent for longer.
  claim (result.evicted is not none)
    == ((old self).device(scan.device) is none and old @devices.size == @settings.max_devices)
  claim if result.evicted is some(id) { @device(id) is none and (old self).is_longest_silent(id) }

  // A press puts off its entry's timeout, and no other scan does.
  claim @deadline_of(scan.device)
    == if result.effect is not :pressed(_) {
      (old self).deadline_of(scan.device)
    } else if @device(scan.device) is some(sender) and sender.entry.is_begun() {
      now + @settings.entry_timeout
    } else {
      none
    }

  // No other device is touched.
  claim every other: DeviceId {
    other == scan.device or other == result.evicted or @has_same_device(old self, other)
  }

  (slot, evicted) = match @index.find(scan.device) {
    some(slot) => (slot, none)
    none => @admit(Device.new(scan.device, @settings.debounce, @settings.max_digits), now)
  }

  has_rebooted = @devices[slot].is_rise(scan.boot)
  effect = @devices[slot].accept(scan.sequence, scan.bitmap, has_waited, scan.boot)
  if effect is not :stale { @heard.put(slot, now) }
  if effect is :pressed(_) {
    if @devices[slot].entry.is_begun() { @typing.put(slot, now) } else { @typing.remove(slot) }
  }

  Outcome { effect, evicted, has_rebooted }
}

// Call this after a hold-up, before the next scan or timeout.
pub fn Collector.spoil_unfinished_entries(edit self) uses nothing {
  claim identical(self, Collector { ..old self, devices: @devices })
  claim @devices.size == old @devices.size
  claim every slot, after in @devices { device.is_spoiling_of(after, (old @devices)[slot]) }

  for edit known in @devices { known.spoil_entry() }
}

// Returns when the next entry will time out, if any has begun.
pub fn Collector.next_deadline(self) -> MonotonicTime? uses nothing {
  claim every id: DeviceId {
    if @deadline_of(id) is some(deadline) { result is some(next) and next <= deadline }
  }

  // It's some entry's deadline, so the server isn't woken for nothing.
  claim if result is not none {
    any device in @devices { @deadline_of(device.id) == result }
  }

  (_, pressed_at) = try @typing.earliest()
  pressed_at + @settings.entry_timeout
}

pub data TimedOut { device: DeviceId, typed: Typed, deadline: MonotonicTime }

// Ends the entry that's most overdue and returns it, or none if no entry is due.
pub fn Collector.time_out(edit self, now: MonotonicTime) -> TimedOut? uses nothing {
  claim if result is none {
    identical(self, old self) and every id: DeviceId {
      if @deadline_of(id) is some(deadline) { now < deadline }
    }
  }

  claim if result is some(TimedOut { device: id, typed, deadline }) {
    (old self).deadline_of(id) == deadline
      and deadline <= now
      and @deadline_of(id) is none
      and (old self).device(id) is some(before)
      and entry.is_outcome_of(
        typed,
        before.entry.pressed,
        before.entry.is_spoiled(),
        @settings.max_digits,
      )
      and every other: DeviceId { other == id or @has_same_device(old self, other) }
  }

  // Its device only loses the digits. It keeps its number, its held buttons and its length of
  // silence.
  claim if result is some(TimedOut { device: id, .. }) {
    (old self).device(id) is some(before)
      and @device(id) is some(after)
      and after.entry.pressed.is_empty()
      and after.boot == before.boot
      and after.last_sequence == before.last_sequence
      and identical(after.debouncer, before.debouncer)
      and @last_heard(id) == (old self).last_heard(id)
  }

  // No entry that was due earlier is left waiting.
  claim if result is some(TimedOut { device: id, .. }) {
    every other: DeviceId {
      if @deadline_of(other) is some(later) {
        (old self).deadline_of(id) is some(deadline) and deadline <= later
      }
    }
  }

  (slot, pressed_at) = try @typing.earliest()
  deadline = pressed_at + @settings.entry_timeout
  if now < deadline { return none }
  @typing.remove(slot)
  typed = @devices[slot].time_out() else panic("only an entry that has begun has a deadline")
  TimedOut { device: @devices[slot].id, typed, deadline }
}

// Gives a new device a slot. Returns that, and the id of any device that lost it.
fn Collector.admit(edit self, take newcomer: Device, now: MonotonicTime) -> (Size, DeviceId?) {
  proved require @index.find(newcomer.id) is none and not newcomer.entry.is_begun()
  proved require newcomer.debouncer.count == @settings.debounce
  proved require newcomer.entry.max_digits == @settings.max_digits

  id = newcomer.id
  var slot = @devices.size, evicted: DeviceId? = none
  if @devices.size < @settings.max_devices {
    @devices.push(newcomer)
  } else {
    slot = (@heard.earliest() else panic("a full table has a device")).0
    oldest = replace(edit @devices[slot], newcomer)
    @index.remove(oldest.id)
    @typing.remove(slot)
    evicted = oldest.id
  }

  @index.add(id, slot)
  @heard.put(slot, now)
  (slot, evicted)
}

spec fn Collector.is_longest_silent(self, id: DeviceId) -> Bool {
  time = @last_heard(id) else return false
  every other: DeviceId {
    if @device(other) is not none {
      @last_heard(other) is some(other_time) and time <= other_time
    }
  }
}

spec fn Collector.has_same_device(self, before: Collector, id: DeviceId) -> Bool {
  identical(@device(id), before.device(id))
    and @last_heard(id) == before.last_heard(id)
    and @deadline_of(id) == before.deadline_of(id)
}

// Compares the collector with a slow, plain model that's written from the spec's words, and calls
// none of the collector's code.
import sim
import ./collector { Collector, Outcome, Removed, Settings }
import ./device { Mark }
import ./entry { Interruption, Typed }
import ./keypads { closed }
import ./pin { Pin }
import ./wire { Scan }

type Keypad {
  id: u32,
  boot: Int,
  sequence: Int,
  scans: List<Text> = [],  // the labels of the buttons that were closed in each
  held: Set<Text> = Set(),
  digits: Text = "",
  spoiled_by: Interruption? = none,
  pressed_at: MonotonicTime = MonotonicTime.distant_past(),
}

// The longest-silent keypad comes first.
type Model { settings: Settings, keypads: List<Keypad> = [] }

fn Keypad.finish(edit self, max_digits: Int) -> Typed? {
  digits = replace(edit @digits, "")
  spoiled_by = @spoiled_by.take()
  if digits == "" { return none }
  if spoiled_by is some(cause) {
    :spoiled(cause)
  } else if digits.size > max_digits {
    :too_long
  } else {
    :pin(Pin(digits))
  }
}

// Returns the button that this scan presses, if any.
fn Keypad.scan(edit self, buttons: Str, debounce: Int) -> Text? {
  @scans.push(buttons)
  if @scans.size < debounce { return none }
  latest = @scans[@scans.size - debounce..]
  @held.retain(button => latest.any(scan => scan.contains(button)))
  if buttons.size == 1 and latest.all(scan => scan == buttons) and @held.add(buttons) {
    buttons
  } else {
    none
  }
}

fn Model.receive(
  edit self,
  id: u32,
  boot: Int,
  sequence: Int,
  buttons: Str,
  now: MonotonicTime,
  has_waited: Bool,
) -> Outcome {
  var keypad = Keypad { id, boot, sequence }, evicted: u32? = none, has_rebooted = false
  if @keypads.find_where(known => known.id == id) is some(at) {
    ahead = (sequence - @keypads[at].sequence).floor_mod(1 << 32)
    if boot < @keypads[at].boot { return Outcome { effect: :stale } }
    has_rebooted = boot > @keypads[at].boot
    if not has_rebooted and (ahead == 0 or ahead >= 1 << 31) { return Outcome { effect: :stale } }
    keypad = Keypad { ..@keypads.remove(at), boot, sequence }
    if has_rebooted and keypad.digits != "" { keypad.spoiled_by = :reboot }
  } else if @keypads.size == @settings.max_devices {
    evicted = @keypads.remove(0).id
  }

  var outcome = Outcome { effect: :no_press, evicted, has_rebooted }
  if keypad.scan(buttons, @settings.debounce) is some(button) {
    keypad.pressed_at = now
    if has_waited { keypad.spoiled_by = :hold_up }
    outcome.effect =
      :pressed(if button == "#" { keypad.finish(@settings.max_digits) } else { none })
    if button == "*" {
      if keypad.finish(@settings.max_digits) is not none { outcome.effect = :pressed(:cleared) }
    } else if button != "#" {
      keypad.digits += button
    }
  }

  @keypads.push(keypad)
  outcome
}

fn Model.remove(edit self, id: u32) -> Removed? {
  keypad = @keypads.remove(try @keypads.find_where(known => known.id == id))
  Removed {
    mark: Mark {
      boot: u32(keypad.boot),
      sequence: u32(keypad.sequence),
      is_button_held: keypad.held.any(button => button != "#" and button != "*"),
    },
    had_entry: keypad.digits != "",
  }
}

fn Model.hold_up(edit self) {
  for edit keypad in @keypads {
    if keypad.digits != "" { keypad.spoiled_by = :hold_up }
  }
}

fn Model.time_out(edit self, now: MonotonicTime) -> Map<u32, (Typed, MonotonicTime)> {
  var ended = Map<u32, (Typed, MonotonicTime)>()
  for edit keypad in @keypads {
    if now - keypad.pressed_at < @settings.entry_timeout { continue }
    if keypad.finish(@settings.max_digits) is some(typed) {
      ended[keypad.id] = (typed, keypad.pressed_at + @settings.entry_timeout)
    }
  }

  ended
}

type Small = u8 where 1 <= it <= 3

const bitmaps: List<Text> = ["", "", "1", "5", "0", "#", "*", "15", "5#"]
const sequence_steps: List<Int> = [1, 1, 1, 1, 1, 1, 3, 0, -1, (1 << 31) - 1, 1 << 31]

test "the collector agrees with the model" (devices: Small, debounce: Small, max_digits: Small) {
  settings = Settings { max_devices: devices, debounce, max_digits, entry_timeout: 5s }
  var collector = Collector.new(settings, [7; 16]), model = Model { settings }
  var now = Clock.monotonic(), sequences = [0xffff_fff0; 4], boots = [1; 4], id = 0
  for _ in 0..100 {
    now += 500ms * Sim.below(4)
    if Sim.below(16) == 0 {
      collector.spoil_unfinished_entries()
      model.hold_up()
    }

    var ended = Map<u32, (Typed, MonotonicTime)>()
    while collector.time_out(now) is some(due) { ended[due.device] = (due.typed, due.deadline) }
    expect ended == model.time_out(now)
    expect collector.typists().sorted()
      == model.keypads.filter(keypad => keypad.digits != "").map(keypad => keypad.id).sorted()

    if Sim.below(16) == 0 {
      gone = u32(Sim.below(sequences.size))
      expect collector.remove(gone) == model.remove(gone)
    }

    // Most bursts come from the same keypad as the last, so that entries get long.
    if Sim.below(4) == 0 { id = Sim.below(sequences.size) }
    buttons = sim.one_of(bitmaps)
    has_waited = Sim.below(16) == 0
    if Sim.below(16) == 0 { boots[id] += 1 }
    boot = if Sim.below(16) == 0 { boots[id] - 1 } else { boots[id] }
    for _ in 0..=Sim.below(4) {
      sequences[id] = (sequences[id] + sim.one_of(sequence_steps)).floor_mod(1 << 32)
      scan = Scan {
        device: u32(id),
        boot: u32(boot),
        sequence: u32(sequences[id]),
        bitmap: closed(buttons),
      }

      expect collector.receive(scan, now, has_waited)
        == model.receive(u32(id), boot, sequences[id], buttons, now, has_waited)
    }
  }
}

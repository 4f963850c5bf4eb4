// One keypad's state, which only a newer scan can change.
import bytes { Bytes }
import ./buttons { DebounceCount, Debouncer, Button }
import ./entry { Entry, MaxDigits, Typed }
import ./wire { Bitmap, BootCount, DeviceId, Sequence }

// Compares as RFC 1982 does. Of two numbers that are exactly half the range apart, neither is
// newer.
pub fn is_newer(sequence: Sequence, than: Sequence) -> Bool {
  claim result == (than < sequence < than + (1 << 31) or sequence + (1 << 31) < than)

  0 < sequence -% than < 1 << 31
}

// So two datagrams can't take turns at being accepted, and nor can copies of one.
pub proof fn newer_goes_one_way(a: Sequence, b: Sequence) {
  claim not (is_newer(a, b) and is_newer(b, a))
}

pub type Device {
  pub readonly id: DeviceId,
  pub readonly boot: BootCount = 0,
  pub readonly last_sequence: Sequence? = none,
  pub readonly entry: Entry,
  pub readonly debouncer: Debouncer,
}
  claim every method {
    @id == old @id
      and @debouncer.count == old @debouncer.count
      and @debouncer.began_held == old @debouncer.began_held
      and @entry.max_digits == old @entry.max_digits
      and (@boot == old @boot and @last_sequence == old @last_sequence
        or @last_sequence is some(sequence) and not is_stale(old self, @boot, sequence))
  }

pub fn Device.new(id: DeviceId, debounce: DebounceCount, max_digits: MaxDigits) -> Device {
  Device { id, entry: Entry.new(max_digits), debouncer: Debouncer.new(debounce) }
}

// What has to outlast a restart once an entry has ended: the last scan that was accepted, and
// whether a button was still held, whose later scans would otherwise press it again. It doesn't say
// which button, since that's a digit. Star and pound are left out, as they do nothing to an empty
// entry.
pub data Mark { boot: BootCount, sequence: Sequence, is_button_held: Bool }
Mark is Bytes { is_button_held as "is_key_held" }  // The file has this name.

// Returns none if the device has never been heard.
pub fn Device.mark(self) -> Mark? {
  Mark {
    boot: @boot,
    sequence: try @last_sequence,
    is_button_held: @debouncer.is_holding_other_than([entry.star, entry.pound]),
  }
}

pub fn Device.resumed(
  id: DeviceId,
  mark: Mark,
  debounce: DebounceCount,
  max_digits: MaxDigits,
) -> Device {
  claim result.id == id and is_resumed_from(result, mark)

  Device {
    id,
    boot: mark.boot,
    last_sequence: mark.sequence,
    entry: Entry.new(max_digits),
    debouncer: Debouncer.new(debounce, began_held: mark.is_button_held),
  }
}

pub spec fn is_resumed_from(device: Device, mark: Mark) -> Bool {
  device.boot == mark.boot
    and device.last_sequence == mark.sequence
    and device.history()
      == History { began_held: mark.is_button_held, scans: [], digits: [], is_spoiled: false }
}

pub spec fn is_stale(device: Device, boot: BootCount, sequence: Sequence) -> Bool {
  device.last_sequence is some(last)
    and (boot < device.boot or boot == device.boot and not is_newer(sequence, last))
}

// Whether a scan with this boot count shows that the keypad has rebooted.
pub fn Device.is_rise(self, boot: BootCount) -> Bool { @last_sequence is not none and boot > @boot }

// `pressed` holds the entry that the button ended, if it ended one.
pub type Effect = stale | no_press | pressed(Typed?)

// What a keypad has sent, as far as that matters to its next scan.
pub spec data History {
  began_held: Bool,     // whether every button was taken for held at first
  scans: List<Bitmap>,  // every bitmap that was accepted
  digits: List<u8>,     // every digit that was pressed since its entry began, however many
  is_spoiled: Bool,
}

pub spec fn Device.history(self) -> History {
  History {
    began_held: @debouncer.began_held,
    scans: @debouncer.scans,
    digits: @entry.pressed,
    is_spoiled: @entry.is_spoiled(),
  }
}

// A reboot spoils an entry that has begun, and changes nothing else.
pub spec fn History.after_reboot_if(self, has_rebooted: Bool) -> History {
  History { ..self, is_spoiled: @is_spoiled or has_rebooted and not @digits.is_empty() }
}

// An accepted scan presses a button exactly when the debouncer's rule says so. That button then
// does to the entry what the entry's rules say, and otherwise the entry stays as it was.
pub spec fn is_effect_of(
  effect: Effect,
  bitmap: Bitmap,
  has_waited: Bool,
  before: History,
  after: History,
  debounce: Int,
  max_digits: Int,
) -> Bool {
  after.began_held == before.began_held
    and after.scans == before.scans + [bitmap]
    and match effect {
      :stale => false
      :no_press => after.digits == before.digits
        and after.is_spoiled == before.is_spoiled
        and every button: Button {
          not buttons.is_press(before.scans, bitmap, button, debounce, before.began_held)
        }
      :pressed(typed) => any button: Button {
        buttons.is_press(before.scans, bitmap, button, debounce, before.began_held)
          and after.digits == entry.digits_after(before.digits, button)
          and after.is_spoiled
            == ((before.is_spoiled or has_waited) and not after.digits.is_empty())
          and entry.is_outcome_of_press(
            typed,
            before.digits,
            before.is_spoiled or has_waited,
            button,
            max_digits,
          )
      }
    }
}

pub fn Device.accept(
  edit self,
  sequence: Sequence,
  bitmap: Bitmap,
  has_waited: Bool = false,
  boot: BootCount = 0,
) -> Effect {
  claim (result is :stale) == is_stale(old self, boot, sequence)
  claim if result is :stale {
    identical(self, old self)
  } else {
    @boot == boot and @last_sequence == sequence
  }

  claim result is :stale
    or is_effect_of(
      result,
      bitmap,
      has_waited,
      (old self).history().after_reboot_if((old self).is_rise(boot)),
      @history(),
      @debouncer.count,
      @entry.max_digits,
    )

  // Only a press or a reboot changes the entry, and a bitmap with several buttons closed is never a
  // press.
  claim result is :pressed(_) or (old self).is_rise(boot) or identical(@entry, old @entry)
  claim if bitmap.count_ones() != 1 { result is not :pressed(_) }

  if @is_rise(boot) {
    @entry.spoil(:reboot)
  } else if @last_sequence is some(last) and (boot < @boot or not is_newer(sequence, last)) {
    return :stale
  }

  @boot = boot
  @last_sequence = sequence
  button = @debouncer.scan(bitmap) else return :no_press
  :pressed(@entry.press(button, has_waited))
}

// Ends the entry. A button that's held stays held, so it doesn't count again in the next entry.
pub fn Device.time_out(edit self) -> Typed? {
  claim entry.is_outcome_of(
    result,
    old @entry.pressed,
    (old @entry).is_spoiled(),
    @entry.max_digits,
  )
  claim not @entry.is_begun()
  claim identical(self, Device { ..old self, entry: @entry })

  @entry.finish()
}

pub fn Device.spoil_entry(edit self) { @entry.spoil(:hold_up) }

// Nothing has changed, except that an entry that had begun is spoiled.
pub spec fn is_spoiling_of(after: Device, before: Device) -> Bool {
  after.id == before.id
    and after.boot == before.boot
    and after.last_sequence == before.last_sequence
    and identical(after.debouncer, before.debouncer)
    and after.entry.max_digits == before.entry.max_digits
    and after.entry.digits == before.entry.digits
    and after.entry.pressed == before.entry.pressed
    and after.entry.is_spoiled() == before.entry.is_begun()
}

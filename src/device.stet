// One keypad's state, which only a newer scan can change.
import ./entry { Entry, MaxDigits, Typed }
import ./keys { DebounceCount, Debouncer }
import ./wire { Bitmap, DeviceId, Sequence }

// Compares as RFC 1982 does. Of two numbers that are exactly half the range apart, neither is
// newer.
pub fn is_newer(sequence: Sequence, than: Sequence) -> Bool {
  claim result == (than < sequence < than + (1 << 31) or sequence + (1 << 31) < than)

  0 < sequence -% than < 1 << 31
}

// So two datagrams can't take turns at being accepted, and nor can copies of one.
pub proof fn newer_goes_one_way(a: Sequence, b: Sequence) {
  claim not (is_newer(a, b) and is_newer(b, a))
}

pub type Device {
  pub readonly id: DeviceId,
  pub readonly last_sequence: Sequence? = none,
  pub readonly entry: Entry,
  debouncer: Debouncer,
}
  claim every method {
    @id == old @id
      and (@last_sequence == old @last_sequence
        or @last_sequence is some(sequence) and not is_stale(old self, sequence))
  }

pub fn Device.new(id: DeviceId, debounce: DebounceCount, max_digits: MaxDigits) -> Device {
  Device { id, entry: Entry.new(max_digits), debouncer: Debouncer.new(debounce) }
}

pub spec fn is_stale(device: Device, sequence: Sequence) -> Bool {
  device.last_sequence is some(last) and not is_newer(sequence, last)
}

// `pressed` holds the entry that the key ended, if it ended one.
pub type Effect = stale | no_press | pressed(Typed?)

pub fn Device.accept(edit self, sequence: Sequence, bitmap: Bitmap) -> Effect {
  claim (result is :stale) == is_stale(old self, sequence)
  claim if result is :stale { identical(self, old self) } else { @last_sequence == sequence }

  // Only a press changes the entry, and a bitmap with several keys closed is never a press.
  claim result is :pressed(_) or identical(@entry, old @entry)
  claim if bitmap.count_ones() != 1 { result is not :pressed(_) }

  if @last_sequence is some(last) and not is_newer(sequence, last) { return :stale }
  @last_sequence = sequence
  key = @debouncer.scan(bitmap) else return :no_press
  :pressed(@entry.press(key))
}

// Ends the entry. A key that's held stays held, so it doesn't count again in the next entry.
pub fn Device.time_out(edit self) -> Typed? {
  claim entry.is_outcome_of(result, old @entry) and not @entry.is_begun()
  claim identical(self, Device { ..old self, entry: @entry })

  @entry.finish()
}

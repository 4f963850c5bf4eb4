// Debounces one keypad's matrix: scans go in, and button presses come out.
import ./wire { Bitmap }

pub const button_count = 12

// A button's bit in a Bitmap.
pub type Button = Int where 0 <= it < button_count

// How many scans in a row it takes for a button to count as pressed, or as released.
pub type DebounceCount = u8 where it >= 1

// `streak` counts the scans in a row that disagree with `is_down`.
type Contact { is_down: Bool = false, streak: u8 = 0 }

pub type Debouncer {
  pub readonly count: DebounceCount,
  contacts: [Contact; button_count],
  // Whether every button was taken for held before the first scan.
  pub readonly began_held: Bool,
  // Every bitmap that it has been given, in order.
  pub readonly scans: ProofOnly<List<Bitmap>> = proof_only([]),
}
  claim every button in 0..button_count {
    describes(@contacts[button], @scans, button, @count, @began_held)
  }

pub fn Debouncer.new(count: DebounceCount, began_held: Bool = false) -> Debouncer {
  Debouncer { count, contacts: [Contact { is_down: began_held }; button_count], began_held }
}

pub fn Debouncer.is_holding_other_than(self, ignored: [Button]) -> Bool {
  claim result == any button in 0..button_count {
    not ignored.has(button) and is_held(@scans, button, @count, @began_held)
  }

  for button in 0..button_count {
    if not ignored.has(button) and @contacts[button].is_down { return true }
  }

  false
}

// Returns the button whose press this scan completes, if any.
pub fn Debouncer.scan(edit self, bitmap: Bitmap) -> Button? {
  claim @scans == old @scans + [bitmap] and @count == old @count and @began_held == old @began_held

  claim every button in 0..button_count {
    (result == button) == is_press(old @scans, bitmap, button, @count, @began_held)
  }

  // A bitmap with several buttons closed presses none.
  claim if result is not none { bitmap.count_ones() == 1 }

  var pressed: Button? = none
  for button in 0..button_count {
    if @contacts[button].scan(reading_of(bitmap, button), @count) { pressed = button }
  }

  @scans = proof_only(@scans + [bitmap])
  pressed
}

// With several buttons closed, a matrix can show buttons that nobody touches. So such a reading
// doesn't help to press a button, and doesn't help to release it either.
type Reading = open | closed_alone | closed_with_others

fn reading_of(bitmap: Bitmap, button: Button) -> Reading {
  bit = u16(1) << button
  if bitmap == bit {
    :closed_alone
  } else if (bitmap & bit) == 0 {
    :open
  } else {
    :closed_with_others
  }
}

// Returns true if the button has just gone down.
fn Contact.scan(edit self, reading: Reading, count: DebounceCount) -> Bool {
  disagrees = if @is_down { reading is :open } else { reading is :closed_alone }
  @streak = if disagrees { @streak + 1 } else { 0 }
  if @streak < count { return false }

  self = Contact { is_down: not @is_down }
  @is_down
}

// A bitmap presses a button exactly when that has now been closed alone for long enough, and wasn't
// held.
pub spec fn is_press(
  earlier: [Bitmap],
  bitmap: Bitmap,
  button: Button,
  count: Int,
  began_held: Bool,
) -> Bool {
  scans_alone(earlier + [bitmap], button) >= count
    and not is_held(earlier, button, count, began_held)
}

// These three say what must never happen, in words that don't depend on how `is_press` is defined.

// A button that bounced, or shared a scan with another, in the last `count` scans isn't pressed.
pub proof fn a_bounce_never_counts(
  earlier: [Bitmap],
  bitmap: Bitmap,
  button: Button,
  count: DebounceCount,
  began_held: Bool,
) {
  require is_press(earlier, bitmap, button, count, began_held)
  claim bitmap == 1 << button and earlier.size + 1 >= count
  claim every at in earlier.size + 1 - count..earlier.size { earlier[at] == 1 << button }
}

// A button that was pressed at `pressed_at`, and has been closed in every scan since, isn't pressed
// again.
pub proof fn a_held_button_counts_once(
  scans: [Bitmap],
  pressed_at: Size,
  bitmap: Bitmap,
  button: Button,
  count: DebounceCount,
  began_held: Bool,
) {
  require pressed_at < scans.size
    and is_press(scans[..pressed_at], scans[pressed_at], button, count, began_held)
  require every at in pressed_at..scans.size { (scans[at] >> button) % 2 == 1 }
  claim is_held(scans, button, count, began_held)
    and not is_press(scans, bitmap, button, count, began_held)

  if pressed_at < scans.size - 1 {
    a_held_button_counts_once(
      scans[..scans.size - 1],
      pressed_at,
      bitmap,
      button,
      count,
      began_held,
    )
  }
}

// Nor is one that may have been held before the first scan, and has been closed in every scan.
pub proof fn a_button_held_from_the_start_never_counts(
  scans: [Bitmap],
  bitmap: Bitmap,
  button: Button,
  count: DebounceCount,
) {
  require every scan in scans { (scan >> button) % 2 == 1 }
  claim is_held(scans, button, count, true) and not is_press(scans, bitmap, button, count, true)

  if not scans.is_empty() {
    a_button_held_from_the_start_never_counts(scans[..scans.size - 1], bitmap, button, count)
  }
}

// How many of the latest scans in a row had this button closed, and no other.
spec fn scans_alone(scans: [Bitmap], button: Button) -> Int {
  claim 0 <= result <= scans.size
  claim every at in scans.size - result..scans.size { scans[at] == 1 << button }

  last = scans.last() else return 0
  if last == 1 << button { scans_alone(scans[..scans.size - 1], button) + 1 } else { 0 }
}

// How many of the latest scans in a row had this button open.
spec fn scans_open(scans: [Bitmap], button: Button) -> Int {
  claim result >= 0

  last = scans.last() else return 0
  if (last >> button) % 2 == 0 { scans_open(scans[..scans.size - 1], button) + 1 } else { 0 }
}

// A button is held from its press until it has been open for `count` scans in a row.
pub spec fn is_held(scans: [Bitmap], button: Button, count: Int, began_held: Bool) -> Bool {
  if scans.is_empty() { return began_held }
  if scans_open(scans, button) >= count { return false }
  scans_alone(scans, button) >= count or is_held(scans[..scans.size - 1], button, count, began_held)
}

spec fn describes(
  contact: Contact,
  scans: [Bitmap],
  button: Button,
  count: Int,
  began_held: Bool,
) -> Bool {
  contact.is_down == is_held(scans, button, count, began_held)
    and contact.streak < count
    and contact.streak
      == if contact.is_down { scans_open(scans, button) } else { scans_alone(scans, button) }
}

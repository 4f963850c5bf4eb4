// Debounces one keypad's matrix: scans go in, and key presses come out.
import ./wire { Bitmap }

pub const key_count = 12

// A key's bit in a Bitmap.
pub type Key = Int where 0 <= it < key_count

// How many scans in a row it takes for a key to count as pressed, or as released.
pub type DebounceCount = u8 where it >= 1

// `streak` counts the scans in a row that disagree with `is_down`.
type Contact { is_down: Bool = false, streak: u8 = 0 }

pub type Debouncer {
  pub readonly count: DebounceCount,
  contacts: [Contact; key_count],
  // Whether every key was taken for held before the first scan.
  pub readonly began_held: Bool,
  // Every bitmap that it has been given, in order.
  pub readonly scans: ProofOnly<List<Bitmap>> = proof_only([]),
}
  claim every key in 0..key_count { describes(@contacts[key], @scans, key, @count, @began_held) }

pub fn Debouncer.new(count: DebounceCount, began_held: Bool = false) -> Debouncer {
  Debouncer { count, contacts: [Contact { is_down: began_held }; key_count], began_held }
}

pub fn Debouncer.is_holding_other_than(self, ignored: [Key]) -> Bool {
  claim result == any key in 0..key_count {
    not ignored.has(key) and is_held(@scans, key, @count, @began_held)
  }

  for key in 0..key_count {
    if not ignored.has(key) and @contacts[key].is_down { return true }
  }

  false
}

// Returns the key whose press this scan completes, if any.
pub fn Debouncer.scan(edit self, bitmap: Bitmap) -> Key? {
  claim @scans == old @scans + [bitmap] and @count == old @count and @began_held == old @began_held

  claim every key in 0..key_count {
    (result == key) == is_press(old @scans, bitmap, key, @count, @began_held)
  }

  // A bitmap with several keys closed presses none.
  claim if result is not none { bitmap.count_ones() == 1 }

  var pressed: Key? = none
  for key in 0..key_count {
    if @contacts[key].scan(reading_of(bitmap, key), @count) { pressed = key }
  }

  @scans = proof_only(@scans + [bitmap])
  pressed
}

// With several keys closed, a matrix can show keys that nobody touches. So such a reading doesn't
// help to press a key, and doesn't help to release it either.
type Reading = open | closed_alone | closed_with_others

fn reading_of(bitmap: Bitmap, key: Key) -> Reading {
  bit = u16(1) << key
  if bitmap == bit {
    :closed_alone
  } else if (bitmap & bit) == 0 {
    :open
  } else {
    :closed_with_others
  }
}

// Returns true if the key has just gone down.
fn Contact.scan(edit self, reading: Reading, count: DebounceCount) -> Bool {
  disagrees = if @is_down { reading is :open } else { reading is :closed_alone }
  @streak = if disagrees { @streak + 1 } else { 0 }
  if @streak < count { return false }

  self = Contact { is_down: not @is_down }
  @is_down
}

// A bitmap presses a key exactly when that has now been closed alone for long enough, and wasn't
// held.
pub spec fn is_press(
  earlier: [Bitmap],
  bitmap: Bitmap,
  key: Key,
  count: Int,
  began_held: Bool,
) -> Bool {
  scans_alone(earlier + [bitmap], key) >= count and not is_held(earlier, key, count, began_held)
}

// These three say what must never happen, in words that don't depend on how `is_press` is defined.

// A key that bounced, or shared a scan with another, in the last `count` scans isn't pressed.
pub proof fn a_bounce_never_counts(
  earlier: [Bitmap],
  bitmap: Bitmap,
  key: Key,
  count: DebounceCount,
  began_held: Bool,
) {
  require is_press(earlier, bitmap, key, count, began_held)
  claim bitmap == 1 << key and earlier.size + 1 >= count
  claim every at in earlier.size + 1 - count..earlier.size { earlier[at] == 1 << key }
}

// A key that was pressed at `pressed_at`, and has been closed in every scan since, isn't pressed
// again.
pub proof fn a_held_key_counts_once(
  scans: [Bitmap],
  pressed_at: Size,
  bitmap: Bitmap,
  key: Key,
  count: DebounceCount,
  began_held: Bool,
) {
  require pressed_at < scans.size
    and is_press(scans[..pressed_at], scans[pressed_at], key, count, began_held)
  require every at in pressed_at..scans.size { (scans[at] >> key) % 2 == 1 }
  claim is_held(scans, key, count, began_held)
    and not is_press(scans, bitmap, key, count, began_held)

  if pressed_at < scans.size - 1 {
    a_held_key_counts_once(scans[..scans.size - 1], pressed_at, bitmap, key, count, began_held)
  }
}

// Nor is one that may have been held before the first scan, and has been closed in every scan.
pub proof fn a_key_held_from_the_start_never_counts(
  scans: [Bitmap],
  bitmap: Bitmap,
  key: Key,
  count: DebounceCount,
) {
  require every scan in scans { (scan >> key) % 2 == 1 }
  claim is_held(scans, key, count, true) and not is_press(scans, bitmap, key, count, true)

  if not scans.is_empty() {
    a_key_held_from_the_start_never_counts(scans[..scans.size - 1], bitmap, key, count)
  }
}

// How many of the latest scans in a row had this key closed, and no other.
spec fn scans_alone(scans: [Bitmap], key: Key) -> Int {
  claim 0 <= result <= scans.size
  claim every at in scans.size - result..scans.size { scans[at] == 1 << key }

  last = scans.last() else return 0
  if last == 1 << key { scans_alone(scans[..scans.size - 1], key) + 1 } else { 0 }
}

// How many of the latest scans in a row had this key open.
spec fn scans_open(scans: [Bitmap], key: Key) -> Int {
  claim result >= 0

  last = scans.last() else return 0
  if (last >> key) % 2 == 0 { scans_open(scans[..scans.size - 1], key) + 1 } else { 0 }
}

// A key is held from its press until it has been open for `count` scans in a row.
pub spec fn is_held(scans: [Bitmap], key: Key, count: Int, began_held: Bool) -> Bool {
  if scans.is_empty() { return began_held }
  if scans_open(scans, key) >= count { return false }
  scans_alone(scans, key) >= count or is_held(scans[..scans.size - 1], key, count, began_held)
}

spec fn describes(
  contact: Contact,
  scans: [Bitmap],
  key: Key,
  count: Int,
  began_held: Bool,
) -> Bool {
  contact.is_down == is_held(scans, key, count, began_held)
    and contact.streak < count
    and contact.streak
      == if contact.is_down { scans_open(scans, key) } else { scans_alone(scans, key) }
}

// Assembles one keypad's button presses into a PIN entry.
import ./buttons { Button }
import ./pin { Pin }

pub type MaxDigits = u8 where it >= 1

// What an entry held when it ended. The digits of one that ran past the maximum aren't given out,
// since they could be taken for a shorter PIN. Nor are a spoiled one's, since they could be old.
pub type Typed = pin(Pin) | too_long | spoiled(Interruption) | cleared

pub type Interruption = hold_up | reboot

// The buttons' labels, row by row.
const labels = "123456789*0#"
pub const star: Button = 9
pub const pound: Button = 11

pub type Entry {
  pub readonly max_digits: MaxDigits,
  pub readonly digits: Text = "",
  is_too_long: Bool = false,
  spoiled_by: Interruption? = none,  // the latest, if there were several
  // Every digit that was pressed since the entry began, however many.
  pub readonly pressed: ProofOnly<List<u8>> = proof_only([]),
}
  claim @digits.size <= @max_digits
  claim @is_too_long == (@pressed.size > @max_digits)
  claim if @is_too_long { @digits.size == @max_digits } else { @digits.bytes == @pressed }
  claim if @spoiled_by is not none { not @digits.is_empty() }

pub fn Entry.new(max_digits: MaxDigits) -> Entry { Entry { max_digits } }

pub fn Entry.is_begun(self) -> Bool { not @digits.is_empty() }

pub spec fn Entry.is_spoiled(self) -> Bool { @spoiled_by is not none }

// Does nothing to an entry that hasn't begun.
pub fn Entry.spoil(edit self, cause: Interruption) {
  if @is_begun() { @spoiled_by = cause }
}

// A digit is added. Star and pound end an entry that has begun, and only pound returns what it
// held. A digit or a pound that has waited through a hold-up spoils the entry.
pub fn Entry.press(edit self, button: Button, has_waited: Bool = false) -> Typed? {
  claim @max_digits == old @max_digits
  claim @pressed == digits_after(old @pressed, button)
  claim @is_spoiled() == (((old self).is_spoiled() or has_waited) and not @pressed.is_empty())
  claim is_outcome_of_press(
    result,
    old @pressed,
    (old self).is_spoiled() or has_waited,
    button,
    @max_digits,
  )

  match labels[button] {
    '#' => {
      if has_waited { @spoil(:hold_up) }
      return @finish()
    }
    '*' => if @finish() is not none { return :cleared }
    digit => {
      if @digits.size < @max_digits { @digits.push(digit) } else { @is_too_long = true }
      @pressed = proof_only(@pressed + [digit])
      if has_waited { @spoil(:hold_up) }
    }
  }

  none
}

// Ends the entry and returns what it held, or none if it hadn't begun.
pub fn Entry.finish(edit self) -> Typed? {
  claim @max_digits == old @max_digits and @pressed.is_empty()
  claim is_outcome_of(result, old @pressed, (old self).is_spoiled(), @max_digits)

  if not @is_begun() { return none }
  ended = replace(edit self, Entry.new(@max_digits))
  if ended.spoiled_by is some(cause) { return :spoiled(cause) }
  if ended.is_too_long { :too_long } else { :pin(Pin(ended.digits)) }
}

// Button 9 is star, 10 is zero and 11 is pound.
pub spec fn digits_after(pressed: [u8], button: Button) -> [u8] {
  if button < 9 {
    pressed + [u8('1' + button)]
  } else if button == 10 {
    pressed + ['0']
  } else {
    []
  }
}

// Of the buttons, only pound can give a PIN, and only star can clear an entry.
pub spec fn is_outcome_of_press(
  typed: Typed?,
  pressed: [u8],
  is_spoiled: Bool,
  button: Button,
  max_digits: Int,
) -> Bool {
  if button == 11 { return is_outcome_of(typed, pressed, is_spoiled, max_digits) }
  if button == 9 and not pressed.is_empty() { typed is some(:cleared) } else { typed is none }
}

// A PIN is all of the digits that were pressed, in order, and never just some of them.
pub spec fn is_outcome_of(typed: Typed?, pressed: [u8], is_spoiled: Bool, max_digits: Int) -> Bool {
  match typed {
    none => pressed.is_empty()
    some(:pin(given)) =>
      not is_spoiled and given.bytes() == pressed and 1 <= pressed.size <= max_digits
    some(:too_long) => not is_spoiled and pressed.size > max_digits
    some(:spoiled(_)) => is_spoiled and not pressed.is_empty()
    some(:cleared) => false
  }
}

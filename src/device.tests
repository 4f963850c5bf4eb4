import ./keypads { closed }
import ./pin { Pin }

expect is_newer(1, 0) and not is_newer(0, 1) and not is_newer(7, 7)
expect is_newer(0, 0xffff_ffff) and not is_newer(0xffff_ffff, 0)
expect is_newer(0x7fff_ffff, 0) and not is_newer(0x8000_0000, 0) and not is_newer(0, 0x8000_0000)

test "a PIN can be typed while the sequence number wraps" {
  var device = Device.new(1, debounce: 2, max_digits: 4)
  expect device.accept(0xffff_fffe, closed("7")) == :no_press
  expect device.accept(0xffff_ffff, closed("7")) == :pressed(none)
  expect device.accept(0, closed("#")) == :no_press
  expect device.accept(5, closed("#")) == :pressed(:pin(Pin("7")))
}

test "copies of one scan don't debounce a button" {
  var device = Device.new(1, debounce: 2, max_digits: 4)
  expect device.accept(9, closed("7")) == :no_press
  expect device.accept(9, closed("7")) == :stale
  expect device.accept(8, closed("7")) == :stale
  expect device.entry.digits == ""
}

test "a late scan doesn't release a held button, and nor does a timeout" {
  var device = Device.new(1, debounce: 1, max_digits: 4)
  expect device.accept(2, closed("7")) == :pressed(none)
  expect device.accept(1, closed("")) == :stale
  expect device.accept(3, closed("7")) == :no_press
  expect device.time_out() == :pin(Pin("7"))
  expect device.accept(4, closed("7")) == :no_press
  expect device.time_out() is none
}

test "a higher boot count is newer whatever its number, and boot counts don't wrap" {
  var device = Device.new(1, debounce: 1, max_digits: 4)
  expect device.accept(4_000_000, 0, boot: 1) == :no_press
  expect device.accept(0, 0, boot: 2) == :no_press
  expect device.accept(1, 0, boot: 1) == :stale
  expect device.accept(0, 0, boot: 0xffff_ffff) == :no_press
  expect device.accept(1, 0, boot: 0) == :stale
}

test "a reboot spoils an unfinished entry, and a button that's held across it counts once" {
  var device = Device.new(1, debounce: 1, max_digits: 4)
  expect device.accept(9, closed("7"), boot: 1) == :pressed(none)
  expect device.accept(0, closed("7"), boot: 2) == :no_press
  expect device.accept(1, closed("#"), boot: 2) == :pressed(:spoiled(:reboot))
  expect device.accept(0, closed("8"), boot: 3) == :pressed(none)
  expect device.accept(1, closed("#"), boot: 3) == :pressed(:pin(Pin("8")))
}

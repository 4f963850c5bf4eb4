import ./keypads { button_for }

// Presses these buttons, and returns the entries that ended.
fn Entry.type_in(edit self, buttons: Str) -> List<Typed> {
  buttons.bytes.filter_map(label => @press(button_for(label)))
}

test "pound ends an entry, and the next starts empty" {
  var entry = Entry.new(10)
  expect entry.type_in("0123456789#007#5") == [:pin(Pin("0123456789")), :pin(Pin("007"))]
  expect entry.finish() == :pin(Pin("5"))
  expect entry.finish() is none
}

test "star clears an entry, and an empty one is nothing" {
  var entry = Entry.new(4)
  expect entry.type_in("#*12*#12**34#123456*78#")
    == [:cleared, :cleared, :pin(Pin("34")), :cleared, :pin(Pin("78"))]
}

test "an entry that runs past the maximum gives no digits" {
  var entry = Entry.new(4)
  expect entry.type_in("1234#12345#123456789#1#")
    == [:pin(Pin("1234")), :too_long, :too_long, :pin(Pin("1"))]
  expect entry.type_in("123456").is_empty() and entry.digits == "1234"
  expect entry.finish() == :too_long
}

test "the largest maximum works" {
  var entry = Entry.new(255)
  longest = "7".repeat(255)
  expect entry.type_in("{longest}#{longest}7#") == [:pin(Pin(longest)), :too_long]
}

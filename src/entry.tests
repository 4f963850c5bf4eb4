import ./keypads { key_for }

// Presses these keys, and returns the entries that ended.
fn Entry.type_in(edit self, keys: Str) -> List<Typed> {
  keys.bytes.filter_map(label => @press(key_for(label)))
}

test "pound ends an entry, and the next starts empty" {
  var entry = Entry.new(10)
  expect entry.type_in("0123456789#007#5") == [:pin("0123456789"), :pin("007")]
  expect entry.finish() == :pin("5")
  expect entry.finish() is none
}

test "star clears an entry, and an empty one is nothing" {
  var entry = Entry.new(4)
  expect entry.type_in("#12*#12*34#123456*78#") == [:pin("34"), :pin("78")]
}

test "an entry that runs past the maximum gives no digits" {
  var entry = Entry.new(4)
  expect entry.type_in("1234#12345#123456789#1#") == [:pin("1234"), :too_long, :too_long, :pin("1")]
  expect entry.type_in("123456").is_empty() and entry.digits == "1234"
  expect entry.finish() == :too_long
}

test "the largest maximum works" {
  var entry = Entry.new(255)
  longest = "7".repeat(255)
  expect entry.type_in("{longest}#{longest}7#") == [:pin(longest), :too_long]
}

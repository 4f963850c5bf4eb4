type Few = u8 where it <= 2

// Some of these share a part of the table, and some don't.
fn keypad(first: u8, last: u8) -> Fingerprint {
  var fingerprint: Fingerprint = [0; 16]
  fingerprint[0] = first * 127
  fingerprint[15] = last
  fingerprint
}

test "a table holds what the file's marks would" (puts: List<(Few, Few, Mark)>) {
  var table = ShardedMarks.new(), plain = FileMarks.new()
  for (first, last, mark) in puts {
    table.put(keypad(first, last), mark)
    plain.put(keypad(first, last), mark)
  }

  var copied = FileMarks.new()
  ShardedMarks.of(plain).copy_to(edit copied)
  expect copied.by_keypad == plain.by_keypad and table.is_empty() == puts.is_empty()
  expect plain.by_keypad.all((known, mark) => table.get(known) == mark)
}

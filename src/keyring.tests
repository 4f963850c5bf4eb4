import ./keypads { key_from, key_line }

test "ids and keys are read in either case, and blank lines and comments are skipped" {
  file = concat([
    "# doors\n\n \t\n{key_line(17, 0).trim()}\r\n\r\n#",
    [0xff],
    "\n4294967295 {codec.hex(key_from(200)).upper_ascii()}",
  ])

  keys = parse(file, max_keypads: 2).keys
  expect keys.keys() == [17, 0xffff_ffff]
  expect keys[17].bytes[..] == key_from(0) and keys[0xffff_ffff].bytes[..] == key_from(200)
}

test "a bad line is refused by its number" {
  hex = codec.hex(key_from(32))
  for line in [
    "23 {hex[1..]}",
    "23 {hex[2..]}",
    "23 {hex}00",
    "23 {hex[1..]}g",
    "23 {hex} ",
    "23  {hex}",
    "23\t{hex}",
    " 23 {hex}",
    " # indented",
    "+23 {hex}",
    "-1 {hex}",
    "0x17 {hex}",
    "4294967296 {hex}",
    "{hex} 23",
    "{hex}",
    " {hex}",
    "23",
  ] {
    expect parse("# doors\n{key_line(17, 0)}{line}\n", 9) fails :bad_line(3)
  }
}

test "an id or a key can't be repeated, however it's spelled" {
  first = key_line(17, 200)
  expect parse("{first}\n0{key_line(17, 32)}", 9) fails :repeated_id(3)
  expect parse("{first}{key_line(23, 200).upper_ascii()}", 9) fails :repeated_key(2)
}

expect parse("", 9) fails :no_keypads
expect parse("# none yet\n", 9) fails :no_keypads
expect parse(key_line(17, 0) + key_line(23, 32), 1) fails :too_many_keypads

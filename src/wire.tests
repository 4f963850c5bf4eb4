import ./keypads { encode }

expect parse(['K', 'P', 'D', '1', 0, 0, 1, 2, 0xff, 0, 0, 3, 0x08, 0x01])
  == Scan { device: 258, sequence: 0xff00_0003, bitmap: 0x801 }

test "a scan reads back" (scan: Scan) { expect parse(encode(scan)) == Scan { ..scan, boot: 0 } }

test "a datagram that's cut short or has more after it is refused" (scan: Scan, extra: u8) {
  datagram = encode(scan)
  for size in 0..datagram.size { expect parse(datagram[..size]) is none }
  expect parse(datagram + [extra]) is none
}

test "another protocol's datagram is refused, and so is a key outside the matrix" {
  var datagram = encode(Scan { device: 1, sequence: 1, bitmap: 0 })
  datagram[each(0, 1, 2, 3, 12)] = 0x10
  expect parse(datagram) is none
}

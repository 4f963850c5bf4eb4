import codec
import ./keypads { closed, encode, key_from, key_line, sealed, sealed_bits }

fn keys() -> Keyring { keyring.parse(key_line(17, 0) + key_line(23, 32), 2) }

test "two known sealed datagrams are read with keys, and not without" {
  (hex, sequence, button) = each(
    ("4b50443200000011000000010000000010937aa477b4afc96bbafd348cfedc7ce388", 0, "7"),
    ("4b504432000000110000000100000001d36f57fbd4a0c0ad1d8e82f644d1e43f1a31", 1, "#"),
  )
  datagram = codec.from_hex(hex) else panic("that is hex")
  scan = Scan { device: 17, boot: 1, sequence: u32(sequence), bitmap: closed(button) }
  expect read(datagram, keys()) == :scan(scan) and read(datagram, none) == :malformed
  expect sealed(scan, key_from(0)) == datagram
}

test "a scan is only read under its own keypad's key" (any_scan: Scan) {
  scan = Scan { ..any_scan, device: 23 }
  expect read(sealed(scan, key_from(32)), keys()) == :scan(scan)
  expect read(sealed(scan, key_from(0)), keys()) == :wrong_seal(23)
  expect read(sealed(Scan { ..scan, device: 5 }, key_from(32)), keys()) == :unlisted(5)
  expect read(encode(scan), keys()) == :malformed
}

test "a datagram that's changed, cut short or has more after it is refused" (scan: Scan) {
  datagram = sealed(Scan { ..scan, device: 17 }, key_from(0))
  listed = keys()
  for bit in 0..272 {
    var changed = copy datagram
    changed[bit / 8] ^= u8(1 << (bit % 8))
    expect read(changed, listed) is not :scan(_)
  }

  for size in 0..datagram.size { expect read(datagram[..size], listed) == :malformed }
  expect read(datagram + [0], listed) == :malformed
}

test "a button outside the matrix is refused, even under a good seal" {
  datagram = sealed_bits(17, 1, 0, u16(1 << each(12..16)), key_from(0))
  expect read(datagram, keys()) == :malformed
}

// Helpers for tests that play keypads.
import codec
import sha256
import ./keys { Key }
import ./wire { Bitmap, Scan }

pub fn encode(scan: Scan) -> List<u8> {
  var datagram = copy "KPD1".bytes
  datagram.put_be32(scan.device)
  datagram.put_be32(scan.sequence)
  datagram.put_be16(scan.bitmap)
  datagram
}

pub fn sealed(scan: Scan, key: [u8]) -> List<u8> {
  sealed_bits(scan.device, scan.boot, scan.sequence, scan.bitmap, key)
}

pub fn sealed_bits(device: u32, boot: u32, sequence: u32, bits: u16, key: [u8]) -> List<u8> {
  var datagram = copy "KPD2".bytes
  for number in [device, boot, sequence] { datagram.put_be32(number) }
  datagram.put_be16(bits ^ (sha256.hmac_bytes(key, datagram).be16(0) else panic("it's longer")))
  datagram + sha256.hmac_bytes(key, datagram)[..16]
}

// Returns the secret key whose bytes count up from `first`.
pub fn key_from(first: u8) -> List<u8> { List.filled_by(32, at => u8(first + at)) }

// Returns the line that gives a keypad that key.
pub fn line_for(device: u32, first: u8) -> Text { "{device} {codec.hex(key_from(first))}\n" }

pub fn key_for(label: u8) -> Key {
  match label {
    '1'..='9' => label - '1'
    '*' => 9
    '0' => 10
    '#' => 11
    else => panic("there's no such key")
  }
}

// Returns the bitmap with just these keys closed.
pub fn closed(labels: Str) -> Bitmap { u16(labels.bytes.sum(label => 1 << key_for(label))) }

// Replaces the expiry on each of the checker's lines with E.
pub fn with_e_for_expiry(lines: Str) -> Text {
  lines.split('\n')
    .map(line => match line.split(' ').list() {
      [device, digits, expiry, ending] if expiry.to_u64() is not none =>
        "{device} {digits} E {ending}"
      else => "{line}"
    })
    .join("\n")
}

// Helpers for tests that play keypads, or that need their keys or their entries.
import codec
import sha256
import ./buttons { Button }
import ./checker { Completed, Ending }
import ./keyring
import ./pin { Pin }
import ./state { Fingerprint }
import ./wire { Bitmap, DeviceId, Scan }

pub fn encode(scan: Scan) -> List<u8> {
  var datagram = copy "KPD1".bytes
  datagram.put_be32(scan.device)
  datagram.put_be32(scan.sequence)
  datagram.put_be16(scan.bitmap)
  datagram
}

pub fn sealed(scan: Scan, key: [u8]) -> List<u8> {
  sealed_bits(scan.device, scan.boot, scan.sequence, scan.bitmap, key)
}

pub fn sealed_bits(device: u32, boot: u32, sequence: u32, bits: u16, key: [u8]) -> List<u8> {
  var datagram = copy "KPD2".bytes
  for number in [device, boot, sequence] { datagram.put_be32(number) }
  datagram.put_be16(bits ^ (sha256.hmac_bytes(key, datagram).be16(0) else panic("it's longer")))
  datagram + sha256.hmac_bytes(key, datagram)[..16]
}

// Returns the secret key whose bytes count up from `first`.
pub fn key_from(first: u8) -> List<u8> { List.filled_by(32, at => u8(first + at)) }

// Returns the line that gives a keypad that key.
pub fn key_line(device: u32, first: u8) -> Text { "{device} {codec.hex(key_from(first))}\n" }

pub fn fingerprint_of(device: u32, first_key_byte: u8 = 0) -> Fingerprint {
  state.fingerprint(device, keyring.parse(key_line(device, first_key_byte), 1).keys[device])
}

pub fn button_for(label: u8) -> Button {
  match label {
    '1'..='9' => label - '1'
    '*' => 9
    '0' => 10
    '#' => 11
    else => panic("there's no such button")
  }
}

// Returns the bitmap with just these buttons closed.
pub fn closed(buttons: Str) -> Bitmap { u16(buttons.bytes.sum(label => 1 << button_for(label))) }

pub type Datagrams = List<List<u8>>

// It seals its scans with `key_from(first_key_byte)`, or without that sends plain ones.
pub data Keypad { id: u32 = 17, first_key_byte: u8? = 0, boot: u32 = 1, sequence: u32 = 0 }

pub fn plain_keypad(id: u32 = 17) -> Keypad { Keypad { id, first_key_byte: none } }

pub fn Keypad.holding(edit self, buttons: Str, scans: Int = 3) -> Datagrams {
  var datagrams = Datagrams()
  for _ in 0..scans {
    scan = Scan { device: @id, boot: @boot, sequence: @sequence, bitmap: closed(buttons) }
    datagrams.push(
      if @first_key_byte is some(first) { sealed(scan, key_from(first)) } else { encode(scan) }
    )
    @sequence +%= 1
  }

  datagrams
}

pub fn Keypad.typing(edit self, buttons: Str) -> Datagrams {
  var datagrams = Datagrams()
  for at in 0..buttons.size {
    datagrams.append(@holding(buttons[at..at + 1]))
    datagrams.append(@holding(""))
  }

  datagrams
}

// By the wall clock, these entries all end in 1970. That gives them an expiry of 5000, and mustn't
// make them too old to send.
pub fn just_ended(device: DeviceId, digits: Str, ending: Ending = :pound) -> Completed {
  Completed {
    device,
    pin: Pin(digits),
    ending,
    ended_at: Clock.monotonic(),
    wall_ended_at: Moment.epoch(),
  }
}

// Replaces the expiry on each of the checker's lines with E.
pub fn with_e_for_expiry(lines: Str) -> Text {
  lines.split('\n')
    .map(line => match line.split(' ').list() {
      [device, digits, expiry, ending] if expiry.to_u64() is not none =>
        "{device} {digits} E {ending}"
      else => "{line}"
    })
    .join("\n")
}

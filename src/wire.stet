// The datagram that a keypad sends for each scan of its matrix. Numbers are big-endian.
//
//     bytes 0-3    "KPD1"
//     bytes 4-7    the device's id
//     bytes 8-11   the sequence number
//     bytes 12-13  the bitmap

const magic = "KPD1"
const datagram_size = 14

pub type DeviceId = u32
pub type BootCount = u32
pub type Sequence = u32

// Bit `3 * row + column` is set if that button of the 4 by 3 matrix is closed.
pub type Bitmap = u16 where it < 1 << 12

// A plain datagram has no boot count, and counts as having 0.
pub data Scan { device: DeviceId, boot: BootCount = 0, sequence: Sequence, bitmap: Bitmap }

// Returns none unless the datagram is exactly one scan.
pub fn parse(datagram: [u8]) -> Scan? {
  claim (result is not none)
    == (datagram.size == 14 and datagram.starts_with("KPD1") and datagram[12] < 16)
  claim if result is some(scan) {
    scan.device == big_endian(datagram[4..8])
      and scan.boot == 0
      and scan.sequence == big_endian(datagram[8..12])
      and scan.bitmap == big_endian(datagram[12..14])
  }

  if datagram.size != datagram_size or not datagram.starts_with(magic) { return none }
  Scan {
    device: try datagram.be32(4),
    sequence: try datagram.be32(8),
    bitmap: try Bitmap.of(try datagram.be16(12)),
  }
}

// The sealed datagram, which only a keypad that has the key can make. Numbers are big-endian.
//
//     bytes 0-3    "KPD2"
//     bytes 4-7    the device's id
//     bytes 8-11   the boot count
//     bytes 12-15  the sequence number
//     bytes 16-17  the bitmap, XORed with the start of the HMAC of bytes 0-15
//     bytes 18-33  the start of the HMAC of bytes 0-17
import sha256
import ./keyring { Keyring, SecretKey }
import ./wire { Bitmap, DeviceId, Scan }

const magic = "KPD2"
const datagram_size = 34

pub type Verdict = scan(Scan) | malformed | unlisted(DeviceId) | wrong_seal(DeviceId)

// With keys, only a sealed datagram is a scan. Without them, only a plain one is.
pub fn read(datagram: [u8], keyring: read Keyring?) -> Verdict uses nothing {
  claim if keyring is some(listed) {
    (result is :scan(_)) == is_sealed_scan(datagram, listed)
  } else {
    (result is :scan(_)) == (wire.parse(datagram) is not none)
  }

  claim if result is :scan(scan) {
    if keyring is some(listed) {
      listed.keys.get(scan.device) is some(key)
        and scan.device == big_endian(datagram[4..8])
        and scan.boot == big_endian(datagram[8..12])
        and scan.sequence == big_endian(datagram[12..16])
        and scan.bitmap == bitmap_in(datagram, key)
    } else {
      scan == wire.parse(datagram)
    }
  }

  if keyring is some(listed) { return unseal(datagram, listed) }
  :scan(wire.parse(datagram) else return :malformed)
}

fn unseal(datagram: [u8], keyring: Keyring) -> Verdict {
  if datagram.size != datagram_size or not datagram.starts_with(magic) { return :malformed }
  device = datagram.be32(4) else return :malformed
  key = keyring.keys.get(device) else return :unlisted(device)
  if not sha256.constant_time_eq(key.hmac(datagram[..18])[..16], datagram[18..]) {
    return :wrong_seal(device)
  }

  :scan(decrypt(datagram, device, key) else return :malformed)
}

fn decrypt(datagram: [u8], device: DeviceId, key: SecretKey) -> Scan? {
  pad = key.hmac(datagram[..16])
  Scan {
    device,
    boot: try datagram.be32(8),
    sequence: try datagram.be32(12),
    bitmap: try Bitmap.of(u16(datagram[16] ^ pad[0]) * 256 + (datagram[17] ^ pad[1])),
  }
}

// It's in the format above, under the key that's listed for the id that it gives.
pub spec fn is_sealed_scan(datagram: [u8], keyring: Keyring) -> Bool {
  datagram.size == 34
    and datagram.starts_with("KPD2")
    and datagram.be32(4) is some(device)
    and keyring.keys.get(device) is some(key)
    and datagram[18..34] == key.hmac_of(datagram[0..18])[0..16]
    and bitmap_in(datagram, key) < 4096
}

spec fn bitmap_in(datagram: [u8], key: SecretKey) -> Int {
  pad = key.hmac_of(datagram[0..16])
  Int(datagram[16] ^ pad[0]) * 256 + (datagram[17] ^ pad[1])
}

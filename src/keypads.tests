// Helpers for tests that play keypads.
import ./wire { Scan }

pub fn encode(scan: Scan) -> List<u8> {
  var datagram = copy "KPD1".bytes
  datagram.put_be32(scan.device)
  datagram.put_be32(scan.sequence)
  datagram.put_be16(scan.bitmap)
  datagram
}

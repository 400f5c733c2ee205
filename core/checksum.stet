// Ends a packet or a welcome with a checksum, so that a damaged one is refused.
import crc

pub const checksum_size = 4

pub fn with_checksum(take body: List<u8>, key: u32) -> List<u8> {
  body.put_be32(crc.crc32(key, body))
  body
}

pub fn without_checksum(wire: [u8], key: u32) -> [u8]? {
  if wire.size < checksum_size { return none }
  body = wire[..wire.size - checksum_size]
  if wire.be32(body.size) == crc.crc32(key, body) { body } else { none }
}

// Wraps the body of a save, so that damage to it shows.
//
// A save is the signature, the body's size in 8 bytes, its CRC-32 in 4, and then the body. The
// numbers are little-endian. Old saves have to keep opening, so none of this can change.

import crc

// Why some bytes can't be resumed.
pub type BadSave =
  // They don't begin as a save does.
  | not_a_save
  // They've been cut short, added to or changed, or they describe an impossible table.
  | damaged

const signature = "JIGSAVE\n"
const size_at = 8
const checksum_at = 16
const body_at = 20

pub fn seal(body: [u8]) -> List<u8> {
  claim is_intact(result) and body_of(result) == body

  var sealed = copy signature.bytes
  sealed.put_le64(u64(body.size))
  sealed.put_le32(crc.crc32(0, body))
  sealed.extend(body)
  sealed
}

// Returns the body.
pub fn open(sealed: [u8]) -> [u8] fails BadSave {
  claim succeeds == is_intact(sealed)
  claim if succeeds { result == body_of(sealed) }
  claim if fails reason { (reason is :damaged) == is_signed(sealed) }

  if not sealed.starts_with(signature) { fail :not_a_save }
  body = sealed.slice(body_at, sealed.size) else fail :damaged
  if sealed.le64(size_at) != u64(body.size) { fail :damaged }
  if sealed.le32(checksum_at) != crc.crc32(0, body) { fail :damaged }
  body
}

pub spec fn body_of(bytes: [u8]) -> [u8] { bytes[min(body_at, bytes.size)..] }

pub spec fn is_signed(bytes: [u8]) -> Bool { bytes.starts_with(signature.bytes) }

pub spec fn is_intact(bytes: [u8]) -> Bool {
  is_signed(bytes)
    and bytes.size >= body_at
    and bytes.le64(size_at) is some(size)
    and size == bytes.size - body_at
    and bytes.le32(checksum_at) == crc.crc32_of(0, bytes[body_at..])
}

pub proof fn cutting_shows(bytes: [u8], size: Int) {
  require is_intact(bytes), 0 <= size < bytes.size

  claim not is_intact(bytes[..size])
}

pub proof fn adding_shows(bytes: [u8], extra: [u8]) {
  require is_intact(bytes), not extra.is_empty()

  claim not is_intact(bytes + extra)
}

pub proof fn changing_a_byte_shows(bytes: [u8], at: Int, byte: u8) {
  require is_intact(bytes), 0 <= at < bytes.size, byte != bytes[at]

  claim not is_intact(bytes.with_item_at(at, byte))

  if at >= body_at {
    crc.crc32_shows_change(0, bytes[body_at..], at - body_at, byte)
  }
}

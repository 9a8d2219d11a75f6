// Puts a checksum on a save, so that a damaged one can't come back as a different game.

must only panic explicitly

import crc

// A save is this mark, then the CRC-32 of its contents, and then the contents.
const mark: [u8] = "card"

pub fn wrap(contents: [u8]) -> List<u8> {
  claim is_intact(result) and contents_of(result) == contents

  var saved = copy mark
  saved.put_le32(crc.crc32(0, contents))
  saved.extend(contents)
  saved
}

// Returns a save's contents, or none if it's damaged.
pub fn unwrap(saved: [u8]) -> [u8]? {
  claim (result is not none) == is_intact(saved)
  claim if result is some(contents) { contents == contents_of(saved) }

  rest = try saved.strip_prefix(mark)
  if try rest.le32(0) == crc.crc32(0, rest[4..]) { rest[4..] } else { none }
}

pub spec fn is_intact(saved: [u8]) -> Bool {
  saved.size >= 8 and saved[..4] == mark and saved.le32(4) == crc.crc32_of(0, saved[8..])
}

pub spec fn contents_of(saved: [u8]) -> [u8] { saved[min(8, saved.size)..] }

pub proof fn damage_shows(saved: [u8], at: Int, byte: u8) {
  require is_intact(saved), 0 <= at < saved.size, byte != saved[at]
  claim not is_intact(saved.with_item_at(at, byte))

  if at >= 8 { crc.crc32_shows_change(0, saved[8..], at - 8, byte) }
}

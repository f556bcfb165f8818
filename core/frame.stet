// The outside of a save, which says what it is and shows whether it's been damaged. SAVE-FORMAT.md
// describes it.

import crc

// Its first byte never starts a text, so no text is taken for a save of a later version.
const magic: [u8; 8] = [0x89, 'P', 'A', 'Y', 'O', 'U', 'T', 'S']
const latest_version: u8 = 2

const version_at = 8
const size_at = 9
const body_at = 17
const checksum_size = 4

pub type Fault = damaged | later_version(Int)

pub data Contents { version: Int, body: [u8] }

// Takes a body of the latest version.
pub fn wrap(body: [u8]) -> List<u8> {
  claim is_intact(result) and result[8] == 2 and body_of(result) == body

  var save = List<u8>()
  save.extend(magic)
  save.push(latest_version)
  save.put_be64(u64(body.size))
  save.extend(body)
  save.put_be32(crc.crc32(0, save))
  save
}

// Returns the body that was wrapped, by this version or an earlier one.
pub fn unwrap(save: [u8]) -> Contents fails Fault {
  claim never panics
  claim succeeds == is_intact(save)
  claim if succeeds { result.version == save[8] and result.body == body_of(save) }
  claim if fails :later_version(found) { found > 2 and save.size > 8 and save[8] == found }

  if not save.starts_with(magic) { fail :damaged }

  // This comes before the other checks, since a later version may lay out the rest differently.
  version = save.get(version_at) else fail :damaged
  if version > latest_version { fail :later_version(version) }

  // A checksum alone would miss one cut in 2^32, and the size misses none.
  end = save.size - checksum_size
  if version == 0 or end < body_at { fail :damaged }
  if save.be64(size_at) != u64(end - body_at) { fail :damaged }
  if save.be32(end) != crc.crc32(0, save[..end]) { fail :damaged }
  Contents { version, body: save[body_at..end] }
}

// These follow SAVE-FORMAT.md, and use none of the constants above.
pub spec fn is_intact(save: [u8]) -> Bool {
  save.size >= 21
    and save[..8] == [0x89, 'P', 'A', 'Y', 'O', 'U', 'T', 'S']
    and 1 <= save[8] <= 2
    and big_endian(save[9..17]) == save.size - 21
    and big_endian(save[save.size - 4..]) == crc.crc32_of(0, save[..save.size - 4])
}

pub spec fn body_of(save: [u8]) -> [u8] {
  if save.size < 21 { [] } else { save[17..save.size - 4] }
}

pub proof fn a_cut_shows(save: [u8], size: Int) {
  require is_intact(save), 0 <= size < save.size
  claim not is_intact(save[..size])
}

pub proof fn added_bytes_show(save: [u8], more: [u8]) {
  require is_intact(save), more.size > 0
  claim not is_intact(save + more)
}

pub proof fn a_changed_byte_shows(save: [u8], at: Int, byte: u8) {
  require is_intact(save), 0 <= at < save.size, byte != save[at]
  claim not is_intact(save.with_item_at(at, byte))

  end = save.size - 4
  if at < end { crc.crc32_shows_change(0, save[..end], at, byte) }
}

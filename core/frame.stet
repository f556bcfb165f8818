// The outside of a save, which says what it is and shows whether it's been damaged. SAVE-FORMAT.md
// describes it.

import crc

// Its first byte never starts a text, so no text is taken for a save of a later version.
const magic: [u8; 8] = [0x89, 'P', 'A', 'Y', 'O', 'U', 'T', 'S']
const version: u8 = 1

const version_at = 8
const size_at = 9
const body_at = 17
const checksum_size = 4

pub type Fault = damaged | later_version(Int)

pub fn wrap(body: [u8]) -> List<u8> {
  var save = List<u8>()
  save.extend(magic)
  save.push(version)
  save.put_be64(u64(body.size))
  save.extend(body)
  save.put_be32(crc.crc32(0, save))
  save
}

// Returns the body that was wrapped.
pub fn unwrap(save: [u8]) -> [u8] fails Fault {
  if not save.starts_with(magic) { fail :damaged }

  // This comes before the other checks, since a later version may lay out the rest differently.
  found = save.get(version_at) else fail :damaged
  if found > version { fail :later_version(found) }

  // A checksum alone would miss one cut in 2^32, and the size misses none.
  end = save.size - checksum_size
  if found != version or end < body_at { fail :damaged }
  if save.be64(size_at) != u64(end - body_at) { fail :damaged }
  if save.be32(end) != crc.crc32(0, save[..end]) { fail :damaged }
  save[body_at..end]
}

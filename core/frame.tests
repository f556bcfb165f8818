import codec
import ../tests/helpers { with_checksum }

test "a frame has the magic, the version, the size, the body and a checksum" {
  expect codec.hex(wrap("hi"))
    == "895041594f555453" + "02" + "0000000000000002" + "6869" + "b8195560"
}

test "a body comes back as it was wrapped" (body: List<u8>) {
  expect unwrap(wrap(body)) == Contents { version: 2, body }
}

// Returns a frame with one byte changed, and a checksum that's right for that.
fn edited(at: Int, byte: u8) -> List<u8> {
  var save = wrap("hi")
  save.truncate(save.size - 4)
  save[at] = byte
  with_checksum(save)
}

test "the magic, the version and the size are checked, even if the checksum is right" {
  expect unwrap(edited(1, 'p')) fails :damaged
  expect unwrap(edited(8, 0)) fails :damaged
  expect unwrap(edited(16, each(1, 3))) fails :damaged
}

test "an earlier version is unwrapped too" {
  expect unwrap(edited(8, 1)) == Contents { version: 1, body: "hi" }
}

test "a later version is known as one, whatever follows its number" {
  later = edited(8, 3)
  expect unwrap(later[..each(9, 12, later.size)]) fails :later_version(3)
}

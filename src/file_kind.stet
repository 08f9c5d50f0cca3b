// Tells from its first bytes whether a file is someone's work, whatever it's named.
import ./design_reader

pub type Kind = source | design | other

// After this byte order mark, a character takes `size` bytes, and an ASCII one is in byte `at`.
// The first mark that matches counts.
table Encoding | mark: [u8]         | size: Int | at: Int {
  utf32_le     | [0xFF, 0xFE, 0, 0] | 4         | 0
  utf32_be     | [0, 0, 0xFE, 0xFF] | 4         | 3
  utf16_le     | [0xFF, 0xFE]       | 2         | 0
  utf16_be     | [0xFE, 0xFF]       | 2         | 1
  utf8         | [0xEF, 0xBB, 0xBF] | 1         | 0
  unmarked     | []                 | 1         | 0
}

// `start` is the whole file, or a multiple of four bytes of it. Returns none if that's all blank.
pub fn of(start: [u8]) -> Kind? {
  if start.starts_with(design_reader.magic) { return Kind.design }

  encoding = Encoding.all.first_where(each => start.starts_with(each.mark))
    else panic("the last mark is empty")
  for char in start[encoding.mark.size..].chunks(encoding.size) {
    if char.size < encoding.size or char.count(byte => byte != 0) > 1 { return Kind.other }
    if char[encoding.at] == '{' { return Kind.source }
    if not char[encoding.at].is_space() { return Kind.other }
  }

  none
}

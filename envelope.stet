// Wraps the bytes of a save, so that one which was damaged or is in another format is refused.
//
// A save is the mark, the size of the contents in 8 bytes, the contents, and the CRC-32 of all that
// in 4 bytes. Numbers are little-endian. A checksum alone would now and then miss a save that was
// cut short, which the size never does.

import crc

// A format that today's reader would misread needs a new mark, and this one still has to open.
const mark = "timeouts 1\n"

const header_size = mark.size + 8
const checksum_size = 4

// Says why a save was refused.
pub table SaveError | reason: Str {
  unknown_format    | "it isn't in a format that this version knows"
  damaged           | "it's cut short or damaged"
}

pub SaveError is Shown {
  fn text(self) -> Text { "invalid save of timeouts: {@reason}" }
}

pub fn seal(contents: [u8]) -> List<u8> {
  claim is_intact(result) and contents_of(result) == contents

  var save = copy mark.bytes
  save.put_le64(u64(contents.size))
  save.extend(contents)
  save.put_le32(crc.crc32(0, save))
  save
}

// Returns the contents that were sealed.
pub fn unseal(save: [u8]) -> [u8] fails SaveError {
  claim fails == not is_intact(save)
  claim if succeeds { result == contents_of(save) }

  if save.size >= mark.size and not save.starts_with(mark) { fail :unknown_format }

  end = save.size - checksum_size
  if end < header_size or save.le64(mark.size) != u64(end - header_size) { fail :damaged }
  if save.le32(end) != crc.crc32(0, save[..end]) { fail :damaged }
  save[header_size..end]
}

// The claims are written in terms of these definitions, which are never compiled.

pub spec fn is_intact(save: [u8]) -> Bool {
  end = save.size - checksum_size
  end >= header_size
    and save[..mark.size] == mark.bytes
    and save.le64(mark.size) is some(size)
    and size == end - header_size
    and save.le32(end) == crc.crc32_of(0, save[..end])
}

pub spec fn contents_of(save: [u8]) -> [u8] {
  if save.size < header_size + checksum_size { return [] }
  save[header_size..save.size - checksum_size]
}

pub proof fn change_shows(save: [u8], at: Int, byte: u8) {
  require is_intact(save), 0 <= at < save.size, byte != save[at]
  claim not is_intact(save.with_item_at(at, byte))

  end = save.size - checksum_size
  if at < end { crc.crc32_shows_change(0, save[..end], at, byte) }
}

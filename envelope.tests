test "what's sealed is unsealed as it was" (contents: List<u8>) {
  expect unseal(seal(contents)) == contents
}

test "a save that's cut short or has bytes added is damaged" (contents: List<u8>, added: u8) {
  save = seal(contents)
  for size in 0..save.size { expect unseal(save[..size]) fails :damaged }

  expect unseal(save + [added]) fails :damaged
  expect unseal(save + save) fails :damaged
}

test "a save with any one byte changed is refused" {
  save = seal("some contents")
  for at in 0..save.size {
    for flipped in 1..=255 {
      var changed = copy save
      changed[at] ^= u8(flipped)
      if at < mark.size {
        expect unseal(changed) fails :unknown_format
      } else {
        expect unseal(changed) fails :damaged
      }
    }
  }
}

test "a later version's mark is refused, even with the right checksum" {
  var save = concat(["timeouts 2\n", u64(0).le_bytes()])
  save.put_le32(crc.crc32(0, save))
  expect unseal(save) fails :unknown_format
  expect "{SaveError.unknown_format}"
    == "invalid save of timeouts: it isn't in a format that this version knows"
}

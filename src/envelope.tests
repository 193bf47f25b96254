fn open_word(file: [u8]) -> u32 { open(:dump, file, (edit input) => input.le32()) }

expect open_word(seal(:dump, [1, 2, 0, 0])) == 0x201

test "a file of another kind, or with too little or too much in it, is refused" {
  expect open_word(seal(:program, [1, 2, 0, 0])) fails :not_a(:dump)
  expect open_word(seal(:dump, [1, 2, 0])) fails :damaged
  expect open_word(seal(:dump, [1, 2, 0, 0, 0])) fails :damaged
}

test "a file that's cut short anywhere, or has any bit flipped, is refused" {
  file = seal(:dump, [1, 2, 0, 0])
  for at in 0..file.size {
    expect open_word(file[..at]) fails _
    for bit in 0..8 {
      var flipped = copy file
      flipped[at] ^= u8(1) << bit
      expect open_word(flipped) fails _
    }
  }
}

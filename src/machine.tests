test "words worked out by hand from MACHINE.md" {
  expect encode(:add_immediate(:sp, :sp, -16), 0) == 0b000010_1111_1111_111111111111110000
  expect encode(:push(:lr), 0) == 0b000101_1000_0000_000000000000000000
  expect encode(:call(5), 0) == 0b001001_0000_0000_000000000000000101
  expect encode(:compute(:bit_xor, :r1, :r2, :fp), 0) == 0b010110_0001_0010_000000000000001110
  expect encode(:branch(:less, :r0, :s0, 7), 9) == 0b011010_0000_1001_111111111111111110
}

test "decoding undoes encoding" (instruction: Instruction, at: Position) {
  if instruction is not :illegal(_) and encode(instruction, at) is some(word) {
    expect decode(word, at) == instruction
  }
}

test "a branch reaches just as far as its 18 bits do" {
  expect encode(:branch(:equal, :r0, :r0, 131_071), 0) is not none
  expect encode(:branch(:equal, :r0, :r0, 131_072), 0) is none
  expect encode(:branch(:equal, :r0, :r0, 0), 131_072) is not none
  expect encode(:branch(:equal, :r0, :r0, 0), 131_073) is none
}

test "an unknown opcode, a stray bit and a branch to before the code are illegal" {
  word: u32 = each(0, 0xffff_ffff, 0x3000_0001, 0x6003_ffff)
  expect decode(word, 0) == :illegal(word)
}

test position_of {
  0x1_0000, 2 => 0
  0x1_0004, 2 => 1
  0x1_0008, 2 => none
  0x1_0002, 2 => none
  0xfffc, 2   => none
}

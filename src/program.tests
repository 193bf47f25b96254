fn program_of(code: [Instruction]) -> Program {
  words = List.filled_by(code.size, at => machine.encode(code[at], u32(at)) else panic("too far"))
  from_file(to_file(0, words))
}

test "a program reads back as it was written" {
  code: List<Instruction> = [:switch(:r0, 2), :jump(3), :jump(0), :ret]
  expect program_of(code).code == code
}

test "a target outside the code, or a switch without its jumps, is illegal" {
  expect program_of([:call(2), :ret]).code[0] is :illegal(_)
  expect program_of([:switch(:r0, 2), :jump(0), :ret]).code[0] is :illegal(_)
  expect program_of([:switch(:r0, 1), :jump(2)]).code[0] is :illegal(_)
}

test "programs that differ in their code or their entry have different ids" {
  id = from_file(to_file(0, [1, 2])).id
  expect id != from_file(to_file(0, [1, 3])).id and id != from_file(to_file(1, [1, 2])).id
}

test "the entry has to be in the code" {
  expect from_file(to_file(0, [])) fails :damaged
  expect from_file(to_file(1, [0])) fails :damaged
}

fn check_against_list(members: [Position], code_size: CodeSize) {
  set = PositionSet(members, code_size)
  expect set.members() == members
  var count = 0
  for at in 0..u32(code_size) {
    is_member = members.get(count) == at
    expect set.index_of(at) == if is_member { count } else { none }
    count += Int(is_member)
    expect set.has(at) == is_member and set.count_through(at) == count
  }

  var file = List<u8>()
  set.write(edit file)
  expect read_all(file, code_size) == set
}

fn read_all(file: [u8], code_size: CodeSize) -> PositionSet {
  var input = cursor.new(file)
  read_set(edit input, code_size)
}

test "a set agrees with a plain list" (numbers: List<u16>) {
  var members = numbers.map(number => Position(u32(number % 1000))).sorted()
  members.dedup()
  check_against_list(members, 1000)
}

test "full pages, empty pages and their edges" {
  size = each(1, 255, 256, 257, 512, 1025)
  check_against_list(List.filled_by(size, at => u32(at)), size)
  check_against_list([u32(size - 1)], size)
  check_against_list([], size)
}

test "members that are out of order, repeated or outside the code are refused" {
  expect read_all([2, 0, 1, 4], 5).members() == [1, 4]
  expect read_all([2, 0, 4, 1], 5) fails BadFile.damaged
  expect read_all([2, 0, 1, 1], 5) fails BadFile.damaged
  expect read_all([2, 0, 1, 5], 5) fails BadFile.damaged
}

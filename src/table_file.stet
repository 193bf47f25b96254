// The kind of a table's file says whether it's lean. Either kind holds, in order:
//   the program's id (8 bytes), its number of instructions (4) and the number of rules (4)
//   each different rule, as rule_format.stet writes it
//   the set of calls, as positions.stet writes it
//   each call's target, as numbers.stet writes them, with the number of instructions for a `callr`
//   each instruction's body, as runs.stet writes them
//   the set of bodies that an `addr` names
//   each instruction's rule number, also as runs
part of unwind_table

// Any table reads back from its file as itself, so a lookup there gives what it does in memory.
pub proof fn reads_back(packed: Table) { claim from_file(packed.to_file()) == packed }

pub fn Table.to_file(self) -> List<u8> {
  claim is_file_of(result, self)
  claim never panics
  claim terminates

  var contents = List<u8>()
  contents.put_le64(u64(@program))
  contents.put_le32(u32(@code_size))
  write_rules(@rules, @detail, edit contents)
  @calls.write(edit contents)
  numbers.write(@call_targets, u32(@code_size + 1), edit contents)
  @bodies.write(u32(@code_size), edit contents)
  @addressed.write(edit contents)
  @rule_numbers.write(u32(@rules.size), edit contents)

  // A table may be kept for years before it's needed, so this is the time to find a fault.
  file = envelope.seal(file_kind(@detail), contents)
  prove is_file_of(file, self)
  if (from_file(file) catch _ { none }) != self { panic("the table doesn't read back as written") }
  file
}

pub fn from_file(file: [u8]) -> Table {
  claim every written: Table {
    if is_file_of(file, written) { succeeds and result == written }
  }

  claim never panics
  claim terminates

  detail = if envelope.kind_of(file) is some(:lean_table) { Detail.lean } else { :full }
  envelope.open(file_kind(detail), file, (edit input) => read_table(edit input, detail))
}

table file_kind(detail: Detail) -> envelope.Kind {
  :full => :unwind_table
  :lean => :lean_table
}

fn read_table(edit input: Cursor, detail: Detail) -> Table {
  claim every written: Table {
    if written.detail == detail and old input.rest == table_bytes(written) {
      succeeds and result == written and input.rest.size == 0
    }
  }

  (id, code_size) = read_header(edit input)
  rules = read_rules(edit input, detail)
  calls = positions.read_set(edit input, code_size)
  call_targets = numbers.read_list(edit input, calls.size(), u32(code_size + 1))
  prove every written: Table {
    if written.detail == detail and old input.rest == table_bytes(written) {
      (id, code_size) == (written.program, written.code_size)
        and rules == written.rules
        and calls == written.calls
        and call_targets == written.call_targets
        and input.rest == bytes_after_calls(written)
    }
  }

  bodies = runs.read_runs(edit input, code_size, u32(code_size))
  addressed = positions.read_set(edit input, code_size)
  rule_numbers = runs.read_runs(edit input, code_size, u32(rules.size))
  if has_equal_neighbors(rule_numbers.numbers, rules) { fail BadFile.damaged }
  if detail is :lean and rules.any(rule => rule != rule.to_lean()) { fail BadFile.damaged }
  Table {
    program: id,
    detail,
    code_size,
    rules,
    rule_numbers,
    calls,
    call_targets,
    bodies,
    addressed,
  }
}

fn read_header(edit input: Cursor) -> (ProgramId, CodeSize) {
  claim every id: ProgramId {
    every code_size: CodeSize {
      if (old input.rest).starts_with(header_bytes(id, code_size)) {
        succeeds
          and result == (id, code_size)
          and old input.rest == header_bytes(id, code_size) + input.rest
      }
    }
  }

  id = ProgramId(input.le64())
  (id, CodeSize.of(input.le32()) else fail BadFile.damaged)
}

fn write_rules(rules: [Rule], detail: Detail, edit output: List<u8>) {
  require rules.size <= u32.max_value()
  claim output == old output + rules_bytes(rules, detail)

  output.put_le32(u32(rules.size))
  for i, rule in rules {
    invariant output
      == old output + word_bytes(u32(rules.size)) + each_rule_bytes(rules[..i], detail)

    rule_format.write(rule, detail, edit output)
  }
}

fn read_rules(edit input: Cursor, detail: Detail) -> List<Rule> {
  claim if succeeds { result.size <= u32.max_value() }
  claim every written: List<Rule> {
    if written.size <= u32.max_value()
        and (old input.rest).starts_with(rules_bytes(written, detail)) {
      succeeds and result == written and old input.rest == rules_bytes(written, detail) + input.rest
    }
  }

  count = input.le32()
  var rules = List<Rule>()
  for i in 0..count {
    invariant every written: List<Rule> {
      if written.size <= u32.max_value()
          and (old input.rest).starts_with(rules_bytes(written, detail)) {
        count == written.size
          and rules == written[..i]
          and old input.rest
            == word_bytes(count) + each_rule_bytes(written[..i], detail) + input.rest
      }
    }

    rules.push(rule_format.read_rule(edit input, detail))
  }

  rules
}

fn has_equal_neighbors(rows: [u32], rules: [Rule]) -> Bool {
  proved require every number in rows { number < rules.size }
  claim result != are_row_rules(rows, rules)

  for row in 1..rows.size {
    if rules[rows[row - 1]] == rules[rows[row]] { return true }
  }

  false
}

pub spec fn is_file_of(file: [u8], packed: Table) -> Bool {
  envelope.is_sealed(file, file_kind(packed.detail), table_bytes(packed))
}

spec fn table_bytes(packed: Table) -> List<u8> {
  header_bytes(packed.program, packed.code_size)
    + rules_bytes(packed.rules, packed.detail)
    + packed.calls.bytes()
    + numbers.list_bytes(packed.call_targets, u32(packed.code_size + 1))
    + bytes_after_calls(packed)
}

spec fn bytes_after_calls(packed: Table) -> List<u8> {
  packed.bodies.bytes(u32(packed.code_size))
    + packed.addressed.bytes()
    + packed.rule_numbers.bytes(u32(packed.rules.size))
}

spec fn header_bytes(id: ProgramId, code_size: CodeSize) -> List<u8> {
  word_bytes(u32.wrap(u64(id))) + word_bytes(u32.wrap(u64(id) >> 32)) + word_bytes(u32(code_size))
}

spec fn rules_bytes(rules: [Rule], detail: Detail) -> List<u8> {
  require rules.size <= u32.max_value()

  word_bytes(u32(rules.size)) + each_rule_bytes(rules, detail)
}

spec fn each_rule_bytes(rules: [Rule], detail: Detail) -> List<u8> {
  rules.flat_map(rule => rule_format.rule_bytes(rule, detail))
}

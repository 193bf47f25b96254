// A table's file holds, in order:
//   the program's id (8 bytes), its number of instructions (4) and the number of rules (4)
//   each different rule, as rule_format.stet writes it
//   the set of positions where a row starts, and the set of calls, as positions.stet writes them
//   each row's rule number, in the fewest whole bytes that the number of rules allows
part of unwind_table

// Any table reads back from its file as itself, so a lookup there gives what it does in memory.
pub proof fn reads_back(packed: Table) { claim from_file(packed.to_file()) == packed }

pub fn Table.to_file(self) -> List<u8> {
  claim is_file_of(result, self)
  claim never panics
  claim terminates

  var contents = List<u8>()
  contents.put_le64(u64(@program))
  contents.put_le32(u32(@code_size))
  write_rules(@rules, edit contents)
  @row_starts.write(edit contents)
  @calls.write(edit contents)
  write_row_rules(@row_rules, u32(@rules.size), edit contents)

  // A table may be kept for years before it's needed, so this is the time to find a fault.
  file = envelope.seal(:unwind_table, contents)
  prove is_file_of(file, self)
  if (from_file(file) catch _ { none }) != self { panic("the table doesn't read back as written") }
  file
}

pub fn from_file(file: [u8]) -> Table {
  claim every written: Table {
    if is_file_of(file, written) { succeeds and result == written }
  }

  claim never panics
  claim terminates

  envelope.open(:unwind_table, file, read_table)
}

fn read_table(edit input: Cursor) -> Table {
  claim every written: Table {
    if old input.rest == table_bytes(written) {
      succeeds and result == written and input.rest.size == 0
    }
  }

  (id, code_size) = read_header(edit input)
  rules = read_rules(edit input)
  row_starts = positions.read_set(edit input, code_size)
  if not row_starts.has(0) { fail BadFile.damaged }
  calls = positions.read_set(edit input, code_size)
  row_rules = read_row_rules(edit input, row_starts.size(), rules)
  Table { program: id, code_size, rules, row_starts, row_rules, calls }
}

fn read_header(edit input: Cursor) -> (ProgramId, CodeSize) {
  claim every id: ProgramId {
    every code_size: CodeSize {
      if (old input.rest).starts_with(header_bytes(id, code_size)) {
        succeeds
          and result == (id, code_size)
          and old input.rest == header_bytes(id, code_size) + input.rest
      }
    }
  }

  id = ProgramId(input.le64())
  (id, CodeSize.of(input.le32()) else fail BadFile.damaged)
}

fn write_rules(rules: [Rule], edit output: List<u8>) {
  require rules.size <= u32.max_value()
  claim output == old output + rules_bytes(rules)

  output.put_le32(u32(rules.size))
  for i, rule in rules {
    invariant output
      == old output + word_bytes(u32(rules.size)) + rules[..i].flat_map(rule_format.rule_bytes)

    rule_format.write(rule, edit output)
  }
}

fn read_rules(edit input: Cursor) -> List<Rule> {
  claim if succeeds { result.size <= u32.max_value() }
  claim every written: List<Rule> {
    if written.size <= u32.max_value() and (old input.rest).starts_with(rules_bytes(written)) {
      succeeds and result == written and old input.rest == rules_bytes(written) + input.rest
    }
  }

  count = input.le32()
  var rules = List<Rule>()
  for i in 0..count {
    invariant every written: List<Rule> {
      if written.size <= u32.max_value() and (old input.rest).starts_with(rules_bytes(written)) {
        count == written.size
          and rules == written[..i]
          and old input.rest
            == word_bytes(count) + written[..i].flat_map(rule_format.rule_bytes) + input.rest
      }
    }

    rules.push(rule_format.read_rule(edit input))
  }

  rules
}

fn write_row_rules(numbers: [u32], rule_count: u32, edit output: List<u8>) {
  claim output == old output + row_rules_bytes(numbers, rule_count)

  width = number_width(rule_count)
  for row, number in numbers {
    invariant output == old output + row_rules_bytes(numbers[..row], rule_count)

    output.extend(number.le_bytes()[..width])
  }
}

fn read_row_rules(edit input: Cursor, row_count: Size, rules: [Rule]) -> List<u32> {
  require rules.size <= u32.max_value()
  claim if succeeds { result.size == row_count and are_row_rules(result, rules) }
  claim every written: List<u32> {
    if written.size == row_count
        and are_row_rules(written, rules)
        and old input.rest == row_rules_bytes(written, u32(rules.size)) {
      succeeds and result == written and input.rest.size == 0
    }
  }

  var numbers = List<u32>()
  numbers.reserve(row_count)
  for row in 0..row_count {
    invariant every written: List<u32> {
      if written.size == row_count
          and are_row_rules(written, rules)
          and old input.rest == row_rules_bytes(written, u32(rules.size)) {
        numbers == written[..row] and input.rest == row_rules_bytes(written[row..], u32(rules.size))
      }
    }

    number = read_rule_number(edit input, u32(rules.size))
    if numbers.last() is some(previous) and rules[previous] == rules[number] {
      fail BadFile.damaged
    }

    numbers.push(number)
  }

  numbers
}

fn number_width(rule_count: u32) -> Size {
  claim 1 <= result <= 4 and rule_count <= 1 << (8 * result)

  max(rule_count.saturating_sub(1).bit_width(), 1).ceil_div(8)
}

fn read_rule_number(edit input: Cursor, rule_count: u32) -> u32 {
  claim if succeeds { result < rule_count }
  claim every written: u32 {
    if written < rule_count and (old input.rest).starts_with(number_bytes(written, rule_count)) {
      succeeds
        and result == written
        and old input.rest == number_bytes(written, rule_count) + input.rest
    }
  }

  number = input.bytes(number_width(rule_count)).load_le64_padded()
  if number >= rule_count { fail BadFile.damaged }
  u32(number)
}

pub spec fn is_file_of(file: [u8], packed: Table) -> Bool {
  envelope.is_sealed(file, :unwind_table, table_bytes(packed))
}

spec fn table_bytes(packed: Table) -> List<u8> {
  header_bytes(packed.program, packed.code_size)
    + rules_bytes(packed.rules)
    + packed.row_starts.bytes()
    + packed.calls.bytes()
    + row_rules_bytes(packed.row_rules, u32(packed.rules.size))
}

spec fn header_bytes(id: ProgramId, code_size: CodeSize) -> List<u8> {
  word_bytes(u32.wrap(u64(id))) + word_bytes(u32.wrap(u64(id) >> 32)) + word_bytes(u32(code_size))
}

spec fn rules_bytes(rules: [Rule]) -> List<u8> {
  require rules.size <= u32.max_value()

  word_bytes(u32(rules.size)) + rules.flat_map(rule_format.rule_bytes)
}

spec fn row_rules_bytes(numbers: [u32], rule_count: u32) -> List<u8> {
  numbers.flat_map(number => number_bytes(number, rule_count))
}

spec fn number_bytes(number: u32, rule_count: u32) -> List<u8> {
  word_bytes(number)[..number_width(rule_count)]
}

spec fn word_bytes(word: u32) -> List<u8> {
  [u8.wrap(word), u8.wrap(word >> 8), u8.wrap(word >> 16), u8.wrap(word >> 24)]
}

// The packed table. A row is a run of neighboring instructions that have the same rule.
part table_file

import cursor { Cursor }
import ./derive { Derived }
import ./envelope { BadFile }
import ./machine { CodeSize, Position }
import ./positions { PositionSet }
import ./program { ProgramId }
import ./rule { Rule }
import ./rule_format

pub type Table {
  pub readonly program: ProgramId,
  pub readonly code_size: CodeSize,
  pub readonly rules: List<Rule>,
  row_starts: PositionSet,
  row_rules: List<u32>,
  calls: PositionSet,  // A return address that doesn't follow one of these has been overwritten.
}
  // These hold whether the table was packed or read from a file.
  claim @row_starts.is_valid(@code_size) and @calls.is_valid(@code_size) and @row_starts.has_first()
  claim @row_rules.size == @row_starts.count() and are_row_rules(@row_rules, @rules)
  claim @rules.size <= u32.max_value()

// Each row has a rule, and neighboring rows never have the same one.
spec fn are_row_rules(numbers: [u32], rules: [Rule]) -> Bool {
  (every number in numbers { number < rules.size })
    and every row in 1..numbers.size { rules[numbers[row - 1]] != rules[numbers[row]] }
}

pub fn pack(derived: Derived) -> Table {
  proved require derived.is_tidy()
  claim result.program == derived.program and result.code_size == derived.rule_numbers.size
  claim every at: Position {
    if at < result.code_size { result.lookup(at) == derived.rule_at(at) }
  }

  claim every at: Position {
    if at < result.code_size { result.is_call(at) == derived.calls.has(at) }
  }

  claim never panics
  claim terminates

  var starts = List<Position>(), row_rules = List<u32>()
  for at, number in derived.rule_numbers {
    // The rows so far are in order, which the next line needs.
    invariant positions.is_ascending(starts), every start in starts { start < at }

    // They give each instruction before this one its own rule.
    invariant covers(starts, row_rules, derived.rule_numbers, at)

    invariant every earlier in row_rules { earlier < derived.rules.size }
    invariant every row in 1..row_rules.size { row_rules[row - 1] != row_rules[row] }

    if row_rules.last() != number {
      starts.push(u32(at))
      row_rules.push(number)
    }
  }

  code_size = derived.rule_numbers.size
  packed = Table {
    program: derived.program,
    code_size,
    rules: derived.rules,
    row_starts: PositionSet(starts, code_size),
    row_rules,
    calls: PositionSet(derived.calls, code_size),
  }

  prove every at: Position {
    if at < code_size { packed.lookup(at) == derived.rule_at(at) }
  } by {
    if at < code_size { finds_its_row(packed, starts, derived, at) }
  }

  prove every at: Position {
    if at < code_size { packed.is_call(at) == derived.calls.has(at) }
  } by {
    if at < code_size {
      positions.has_exactly(packed.calls, derived.calls, code_size, at)
    }
  }

  packed
}

// Whether the rows cover the code up to `end`, each with the rule of every instruction in it.
spec fn covers(starts: [Position], row_rules: [u32], numbers: [u32], end: Int) -> Bool {
  starts.size == row_rules.size
    and end <= numbers.size
    and (end <= 0 or (starts.size > 0 and starts[0] == 0))
    and every row in 0..starts.size {
      every at in 0..end {
        if starts[row] <= at and (row + 1 == starts.size or at < starts[row + 1]) {
          numbers[at] == row_rules[row]
        }
      }
    }
}

proof fn finds_its_row(packed: Table, starts: [Position], derived: Derived, at: Position) {
  require at < packed.code_size, packed.code_size == derived.rule_numbers.size
  require packed.rules == derived.rules
  require packed.row_starts.represents(starts, derived.rule_numbers.size)
  require covers(starts, packed.row_rules, derived.rule_numbers, derived.rule_numbers.size)
  claim packed.lookup(at) == derived.rule_at(at)

  // The row that a lookup finds is the last that starts at or before the instruction.
  positions.counts_exactly(packed.row_starts, starts, derived.rule_numbers.size, at)
}

pub fn Table.lookup(self, at: Position) -> Rule {
  require at < @code_size
  claim never panics

  @rules[@row_rules[@row_starts.count_through(at) - 1]]
}

pub fn Table.is_call(self, at: Position) -> Bool {
  require at < @code_size
  claim never panics

  @calls.has(at)
}

pub data Row { start: Position, end: CodeSize, rule_number: u32 }

pub fn Table.rows(self) -> List<Row> {
  starts = @row_starts.members()
  List.filled_by(starts.size, row => {
    end = if row + 1 < starts.size { Int(starts[row + 1]) } else { @code_size }
    Row { start: starts[row], end, rule_number: @row_rules[row] }
  })
}

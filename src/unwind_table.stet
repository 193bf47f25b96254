// The packed table. A row is a run of neighboring instructions that have the same rule.
part table_file

import cursor { Cursor }
import ./derive { Derived }
import ./envelope { BadFile }
import ./machine { CodeSize, Position }
import ./numbers { word_bytes }
import ./positions { PositionSet }
import ./program { ProgramId }
import ./rule { Detail, Rule }
import ./rule_format
import ./runs { Runs }

pub type Table {
  pub readonly program: ProgramId,
  pub readonly detail: Detail,
  pub readonly code_size: CodeSize,
  pub readonly rules: List<Rule>,
  rule_numbers: Runs,
  calls: PositionSet,  // A return address that doesn't follow one of these has been overwritten.
  call_targets: List<u32>,  // For each call, its target, or `code_size` if it's a `callr`.
  bodies: Runs,
  addressed: PositionSet,  // The bodies that a `callr` can enter.
}
  // These hold whether the table was packed or read from a file.
  claim @rules.size <= u32.max_value() and @rule_numbers.is_valid(@code_size, @rules.size)
  claim are_row_rules(@rule_numbers.numbers, @rules)
  claim @detail is :full or every rule in @rules { rule.is_lean() }
  claim @calls.is_valid(@code_size)
    and numbers.are_below(@call_targets, @calls.count(), @code_size + 1)
  claim @bodies.is_valid(@code_size, @code_size) and @addressed.is_valid(@code_size)

// Each row has a rule, and neighboring rows never have the same one.
spec fn are_row_rules(rows: [u32], rules: [Rule]) -> Bool {
  (every number in rows { number < rules.size })
    and every row in 1..rows.size { rules[rows[row - 1]] != rules[rows[row]] }
}

pub fn pack(derived: Derived) -> Table {
  proved require derived.is_tidy()
  claim result.program == derived.program and result.code_size == derived.rule_numbers.size
  claim result.detail == derived.detail
  claim every at: Position {
    if at < result.code_size { result.lookup(at) == derived.rule_at(at) }
  }

  claim every at: Position {
    if at < result.code_size {
      result.is_call(at) == derived.calls.any(call => call.at == at)
    }
  }

  claim every call in derived.calls {
    every at: Position {
      if at < result.code_size { result.fits(call.at, at) == derived.fits(call, at) }
    }
  }

  claim never panics
  claim terminates

  code_size = derived.rule_numbers.size
  call_sites = derived.calls.map(call => call.at)
  packed = Table {
    program: derived.program,
    detail: derived.detail,
    code_size,
    rules: derived.rules,
    rule_numbers: Runs(derived.rule_numbers),
    calls: PositionSet(call_sites, code_size),
    call_targets: derived.calls.map(call => call.target else u32(code_size)),
    bodies: Runs(derived.bodies.numbers),
    addressed: PositionSet(derived.bodies.addressed, code_size),
  }

  prove every at: Position {
    if at < code_size { packed.is_call(at) == call_sites.has(at) }
  } by {
    if at < code_size {
      positions.has_exactly(packed.calls, call_sites, code_size, at)
    }
  }

  packed
}

pub fn Table.lookup(self, at: Position) -> Rule {
  require at < @code_size
  claim never panics

  @rules[@rule_numbers.get(at)]
}

pub fn Table.is_call(self, at: Position) -> Bool {
  require at < @code_size
  claim never panics

  @calls.has(at)
}

// Whether there's a call at `call` that could have led to a frame that's at `at`.
pub fn Table.fits(self, call: Position, at: Position) -> Bool {
  require call < @code_size, at < @code_size
  claim never panics

  target = @call_targets[@calls.index_of(call) else return false]
  body = @bodies.get(at)
  if target == @code_size { @addressed.has(body) } else { @bodies.get(target) == body }
}

pub data Row { start: Position, end: CodeSize, rule_number: u32 }

pub fn Table.rows(self) -> List<Row> {
  starts = @rule_numbers.starts.members()
  List.filled_by(starts.size, row => {
    end = if row + 1 < starts.size { Int(starts[row + 1]) } else { @code_size }
    Row { start: starts[row], end, rule_number: @rule_numbers.numbers[row] }
  })
}

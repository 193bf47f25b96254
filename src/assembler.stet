// Turns assembly text into a program's words. MACHINE.md gives the syntax.
import ./machine { Condition, Immediate, Instruction, Operation, Position, Register }
import ./names { Symbol }

pub data Assembly { entry: Position, words: List<u32>, symbols: List<Symbol> }

pub type Mistake = no_start | on_line(Int, Problem)

pub table Problem | message: Str {
  bad_label       | "a label is made of letters, digits and _, and may begin with a dot"
  repeated_label  | "that label is already defined"
  unknown_label   | "there's no such label"
  empty_label     | "no instruction follows that label"
  bad_instruction | "there's no such instruction, or it has the wrong number of operands"
  bad_register    | "expected a register"
  bad_memory      | "expected an address such as [sp+4]"
  bad_number      | "expected a number from -131072 to 131071"
  bad_word        | "expected a number from 0 to 0xffffffff"
  bad_cases       | "a switch has to be followed by as many jumps as it has cases"
  too_far         | "the branch's target is too far away"
  too_long        | "a program can have at most 4,194,304 instructions"
}

pub Mistake is Shown {
  fn text(self) -> Text {
    match self {
      :no_start => "no instruction has the label start"
      :on_line(number, problem) => "line {number}: {problem.message}"
    }
  }
}

// Each label without a dot begins a new scope, and the labels with a dot belong to that scope.
type Label { scope: Int, name: Text }
type Labels = Map<Label, u32>
type Statement { line_number: Int, scope: Int, text: Str }

fn label_in(scope: Int, name: Str) -> Label {
  Label { scope: if name.starts_with(".") { scope } else { 0 }, name }
}

pub fn assemble(source: Str) -> Assembly fails Mistake {
  var labels = Labels(), symbols = List<Symbol>()
  statements = read_statements(source, edit labels, edit symbols)
  entry = labels.get(label_in(0, "start")) else fail :no_start
  if entry == statements.size { fail :no_start }

  var words = List.filled(statements.size, u32(0)), jumps_ahead = 0
  for at, statement in reverse statements {
    instruction = parse(statement, labels, statements.size) catch problem {
      fail :on_line(statement.line_number, problem)
    }

    if instruction is :switch(_, count) and count > jumps_ahead {
      fail :on_line(statement.line_number, :bad_cases)
    }

    jumps_ahead = if instruction is :jump(_) { jumps_ahead + 1 } else { 0 }
    words[at] =
      machine.encode(instruction, u32(at)) else fail :on_line(statement.line_number, :too_far)
  }

  Assembly { entry, words, symbols }
}

fn read_statements(source: Str, edit labels: Labels, edit symbols: List<Symbol>) -> List<Statement>
    fails Mistake {
  var statements = List<Statement>(), scope = 0
  for index, line in source.lines() {
    line_number = index + 1
    var text = line.cut(';').0.trim()
    while text.cut(':') is (name, some(rest)) {
      if not names.is_name(name.trim_prefix(".")) { fail :on_line(line_number, :bad_label) }
      label = label_in(scope, name)
      if labels.has(label) { fail :on_line(line_number, :repeated_label) }
      labels[label] = u32(statements.size)
      if not name.starts_with(".") {
        scope += 1
        symbols.push(Symbol { address: machine.address_of(statements.size), name })
      }

      text = rest.trim()
    }

    if text.is_empty() { continue }
    if statements.size == machine.max_instructions { fail :on_line(line_number, :too_long) }
    statements.push(Statement { line_number, scope, text })
  }

  statements
}

const blanks = ascii_set(" \t")

fn parse(statement: Statement, labels: Labels, size: Size) -> Instruction fails Problem {
  (mnemonic, rest) = statement.text.cut_in(blanks)
  operands: List<Str> = if rest is some(text) {
    text.split(',').map(part => part.trim())
  } else {
    []
  }

  targets = Targets { labels, scope: statement.scope, size }
  match (mnemonic, operands[..]) {
    ("set", [a, n]) => :set(register(a), immediate(n))
    ("move", [a, b]) => :add_immediate(register(a), register(b), 0)
    ("addi", [a, b, n]) => :add_immediate(register(a), register(b), immediate(n))
    ("load" | "store", [a, address]) => {
      (b, n) = memory(address)
      if mnemonic == "load" { :load(register(a), b, n) } else { :store(register(a), b, n) }
    }
    ("push", [a]) => :push(register(a))
    ("pop", [a]) => :pop(register(a))
    ("jump", [label]) => :jump(targets.find(label))
    ("switch", [a, n]) => :switch(register(a), u32.of(immediate(n)) else fail :bad_cases)
    ("call", [label]) => :call(targets.find(label))
    ("callr", [a]) => :call_register(register(a))
    ("addr", [a, label]) => :function_address(register(a), targets.find(label))
    ("ret", []) => :ret
    ("halt", []) => :halt
    ("trap", []) => :trap
    ("word", [n]) => :illegal(machine.parse_word(n) else fail :bad_word)
    (_, [a, b, c]) if Operation.all.first_where(it => it.mnemonic == mnemonic) is some(operation) =>
      :compute(operation, register(a), register(b), register(c))
    (_, [a, b, label]) if Condition.all.first_where(it => it.mnemonic == mnemonic) is some(test) =>
      :branch(test, register(a), register(b), targets.find(label))
    else => fail :bad_instruction
  }
}

// The labels that one statement can name.
type Targets { labels: read Labels, scope: Int, size: Size }

fn Targets.find(self, name: Str) -> Position fails Problem {
  at = @labels.get(label_in(@scope, name)) else fail :unknown_label
  if at == @size { fail :empty_label }
  at
}

fn register(text: Str) -> Register fails Problem {
  Register.from_name(text) else fail :bad_register
}

fn immediate(text: Str) -> Immediate fails Problem {
  is_negative = text.starts_with("-")
  digits = if is_negative { text[1..] } else { text.trim_prefix("+") }
  size = Int(machine.parse_word(digits.trim()) else fail :bad_number)
  number = if is_negative { -size } else { size }
  Immediate.of(i32.of(number) else fail :bad_number) else fail :bad_number
}

const signs = ascii_set("+-")

fn memory(text: Str) -> (Register, Immediate) fails Problem {
  inside = text.strip_prefix("[")?.strip_suffix("]") else fail :bad_memory
  sign = inside.find_in(signs) else return (register(inside.trim()), 0)
  (register(inside[..sign].trim()), immediate(inside[sign..]))
}

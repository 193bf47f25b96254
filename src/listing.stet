// The text that the commands print.
import ./derive { Derived }
import ./machine { Instruction, Position, Register, address_of, word_text }
import ./names { Names }
import ./program { Program }
import ./rule { Reason, signed_text }
import ./unwind_table { Table }

pub fn write_code<E>(program: Program, derived: Derived, names: Names, write: fn(Str) fails E) {
  rule_texts = derived.rules.map(rule => "{rule}")
  for at, instruction in program.code {
    address = address_of(at)
    if names.exactly_at(address) is some(name) { write("{name}:\n") }
    code = instruction_text(instruction, names).pad_end(28)
    write("  {word_text(address)}  {code}  {rule_texts[derived.rule_numbers[at]]}\n")
  }
}

// Each row has the addresses of its first and last instructions.
pub fn write_rows<E>(packed: Table, names: Names, write: fn(Str) fails E) {
  rule_texts = packed.rules.map(rule => "{rule}")
  for row in packed.rows() {
    (first, last) = (address_of(row.start), address_of(row.end - 1))
    name = names.describe(first).map(text => "{text.pad_end(20)}  ") else ""
    write("{word_text(first)}-{word_text(last)}  {name}{rule_texts[row.rule_number]}\n")
  }
}

pub fn summary(packed: Table, file_size: Size) -> Text {
  rows = packed.rows()
  var text = "{packed.code_size.with_noun("instruction")} in {rows.size.with_noun("row")}"
  text.add(" and {file_size.with_noun("byte")}")
  for reason in Reason.all {
    count = rows.sum(row => {
      if packed.rules[row.rule_number] == :unknown(reason) { row.end - row.start } else { 0 }
    })

    if count > 0 {
      text.add("\n{count.with_commas()} unknown: {reason.description}")
    }
  }

  text
}

fn instruction_text(instruction: Instruction, names: Names) -> Text {
  match instruction {
    :set(a, n) => "set {a.name}, {n}"
    :add_immediate(a, b, 0) => "move {a.name}, {b.name}"
    :add_immediate(a, b, n) => "addi {a.name}, {b.name}, {n}"
    :load(a, b, n) => "load {a.name}, {memory_text(b, n)}"
    :store(a, b, n) => "store {a.name}, {memory_text(b, n)}"
    :push(a) => "push {a.name}"
    :pop(a) => "pop {a.name}"
    :jump(target) => "jump {target_text(target, names)}"
    :switch(a, count) => "switch {a.name}, {count}"
    :call(target) => "call {target_text(target, names)}"
    :call_register(a) => "callr {a.name}"
    :function_address(a, target) => "addr {a.name}, {target_text(target, names)}"
    :ret => "ret"
    :halt => "halt"
    :trap => "trap"
    :compute(operation, a, b, c) => "{operation.mnemonic} {a.name}, {b.name}, {c.name}"
    :branch(condition, a, b, target) =>
      "{condition.mnemonic} {a.name}, {b.name}, {target_text(target, names)}"
    :illegal(word) => "word {word_text(word)}"
  }
}

fn memory_text(register: Register, offset: i32) -> Text { "[{register.name}{signed_text(offset)}]" }

fn target_text(target: Position, names: Names) -> Text {
  names.exactly_at(address_of(target)) else word_text(address_of(target))
}

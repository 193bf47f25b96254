// The text that the commands print.
import ./backtrace { Activation, Backtrace, Stop }
import ./derive { Derived }
import ./dump { Dump }
import ./machine { Instruction, Position, Register, address_of, word_text }
import ./names { Names }
import ./outline { Outline }
import ./pile { FilePath, Group, Pile }
import ./program { Program }
import ./rule { Detail, Reason, signed_text }
import ./unwind_table { Table }

pub fn write_code<E>(program: Program, derived: Derived, names: Names, write: fn(Str) fails E) {
  rule_texts = derived.rules.map(rule => "{rule}")
  for at, instruction in program.code {
    address = address_of(at)
    if names.exactly_at(address) is some(name) { write("{name}:\n") }
    code = instruction_text(instruction, names).pad_end(28)
    write("  {word_text(address)}  {code}  {rule_texts[derived.rule_numbers[at]]}\n")
  }
}

// Each row has the addresses of its first and last instructions.
pub fn write_rows<E>(packed: Table, names: Names, write: fn(Str) fails E) {
  if packed.detail is :lean { write("lean table: s0 to s4 are left out\n") }

  rule_texts = packed.rules.map(rule => rule.describe(packed.detail))
  for row in packed.rows() {
    (first, last) = (address_of(row.start), address_of(row.end - 1))
    name = names.describe(first).map(text => "{text.pad_end(20)}  ") else ""
    write("{word_text(first)}-{word_text(last)}  {name}{rule_texts[row.rule_number]}\n")
  }
}

pub fn summary(packed: Table, file_size: Size) -> Text {
  rows = packed.rows()
  var text = "{packed.code_size.with_noun("instruction")} in {rows.size.with_noun("row")}"
  text.add(" and {file_size.with_noun("byte")}")
  for reason in Reason.all {
    count = rows.sum(row => {
      if packed.rules[row.rule_number] == :unknown(reason) { row.end - row.start } else { 0 }
    })

    if count > 0 {
      text.add("\n{count.with_commas()} unknown: {reason.description}")
    }
  }

  text
}

pub fn crash_text(crash: Dump) -> Text { "{crash.cause.description} at {word_text(crash.pc)}" }

// Deep recursion would otherwise bury the calls that led to it.
const max_repeats_shown = 3

pub fn write_backtrace<E>(
  found: Backtrace,
  detail: Detail,
  names: Names,
  shows_registers: Bool,
  write: fn(Str) fails E,
) {
  var depth = 0
  for same in found.calls.chunks_by(call => call.address) {
    is_folded = not shows_registers and same.size > max_repeats_shown
    for i, call in if is_folded { same[..1] } else { same } {
      write(frame_line(depth + i, call.address, names))
      if shows_registers { write("    {registers_text(call, detail)}\n") }
    }

    if is_folded {
      write("    ... the same, {(same.size - 1).with_commas()} more times\n")
    }

    depth += same.size
  }

  if found.stop is some(stop) { write(stop_line(depth - 1, stop)) }
}

pub fn write_outline<E>(shown: Outline, names: Names, write: fn(Str) fails E) {
  var next = 0
  for entry in shown.entries {
    write(repeats_line(entry.depth - next))
    write(frame_line(entry.depth, entry.address, names))
    next = entry.depth + 1
  }

  last_repeats = repeats_line(shown.frame_count - next)
  write(match shown.ending {
    :whole => last_repeats
    :stopped(stop) => last_repeats + stop_line(shown.frame_count - 1, stop)
    :cut => "    ... more frames\n"
  })
}

// `labels` has the names for each table that was used. This writes bytes, since a path needn't be
// UTF-8.
pub fn write_report<E>(
  pile: Pile,
  labels: Map<FilePath, Names>,
  lists_all: Bool,
  write: fn([u8]) fails E,
) {
  groups = pile.ranked_groups()
  for group in groups {
    write_group(group, labels[group.table_path], lists_all, write)
  }

  skipped = pile.skipped_files()
  for file in skipped { write(concat(["skipped ", file.path, ": {file.reason}\n"])) }

  dump_count = groups.sum(group => group.dumps.size)
  write("{dump_count.with_noun("dump")} in {groups.size.with_noun("group")}, ")
  write("{skipped.size.with_noun("file")} skipped\n")
}

const max_dumps_listed = 3

fn write_group<E>(group: Group, names: Names, lists_all: Bool, write: fn([u8]) fails E) {
  count = group.dumps.size
  write(concat([
    "{count.with_noun("dump")} of ",
    group.table_path,
    ": {group.cause.description}\n",
  ]))
  write_outline(group.first, names, text => write(text))

  listed = group.dumps.first_items(if lists_all { count } else { max_dumps_listed })
  for path in listed { write(concat(["in ", path, "\n"])) }
  if listed.size < count { write("and {(count - listed.size).with_commas()} more\n") }
  write("\n")
}

fn frame_line(depth: Int, address: u32, names: Names) -> Text {
  name = names.describe(address).map(text => "  {text}") else ""
  "{"#{depth}".pad_end(3)} {word_text(address)}{name}\n"
}

fn repeats_line(count: Int) -> Text {
  if count == 0 { "" } else { "    ... {count.with_noun("repeated frame")}\n" }
}

fn stop_line(depth: Int, stop: Stop) -> Text { "stopped at #{depth}: {stop}\n" }

const shown_registers: [Register; 7] = [:sp, :fp, :s0, :s1, :s2, :s3, :s4]

fn registers_text(call: Activation, detail: Detail) -> Text {
  shown_registers
    .filter(register => not detail.leaves_out(register))
    .map(register => "{register.name}={call.get(register).map(word => "0x{word.hex(1)}") else "?"}")
    .join(" ")
}

fn instruction_text(instruction: Instruction, names: Names) -> Text {
  match instruction {
    :set(a, n) => "set {a.name}, {n}"
    :add_immediate(a, b, 0) => "move {a.name}, {b.name}"
    :add_immediate(a, b, n) => "addi {a.name}, {b.name}, {n}"
    :load(a, b, n) => "load {a.name}, {memory_text(b, n)}"
    :store(a, b, n) => "store {a.name}, {memory_text(b, n)}"
    :push(a) => "push {a.name}"
    :pop(a) => "pop {a.name}"
    :jump(target) => "jump {target_text(target, names)}"
    :switch(a, count) => "switch {a.name}, {count}"
    :call(target) => "call {target_text(target, names)}"
    :call_register(a) => "callr {a.name}"
    :function_address(a, target) => "addr {a.name}, {target_text(target, names)}"
    :ret => "ret"
    :halt => "halt"
    :trap => "trap"
    :compute(operation, a, b, c) => "{operation.mnemonic} {a.name}, {b.name}, {c.name}"
    :branch(condition, a, b, target) =>
      "{condition.mnemonic} {a.name}, {b.name}, {target_text(target, names)}"
    :illegal(word) => "word {word_text(word)}"
  }
}

fn memory_text(register: Register, offset: i32) -> Text { "[{register.name}{signed_text(offset)}]" }

fn target_text(target: Position, names: Names) -> Text {
  names.exactly_at(address_of(target)) else word_text(address_of(target))
}

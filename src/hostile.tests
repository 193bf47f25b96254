// Programs, tables and dumps that no assembler, analysis or crash would make.
import ./backtrace
import ./derive { Call, Derived }
import ./dump { Dump }
import ./emulator
import ./envelope
import ./machine { Instruction, Position }
import ./plain_paths { Line, plain_bodies, plain_fits, source_of }
import ./program { ProgramId }
import ./rule { Rule }
import ./samples { build, lean_text, one_body, table_of }
import ./unwind_table

// Brings an instruction's target into the code, where it does more than make the word illegal.
fn retarget(instruction: Instruction, size: u32) -> Instruction {
  match instruction {
    :jump(to) => :jump(to % size)
    :call(to) => :call(to % size)
    :function_address(a, to) => :function_address(a, to % size)
    :branch(condition, a, b, to) => :branch(condition, a, b, to % size)
    else => instruction
  }
}

test "any code gets a table, and any crash of it a backtrace" (code: List<Instruction>, steps: u8) {
  var words = List<u32>()
  for at, instruction in code + [:trap] {
    word = machine.encode(retarget(instruction, u32(code.size + 1)), u32(at))
    words.push(word else panic("every target is near"))
  }

  loaded = program.from_file(program.to_file(0, words))
  derived = derive.derive(loaded)
  packed = table_of(loaded)
  for at in 0..words.size { expect packed.lookup(u32(at)) == derived.rule_at(at) }
  expect packed.rows().chunks_by(row => packed.rules[row.rule_number]).size == packed.rows().size

  // The lean table has a row for each run of instructions whose rules read the same.
  lean = table_of(loaded, :lean)
  texts = List.filled_by(words.size, at => lean_text(derived.rule_at(at)))
  for at, text in texts { expect lean.lookup(u32(at)).describe(lean.detail) == text }
  expect lean.rows().size == texts.chunks_by(text => text[..]).size

  if emulator.run(loaded, steps) is some(crash) {
    expect backtrace.walk(packed, crash).calls[0].address == crash.pc
    expect backtrace.walk(lean, crash).calls[0].address == crash.pc
  }
}

// Words that the walk takes seriously, and any other.
type Word = code(Position) | stack(u8) | other(u32)

fn value(word: Word) -> u32 {
  match word {
    :code(at) => machine.address_of(at % 3)
    :stack(depth) => machine.stack_top - 4 * u32(depth % 16)
    :other(number) => number
  }
}

test "a walk ends, whatever the rules and the dump say" (
  rules: [Rule; 2],
  words: [Word; machine.register_count],
  stack: List<Word>,
) {
  id = ProgramId(1)
  derived = Derived {
    program: id,
    rules: copy rules[..],
    rule_numbers: [0, 1],
    calls: [Call { at: 0, target: 1 }, Call { at: 1, target: none }],
    bodies: one_body(2),
  }

  var registers = [u32(0); machine.register_count]
  for i, word in words { registers[i] = value(word) }
  crash = Dump {
    program: id,
    cause: :trap,
    pc: machine.code_start,
    registers,
    stack: stack.map(value),
  }

  expect backtrace.walk(unwind_table.pack(derived), crash).calls.size <= 8 * (stack.size + 1)
}

// A crash with the same word all over the stack, and in every register but sp.
fn flooded(id: ProgramId, at: Int, word: u32) -> Dump {
  depth = 16
  var registers = [word; machine.register_count]
  registers[Int(machine.Register.sp)] = u32(machine.stack_top - 4 * depth)
  pc = machine.address_of(at)
  Dump { program: id, cause: :trap, pc, registers, stack: List.filled(depth, word) }
}

test "whatever a return address holds, its call is shown just if it fits" (lines: [Line; 8]) {
  loaded = build("start: call .at0 / trap / {source_of(lines)}")
  packed = table_of(loaded)
  bodies = plain_bodies(loaded.code)
  for at, studied in bodies {
    body = studied else continue
    if packed.lookup(u32(at)) is not :known(_) { continue }

    for call, instruction in loaded.code {
      returns_to = machine.address_of(call + 1)
      found = backtrace.walk(packed, flooded(loaded.id, at, returns_to))
      expect (found.calls.size > 1) == plain_fits(loaded.code, bodies, call, body)

      // Any further caller is at the same call, and would have called the frame that's there.
      if found.calls.size > 2 {
        expect bodies[call] is some(own) and plain_fits(loaded.code, bodies, call, own)
      }

      if found.calls.size == 1 {
        is_call = instruction.is_call() and bodies[call] is not none
        fault = if is_call { "follows a call to other code" } else { "doesn't follow a call" }
        expect found.stop is some(stop)
          and "{stop}" == "the return address, {machine.word_text(returns_to)}, {fault}"
      }
    }
  }
}

test "a dump with an impossible cause or size is refused" {
  crash = Dump { program: ProgramId(1), cause: :trap, pc: 0, registers: [0; 16], stack: [] }
  file = crash.to_file()
  var contents = copy file[4..file.size - 4]
  contents[each(8, contents.size - 4, contents.size - 1)] = 200
  expect dump.from_file(envelope.seal(:dump, contents)) fails :damaged
}

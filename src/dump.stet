// A crash dump: a program's registers and stack at the moment that it stopped.
//
// Its file holds the program's id (8 bytes), the cause (1 byte), and then these words: the
// instruction's address, the registers, the number of stack words, and those words from the top
// down.
import ./envelope { BadFile }
import ./machine
import ./program { ProgramId }

pub table Cause       | description: Str {
  trap                | "trap"
  illegal_instruction | "illegal instruction"
  bad_address         | "bad memory address"
  bad_jump            | "jump to an address that isn't code"
  division_by_zero    | "division by zero"
  out_of_steps        | "step limit reached"
}

pub data Dump {
  program: ProgramId,
  cause: Cause,
  pc: u32,
  registers: [u32; machine.register_count],
  stack: List<u32>,
}

// Returns none if the dump doesn't have that word.
pub fn Dump.word_at(self, address: u32) -> u32? { @stack.get(try machine.stack_index(address)) }

pub fn Dump.to_file(self) -> List<u8> {
  var contents = List<u8>()
  contents.put_le64(u64(@program))
  contents.push(u8(Int(@cause)))
  contents.put_le32(@pc)
  envelope.put_words(edit contents, @registers)
  contents.put_le32(u32(@stack.size))
  envelope.put_words(edit contents, @stack)
  envelope.seal(:dump, contents)
}

pub fn from_file(file: [u8]) -> Dump {
  claim never panics
  claim terminates

  envelope.open(:dump, file, (edit input) => {
    id = ProgramId(input.le64())
    cause = Cause.all.get(input.u8()) else fail BadFile.damaged
    pc = input.le32()
    var registers = [u32(0); machine.register_count]
    for edit register in registers { register = input.le32() }

    stack_size = input.le32()
    if stack_size > machine.stack_words { fail BadFile.damaged }
    Dump { program: id, cause, pc, registers, stack: envelope.read_words(edit input, stack_size) }
  })
}

test "a dump reads back as it was written" (dump: Dump) { expect from_file(dump.to_file()) == dump }

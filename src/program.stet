// A program is bare code and a place to start. It says nothing of its functions or their frames.
//
// Its file holds the entry's position (4 bytes), the number of words (4 bytes), and the words.
import sha256
import ./envelope { BadFile }
import ./machine { CodeSize, Instruction, Position }

// Tells one program from another, so that a dump is never read with the wrong table.
pub type ProgramId = distinct u64

pub type Program {
  pub readonly id: ProgramId,
  pub readonly entry: Position,
  pub readonly code: List<Instruction>,
} where entry < code.size <= machine.max_instructions
  claim stays_inside(@code) and has_cases(@code)

// Each `switch` is followed by its jumps.
spec fn has_cases(code: [Instruction]) -> Bool {
  every at, instruction in code {
    if instruction is :switch(_, count) {
      at + count < code.size and every case in at + 1..=at + count { code[case] is :jump(_) }
    }
  }
}

spec fn stays_inside(code: [Instruction]) -> Bool {
  every instruction in code {
    if instruction.target() is some(target) { target < code.size }
  }
}

pub fn Program.size(self) -> CodeSize { @code.size }

pub fn to_file(entry: Position, words: [u32]) -> List<u8> {
  var contents = List<u8>()
  envelope.put_words(edit contents, [entry, u32(words.size)])
  envelope.put_words(edit contents, words)
  envelope.seal(:program, contents)
}

pub fn id_of(file: [u8]) -> ProgramId { ProgramId(sha256.sha256(file).load_le64(0)) }

pub fn from_file(file: [u8]) -> Program {
  claim never panics
  claim terminates

  envelope.open(:program, file, (edit input) => {
    entry = input.le32()
    size = input.le32()
    if not (entry < size <= machine.max_instructions) { fail BadFile.damaged }

    code = decode_all(envelope.read_words(edit input, size))
    Program { id: id_of(file), entry, code }
  })
}

// Marks the instructions that lead outside the code as illegal, so every target that's left is one.
fn decode_all(words: [u32]) -> List<Instruction> {
  require words.size <= machine.max_instructions
  claim result.size == words.size and stays_inside(result) and has_cases(result)

  var code = List.filled(words.size, Instruction.halt), jumps_ahead = 0
  for at, word in reverse words {
    invariant has_cases(code), every case in at..at + jumps_ahead { code[case] is :jump(_) }

    instruction = machine.decode(word, u32(at))
    leads_outside = instruction.target() is some(target) and target >= words.size
    lacks_cases = instruction is :switch(_, count) and count > jumps_ahead
    code[at] = if leads_outside or lacks_cases { :illegal(word) } else { instruction }
    jumps_ahead = if code[at] is :jump(_) { jumps_ahead + 1 } else { 0 }
  }

  code
}

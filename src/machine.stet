// The Tern machine's registers, address space and instructions, which MACHINE.md describes.

pub type Register = r0 | r1 | r2 | r3 | r4 | r5 | r6 | r7 | lr | s0 | s1 | s2 | s3 | s4 | fp | sp

pub const register_count = 16

// The registers that a call may change.
pub const volatile_registers: [Register; 9] = [:r0, :r1, :r2, :r3, :r4, :r5, :r6, :r7, :lr]

pub const code_start = 0x0001_0000
pub const max_instructions = 1 << 22
pub const stack_top = 0x8000_0000
pub const stack_words = 1 << 18

// What lr holds at the start. It isn't 0, so that a zeroed stack can't pass for a chain's end.
pub const exit_address = 0xe0f0_e0f0

// An instruction's place in the code, counted from 0.
pub type Position = u32 where it < max_instructions

pub type CodeSize = Int where 1 <= it <= max_instructions
pub type Immediate = i32 where -(1 << 17) <= it < 1 << 17
pub type CaseCount = u32 where it < 1 << 17

pub fn address_of(at: Int) -> u32 {
  require 0 <= at <= max_instructions

  u32(code_start + 4 * at)
}

// Returns none unless one of the first `size` instructions starts at the address.
pub fn position_of(address: u32, size: CodeSize) -> Position? {
  claim if result is some(at) { at < size and address_of(at) == address }
  claim every at in 0..size {
    if address_of(at) == address { result is not none }
  }

  offset = Int(address) - code_start
  if 0 <= offset < 4 * size and offset % 4 == 0 { u32(offset / 4) } else { none }
}

// Counts words from the top of the stack. Returns none if no word of the stack has the address.
pub fn stack_index(address: u32) -> Size? {
  depth = stack_top - Int(address)
  if 0 < depth <= 4 * stack_words and depth % 4 == 0 { depth / 4 - 1 } else { none }
}

pub fn word_text(word: u32) -> Text { "0x{word.hex(8)}" }

// Reads a number in decimal, or in hexadecimal after 0x.
pub fn parse_word(text: Str) -> u32? {
  if text.strip_prefix("0x") is some(digits) { return u32.of(try digits.parse_digits(16)) }
  u32.of(try text.parse_digits(10))
}

pub table Operation | mnemonic: Str {
  add               | "add"
  subtract          | "sub"
  multiply          | "mul"
  divide            | "div"
  bit_and           | "and"
  bit_or            | "or"
  bit_xor           | "xor"
}

pub table Condition | mnemonic: Str {
  equal             | "beq"
  not_equal         | "bne"
  less              | "blt"
  at_least          | "bge"
}

pub type Instruction =
  | set(Register, Immediate)
  | add_immediate(Register, Register, Immediate)
  | load(Register, Register, Immediate)
  | store(Register, Register, Immediate)
  | push(Register)
  | pop(Register)
  | jump(Position)
  | switch(Register, CaseCount)
  | call(Position)
  | call_register(Register)
  | function_address(Register, Position)
  | ret
  | halt
  | trap
  | compute(Operation, Register, Register, Register)
  | branch(Condition, Register, Register, Position)
  | illegal(u32)

const first_compute_opcode = 16
const first_branch_opcode = 24

// Returns none for a branch whose target is too far from `at`.
pub fn encode(instruction: Instruction, at: Position) -> u32? {
  match instruction {
    :set(a, n) => opcode(1) | field_a(a) | field_n(n)
    :add_immediate(a, b, n) => opcode(2) | field_a(a) | field_b(b) | field_n(n)
    :load(a, b, n) => opcode(3) | field_a(a) | field_b(b) | field_n(n)
    :store(a, b, n) => opcode(4) | field_a(a) | field_b(b) | field_n(n)
    :push(a) => opcode(5) | field_a(a)
    :pop(a) => opcode(6) | field_a(a)
    :jump(target) => opcode(7) | target
    :switch(a, count) => opcode(8) | field_a(a) | count
    :call(target) => opcode(9) | target
    :call_register(a) => opcode(10) | field_a(a)
    :function_address(a, target) => opcode(11) | field_a(a) | target
    :ret => opcode(12)
    :halt => opcode(13)
    :trap => opcode(14)
    :compute(operation, a, b, c) =>
      opcode(first_compute_opcode + Int(operation)) | field_a(a) | field_b(b) | u32(Int(c))
    :branch(condition, a, b, target) => {
      distance = try Immediate.of(i32(target) - i32(at))
      opcode(first_branch_opcode + Int(condition)) | field_a(a) | field_b(b) | field_n(distance)
    }
    :illegal(word) => word
  }
}

fn opcode(number: Int) -> u32 { u32(number) << 26 }
fn field_a(register: Register) -> u32 { u32(Int(register)) << 22 }
fn field_b(register: Register) -> u32 { u32(Int(register)) << 18 }
fn field_n(n: Immediate) -> u32 { u32.wrap(n) & 0x3_ffff }

pub fn decode(word: u32, at: Position) -> Instruction {
  // Encoding it again is what shows that the unused bits are 0.
  if read_fields(word, at) is some(instruction) and encode(instruction, at) == word {
    instruction
  } else {
    :illegal(word)
  }
}

fn read_fields(word: u32, at: Position) -> Instruction? {
  number = Int(word >> 26)
  a = Register.all[(word >> 22) & 15]
  b = Register.all[(word >> 18) & 15]
  n = i32.wrap(word <<% 14) >> 14
  target = word & 0x3f_ffff
  match number {
    1 => :set(a, n)
    2 => :add_immediate(a, b, n)
    3 => :load(a, b, n)
    4 => :store(a, b, n)
    5 => :push(a)
    6 => :pop(a)
    7 => :jump(target)
    8 => :switch(a, word & 0x1_ffff)
    9 => :call(target)
    10 => :call_register(a)
    11 => :function_address(a, target)
    12 => :ret
    13 => :halt
    14 => :trap
    16..=22 => :compute(Operation.all[number - first_compute_opcode], a, b, Register.all[word & 15])
    24..=27 => {
      destination = try Position.of(try u32.of(Int(at) + n))
      :branch(Condition.all[number - first_branch_opcode], a, b, destination)
    }
    else => none
  }
}

// The position that's written in the instruction, if there is one.
pub fn Instruction.target(self) -> Position? {
  match self {
    :jump(at) | :call(at) | :function_address(_, at) | :branch(_, _, _, at) => at
    else => none
  }
}

pub fn Instruction.is_call(self) -> Bool { self is :call(_) | :call_register(_) }

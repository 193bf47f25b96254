// What each instruction does, as MACHINE.md says, for proofs. The emulator is proved to do this,
// and the analysis is proved to stay true when it's done.
import ./machine { Instruction, Operation, Register }

// `stack` is from the top down, and is 0 beyond its end.
pub data State { registers: [u32; machine.register_count], stack: List<u32> }

pub spec fn State.get(self, register: Register) -> u32 { @registers[Int(register)] }

// Returns none if no word of the stack has the address.
pub spec fn State.word(self, address: u32) -> u32? {
  @stack.get(try machine.stack_index(address)) else 0
}

// The states on each side of an instruction, and the one that its function was entered with.
pub data Step { entry: State, before: State, after: State }

// The address at this offset from the base of the frame that was entered in this state.
pub spec fn State.base_plus(self, offset: i32) -> u32 { @get(:sp) +% u32.wrap(offset) }

// Whether the instruction can leave `after` without crashing. A call is taken whole, up to its
// return, and only the calling convention says what it leaves.
pub spec fn runs(instruction: Instruction, before: State, after: State) -> Bool {
  changes_registers(instruction, before, after) and changes_stack(instruction, before, after)
}

// The address of the word that it reads or writes.
pub spec fn accessed_address(instruction: Instruction, before: State) -> u32? {
  match instruction {
    :load(_, b, n) | :store(_, b, n) => before.get(b) +% u32.wrap(n)
    :push(_) => before.get(:sp) -% 4
    :pop(_) => before.get(:sp)
    else => none
  }
}

spec fn changes_registers(instruction: Instruction, before: State, after: State) -> Bool {
  every register: Register {
    word = after.get(register)
    match instruction {
      :set(a, n) if register == a => word == u32.wrap(n)
      :add_immediate(a, b, n) if register == a => word == before.get(b) +% u32.wrap(n)
      :load(a, _, _) | :pop(a) if register == a =>
        accessed_address(instruction, before) is some(address) and before.word(address) == word
      :push(_) if register == :sp => word == before.get(:sp) -% 4
      :pop(_) if register == :sp => word == before.get(:sp) +% 4
      :function_address(a, target) if register == a => word == machine.code_start + 4 * target
      :compute(operation, a, b, c) if register == a =>
        computes(operation, before.get(b), before.get(c), word)
      :call(_) | :call_register(_) if not is_preserved(register) => true
      else => word == before.get(register)
    }
  }
}

pub spec fn is_preserved(register: Register) -> Bool {
  register is :s0 | :s1 | :s2 | :s3 | :s4 | :fp | :sp
}

// The analysis doesn't follow the other operations, so they may give anything.
pub spec fn computes(operation: Operation, b: u32, c: u32, word: u32) -> Bool {
  match operation {
    :add => word == b +% c
    :subtract => word == b -% c
    :multiply => word == b *% c
    :divide | :bit_and | :bit_or | :bit_xor => true
  }
}

spec fn changes_stack(instruction: Instruction, before: State, after: State) -> Bool {
  every address: u32 {
    match instruction {
      :store(a, _, _) | :push(a) if accessed_address(instruction, before) == address =>
        after.word(address) == before.get(a)
      :call(_) | :call_register(_) => true
      else => after.word(address) == before.word(address)
    }
  }
}

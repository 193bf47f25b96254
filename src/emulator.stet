// Runs a program, to make crash dumps. Deriving a table never runs anything.
import ./dump { Cause, Dump }
import ./machine { Condition, Immediate, Operation, Position, Register }
import ./program { Program }
import ./semantics { State }

pub type Emulator {
  program: read Program,
  pub readonly pc: u32,
  pub readonly registers: [u32; machine.register_count],
  stack: List<u32>,  // From the top down, as far as it has been written. The rest is 0.
}

pub type Stop = ended | crashed(Cause)

pub fn Emulator.new(program: Program) -> Emulator {
  var registers = [u32(0); machine.register_count]
  registers[Int(Register.sp)] = machine.stack_top
  registers[Int(Register.lr)] = machine.exit_address
  Emulator { program, pc: machine.address_of(program.entry), registers, stack: [] }
}

// Returns the dump, or none if the program ends without a crash.
pub fn run(program: Program, max_steps: Size?) -> Dump? {
  var emulator = Emulator(program), steps = 0
  while steps != max_steps {
    emulator.step() catch stop {
      return match stop {
        :ended => none
        :crashed(cause) => emulator.dump(cause)
      }
    }

    steps += 1
  }

  emulator.dump(:out_of_steps)
}

// The dump has the stack from sp up, since nothing below that is in use.
pub fn Emulator.dump(self, cause: Cause) -> Dump {
  depth = ((machine.stack_top - Int(@get(:sp))) / 4).clamp(0, machine.stack_words)
  var stack = copy @stack.first_items(depth)
  stack.grow_to(depth, 0)
  Dump { program: @program.id, cause, pc: @pc, registers: @registers, stack }
}

// Runs one instruction. If it fails, it has changed nothing.
pub fn Emulator.step(edit self) fails Stop {
  claim if succeeds
      and machine.position_of(old @pc, @program.size()) is some(at)
      and not @program.code[at].is_call() {
    semantics.runs(@program.code[at], (old self).state(), @state())
  }

  at = @position(@pc)
  var next = Int(at) + 1
  match @program.code[at] {
    :set(a, n) => @set(a, u32.wrap(n))
    :add_immediate(a, b, n) => @set(a, @plus(b, n))
    :load(a, b, n) => @set(a, @load(@plus(b, n)))
    :store(a, b, n) => @store(@plus(b, n), @get(a))
    :push(a) => {
      @store(@plus(:sp, -4), @get(a))
      @set(:sp, @plus(:sp, -4))
    }
    :pop(a) => {
      word = @load(@get(:sp))
      @set(:sp, @plus(:sp, 4))
      @set(a, word)
    }
    :jump(target) => next = target
    :switch(a, count) => next += min(@get(a), count)
    :call(target) => next = target
    :call_register(a) => next = @position(@get(a))
    :function_address(a, target) => @set(a, machine.address_of(target))
    :ret => {
      if @get(:lr) == machine.exit_address { fail :ended }
      next = @position(@get(:lr))
    }
    :halt => fail :ended
    :trap => fail :crashed(:trap)
    :compute(operation, a, b, c) => @set(a, compute(operation, @get(b), @get(c)))
    :branch(condition, a, b, target) => if holds(condition, @get(a), @get(b)) { next = target }
    :illegal(_) => fail :crashed(:illegal_instruction)
  }

  if @program.code[at].is_call() { @set(:lr, @pc + 4) }
  @pc = machine.address_of(next)
}

spec fn Emulator.state(self) -> State { State { registers: @registers, stack: @stack } }

pub fn Emulator.get(self, register: Register) -> u32 { @registers[Int(register)] }
fn Emulator.set(edit self, register: Register, word: u32) { @registers[Int(register)] = word }
fn Emulator.plus(self, register: Register, n: Immediate) -> u32 { @get(register) +% u32.wrap(n) }

fn Emulator.position(self, address: u32) -> Position fails Stop {
  machine.position_of(address, @program.size()) else fail :crashed(:bad_jump)
}

fn Emulator.load(self, address: u32) -> u32 fails Stop {
  index = machine.stack_index(address) else fail :crashed(:bad_address)
  @stack.get(index) else 0
}

fn Emulator.store(edit self, address: u32, word: u32) fails Stop {
  index = machine.stack_index(address) else fail :crashed(:bad_address)
  @stack.grow_to(index + 1, 0)
  @stack[index] = word
}

fn compute(operation: Operation, b: u32, c: u32) -> u32 fails Stop {
  match operation {
    :add => b +% c
    :subtract => b -% c
    :multiply => b *% c
    :divide if c == 0 => fail :crashed(:division_by_zero)
    :divide => u32.wrap(Int(i32.wrap(b)) / i32.wrap(c))
    :bit_and => b & c
    :bit_or => b | c
    :bit_xor => b ^ c
  }
}

fn holds(condition: Condition, a: u32, b: u32) -> Bool {
  match condition {
    :equal => a == b
    :not_equal => a != b
    :less => i32.wrap(a) < i32.wrap(b)
    :at_least => i32.wrap(a) >= i32.wrap(b)
  }
}

// The first half of the analysis: which registers point into the frame, and at what distance from
// its base. It's settled before anything is asked about saved registers, so that those answers
// don't depend on the order in which paths were followed.
import ./flow { Facts, Flow }
import ./machine { Instruction, Operation, Position, Register }
import ./program { Program }
import ./rule { Base, Reason }
import ./semantics { State, Step }

// What one instruction knows about its frame. Offsets are from the frame's base.
pub data Layout {
  anchor: Anchor,
  accessed: i32?,  // The word that it reads or writes.
  sp_after: i32?,
}

pub type Anchor = found(Base) | missing(Reason)

// Whether some path leads to the instruction.
pub fn Layout.is_studied(self) -> Bool { @anchor is not :missing(:unreached) }

// Whether the layout is right about this run of the instruction.
pub spec fn Layout.is_true(self, instruction: Instruction, run: Step) -> Bool {
  (if @anchor is :found(base) {
    run.before.get(base.register) +% u32.wrap(base.offset) == run.entry.get(:sp)
  })
    and (if @accessed is some(offset) {
      semantics.accessed_address(instruction, run.before) == run.entry.base_plus(offset)
    })
    and (if @sp_after is some(offset) { run.after.get(:sp) == run.entry.base_plus(offset) })
}

pub fn find(program: Program, paths: Flow) -> List<Layout> {
  proved require paths.is_for(program)
  claim result.size == program.code.size

  layouts = solve(program, paths, _ => false)
  var unbalanced = List<Position>()
  for at, instruction in program.code {
    if instruction is :ret and layouts[at].sp_after is some(offset) and offset != 0 {
      unbalanced.push(u32(at))
    }
  }

  if unbalanced.is_empty() { return layouts }

  // Some function is seen to break the calling convention, so its callers can't count on sp.
  is_unbalanced = paths.leading_to(unbalanced)
  may_be_called_by_address =
    program.code.any(other => other is :function_address(_, target) and is_unbalanced[target])
  solve(program, paths, instruction => match instruction {
    :call(callee) => is_unbalanced[callee]
    :call_register(_) => may_be_called_by_address
    else => false
  })
}

fn solve(program: Program, paths: Flow, loses_sp: fn(Instruction) -> Bool) -> List<Layout> {
  proved require paths.is_for(program)
  claim result.size == program.code.size

  unreached = Layout { anchor: :missing(:unreached), accessed: none, sp_after: none }
  var layouts = List.filled(program.size(), unreached)
  _ = paths.solve(
    Values.on_entry(),
    Values.on_entry(),
    (at, edit values) => {
      values.step(program.code[at])
      if loses_sp(program.code[at]) { values.set(:sp, :untracked) }
    },
    (at, values) => { layouts[at] = values.layout(program.code[at]) },
  )

  layouts
}

// Offsets and constants wrap, just as the machine's arithmetic does.
type Value =
  | frame(i32)  // The frame's base plus this offset.
  | constant(i32)
  | untracked
  | disputed  // Paths disagree about it, or about something that it was computed from.

fn Value.offset(self) -> i32? {
  if self is :frame(offset) { offset } else { none }
}

fn compute(operation: Operation, left: Value, right: Value) -> Value {
  claim every entry: State {
    every words: (u32, u32, u32) {
      (b, c, word) = words
      if left.describes(b, entry)
          and right.describes(c, entry)
          and semantics.computes(operation, b, c, word) {
        result.describes(word, entry)
      }
    }
  }

  match (operation, left, right) {
    (_, :disputed, _) | (_, _, :disputed) => :disputed
    (:add, :frame(a), :constant(b)) | (:add, :constant(a), :frame(b)) => :frame(a +% b)
    (:add, :constant(a), :constant(b)) => :constant(a +% b)
    (:subtract, :frame(a), :constant(b)) => :frame(a -% b)
    (:subtract, :constant(a), :constant(b)) | (:subtract, :frame(a), :frame(b)) => :constant(a -% b)
    (:multiply, :constant(a), :constant(b)) => :constant(a *% b)
    else => :untracked
  }
}

type Values { registers: [Value; machine.register_count] }

// Whether they're true of the registers, in a function that was entered in that state.
spec fn Values.describes(self, state: State, entry: State) -> Bool {
  every register: Register { @get(register).describes(state.get(register), entry) }
}

spec fn Value.describes(self, word: u32, entry: State) -> Bool {
  match self {
    :frame(offset) => word == entry.base_plus(offset)
    :constant(number) => word == u32.wrap(number)
    :untracked | :disputed => true
  }
}

fn Values.on_entry() -> Values {
  claim every state: State { result.describes(state, state) }

  var values = Values { registers: [Value.untracked; machine.register_count] }
  values.set(:sp, :frame(0))
  values
}

Values is Facts {
  spec fn implies(self, other: Values) -> Bool {
    every i in 0..machine.register_count {
      other.registers[i] is :disputed or other.registers[i] == @registers[i]
    }
  }

  spec fn strength(self) -> Int { @registers.count(value => value is not :disputed) }

  fn merge(edit self, other: Values) -> Bool {
    // Where two paths meet, the frame is found just if they agree on some register's place in it.
    claim (@anchor() is :found(_)) == any i in 0..machine.register_count {
      old @registers[i] is :frame(_) and old @registers[i] == other.registers[i]
    }

    claim if @anchor() is :found(base) { (old self).has_base(base) and other.has_base(base) }
    claim result == (self != old self)

    // Nothing that they agree on is lost.
    claim every i in 0..machine.register_count {
      if old @registers[i] == other.registers[i] { @registers[i] == other.registers[i] }
    }

    // What's kept is true whichever path was taken.
    claim every run: Step {
      if (old self).describes(run.before, run.entry) or other.describes(run.before, run.entry) {
        @describes(run.before, run.entry)
      }
    }

    var changed = false
    for i in 0..machine.register_count {
      if @registers[i] != other.registers[i] and @registers[i] is not :disputed {
        @registers[i] = :disputed
        changed = true
      }
    }

    changed
  }
}

fn Values.get(self, register: Register) -> Value { @registers[Int(register)] }
fn Values.set(edit self, register: Register, value: Value) { @registers[Int(register)] = value }

fn Values.plus(self, register: Register, n: i32) -> Value {
  match @get(register) {
    :frame(offset) => :frame(offset +% n)
    :constant(number) => :constant(number +% n)
    :untracked => :untracked
    :disputed => :disputed
  }
}

fn Values.step(edit self, instruction: Instruction) {
  // If they were true before the instruction, they're true after it.
  claim every run: Step {
    if (old self).describes(run.before, run.entry)
        and semantics.runs(instruction, run.before, run.after) {
      @describes(run.after, run.entry)
    }
  }

  match instruction {
    :set(a, n) => @set(a, :constant(n))
    :add_immediate(a, b, n) => @set(a, @plus(b, n))
    :compute(operation, a, b, c) => @set(a, compute(operation, @get(b), @get(c)))
    :load(a, _, _) | :function_address(a, _) => @set(a, :untracked)
    :push(_) => @set(:sp, @plus(:sp, -4))
    :pop(a) => {
      @set(:sp, @plus(:sp, 4))
      @set(a, :untracked)
    }
    :call(_) | :call_register(_) => for register in machine.volatile_registers {
      @set(register, :untracked)
    }
    :store(_, _, _) | :jump(_) | :switch(_, _) | :branch(_, _, _, _) => {}
    :ret | :halt | :trap | :illegal(_) => {}
  }
}

fn Values.layout(self, instruction: Instruction) -> Layout {
  claim result.anchor == @anchor()
  claim every run: Step {
    if @describes(run.before, run.entry) and semantics.runs(instruction, run.before, run.after) {
      result.is_true(instruction, run)
    }
  }

  accessed = match instruction {
    :load(_, b, n) | :store(_, b, n) => @plus(b, n).offset()
    :push(_) => @plus(:sp, -4).offset()
    :pop(_) => @get(:sp).offset()
    else => none
  }

  var after = copy self
  after.step(instruction)
  Layout { anchor: @anchor(), accessed, sp_after: after.get(:sp).offset() }
}

// Going backward tries sp, then fp, then the other registers that outlast a call, and then the
// rest.
fn Values.anchor(self) -> Anchor {
  claim (result is :found(_)) == any value in @registers { value is :frame(_) }
  claim if result is :found(base) { @has_base(base) }

  for register in reverse Register.all {
    if @get(register) is :frame(offset) { return :found(Base { register, offset: 0 -% offset }) }
  }

  :missing(if @get(:sp) is :disputed { :paths_disagree } else { :base_lost })
}

spec fn Values.has_base(self, base: Base) -> Bool {
  @registers[Int(base.register)] is :frame(offset) and offset +% base.offset == 0
}

// Walks a dump's chain of calls, with nothing but the table to go by.
part backtrace_lean, backtrace_spec

import ./derive { Derived }
import ./dump { Dump }
import ./machine { Position, Register, word_text }
import ./rule { Base, Frame, Place, Reason, Rule, kept_count, kept_registers, return_address }
import ./unwind_table { Table }

// A call in progress. The first is at the instruction that crashed, and each other is at its call.
pub data Activation {
  address: u32,
  sp: u32,
  registers: [u32?; machine.register_count],  // Those that couldn't be recovered are none.
}

pub fn Activation.get(self, register: Register) -> u32? { @registers[Int(register)] }

// `stop` is none if the chain goes all the way back to the program's start.
pub data Backtrace { calls: List<Activation>, stop: Stop? }

pub type Stop =
  | unknown(Reason)
  | outside_code
  | base_unavailable(Register)
  | impossible_base(u32)
  | return_unavailable
  | not_after_call(u32)
  | after_other_call(u32)
  | circular

pub Stop is Shown {
  fn text(self) -> Text {
    match self {
      :unknown(reason) => reason.description
      :outside_code => "the address isn't in the program's code"
      :base_unavailable(register) =>
        "the frame depends on {register.name}, which can't be recovered"
      :impossible_base(base) => "the frame's base, {word_text(base)}, doesn't fit the stack"
      :return_unavailable => "the return address can't be recovered"
      :not_after_call(address) => "the return address, {word_text(address)}, doesn't follow a call"
      :after_other_call(address) =>
        "the return address, {word_text(address)}, follows a call to other code"
      :circular => "the frames go around in a circle"
    }
  }
}

pub type WrongTable {}

pub fn walk(packed: Table, crash: Dump) -> Backtrace fails WrongTable {
  claim fails == (packed.program != crash.program)
  claim if succeeds { result.calls.size > 0 and is_crash(result.calls[0], crash) }

  // Each caller's address, sp and registers are the ones that its callee's rule and the dump give,
  // and its call fits that callee.
  claim if succeeds {
    every depth in 1..result.calls.size {
      is_caller(packed, crash, result.calls[depth - 1], result.calls[depth])
    }
  }

  // A lean table never gives a caller a value for one of s0 to s4.
  claim if succeeds and packed.detail is :lean {
    every depth in 1..result.calls.size {
      every register: Register {
        if register is :s0 | :s1 | :s2 | :s3 | :s4 { result.calls[depth].get(register) is none }
      }
    }
  }

  // It counts as whole just if its last frame has no caller, and any base that can be recovered for
  // it is the top of the stack.
  claim if succeeds {
    (result.stop is none) == begins_chain(packed, crash, result.calls[result.calls.size - 1])
  }

  // It never gives up without a cause, and the cause that it gives is true.
  claim if succeeds and result.stop is some(stop) { is_cause(stop, packed, crash, result.calls) }

  // If it ends in an unknown range, it says so.
  claim if succeeds
      and rule_at(packed, result.calls[result.calls.size - 1].address) is some(:unknown(reason)) {
    result.stop == :unknown(reason)
  }

  claim never panics
  claim terminates

  if packed.program != crash.program { fail WrongTable {} }

  var current = crashed_call(crash), calls: List<Activation> = [current], stackless = 0
  loop {
    invariant calls.size > 0 and is_crash(calls[0], crash) and calls[calls.size - 1] == current

    // Each frame so far is the caller of the one before it.
    invariant every depth in 1..calls.size {
      is_caller(packed, crash, calls[depth - 1], calls[depth])
    }

    // `stackless` counts the frames just before the current one that saved nothing on the stack.
    invariant 0 <= stackless < calls.size, stackless <= kept_count
    invariant every depth in calls.size - 1 - stackless..calls.size - 1 {
      is_stackless(packed, crash, calls[depth])
    }

    // Each step either goes up the stack, or is one more frame that doesn't.
    decreases (u32.max_value() - current.sp, kept_count - stackless)

    found = find_caller(packed, crash, current) catch stop { return Backtrace { calls, stop } }
    caller = found else return Backtrace { calls, stop: none }

    // A frame that saved nothing on the stack needs a kept register for its return address, so only
    // a false table can have more of them in a row than there are such registers.
    stackless = if caller.used_stack { 0 } else { stackless + 1 }
    if stackless > kept_count { return Backtrace { calls, stop: :circular } }

    current = caller.call
    calls.push(current)
  }
}

fn crashed_call(crash: Dump) -> Activation {
  claim is_crash(result, crash)

  var registers: [u32?; machine.register_count] = [none; machine.register_count]
  for i, word in crash.registers { registers[i] = word }
  Activation { address: crash.pc, sp: crash.registers[Int(Register.sp)], registers }
}

type Caller { call: Activation, used_stack: Bool }

// Returns none if the call is the outermost.
fn find_caller(packed: Table, crash: Dump, call: Activation) -> Caller? fails Stop {
  claim (succeeds and result is none) == begins_chain(packed, crash, call)
  claim if fails stop { blocks(stop, packed, crash, call) }
  claim if succeeds and result is some(caller) {
    is_caller(packed, crash, call, caller.call)
      and caller.used_stack != is_stackless(packed, crash, call)
  }

  at = machine.position_of(call.address, packed.code_size) else fail :outside_code
  match packed.lookup(at) {
    :known(frame) => unwind(frame, at, packed, crash, call)
    :outermost(none) => none
    :outermost(some(base)) => {
      // A callee is free to overwrite a scratch register that the base is given from.
      if call.get(base.register) is none { return none }

      address = base_address(base, call)
      if address != machine.stack_top { fail :impossible_base(address) }
      none
    }
    :unknown(reason) => fail :unknown(reason)
  }
}

fn unwind(frame: Frame, at: Position, packed: Table, crash: Dump, call: Activation) -> Caller?
    fails Stop {
  base = base_address(frame.base, call)
  var registers: [u32?; machine.register_count] = [none; machine.register_count]
  var used_stack = false
  for kept, place in frame.places {
    word = recover(place, base, crash, call)
    registers[Int(kept_registers[kept])] = word
    used_stack = used_stack or (place is :on_stack(_) and word is not none)
  }

  // The caller's own lr was overwritten by its call.
  returns_to = registers[Int(kept_registers[return_address])].take() else fail :return_unavailable
  if returns_to == machine.exit_address and base == machine.stack_top { return none }

  // The caller's rule is the one at its call. The instruction after that may have another rule, or
  // belong to another function if the call never returns.
  address = returns_to -% 4
  site = machine.position_of(address, packed.code_size) else fail :not_after_call(returns_to)
  if not packed.is_call(site) { fail :not_after_call(returns_to) }
  if not packed.fits(site, at) { fail :after_other_call(returns_to) }

  registers[Int(Register.sp)] = base
  Caller { call: Activation { address, sp: base, registers }, used_stack }
}

fn base_address(base: Base, call: Activation) -> u32 fails Stop {
  register = call.get(base.register) else fail :base_unavailable(base.register)
  address = register +% u32.wrap(base.offset)
  if not (call.sp <= address <= machine.stack_top) { fail :impossible_base(address) }
  address
}

fn recover(place: Place, base: u32, crash: Dump, call: Activation) -> u32? {
  claim result == held_in(place, base, crash, call)

  match place {
    :in_register(register) => call.get(register)
    :on_stack(offset) => {
      // A word below sp has been freed, and a callee may have used it since.
      address = base +% u32.wrap(offset)
      if call.sp <= address < base { crash.word_at(address) } else { none }
    }
    :lost => none
  }
}

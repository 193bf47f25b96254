// What a backtrace has to be, in the words that the claims on `walk` use. None of this calls the
// code that walks, or the code that reads a dump's stack, so that one slip can't be in both.
part of backtrace

// The first frame is the dump's own.
spec fn is_crash(call: Activation, crash: Dump) -> Bool {
  call.address == crash.pc
    and call.sp == crash.registers[Int(Register.sp)]
    and every i in 0..machine.register_count { call.registers[i] == crash.registers[i] }
}

// The callee's frame is known, and the caller is at the call that its return address follows, which
// fits that frame. The caller's sp is that frame's base, its saved registers are where the rule
// says, and nothing is said of its other registers.
spec fn is_caller(packed: Table, crash: Dump, callee: Activation, caller: Activation) -> Bool {
  rule_at(packed, callee.address) is some(:known(frame))
    and fitting_base(packed, callee) is some(base)
    and return_of(packed, crash, callee) == caller.address +% 4
    and is_call_at(packed, caller.address)
    and call_fits(packed, caller.address, callee)
    and caller.sp == base
    and caller.get(:sp) == base
    and (every kept in 1..kept_count {
      caller.get(kept_registers[kept]) == held_in(frame.places[kept], base, crash, callee)
    })
    and every register in machine.volatile_registers { caller.get(register) is none }
}

// The frame is the one that the program started in. If it has a base that can be recovered, that's
// the top of the stack.
spec fn begins_chain(packed: Table, crash: Dump, call: Activation) -> Bool {
  found = rule_at(packed, call.address)
  (found is some(:outermost(_)) and base_of(packed, call) is none)
    or (fitting_base(packed, call) == machine.stack_top
      and (found is some(:outermost(_)) or return_of(packed, crash, call) == machine.exit_address))
}

// Whether the stop is true of a backtrace that has come this far.
spec fn is_cause(stop: Stop, packed: Table, crash: Dump, calls: [Activation]) -> Bool {
  if stop is not :circular {
    return calls.last() is some(call) and blocks(stop, packed, crash, call)
  }

  // One frame can keep its return address in a scratch register, and six more in saved ones.
  calls.size >= 8
    and every depth in calls.size - 8..calls.size { is_stackless(packed, crash, calls[depth]) }
}

// Whether that's why the frame's caller can't be found.
spec fn blocks(stop: Stop, packed: Table, crash: Dump, call: Activation) -> Bool {
  found = rule_at(packed, call.address)
  match stop {
    :outside_code => found is none
    :unknown(reason) => found == :unknown(reason)
    :base_unavailable(register) => found is some(:known(frame))
      and frame.base.register == register
      and call.get(register) is none
    :impossible_base(base) => base_of(packed, call) == base
      and (fitting_base(packed, call) is none
        or (found is some(:outermost(_)) and base != machine.stack_top))
    :return_unavailable => found is some(:known(_))
      and fitting_base(packed, call) is not none
      and return_of(packed, crash, call) is none
    :not_after_call(address) =>
      return_of(packed, crash, call) == address and not is_call_at(packed, address -% 4)
    :after_other_call(address) => return_of(packed, crash, call) == address
      and is_call_at(packed, address -% 4)
      and not call_fits(packed, address -% 4, call)
    :circular => false
  }
}

// The frame is known, and none of its saved words is on the stack.
spec fn is_stackless(packed: Table, crash: Dump, call: Activation) -> Bool {
  rule_at(packed, call.address) is some(:known(frame))
    and fitting_base(packed, call) is some(base)
    and every place in frame.places {
      place is not :on_stack(_) or held_in(place, base, crash, call) is none
    }
}

spec fn rule_at(packed: Table, address: u32) -> Rule? {
  packed.lookup(try machine.position_of(address, packed.code_size))
}

spec fn is_call_at(packed: Table, address: u32) -> Bool {
  machine.position_of(address, packed.code_size) is some(at) and packed.is_call(at)
}

// Whether there's a call at the address, and it could have led to the frame.
spec fn call_fits(packed: Table, address: u32, frame: Activation) -> Bool {
  machine.position_of(address, packed.code_size) is some(call)
    and machine.position_of(frame.address, packed.code_size) is some(at)
    and packed.fits(call, at)
}

spec fn base_rule(packed: Table, call: Activation) -> Base? {
  match try rule_at(packed, call.address) {
    :known(frame) => frame.base
    :outermost(base) => base
    :unknown(_) => none
  }
}

spec fn base_of(packed: Table, call: Activation) -> u32? {
  base = try base_rule(packed, call)
  (try call.get(base.register)) +% u32.wrap(base.offset)
}

// A frame's base is between its sp and the top of the stack.
spec fn fitting_base(packed: Table, call: Activation) -> u32? {
  base = try base_of(packed, call)
  if call.sp <= base <= machine.stack_top { base } else { none }
}

spec fn return_of(packed: Table, crash: Dump, call: Activation) -> u32? {
  :known(frame) = try rule_at(packed, call.address) else return none
  held_in(frame.places[0], try fitting_base(packed, call), crash, call)
}

// A word of the stack only counts if it's in the frame: at or above its sp, and below its base.
spec fn held_in(place: Place, base: u32, crash: Dump, call: Activation) -> u32? {
  match place {
    :in_register(register) => call.get(register)
    :on_stack(offset) => {
      address = base +% u32.wrap(offset)
      if call.sp <= address < base { dumped_word(crash, address) } else { none }
    }
    :lost => none
  }
}

// A dump's first word is the one just below the top of the stack, and the rest go down from there.
spec fn dumped_word(crash: Dump, address: Int) -> u32? {
  index = (machine.stack_top - 4 - address) / 4
  if address % 4 == 0 and index < machine.stack_words { crash.stack.get(index) } else { none }
}

// What leaving out s0 to s4 can do to a backtrace: it can end sooner, but nothing in it changes.
part of backtrace

// A program's two tables differ in nothing but that one's rules are the lean forms of the other's.
pub proof fn tables_match(derived: Derived) {
  require derived.is_tidy()
  claim is_lean_table_of(unwind_table.pack(derived.to_lean()), unwind_table.pack(derived))
}

// For any dump, each frame that the lean table gives is the one that the full table gives. It has
// no frame beyond those, unless the full table's frames go around in a circle.
pub proof fn lean_table_invents_nothing(lean: Table, full: Table, crash: Dump) {
  require is_lean_table_of(lean, full), full.program == crash.program
  claim are_same_frames(walk(lean, crash).calls, walk(full, crash).calls)
  claim walk(lean, crash).calls.size <= walk(full, crash).calls.size
    or walk(full, crash).stop == :circular

  short = walk(lean, crash)
  long = walk(full, crash)
  chains_agree(lean, full, crash, short.calls, long.calls, min(short.calls.size, long.calls.size))
  if short.calls.size > long.calls.size {
    last = long.calls.size - 1
    full_goes_on(lean, full, crash, short.calls[last], long.calls[last], short.calls[last + 1])
  }
}

spec fn is_lean_table_of(lean: Table, full: Table) -> Bool {
  lean.program == full.program and lean.code_size == full.code_size and every at: Position {
    if at < full.code_size {
      lean.lookup(at).is_lean_form_of(full.lookup(at))
        and lean.is_call(at) == full.is_call(at)
        and every call: Position {
          if call < full.code_size and full.is_call(call) {
            lean.fits(call, at) == full.fits(call, at)
          }
        }
    }
  }
}

spec fn are_same_frames(short: [Activation], long: [Activation]) -> Bool {
  every depth in 0..min(short.size, long.size) { is_same_frame(short[depth], long[depth]) }
}

// The first may lack some of the second's registers.
spec fn is_same_frame(partial: Activation, frame: Activation) -> Bool {
  partial.address == frame.address and partial.sp == frame.sp and every register: Register {
    partial.get(register) is none or partial.get(register) == frame.get(register)
  }
}

spec fn is_chain(packed: Table, crash: Dump, calls: [Activation]) -> Bool {
  calls.size > 0
    and is_crash(calls[0], crash)
    and every depth in 1..calls.size { is_caller(packed, crash, calls[depth - 1], calls[depth]) }
}

proof fn chains_agree(
  lean: Table,
  full: Table,
  crash: Dump,
  short: [Activation],
  long: [Activation],
  count: Int,
) {
  require is_lean_table_of(lean, full), is_chain(lean, crash, short), is_chain(full, crash, long)
  require 1 <= count <= min(short.size, long.size)
  claim every depth in 0..count { is_same_frame(short[depth], long[depth]) }

  if count > 1 {
    chains_agree(lean, full, crash, short, long, count - 1)
    callers_agree(
      lean,
      full,
      crash,
      short[count - 2],
      long[count - 2],
      short[count - 1],
      long[count - 1],
    )
  }
}

proof fn callers_agree(
  lean: Table,
  full: Table,
  crash: Dump,
  partial: Activation,
  frame: Activation,
  partial_caller: Activation,
  caller: Activation,
) {
  require is_lean_table_of(lean, full), is_same_frame(partial, frame)
  require is_caller(lean, crash, partial, partial_caller), is_caller(full, crash, frame, caller)
  claim is_same_frame(partial_caller, caller)
}

// Where the lean table finds a caller, the full one has no cause to end.
proof fn full_goes_on(
  lean: Table,
  full: Table,
  crash: Dump,
  partial: Activation,
  frame: Activation,
  caller: Activation,
) {
  require is_lean_table_of(lean, full), is_same_frame(partial, frame)
  require is_caller(lean, crash, partial, caller)
  claim not begins_chain(full, crash, frame)
  claim every stop: Stop { not blocks(stop, full, crash, frame) }
}

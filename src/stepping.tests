// Stops a program before every instruction that it runs, and keeps a record of the calls that were
// really made, to compare each backtrace with.
import ./backtrace { Activation, Backtrace }
import ./emulator { Emulator }
import ./machine { Register }
import ./names { Symbol }
import ./rule { Detail, Reason }
import ./samples { build, position_at, symbols_of, table_of }

pub const saved_registers: [Register; 6] = [:s0, :s1, :s2, :s3, :s4, :fp]

// A call in progress, with its registers as they were at the address.
pub data RealFrame {
  address: u32,
  registers: [u32; machine.register_count],
  unknown: Reason?,  // Why the address has to be in an unknown range.
}

const max_steps = 600

// Passes `check` each backtrace, and the calls that are really in progress, from the innermost.
pub fn step_through(source: Str, detail: Detail, check: fn(Backtrace, [RealFrame])) {
  program = build(source)
  symbols = symbols_of(source)
  packed = table_of(program, detail)
  var running = Emulator(program), callers = List<RealFrame>()
  for _ in 0..max_steps {
    unknown = labeled_reason(symbols, running.pc)
    current = RealFrame { address: running.pc, registers: running.registers, unknown }
    found = backtrace.walk(packed, running.dump(:out_of_steps))
    check(found, (callers + [current]).reversed())

    instruction = program.code[position_at(running.pc)]
    if instruction.is_call() { callers.push(current) }
    if instruction is :ret { callers.pop() }
    running.step() catch stop {
      expect stop == :ended
      return
    }
  }
}

// A label such as `base_lost3` begins a range that has to be unknown, so no analysis is asked.
fn labeled_reason(symbols: [Symbol], address: u32) -> Reason? {
  label = try symbols.last_where(symbol => symbol.address <= address)
  Reason.from_name(label.name.trim_chars(digits))
}

const digits = ascii_set("0123456789")

// The frame has the real address and sp. Of the saved registers, it gives the real values of those
// that are `recovered`, and no others.
pub fn check_frame(shown: Activation, real: RealFrame, recovered: [Register]) {
  expect shown.address == real.address and shown.sp == real.registers[Int(Register.sp)]
  for register in saved_registers {
    expect shown.get(register)
      == if recovered.has(register) { real.registers[Int(register)] } else { none }
  }
}

// Where the code doesn't show which word is a save, a backtrace may lack a register, and stop if it
// needs that one. All that it does say has to be true.
pub fn check_nothing_is_false(found: Backtrace, real: [RealFrame]) {
  if found.stop is some(stop) {
    expect stop is :unknown(:return_lost) | :return_unavailable | :base_unavailable(_)
  } else {
    expect found.calls.size == real.size
  }

  for depth, shown in found.calls {
    recovered = saved_registers.filter(register => shown.get(register) is not none)
    check_frame(shown, real[depth], recovered)
  }
}

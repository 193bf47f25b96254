import ./derive { Call, Derived }
import ./emulator
import ./rule { Detail }
import ./samples { build, one_body, position_at, table_of }

pub fn backtrace_of(source: Str, detail: Detail = :full) -> Backtrace {
  program = build(source)
  crash = emulator.run(program, 1000) else panic("it didn't crash")
  walk(table_of(program, detail), crash)
}

// Each call's position, and why the backtrace stopped.
fn chain(source: Str, detail: Detail = :full) -> (List<Int>, Stop?) {
  found = backtrace_of(source, detail)
  (found.calls.map(call => position_at(call.address)), found.stop)
}

// Positions 0 and 1 are start's, and f begins at 2.
pub fn chain_from(f: Str) -> (List<Int>, Stop?) { chain("start: call f / halt / f: {f}") }

test "a crash before, during and after a function's setup" {
  expect chain_from("trap") == ([2, 0], none)
  expect chain_from("push lr / trap") == ([3, 0], none)
  expect chain_from("push lr / push fp / move fp, sp / sub sp, sp, r0 / trap") == ([6, 0], none)
  expect chain_from("push lr / set lr, 0 / pop lr / trap") == ([5, 0], none)
}

test "a call through a null pointer, a tail call and a call that never returns" {
  expect chain_from("push lr / callr r0") == ([3, 0], none)
  expect chain_from("push lr / pop lr / jump g / g: trap") == ([5, 0], none)
  expect chain_from("push lr / call g / g: trap") == ([4, 3, 0], none)
}

test "a start that calls itself is traced back to the first time" {
  expect chain("start: push lr / bne r0, r1, .again / set r0, 1 / call start / .again: trap")
    == ([4, 3], none)
}

test "a start ends the chain, but a base that can be recovered has to be at the top" {
  align = "set r0, -16 / and sp, sp, r0"
  expect chain("start: push r0 / {align} / trap") == ([3], none)
  expect chain("start: set sp, 0 / push r0") == ([1], none)
  expect chain("start: move fp, sp / {align} / call f / f: trap") == ([4, 3], none)

  // At the call, the base is given from a scratch register, and so can't be checked.
  expect chain("start: addi r0, sp, -64 / push r0 / pop sp / call f / f: trap") == ([4, 3], none)
  expect chain("start: move r1, sp / set r0, -16 / and sp, r1, r0 / call f / f: trap")
    == ([4, 3], none)

  // Here it's given from a saved register that f has lost.
  expect chain("start: move fp, sp / {align} / call f / f: set fp, 0 / trap") == ([5, 3], none)

  // f breaks the convention, and returns with another fp.
  expect chain("start: move fp, sp / {align} / call f / trap / f: addi fp, fp, 4 / ret")
    == ([4], :impossible_base(0x8000_0004))
}

test "saved registers are recovered, and scratch and overwritten ones aren't" {
  found = backtrace_of(
    "start: set s0, 1 / set s1, 2 / call f / f: push s0 / set s0, 3 / set s1, 4 / trap"
  )
  expect found.calls.map(call => call.get(:s0)) == [3, 1]
  expect found.calls.map(call => call.get(:s1)) == [4, none]
  expect found.calls.map(call => call.get(:r0)) == [0, none]
}

test "it stops at an unknown range, whether that's the crash or a caller" {
  split = "push lr / beq r0, r1, .a / push r0 / .a:"
  expect chain_from("{split} trap") == ([5], :unknown(:paths_disagree))
  expect chain_from("{split} call g / g: trap") == ([6, 5], :unknown(:paths_disagree))
}

test "it stops where a callee has lost what the caller's rule needs" {
  expect chain_from("call g / g: trap") == ([3, 2], :return_unavailable)
  expect chain_from("move s0, lr / call g / g: set s0, 0 / trap") == ([5, 3], :return_unavailable)
  expect chain_from("push lr / move fp, sp / sub sp, sp, r0 / call g / g: set fp, 0 / trap")
    == ([7, 5], :base_unavailable(:fp))
}

test "an overwritten return address isn't followed, even to code" {
  smash = "push lr / add r1, sp, r0 / store r2, [r1] / trap"
  expect chain_from(smash) == ([5], :not_after_call(0))
  expect chain_from("addr r2, f / {smash}") == ([6], :not_after_call(0x1_0008))
}

test "an overwritten return address that skips frames doesn't pass for the whole chain" {
  smash = "add r1, sp, r0 / store r2, [r1] / trap"
  expect chain_from("push lr / move r2, lr / call g / g: push lr / {smash}")
    == ([8], :after_other_call(0x1_0004))

  // Here start's call does fit, since f has called itself.
  expect chain_from("push lr / bne r2, r0, .inner / move r2, lr / call f / .inner: {smash}")
    == ([8, 0], :impossible_base(0x7fff_fffc))
}

test "a callr only fits a body that a studied addr names" {
  calls = "push lr / addr r3, g / callr r3 / call h / g: move r2, lr / ret"
  h = "h: push lr / add r1, sp, r0 / store r2, [r1] / trap"
  expect chain_from("{calls} / {h}") == ([11], :after_other_call(0x1_0014))
  expect chain_from("{calls} / {h} / addr r3, h") == ([11], :after_other_call(0x1_0014))

  // The check misses this one: for all that the table knows, the callr could have entered h.
  expect chain_from("addr r4, h / {calls} / {h}") == ([12, 5, 0], none)
}

test "a call fits through tail jumps, shared code, switches and a callr" {
  shared = "g: set r0, 1 / jump tail / h: set r0, 0 / tail: bne r0, r1, .done / trap / .done: ret"
  expect chain_from("push lr / call g / call h / trap / {shared}") == ([10, 4, 0], none)
  expect chain_from("push lr / call h / h: jump g / ret / g: trap") == ([6, 3, 0], none)
  expect chain_from("push lr / call g / trap / g: switch r0, 1 / jump h / ret / h: trap")
    == ([8, 3, 0], none)
  expect chain_from("push lr / addr r0, g / callr r0 / trap / h: trap / g: jump h")
    == ([6, 4, 0], none)
}

expect chain_from("set r0, 0") == ([3], :outside_code)

test "as many frames as can do without the stack" {
  var source = "start: call f0"
  for i, register in kept_registers[1..] {
    source.add(" / f{i}: move {register.name}, lr / call f{i + 1}")
  }

  expect chain("{source} / f6: trap") == ([13, 12, 10, 8, 6, 4, 2, 0], none)
}

test "a false table can't make it go on forever" {
  program = build("start: call f / f: move s0, lr / trap")
  crash = emulator.run(program, none) else panic("it didn't crash")
  base = Base { register: :sp, offset: 0 }
  frame = Frame { base, places: [Place.in_register(:s0); kept_count] }
  derived = Derived {
    program: program.id,
    rules: [:known(frame)],
    rule_numbers: [0, 0, 0],
    calls: [Call { at: 0, target: 1 }],
    bodies: one_body(3),
  }

  expect walk(unwind_table.pack(derived), crash).stop == :circular
}

test "another program's table is refused" {
  crash = emulator.run(build("start: trap"), none) else panic("it didn't crash")
  expect walk(table_of(build("start: trap / ret")), crash) fails WrongTable {}
}

test "a word that a callee left on the stack doesn't become a frame" {
  expect chain_from("push lr / call leaky / trap / leaky: push lr / ret")
    == ([4], :unknown(:base_lost))
}

fn lean_chain(source: Str) -> (List<Int>, Stop?) { chain(source, :lean) }

test "with a lean table, only the first frame has s0 to s4" {
  // The dump gives that frame its base, its return address and its caller's fp.
  sized = "start: call f / f: push lr / move fp, sp / sub sp, sp, r0 / call g"
  in_saved = "g: move s0, sp / move s1, lr / move s2, fp / set fp, 0 / sub sp, sp, r0"
  expect lean_chain("{sized} / {in_saved} / trap") == ([10, 4, 0], none)

  // Nothing says whether a callee has left them alone.
  expect lean_chain("{sized} / {in_saved} / call h / h: trap") == ([11, 10], :base_unavailable(:s0))
  expect lean_chain("{sized} / g: move s1, lr / call h / h: trap") == ([7, 6], :return_unavailable)
  expect lean_chain("{sized} / g: push lr / move s2, fp / set fp, 0 / call h / h: trap")
    == ([9, 8, 4], :base_unavailable(:fp))
}

test "with a lean table, a start whose base is in s0 ends the chain, whatever s0 holds now" {
  start = "start: move s0, sp / set r0, -16 / and sp, sp, r0 / call f"
  expect lean_chain("{start} / f: push s0 / set s0, 1 / trap") == ([6, 3], none)
}

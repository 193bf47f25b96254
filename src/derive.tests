import ./machine { Instruction }
import ./samples { build, derive_as, position_at, symbols_of }

// An instruction, and the rule before it.
type Line { instruction: Instruction, rule: Text }

// Derives a function that's called. It may call `g`, which just returns.
fn lines_of(function: Str, detail: Detail = :full) -> List<Line> {
  source = "start: call f / halt / g: ret / f: {function}"
  label = symbols_of(source).first_where(symbol => symbol.name == "f") else panic("f has a label")
  first = position_at(label.address)
  program = build(source)
  derived = derive_as(program, detail)
  List.filled_by(program.size() - first, at => Line {
    instruction: program.code[first + at],
    rule: derived.rule_at(first + at).describe(detail),
  })
}

fn rules_of(function: Str) -> List<Text> { lines_of(function).map(line => line.rule) }

pub fn rule_after(code: Str, detail: Detail = :full) -> Text {
  lines_of("{code} / trap", detail).last()?.rule else panic("there's a trap")
}

pub fn rule_at_last_call(function: Str) -> Text {
  lines_of(function).last_where(line => line.instruction.is_call())?.rule
    else panic("it has no call")
}

test "each step of a function's setup and teardown" {
  expect rules_of("""
    push lr / addi sp, sp, -8 / store s0, [sp+4] / set s0, 1 / call g
    load s0, [sp+4] / addi sp, sp, 8 / pop lr / ret / ret
    """)
    == [
      "base=sp+0 return=lr",
      "base=sp+4 return=[base-4]",
      "base=sp+12 return=[base-4]",
      "base=sp+12 return=[base-4]",
      "base=sp+12 return=[base-4] s0=[base-8]",
      "base=sp+12 return=[base-4] s0=[base-8]",
      "base=sp+12 return=[base-4]",
      "base=sp+4 return=[base-4]",
      "base=sp+0 return=lr",
      "unknown: no path leads here",
    ]
}

test "a value is followed through registers" {
  expect rule_after("move r3, lr / set lr, 0") == "base=sp+0 return=r3"
  expect rule_after("move r3, s1 / set s1, 0 / push r3") == "base=sp+4 return=lr s1=[base-4]"
  expect rule_after("push s0 / move s0, lr") == "base=sp+4 return=s0 s0=[base-4]"
  expect rule_after("push lr / pop r1 / set lr, 0") == "base=sp+0 return=r1"
  expect rule_after("push lr / move r3, s1 / set s1, 0 / call g")
    == "base=sp+4 return=[base-4] s1=?"
}

test "a return address that's overwritten, freed or left to a callee is lost" {
  code = each(
    "call g",
    "addi lr, lr, 4",
    "push lr / store r0, [sp] / call g",
    "push lr / move r1, sp / store r0, [r1] / call g",
    "push lr / addi sp, sp, 4 / addi sp, sp, -4 / call g",
    "store lr, [sp-4] / call g",
    "store lr, [sp] / call g",
  )
  expect rule_after(code) == "unknown: the return address isn't in one known place"
}

test "a second copy serves once the first is gone" {
  expect rule_after("push lr / push lr / call g / store r0, [sp+4]") == "base=sp+8 return=[base-8]"
}

test "where paths meet, only the places that they share are kept" {
  either =
    "addi sp, sp, -8 / beq r0, r1, .a / store lr, [sp] / jump .b / .a: store lr, [sp+4] / .b:"
  expect rule_after(either) == "base=sp+8 return=lr"
  expect rule_after("{either} call g") == "unknown: the return address isn't in one known place"
  expect rule_after("beq r0, r1, .a / set s2, 0 / .a:") == "base=sp+0 return=lr s2=?"
}

test "a disputed range is unknown from where the paths meet" {
  expect rules_of("beq r0, r1, .a / push r0 / .a: set r0, 0 / ret") == [
    "base=sp+0 return=lr",
    "base=sp+0 return=lr",
    "unknown: paths disagree about the frame",
    "unknown: paths disagree about the frame",
  ]
}

test "a frame register settles a dispute, even when one path is laid out after the rest" {
  rules = rules_of("""
    push lr / push fp / move fp, sp / beq r0, r1, .cold
    .back: bne r0, r1, .a / pop r0 / .a: call g / move sp, fp / pop fp / pop lr / ret
    .cold: push r0 / jump .back
    """)
  expect rules[4..8].all(text => text == "base=fp+8 return=[base-4] fp=[base-8]")
  expect rules[8] == "base=sp+8 return=[base-4] fp=[base-8]"
}

test "the function after a call that never returns keeps its own rule" {
  expect rule_after("jump go / die: trap / go: push lr / addr r0, next / call die / next:")
    == "base=sp+0 return=lr"
}

test "the first frame is outermost, unless its code is also called" {
  expect "{derive(build("start: push r0 / halt")).rule_at(1)}" == "base=sp+4 outermost"
  expect "{derive(build("start: push lr / call start")).rule_at(1)}" == "base=sp+4 return=[base-4]"
}

test "a start with no base is outermost, unless it's also called or its paths disagree" {
  align = "set r0, -16 / and sp, sp, r0"
  expect derive(build("start: {align} / halt")).rule_at(2) == :outermost(none)
  expect "{derive(build("start: move fp, sp / {align} / halt")).rule_at(3)}"
    == "base=fp+0 outermost"
  expect derive(build("start: {align} / call start")).rule_at(2) == :unknown(:base_lost)
  expect derive(build("start: {align} / addr r0, start")).rule_at(2) == :unknown(:base_lost)
  expect derive(build("start: beq r0, r1, .a / push r0 / .a: {align} / halt")).rule_at(4)
    == :unknown(:paths_disagree)
}

test "a lean rule keeps the base, the return address and fp, even if they're in s0 to s4" {
  code = "push lr / push s0 / push fp / move fp, sp / set s0, 1 / set s1, 1 / sub sp, sp, r0"
  expect rule_after(code) == "base=fp+12 return=[base-4] s0=[base-8] s1=? fp=[base-12]"
  expect rule_after(code, :lean) == "base=fp+12 return=[base-4] fp=[base-12]"
  expect rule_after("set fp, 1 / set s4, 1", :lean) == "base=sp+0 return=lr fp=?"
  expect rule_after("move s0, sp / move s1, lr / move s2, fp / set fp, 0 / sub sp, sp, r0", :lean)
    == "base=s0+0 return=s1 fp=s2"
}

test "rules that only differ in s0 to s4 get one number" {
  full = derive(build("start: call f / f: set s0, 1 / push r0 / pop s4 / trap"))
  expect full.rule_numbers == [1, 2, 3, 4, 5]
  lean = full.to_lean()
  expect lean.rule_numbers == [1, 2, 2, 3, 2] and lean.rules.size == 4
}

import ./samples { build }

// The anchor at an instruction that follows the source.
fn anchor_after(source: Str) -> Anchor {
  program = build("f: ret / start: {source} / trap")
  find(program, Flow(program))[program.size() - 1].anchor
}

fn at(register: Register, offset: i32) -> Anchor { :found(Base { register, offset }) }

test "sp is followed through pushes, pops, constants and copies" {
  expect anchor_after("") == at(:sp, 0)
  expect anchor_after("push lr / push s0 / addi sp, sp, -16 / pop r0") == at(:sp, 20)
  expect anchor_after("set r0, 512 / mul r0, r0, r0 / sub sp, sp, r0") == at(:sp, 262_144)
  expect anchor_after("push lr / move s1, sp / sub sp, sp, r0 / call f / move sp, s1") == at(:sp, 4)
  expect anchor_after("push r0 / .again: push r0 / pop r0 / bne r0, r1, .again") == at(:sp, 4)
}

test "sums and differences of constants and frame addresses" {
  expect anchor_after("set r0, -8 / add sp, sp, r0 / add sp, r0, sp") == at(:sp, 16)
  expect anchor_after(
    "set r0, 8 / addi r1, r0, 4 / add r1, r1, r1 / sub r0, r0, r1 / add sp, sp, r0"
  ) == at(:sp, 16)
  expect anchor_after("move r1, sp / push r0 / sub r0, sp, r1 / add sp, sp, r0") == at(:sp, 8)
  expect anchor_after("set r0, 8 / sub sp, r0, sp") == :missing(:base_lost)
}

test "paths that disagree leave no anchor, unless a frame register settles it" {
  split = each("beq r0, r1, .a / push r0 / .a:", ".a: push r0 / bne r0, r1, .a")
  expect anchor_after(split) == :missing(:paths_disagree)
  expect anchor_after("push fp / move fp, sp / {split}") == at(:fp, 4)
  expect anchor_after("move s2, sp / {split} / call f") == at(:s2, 0)
  expect anchor_after("move r2, sp / {split}") == at(:r2, 0)
  expect anchor_after("move r2, sp / {split} / call f") == :missing(:paths_disagree)
}

test "a frame register that differs between the paths settles nothing" {
  expect anchor_after("move fp, sp / beq r0, r1, .a / push r0 / move fp, sp / .a:")
    == :missing(:paths_disagree)
}

test "sp is lost when it moves by a varying amount" {
  change = each("sub sp, sp, r0", "and sp, sp, r0", "pop sp", "load sp, [sp]", "set sp, 0")
  expect anchor_after(change) == :missing(:base_lost)
  expect anchor_after("addi fp, sp, -8 / {change}") == at(:fp, 8)
}

test "a layout has the word that's accessed, and where sp ends up" {
  program = build("start: push lr / addi r1, sp, -8 / store r0, [r1+4] / load r0, [r2] / pop lr")
  layouts = find(program, Flow(program))
  expect layouts.map(layout => layout.accessed) == [-4, none, -8, none, -4]
  expect layouts.map(layout => layout.sp_after) == [-4, -4, -4, -4, 0]
}

test "sp is lost after a call to a function that's seen to return with sp elsewhere" {
  leaky = "jump go / tail: jump leaky / leaky: push r0 / call f / ret / go:"
  call = each("call leaky", "call tail", "addr r1, leaky / callr r1")
  expect anchor_after("{leaky} {call}") == :missing(:base_lost)
  expect anchor_after("{leaky} move fp, sp / {call}") == at(:fp, 0)
  expect anchor_after("{leaky} move fp, sp / call leaky / move sp, fp / call f / callr r1")
    == at(:sp, 0)
}

import ./samples { build }

fn dump_of(source: Str) -> Dump {
  run(build("start: {source}"), 1000) else panic("it didn't crash")
}

fn r0_after(source: Str) -> i32 { i32.wrap(dump_of("{source} / trap").registers[0]) }

test r0_after {
  "set r1, 7 / set r2, -2 / add r0, r1, r2"               => 5
  "set r1, 7 / set r2, -2 / sub r0, r1, r2"               => 9
  "set r1, 7 / set r2, -2 / mul r0, r1, r2"               => -14
  "set r1, 7 / set r2, -2 / div r0, r1, r2"               => -3
  "set r1, -1 / div r0, sp, r1"                           => -2_147_483_648
  "set r1, 6 / set r2, 3 / and r0, r1, r2"                => 2
  "set r1, 6 / set r2, 3 / or r0, r1, r2"                 => 7
  "set r1, 6 / set r2, 3 / xor r0, r1, r2"                => 5
  "set r1, 4 / push r1 / push r2 / load r0, [sp+4]"       => 4
  "set r1, 4 / push r2 / store r1, [sp] / pop r0"         => 4
  "set r1, -1 / blt r1, r0, .end / set r0, 1 / .end:"     => 0
  "set r1, -1 / bge r1, r0, .end / set r0, 1 / .end:"     => 1
  "beq r1, r0, .end / set r0, 1 / .end:"                  => 0
  "bne r1, r0, .end / set r0, 1 / .end:"                  => 1
  "set r1, 1 / switch r1, 2 / jump start / jump .end / set r0, 1 / .end:" => 0
  "set r1, -1 / switch r1, 2 / jump start / jump .end / set r0, 1 / .end:" => 1
  "addr lr, f / callr lr / trap / f: move r0, lr / ret /" => 0x1_0008
}

fn crash_of(source: Str) -> (Cause, u32) {
  dump = dump_of(source)
  (dump.cause, dump.pc - machine.code_start)
}

test crash_of {
  "word 0"               => (:illegal_instruction, 0)
  "load r0, [r0]"        => (:bad_address, 0)
  "store r0, [sp-2]"     => (:bad_address, 0)
  "pop r0"               => (:bad_address, 0)
  "div r0, r0, r0"       => (:division_by_zero, 0)
  "set r0, 0 / callr r0" => (:bad_jump, 4)
  "set lr, 0 / ret"      => (:bad_jump, 4)
  "set r0, 0"            => (:bad_jump, 4)
  "jump start"           => (:out_of_steps, 0)
}

expect run(build("start: halt"), none) is none
expect run(build("start: ret"), none) is none

test "the dump has the stack from sp up, and a crash changes nothing" {
  dump = dump_of("set r0, 5 / push r0 / addi sp, sp, -4 / push r0 / pop r1 / callr r0")
  expect dump.stack == [5, 0] and dump.word_at(0x7fff_fffc) == 5
  expect dump.word_at(0x7fff_fff4) is none
  expect dump.registers[Int(Register.lr)] == machine.exit_address
}

import ./program

fn instructions(source: Str) -> List<Instruction> {
  words = assemble(source).words
  List.filled_by(words.size, at => machine.decode(words[at], u32(at)))
}

test "each form of instruction" {
  source = """
    start: set r0, -0x10  ; a comment: with a colon
      move fp, sp
      addi sp, sp, -8
      load r1, [fp - 4]
      store lr, [sp]
      push s0
      pop s4
      switch r1, 1
      jump start
      call start
      callr r2
      addr r3, start
      xor r4, r5, r6
      bge r7, r0, start
      ret
      halt
      trap
      word 0xffffffff
    """
  expect instructions(source) == [
    :set(:r0, -16),
    :add_immediate(:fp, :sp, 0),
    :add_immediate(:sp, :sp, -8),
    :load(:r1, :fp, -4),
    :store(:lr, :sp, 0),
    :push(:s0),
    :pop(:s4),
    :switch(:r1, 1),
    :jump(0),
    :call(0),
    :call_register(:r2),
    :function_address(:r3, 0),
    :compute(:bit_xor, :r4, :r5, :r6),
    :branch(:at_least, :r7, :r0, 0),
    :ret,
    :halt,
    :trap,
    :illegal(0xffff_ffff),
  ]
}

test "a label with a dot is local, and isn't a symbol" {
  source = "f: ret\n.end: jump .end\nstart: jump .end\n.end: halt"
  expect instructions(source) == [:ret, :jump(1), :jump(3), :halt]
  expect assemble(source).entry == 2
  expect names.to_file(assemble(source).symbols, program.ProgramId(0xab))
    == "program 00000000000000ab\n0x00010000 f\n0x00010008 start\n"
}

fn problem_with(line: Str) -> Problem? {
  _ = assemble("start: halt\n{line}") catch mistake {
    return if mistake is :on_line(2, problem) { problem } else { none }
  }

  none
}

test problem_with {
  "a b: ret"         => :bad_label
  "start: ret"       => :repeated_label
  "jump .start"      => :unknown_label
  "push"             => :bad_instruction
  "nand r0, r0, r0"  => :bad_instruction
  "push r8"          => :bad_register
  "load r0, sp"      => :bad_memory
  "set r0, 131072"   => :bad_number
  "set r0, -131072"  => none
  "set r0, --1"      => :bad_number
  "word 0x100000000" => :bad_word
  "switch r0, 1"     => :bad_cases
}

expect assemble("main: ret") fails :no_start
expect assemble("ret\nstart:") fails :no_start
expect assemble("start: jump end\nend:") fails :on_line(1, :empty_label)

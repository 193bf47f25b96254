import ./assembler
import ./program { ProgramId }

test "an instruction's text assembles to the same instruction" (instruction: Instruction) {
  // The target, if there is one, is given a name. A switch is given its jumps.
  target = instruction.target() else 0
  cases = if instruction is :switch(_, count) { Int(count) } else { 0 }
  if target < 1000 and cases < 1000 {
    text =
      instruction_text(instruction, names.from_file("{address_of(target)} there", ProgramId(1)))
    lines = List.filled_by(max(cases, target) + 1, at => if at == 0 { text } else { "jump start" })
    source = "start: {lines[..target].join("\n")}\nthere: {lines[target..].join("\n")}"
    expect assembler.assemble(source).words[0] == machine.encode(instruction, 0)
  }
}

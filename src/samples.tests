// Helpers that several modules' tests share.
import ./assembler
import ./backtrace { Activation, Backtrace, Stop }
import ./bodies { Bodies }
import ./program { Program }
import ./rule { Rule }

// Assembles the source, in which a slash also ends a line.
pub fn build(source: Str) -> Program {
  assembly = assembler.assemble(source.replace("/", "\n"))
  program.from_file(program.to_file(assembly.entry, assembly.words))
}

// For a table that's made by hand. Every call fits every frame.
pub fn one_body(code_size: Size) -> Bodies {
  Bodies { numbers: List.filled(code_size, 0), addressed: [0] }
}

// A backtrace with a frame at each address, and no registers.
pub fn backtrace_at(addresses: [u32], stop: Stop? = none) -> Backtrace {
  calls = addresses.map(address => Activation { address, sp: 0, registers: [none; 16] })
  Backtrace { calls, stop }
}

// How a rule should read in a lean table, going by its full text alone.
pub fn lean_text(rule: Rule) -> Text {
  full = "{rule}"
  full.words().filter(word => not ["s0", "s1", "s2", "s3", "s4"].has(word.cut('=').0)).join(" ")
}

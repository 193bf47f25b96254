// Helpers that several modules' tests share.
import ./assembler
import ./backtrace { Activation, Backtrace, Stop }
import ./bodies { Bodies }
import ./derive { Derived }
import ./machine
import ./names { Symbol }
import ./program { Program }
import ./rule { Detail, Rule }
import ./unwind_table { Table }

// In the tests' assembly, a slash also ends a line.
pub fn in_lines(source: Str) -> Text { source.replace("/", "\n") }

pub fn build(source: Str) -> Program {
  assembly = assembler.assemble(in_lines(source))
  program.from_file(program.to_file(assembly.entry, assembly.words))
}

pub fn symbols_of(source: Str) -> List<Symbol> { assembler.assemble(in_lines(source)).symbols }

pub fn position_at(address: u32) -> Int { (Int(address) - machine.code_start) / 4 }

pub fn derive_as(code: Program, detail: Detail) -> Derived {
  full = derive.derive(code)
  if detail is :lean { full.to_lean() } else { full }
}

// The program's table, as it's read back from its file.
pub fn table_of(code: Program, detail: Detail = :full) -> Table {
  unwind_table.from_file(unwind_table.pack(derive_as(code, detail)).to_file())
}

// For a table that's made by hand. Every call fits every frame.
pub fn one_body(code_size: Size) -> Bodies {
  Bodies { numbers: List.filled(code_size, 0), addressed: [0] }
}

// A backtrace with a frame at each address, and no registers.
pub fn backtrace_at(addresses: [u32], stop: Stop? = none) -> Backtrace {
  calls = addresses.map(address => Activation { address, sp: 0, registers: [none; 16] })
  Backtrace { calls, stop }
}

// How a rule should read in a lean table, going by its full text alone.
pub fn lean_text(rule: Rule) -> Text {
  full = "{rule}"
  full.words().filter(word => not ["s0", "s1", "s2", "s3", "s4"].has(word.cut('=').0)).join(" ")
}

// Helpers that several modules' tests share.
import ./assembler
import ./program { Program }

// Assembles the source, in which a slash also ends a line.
pub fn build(source: Str) -> Program {
  assembly = assembler.assemble(source.replace("/", "\n"))
  program.from_file(program.to_file(assembly.entry, assembly.words))
}

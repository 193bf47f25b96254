// The command line. This is the only module that touches files.
import cli
import io
import system
import ./assembler
import ./names
import ./program

// Derives unwind tables from the Tern machine's code, and prints backtraces from its crash dumps.
type Command =
  | assemble(source: cli.File, Assemble)  // turn assembly text into a program

data Assemble {
  out: cli.File,     // where to write the program
  names: cli.File?,  // where to write its functions' names
}

Command is cli.Cli
Assemble is cli.Cli { out as "-o --out PROGRAM", names as "--names NAMES" }

const failed: u8 = 2

// Input that the command can't use, with a message for the user.
type Refusal { message: Text }

fn main() -> u8 {
  command = cli.read<Command>("unwind") catch e { return cli.report(e) }
  dispatch(command) catch e {
    message = match e {
      Refusal(refusal) => refusal.message
      io.Error(error) => "{error.unquoted()}"
    }

    io.report(failed, "unwind: {system.unquoted_line(message)}")
  }
}

fn dispatch(command: Command) -> u8 {
  match command {
    :assemble(source, options) => assemble(source, options)
  }

  0
}

fn assemble(source: cli.File, options: Assemble) {
  text = io.read_text(source.path())
  assembly = assembler.assemble(text) catch e { fail refusal(source, "{e}") }
  save(options.out, program.to_file(assembly.entry, assembly.words), keep: [source])
  if options.names is some(file) {
    save(file, names.to_file(assembly.symbols), keep: [source, options.out])
  }
}

fn refusal(file: cli.File, reason: Str) -> Refusal {
  Refusal { message: "{file.text()}: {reason}" }
}

// Writes a whole file, unless it's one of those to keep.
fn save(file: cli.File, contents: [u8], keep: [cli.File]) {
  for other in keep {
    if io.is_same_file(file.path(), other.path()) {
      fail refusal(file, "writing it would overwrite {other.text()}")
    }
  }

  io.save_or_print(file.path(), add => add(contents))
}

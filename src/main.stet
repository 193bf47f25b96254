// The command line. This is the only module that touches files.
import cli
import io
import system
import ./assembler
import ./backtrace
import ./derive
import ./dump
import ./emulator
import ./envelope { BadFile }
import ./listing
import ./machine
import ./names { Names }
import ./outline { Limit }
import ./pile { FilePath, Pile }
import ./program { ProgramId }
import ./unwind_table { Table }

// Derives unwind tables from the Tern machine's code, and prints backtraces from its crash dumps.
type Command =
  | assemble(source: cli.File, Assemble)  // turn assembly text into a program
  | run(program: cli.File, Run)  // run a program, and write a dump if it crashes
  | list(program: cli.File, Naming)  // print each instruction, with the rule derived for it
  | derive(program: cli.File, Derive)  // write a program's unwind table
  | show(table: cli.File, Naming)  // print a table's rows
  | lookup(table: cli.File, address: Text)  // print the rule at one address
  | trace(table: cli.File, dump: cli.File, Trace)  // print a dump's chain of calls
  | triage(files: Files, Triage)  // sort dumps into groups of equal crashes, given their tables

type Files = List<cli.File> where it.size > 0

data Assemble {
  out: cli.File,     // where to write the program
  names: cli.File?,  // where to write its functions' names
}

data Run {
  out: cli.File,  // where to write the dump
  steps: Size?,   // stop after N instructions, and write a dump there
}

data Derive {
  out: cli.File,  // where to write the table
  lean: Bool,     // leave out where s0 to s4 are kept
}

data Naming {
  names: cli.File?,  // a file of names for addresses
}

data Trace {
  names: cli.File?,  // a file of names for addresses
  registers: Bool,   // print each frame's sp and saved registers
}

data Triage {
  depth: Limit?,  // compare and print only the first N different addresses
  all: Bool,      // list every dump of a group
}

Command is cli.Cli
Assemble is cli.Cli { out as "-o --out PROGRAM", names as "--names NAMES" }
Run is cli.Cli { out as "-o --out DUMP", steps as "--steps N" }
Derive is cli.Cli { out as "-o --out TABLE", lean as "--lean" }
Naming is cli.Cli { names as "--names NAMES" }
Trace is cli.Cli { names as "--names NAMES", registers as "-r --registers" }
Triage is cli.Cli { depth as "--depth N", all as "--all" }

const stopped_early: u8 = 1
const failed: u8 = 2

// Input that the command can't use, with a message for the user.
type Refusal { message: Text }

fn main() -> u8 {
  command = cli.read<Command>("unwind") catch e { return cli.report(e) }
  dispatch(command) catch e {
    message = match e {
      Refusal(refusal) => refusal.message
      io.Error(error) => "{error.unquoted()}"
    }

    io.report(failed, "unwind: {system.unquoted_line(message)}")
  }
}

fn dispatch(command: Command) -> u8 {
  match command {
    :assemble(source, options) => assemble(source, options)
    :run(file, options) => run(file, options)
    :list(file, options) => list(file, options)
    :derive(file, options) => write_table(file, options)
    :show(file, options) => show(file, options)
    :lookup(file, address) => lookup(file, address)
    :trace(table_file, dump_file, options) => return print_backtrace(table_file, dump_file, options)
    :triage(files, options) => return triage(files, options)
  }

  0
}

fn assemble(source: cli.File, options: Assemble) {
  text = io.read_text(source.path())
  assembly = assembler.assemble(text) catch e { fail refusal(source, "{e}") }
  contents = program.to_file(assembly.entry, assembly.words)
  save(options.out, contents, keep: [source])
  if options.names is some(file) {
    save(file, names.to_file(assembly.symbols, program.id_of(contents)), keep: [
      source,
      options.out,
    ])
  }
}

// A command that writes a file reports on standard error, since the file may be standard output.
fn run(file: cli.File, options: Run) {
  crash = emulator.run(load(file, program.from_file), options.steps) else {
    io.print_error("The program ended without a crash, so there's no dump.")
    return
  }

  save(options.out, crash.to_file(), keep: [file])
  io.print_error(listing.crash_text(crash))
}

fn list(file: cli.File, options: Naming) {
  code = load(file, program.from_file)
  labels = load_names(options.names, code.id)
  io.with_stdout(add => listing.write_code(code, derive.derive(code), labels, text => add(text)))
}

fn write_table(file: cli.File, options: Derive) {
  derived = derive.derive(load(file, program.from_file))
  packed = unwind_table.pack(if options.lean { derived.to_lean() } else { derived })
  contents = packed.to_file()
  save(options.out, contents, keep: [file])
  io.print_error(listing.summary(packed, contents.size))
}

fn show(file: cli.File, options: Naming) {
  packed = load(file, unwind_table.from_file)
  labels = load_names(options.names, packed.program)
  io.with_stdout(add => listing.write_rows(packed, labels, text => add(text)))
}

fn lookup(file: cli.File, text: Str) {
  address = machine.parse_word(text)
    else fail Refusal { message: "{text}: expected an address, such as 0x00010008" }
  packed = load(file, unwind_table.from_file)
  at = machine.position_of(address, packed.code_size)
    else fail refusal(file, "no instruction starts at {machine.word_text(address)}")
  io.write_stdout("{packed.lookup(at).describe(packed.detail)}\n")
}

fn print_backtrace(table_file: cli.File, dump_file: cli.File, options: Trace) -> u8 {
  packed = load(table_file, unwind_table.from_file)
  crash = load(dump_file, dump.from_file)
  labels = load_names(options.names, packed.program)
  found = backtrace.walk(packed, crash) catch _ {
    fail refusal(dump_file, "it isn't from the program that {table_file.text()} describes")
  }

  io.with_stdout(add => {
    add("{listing.crash_text(crash)}\n")
    listing.write_backtrace(found, packed.detail, labels, options.registers, text => add(text))
  })

  if found.stop is none { 0 } else { stopped_early }
}

fn triage(given: [cli.File], options: Triage) -> u8 {
  var files = given.sorted_by(path_of)
  files.dedup_by(path_of)

  pile = read_pile(files, options.depth)
  used = pile.used_tables()
  var labels = Map<FilePath, Names>()
  for file in files {
    if used.get(path_of(file)) is some(id) { labels[path_of(file)] = names_beside(file, id) }
  }

  io.with_stdout(add => listing.write_report(pile, labels, options.all, add))

  if not pile.skipped_files().is_empty() { return failed }
  if pile.has_early_stop { stopped_early } else { 0 }
}

fn path_of(file: cli.File) -> FilePath { file.setting().exact_bytes() }

// A dump may come before its table, so the dumps are left until last, and then read one at a time.
fn read_pile(files: [cli.File], limit: Limit?) -> Pile {
  var sorted = Pile(limit), dumps = List<(cli.File, List<u8>?)>()
  for file in files {
    use_or_skip(edit sorted, file, (edit pile, path) => {
      var input = io.reader(file.path())
      _ = input.fill(envelope.magic_size)
      match envelope.kind_of(input.buffered()) {
        some(:unwind_table | :lean_table) =>
          pile.add_table(path, unwind_table.from_file(input.read_all()))

        // A pipe can't be read again, so its contents are kept.
        some(:dump) =>
          dumps.push((file, if input.size() is none { input.read_all() } else { none }))
        some(:program) | none => pile.skip(path, "it isn't a table or a crash dump")
      }
    })
  }

  for (file, piped) in take dumps {
    use_or_skip(edit sorted, file, (edit pile, path) => {
      pile.add_dump(path, dump.from_file(piped else read_all(file)))
    })
  }

  sorted
}

fn use_or_skip(edit pile: Pile, file: cli.File, use: fn(edit Pile, [u8]) fails BadFile | io.Error) {
  path = path_of(file)
  use(edit pile, path) catch e {
    pile.skip(path, match e {
      BadFile(fault) => "{fault}"
      io.Error(error) => "{error.reason}"
    })
  }
}

fn read_all(file: cli.File) -> List<u8> { io.reader(file.path()).read_all() }

fn load_names(named: cli.File?, labeled: ProgramId) -> Names {
  file = named else return Names.empty()
  read_names(file.path(), file.text(), labeled)
}

fn names_beside(table_file: cli.File, labeled: ProgramId) -> Names {
  stem = table_file.text().strip_suffix(".table") else return Names.empty()
  given = table_file.setting()

  // To `with_extension`, a file that's called just ".table" has no extension to replace.
  path: Path = if stem.is_empty() or stem.ends_with("/") {
    "{given.parent_folder()}/.names"
  } else {
    "{given.with_extension("names") else panic("the table's path ends in a name")}"
  }

  read_names(path, "{stem}.names", labeled) catch io.Error { reason: :missing, .. } {
    Names.empty()
  }
}

fn read_names(path: Path, shown_path: Str, labeled: ProgramId) -> Names {
  text = io.read_text(path)
  names.from_file(text, labeled) catch e { fail Refusal { message: "{shown_path}: {e}" } }
}

fn load<T: Owned>(file: cli.File, parse: fn([u8]) -> T fails BadFile) -> T {
  contents = read_all(file)
  parse(contents) catch e { fail refusal(file, "{e}") }
}

fn refusal(file: cli.File, reason: Str) -> Refusal {
  Refusal { message: "{file.text()}: {reason}" }
}

// Writes a whole file, unless it's one of those to keep.
fn save(file: cli.File, contents: [u8], keep: [cli.File]) {
  for other in keep {
    if io.is_same_file(file.path(), other.path()) {
      fail refusal(file, "writing it would overwrite {other.text()}")
    }
  }

  io.save_or_print(file.path(), add => add(contents))
}

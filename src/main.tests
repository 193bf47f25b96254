// These tests run the real main on a simulated machine. This file has the helpers, and the simpler
// commands. The others are in the main_*.tests files.
import server/scenarios { CommandResult, read_file, read_file_bytes, run_command, write_file }
import ./rule { Detail }
import ./samples { in_lines }

pub fn with_machine(scene: fn()) { scenarios.run(main, autostart: false, scene) }

// Writes NAME.s, and makes NAME.program and NAME.names from it.
pub fn make_program(name: Str, source: Str, with_names: Bool = true) {
  write_file("{name}.s", in_lines(source))
  option = if with_names { "--names {name}.names" } else { "" }
  expect run_command("assemble {name}.s -o {name}.program {option}") == CommandResult {}
}

// Also makes NAME.table, and NAME.dump from a run that crashes or uses up its steps.
pub fn make_build(name: Str, source: Str, steps: Size? = none, with_names: Bool = true) {
  make_program(name, source, with_names)
  make_table(name, "{name}.table")
  make_dump(name, "{name}.dump", steps)
}

pub fn make_table(name: Str, path: Str, detail: Detail = :full) {
  option = if detail is :lean { "--lean" } else { "" }
  expect run_command("derive {name}.program -o {path} {option}").exit_code == 0
}

pub fn make_dump(name: Str, path: Str, steps: Size? = none) {
  option = steps.map(count => "--steps {count}") else ""
  expect run_command("run {name}.program -o {path} {option}").exit_code == 0
}

pub fn contents_of(path: Str) -> List<u8> {
  read_file_bytes(path) else panic("there's no such file")
}

pub fn refused(message: Str) -> CommandResult {
  CommandResult { exit_code: 2, stderr: "unwind: {message}\n" }
}

pub const sample = """
  start:
    call main
    halt
  main:
    push lr
    set s0, 7
    call check
    pop lr
    ret
  check:
    push lr
    push s0
    set s0, 9
    trap
  """

test "assemble writes the names, and says where a mistake is" with scenarios {
  with_machine(() => {
    make_program("a", sample)
    expect read_file("a.names")
      == "program 270f3cd52139262e\n0x00010000 start\n0x00010008 main\n0x0001001c check\n"
    write_file("b.s", "start:\n  push pc")
    expect run_command("assemble b.s -o b") == refused("b.s: line 2: expected a register")
    write_file("b.s", in_lines("start: call f / f: jump .out / g: .out: ret"))
    expect run_command("assemble b.s -o b") == refused("b.s: line 2: there's no such label")
    expect run_command("assemble c.s -o c") == refused("c.s: no such file or folder")
  })
}

test "an output never overwrites an input" with scenarios {
  with_machine(() => {
    make_program("a", sample)
    expect run_command("assemble a.s -o ./a.s") == refused("./a.s: writing it would overwrite a.s")
    expect read_file("a.s") == sample
    expect run_command("derive a.program -o a.program")
      == refused("a.program: writing it would overwrite a.program")
  })
}

test "run writes a dump only if the program crashes or is stopped" with scenarios {
  with_machine(() => {
    make_program("a", sample)
    expect run_command("run a.program -o a.dump")
      == CommandResult { stderr: "trap at 0x00010028\n" }
    expect run_command("run a.program -o a.dump --steps 2").stderr
      == "step limit reached at 0x0001000c\n"
    expect run_command("run a.dump -o b.dump") == refused("a.dump: it isn't a Tern program")

    make_program("b", "start: halt")
    expect run_command("run b.program -o b.dump").stderr.contains("no dump")
    expect read_file("b.dump") is none
  })
}

test "list prints each instruction's rule" with scenarios {
  with_machine(() => {
    make_program("a", sample)
    expect run_command("list a.program --names a.names").stdout == """
      start:
        0x00010000  call main                     base=sp+0 outermost
        0x00010004  halt                          unknown: no path leads here
      main:
        0x00010008  push lr                       base=sp+0 return=lr
        0x0001000c  set s0, 7                     base=sp+4 return=[base-4]
        0x00010010  call check                    base=sp+4 return=[base-4] s0=?
        0x00010014  pop lr                        unknown: no path leads here
        0x00010018  ret                           unknown: no path leads here
      check:
        0x0001001c  push lr                       base=sp+0 return=lr
        0x00010020  push s0                       base=sp+4 return=[base-4]
        0x00010024  set s0, 9                     base=sp+8 return=[base-4]
        0x00010028  trap                          base=sp+8 return=[base-4] s0=[base-8]

      """
    expect run_command("list a.program").stdout.starts_with("  0x00010000  call 0x00010008 ")
    expect run_command("list a.program --names a.s")
      == refused("a.s: line 1: expected an address and a name")
  })
}

test "derive counts the rows, the bytes and the unknown instructions" with scenarios {
  with_machine(() => {
    make_program("a", sample)
    expect run_command("derive a.program -o a.table") == CommandResult {
      stderr: "11 instructions in 10 rows and 86 bytes\n3 unknown: no path leads here\n",
    }
  })
}

test "show prints a table's rows" with scenarios {
  with_machine(() => {
    make_build("a", sample)
    expect run_command("show a.table").stdout
      .starts_with("0x00010000-0x00010000  base=sp+0 outermost\n")
    expect run_command("show a.table --names a.names").stdout.ends_with(
      "0x00010024-0x00010024  check+0x8             base=sp+8 return=[base-4]\n"
        + "0x00010028-0x00010028  check+0xc             base=sp+8 return=[base-4] s0=[base-8]\n"
    )
  })
}

test "lookup prints one rule" with scenarios {
  with_machine(() => {
    make_build("a", sample)
    expect run_command("lookup a.table 0x1000c")
      == CommandResult { stdout: "base=sp+4 return=[base-4]\n" }
    expect run_command("lookup a.table 0x1002c")
      == refused("a.table: no instruction starts at 0x0001002c")
    expect run_command("lookup a.table main")
      == refused("main: expected an address, such as 0x00010008")
  })
}

// These tests run the real main on a simulated machine.
import codec
import random
import server/scenarios { CommandResult, read_file, read_file_bytes, run_command, write_file }
import ./machine { Instruction }
import ./rule { Detail }
import ./samples { in_lines }

const sample = """
  start:
    call main
    halt
  main:
    push lr
    set s0, 7
    call check
    pop lr
    ret
  check:
    push lr
    push s0
    set s0, 9
    trap
  """

pub fn with_machine(scene: fn()) { scenarios.run(main, autostart: false, scene) }

// Writes NAME.s, and makes NAME.program and NAME.names from it.
fn make_program(name: Str, source: Str, with_names: Bool = true) {
  write_file("{name}.s", in_lines(source))
  option = if with_names { "--names {name}.names" } else { "" }
  expect run_command("assemble {name}.s -o {name}.program {option}") == CommandResult {}
}

// Also makes NAME.table, and NAME.dump from a run that crashes or uses up its steps.
pub fn make_build(name: Str, source: Str, steps: Size? = none, with_names: Bool = true) {
  make_program(name, source, with_names)
  make_table(name, "{name}.table")
  make_dump(name, "{name}.dump", steps)
}

pub fn make_table(name: Str, path: Str, detail: Detail = :full) {
  option = if detail is :lean { "--lean" } else { "" }
  expect run_command("derive {name}.program -o {path} {option}").exit_code == 0
}

fn make_dump(name: Str, path: Str, steps: Size? = none) {
  option = steps.map(count => "--steps {count}") else ""
  expect run_command("run {name}.program -o {path} {option}").exit_code == 0
}

fn contents_of(path: Str) -> List<u8> { read_file_bytes(path) else panic("there's no such file") }

fn refused(message: Str) -> CommandResult {
  CommandResult { exit_code: 2, stderr: "unwind: {message}\n" }
}

test "assemble writes the names, and says where a mistake is" with scenarios {
  with_machine(() => {
    make_program("a", sample)
    expect read_file("a.names")
      == "program 270f3cd52139262e\n0x00010000 start\n0x00010008 main\n0x0001001c check\n"
    write_file("b.s", "start:\n  push pc")
    expect run_command("assemble b.s -o b") == refused("b.s: line 2: expected a register")
    expect run_command("assemble c.s -o c") == refused("c.s: no such file or folder")
  })
}

test "an output never overwrites an input" with scenarios {
  with_machine(() => {
    make_program("a", sample)
    expect run_command("assemble a.s -o ./a.s") == refused("./a.s: writing it would overwrite a.s")
    expect read_file("a.s") == sample
  })
}

test "run writes a dump only if the program crashes or is stopped" with scenarios {
  with_machine(() => {
    make_program("a", sample)
    expect run_command("run a.program -o a.dump")
      == CommandResult { stderr: "trap at 0x00010028\n" }
    expect run_command("run a.program -o a.dump --steps 2").stderr
      == "step limit reached at 0x0001000c\n"
    expect run_command("run a.dump -o b.dump") == refused("a.dump: it isn't a Tern program")

    make_program("b", "start: halt")
    expect run_command("run b.program -o b.dump").stderr.contains("no dump")
    expect read_file("b.dump") is none
  })
}

test "list prints each instruction's rule" with scenarios {
  with_machine(() => {
    make_program("a", sample)
    expect run_command("list a.program --names a.names").stdout == """
      start:
        0x00010000  call main                     base=sp+0 outermost
        0x00010004  halt                          unknown: no path leads here
      main:
        0x00010008  push lr                       base=sp+0 return=lr
        0x0001000c  set s0, 7                     base=sp+4 return=[base-4]
        0x00010010  call check                    base=sp+4 return=[base-4] s0=?
        0x00010014  pop lr                        unknown: no path leads here
        0x00010018  ret                           unknown: no path leads here
      check:
        0x0001001c  push lr                       base=sp+0 return=lr
        0x00010020  push s0                       base=sp+4 return=[base-4]
        0x00010024  set s0, 9                     base=sp+8 return=[base-4]
        0x00010028  trap                          base=sp+8 return=[base-4] s0=[base-8]

      """
    expect run_command("list a.program").stdout.starts_with("  0x00010000  call 0x00010008 ")
    expect run_command("list a.program --names a.s")
      == refused("a.s: line 1: expected an address and a name")
  })
}

test "derive counts the rows, the bytes and the unknown instructions" with scenarios {
  with_machine(() => {
    make_program("a", sample)
    expect run_command("derive a.program -o a.table") == CommandResult {
      stderr: "11 instructions in 10 rows and 86 bytes\n3 unknown: no path leads here\n",
    }
  })
}

test "show prints a table's rows" with scenarios {
  with_machine(() => {
    make_build("a", sample)
    expect run_command("show a.table").stdout
      .starts_with("0x00010000-0x00010000  base=sp+0 outermost\n")
    expect run_command("show a.table --names a.names").stdout.ends_with(
      "0x00010024-0x00010024  check+0x8             base=sp+8 return=[base-4]\n"
        + "0x00010028-0x00010028  check+0xc             base=sp+8 return=[base-4] s0=[base-8]\n"
    )
  })
}

test "lookup prints one rule" with scenarios {
  with_machine(() => {
    make_build("a", sample)
    expect run_command("lookup a.table 0x1000c")
      == CommandResult { stdout: "base=sp+4 return=[base-4]\n" }
    expect run_command("lookup a.table 0x1002c")
      == refused("a.table: no instruction starts at 0x0001002c")
    expect run_command("lookup a.table main")
      == refused("main: expected an address, such as 0x00010008")
  })
}

test "trace prints the chain of calls" with scenarios {
  with_machine(() => {
    make_build("a", sample)
    expect run_command("trace a.table a.dump") == CommandResult {
      stdout: "trap at 0x00010028\n#0  0x00010028\n#1  0x00010010\n#2  0x00010000\n",
    }

    expect run_command("trace a.table a.dump --names a.names -r").stdout == """
      trap at 0x00010028
      #0  0x00010028  check+0xc
          sp=0x7ffffff4 fp=0x0 s0=0x9 s1=0x0 s2=0x0 s3=0x0 s4=0x0
      #1  0x00010010  main+0x8
          sp=0x7ffffffc fp=0x0 s0=0x7 s1=0x0 s2=0x0 s3=0x0 s4=0x0
      #2  0x00010000  start
          sp=0x80000000 fp=0x0 s0=? s1=0x0 s2=0x0 s3=0x0 s4=0x0

      """
  })
}

test "a backtrace that stops early says why, and exits with 1" with scenarios {
  with_machine(() => {
    make_build("b", "start: call f / f: beq r0, r1, .a / push r0 / .a: trap")
    expect run_command("trace b.table b.dump") == CommandResult {
      exit_code: 1,
      stdout: "trap at 0x0001000c\n#0  0x0001000c\nstopped at #0: paths disagree about the frame\n",
    }
  })
}

test "recursion is folded" with scenarios {
  with_machine(() => {
    make_build("b", "start: call f / f: push lr / call f", steps: 11)
    expect run_command("trace b.table b.dump").stdout == """
      step limit reached at 0x00010004
      #0  0x00010004
      #1  0x00010008
          ... the same, 4 more times
      #6  0x00010000

      """
  })
}

test "trace refuses files that don't belong together" with scenarios {
  with_machine(() => {
    make_build("a", sample)
    make_build("b", "start: trap")
    expect run_command("trace a.table b.dump")
      == refused("b.dump: it isn't from the program that a.table describes")
    expect run_command("trace b.dump b.table") == refused("b.dump: it isn't a Tern unwind table")
  })
}

// The first version wrote these files, for "start: call f / f: trap".
const first_version = [
  ("old.program", "54524e50000000000200000001000024000000380f9b9d6b"),
  ("old.table", "54524e5534cf5786948566120200000003000000001f002f0000020000010100000102db7d7f5b"),
  (
    "old.dump",
    "54524e4434cf5786948566120004000100000000000000000000000000000000"
      + "0000000000000000000000000000000000040001000000000000000000000000"
      + "0000000000000000000000000000000080000000001d5cac2d",
  ),
]

test "an old table has to be derived again, and the other old files still open" with scenarios {
  with_machine(() => {
    for (name, hex) in first_version {
      write_file(name, codec.from_hex(hex) else panic("it's in hexadecimal"))
    }

    write_file("old.names", "0x00010000 start\n0x00010004 f\n")
    for command in ["trace old.table old.dump", "show old.table", "lookup old.table 0x10000"] {
      expect run_command(command)
        == refused("old.table: an older version wrote this table, so derive it again")
    }

    expect run_command("list old.table") == refused("old.table: it isn't a Tern program")
    make_table("old", "old.table")
    expect run_command("trace old.table old.dump --names old.names")
      == CommandResult { stdout: "trap at 0x00010004\n#0  0x00010004  f\n#1  0x00010000  start\n" }
  })
}

const leaky = """
  start: call a / halt
  a: push lr / call job / pop lr / ret
  job: push lr / call leak / call fail / pop lr / ret
  leak: bne r0, r1, .done / push lr / .done: ret
  fail: trap
  """

test "a call that has already returned isn't shown as a caller" with scenarios {
  with_machine(() => {
    make_build("b", leaky)
    expect run_command("trace b.table b.dump") == CommandResult {
      exit_code: 1,
      stdout: """
        trap at 0x00010038
        #0  0x00010038
        #1  0x00010020
        stopped at #1: the return address, 0x00010020, follows a call to other code

        """,
    }
  })
}

test "a backtrace that reaches a start which aligns its stack is whole" with scenarios {
  with_machine(() => {
    make_build("b", "start: push r0 / set r0, -16 / and sp, sp, r0 / call main / halt / main: trap")
    expect run_command("trace b.table b.dump")
      == CommandResult { stdout: "trap at 0x00010014\n#0  0x00010014\n#1  0x0001000c\n" }
    expect run_command("lookup b.table 0x1000c").stdout == "outermost\n"
    expect run_command("show b.table").stdout.contains("\n0x0001000c-0x0001000c  outermost\n")
    expect run_command("list b.program").stdout
      .contains("\n  0x0001000c  call 0x00010014               outermost\n")
    expect run_command("derive b.program -o b.table").stderr
      .ends_with(" bytes\n1 unknown: no path leads here\n")
  })
}

test "a backtrace that reaches a start whose base can't be recovered is whole" with scenarios {
  with_machine(() => {
    make_build(
      "b",
      "start: move r1, sp / set r0, -16 / and sp, r1, r0 / call main / halt / main: trap",
    )
    expect run_command("lookup b.table 0x1000c").stdout == "base=r1+0 outermost\n"
    expect run_command("trace b.table b.dump")
      == CommandResult { stdout: "trap at 0x00010014\n#0  0x00010014\n#1  0x0001000c\n" }
  })
}

test "one program with an aligned start, a callr, a tail jump and a leak" with scenarios {
  with_machine(() => {
    make_build(
      "b",
      """
        start: push r0 / set r0, -16 / and sp, sp, r0 / call main / halt
        main: push lr / addr r4, wrapper / callr r4 / call job / pop lr / ret
        wrapper: jump work
        job: push lr / call leak / call fail / pop lr / ret
        work: set r1, 1 / ret
        leak: beq r0, r1, .done / push lr / .done: ret
        fail: trap
        """,
    )
    expect run_command("trace b.table b.dump --names b.names") == CommandResult {
      exit_code: 1,
      stdout: """
        trap at 0x00010058
        #0  0x00010058  fail
        #1  0x00010038  job+0x8
        stopped at #1: the return address, 0x00010038, follows a call to other code

        """,
    }

    expect run_command("lookup b.table 0x10038").stdout == "base=sp+4 return=[base-4]\n"
    expect run_command("lookup b.table 0x1000c").stdout == "outermost\n"
    make_dump("b", "early.dump", steps: 8)
    expect run_command("trace b.table early.dump --names b.names") == CommandResult {
      stdout: """
        step limit reached at 0x00010044
        #0  0x00010044  work
        #1  0x0001001c  main+0x8
        #2  0x0001000c  start+0xc

        """,
    }
  })
}

// Makes app.program, app.names, app.table and three dumps. b.dump and c.dump only differ in how
// deep they recurse.
fn with_pile(scene: fn()) {
  source = """
    start: move r1, sp / set r0, -16 / and sp, r1, r0 / call main / halt
    main: push lr / set r2, 4 / call even / call sloppy / pop lr / ret
    even: push lr / call tick / beq r2, r3, .done / call odd / .done: pop lr / ret
    odd: push lr / call even / pop lr / ret
    sloppy: push lr / beq r2, r3, .go / push r2 / .go: call tick / trap
    tick: addi r2, r2, -1 / ret
    """
  with_machine(() => {
    make_program("app", source)
    make_table("app", "app.table")
    for (name, steps) in [("a", 54), ("b", 33), ("c", 17)] {
      make_dump("app", "{name}.dump", steps)
    }

    scene()
  })
}

test "triage prints each group's first outline" with scenarios {
  with_pile(() => {
    expect run_command("triage c.dump a.dump app.table b.dump c.dump") == CommandResult {
      exit_code: 1,
      stdout: """
        2 dumps of app.table: step limit reached
        #0  0x00010068  tick
        #1  0x00010030  even+0x4
        #2  0x00010048  odd+0x4
        #3  0x00010038  even+0xc
            ... 4 repeated frames
        #8  0x0001001c  main+0x8
        #9  0x0001000c  start+0xc
        in b.dump
        in c.dump

        1 dump of app.table: step limit reached
        #0  0x00010068  tick
        #1  0x00010060  sloppy+0xc
        stopped at #1: paths disagree about the frame
        in a.dump

        3 dumps in 2 groups, 0 files skipped

        """,
    }

    expect run_command("triage app.table b.dump c.dump").exit_code == 0
  })
}

test "a depth joins dumps that differ beyond it, and a stop there still exits with 1"
    with scenarios {
  with_pile(() => {
    expect run_command("triage app.table c.dump b.dump a.dump --depth 1") == CommandResult {
      exit_code: 1,
      stdout: """
        3 dumps of app.table: step limit reached
        #0  0x00010068  tick
            ... more frames
        in a.dump
        in b.dump
        in c.dump

        3 dumps in 1 group, 0 files skipped

        """,
    }
  })
}

test "triage lists three dumps of a group, unless it's asked for all" with scenarios {
  with_pile(() => {
    write_file("D", contents_of("b.dump"))
    command = "triage app.table b.dump ./b.dump c.dump D --depth 1"
    start = "4 dumps of app.table: step limit reached\n#0  0x00010068  tick\n    ... more frames\n"
      + "in ./b.dump\nin D\nin b.dump\n"
    end = "\n4 dumps in 1 group, 0 files skipped\n"
    expect run_command(command) == CommandResult { stdout: "{start}and 1 more\n{end}" }
    expect run_command("{command} --all") == CommandResult { stdout: "{start}in c.dump\n{end}" }
  })
}

test "triage skips a program, and a dump that has no table" with scenarios {
  with_pile(() => {
    expect run_command("triage b.dump app.program") == CommandResult {
      exit_code: 2,
      stdout: """
        skipped app.program: it isn't a table or a crash dump
        skipped b.dump: no table for its program
        0 dumps in 0 groups, 2 files skipped

        """,
    }
  })
}

test "triage goes on past files that it can't use, to the first usable table" with scenarios {
  with_pile(() => {
    write_file("1", contents_of("a.dump")[..40])
    write_file("2", contents_of("app.table")[..40])
    write_file("3", codec.from_hex(first_version[1].1) else panic("it's in hexadecimal"))
    write_file("4", "")
    write_file("5/file", "")
    write_file("7", contents_of("app.table"))
    expect run_command("triage app.table a.dump 7 6 5 4 3 2 1 6 --depth 1") == CommandResult {
      exit_code: 2,
      stdout: """
        1 dump of 7: step limit reached
        #0  0x00010068
            ... more frames
        in a.dump

        skipped 1: it's damaged or incomplete
        skipped 2: it's damaged or incomplete
        skipped 3: an older version wrote this table, so derive it again
        skipped 4: it isn't a table or a crash dump
        skipped 5: it's a folder
        skipped 6: no such file or folder
        1 dump in 1 group, 6 files skipped

        """,
    }
  })
}

test "triage needs a file and a depth of at least 1, but no dump" with scenarios {
  with_pile(() => {
    for command in ["triage", "triage app.table b.dump --depth 0"] {
      result = run_command(command)
      expect result.exit_code == 2 and result.stdout == ""
    }

    expect run_command("triage app.table")
      == CommandResult { stdout: "0 dumps in 0 groups, 0 files skipped\n" }
  })
}

test "triage takes names from beside a table whose path ends in .table" with scenarios {
  with_pile(() => {
    for (table_path, names_path, label) in [
      ("v1/app.2.table", "v1/app.2.names", "  here"),
      ("v2/.table", "v2/.names", "  here"),
      (".table", ".names", "  here"),
      ("v3/app.table", "v3/other.names", ""),
      ("v4/app.tbl", "v4/app.names", ""),
    ] {
      write_file(table_path, contents_of("app.table"))
      write_file(names_path, "0x00010068 here\n")
      expect run_command("triage {table_path} b.dump").stdout
        .starts_with("1 dump of {table_path}: step limit reached\n#0  0x00010068{label}\n")
    }
  })
}

test "triage refuses bad names as trace does, if their table is used" with scenarios {
  with_pile(() => {
    write_file("b.table", contents_of("app.table"))
    write_file("b.names", "0x00010068 tick\nmain\n")
    expect run_command("triage b.table b.dump missing")
      == refused("b.names: line 2: expected an address and a name")
    expect run_command("triage b.table app.table b.dump").exit_code == 0
    expect run_command("triage b.table").exit_code == 0

    write_file("b.names", [0xff])
    by_trace = run_command("trace b.table b.dump --names b.names")
    expect by_trace.exit_code == 2 and run_command("triage b.table b.dump") == by_trace
  })
}

// A file for the model below. A dump is from app.program, or from an endless recursion.
type Input = dump_of(is_app: Bool, steps: u8) | table_of(is_app: Bool) | junk

type PlainGroup { key: Text, heading: Text, frames: Text, paths: List<Text> }

// Makes a dump's group from what `trace` prints for it, in the ticket's words.
fn plain_group(table_path: Str, path: Str, depth: Int?) -> PlainGroup {
  lines =
    run_command("trace {table_path} {path} --registers").stdout.lines().map(line => Text(line))
  heading = "of {table_path}: {lines[0].cut_text(" at ").0}"
  var outline = List<Text>(), frames = "", ending = "whole", repeats = 0
  for line in lines[1..].filter(line => not line.starts_with(" ")) + [""] {
    address = if line.starts_with("#") { line.words().get(1) } else { none }
    if address is some(known) and outline.has(known) {
      repeats += 1
      continue
    }

    if address is not none and outline.size == depth {
      ending = "cut"
      frames.add("    ... more frames\n")
      break
    }

    if repeats > 0 {
      frames.add("    ... {repeats.with_noun("repeated frame")}\n")
    }

    repeats = 0
    if line != "" { frames.add("{line}\n") }
    if address is some(new) { outline.push(new) }
    if line.starts_with("stopped") {
      ending = line.words().list()[3..].filter(word => not word.starts_with("0x")).join(" ")
    }
  }

  PlainGroup { key: "{heading} {outline} {ending}", heading, frames, paths: [] }
}

// The inputs are in files named a, b and so on.
fn plain_triage(inputs: [Input], depth: Int?) -> CommandResult {
  var groups = List<PlainGroup>(), skipped = List<Text>(), exit_code = 0
  for i, input in inputs {
    path = input_path(i)
    if input is :junk {
      skipped.push("skipped {path}: it isn't a table or a crash dump\n")
    }

    :dump_of(is_app, _) = input else continue
    table_path = inputs.find(:table_of(is_app)).map(input_path) else {
      skipped.push("skipped {path}: no table for its program\n")
      continue
    }

    exit_code = max(exit_code, run_command("trace {table_path} {path}").exit_code)
    own = plain_group(table_path, path, depth)
    if not groups.any(group => group.key == own.key) { groups.push(own) }
    for edit group in groups {
      if group.key == own.key { group.paths.push(path) }
    }
  }

  var stdout = ""
  for group in groups.sorted_by(group => (-group.paths.size, group.paths[0][..])) {
    stdout.add("{group.paths.size.with_noun("dump")} {group.heading}\n{group.frames}")
    stdout.add("{group.paths.map(path => "in {path}\n").join("")}\n")
  }

  stdout.add("{skipped.join("")}{groups.sum(group => group.paths.size).with_noun("dump")} in ")
  stdout.add("{groups.size.with_noun("group")}, {skipped.size.with_noun("file")} skipped\n")
  CommandResult { stdout, exit_code: if skipped.is_empty() { exit_code } else { 2 } }
}

fn input_path(index: Int) -> Text { "{Char(u8('a' + index))}" }

test "triage agrees with sorting traces by hand, in any order" (seed: u32) with scenarios {
  var rng = random.new(seed)
  inputs = List.filled_by(14, _ => match rng.below(20) {
    0 => Input.junk
    1..=5 => :table_of(rng.chance(0.5))
    else => :dump_of(rng.chance(0.5), u8(rng.below(56)))
  })

  depth = if rng.chance(0.5) { rng.between(1, 6) } else { none }
  var paths = List.filled_by(inputs.size, input_path) + [input_path(rng.below(inputs.size))]
  rng.shuffle(edit paths)

  with_pile(() => {
    // For one step, each call spoils its saved return address, with a word that depends on its
    // depth.
    make_build(
      "b",
      "start: call f / f: push lr / addi r2, r2, 4 / add r1, sp, r0 / store r2, [r1] /"
        + "store lr, [r1] / call f",
      steps: 0,
    )

    for i, input in inputs {
      path = input_path(i)
      match input {
        :junk => write_file(path, "junk")
        :table_of(is_app) =>
          write_file(path, contents_of(if is_app { "app.table" } else { "b.table" }))
        :dump_of(is_app, steps) => make_dump(if is_app { "app" } else { "b" }, path, steps)
      }
    }

    option = depth.map(n => "--depth {n}") else ""
    expect run_command("triage {paths.join(" ")} --all {option}") == plain_triage(inputs, depth)
  })
}

// Makes app.program, app.names, a.dump, the lean app.table and full.table.
fn with_both_kinds(scene: fn()) {
  source = """
    start: call main / halt
    main: push lr / push s0 / push fp / move fp, sp / set s0, 42 / set r0, -16 / and sp, sp, r0
      call work / move sp, fp / pop fp / pop s0 / pop lr / ret
    work: addi sp, sp, -16 / store s0, [sp+0] / store fp, [sp+4] / set s0, 0 / set fp, 9
      store lr, [sp+12] / bne s0, fp, .bad / load s0, [sp+0] / load fp, [sp+4] / addi sp, sp, 16
      ret / .bad: call fail
    fail: set s1, 7 / trap / halt
    """
  with_machine(() => {
    make_program("app", source)
    make_table("app", "app.table", :lean)
    make_table("app", "full.table")
    make_dump("app", "a.dump")
    scene()
  })
}

test "a lean table has fewer rows and bytes" with scenarios {
  with_both_kinds(() => {
    for (name, option, rows) in [("app.table", "--lean", 19), ("full.table", "", 23)] {
      result = run_command("derive app.program -o {name} {option}")
      size = contents_of(name).size
      expect result == CommandResult {
        stderr: "30 instructions in {rows} rows and {size} bytes\n1 unknown: no path leads here\n",
      }
    }

    expect contents_of("app.table").size < contents_of("full.table").size
  })
}

test "show and lookup print a lean table's rules without s0 to s4" with scenarios {
  with_both_kinds(() => {
    expect run_command("show app.table") == CommandResult {
      stdout: """
        lean table: s0 to s4 are left out
        0x00010000-0x00010004  base=sp+0 outermost
        0x00010008-0x00010008  base=sp+0 return=lr
        0x0001000c-0x0001000c  base=sp+4 return=[base-4]
        0x00010010-0x00010010  base=sp+8 return=[base-4]
        0x00010014-0x00010014  base=sp+12 return=[base-4]
        0x00010018-0x00010020  base=sp+12 return=[base-4] fp=[base-12]
        0x00010024-0x00010028  base=fp+12 return=[base-4] fp=[base-12]
        0x0001002c-0x0001002c  base=sp+12 return=[base-4] fp=[base-12]
        0x00010030-0x00010030  base=sp+8 return=[base-4]
        0x00010034-0x00010034  base=sp+4 return=[base-4]
        0x00010038-0x0001003c  base=sp+0 return=lr
        0x00010040-0x0001004c  base=sp+16 return=lr
        0x00010050-0x00010050  base=sp+16 return=lr fp=[base-12]
        0x00010054-0x0001005c  base=sp+16 return=[base-4] fp=[base-12]
        0x00010060-0x00010060  base=sp+16 return=[base-4]
        0x00010064-0x00010064  base=sp+0 return=lr
        0x00010068-0x00010068  base=sp+16 return=[base-4] fp=[base-12]
        0x0001006c-0x00010070  base=sp+0 return=lr
        0x00010074-0x00010074  unknown: no path leads here

        """,
    }

    expect run_command("lookup app.table 0x10024")
      == CommandResult { stdout: "base=fp+12 return=[base-4] fp=[base-12]\n" }
  })
}

test "with a lean table, each frame's registers are just sp and fp" with scenarios {
  with_both_kinds(() => {
    expect run_command("trace app.table a.dump --names app.names --registers") == CommandResult {
      stdout: """
        trap at 0x00010070
        #0  0x00010070  fail+0x4
            sp=0x7fffffe0 fp=0x9
        #1  0x00010068  work+0x2c
            sp=0x7fffffe0 fp=0x9
        #2  0x00010024  main+0x1c
            sp=0x7ffffff0 fp=0x7ffffff4
        #3  0x00010000  start
            sp=0x80000000 fp=0x0

        """,
    }
  })
}

test "triage uses the first usable table, of either kind" with scenarios {
  with_both_kinds(() => {
    expect run_command("triage full.table a.dump app.table") == CommandResult {
      stdout: """
        1 dump of app.table: trap
        #0  0x00010070  fail+0x4
        #1  0x00010068  work+0x2c
        #2  0x00010024  main+0x1c
        #3  0x00010000  start
        in a.dump
        
        1 dump in 1 group, 0 files skipped

        """,
    }

    write_file("1", contents_of("app.table")[..40])
    write_file("2", contents_of("full.table"))
    report = run_command("triage app.table a.dump 2 1").stdout
    expect report.starts_with("1 dump of 2: trap\n")
    expect report.contains("\nskipped 1: it's damaged or incomplete\n")
  })
}

// The last version that had no lean tables wrote this for app.program.
const earlier_full_table =
  "545255324dc973a7da0c9ab31e00000011000000001f002f00002f0801182f1001182f1801182f18"
    + "4118282f18431820282e18431820282f100318202f20002f2002302f204230282f20431830282f20"
    + "4118282f2001182f000410030000091a020f1b040000020f1b00020f1b0000170000020304050607"
    + "090b0c0d0e101314151718191a1b1c1d0102030405060708070903020a0b0c0d0e0f020d021000a3"
    + "0672ad"

test "without --lean, a table has the bytes that it always had" with scenarios {
  with_both_kinds(() => {
    expect codec.from_hex(earlier_full_table) == contents_of("full.table")
    expect run_command("lookup full.table 0x10024").stdout
      == "base=fp+12 return=[base-4] s0=[base-8] fp=[base-12]\n"
  })
}

test "a lean table stops at a caller that needs one of s0 to s4, and says so" with scenarios {
  with_machine(() => {
    make_build(
      "b",
      """
        start: call f
        f: push lr / push s0 / move s0, sp / sub sp, sp, r0 / call g
        g: push s0 / addi s0, s0, -4 / trap
        """,
    )
    expect run_command("trace b.table b.dump").exit_code == 0
    make_table("b", "b.table", :lean)
    expect run_command("trace b.table b.dump") == CommandResult {
      exit_code: 1,
      stdout: """
        trap at 0x00010020
        #0  0x00010020
        #1  0x00010014
        stopped at #1: the frame depends on s0, which can't be recovered

        """,
    }
  })
}

test "names that are left from an earlier build are refused" with scenarios {
  with_machine(() => {
    make_program("b", "start: call mid / halt / mid: trap")
    make_build("b", "start: call g / halt / f: push lr / pop lr / ret / g: trap", with_names: false)
    expect run_command("triage b.table b.dump") == refused("b.names: it's for another program")
  })
}

// A program that crashes at once, in a function called `in_NAME`, and goes on with the code.
fn source_with(name: Str, code: [Instruction]) -> Text {
  words = code.filter_map(it => machine.encode(it, 0)).map(word => "word {word}\n")
  "start: in_{name}: trap\n{words.join("")}"
}

// Each way to have a.program labeled, with the names that it reads.
const labeling_commands: List<(Text, Text)> = [
  ("list a.program --names a.names", "a.names"),
  ("show a.table --names a.names", "a.names"),
  ("show lean/a.table --names a.names", "a.names"),
  ("trace a.table a.dump --names a.names", "a.names"),
  ("trace lean/a.table a.dump --names a.names", "a.names"),
  ("triage a.table a.dump", "a.names"),
  ("triage lean/a.table a.dump", "lean/a.names"),
]

test "the names that assemble writes label a program just if it's theirs" (
  code: List<Instruction>,
  at: u8,
  change: Instruction?,
) with scenarios {
  // The two builds differ in at most one instruction.
  var changed = copy code
  if change is some(new) {
    if at < code.size { changed[at] = new } else { changed.push(new) }
  }

  with_machine(() => {
    write_file("lean/a.names", "")  // This makes the folder.
    for (name, instructions) in [("a", code), ("b", changed)] {
      make_build(name, source_with(name, instructions))
      make_table(name, "lean/{name}.table", :lean)
    }

    for (command, names_path) in labeling_commands {
      write_file(names_path, contents_of("b.names"))
      result = run_command(command)
      if contents_of("a.program") == contents_of("b.program") {
        expect result.exit_code == 0 and result.stdout.contains("in_b")
      } else {
        expect result == refused("{names_path}: it's for another program")
      }
    }
  })
}

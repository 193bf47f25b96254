// Which names file labels a program, and when one is refused.
import server/scenarios { run_command, write_file }
import ./machine { Instruction }
import ./main { contents_of, make_build, make_program, make_table, refused, with_machine }
import ./main_triage { with_pile }

test "triage takes names from beside a table whose path ends in .table" with scenarios {
  with_pile(() => {
    for (table_path, names_path, label) in [
      ("v1/app.2.table", "v1/app.2.names", "  here"),
      ("v2/.table", "v2/.names", "  here"),
      (".table", ".names", "  here"),
      ("v3/app.table", "v3/other.names", ""),
      ("v4/app.tbl", "v4/app.names", ""),
    ] {
      write_file(table_path, contents_of("app.table"))
      write_file(names_path, "0x00010068 here\n")
      expect run_command("triage {table_path} b.dump").stdout
        .starts_with("1 dump of {table_path}: step limit reached\n#0  0x00010068{label}\n")
    }
  })
}

test "triage refuses bad names as trace does, if their table is used" with scenarios {
  with_pile(() => {
    write_file("b.table", contents_of("app.table"))
    write_file("b.names", "0x00010068 tick\nmain\n")
    expect run_command("triage b.table b.dump missing")
      == refused("b.names: line 2: expected an address and a name")
    expect run_command("triage b.table app.table b.dump").exit_code == 0
    expect run_command("triage b.table").exit_code == 0

    write_file("b.names", [0xff])
    by_trace = run_command("trace b.table b.dump --names b.names")
    expect by_trace.exit_code == 2 and run_command("triage b.table b.dump") == by_trace
  })
}

test "names that are left from an earlier build are refused" with scenarios {
  with_machine(() => {
    make_program("b", "start: call mid / halt / mid: trap")
    make_build("b", "start: call g / halt / f: push lr / pop lr / ret / g: trap", with_names: false)
    expect run_command("triage b.table b.dump") == refused("b.names: it's for another program")
  })
}

// A program that crashes at once, in a function called `in_NAME`, and goes on with the code.
fn source_with(name: Str, code: [Instruction]) -> Text {
  words = code.filter_map(it => machine.encode(it, 0)).map(word => "word {word}\n")
  "start: in_{name}: trap\n{words.join("")}"
}

// Each way to have a.program labeled, with the names that it reads.
const labeling_commands: List<(Text, Text)> = [
  ("list a.program --names a.names", "a.names"),
  ("show a.table --names a.names", "a.names"),
  ("show lean/a.table --names a.names", "a.names"),
  ("trace a.table a.dump --names a.names", "a.names"),
  ("trace lean/a.table a.dump --names a.names", "a.names"),
  ("triage a.table a.dump", "a.names"),
  ("triage lean/a.table a.dump", "lean/a.names"),
]

test "the names that assemble writes label a program just if it's theirs" (
  code: List<Instruction>,
  at: u8,
  change: Instruction?,
) with scenarios {
  // The two builds differ in at most one instruction.
  var changed = copy code
  if change is some(new) {
    if at < code.size { changed[at] = new } else { changed.push(new) }
  }

  with_machine(() => {
    write_file("lean/a.names", "")  // This makes the folder.
    for (name, instructions) in [("a", code), ("b", changed)] {
      make_build(name, source_with(name, instructions))
      make_table(name, "lean/{name}.table", :lean)
    }

    for (command, names_path) in labeling_commands {
      write_file(names_path, contents_of("b.names"))
      result = run_command(command)
      if contents_of("a.program") == contents_of("b.program") {
        expect result.exit_code == 0 and result.stdout.contains("in_b")
      } else {
        expect result == refused("{names_path}: it's for another program")
      }
    }
  })
}

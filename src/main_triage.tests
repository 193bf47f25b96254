// The `triage` command, on handwritten piles. plain_triage.tests generates more.
import server/scenarios { CommandResult, run_command, write_file }
import ./main { contents_of, make_dump, make_program, make_table, with_machine }
import ./main_old_files { first_version_table, from_hex }

// Makes app.program, app.names, app.table and three dumps. b.dump and c.dump only differ in how
// deep they recurse.
pub fn with_pile(scene: fn()) {
  source = """
    start: move r1, sp / set r0, -16 / and sp, r1, r0 / call main / halt
    main: push lr / set r2, 4 / call even / call sloppy / pop lr / ret
    even: push lr / call tick / beq r2, r3, .done / call odd / .done: pop lr / ret
    odd: push lr / call even / pop lr / ret
    sloppy: push lr / beq r2, r3, .go / push r2 / .go: call tick / trap
    tick: addi r2, r2, -1 / ret
    """
  with_machine(() => {
    make_program("app", source)
    make_table("app", "app.table")
    for (name, steps) in [("a", 54), ("b", 33), ("c", 17)] {
      make_dump("app", "{name}.dump", steps)
    }

    scene()
  })
}

test "triage prints each group's first outline" with scenarios {
  with_pile(() => {
    expect run_command("triage c.dump a.dump app.table b.dump c.dump") == CommandResult {
      exit_code: 1,
      stdout: """
        2 dumps of app.table: step limit reached
        #0  0x00010068  tick
        #1  0x00010030  even+0x4
        #2  0x00010048  odd+0x4
        #3  0x00010038  even+0xc
            ... 4 repeated frames
        #8  0x0001001c  main+0x8
        #9  0x0001000c  start+0xc
        in b.dump
        in c.dump

        1 dump of app.table: step limit reached
        #0  0x00010068  tick
        #1  0x00010060  sloppy+0xc
        stopped at #1: paths disagree about the frame
        in a.dump

        3 dumps in 2 groups, 0 files skipped

        """,
    }

    expect run_command("triage app.table b.dump c.dump").exit_code == 0
  })
}

test "a depth joins dumps that differ beyond it, and a stop there still exits with 1"
    with scenarios {
  with_pile(() => {
    expect run_command("triage app.table c.dump b.dump a.dump --depth 1") == CommandResult {
      exit_code: 1,
      stdout: """
        3 dumps of app.table: step limit reached
        #0  0x00010068  tick
            ... more frames
        in a.dump
        in b.dump
        in c.dump

        3 dumps in 1 group, 0 files skipped

        """,
    }
  })
}

test "triage lists three dumps of a group, unless it's asked for all" with scenarios {
  with_pile(() => {
    write_file("D", contents_of("b.dump"))
    command = "triage app.table b.dump ./b.dump c.dump D --depth 1"
    start = "4 dumps of app.table: step limit reached\n#0  0x00010068  tick\n    ... more frames\n"
      + "in ./b.dump\nin D\nin b.dump\n"
    end = "\n4 dumps in 1 group, 0 files skipped\n"
    expect run_command(command) == CommandResult { stdout: "{start}and 1 more\n{end}" }
    expect run_command("{command} --all") == CommandResult { stdout: "{start}in c.dump\n{end}" }
  })
}

test "triage skips a program, and a dump that has no table" with scenarios {
  with_pile(() => {
    expect run_command("triage b.dump app.program") == CommandResult {
      exit_code: 2,
      stdout: """
        skipped app.program: it isn't a table or a crash dump
        skipped b.dump: no table for its program
        0 dumps in 0 groups, 2 files skipped

        """,
    }
  })
}

test "triage goes on past files that it can't use, to the first usable table" with scenarios {
  with_pile(() => {
    write_file("1", contents_of("a.dump")[..40])
    write_file("2", contents_of("app.table")[..40])
    write_file("3", from_hex(first_version_table))
    write_file("4", "")
    write_file("5/file", "")
    write_file("7", contents_of("app.table"))
    expect run_command("triage app.table a.dump 7 6 5 4 3 2 1 6 --depth 1") == CommandResult {
      exit_code: 2,
      stdout: """
        1 dump of 7: step limit reached
        #0  0x00010068
            ... more frames
        in a.dump

        skipped 1: it's damaged or incomplete
        skipped 2: it's damaged or incomplete
        skipped 3: an older version wrote this table, so derive it again
        skipped 4: it isn't a table or a crash dump
        skipped 5: it's a folder
        skipped 6: no such file or folder
        1 dump in 1 group, 6 files skipped

        """,
    }
  })
}

test "triage needs a file and a depth of at least 1, but no dump" with scenarios {
  with_pile(() => {
    for command in ["triage", "triage app.table b.dump --depth 0"] {
      result = run_command(command)
      expect result.exit_code == 2 and result.stdout == ""
    }

    expect run_command("triage app.table")
      == CommandResult { stdout: "0 dumps in 0 groups, 0 files skipped\n" }
  })
}

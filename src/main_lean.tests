// Each command, given a lean table.
import server/scenarios { CommandResult, run_command, write_file }
import ./main { contents_of, make_build, make_dump, make_program, make_table, with_machine }

// Makes app.program, app.names, a.dump, the lean app.table and full.table.
pub fn with_both_kinds(scene: fn()) {
  source = """
    start: call main / halt
    main: push lr / push s0 / push fp / move fp, sp / set s0, 42 / set r0, -16 / and sp, sp, r0
      call work / move sp, fp / pop fp / pop s0 / pop lr / ret
    work: addi sp, sp, -16 / store s0, [sp+0] / store fp, [sp+4] / set s0, 0 / set fp, 9
      store lr, [sp+12] / bne s0, fp, .bad / load s0, [sp+0] / load fp, [sp+4] / addi sp, sp, 16
      ret / .bad: call fail
    fail: set s1, 7 / trap / halt
    """
  with_machine(() => {
    make_program("app", source)
    make_table("app", "app.table", :lean)
    make_table("app", "full.table")
    make_dump("app", "a.dump")
    scene()
  })
}

test "a lean table has fewer rows and bytes" with scenarios {
  with_both_kinds(() => {
    for (name, option, rows) in [("app.table", "--lean", 19), ("full.table", "", 23)] {
      result = run_command("derive app.program -o {name} {option}")
      size = contents_of(name).size
      expect result == CommandResult {
        stderr: "30 instructions in {rows} rows and {size} bytes\n1 unknown: no path leads here\n",
      }
    }

    expect contents_of("app.table").size < contents_of("full.table").size
  })
}

test "show and lookup print a lean table's rules without s0 to s4" with scenarios {
  with_both_kinds(() => {
    expect run_command("show app.table") == CommandResult {
      stdout: """
        lean table: s0 to s4 are left out
        0x00010000-0x00010004  base=sp+0 outermost
        0x00010008-0x00010008  base=sp+0 return=lr
        0x0001000c-0x0001000c  base=sp+4 return=[base-4]
        0x00010010-0x00010010  base=sp+8 return=[base-4]
        0x00010014-0x00010014  base=sp+12 return=[base-4]
        0x00010018-0x00010020  base=sp+12 return=[base-4] fp=[base-12]
        0x00010024-0x00010028  base=fp+12 return=[base-4] fp=[base-12]
        0x0001002c-0x0001002c  base=sp+12 return=[base-4] fp=[base-12]
        0x00010030-0x00010030  base=sp+8 return=[base-4]
        0x00010034-0x00010034  base=sp+4 return=[base-4]
        0x00010038-0x0001003c  base=sp+0 return=lr
        0x00010040-0x0001004c  base=sp+16 return=lr
        0x00010050-0x00010050  base=sp+16 return=lr fp=[base-12]
        0x00010054-0x0001005c  base=sp+16 return=[base-4] fp=[base-12]
        0x00010060-0x00010060  base=sp+16 return=[base-4]
        0x00010064-0x00010064  base=sp+0 return=lr
        0x00010068-0x00010068  base=sp+16 return=[base-4] fp=[base-12]
        0x0001006c-0x00010070  base=sp+0 return=lr
        0x00010074-0x00010074  unknown: no path leads here

        """,
    }

    expect run_command("lookup app.table 0x10024")
      == CommandResult { stdout: "base=fp+12 return=[base-4] fp=[base-12]\n" }
  })
}

test "with a lean table, each frame's registers are just sp and fp" with scenarios {
  with_both_kinds(() => {
    expect run_command("trace app.table a.dump --names app.names --registers") == CommandResult {
      stdout: """
        trap at 0x00010070
        #0  0x00010070  fail+0x4
            sp=0x7fffffe0 fp=0x9
        #1  0x00010068  work+0x2c
            sp=0x7fffffe0 fp=0x9
        #2  0x00010024  main+0x1c
            sp=0x7ffffff0 fp=0x7ffffff4
        #3  0x00010000  start
            sp=0x80000000 fp=0x0

        """,
    }
  })
}

test "a lean table stops at a caller that needs one of s0 to s4, and says so" with scenarios {
  with_machine(() => {
    make_build(
      "b",
      """
        start: call f
        f: push lr / push s0 / move s0, sp / sub sp, sp, r0 / call g
        g: push s0 / addi s0, s0, -4 / trap
        """,
    )
    expect run_command("trace b.table b.dump").exit_code == 0
    make_table("b", "b.table", :lean)
    expect run_command("trace b.table b.dump") == CommandResult {
      exit_code: 1,
      stdout: """
        trap at 0x00010020
        #0  0x00010020
        #1  0x00010014
        stopped at #1: the frame depends on s0, which can't be recovered

        """,
    }
  })
}

test "triage uses the first usable table, of either kind" with scenarios {
  with_both_kinds(() => {
    expect run_command("triage full.table a.dump app.table") == CommandResult {
      stdout: """
        1 dump of app.table: trap
        #0  0x00010070  fail+0x4
        #1  0x00010068  work+0x2c
        #2  0x00010024  main+0x1c
        #3  0x00010000  start
        in a.dump

        1 dump in 1 group, 0 files skipped

        """,
    }

    write_file("1", contents_of("app.table")[..40])
    write_file("2", contents_of("full.table"))
    report = run_command("triage app.table a.dump 2 1").stdout
    expect report.starts_with("1 dump of 2: trap\n")
    expect report.contains("\nskipped 1: it's damaged or incomplete\n")
  })
}

// The `trace` command: what it prints, and how a backtrace ends.
import server/scenarios { CommandResult, run_command }
import ./main { make_build, make_dump, refused, sample, with_machine }

test "trace prints the chain of calls" with scenarios {
  with_machine(() => {
    make_build("a", sample)
    expect run_command("trace a.table a.dump") == CommandResult {
      stdout: "trap at 0x00010028\n#0  0x00010028\n#1  0x00010010\n#2  0x00010000\n",
    }

    expect run_command("trace a.table a.dump --names a.names -r").stdout == """
      trap at 0x00010028
      #0  0x00010028  check+0xc
          sp=0x7ffffff4 fp=0x0 s0=0x9 s1=0x0 s2=0x0 s3=0x0 s4=0x0
      #1  0x00010010  main+0x8
          sp=0x7ffffffc fp=0x0 s0=0x7 s1=0x0 s2=0x0 s3=0x0 s4=0x0
      #2  0x00010000  start
          sp=0x80000000 fp=0x0 s0=? s1=0x0 s2=0x0 s3=0x0 s4=0x0

      """
  })
}

test "recursion is folded" with scenarios {
  with_machine(() => {
    make_build("b", "start: call f / f: push lr / call f", steps: 11)
    expect run_command("trace b.table b.dump").stdout == """
      step limit reached at 0x00010004
      #0  0x00010004
      #1  0x00010008
          ... the same, 4 more times
      #6  0x00010000

      """
  })
}

test "trace refuses files that don't belong together" with scenarios {
  with_machine(() => {
    make_build("a", sample)
    make_build("b", "start: trap")
    expect run_command("trace a.table b.dump")
      == refused("b.dump: it isn't from the program that a.table describes")
    expect run_command("trace b.dump b.table") == refused("b.dump: it isn't a Tern unwind table")
  })
}

test "a backtrace that stops early says why, and exits with 1" with scenarios {
  with_machine(() => {
    make_build("b", "start: call f / f: beq r0, r1, .a / push r0 / .a: trap")
    expect run_command("trace b.table b.dump") == CommandResult {
      exit_code: 1,
      stdout: "trap at 0x0001000c\n#0  0x0001000c\nstopped at #0: paths disagree about the frame\n",
    }
  })
}

const leaky = """
  start: call a / halt
  a: push lr / call job / pop lr / ret
  job: push lr / call leak / call fail / pop lr / ret
  leak: bne r0, r1, .done / push lr / .done: ret
  fail: trap
  """

test "a call that has already returned isn't shown as a caller" with scenarios {
  with_machine(() => {
    make_build("b", leaky)
    expect run_command("trace b.table b.dump") == CommandResult {
      exit_code: 1,
      stdout: """
        trap at 0x00010038
        #0  0x00010038
        #1  0x00010020
        stopped at #1: the return address, 0x00010020, follows a call to other code

        """,
    }
  })
}

test "a backtrace that reaches a start which aligns its stack is whole" with scenarios {
  with_machine(() => {
    make_build("b", "start: push r0 / set r0, -16 / and sp, sp, r0 / call main / halt / main: trap")
    expect run_command("trace b.table b.dump")
      == CommandResult { stdout: "trap at 0x00010014\n#0  0x00010014\n#1  0x0001000c\n" }
    expect run_command("lookup b.table 0x1000c").stdout == "outermost\n"
    expect run_command("show b.table").stdout.contains("\n0x0001000c-0x0001000c  outermost\n")
    expect run_command("list b.program").stdout
      .contains("\n  0x0001000c  call 0x00010014               outermost\n")
    expect run_command("derive b.program -o b.table").stderr
      .ends_with(" bytes\n1 unknown: no path leads here\n")
  })
}

test "a backtrace that reaches a start whose base can't be recovered is whole" with scenarios {
  with_machine(() => {
    make_build(
      "b",
      "start: move r1, sp / set r0, -16 / and sp, r1, r0 / call main / halt / main: trap",
    )
    expect run_command("lookup b.table 0x1000c").stdout == "base=r1+0 outermost\n"
    expect run_command("trace b.table b.dump")
      == CommandResult { stdout: "trap at 0x00010014\n#0  0x00010014\n#1  0x0001000c\n" }
  })
}

test "one program with an aligned start, a callr, a tail jump and a leak" with scenarios {
  with_machine(() => {
    make_build(
      "b",
      """
        start: push r0 / set r0, -16 / and sp, sp, r0 / call main / halt
        main: push lr / addr r4, wrapper / callr r4 / call job / pop lr / ret
        wrapper: jump work
        job: push lr / call leak / call fail / pop lr / ret
        work: set r1, 1 / ret
        leak: beq r0, r1, .done / push lr / .done: ret
        fail: trap
        """,
    )
    expect run_command("trace b.table b.dump --names b.names") == CommandResult {
      exit_code: 1,
      stdout: """
        trap at 0x00010058
        #0  0x00010058  fail
        #1  0x00010038  job+0x8
        stopped at #1: the return address, 0x00010038, follows a call to other code

        """,
    }

    expect run_command("lookup b.table 0x10038").stdout == "base=sp+4 return=[base-4]\n"
    expect run_command("lookup b.table 0x1000c").stdout == "outermost\n"
    make_dump("b", "early.dump", steps: 8)
    expect run_command("trace b.table early.dump --names b.names") == CommandResult {
      stdout: """
        step limit reached at 0x00010044
        #0  0x00010044  work
        #1  0x0001001c  main+0x8
        #2  0x0001000c  start+0xc

        """,
    }
  })
}

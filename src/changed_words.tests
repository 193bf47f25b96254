// Cases in which a word had a copy of the caller's value, and may since have been changed. First
// come arguments that a callee changes, then words that are freed or reused, then loads through
// pointers, and last a chain with several kinds. shuffles.tests generates more.
import server/scenarios { CommandResult, run_command, write_file }
import ./backtrace { backtrace_of, chain_from }
import ./derive { rule_after, rule_at_last_call }
import ./main { make_build, make_dump, make_table, with_machine }
import ./rule { Detail }

// What the start's s0, which is 7, is said to be. `bump` changes the word at r1.
fn start_s0(f: Str) -> u32? {
  bump = "bump: load r0, [r1] / addi r0, r0, 1 / store r0, [r1] / ret"
  backtrace_of("start: set s0, 7 / call f / halt / {bump} / f: {f}").calls[1].get(:s0)
}

// `rec` runs three deep and then calls the function. `up` changes its argument.
fn trace_under_recursion(function: Str, detail: Detail) -> CommandResult {
  make_build(
    "b",
    """
      start: set r4, 3 / call rec / halt
      rec: push lr / push fp / move fp, sp / sub sp, sp, r5
        addi r4, r4, -1 / beq r4, r5, .leaf / call rec / jump .out
      .leaf: call f
      .out: move sp, fp / pop fp / pop lr / ret
      up: load r0, [sp+0] / load r0, [r0+0] / store r0, [sp+0] / ret
      f: {function}
      """,
  )
  make_table("b", "b.table", detail)
  run_command("trace b.table b.dump --registers")
}

// Each caller's address and fp, and any line that says why the backtrace stopped.
fn callers_in(result: CommandResult) -> Text {
  words = result.stdout.lines()[3..].map(line => {
    if line.starts_with("stopped") { line } else { line.words().get(1) else "" }
  })

  "{words.join(" ")}, exit {result.exit_code}"
}

const lost_fp =
  "0x0001002c fp=? stopped at #1: the frame depends on fp, which can't be recovered, exit 1"

// `passes` gives its caller's fp as an argument, and `bump` changes that word.
test "an argument that a callee changes isn't taken for a saved register" {
  expect chain_from("""
    push lr / call sized / trap
    sized: push lr / push fp / move fp, sp / sub sp, sp, r0 / call passes / trap
    passes: push lr / push fp / call bump / trap
    bump: load r0, [sp] / addi r0, r0, 4 / store r0, [sp] / trap
    """)
    == ([18, 13, 9, 3, 0], none)
}

test "a register that outlasts calls comes before a word, unless it was loaded from a spare one" {
  expect rule_after("push lr / push s0 / call g") == "base=sp+8 return=[base-4]"
  expect rule_after("push s0 / move s0, lr / push s0 / call g / pop s1")
    == "base=sp+4 return=s0 s0=[base-4] s1=?"

  fetch = each("pop s0", "pop r0 / move s0, r0", "pop r0 / beq r0, r1, .a / move s0, r0 / .a:")
  expect rule_after("push lr / push s0 / push s0 / call g / {fetch}")
    == "base=sp+8 return=[base-4] s0=[base-8]"
}

test "a changed argument that's popped into fp doesn't hide the copy in s1" with scenarios {
  with_machine(() => {
    function = """
      push lr / push s1 / move s1, fp / push fp / call up / pop fp
      div r0, r0, r5 / move fp, s1 / pop s1 / pop lr / ret
      """
    expect callers_in(trace_under_recursion(function, each(Detail.all)))
      == "0x0001002c fp=0x7fffffe8 0x00010024 fp=0x7ffffff0 0x00010024 fp=0x7ffffff8 "
        + "0x00010004 fp=0x0, exit 0"
    expect run_command("lookup b.table 0x10068").stdout.ends_with(" fp=s1\n")
  })
}

test "a changed argument that's popped into a scratch register isn't the save" with scenarios {
  with_machine(() => {
    function = """
      push lr / push s1 / move s1, sp / push fp / call up / pop r2
      sub sp, sp, r5 / push fp / set fp, 1 / div r0, r0, r5
      pop fp / move sp, s1 / pop s1 / pop lr / ret
      """
    expect callers_in(trace_under_recursion(function, each(Detail.all))) == lost_fp
  })
}

test "only four saved copies of a register are remembered" {
  four = "push lr / push lr / push lr / push lr"
  three_gone = "store r0, [sp+12] / store r0, [sp+8] / store r0, [sp+4]"
  expect rule_after("{four} / call g / {three_gone}") == "base=sp+16 return=[base-16]"

  // With a fifth, the highest is only relied on if the register is seen to be restored from it.
  five = "push lr / {four} / call g"
  expect rule_at_last_call("{five} / addi sp, sp, 16 / pop lr / ret")
    == "base=sp+20 return=[base-4]"
  expect rule_after(five).starts_with("unknown")
}

test "a changed argument isn't taken for a save that's the fifth copy" {
  expect start_s0("""
    push lr / addi sp, sp, -20
    store s0, [sp+0] / store s0, [sp+4] / store s0, [sp+8] / store s0, [sp+12]
    store s0, [sp+16] / set s0, 1 / addi r1, sp, 12 / call bump / div r0, r0, r5
    load s0, [sp+16] / addi sp, sp, 20 / pop lr / ret
    """)
    == 7
}

test "a changed argument isn't taken for a save whose word depends on the path" {
  expect start_s0("""
    push lr / addi sp, sp, -12 / beq r6, r5, .a / store s0, [sp+8] / jump .b
    .a: store s0, [sp+4]
    .b: store s0, [sp+0] / set s0, 1 / move r1, sp / call bump / div r0, r0, r5
    load s0, [sp+4] / beq r6, r5, .c / load s0, [sp+8]
    .c: addi sp, sp, 12 / pop lr / ret
    """)
    is none
}

test "a changed argument isn't taken for a save that was made through a pointer" {
  expect start_s0("""
    push lr / addi sp, sp, -8 / add r2, sp, r5 / store s0, [r2+4]
    store s0, [sp+0] / set s0, 1 / move r1, sp / call bump / div r0, r0, r5
    load s0, [sp+4] / addi sp, sp, 8 / pop lr / ret
    """)
    is none
}

test "a moving sp only frees the word of a register that may have been loaded back" {
  moving = "push lr / push fp / move fp, sp / push s0 / set s0, 0 / sub sp, sp, r0"
  kept = each(
    "add sp, sp, r0 / push r1",
    "load s0, [sp+4]",
    "load s0, [r1] / add sp, sp, r0",
    "push lr / push r1 / call g / pop s0 / pop lr / add sp, sp, r0",
    "addi sp, sp, -8 / load s0, [sp+4] / addi sp, sp, 8 / add sp, sp, r0",
  )
  expect rule_after("{moving} / {kept}") == "base=fp+8 return=[base-4] s0=[base-12] fp=[base-8]"

  freed = each(
    "add sp, sp, r0 / pop s0",
    "load s0, [sp+4] / add sp, sp, r0",
    "load s0, [fp-4] / add sp, sp, r0 / set s0, 0",
    "beq r0, r1, .a / push r1 / .a: pop s0",
    "load r1, [fp-4] / store r1, [fp-8] / call g / load r1, [fp-8] / pop s0",
  )
  expect rule_after("{moving} / {freed}") == "base=fp+8 return=[base-4] s0=? fp=[base-8]"
}

test "a word that a moving sp has freed isn't trusted" {
  found = backtrace_of("""
    start: call f
    f: push lr / move fp, sp / push s0 / sub sp, sp, r0 / pop s0 / call g
    g: push lr / trap
    """)
  expect found.calls.size == 3 and found.calls[2].get(:s0) is none
}

// `scoped` saves its caller's s0 around an array, and then uses that word for an argument.
test "a word that a moving sp has freed and used again isn't taken for a saved register" {
  expect chain_from("""
    push lr / call sized / trap
    sized: push lr / push s0 / move s0, sp / sub sp, sp, r0 / call scoped / trap
    scoped: push lr / push fp / move fp, sp
    push s0 / sub sp, sp, r0 / add sp, sp, r0 / pop s0
    addi r1, s0, 4 / push r1 / trap
    """)
    == ([20, 9], :base_unavailable(:s0))
}

test "a word that's reused after fp was loaded back isn't the save" with scenarios {
  with_machine(() => {
    reuse = each(
      "add sp, sp, r5 / load fp, [sp+0] / load r2, [fp+0] / store r2, [sp+0]",
      "add r1, sp, r5 / load fp, [r1+0] / addi sp, r1, 4 / load r2, [fp+0] / push r2",
    )
    function = """
      push s1 / move s1, sp / push fp / sub sp, sp, r5 / set fp, 1 / {reuse}
      div r0, r0, r5 / move sp, s1 / pop s1 / ret
      """
    expect callers_in(trace_under_recursion(function, each(Detail.all))) == lost_fp
  })
}

test "a load through a pointer costs a register, unless the code shows that it's still saved" {
  setup = "push lr / push fp / move fp, sp / push s0 / sub sp, sp, r0"
  teardown = "move sp, fp / pop fp / pop lr / ret"
  saved = "base=fp+8 return=[base-4] s0=[base-12] fp=[base-8]"
  lost = "base=fp+8 return=[base-4] s0=? fp=[base-8]"

  load = each("load s0, [sp+4] / push r1", "add r1, sp, r2 / load s0, [r1]", "load s0, [r1]")
  expect rule_at_last_call("{setup} / {load} / call g / load s0, [fp-4] / {teardown}") == saved
  expect rule_at_last_call("{setup} / {load} / call g / add sp, sp, r3 / pop s0 / {teardown}")
    == lost

  // Code that can't return keeps what was shown before it, and can load through an argument.
  returns = "beq r0, r1, .bad / load s0, [fp-4] / {teardown}"
  expect rule_at_last_call("{setup} / {load} / {returns} / .bad: call g / trap") == saved
  expect rule_at_last_call("{setup} / {load} / call g / trap")
    == if load == "load s0, [r1]" { saved } else { lost }
}

test "a restore only counts if the register is seen in place at every return of the body" {
  function = "push lr / push s0 / or r1, sp, sp / load s0, [r1] / call g / pop s0 / pop lr / jump h"
  h = "h: push s0 / set s0, 1"
  unknown = "beq r0, r1, .a / push r0 / .a: beq r0, r1, .b / pop r2 / .b:"
  expect rule_at_last_call("{function} / {h} / pop s0 / ret")
    == "base=sp+8 return=[base-4] s0=[base-8]"
  expect rule_at_last_call("{function} / {h} / {unknown} / pop s0 / ret")
    == "base=sp+8 return=[base-4] s0=?"
}

test "a function that reads its own return address keeps it" {
  ending = each("pop lr / ret", "trap")
  expect rule_at_last_call("push lr / load lr, [sp] / call g / store r0, [r1] / call g / {ending}")
    == "base=sp+4 return=[base-4]"
}

// `walk` restores s0. `die` and `serve` never return, and only `die` loads through an argument.
test "a load through a pointer, in code that returns and in code that doesn't" with scenarios {
  source = """
    start: set r4, 6 / set s0, 7 / call walk / halt
    walk: push lr / push s0 / or r1, sp, sp / load s0, [r1+4] / addi r4, r4, -1
      beq r4, r5, .last / call walk / jump .out / .last: call check / .out: pop s0 / pop lr / ret
    check: push lr / beq r4, r5, .bad / blt r4, r5, .odd / pop lr / ret
      .odd: call serve / .bad: move r0, sp / call die
    die: push lr / push s0 / load s0, [r0+0] / call fail
    serve: push lr / push s0 / .next: call fetch / load s0, [r0+0] / call fetch / jump .next
    fetch: move r0, sp / ret
    fail: trap / ret
    """
  with_machine(() => {
    make_build("app", source)
    make_dump("app", "a.dump")
    expect run_command("list app.program --names app.names") == CommandResult {
      stdout: """
        start:
          0x00010000  set r4, 6                     base=sp+0 outermost
          0x00010004  set s0, 7                     base=sp+0 outermost
          0x00010008  call walk                     base=sp+0 outermost
          0x0001000c  halt                          base=sp+0 outermost
        walk:
          0x00010010  push lr                       base=sp+0 return=lr
          0x00010014  push s0                       base=sp+4 return=[base-4]
          0x00010018  or r1, sp, sp                 base=sp+8 return=[base-4]
          0x0001001c  load s0, [r1+4]               base=sp+8 return=[base-4]
          0x00010020  addi r4, r4, -1               base=sp+8 return=[base-4] s0=[base-8]
          0x00010024  beq r4, r5, 0x00010030        base=sp+8 return=[base-4] s0=[base-8]
          0x00010028  call walk                     base=sp+8 return=[base-4] s0=[base-8]
          0x0001002c  jump 0x00010034               base=sp+8 return=[base-4] s0=[base-8]
          0x00010030  call check                    base=sp+8 return=[base-4] s0=[base-8]
          0x00010034  pop s0                        base=sp+8 return=[base-4] s0=[base-8]
          0x00010038  pop lr                        base=sp+4 return=[base-4]
          0x0001003c  ret                           base=sp+0 return=lr
        check:
          0x00010040  push lr                       base=sp+0 return=lr
          0x00010044  beq r4, r5, 0x00010058        base=sp+4 return=[base-4]
          0x00010048  blt r4, r5, 0x00010054        base=sp+4 return=[base-4]
          0x0001004c  pop lr                        base=sp+4 return=[base-4]
          0x00010050  ret                           base=sp+0 return=lr
          0x00010054  call serve                    base=sp+4 return=[base-4]
          0x00010058  move r0, sp                   base=sp+4 return=[base-4]
          0x0001005c  call die                      base=sp+4 return=[base-4]
        die:
          0x00010060  push lr                       base=sp+0 return=lr
          0x00010064  push s0                       base=sp+4 return=[base-4]
          0x00010068  load s0, [r0+0]               base=sp+8 return=[base-4]
          0x0001006c  call fail                     base=sp+8 return=[base-4] s0=[base-8]
        serve:
          0x00010070  push lr                       base=sp+0 return=lr
          0x00010074  push s0                       base=sp+4 return=[base-4]
          0x00010078  call fetch                    base=sp+8 return=[base-4] s0=?
          0x0001007c  load s0, [r0+0]               base=sp+8 return=[base-4] s0=?
          0x00010080  call fetch                    base=sp+8 return=[base-4] s0=?
          0x00010084  jump 0x00010078               base=sp+8 return=[base-4] s0=?
        fetch:
          0x00010088  move r0, sp                   base=sp+0 return=lr
          0x0001008c  ret                           base=sp+0 return=lr
        fail:
          0x00010090  trap                          base=sp+0 return=lr
          0x00010094  ret                           unknown: no path leads here

        """,
    }

    expect run_command("trace app.table a.dump --names app.names") == CommandResult {
      stdout: """
        trap at 0x00010090
        #0  0x00010090  fail
        #1  0x0001006c  die+0xc
        #2  0x0001005c  check+0x1c
        #3  0x00010030  walk+0x20
        #4  0x00010028  walk+0x18
            ... the same, 4 more times
        #9  0x00010008  start+0x8

        """,
    }

    expect run_command("triage app.table a.dump ./a.dump ././a.dump ./././a.dump --all")
      == CommandResult {
        stdout: """
          4 dumps of app.table: trap
          #0  0x00010090  fail
          #1  0x0001006c  die+0xc
          #2  0x0001005c  check+0x1c
          #3  0x00010030  walk+0x20
          #4  0x00010028  walk+0x18
              ... 4 repeated frames
          #9  0x00010008  start+0x8
          in ./././a.dump
          in ././a.dump
          in ./a.dump
          in a.dump

          4 dumps in 1 group, 0 files skipped

          """,
      }
  })
}

test "one chain through an ordinary function and each that may have changed its save of fp"
    with scenarios {
  with_machine(() => {
    make_build(
      "b",
      """
        start: set s0, 7 / set s1, 8 / set r4, 3 / call rec / halt
        rec: push lr / push fp / move fp, sp / sub sp, sp, r5 / addi r4, r4, -1 / beq r4, r5, .leaf
          call rec / jump .out
        .leaf: call ordinary
        .out: move sp, fp / pop fp / pop lr / ret
        ordinary: push lr / push fp / move fp, sp / push s0 / addi r0, r4, 16 / sub sp, sp, r0
          addi s0, r4, 9 / store s0, [sp+0] / load r1, [sp+0] / call second / load s0, [fp-4]
          move sp, fp / pop fp / pop lr / ret
        second: push lr / push s1 / move s1, fp / push fp / call up / pop fp / call third
          move fp, s1 / pop s1 / pop lr / ret
        third: push lr / push s1 / move s1, sp / push fp / sub sp, sp, r5 / set fp, 1
          add sp, sp, r5 / load fp, [sp+0] / load r2, [fp+0] / store r2, [sp+0] / call fourth
          move sp, s1 / pop s1 / pop lr / ret
        fourth: push lr / push s1 / move s1, sp / push fp / sub sp, sp, r5 / set fp, 1
          add r1, sp, r5 / load fp, [r1+0] / addi sp, r1, 4 / load r2, [fp+0] / push r2
          call fifth / move sp, s1 / pop s1 / pop lr / ret
        fifth: push lr / push s1 / move s1, sp / push fp / call up / pop r2 / sub sp, sp, r5
          push fp / set fp, 1 / div r0, r0, r5 / pop fp / move sp, s1 / pop s1 / pop lr / ret
        up: load r0, [sp+0] / load r0, [r0+0] / store r0, [sp+0] / ret
        """,
    )
    expect run_command("trace b.table b.dump --names b.names --registers") == CommandResult {
      stdout: """
        division by zero at 0x00010150
        #0  0x00010150  fifth+0x24
            sp=0x7fffffa0 fp=0x1 s0=0x9 s1=0x7fffffa4 s2=0x0 s3=0x0 s4=0x0
        #1  0x00010118  fourth+0x2c
            sp=0x7fffffac fp=? s0=0x9 s1=0x7fffffb0 s2=0x0 s3=0x0 s4=0x0
        #2  0x000100d8  third+0x28
            sp=0x7fffffb8 fp=? s0=0x9 s1=0x7fffffbc s2=0x0 s3=0x0 s4=0x0
        #3  0x0001009c  second+0x18
            sp=0x7fffffc4 fp=? s0=0x9 s1=0x7fffffe0 s2=0x0 s3=0x0 s4=0x0
        #4  0x0001006c  ordinary+0x24
            sp=0x7fffffcc fp=0x7fffffe0 s0=0x9 s1=0x8 s2=0x0 s3=0x0 s4=0x0
        #5  0x00010034  rec+0x20
            sp=0x7fffffe8 fp=0x7fffffe8 s0=0x7 s1=0x8 s2=0x0 s3=0x0 s4=0x0
        #6  0x0001002c  rec+0x18
            sp=0x7ffffff0 fp=0x7ffffff0 s0=0x7 s1=0x8 s2=0x0 s3=0x0 s4=0x0
        #7  0x0001002c  rec+0x18
            sp=0x7ffffff8 fp=0x7ffffff8 s0=0x7 s1=0x8 s2=0x0 s3=0x0 s4=0x0
        #8  0x0001000c  start+0xc
            sp=0x80000000 fp=0x0 s0=0x7 s1=0x8 s2=0x0 s3=0x0 s4=0x0

        """,
    }

    expect run_command("lookup b.table 0x1009c").stdout
      == "base=sp+8 return=[base-4] s1=[base-8] fp=s1\n"

    // Names that don't say what they're for are used as they are.
    write_file("hand.names", "0x00010000 boot\n0x00010014 walk\n0x00010048 helpers\n")
    expect run_command("trace b.table b.dump --names hand.names") == CommandResult {
      stdout: """
        division by zero at 0x00010150
        #0  0x00010150  helpers+0x108
        #1  0x00010118  helpers+0xd0
        #2  0x000100d8  helpers+0x90
        #3  0x0001009c  helpers+0x54
        #4  0x0001006c  helpers+0x24
        #5  0x00010034  walk+0x20
        #6  0x0001002c  walk+0x18
        #7  0x0001002c  walk+0x18
        #8  0x0001000c  boot+0xc

        """,
    }
  })
}

# Reviews
Bugs 1 to 6 below have been fixed, and a names file is now tied to its program. Bug 7 is still open.

## 2027-01-07, of commit 6a86cbf
Three bugs were found. In each, code that keeps MACHINE.md's calling convention gets a false saved register with exit code 0, which breaks rule 2 of NOTES.md. The first two also lose a real call. All need unusual code, and lie just outside NOTES.md's "Accepted limits".

### What was tried
- Handwritten frames: saves in registers and in words, changed arguments, a moving `sp`, calls that never return, and each gap that README.md and NOTES.md name for a false frame.
- 400 generated programs, stopped at about 9,800 points and compared with the calls that a separate emulator recorded. They don't change their arguments. Neither kind of table gave a false frame or register, and the full one never stopped early.
- A program, a dump and both kinds of table, cut at every length, and each changed 1,200 ways under a good checksum. Every cut file was refused, and nothing panicked or hung.
- Five shapes of program with about 4 million instructions. The slowest took 7 s to derive.
- `triage` on 30,000 dumps, on shuffled and repeated arguments, pipes and odd table names. Outputs that are links to an input. Assembly with tabs and CRLF.

### Bugs
A `/` stands for a new line. Each program was given to `assemble`, `derive` and `run`, and then to `trace --registers`. With its `div` taken out, each returns to its start with `sp` and the saved registers as they were.

The first two begin with these lines. `rec` runs three deep and then calls `f`, so the right backtrace is `f`, `rec+0x20`, `rec+0x18`, `rec+0x18`, `start+0x4`, with `fp=0x7fffffe8` at #1. That's what is printed if `f` is just `div r0, r0, r5 / ret`.

    start: set r4, 3 / call rec / halt
    rec: push lr / push fp / move fp, sp / sub sp, sp, r5 / addi r4, r4, -1
      beq r4, r5, .leaf / call rec / jump .out
    .leaf: call f
    .out: move sp, fp / pop fp / pop lr / ret

**1. A changed argument is taken for the save, though a saved register still has the value.** `f` keeps its caller's `fp` in `s1`, passes a copy to a callee that changes it, and pops the answer into `fp`.

    f: push lr / push s1 / move s1, fp / push fp / call up / pop fp
      div r0, r0, r5 / move fp, s1 / pop s1 / pop lr / ret
    up: load r0, [sp+0] / load r0, [r0+0] / store r0, [sp+0] / ret

- Right: the five frames above, by a rule with `fp=s1` at the `div`. NOTES.md says that a value is looked for first "in a saved register if one still has it", and only accepts a changed argument "once no saved register has the value".
- Seen: the rule is `base=sp+8 return=[base-4] s1=[base-8]`, so `fp` counts as in place. #1 has `fp=0x7ffffff0`, one `rec+0x18` is missing, and the exit code is 0. A lean table loses the same frame.

**2. A freed word still counts as the save after its own register has been loaded back from it.** While `sp` is at no fixed distance from the frame, `f` reloads `fp` through a pointer that it works out from `sp`. Only then does it free the word and reuse it.

    f: push s1 / move s1, sp / push fp / sub sp, sp, r5 / set fp, 1
      add r1, sp, r5 / load fp, [r1+0] / addi sp, r1, 4
      load r2, [fp+0] / push r2 / div r0, r0, r5 / move sp, s1 / pop s1 / ret

- Right: the five frames above, or else `fp=?` and a backtrace that stops at #1. NOTES.md says that the word "is forgotten once the register may have been loaded from it and `sp` may then have risen", and only accepts a word that's reused sooner.
- Seen: the rule at the `div` has `fp=[base-8]`. #1 has `fp=0x7ffffff0`, one `rec+0x18` is missing, and the exit code is 0, with either kind of table.

**3. With five copies of a register in a frame, a changed one can be taken for the save, though the real save is the highest.** This is a whole program.

    start: set s0, 7 / call f / halt
    f: push lr / addi sp, sp, -20
      store s0, [sp+0] / store s0, [sp+4] / store s0, [sp+8] / store s0, [sp+12]
      store s0, [sp+16] / set s0, 1 / call bump / div r0, r0, r1
      load s0, [sp+16] / addi sp, sp, 20 / pop lr / ret
    bump: load r0, [sp+12] / addi r0, r0, 1 / store r0, [sp+12] / ret

- Right: `s0=0x7` at #1, or `s0=?`. NOTES.md takes the highest copy for the save, and here it is the save and is never changed. NOTES.md says that only four copies are remembered, but not that this can give a false value.
- Seen: the rule at the `div` has `s0=[base-12]`, which is the fourth argument. #1 has `s0=0x8`, and the exit code is 0.

### For the owner to decide
Each of these was seen, and isn't counted as a bug, since it's documented or could be meant.

**A wrong answer with exit code 0**
- Both accepted kinds of code get a false register: a saved word that's reused early (`s0=0x0` for 7), and a changed argument above the save (`s0=0x8` for 7). Nothing marks the value as doubtful.
- After a call to `beq r0, r1, .a / push lr / .a: ret`, which breaks the convention, a backtrace showed a false frame. Both calls were by `callr`, so the false one fitted.
- A return address that's overwritten with one from another call of the same function drops the frames between. The check at the start misses that even where its base can be recovered, if it's given from a saved register, as after `move s0, sp / set r0, -16 / and sp, sp, r0`.
- With that same start and a damaged save of `s0`, the full table stops with "the frame's base, 0xfffffff0, doesn't fit the stack", and the lean one calls the backtrace whole.
- A names file isn't tied to its program. `triage` reads `X.names` unasked, so one that's left from another build labels the frames with the wrong functions.
- `triage` prints a path's control characters, so a dump with a newline in its name can add a line such as `9 dumps of x: trap` to the report.
- If the program doesn't crash, `run` says so but leaves any older dump at `-o` in place.

**A backtrace that stops on an intact stack**
- A `callr` that never returns can cost more than the next function, which is all that NOTES.md lists. Take `check: bne r0, r2, .bad / ret / .bad: push lr / callr r1`, followed by `unused: ret`, which nothing calls. A caller of `check` that has no frame register is unknown from that call on. If `check`'s address is taken, the same goes for every `callr` in the program.
- A frame of a fixed size is unknown if `or` made the size, as in `set r0, 16 / set r1, 8 / or r0, r0, r1 / sub sp, sp, r0`. The reason given is that no register is at a fixed distance from the frame, though `sp` is.
- A function that reads its own return address by `load lr, [fp+4]`, makes a call and then makes room by `sub sp, sp, r2` is unknown from there on, though the word is still there.
- A start that aligns `sp`, calls `main` and jumps back to itself is unknown, so its backtraces exit with 1.
- A lean table stops at a caller whose base is in `s0` to `s4`, as README.md warns. `derive --lean` doesn't say whether a program has such code.

## 2027-01-07, second review, of commit d0e2b5b
Four more bugs were found, numbered on from the three above, since the code hasn't changed and those are still open. Bugs 4 to 6 give a false saved register with exit code 0, against rule 2 of NOTES.md, and 4 and 5 also lose a real call. They're relatives of bugs 1 to 3, but a cure for just those inputs could miss them. Bug 7 only stops a backtrace without cause. All need unusual code.

### What was tried
- Handwritten frames: a changed argument that has left the stack, a word that's reused without being freed, saves that differ by path or come after aligning `sp`, and dead code.
- 4,000 generated programs with unstructured code, such as jumps into other functions, switches and stray stores. About 22,500 dumps were traced with both kinds of table, and compared with a separate emulator. 17 programs got a false register or frame, and each had first freed or overwritten a save that it still needed, which breaks the convention.
- On those programs, `list` agreed with `show`, and each lean table was the full one without `s0` to `s4`. A build of commit 997c2b0, from before lean tables, wrote the same bytes and printed the same backtraces.
- The assembler's limits, labels and odd text. The commands piped into each other, outputs that are links, folders or redirected inputs, and a full standard output.
- A table that two commands kept replacing during 600 traces, a dump replaced during `triage`, and files with their contents twice. No answer was wrong.
- `triage` on 1,500 programs with 64 file descriptors, and names beside tables whose paths have dots, links or bytes that aren't UTF-8.
- A program with 4 million different rules, and one with ten of the largest switches in a loop. No command took over 5 s.

### Bugs
These are written and run as above. Bugs 4 and 5 begin with the same `start` and `rec` as bugs 1 and 2, and have the same five frames. With its `div` taken out, each of 4 to 6 returns to its start with `sp` and the saved registers as they were.

**4. A word still counts as the save after its register has been loaded back, if it's reused without `sp` rising.** Every access is through `sp` itself, unlike in bug 2.

    f: push s1 / move s1, sp / push fp / sub sp, sp, r5 / set fp, 1 / add sp, sp, r5
      load fp, [sp+0] / load r2, [fp+0] / store r2, [sp+0]
      div r0, r0, r5 / move sp, s1 / pop s1 / ret

- Right: the five frames, or else `fp=?` and a stop at #1. That stop is what's printed for the equivalent `pop fp / load r2, [fp+0] / push r2`. NOTES.md says that "a word counts as saved until its own register may have been loaded from it", and only accepts reuse before that. MACHINE.md forbids such a store to a saved word, but by then this word isn't one.
- Seen: the rule at the `div` has `fp=[base-8]`. #1 has `fp=0x7ffffff0` for 0x7fffffe8, one `rec+0x18` is missing, and the exit code is 0, with either kind of table.

**5. A changed argument that was popped into a scratch register is taken for the save.** The real save is intact, and is the only copy in the frame.

    f: push lr / push s1 / move s1, sp / push fp / call up / pop r2
      sub sp, sp, r5 / push fp / set fp, 1 / div r0, r0, r5
      pop fp / move sp, s1 / pop s1 / pop lr / ret
    up: load r0, [sp+0] / load r0, [r0+0] / store r0, [sp+0] / ret

- Right: the five frames, or else `fp=?` and a stop at #1. NOTES.md only accepts a changed word that's the highest copy in the frame. This one was popped while `fp` was still in place.
- Seen: the rule at the `div` has `fp=r2`. #1 has `fp=0x7ffffff0`, one `rec+0x18` is missing, and the exit code is 0, with either kind of table.
- It needs no moving `sp` if the function never returns. With bug 6's `start` and `bump`, `f: push lr / push s0 / call bump / pop r2 / set s0, 1 / trap` gives `s0=0x8` at #1, where `s0=?` is right.

**6. Where two paths save a register in different words, a changed argument below both is taken for the save.** This is a whole program.

    start: set s0, 7 / call f / halt
    f: push lr / addi sp, sp, -12 / beq r6, r5, .a / store s0, [sp+8] / jump .b
    .a: store s0, [sp+4]
    .b: store s0, [sp+0] / set s0, 1 / call bump / div r0, r0, r5
      load s0, [sp+4] / beq r6, r5, .c / load s0, [sp+8]
    .c: addi sp, sp, 12 / pop lr / ret
    bump: load r0, [sp+0] / addi r0, r0, 1 / store r0, [sp+0] / ret

- Right: `s0=?` at #1. On each path the highest copy is the real save, and NOTES.md says that a saved register with no one place on every path "is only marked `?`".
- Seen: the rule at the `div` has `s0=[base-16]`, which is the argument. #1 has `s0=0x8` for 7, and the exit code is 0.

**7. An `addr` that no path reaches can make the code after a `callr` unknown.** This is a whole program. `leak` breaks the convention, but no `callr` can enter it.

    start: call main / call leak / halt
    main: push lr / addr r1, ok / callr r1 / div r0, r0, r5 / pop lr / ret
    ok: ret
    leak: push r0 / ret
    dead: addr r1, leak

- Right: `main+0xc`, then `start`, and exit code 0, which is what's printed without the last line. NOTES.md says that only code that can be reached is studied, and that `sp` is only distrusted after a call to a function that's seen to unbalance it.
- Seen: `stopped at #0: no register is at a fixed distance from the frame`, and exit code 1. The same happens with the first review's `check` and `unused` in place of `leak`.

### For the owner to decide
Each of these was seen, and isn't counted as a bug.

**A backtrace that stops on an intact stack,** in ways that NOTES.md's list of such stops leaves out
- A function that saves `lr` after aligning `sp` stops every backtrace through it, though `fp` gives its base: `push fp / move fp, sp / set r0, -16 / and sp, sp, r0 / push lr / call g`. No rule can name that word.
- After `push lr / push s0 / move s0, lr / call die`, where `die` changes `s0` and traps, the return address "can't be recovered", though it's still in the frame.
- A `callr` to an offset from an `addr`, as into a row of `jump`s, stops with "no path leads here". MACHINE.md's "an address that came from `addr`" could be read as allowing that.
- Code that runs off the program's end gives only #0.

**Files**
- If `assemble` can't write `--names`, it exits with 2 but has already replaced the program.
- `trace` reads a whole file before it looks at its kind. A wrong file of 2 GB took 2 GB to refuse, and `/dev/zero` had taken 10 GB when it was stopped after 3 s. `triage` looks first.
- Where two labels share an address, only the last is ever printed, so `start: main:` never shows `start`.
- The table for 4 million different rules is three times its program's size. README.md's largest example is twice.

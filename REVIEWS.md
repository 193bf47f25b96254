# Reviews

## 2027-01-07, of commit 6a86cbf
Three bugs were found. In each, code that keeps MACHINE.md's calling convention gets a false saved register with exit code 0, which breaks rule 2 of NOTES.md. The first two also lose a real call. All need unusual code, and lie just outside NOTES.md's "Accepted limits".

### What was tried
- Handwritten frames: saves in registers and in words, changed arguments, a moving `sp`, calls that never return, and each gap that README.md and NOTES.md name for a false frame.
- 400 generated programs, stopped at about 9,800 points and compared with the calls that a separate emulator recorded. They don't change their arguments. Neither kind of table gave a false frame or register, and the full one never stopped early.
- A program, a dump and both kinds of table, cut at every length, and each changed 1,200 ways under a good checksum. Every cut file was refused, and nothing panicked or hung.
- Five shapes of program with about 4 million instructions. The slowest took 7 s to derive.
- `triage` on 30,000 dumps, on shuffled and repeated arguments, pipes and odd table names. Outputs that are links to an input. Assembly with tabs and CRLF.

### Bugs
A `/` stands for a new line. Each program was given to `assemble`, `derive` and `run`, and then to `trace --registers`. With its `div` taken out, each returns to its start with `sp` and the saved registers as they were.

The first two begin with these lines. `rec` runs three deep and then calls `f`, so the right backtrace is `f`, `rec+0x20`, `rec+0x18`, `rec+0x18`, `start+0x4`, with `fp=0x7fffffe8` at #1. That's what is printed if `f` is just `div r0, r0, r5 / ret`.

    start: set r4, 3 / call rec / halt
    rec: push lr / push fp / move fp, sp / sub sp, sp, r5 / addi r4, r4, -1
      beq r4, r5, .leaf / call rec / jump .out
    .leaf: call f
    .out: move sp, fp / pop fp / pop lr / ret

**1. A changed argument is taken for the save, though a saved register still has the value.** `f` keeps its caller's `fp` in `s1`, passes a copy to a callee that changes it, and pops the answer into `fp`.

    f: push lr / push s1 / move s1, fp / push fp / call up / pop fp
      div r0, r0, r5 / move fp, s1 / pop s1 / pop lr / ret
    up: load r0, [sp+0] / load r0, [r0+0] / store r0, [sp+0] / ret

- Right: the five frames above, by a rule with `fp=s1` at the `div`. NOTES.md says that a value is looked for first "in a saved register if one still has it", and only accepts a changed argument "once no saved register has the value".
- Seen: the rule is `base=sp+8 return=[base-4] s1=[base-8]`, so `fp` counts as in place. #1 has `fp=0x7ffffff0`, one `rec+0x18` is missing, and the exit code is 0. A lean table loses the same frame.

**2. A freed word still counts as the save after its own register has been loaded back from it.** While `sp` is at no fixed distance from the frame, `f` reloads `fp` through a pointer that it works out from `sp`. Only then does it free the word and reuse it.

    f: push s1 / move s1, sp / push fp / sub sp, sp, r5 / set fp, 1
      add r1, sp, r5 / load fp, [r1+0] / addi sp, r1, 4
      load r2, [fp+0] / push r2 / div r0, r0, r5 / move sp, s1 / pop s1 / ret

- Right: the five frames above, or else `fp=?` and a backtrace that stops at #1. NOTES.md says that the word "is forgotten once the register may have been loaded from it and `sp` may then have risen", and only accepts a word that's reused sooner.
- Seen: the rule at the `div` has `fp=[base-8]`. #1 has `fp=0x7ffffff0`, one `rec+0x18` is missing, and the exit code is 0, with either kind of table.

**3. With five copies of a register in a frame, a changed one can be taken for the save, though the real save is the highest.** This is a whole program.

    start: set s0, 7 / call f / halt
    f: push lr / addi sp, sp, -20
      store s0, [sp+0] / store s0, [sp+4] / store s0, [sp+8] / store s0, [sp+12]
      store s0, [sp+16] / set s0, 1 / call bump / div r0, r0, r1
      load s0, [sp+16] / addi sp, sp, 20 / pop lr / ret
    bump: load r0, [sp+12] / addi r0, r0, 1 / store r0, [sp+12] / ret

- Right: `s0=0x7` at #1, or `s0=?`. NOTES.md takes the highest copy for the save, and here it is the save and is never changed. NOTES.md says that only four copies are remembered, but not that this can give a false value.
- Seen: the rule at the `div` has `s0=[base-12]`, which is the fourth argument. #1 has `s0=0x8`, and the exit code is 0.

### For the owner to decide
Each of these was seen, and isn't counted as a bug, since it's documented or could be meant.

**A wrong answer with exit code 0**
- Both accepted kinds of code get a false register: a saved word that's reused early (`s0=0x0` for 7), and a changed argument above the save (`s0=0x8` for 7). Nothing marks the value as doubtful.
- After a call to `beq r0, r1, .a / push lr / .a: ret`, which breaks the convention, a backtrace showed a false frame. Both calls were by `callr`, so the false one fitted.
- A return address that's overwritten with one from another call of the same function drops the frames between. The check at the start misses that even where its base can be recovered, if it's given from a saved register, as after `move s0, sp / set r0, -16 / and sp, sp, r0`.
- With that same start and a damaged save of `s0`, the full table stops with "the frame's base, 0xfffffff0, doesn't fit the stack", and the lean one calls the backtrace whole.
- A names file isn't tied to its program. `triage` reads `X.names` unasked, so one that's left from another build labels the frames with the wrong functions.
- `triage` prints a path's control characters, so a dump with a newline in its name can add a line such as `9 dumps of x: trap` to the report.
- If the program doesn't crash, `run` says so but leaves any older dump at `-o` in place.

**A backtrace that stops on an intact stack**
- A `callr` that never returns can cost more than the next function, which is all that NOTES.md lists. Take `check: bne r0, r2, .bad / ret / .bad: push lr / callr r1`, followed by `unused: ret`, which nothing calls. A caller of `check` that has no frame register is unknown from that call on. If `check`'s address is taken, the same goes for every `callr` in the program.
- A frame of a fixed size is unknown if `or` made the size, as in `set r0, 16 / set r1, 8 / or r0, r0, r1 / sub sp, sp, r0`. The reason given is that no register is at a fixed distance from the frame, though `sp` is.
- A function that reads its own return address by `load lr, [fp+4]`, makes a call and then makes room by `sub sp, sp, r2` is unknown from there on, though the word is still there.
- A start that aligns `sp`, calls `main` and jumps back to itself is unknown, so its backtraces exit with 1.
- A lean table stops at a caller whose base is in `s0` to `s4`, as README.md warns. `derive --lean` doesn't say whether a program has such code.

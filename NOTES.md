# Notes
There are no open questions about the spec. README.md explains the terms that aren't explained here.

## Rules that must always hold
1. Looking up any instruction in a table gives exactly the rule that was derived for it, and neighboring rows never have the same rule.
2. A backtrace shows only calls that are really in progress, in order, with their real saved registers, wherever the crash came. The only exceptions are under README.md's "When a backtrace can be wrong".
3. If two paths disagree about the frame, that range is unknown just if no frame register settles it.
4. A backtrace stops at an unknown range and says why, and never guesses. One that stopped or was cut never looks whole, in `trace` or in `triage`.
5. No caller is shown whose call doesn't fit the frame below it, whatever the dump holds. For code that keeps the convention and an intact stack, that check never costs a frame.
6. An ordinary function gives its return address and saved registers, also if it aligns `sp` or sizes its frame by a register.
7. A damaged file is refused, and so are a table and names that say they're for another program. No program, table or dump makes deriving or tracing crash or go on forever.
8. Every file that `triage` is given is a usable table, a dump in exactly one group, or listed as skipped, and their order never changes the report. Dumps share a group just if their program, cause, outline and ending are the same.
9. A lean table has the full one's base, return address and `fp` at every instruction. It's never taken for a full one, and a register that it leaves out is never taken to be still in place.
10. Existing tables, full or lean, still read as they did. Only the first format is refused, with a message that says to derive the table again.

## Other rules
### Deriving
- What follows a `call` that can never return isn't studied, unless another path leads there.
- The base is given from `sp` if possible, then from `fp`, and then from any other register at a fixed distance from it.
- After a call to a function that's seen to return with `sp` at the wrong offset, `sp` isn't trusted. Any other function is taken to keep the convention, even one with an unknown range.
- An instruction is also unknown if no register is at a fixed distance from the base, or if no one place has the return address on every path. Code that only runs in the program's first frame is outermost in both cases, and is only unknown where its paths disagree.
- Studied instructions are in one *body*, which README.md calls being joined, if one leads to the other by a jump, a branch or a switch, or by going on to the next, also past a call that can return. A `call` fits a frame if its target is in that frame's body. A `callr` fits if a studied `addr` names an instruction in that body.

### Which copy is the save
An address is *unplaced* if it's at no fixed distance from the base, and while that's true of `sp`, it's *moving*. A register is *restored* at an instruction that can lead to a `ret`, if it's known to be in place at every `ret` of that body.
- A value from the function's entry is looked for in a saved register, then in the highest word, and then in a scratch register. So a register that's been pushed but not yet changed is `?` if a callee overwrites it without saving it.
- A call or an unplaced store may change any word that isn't the only place that has its value, not counting scratch registers. Loading such a word only gives the value back if it's the highest copy and no other register has it.
- Unless a register is restored, its words are forgotten once they may have been changed or freed, if its save may be elsewhere or finished with. A call's own rule counts them as changed already. The save may be elsewhere or finished with in these cases, which last until the whole frame is freed:
  - The register was loaded through an unplaced address. In code that never returns, a pointer that was worked out from just arguments and constants doesn't count, or `load s0, [r0] / call abort` would lose `s0`.
  - Its value was stored through an unplaced address, other than by a `push` after a save.
  - Paths keep its value in different places.
  - It has over four copies in the frame. Only the highest four are remembered.
- Once a register may have been loaded back, its words are forgotten if a moving `sp` may have risen, or at an unplaced store if some register has the value. Any `pop` or load through a moving `sp` may be such a load, unless it's of one of the last eight words that were pushed through it.

### Tracing
- A return address that follows no studied call "doesn't follow a call". One that follows a call that doesn't fit "follows a call to other code".
- Eight frames in a row with nothing saved on the stack "go around in a circle", and the backtrace stops.
- Without `--registers`, more than three frames in a row at one address are folded into one and a count.

### Triage
- Files are taken in the order of their paths' bytes, so `a.dump` and `./a.dump` are two dumps, and groups of one size go by their first dumps. Paths are printed unchanged, even control characters. With no file, it's a mistake in the command line.
- A dump is traced with its program's first usable table, of either kind. A second is neither used nor skipped. A damaged dump is skipped as damaged, whether or not its program has a table.
- Two backtraces have the same *ending* if both are whole, both are cut, or both stop with the same message, apart from its frame number and any address in it. A cut one is followed by `... more frames`, and a stop beyond the cut still makes the exit code 1.
- Only the names beside a table that traces some dump are read. If they're bad, can't be read or are for another program, they're refused with no report, and the first such table's are the ones named. A names file that's given as a FILE is skipped like any other text.
- It keeps in memory one table for each program, one outline for each group, and any dump that came through a pipe.

### Files
- A table is read back and compared each time one is written. One whose neighboring rows have the same rule is refused as damaged, and so is a lean one that gives a place for one of `s0` to `s4`.
- A table usually takes 2 to 3 bytes a row, and a few for each different rule. Each call, and each unbroken stretch of a body, takes 2 to 4 more, by the program's size.
- `show` begins a lean table with `lean table: s0 to s4 are left out`.
- `assemble` begins a names file with a line such as `program 128566948657cf34`, and both kinds of table take the same names. That line may be anywhere, and if there are several, each has to match. One without all 16 digits is a bad line. `trace` checks the names against the table before it checks the dump.
- A command refuses to write over one of its inputs. `run` exits with 0 whether or not the program crashed.

## Limits
These are accepted. In the examples, a `/` stands for a new line.

**A false answer.** README.md lists the cases, and these are examples of them.
- A word is saved until its register is loaded from it for the last time. So a function breaks the convention if it loads `s0` back through a pointer, reuses the word, writes `s0` there again through a pointer, and then restores `s0` from that word. Its code looks like that of an ordinary function with an array.
- In code that never returns, a pointer from the arguments is taken to lead outside the frame. So `s0` is false after `push s0 / set s0, 1 / load s0, [r0] / store r5, [r0] / trap`, if `r0` points to the save.
- A save's word is reused too soon in `push s0 / sub sp, sp, r0 / add sp, sp, r0 / pop r2 / push r1 / move s0, r2`.
- The highest copy is a changed argument in `push s0 / call changes_it / push s0 / set s0, 1`.
- `beq r0, r1, .a / push lr / .a: ret` only returns with the wrong `sp` on one path, so it's trusted.

**A register that's `?`, though its value may be intact.** If it's the return address, the range is unknown.
- A function loads a saved register through a pointer or a moving `sp`, as in `load s0, [r1]`, and makes a call or stores through a pointer. That's fine if the register is restored. But it can get `?` though the function restores it, if the function jumps to one whose `ret` is in an unknown range.
- A function's save may be elsewhere, as above, and it isn't seen to restore the register from the highest copy.
- After a call, a function loads the value from a lower copy, or while another register has it, and then drops the other copies. So `fp` is `?` after `push s1 / push fp / move s1, fp / call g / pop fp / pop s1`, also in any function that it then jumps to.
- A function loads a register back, stores through a pointer, and then changes the register without saving it again.

**A backtrace that stops, though the stack is intact.**
- `start` jumps to a function that's also called, such as an `exit`, or it aligns `sp` and later jumps back to itself.
- A function ends in a `callr` that never returns. The one after it is unknown. If that one then seems to return with `sp` at the wrong offset, the first function's callers lose `sp` too.
- An `addr` names a function that returns with `sp` at the wrong offset. Then `sp` is lost after every `callr`, even if no path reaches that `addr`.
- A `callr` goes to an offset from an `addr`, as into a row of `jump`s, or the code runs off the program's end.
- `sp` is above the frame's base, because the function has popped an argument or made room of a negative size.
- A frame has a fixed size that `or` worked out, and no frame register.
- A function saves `lr` after aligning `sp`. No rule can name that word.
- A function reads its own return address by `load lr, [fp+4]`, makes a call, and then moves `sp` by a varying amount.
- A function pushes `lr` and also keeps it in `s0`, and a callee changes `s0` without saving it.

**Files**
- If `assemble` can't write the names, it has already replaced the program. If a program doesn't crash, `run` leaves any older dump in place.
- Every command but `triage` reads a whole file before it looks at its kind.
- Where two labels share an address, only the last is printed.
- `derive --lean` doesn't say whether the program has code that needs the full table.

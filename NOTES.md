# Notes

## Rules that must always hold
1. Looking up any instruction in the packed table gives exactly the rule that was derived for it, which in a lean table leaves out `s0` to `s4`.
2. A backtrace shows only calls that are really in progress, in order, with their real saved registers, wherever the crash came. That includes halfway through a function's setup or teardown. It holds for code that keeps MACHINE.md's calling convention, and a stack that's intact, apart from the rare code under "Accepted limits" that gets a false register, and so perhaps a false frame.
3. If two paths disagree about the frame and no frame register settles it, that range is marked unknown. If one does settle it, it isn't.
4. A backtrace stops at an unknown range, and says why. It never guesses, and never passes off a part of the chain as the whole.
5. Neighboring rows of a table never have the same rule.
6. A damaged file, or a table for another program, is refused. No program, table or dump makes deriving or tracing crash or go on forever.
7. No backtrace shows a caller whose call doesn't fit the frame below it, whatever the dump holds. README.md says when a call fits.
8. For code that keeps the convention and an intact stack, that check never costs a frame, also through tail jumps, shared code, recursion and `callr`.
9. Every file that `triage` is given is a usable table, a dump in exactly one group, or listed as skipped, and their order never changes the report.
10. Dumps share a group just if their program, cause, outline and ending are the same.
11. In a report, a backtrace that stopped or was cut never looks whole.
12. Every instruction has the same base, return address and `fp` in a lean table as in the full one.
13. A lean table is never taken for a full one, and a register that it leaves out is never taken to be still in place.
14. A full table has the format that it had before there were lean tables, and every table in that format still reads as it did.
15. Names that say they're for one program never label another.
16. An ordinary function gives its return address and saved registers, also if it aligns `sp` or sizes its frame by a register. README.md says which code gets `?`.

## Other rules
- The code that's studied is what can be reached from the entry, by calls, jumps and `addr`. The rest is unknown, as is whatever follows a `call` that can never return.
- The base is given from `sp` if possible, then from `fp`, and then from any other register at a fixed distance from it.
- A value from the function's entry is looked for in a saved register if one still has it, then in the highest word that has it, and then in a scratch register. So a register that's been pushed but not yet changed is `?` if a callee overwrites it without saving it.
- A call, or a store that can't be placed in the frame, may change any word that isn't the only place that has its value, not counting scratch registers. Loading such a word only gives the value back if it's the highest copy and no other register has it.
- An instruction is also unknown if no register is at a fixed distance from the base, or if no one place has the return address on every path. A saved register with no such place is only marked `?`. But code that only runs in the program's first frame is outermost in both cases, and is only unknown where its paths disagree.
- While `sp` is at no fixed distance from the frame, a register's saved word is forgotten once the register may have been loaded from it and `sp` may then have risen. Any `pop` or load through that `sp` may be such a load, unless it's of one of the last eight words that were pushed through it. A store that can't be placed does the same, if a register is known to have the value by then.
- A register is *restored* at an instruction that can lead to a `ret`, if it's known to be in place at every `ret` of that body. Unless it's restored, its words are forgotten once they may have been changed or freed, if it may have been loaded back through an address that can't be placed. A call's own rule counts them as changed already. In code that can't return, a pointer that was worked out from just arguments and constants is taken to lead outside the frame.
- The same goes for a register whose save may be somewhere else: its value was stored through an address that can't be placed, other than by a `push` after a save, or paths keep it in different places, or it has over four copies. Only the highest four are remembered. That lasts until the whole frame is freed.
- After a call to a function that's seen to return with `sp` at the wrong offset, `sp` isn't trusted. Any other function is taken to keep the convention, even one with an unknown range.
- A table's file in which neighboring rows have the same rule is refused as damaged. So is a lean table's that gives a place for one of `s0` to `s4`.
- A table in the first format, which didn't say what each call calls, is refused with exit code 2 and a message that says to derive it again. Programs and dumps have only ever had one format.
- A names file's `program` line may be anywhere in it, and if there are several, each has to match. One without all 16 digits is a bad line. `trace` checks the names against the table, before it checks the dump.
- A return address that follows no studied call "doesn't follow a call". One that follows a call that doesn't fit "follows a call to other code".
- A backtrace counts as whole only if its last frame's base is the top of the stack, or that frame is outermost and has no base that can be recovered. Then nothing shows whether an overwritten return address, whose call fits, has skipped some frames. With a lean table, that includes a start whose base is given from one of `s0` to `s4`, unless it's #0.
- Without `--registers`, more than three frames in a row at one address are folded into one and a count.
- A command refuses to write over one of its inputs. `run` exits with 0 whether or not the program crashed.
- `triage` compares paths by their bytes, so `a.dump` and `./a.dump` are two dumps. It prints those bytes unchanged, even control characters.
- `triage` only reads the names beside a table that traces some dump. Anything that's there and can't be read, such as a folder, is a bad names file. If several are bad, it refuses the one whose table is first. A names file that's given as a FILE is skipped like any other text.
- A second usable table for a program is neither used nor skipped. A damaged dump is skipped as damaged, whether or not its program has a table.
- `triage` with no file is a mistake in the command line, and prints no report.
- `triage` keeps in memory one table for each program, one outline for each group, and any dump that came through a pipe.

### Accepted limits
- The machine is the one in MACHINE.md. No study of code alone can tell where a computed pointer leads, so the tables take it that code keeps the calling convention there.
- A word is saved until its register is loaded from it for the last time, as MACHINE.md says. So a function breaks the convention if it loads `s0` back through a pointer, reuses the word, writes `s0` there again through a pointer, and then restores `s0` from that word. It can get a false value, since its code is that of an ordinary function that reads and writes an array.
- In code that never returns, a pointer from the arguments is taken to lead outside the frame. Otherwise `load s0, [r0] / call abort` would lose `s0`. A function that does load a register back that way, and reuses the word, gets a false value.
- Once `sp` has moved by a varying amount, the code doesn't show which word a `pop` frees. So a word counts as saved until its own register may have been loaded from it for the last time. A function that frees and reuses it sooner gets a false value for that register, as in `push s0 / sub sp, sp, r0 / add sp, sp, r0 / pop r2 / push r1 / move s0, r2`.
- The highest copy in a frame is taken to be the save, once no saved register is known to have the value on every path. If that word is really an argument or a local, and a callee changes it, the value is false, as in `push s0 / call changes_it / push s0 / set s0, 1`.
- A function that only might return with `sp` at the wrong offset is trusted, though it breaks the convention. So after a call to `beq r0, r1, .a / push lr / .a: ret`, a backtrace can show a false frame and count as whole, if the call that it finds happens to fit.
- A function that loads a saved register through a pointer can get `?` though it restores the register, if it jumps to a function whose `ret` is in an unknown range.
- A backtrace stops, truthfully, in these cases, though the stack is intact:
  - `start` jumps to a function that's also called, such as an `exit`. That function is unknown.
  - `start` aligns `sp` and later jumps back to itself.
  - A function ends in a `callr` that never returns. The one after it is unknown. If that one then seems to return with `sp` at the wrong offset, the first function's callers lose `sp` too.
  - An `addr` names a function that returns with `sp` at the wrong offset. Then `sp` is lost after every `callr`, even if no path reaches that `addr`.
  - A `callr` goes to an offset from an `addr`, as into a row of `jump`s, or the code runs off the program's end.
  - A frame has a fixed size that `or` worked out, and no frame register.
  - A function saves `lr` after aligning `sp`. No rule can name that word.
  - A function reads its own return address by `load lr, [fp+4]`, makes a call, and then moves `sp` by a varying amount.
  - A function pushes `lr` and also keeps it in `s0`, and a callee changes `s0` without saving it.
  - `sp` is above the frame's base, because the function has popped an argument or made room of a negative size.
  - The code doesn't show which copy of a value is the save, and the backtrace needs that value. README.md lists the cases.
  - The table is lean, and a caller's base or return address is in one of `s0` to `s4`, or depends on an `fp` that was kept there. Only #0 has those registers, from the dump.
- If `assemble` can't write the names, it has already replaced the program. If a program doesn't crash, `run` leaves any older dump in place.
- Every command but `triage` reads a whole file before it looks at its kind.
- Where two labels share an address, only the last is printed.

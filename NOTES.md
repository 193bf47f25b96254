# Notes

## Open questions about the spec
- The spec invents no machine, and doesn't say where its programs and dumps come from. MACHINE.md describes the one that was chosen, and the command also has an assembler and an emulator for it.
- No study of code alone can tell where a computed pointer leads. The tables take it that code keeps MACHINE.md's calling convention, as a compiler's own tables would.

## Rules that must always hold
1. Looking up any instruction in the packed table gives exactly the rule that was derived for it.
2. A backtrace shows only calls that are really in progress, in order, with their real saved registers, wherever the crash came. That includes halfway through a function's setup or teardown.
3. If two paths disagree about the frame and no frame register settles it, that range is marked unknown. If one does settle it, it isn't.
4. A backtrace stops at an unknown range, and says why. It never guesses, and never passes off a part of the chain as the whole.
5. Neighboring rows of a table never have the same rule.
6. A damaged file, or a table for another program, is refused. No program, table or dump makes deriving or tracing crash or go on forever.

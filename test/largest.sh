#!/bin/sh
# Runs the largest program that the machine allows through every command, and overflows its stack.
set -eu

# Each of 262,143 functions of 16 instructions calls the next, with a frame of 8 bytes.
awk 'BEGIN {
  print "start: call f0"
  for (i = 0; i < 13; i++) print "halt"
  for (f = 0; f < 262143; f++) {
    print "f" f ": push lr\npush s" f % 5 "\nset r0, 2"
    print ".again: addi r0, r0, -1\nbeq r0, r1, .skip\npush r0\npop r2\n.skip: bne r0, r1, .again"
    print "set s" f % 5 ", 1\ncall f" f + 1 "\nadd r0, r0, r1\nadd r0, r0, r1\nadd r0, r0, r1"
    print "pop s" f % 5 "\npop lr\nret"
  }
  print "f262143: set r0, 0\nret"
}' > source

"$PROGRAM" assemble source -o program --names names
"$PROGRAM" derive program -o table 2> summary
grep -q '^4,194,304 instructions' summary
test "$(wc -c < table)" -lt "$(($(wc -c < program) * 3 / 8))"
test "$("$PROGRAM" lookup table 0x100fffc)" = "base=sp+0 return=lr"
test "$("$PROGRAM" list program | wc -l)" -eq 4194304
"$PROGRAM" show table | tail -n 1 | grep -q -- '-0x0100fffc '

# The 131,072nd function fills the stack, and its next push is one too many.
"$PROGRAM" run program -o dump
"$PROGRAM" trace table dump --names names > out
sed -n '2p;3p;$p' out > ends
diff - ends <<END
#0  0x0081000c  f131071+0x14
#1  0x0080ffdc  f131070+0x24
#131072 0x00010000  start
END

# No address repeats, so the outline is that whole backtrace.
ln table app.table
ln names app.names
"$PROGRAM" triage dump ./dump app.table > report
{
  echo "2 dumps of app.table: bad memory address"
  sed 1d out
  printf 'in ./dump\nin dump\n\n2 dumps in 1 group, 0 files skipped\n'
} | cmp - report

# The lean table is smaller, and gives the same backtrace.
"$PROGRAM" derive program -o lean --lean 2> summary
grep -q '^4,194,304 instructions' summary
test "$(wc -c < lean)" -lt "$(wc -c < table)"
"$PROGRAM" show lean | sed 1d | cut -c 24- > lean_rules
"$PROGRAM" show table | cut -c 24- | sed 's/ s[0-4]=[^ ]*//g' | uniq | cmp - lean_rules
"$PROGRAM" trace lean dump --names names | cmp - out

echo halt >> source
if "$PROGRAM" assemble source -o program 2> err; then exit 1; fi
grep -q 'at most 4,194,304 instructions' err

#!/bin/sh
# Takes each example from its source to its backtrace, with the built program, $PROGRAM.
set -eu
examples=$(dirname "$0")/../examples

# Leaves the backtrace, and then the exit code, in the file out.
trace_example() {
  "$PROGRAM" assemble "$examples/$1.s" -o program --names names
  "$PROGRAM" derive program -o /dev/stdout | cat > table
  "$PROGRAM" run program -o dump
  code=0
  "$PROGRAM" trace table dump --names names > out || code=$?
  echo "exit $code" >> out
}

trace_example report
diff - out <<END
division by zero at 0x00010058
#0  0x00010058  average+0xc
#1  0x00010038  report+0x10
#2  0x00010018  main+0x10
#3  0x00010000  start
exit 0
END

"$PROGRAM" derive program -o lean --lean 2> out
"$PROGRAM" lookup table 0x10058 >> out
"$PROGRAM" lookup lean 0x10058 >> out
diff - out <<END
27 instructions in 16 rows and 109 bytes
base=sp+12 return=lr s0=[base-8]
base=sp+12 return=lr
END

trace_example dispute
diff - out <<END
trap at 0x00010018
#0  0x00010018  fail
#1  0x00010014  maybe_push+0xc
stopped at #1: paths disagree about the frame
exit 1
END

"$PROGRAM" assemble "$examples/parity.s" -o parity.program --names parity.names
"$PROGRAM" derive parity.program -o parity.table
mkdir pile && cd pile
"$PROGRAM" run ../parity.program -o full.dump
for n in 10 50 90 130; do "$PROGRAM" run ../parity.program -o $n.dump --steps $n; done
"$PROGRAM" triage ../parity.table *.dump > ../out
cd ..
diff - out <<END
4 dumps of ../parity.table: step limit reached
#0  0x0001000c  even+0x4
#1  0x00010014  odd+0x4
    ... 3 repeated frames
#5  0x00010000  start
in 10.dump
in 130.dump
in 50.dump
and 1 more

1 dump of ../parity.table: bad memory address
#0  0x00010008  even
#1  0x00010014  odd+0x4
#2  0x0001000c  even+0x4
    ... 262,142 repeated frames
#262145 0x00010000  start
in full.dump

5 dumps in 2 groups, 0 files skipped
END

head -c 30 table > short
code=0
"$PROGRAM" trace short dump 2> err || code=$?
test "$code" = 2
echo "unwind: short: it's damaged or incomplete" | diff - err

# Output that can't be written is reported like any other file that can't be used.
for command in "lookup table 0x10000" "show table" "list program" "trace table dump" \
  "triage table dump"; do
  code=0
  "$PROGRAM" $command > /dev/full 2> err || code=$?
  test "$code" = 2
  echo "unwind: standard output: the disk is full" | diff - err
done

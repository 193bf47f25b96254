#!/bin/sh
# Sorts a pile that only the built program can show: many full stacks, pipes and odd paths.
set -eu

printf 'start: call f\nf: push lr\ncall f\n' > source
"$PROGRAM" assemble source -o program --names app.names
"$PROGRAM" derive program -o app.table
"$PROGRAM" run program -o full

# Each of these is a stack overflow of 1 MiB.
mkdir pile
for i in $(seq 1000 1199); do ln full "pile/$i"; done
"$PROGRAM" triage pile/* app.table > out
diff - out <<END
200 dumps of app.table: bad memory address
#0  0x00010004  f
#1  0x00010008  f+0x4
    ... 262,143 repeated frames
#262145 0x00010000  start
in pile/1000
in pile/1001
in pile/1002
and 197 more

200 dumps in 1 group, 0 files skipped
END

# A pipe can only be read once, and a file that never ends is only looked at.
cat full | "$PROGRAM" triage /dev/stdin app.table > out
grep -qx 'in /dev/stdin' out
cat app.table | "$PROGRAM" triage /dev/stdin full > out
grep -qx '1 dump of /dev/stdin: bad memory address' out
code=0
"$PROGRAM" triage /dev/zero > out || code=$?
test "$code" = 2
grep -qx "skipped /dev/zero: it isn't a table or a crash dump" out

# Paths are ordered and printed by their bytes, even if those aren't UTF-8.
low=$(printf '\200')
high=$(printf '\303\251')
ln full "$low"
ln full "$high"
"$PROGRAM" triage "$high" "$low" app.table > out
sed -n 6,7p out > listed
printf 'in %s\n' "$low" "$high" | cmp - listed

# The names are found outside the working folder too.
here=$PWD
(cd pile && "$PROGRAM" triage 1000 "$here/app.table") > out
grep -qx '#0  0x00010004  f' out

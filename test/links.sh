#!/bin/sh
# Tries the built program, $PROGRAM, on real symbolic and hard links. It starts in an empty folder.
set -eux

# Runs the program, expects the exit code that's given first, and leaves the output in `report`.
run() {
  expected=$1
  shift
  code=0
  "$PROGRAM" "$@" > report || code=$?
  test "$code" = "$expected"
}

mkdir -p in/2026 elsewhere
echo '<a/>' > in/2026/a.xml
echo '<a><b/></a>' > elsewhere/b.xml

# Links that stay in the folder hide nothing, and no sample counts twice.
ln -s 2026 in/latest
ln -s .. in/2026/top
run 0 learn in -o schema --rare 0
test "$(cat report)" = 'Learned from 1 of 1 file.'

# Neither command passes over a link to another folder.
ln -s ../elsewhere in/more
run 1 learn in -o schema --rare 0
test "$(cat report)" = "in/more: left out, as it can't be read: the link leads out of the folder
Learned from 1 of 2 files."
run 1 check schema in
test "$(cat report)" = "in/more: can't be read: the link leads out of the folder
1 of 2 files passed."

# A link is followed if it's an operand, or stays inside one, whatever the order of the operands.
rm in/2026/top
echo '<a><c/></a>' > outside
echo '<a><d/></a>' > in/above
ln -s ../outside in/away.xml
ln -s ../above in/2026/up.xml
run 0 learn in/2026 in in/more in/away.xml -o schema --rare 0
test "$(cat report)" = 'Learned from 4 of 4 files.'
run 0 learn in/away.xml in/more/ in in/2026 -o reversed
cmp schema reversed

# No other name for a sample lets the schema replace it, even if the sample itself is left out.
printf '\377\376\n\000<\000a\000' > elsewhere/cut.xml
ln -s in/2026/a.xml symbolic
ln -s symbolic chained
ln in/2026/a.xml hard
ln -s elsewhere/b.xml behind
ln -s elsewhere/cut.xml broken
before=$(cksum in/2026/a.xml hard in/above outside elsewhere/*)

refused() {
  run 2 learn "$@" 2> errors
  grep -q "^xmlschema: the schema can't be saved over a sample" errors
}

for out in symbolic chained hard; do
  refused in/2026/a.xml -o $out
  refused symbolic -o $out
done

for out in symbolic chained hard in/above outside behind broken; do refused in -o $out; done
test "$(cksum in/2026/a.xml hard in/above outside elsewhere/*)" = "$before"

# A link to an old schema, or to standard output, is still written.
ln -s schema current
run 1 learn in -o current
test -L current
grep -q '^# Learned from 2 files' schema
run 1 learn in -o /dev/stdout
grep -q '^document$' report
"$PROGRAM" learn in -o /dev/stdout | grep '^document$'

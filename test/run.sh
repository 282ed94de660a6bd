#!/bin/sh
# Runs the built program, $PROGRAM, on real files. It starts in an empty folder.
set -eu

mkdir in
echo '<a><b>1</b></a>' > in/a.xml
test "$("$PROGRAM" learn in -o schema --rare 0)" = 'Learned from 1 of 1 file.'
grep -q '^  b  integer' schema
test "$("$PROGRAM" check schema in)" = '1 of 1 file passed.'

# What can't be read is reported, and doesn't stop the rest.
echo '<a><secret/></a>' > outside.xml
ln -s ../outside.xml in/away.xml
ln -s nowhere in/dangling.xml
ln -s loop.xml in/loop.xml
mkfifo in/pipe.xml
code=0
"$PROGRAM" learn in -o schema --rare 0 > report || code=$?
cat report
test "$code" = 1
test "$(grep -c "left out, as it can't be read" report)" = 4
grep -q 'Learned from 1 of 5 files.' report

# A schema that's written to standard output can be used.
"$PROGRAM" learn in/a.xml -o /dev/stdout > printed
"$PROGRAM" check printed in/a.xml

# Wherever the schema goes, it's the same, and none of the report is mixed into it or lost.
echo '<a>' > cut.xml
learn_to() { "$PROGRAM" learn in/a.xml cut.xml -o "$1" || test $? = 1; }
learn_to schema > report
ln -s /dev/stdout link
for out in /dev/stdout /dev/fd/1 link; do
  learn_to $out > printed 2> errors
  cmp printed schema
  cmp errors report
  learn_to $out 2> errors | cmp - schema
  cmp errors report
done

learn_to /dev/stderr > printed 2> errors
cmp errors schema
cmp printed report

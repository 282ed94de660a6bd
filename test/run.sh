#!/bin/sh
# Runs the built program, $PROGRAM, on real files. It starts in an empty folder.
set -eu

mkdir in
echo '<a><b>1</b></a>' > in/a.xml
test "$("$PROGRAM" learn in -o schema --rare 0)" = 'Learned from 1 of 1 file.'
grep -q '^  b  integer' schema
test "$("$PROGRAM" check schema in)" = '1 of 1 file passed.'

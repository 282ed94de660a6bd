#!/bin/sh
# Runs the built program, $PROGRAM, on real files. It starts in an empty folder.
set -eu

echo '<a><b/></a>' > a.xml
test "$("$PROGRAM" a.xml)" = '2 elements'

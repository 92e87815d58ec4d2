#!/bin/sh
# Tries the built program, $PROGRAM, on real files. It runs in an empty folder.
set -eu

mkdir course
echo 'supervisor,limit' > course/supervisors.csv
echo 'project,supervisor,minimum,places' > course/projects.csv
echo 'supervisor,student,rank' > course/rankings.csv
{ echo student; seq 50; } > course/choices.csv
cp -R course other

# Separate draws are random.
"$PROGRAM" draw course
"$PROGRAM" draw other
test "$(wc -l < course/lottery.csv)" -eq 51
if cmp -s course/lottery.csv other/lottery.csv; then echo 'two draws gave the same order'; exit 1; fi

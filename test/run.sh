#!/bin/sh
# Tries the built program, $PROGRAM, on real files. It runs in an empty folder.
set -eu

mkdir course
echo 'supervisor,limit' > course/supervisors.csv
echo 'project,supervisor,minimum,places' > course/projects.csv
echo 'supervisor,student,rank' > course/rankings.csv
{ echo student; seq 46; printf '%s\n' .. ../up .git/x Zoë; } > course/choices.csv
cp -R course other

# Separate draws are random.
"$PROGRAM" draw course
"$PROGRAM" draw other
test "$(wc -l < course/lottery.csv)" -eq 51
if cmp -s course/lottery.csv other/lottery.csv; then echo 'two draws gave the same order'; exit 1; fi

# Every student gets a letter inside the folder, whatever their name, and only the owner can read it.
umask 022
"$PROGRAM" place course --letters letters > groups
test "$(ls letters | wc -l)" -eq 50
test "$(ls -l letters | grep -c '^-rw-------')" -eq 50
ls -ld letters | grep -q '^drwx------'
"$PROGRAM" explain course ../up | cmp - 'letters/%2e.%2fup.txt'

# Names that are too long for a file still get a letter each, even if they differ only at the end.
printf '%0300d\n' 1 2 >> course/choices.csv
"$PROGRAM" draw course
"$PROGRAM" place course --letters long > groups
test "$(ls long | wc -l)" -eq 52
for last_digit in 1 2; do
  name=$(printf '%0300d' "$last_digit")
  "$PROGRAM" explain course "$name" | cmp - "$(grep -l "for $name" long/*)"
done

# A link to nothing is a file that can't be read, and not one that's absent.
for file in lottery.csv withdrawn.csv published.csv; do
  cp -R other linked
  ln -sf gone.csv "linked/$file"
  for command in draw place publish explain vacancies; do
    status=0
    "$PROGRAM" "$command" linked > printed 2> errors || status=$?
    test "$status" -eq 2
    test ! -s printed
    grep -q "$file" errors
    test ! -e linked/published.csv
  done
  rm -r linked
done

#!/bin/sh
# Runs the built program, $PROGRAM, on the example. It starts in an empty folder.
set -eu

examples=$(dirname "$0")/../examples
cp "$examples/courses.csv" "$examples/rules.txt" .

"$PROGRAM" courses.csv rules.txt --as-of 2027-01-06 > out
diff "$examples/report.txt" out

# The README shows the example just as it is.
for file in courses.csv rules.txt report.txt; do
  case "$(cat "$examples/../README.md")" in
    *"$(cat "$examples/$file")"*) ;;
    *) echo "README.md doesn't show $file" >&2; exit 1 ;;
  esac
done

# The files are in the wrong order.
code=0
"$PROGRAM" rules.txt courses.csv --as-of 2027-01-06 > out 2> err || code=$?
[ "$code" = 1 ]
[ ! -s out ]
grep -qF "rules.txt:1: the header has no 'course' column" err

# The report can't be written.
if [ -w /dev/full ]; then
  code=0
  "$PROGRAM" courses.csv rules.txt --as-of 2027-01-06 > /dev/full 2> err || code=$?
  [ "$code" = 3 ]
  grep -qF "the output is incomplete" err
fi

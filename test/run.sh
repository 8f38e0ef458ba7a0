#!/bin/sh
# Runs the built program, $PROGRAM, with its C module. It starts in an empty folder.
set -eu

printf 'abc€def' | "$PROGRAM" split --basic-single 6 --basic-multi 4 > out
diff - out <<'END'
3 parts, 8 basic units (old estimate: 2 parts)
1 [3] "abc"
2 [4] "€de"
3 [1] "f"
END

example=$(dirname "$0")/../example
"$PROGRAM" report "$example/templates.csv" "$example/samples.csv" \
  --price 0.045 --approved "$example/approved.csv" > out
diff "$example/report.txt" out

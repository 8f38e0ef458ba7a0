#!/bin/sh
# Runs the built program, $PROGRAM, with its C module. It starts in an empty folder.
set -eu

printf 'abc€def' | "$PROGRAM" split --basic-single 6 --basic-multi 4 > out
diff - out <<'END'
3 parts, 8 basic units (old estimate: 2 parts)
1 [3] "abc"
2 [4] "€de"
3 [1] "f"
END

example=$(dirname "$0")/../example
"$PROGRAM" report "$example/templates.csv" "$example/samples.csv" \
  --price 0.045 --approved "$example/approved.csv" > out
diff "$example/report.txt" out

revise() {
  "$PROGRAM" revise "$example/templates.csv" "$example/samples.csv" \
    --price 0.045 --approved "$example/approved.csv" --out "$1"
}

revise new.csv > out
diff "$example/revise.txt" out
grep -qF 'pickup,pt,"Ola {name}, a sua encomenda {reference} ja esta disponivel' new.csv

expect_exit() {
  status=0
  revise "$2" > out 2> error || status=$?
  test "$status" = "$1"
  test ! -s out
  grep -qF "$2" error
}

mkdir folder
ln -s nowhere broken
for taken in new.csv folder broken; do expect_exit 2 "$taken"; done
expect_exit 3 missing/new.csv
test ! -e nowhere

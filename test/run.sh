#!/bin/sh
# Tests the output and exit codes of the built program, $PROGRAM. It runs in an empty folder.
set -eu

# Runs a command, saves what it prints in the files out and err, and checks its exit code.
expect_exit() {
  expected_code=$1
  shift
  code=0
  "$@" > out 2> err || code=$?
  if [ "$code" != "$expected_code" ]; then
    echo "$*: expected exit code $expected_code, but got $code: $(cat err)"
    exit 1
  fi
}

expect_text() {
  grep -qF -- "$2" "$1" || { echo "expected '$2' in $1, but got: $(cat "$1")"; exit 1; }
}

printf 'units: miles\nAyr 100\nBath\n' > chart
printf 'units: km\nAyr\n160.9  Bath\n' > expected
expect_exit 0 "$PROGRAM" merge --units km chart
diff expected out

expect_exit 2 "$PROGRAM" merge missing
expect_text err 'no such file or folder'

expect_exit 3 sh -c '"$0" merge chart >&-' "$PROGRAM"
expect_text err 'the output is incomplete'

# A line break in a file's name mustn't end the comment that cites it.
odd_name=$(printf 'two\nlines')
printf 'units: miles\nAyr 200\nBath\n' > "$odd_name"
expect_exit 0 "$PROGRAM" merge chart "$odd_name"
mv out merged
expect_exit 1 "$PROGRAM" check merged
cat > expected <<'END'
? Ayr to Bath: marked as in doubt in the chart
    100 mi in merged line 3

Checked 1 distance among 2 towns: 1 to look up again.
END
diff expected out

expect_exit 0 "$PROGRAM" --help
expect_text out usage

#!/bin/sh
# Tests the output and exit codes of the built program, $PROGRAM. It runs in an empty folder.
set -eu

# Runs a command, saves what it prints in the files out and err, and checks its exit code.
expect_exit() {
  expected_code=$1
  shift
  code=0
  "$@" > out 2> err || code=$?
  if [ "$code" != "$expected_code" ]; then
    echo "$*: expected exit code $expected_code, but got $code: $(cat err)"
    exit 1
  fi
}

expect_text() {
  grep -qF -- "$2" "$1" || { echo "expected '$2' in $1, but got: $(cat "$1")"; exit 1; }
}

cat > arrows.txt <<'END'
items 골드 화살
discount 길드할인 10%, round total floor
shop 구매
  pay 3 골드, 길드할인
  get 1 화살
shop 판매
  pay 1 화살
  get 2.5 골드, round floor
END

expect_exit 1 "$PROGRAM" check arrows.txt
expect_text out 'Replay: leaks replay arrows.txt 구매:1x2 판매:2'

expect_exit 0 "$PROGRAM" check arrows.txt --max-batch 1
expect_text out 'No leaks found'

expect_exit 1 "$PROGRAM" replay arrows.txt 구매:1x2 판매:2
expect_text out 'Result: +1 골드. This is a leak.'

# The first name is 경제.txt in CP949.
for name in "$(printf '\260\346\301\246.txt')" "$(printf 'two\nlines.txt')"; do
  cp arrows.txt "$name"
  expect_exit 1 "$PROGRAM" check "$name"
  expect_exit 1 bash -c "$(sed -n 's/^  Replay: leaks /"$PROGRAM" /p' out)"
  expect_text out 'Result: +1 골드. This is a leak.'
done

expect_exit 0 "$PROGRAM" fix arrows.txt --write fixed.txt
expect_exit 0 "$PROGRAM" check fixed.txt

mkdir folder
ln -s nowhere broken
ln -s arrows.txt link
for name in fixed.txt folder broken link /dev/null; do
  expect_exit 2 "$PROGRAM" fix arrows.txt --write "$name"
  expect_text err "$name already exists"
done
test ! -e nowhere

expect_exit 3 "$PROGRAM" fix arrows.txt --write missing/fixed.txt
expect_exit 3 "$PROGRAM" fix arrows.txt --write arrows.txt/fixed.txt

expect_exit 2 "$PROGRAM" replay missing 구매:1
expect_text err 'no such file or folder'

expect_exit 0 "$PROGRAM" --help
expect_text out usage

# What the shell scripts share. Each starts in an empty folder, with the built program in $PROGRAM.
set -eu
top=$PWD
err=$top/err
# Every run gets these first. A script may change them.
options='--epoch 1000000000 --quiet 100ms'

fail() { { echo "$*"; cat "$err"; } >&2; exit 1; }

# Goes to a new folder, which has an empty tree `out`.
start_afresh() { cd "$(mktemp -d "$top/case.XXXXXX")"; mkdir out; }

tool() { timeout -k 5 120 "$PROGRAM" $options "$@"; }

# Takes an exit code and the tool's arguments. This leaves standard error to its caller.
exits_with() {
  expected_code=$1
  shift
  code=0
  tool "$@" || code=$?
  [ "$code" = "$expected_code" ]
}

# The same, but it keeps the messages in $err, and any other code fails the script.
expect_exit() { exits_with "$@" 2> "$err" || fail "got exit code $code, and expected $*"; }

expect_message() { grep -qF -- "$1" "$err" || fail "it didn't say $1"; }

# Takes the exit code, the output and a part of the messages to expect, and then the tool's arguments.
expect_run() {
  expected_code=$1 expected_output=$2 message=$3
  shift 3
  output=$(expect_exit "$expected_code" "$@") || exit 1
  [ "$output" = "$(printf "$expected_output")" ] || fail "$*: printed $output"
  expect_message "$message"
}

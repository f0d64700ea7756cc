# The checks that the scripts here share. It has no #! line, so it isn't run as a test itself.

fail() {
  echo "$1"
  exit 1
}

# Runs a command, saves what it prints in the files out and err, and checks its exit code.
expect_exit() {
  expected_code=$1
  shift
  code=0
  "$@" > out 2> err || code=$?

  # A command may have 100,000 arguments, so only its start is shown.
  [ "$code" = "$expected_code" ] ||
    fail "$(printf %.200s "$*"): expected exit code $expected_code, but got $code: $(cat err)"
}

# Checks that a file has some text in it.
expect_text() {
  grep -qF -- "$2" "$1" || fail "expected '$2' in $1, which ends: $(tail -n 3 "$1")"
}

# Checks that one of the lines in out is just this.
expect_line() {
  grep -qxF -- "$1" out || fail "expected the line '$1' in out, which ends: $(tail -n 3 out)"
}

expect_same() {
  [ "$1" = "$2" ] || fail "expected '$1', but got '$2'"
}

# What the scripts share. It has no #! line, so it isn't run as a test.

fail() {
  echo "$*"
  exit 1
}

# Takes an exit code, and a command for the site. Both of its streams are left in `out`.
expect_exit() {
  expected_code=$1
  shift
  code=0
  "$PROGRAM" site "$@" > out 2>&1 || code=$?
  [ "$code" = "$expected_code" ] || fail "$*: exit code $code: $(cat out)"
}

# Repeats a command until it succeeds, for up to `patience` seconds.
patience=10
eventually() {
  for _ in $(seq $((patience * 20))); do
    if "$@"; then return; fi
    sleep 0.05
  done
  fail "never became true: $*"
}

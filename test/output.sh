#!/bin/sh
# Checks what becomes of the output of real checks, and of what they leave running.
set -eu

eventually() {
  for _ in $(seq 400); do
    if "$@"; then return; fi
    sleep 0.05
  done
  echo "never became true: $*"
  exit 1
}

expect_file() { [ "$(xargs < "$1")" = "$2" ] || { echo "$1 has: $(cat "$1")"; exit 1; }; }

# Makes this shell line the check after the flip. It runs in this folder, and may `await FILE`.
check() {
  echo 'await() { for _ in $(seq 400); do [ -e "$1" ] || sleep 0.05; done; }' > check
  echo "$1" >> check
}

# Runs a command whose reader leaves after one line.
into_head() {
  rm -f closed
  { code=0; "$PROGRAM" site "$@" 2>&1 || code=$?; echo "$code" > code; } |
    { head -1 > /dev/null; exec <&-; touch closed; }
}

mkdir build site
echo '{"checks_after": ["cd $FLIP_SITE/.. && . ./check"]}' > site/flip.json
check true
"$PROGRAM" site deploy build 2> err

check 'await closed; echo restarting; echo $FLIP_RELEASE >> restarts'
into_head deploy build
expect_file code 0
into_head rollback
expect_file code 0
expect_file restarts '2 1'

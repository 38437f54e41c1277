#!/bin/sh
# Checks what becomes of the output of real checks, and of what they leave running.
set -eu
. "$(dirname "$0")/helpers.sh"
patience=20

expect_file() { [ "$(xargs < "$1")" = "$2" ] || fail "$1 has: $(cat "$1")"; }

# Makes this shell line the check after the flip. It runs in this folder, and may `await FILE`.
check() {
  echo 'await() { for _ in $(seq 400); do [ -e "$1" ] || sleep 0.05; done; }' > check
  echo "$1" >> check
}

# Runs a command whose reader leaves after one line.
into_head() {
  rm -f closed
  { code=0; "$PROGRAM" site "$@" 2>&1 || code=$?; echo "$code" > code; } |
    { head -1 > /dev/null; exec <&-; touch closed; }
}

mkdir build site
echo '{"checks_after": ["cd $FLIP_SITE/.. && . ./check"]}' > site/flip.json
check true
"$PROGRAM" site deploy build 2> err

check 'await closed; echo restarting; echo $FLIP_RELEASE >> restarts'
into_head deploy build
expect_file code 0
into_head rollback
expect_file code 0
expect_file restarts '2 1'

# What a check prints appears while it runs, on its own stream. So do the command's messages.
check 'printf early; printf warning >&2; await seen'
"$PROGRAM" site deploy build > out 2> err &
eventually grep -q early out
eventually grep -q warning err
touch seen
wait $!
expect_file out early
grep -q 'flipped to release' err

# With both streams in one file, every line is in order, and what the file had stays.
check 'for n in $(seq 200); do echo "$n"; echo "$n" >&2; done; echo last > /dev/stderr'
"$PROGRAM" site rollback > out 2>&1
tail -n +3 out > printed
expect_file printed "$(seq 200 | sed p | xargs) last"
check 'echo check'
{ echo before; "$PROGRAM" site deploy build 2> err; echo after; } > out
expect_file out 'before check after'

# What a check leaves running isn't waited for, and can print later, to a reader or to nobody.
check '(await ended; seq 100000 && seq 100000 >&2 && echo end && touch survived) &'
"$PROGRAM" site deploy build > out 2> err
expect_file out ''
touch ended
eventually grep -q end out
eventually grep -q 100000 err
eventually test -e survived
rm ended survived
into_head deploy build
expect_file code 0
touch ended
eventually test -e survived

# One that never stops printing doesn't hold the command up.
check 'timeout 20 yes & echo $! > noisy'
"$PROGRAM" site deploy build > /dev/null 2> err
kill "$(cat noisy)"

# It also outlives a kill during a later check.
mkdir killed
cat > killed/flip.json <<'END'
{"checks_before": ["cd $FLIP_SITE/.. && . ./check"], "checks_after": ["sleep 20"]}
END
rm ended survived
check '(await ended; echo late && touch survived) &'
"$PROGRAM" killed deploy build > out 2> err &
eventually test -L killed/current
kill -9 $!
wait $! 2> /dev/null || true
touch ended
eventually grep -q late out
eventually test -e survived

# A reader that only starts after the command has ended still gets everything, in order.
rm ended
check 'seq 500000; (await ended; echo 500001) &'
{ "$PROGRAM" site deploy build 2> err; touch ended; } | { eventually test -e ended; cat > out; }
seq 500001 | cmp - out

# Past 256 MiB, it loses the oldest.
rm ended
check 'head -c 300000000 /dev/zero; echo end'
{ "$PROGRAM" site deploy build 2> err; touch ended; } |
  { eventually test -e ended; tail -c +$((256 * 1024 * 1024 - 65536)) > out; }
[ "$(wc -c < out)" -le 200000 ]
[ "$(tail -c 4 out)" = end ]

#!/bin/sh
# Runs the built program with a real shell, real links and real signals.
set -eu
. "$(dirname "$0")/helpers.sh"

expect_live() { [ "$(cat site/current/version)" = "$1" ] || fail "$1 isn't live"; }

# Writes a build whose check after the flip runs this shell line.
build() {
  echo "$1" > build/version
  printf '#!/bin/sh\n%s\n' "$2" > build/smoke
  chmod +x build/smoke
}

is_running() { grep -qs '^State:.[^Z]' "/proc/$(cat "$1")/status"; }
has_ended() { ! is_running "$1"; }

configure() {
  cat > site/flip.json <<END
{
  "shared": ["public/uploads"],
  "checks_before": ["test -d public/uploads/", "test \$PWD = \$FLIP_SITE/releases/\$FLIP_RELEASE"],
  "checks_after": ["cmp version \$FLIP_SITE/current/version", "./smoke"],
  "check_timeout_seconds": $1,
  "keep": 1
}
END
}

# The uploads are outside the site, as they would be on another disk.
mkdir -p build disk site/shared/public
ln -s "$PWD/disk" site/shared/public/uploads
echo cat > disk/cat.png
configure 60

# Odd names and links are copied as they are, and a check's output is shown.
echo odd > "build/$(printf 'not-utf8-\377 \n.txt')"
ln -s /nowhere build/dangling
build one 'echo from the check'
expect_exit 0 deploy build
grep -q 'from the check' out
diff -r --no-dereference -x public build site/current/

# A server that a check starts keeps running, and doesn't hold the site's lock.
build two '[ -e ../../server ] || { sleep 60 > /dev/null 2>&1 & echo $! > ../../server; }'
expect_exit 0 deploy build
expect_exit 0 recover
is_running site/server
kill "$(cat site/server)"

# A check that hangs is ended with all that it started, and the link goes back.
configure 2
build hangs 'sleep 60 & echo $! > ../../hung; wait'
expect_exit 1 deploy build
expect_live two
eventually has_ended site/hung
configure 60

# A kill ends the check too, and the next run finishes the trial.
build three '[ -e ../../killed ] || { sleep 60 & echo $! > ../../killed; wait; }'
"$PROGRAM" site deploy build > /dev/null 2>&1 &
deploying=$!
eventually test -s site/killed
expect_exit 2 rollback
kill -9 "$deploying"
wait "$deploying" 2> /dev/null || true
eventually has_ended site/killed
expect_exit 0 recover
grep -q 'release 4 is proven' out

# Pruning spares release 1, which an upload links to, and the uploads.
ln -s "$PWD/site/releases/1/version" disk/first
expect_exit 0 prune
[ "$(ls site/releases | xargs)" = '1 2 4' ]
rm disk/first

# So does the longest chain of links that Linux follows, though its names aren't UTF-8.
odd=$(printf 'odd-\377')
mkdir "$odd"
ln -s "../$odd/2" "disk/$odd"
for step in $(seq 2 39); do ln -s $((step + 1)) "$odd/$step"; done
ln -s ../site/releases/1/version "$odd/40"
expect_exit 0 prune
[ "$(cat "disk/$odd")" = one ]
rm "disk/$odd"

expect_exit 0 prune
[ "$(ls site/releases | xargs)" = '2 4' ]

expect_exit 0 rollback
expect_live two
[ "$(cat site/current/public/uploads/cat.png)" = cat ]

#!/bin/sh
# Deploys and rolls back while a shared file is saved by a rename, as fast as that can be done. A
# real disk gives a new file the inode of one that has just gone, which the simulated one doesn't.
set -eu
. "$(dirname "$0")/helpers.sh"

mkdir -p build site/shared
echo Hello > build/index.html
echo old > site/shared/state.json
echo '{"shared": ["state.json"], "keep": 2}' > site/flip.json
"$PROGRAM" site deploy build 2> log

timeout 300 python3 -c '
import os
while True:
    for name in "state.json", "other.json":
        open("site/shared/new", "w").close()
        os.rename("site/shared/new", "site/shared/" + name)
' &
trap 'kill $!' EXIT

# Pruning only warns if it can't finish, so the exit code wouldn't show that.
expect_finished() {
  expect_exit "$@"
  if grep -q unfinished out; then fail "$*: $(cat out)"; fi
}

for _ in $(seq 100); do
  expect_finished 0 deploy build
  expect_finished 0 deploy build
  expect_finished 0 rollback
done

echo '{"shared": ["state.json"], "checks_before": ["ln -sf ../../shared/other.json state.json"]}' \
  > site/flip.json
for _ in $(seq 100); do expect_finished 1 deploy build; done

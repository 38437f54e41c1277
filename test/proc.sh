#!/bin/sh
# Prunes with links into the real /proc, which the program isn't allowed to look through.
set -eu

mkdir -p build site/shared/log
echo Hello > build/index.html
echo '{"keep": 1, "shared": ["log"]}' > site/flip.json
ln -s /dev/stdout site/shared/log/app.log
for _ in 1 2 3 4 5; do "$PROGRAM" site deploy build 2> log; done
[ "$(ls site/releases | xargs)" = '4 5' ] || { cat log; exit 1; }
"$PROGRAM" site prune

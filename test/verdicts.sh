#!/bin/sh
# Checks the exit code and the output when real checks cut a shared path, or fail a first release.
set -eu

new_site() {
  rm -rf build site
  mkdir -p build site/shared
  echo Hello > build/index.html
}

# Takes the command, its exit code, its output with a comma after each line, and part of its errors.
expect() {
  code=0
  "$PROGRAM" site $1 > out 2> err || code=$?
  if [ "$code" = "$2" ] && [ "$(tr '\n' , < out)" = "$3" ] && grep -qF "$4" err; then return; fi
  echo "$1: exit code $code: $(cat out err)"
  exit 1
}

new_site
mkdir site/shared/uploads
echo meow > site/shared/uploads/cat
echo '{"shared": ["uploads"], "checks_before": ["rm -rf uploads; mkdir uploads; echo checked"],
  "checks_after": ["echo live"]}' > site/flip.json
expect 'deploy build' 1 checked, uploads

new_site
echo '{"checks_after": ["echo live $FLIP_RELEASE"]}' > site/flip.json
expect 'deploy build' 0 'live 1,' proven
echo yes > build/cut
mkdir -p site/shared/public/uploads
echo meow > site/shared/public/uploads/cat
echo '{"shared": ["public/uploads"], "checks_after": ["echo live $FLIP_RELEASE",
  "cat public/uploads/cat", "test ! -e cut || rm public/uploads"]}' > site/flip.json
expect 'deploy build' 1 'live 2,meow,live 1,meow,' public/uploads

new_site
echo old > build/.env
echo '{"checks_after": ["cat .env"]}' > site/flip.json
expect 'deploy build' 0 old, proven
echo new > site/shared/.env
echo '{"shared": [".env"], "checks_after": ["cat .env"]}' > site/flip.json
expect 'deploy build' 0 new, proven
expect rollback 3 old, .env

new_site
echo '{"checks_after": ["echo down; false"]}' > site/flip.json
expect 'deploy build' 3 down, 'no proven release'
expect recover 3 '' rejected

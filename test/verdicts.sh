#!/bin/sh
# Checks the exit code and the output when real checks cut a shared path or fail a first release, and
# when several releases are backed out.
set -eu

new_site() {
  rm -rf build site
  mkdir -p build site/shared
  echo Hello > build/index.html
}

# Takes the command, its exit code, its output with a comma after each line, and part of its errors.
# If that part is empty, there mustn't be any.
expect() {
  code=0
  "$PROGRAM" site $1 > out 2> err || code=$?
  if [ "$code" = "$2" ] && [ "$(tr '\n' , < out)" = "$3" ]; then
    if [ -n "$4" ]; then grep -qF "$4" err && return; else [ -s err ] || return 0; fi
  fi
  echo "$1: exit code $code: $(cat out err)"
  exit 1
}

new_site
mkdir site/shared/uploads
echo meow > site/shared/uploads/cat
echo '{"shared": ["uploads"], "checks_before": ["rm -rf uploads; mkdir uploads; echo checked"],
  "checks_after": ["echo live"]}' > site/flip.json
expect 'deploy build' 1 checked, uploads

new_site
echo '{"checks_after": ["echo live $FLIP_RELEASE"]}' > site/flip.json
expect 'deploy build' 0 'live 1,' proven
echo yes > build/cut
mkdir -p site/shared/public/uploads
echo meow > site/shared/public/uploads/cat
echo '{"shared": ["public/uploads"], "checks_after": ["echo live $FLIP_RELEASE",
  "cat public/uploads/cat", "test ! -e cut || rm public/uploads"]}' > site/flip.json
expect 'deploy build' 1 'live 2,meow,live 1,meow,' public/uploads

new_site
echo old > build/.env
echo '{"checks_after": ["cat .env"]}' > site/flip.json
expect 'deploy build' 0 old, proven
echo new > site/shared/.env
echo '{"shared": [".env"], "checks_after": ["cat .env"]}' > site/flip.json
expect 'deploy build' 0 new, proven
expect rollback 3 old, .env

new_site
echo '{"checks_after": ["echo down; false"]}' > site/flip.json
expect 'deploy build' 3 down, 'no proven release'
expect recover 3 '' rejected

new_site
echo '{"checks_after": ["echo restart $FLIP_RELEASE"], "keep": 7}' > site/flip.json
for number in $(seq 7); do expect 'deploy build' 0 "restart $number," proven; done
rm -r site/current site/releases/2
expect 'reject 7' 0 'restart 6,' hand
expect 'reject 4 99' 2 '' 99
expect 'reject 5 7 --reason overcharges' 0 '' overcharges
expect 'rollback --to 3 --dry-run' 0 'reject: 6,reject: 4,live: 3,rollback target: 1,' ''
expect 'rollback --to 3' 0 'restart 3,' 'rolled back'
expect 'rollback --to 3' 0 '' ''
expect 'reject 3 1' 2 '' proven
expect 'reject 3 3' 0 'restart 1,' target

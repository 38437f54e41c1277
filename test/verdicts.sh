#!/bin/sh
# Checks the exit code and the output when real checks cut a shared path or fail a first release,
# when several releases are backed out, when releases expire, and when a site has been damaged.
set -eu

new_site() {
  rm -rf build site
  mkdir -p build site/shared
  echo Hello > build/index.html
}

# Takes the command, its exit code, its output with a comma after each line, and part of its errors.
# If that part is empty, there mustn't be any.
expect() {
  code=0
  "$PROGRAM" site $1 > out 2> err || code=$?
  if [ "$code" = "$2" ] && [ "$(tr '\n' , < out)" = "$3" ]; then
    if [ -n "$4" ]; then grep -qF "$4" err && return; else [ -s err ] || return 0; fi
  fi
  echo "$1: exit code $code: $(cat out err)"
  exit 1
}

new_site
mkdir site/shared/uploads
echo meow > site/shared/uploads/cat
echo '{"shared": ["uploads"], "checks_before": ["rm -rf uploads; mkdir uploads; echo checked"],
  "checks_after": ["echo live"]}' > site/flip.json
expect 'deploy build' 1 checked, uploads

new_site
echo '{"checks_after": ["echo live $FLIP_RELEASE"]}' > site/flip.json
expect 'deploy build' 0 'live 1,' proven
echo yes > build/cut
mkdir -p site/shared/public/uploads
echo meow > site/shared/public/uploads/cat
echo '{"shared": ["public/uploads"], "checks_after": ["echo live $FLIP_RELEASE",
  "cat public/uploads/cat", "test ! -e cut || rm public/uploads"]}' > site/flip.json
expect 'deploy build' 1 'live 2,meow,live 1,meow,' public/uploads

new_site
echo old > build/.env
echo '{"checks_after": ["cat .env"]}' > site/flip.json
expect 'deploy build' 0 old, proven
echo new > site/shared/.env
echo '{"shared": [".env"], "checks_after": ["cat .env"]}' > site/flip.json
expect 'deploy build' 0 new, proven
expect rollback 3 old, .env

new_site
echo '{"checks_after": ["echo down; false"]}' > site/flip.json
expect 'deploy build' 3 down, 'no proven release'
expect recover 3 '' rejected

new_site
echo '{"checks_after": ["echo restart $FLIP_RELEASE"], "keep": 7}' > site/flip.json
for number in $(seq 7); do expect 'deploy build' 0 "restart $number," proven; done
rm -r site/current site/releases/2
expect 'reject 7' 0 'restart 6,' hand
expect 'reject 4 99' 2 '' 99
expect 'reject 5 7 --reason overcharges' 0 '' overcharges
expect 'rollback --to 3 --dry-run' 0 'reject: 6,reject: 4,live: 3,rollback target: 1,' ''
expect 'rollback --to 3' 0 'restart 3,' 'rolled back'
expect 'rollback --to 3' 0 '' ''
expect 'reject 3 1' 2 '' proven
expect 'reject 3 3' 0 'restart 1,' target

# Takes each release's state and day, as in proven:2012-03-01, and gives it a folder.
write_history() {
  number=0 entries=
  for release; do
    number=$((number + 1))
    mkdir -p site/.flip "site/releases/$number"
    echo "$number" > "site/releases/$number/index.html"
    entries="$entries{\"number\": $number, \"state\": \"${release%:*}\", \"source\": \"/build\",
      \"prepared_at\": \"${release#*:}T09:00:00.000000Z\"},"
  done
  echo "{\"releases\": [${entries%,}], \"is_going_back\": false}" > site/.flip/history.json
}

# These follow the clock, so that the cases themselves don't expire.
recent=$(($(date +%Y) - 1)) future=$(($(date +%Y) + 72))

new_site
echo '{"checks_after": ["echo restart $FLIP_RELEASE"], "max_age_days": 3650}' > site/flip.json
write_history proven:2012-03-01 proven:2013-03-01 \
  proven:$recent-10-01 proven:$recent-11-01 proven:$recent-12-01
expect prune 0 'restart 5,' expired
expect status 0 "live: 5,rollback target: 4,,\
5  proven    $recent-12-01T09:00:00Z  /build,\
4  proven    $recent-11-01T09:00:00Z  /build,\
3  proven    $recent-10-01T09:00:00Z  /build,\
2  proven    2013-03-01T09:00:00Z  /build  [removed],\
1  proven    2012-03-01T09:00:00Z  /build  [removed]," ''

new_site
echo '{"checks_after": ["echo restart $FLIP_RELEASE"], "max_age_days": 3650}' > site/flip.json
write_history proven:2012-03-01 proven:$recent-11-01 proven:$recent-12-01
expect 'deploy build' 0 'restart 3,restart 4,' expired
expect 'rollback --to 1' 2 '' folder

new_site
echo '{"max_age_days": 0}' > site/flip.json
expect prune 2 '' max_age_days

new_site
echo '{"checks_after": ["echo restart $FLIP_RELEASE"], "keep": 3,
  "max_age_days": 1}' > site/flip.json
four="proven:$future-01-01 proven:$future-02-01 proven:$future-03-01 proven:$future-04-01"
write_history $four
expect prune 0 'restart 4,' 'pruned release 1'
expect status 0 "live: 4,rollback target: 3,,\
4  proven    $future-04-01T09:00:00Z  /build,\
3  proven    $future-03-01T09:00:00Z  /build,\
2  proven    $future-02-01T09:00:00Z  /build,\
1  proven    $future-01-01T09:00:00Z  /build  [removed]," ''
write_history $four tried:$future-05-01
expect 'reject 5' 0 'restart 4,' hand

new_site
echo old > site/shared/state.json
echo '{"shared": ["state.json"],
  "checks_before": ["cd $FLIP_SITE/shared; echo saved > new; mv new state.json"],
  "checks_after": ["cat state.json", "cp state.json new; mv new state.json"]}' > site/flip.json
expect 'deploy build' 3 saved, connected

new_site
mkdir site/shared/log
echo '{"keep": 1, "shared": ["log"], "checks_after": ["echo restart $FLIP_RELEASE",
  "ln -sfn /dev/stdout log/app.log; ln -sfn $FLIP_SITE/releases/1/index.html log/first.html"]}' \
  > site/flip.json
write_history proven:2026-12-01 proven:2026-12-02 proven:2026-12-03 proven:2026-12-04
expect prune 0 'restart 4,' 'pruned release 2'
expect status 0 "live: 4,rollback target: 3,,\
4  proven    2026-12-04T09:00:00Z  /build,\
3  proven    2026-12-03T09:00:00Z  /build,\
2  proven    2026-12-02T09:00:00Z  /build  [removed],\
1  proven    2026-12-01T09:00:00Z  /build," ''
mv site/releases/4 moved
ln -s ../../moved site/releases/4
expect prune 2 '' releases/4
expect status 2 '' releases/4
[ "$(cat site/current/index.html)" = 4 ]

new_restarting_site() {
  new_site
  echo '{"checks_after": ["echo restart $FLIP_RELEASE"]}' > site/flip.json
  write_history "$@"
}

new_restarting_site proven:2026-12-01
rm -r site/releases
expect recover 3 '' 'no release is live'

new_restarting_site proven:2026-12-01 tried:2026-12-02
expect recover 0 'restart 1,' 'rejecting release 2'

new_restarting_site proven:2026-12-01 proven:2026-12-02 tried:2026-12-03
rm -r site/releases/3
expect 'deploy build' 0 'restart 2,restart 4,' 'rejecting release 3'

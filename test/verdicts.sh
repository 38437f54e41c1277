#!/bin/sh
# Checks the exit code and the output of commands that run real checks. Each case has a new site,
# and a name that's printed if it fails.
set -eu
. "$(dirname "$0")/helpers.sh"

trap '[ $? = 0 ] || echo "in the case: $case_name"' EXIT

begin_case() {
  case_name=$1
  rm -rf build moved site
  mkdir -p build site/shared
  echo Hello > build/index.html
}

configure() { echo "$1" > site/flip.json; }

# Takes a path in the site, and what the file there has.
write_file() {
  mkdir -p "$(dirname "site/$1")"
  echo "$2" > "site/$1"
}

# Takes each release's state and day, as in proven:2012-03-01, and gives it a folder.
write_history() {
  number=0 entries=
  for release; do
    number=$((number + 1))
    write_file "releases/$number/index.html" "$number"
    entries="$entries{\"number\": $number, \"state\": \"${release%:*}\", \"source\": \"/build\",
      \"prepared_at\": \"${release#*:}T09:00:00.000000Z\"},"
  done
  write_file .flip/history.json "{\"releases\": [${entries%,}], \"is_going_back\": false}"
}

# Takes a day, and adds a release as a deploy that was killed in its trial would have left it.
add_tried_release() {
  number=$(python3 - "$1" <<'END'
import json, pathlib, sys
saved = pathlib.Path("site/.flip/history.json")
history = json.loads(saved.read_text())
number = len(history["releases"]) + 1
history["releases"].append(
    dict(number=number, state="tried", source="/build", prepared_at=sys.argv[1] + "T09:00:00Z"))
saved.write_text(json.dumps(history))
print(number)
END
  )
  write_file "releases/$number/index.html" "$number"
}

# Takes the command, its exit code, its output with a comma after each line, and part of its errors.
# If that part is empty, there mustn't be any.
expect() {
  code=0
  "$PROGRAM" site $1 > out 2> err || code=$?
  if [ "$code" = "$2" ] && [ "$(tr '\n' , < out)" = "$3" ]; then
    if [ -n "$4" ]; then grep -qF "$4" err && return; else [ -s err ] || return 0; fi
  fi
  fail "$1: exit code $code: $(cat out err)"
}

expect_releases() { [ "$(ls site/releases | xargs)" = "$1" ] || fail "left: $(ls site/releases)"; }

# These years follow the clock, so that the cases themselves don't expire.
recent=$(($(date +%Y) - 1)) future=$(($(date +%Y) + 72))

## Trials

begin_case 'a first release that fails stays live, and recover says so'
configure '{"checks_after": ["echo down; false"]}'
expect 'deploy build' 3 down, 'no proven release'
expect recover 3 '' rejected

## Shared paths

begin_case 'a check cuts a shared path before the flip'
write_file shared/uploads/cat meow
configure '{"shared": ["uploads"], "checks_before": ["rm -rf uploads; mkdir uploads; echo checked"],
  "checks_after": ["echo live"]}'
expect 'deploy build' 1 checked, uploads

begin_case 'a check cuts a shared path after the flip, and the older release gets connected'
configure '{"checks_after": ["echo live $FLIP_RELEASE"]}'
expect 'deploy build' 0 'live 1,' proven
echo yes > build/cut
write_file shared/public/uploads/cat meow
configure '{"shared": ["public/uploads"], "checks_after": ["echo live $FLIP_RELEASE",
  "cat public/uploads/cat", "test ! -e cut || rm public/uploads"]}'
expect 'deploy build' 1 'live 2,meow,live 1,meow,' public/uploads

begin_case 'a rollback leaves a file that the release has at a shared path'
echo old > build/.env
configure '{"checks_after": ["cat .env"]}'
expect 'deploy build' 0 old, proven
write_file shared/.env new
configure '{"shared": [".env"], "checks_after": ["cat .env"]}'
expect 'deploy build' 0 new, proven
expect rollback 3 old, .env

begin_case 'a save by a rename is fine in shared/, but cuts the path in the release'
write_file shared/state.json old
configure '{"shared": ["state.json"],
  "checks_before": ["cd $FLIP_SITE/shared; echo saved > new; mv new state.json"],
  "checks_after": ["cat state.json", "cp state.json new; mv new state.json"]}'
expect 'deploy build' 3 saved, connected

begin_case 'a path is connected by a link above it, which is spelled with ..'
write_file shared/public/uploads/cat meow
configure '{"shared": ["public/uploads"],
  "checks_before": ["rm -r public; ln -s $FLIP_SITE/releases/../shared/public public"],
  "checks_after": ["cat public/uploads/cat"]}'
expect 'deploy build' 0 meow, proven

## Backing out

begin_case 'several releases are backed out'
configure '{"checks_after": ["echo restart $FLIP_RELEASE"], "keep": 7}'
for number in $(seq 7); do expect 'deploy build' 0 "restart $number," proven; done
rm -r site/current site/releases/2
expect 'reject 7' 0 'restart 6,' hand
expect 'reject 4 99' 2 '' 99
expect 'reject 5 7 --reason overcharges' 0 '' overcharges
expect 'rollback --to 3 --dry-run' 0 'reject: 6,reject: 4,live: 3,rollback target: 1,' ''
expect 'rollback --to 3' 0 'restart 3,' 'rolled back'
expect 'rollback --to 3' 0 '' ''
expect 'reject 3 1' 2 '' proven
expect 'reject 3 3' 0 'restart 1,' target

## Pruning and expiry

begin_case 'prune removes expired releases'
configure '{"checks_after": ["echo restart $FLIP_RELEASE"], "max_age_days": 3650}'
write_history proven:2012-03-01 proven:2013-03-01 \
  proven:$recent-10-01 proven:$recent-11-01 proven:$recent-12-01
expect prune 0 'restart 5,' expired
expect status 0 "live: 5,rollback target: 4,,\
5  proven    $recent-12-01T09:00:00Z  /build,\
4  proven    $recent-11-01T09:00:00Z  /build,\
3  proven    $recent-10-01T09:00:00Z  /build,\
2  proven    2013-03-01T09:00:00Z  /build  [removed],\
1  proven    2012-03-01T09:00:00Z  /build  [removed]," ''

begin_case 'a deploy removes an expired release'
configure '{"checks_after": ["echo restart $FLIP_RELEASE"], "max_age_days": 3650}'
write_history proven:2012-03-01 proven:$recent-11-01 proven:$recent-12-01
expect 'deploy build' 0 'restart 3,restart 4,' expired
expect 'rollback --to 1' 2 '' folder

begin_case 'an age limit of 0 is refused'
configure '{"max_age_days": 0}'
expect prune 2 '' max_age_days

begin_case 'releases from the future are only pruned by keep, and a tried one can be rejected'
configure '{"checks_after": ["echo restart $FLIP_RELEASE"], "keep": 3, "max_age_days": 1}'
four="proven:$future-01-01 proven:$future-02-01 proven:$future-03-01 proven:$future-04-01"
write_history $four
expect prune 0 'restart 4,' 'pruned release 1'
expect status 0 "live: 4,rollback target: 3,,\
4  proven    $future-04-01T09:00:00Z  /build,\
3  proven    $future-03-01T09:00:00Z  /build,\
2  proven    $future-02-01T09:00:00Z  /build,\
1  proven    $future-01-01T09:00:00Z  /build  [removed]," ''
write_history $four tried:$future-05-01
expect 'reject 5' 0 'restart 4,' hand

begin_case 'a release with files of its own at a shared path is kept'
configure '{"keep": 1, "shared": ["uploads"], "checks_after": ["cat uploads/cat"]}'
write_history proven:2012-01-01 proven:2012-02-01 proven:2012-03-01 proven:2012-04-01
write_file releases/1/uploads/dog woof
write_file shared/uploads/cat meow
expect prune 0 meow, 'keeping release 1, since it has files at uploads'
expect_releases '1 3 4'
[ "$(cat site/releases/1/uploads/dog)" = woof ] || fail 'the upload has changed'

begin_case 'an expired target keeps what it links to, and each cause of going back restarts once'
configure '{"max_age_days": 30,
  "checks_after": ["echo restart $FLIP_RELEASE", "ln -s ../1/index.html ../3/old.html"]}'
write_history proven:2012-01-01 proven:2012-02-01 proven:2012-03-01 proven:2012-04-01
expect prune 0 'restart 4,' 'keeping release 1'
first_three="\
3  proven    2012-03-01T09:00:00Z  /build,\
2  proven    2012-02-01T09:00:00Z  /build  [removed],\
1  proven    2012-01-01T09:00:00Z  /build,"
expect status 0 "live: 4,rollback target: 3,,\
4  proven    2012-04-01T09:00:00Z  /build,$first_three" ''
configure '{"checks_after": ["echo restart $FLIP_RELEASE"]}'
add_tried_release 2012-05-01
expect 'rollback --reason unused' 0 'restart 4,' 'rejecting release 5'
configure '{"checks_after": ["echo restart $FLIP_RELEASE", "cat old.html"]}'
add_tried_release 2012-06-01
expect 'reject 4 --reason overcharges' 0 'restart 3,1,' 'rejecting release 6'
expect status 0 "live: 3,rollback target: 1,,\
6  rejected  2012-06-01T09:00:00Z  /build  (its deploy was interrupted),\
5  rejected  2012-05-01T09:00:00Z  /build  (its deploy was interrupted),\
4  rejected  2012-04-01T09:00:00Z  /build  (overcharges),$first_three" ''
echo yes > build/slow
configure '{"check_timeout_seconds": 2,
  "checks_after": ["echo restart $FLIP_RELEASE", "test ! -e slow || sleep 8"]}'
expect 'deploy build' 1 'restart 7,restart 3,' 'timed out'

## Damaged sites

begin_case 'a log that leads into /proc holds nothing up, but a moved live release is refused'
mkdir site/shared/log
configure '{"keep": 1, "shared": ["log"], "checks_after": ["echo restart $FLIP_RELEASE",
  "ln -sfn /dev/stdout log/app.log; ln -sfn $FLIP_SITE/releases/1/index.html log/first.html"]}'
write_history proven:2026-12-01 proven:2026-12-02 proven:2026-12-03 proven:2026-12-04
expect prune 0 'restart 4,' 'pruned release 2'
expect status 0 "live: 4,rollback target: 3,,\
4  proven    2026-12-04T09:00:00Z  /build,\
3  proven    2026-12-03T09:00:00Z  /build,\
2  proven    2026-12-02T09:00:00Z  /build  [removed],\
1  proven    2026-12-01T09:00:00Z  /build," ''
mv site/releases/4 moved
ln -s ../../moved site/releases/4
expect prune 2 '' releases/4
expect status 2 '' releases/4
[ "$(cat site/current/index.html)" = 4 ] || fail "release 4 isn't live"

begin_case 'the only proven release has gone'
configure '{"checks_after": ["echo restart $FLIP_RELEASE"]}'
write_history proven:2026-12-01
rm -r site/releases
expect recover 3 '' 'no release is live'

begin_case 'a killed trial has lost the link'
configure '{"checks_after": ["echo restart $FLIP_RELEASE"]}'
write_history proven:2026-12-01 tried:2026-12-02
expect recover 0 'restart 1,' 'rejecting release 2'

begin_case 'a killed trial has lost the link and its folder'
configure '{"checks_after": ["echo restart $FLIP_RELEASE"]}'
write_history proven:2026-12-01 proven:2026-12-02 tried:2026-12-03
rm -r site/releases/3
expect 'deploy build' 0 'restart 2,restart 4,' 'rejecting release 3'

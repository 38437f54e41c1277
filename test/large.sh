#!/bin/sh
# Deploys and prunes a build of 20,000 files and 100 MB, on a site with 50,000 uploads and a history
# of 10,000 releases. Then it backs out all but one of those, and prunes 100 that have expired.
set -eu

mkdir -p build site/.flip site/shared/uploads
for package in $(seq 200); do
  mkdir "build/$package"
  (cd "build/$package" && seq 100 | split -l 1)
done
head -c 100000000 /dev/urandom > build/bundle
(cd site/shared/uploads && seq 50000 | xargs touch)

echo '{"shared": ["uploads"], "keep": 1}' > site/flip.json
entry='{"number": &, "state": "proven", "source": "old", "prepared_at": "2027-01-01T00:00:00Z"}'
echo "{\"releases\": [$(seq 10000 | sed "s/.*/$entry/" | paste -sd,)]}" > site/.flip/history.json

for _ in 1 2 3; do "$PROGRAM" site deploy build 2> log; done
[ "$(ls site/releases | xargs)" = '10002 10003' ]
diff -r -x uploads build site/current/
[ "$(ls site/current/uploads/ | wc -l)" = 50000 ]
"$PROGRAM" site rollback 2> log
[ "$(readlink site/current)" = releases/10002 ]

mkdir site/releases/1

# This is more than a pipe holds, and the site isn't locked while it waits for its reader.
"$PROGRAM" site rollback --to 1 --dry-run |
  { read -r _ && "$PROGRAM" site recover < /dev/null && cat; } > out
[ "$(grep -c reject out)" = 10000 ]

"$PROGRAM" site reject $(seq 2 2 10000) 2> log
[ "$(grep -c 'rejected by hand' log)" = 5000 ]
"$PROGRAM" site rollback --to 1 2> log
[ "$(grep -c 'rolled back' log)" = 5001 ]
[ "$(readlink site/current)" = releases/1 ]

rm -r site/current site/releases/*
echo '{"shared": ["uploads"], "keep": 10000, "max_age_days": 1}' > site/flip.json
echo "{\"releases\": [$(seq 10000 | sed "s/.*/$entry/; s/2027-/2012-/" | paste -sd,)]}" \
  > site/.flip/history.json
(cd site/releases && seq 9899 10000 | xargs mkdir)
"$PROGRAM" site prune 2> log
[ "$(grep -c expired log)" = 100 ]
[ "$(ls site/releases | sort -n | xargs)" = '9999 10000' ]

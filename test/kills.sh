#!/bin/sh
# Kills real runs at many different moments, while a reader watches the link.
set -eu

mkdir -p build/lib site/shared/uploads
echo cat > site/shared/uploads/cat.png
for name in $(seq 50); do echo "$name" > "build/lib/$name"; done
echo '{"shared": ["uploads"], "checks_after": ["test ! -e bad"], "keep": 2}' > site/flip.json
"$PROGRAM" site deploy build 2> log

(while [ ! -e done ]; do [ -L site/current ] || touch link_was_missing; done) &
trap 'touch done; wait' EXIT

expect_whole() {
  for folder in site/current site/releases/*; do diff -r build/lib "$folder/lib"; done
  [ -e site/current/uploads/cat.png ]
}

for round in $(seq 120); do
  rm -f build/bad
  case $((round % 5)) in
    0) command=rollback ;;
    1) command='deploy build'; touch build/bad ;;
    *) command='deploy build' ;;
  esac

  # This rises from 0.5 ms to 44 ms, slowly at first, since a whole run is short.
  delay=$(printf '0.%06d' $((500 + round * round * 3)))
  timeout --foreground -s KILL "$delay" "$PROGRAM" site $command 2>> log || true
  expect_whole

  # In the other rounds, the next command has to recover, and may be killed as it does.
  if [ $((round % 3)) = 0 ]; then
    "$PROGRAM" site recover 2>> log || [ $? = 1 ]
    expect_whole
    [ ! -e site/current/bad ]
    if "$PROGRAM" site status | grep -E 'needs recovery|prepared|tried'; then exit 1; fi
  fi
done

[ ! -e link_was_missing ]

#!/bin/sh
# Prunes with links into the real /proc, which the program isn't allowed to look through. Wherever
# such a link is, and however it gets there, just the releases that nothing else needs have to go.
set -eu

# Takes where the link is, and its target. An upload keeps release 2.
check() {
  rm -rf build disk site
  mkdir -p build disk site/shared/log
  echo Hello > build/index.html
  echo '{"shared": ["log", "out.log"]}' > site/flip.json
  touch site/shared/out.log
  for _ in 1 2 3 4; do "$PROGRAM" site deploy build 2> log; done
  ln -s "$PWD/disk" site/shared/disk
  ln -s ../../releases/2/index.html site/shared/log/upload
  ln -sf "$2" "$1"

  echo '{"keep": 1, "shared": ["log", "out.log"]}' > site/flip.json
  { "$PROGRAM" site prune 2>&1 && echo 0 > code || echo $? > code; } | cat > log
  code=$(cat code)
  [ "$code" = 0 ] && [ "$(ls site/releases | xargs)" = '2 3 4' ] && ! grep -q denied log && return
  echo "$1 -> $2: exit code $code: $(cat log)"
  exit 1
}

up_to_root=$(echo "$PWD/a/b/c" | sed 's,/[^/]*,../,g')
for link in site/shared/log/app.log site/shared/out.log disk/app.log site/releases/4/app.log \
  site/releases/1/out.log; do
  for target in /dev/stdout /dev/stderr /dev/fd /etc/mtab /proc /proc/self/cwd /proc/1/root \
    /proc/$$/fd/0 /proc/missing //./proc/self "${up_to_root}proc/self"; do
    check "$link" "$target"
  done
done

rm -rf site
mkdir -p site/shared/log
echo '{"keep": 1, "shared": ["log"]}' > site/flip.json
ln -s /dev/stdout site/shared/log/app.log
for _ in 1 2 3 4 5; do "$PROGRAM" site deploy build 2> log; done
[ "$(ls site/releases | xargs)" = '4 5' ] || { cat log; exit 1; }
"$PROGRAM" site prune

#!/bin/sh
# Tests the built program, $PROGRAM, with real files, saves and signals. It runs in an empty folder.
set -eu

# wait_for TEST...: waits up to twenty seconds for the test to pass.
wait_for() {
  for _ in $(seq 400); do
    if "$@"; then return; fi
    sleep 0.05
  done
  echo "still not true: $*"
  cat brews/ale.recipe log
  exit 1
}

shows() { grep -qxF "$1" brews/ale.recipe; }

mkdir brews
printf 'grain: 5.00\nbatch: 20.0\nog: ?\nog = 1 + 0.2 * grain / batch\n' > brews/ale.recipe
chmod 640 brews/ale.recipe
test "$("$PROGRAM" --once brews)" = 'ale.recipe: og ? -> 1.050'

"$PROGRAM" brews > log 2>&1 &
watcher=$!
trap 'kill $watcher 2> /dev/null || true' EXIT
wait_for grep -q watching log
if "$PROGRAM" --once brews 2> /dev/null; then echo "a second copy started"; exit 1; fi

# sed renames a new file over the old one.
sed -i 's/^batch: .*/batch: 25.0/' brews/ale.recipe
wait_for shows 'og: 1.040'
test "$(stat -c %a brews/ale.recipe)" = 640

# Vim moves the old file away first. Then it saves the same text again, without reloading.
sed 's/^og: .*/og: 1.050/' brews/ale.recipe > buffer
for _ in 1 2 3; do
  mv brews/ale.recipe brews/ale.recipe~
  cp buffer brews/ale.recipe
  wait_for shows 'grain: 6.25'
  shows 'batch: 25.0'
done

# A file that's still open isn't touched, though its first part could be balanced.
sed 's/^batch: .*/batch: 50.0/' brews/ale.recipe > buffer
exec 3> brews/ale.recipe
cat buffer >&3
sleep 0.6
cmp buffer brews/ale.recipe
echo 'Tasted good.' >&3
exec 3>&-
wait_for shows 'grain: 12.50'
shows 'Tasted good.'

kill -TERM $watcher
status=0
wait $watcher || status=$?
test $status = 143  # This is how the shell reports SIGTERM.

# The watcher stops if its folder goes.
"$PROGRAM" brews > second-log 2>&1 &
watcher=$!
wait_for grep -q watching second-log
mv brews gone
status=0
wait $watcher || status=$?
test $status = 2

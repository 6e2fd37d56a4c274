#!/bin/sh
# Tests the output and exit codes of the built program, $PROGRAM. It runs in an empty folder.
set -eu

# Runs a command, saves what it prints in the files out and err, and checks its exit code.
expect_exit() {
  expected_code=$1
  shift
  code=0
  "$@" > out 2> err || code=$?
  if [ "$code" != "$expected_code" ]; then
    echo "$*: expected exit code $expected_code, but got $code: $(cat err)"
    exit 1
  fi
}

expect_text() {
  grep -qF -- "$2" "$1" || { echo "expected '$2' in $1, but got: $(cat "$1")"; exit 1; }
}

app=$(pwd -P)/app
mkdir app outside
echo "$app" > outside/file
ln -s "$(pwd -P)/outside" app/elsewhere
ln -s . app/loop
mkfifo app/pipe

# Links aren't followed, and a pipe isn't waited for.
expect_exit 0 "$PROGRAM" app --to /srv/app
expect_text out 'Searched 0 files (0 bytes) and 2 links.'

ln -s "$app/gone" app/dangling
echo "home=$app" > "app/$(printf 'odd\n\351')"
expect_exit 1 "$PROGRAM" app --to /srv/app
expect_text out "byte 0: $app/gone"
expect_text out 'odd\x0a\xe9'

# A link by which the folder was reached is an alias, unless PWD is stale.
ln -s app shortcut
expect_exit 1 "$PROGRAM" shortcut --to /srv/app
expect_text out "Old location: $app"
expect_text out "Old location: $PWD/shortcut"
expect_exit 1 env PWD=/stale "$PROGRAM" shortcut --to /srv/app
[ "$(grep -c 'Old location' out)" = 1 ]

# That holds from inside the folder too.
mkdir app/bin
expect_exit 1 sh -c 'cd shortcut/bin && exec "$PROGRAM" .. --to /srv/app'
expect_text out "Old location: $PWD/shortcut"

# The zeros after a string aren't room.
{ printf '\0%s/lib' "$app"; head -c 4096 /dev/zero; } > app/field
expect_exit 1 "$PROGRAM" app --to "${app%p}x"
expect_exit 3 "$PROGRAM" app --to "${app}x"

expect_exit 2 "$PROGRAM" app/field --to /srv/app

expect_exit 0 "$PROGRAM" --help
expect_text out usage

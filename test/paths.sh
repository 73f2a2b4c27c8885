#!/bin/sh
# Paths that the program's limits refuse, which only the built program checks.
set -eu

printf 'floor 8 4\nzone A 1 1 6 2\n' > plan
printf '0 reserve A\n' > log

# refused CODE MESSAGE ARGUMENTS...
refused() {
  expected="$1 zone-film: $2"
  shift 2
  code=0
  "$PROGRAM" "$@" --scale 8 --to 0 > out 2> err || code=$?
  actual="$code $(tail -n 1 err)"
  if [ "$actual" != "$expected" ] || [ -s out ]; then
    echo "with $*: $actual"
    exit 1
  fi
}

no_folder() {
  refused 3 "the film is incomplete: \"$1\": the folder before \`..\` has to exist" plan log --out "$1"
}

no_folder new/../film
test ! -e new -a ! -e film

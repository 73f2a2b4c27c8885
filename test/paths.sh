#!/bin/sh
# Paths that the program's limits refuse, which only the built program checks.
set -eu

printf 'floor 8 4\nzone A 1 1 6 2\n' > plan
printf '0 reserve A\n' > log

# refused CODE MESSAGE ARGUMENTS...
refused() {
  expected="$1 zone-film: $2"
  shift 2
  code=0
  "$PROGRAM" "$@" --scale 8 --to 0 > out 2> err || code=$?
  actual="$code $(tail -n 1 err)"
  if [ "$actual" != "$expected" ] || [ -s out ]; then
    echo "with $*: $actual"
    exit 1
  fi
}

# no_folder FOLDER [AS_PRINTED]
no_folder() {
  advice='the folder before `..` has to exist'
  refused 3 "the film is incomplete: \"${2:-$1}\": $advice" plan log --out "$1"
}

no_folder new/../film
test ! -e new -a ! -e film

mkdir there
for folder in new/.. new/../ new/../film/. new/../there new/../a/b there/new/../../film \
  there/../new/../film "$PWD/new/../film"; do
  no_folder "$folder"
done

no_folder new/./../film new/../film

# The folder before each of these `..` is there, so it's never blamed.
for folder in there/.. there/../one/. there/../two/deep "../${PWD##*/}/three"; do
  "$PROGRAM" plan log --out "$folder" --scale 8 --to 0 > out
  test -f "$folder/frame_000000.ppm"
done

refused 3 "the film is incomplete: \"plan/../film\": it isn't a folder" plan log --out plan/../film
ln -s nowhere dangling
folder="../${PWD##*/}/dangling"
refused 3 "the film is incomplete: \"$folder\": no such file or folder" plan log --out "$folder"

# linked INPUT SUGGESTED_FOLDER ARGUMENTS...
linked() {
  message="\"$1\" can't be read, since it's reached by a link inside the --out folder. \
Put the film in a subfolder, such as \"$2\"."
  subfolder=$2
  shift 2
  refused 2 "$message" "$@"

  # The advice has to work.
  "$PROGRAM" "$1" "$2" --out "$subfolder" --scale 8 --to 0 > out
  rm -r "$subfolder"
}

mkdir incident
ln -s ../plan incident/floor.txt
linked incident/floor.txt incident/film incident/floor.txt log --out incident
test "$(ls incident)" = floor.txt

# The link may be the input or a folder above it, and other links may lead to either path.
mkdir logs
cp log logs/today.log
ln -s ../logs incident/logs
ln -s "$PWD/log" incident/zones.log
ln -s incident/floor.txt shortcut
ln -s incident alias
linked incident/zones.log incident/film plan incident/zones.log --out incident/ --replace
linked incident/logs/today.log incident/film plan incident/logs/today.log --out incident
linked shortcut incident/film shortcut log --out incident
linked alias/floor.txt incident/film alias/floor.txt log --out incident
linked incident/floor.txt alias/film incident/floor.txt log --out alias
(cd incident && linked logs/today.log ./film ../plan logs/today.log --out .)

# A link that stays in the folder is followed, and a listing has no folder.
cp plan incident/copy.txt
ln -s copy.txt incident/inside.txt
"$PROGRAM" incident/inside.txt log --out incident --scale 8 --to 0 > out
"$PROGRAM" incident/floor.txt incident/logs/today.log --list-jams 1 > out
refused 2 '"incident/missing": no such file or folder' plan incident/missing --out incident

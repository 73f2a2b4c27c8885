#!/bin/sh
# Whatever is wrong with standard output and standard error, the film and the exit code are the same.
set -eu

printf 'floor 8 4\nzone A 1 1 6 2\n' > plan
printf '0 reserve A\n100 hold A\n200 release A\n' > log0
{ cat log0; echo '300 release A'; } > log1
"$PROGRAM" plan log0 --out expected --scale 8 > /dev/null

# Descriptor 4 is a pipe whose reader has gone, as after `| head`.
mkfifo pipe
exec 3<> pipe 4> pipe 3<&-

streams='>/dev/null >&4 >&-'
if [ -c /dev/full ]; then streams="$streams >/dev/full"; fi

for expected_code in 0 1; do
  for out in $streams; do
    for err in $streams; do
      rm -rf film
      code=0
      eval "\"\$PROGRAM\" plan log$expected_code --out film --scale 8 1$out 2$err" || code=$?
      if [ "$code" != "$expected_code" ] || ! diff -r expected film > /dev/null; then
        echo "with 1$out 2$err: exit code $code, and $(ls film | wc -l) frames"
        exit 1
      fi
    done
  done
done

# A list is all that its run makes, so losing it is an error, even if lines were reported too.
for log in log0 log1; do
  for out in ${streams#* }; do
    code=0
    eval "\"\$PROGRAM\" plan $log --list-jams 1 1$out 2> err" || code=$?
    if [ "$code" != 3 ] || ! grep -q "the list wasn't printed" err; then
      echo "listing with 1$out: exit code $code"
      exit 1
    fi
  done
done

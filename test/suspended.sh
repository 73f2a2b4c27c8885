#!/bin/sh
# A run is held up while its folder is removed or renamed, and another film is made under that name.
set -eu

printf 'floor 8 4\nzone A 1 1 6 2\n' > plan
printf '0 reserve A\n100 hold A\n200 release A\n' > log
"$PROGRAM" plan log --out first --scale 8 > /dev/null
"$PROGRAM" plan log --out second --scale 9 --to 300 > /dev/null
mkfifo pipe

for change in 'rm -r film' 'mv film old'; do
  rm -rf film old
  mkdir film
  : > film/frame_000099.ppm

  # With the pipe full, the run waits to print its summary, just after it removes the old frame.
  exec 3<> pipe
  dd if=/dev/zero of=pipe bs=4096 oflag=nonblock 2> /dev/null || true
  "$PROGRAM" plan log --out film --scale 8 --replace > pipe 2> err 3<&- &
  run=$!
  while [ -e film/frame_000099.ppm ] && kill -0 $run; do sleep 0.05; done

  $change
  "$PROGRAM" plan log --out film --scale 9 --to 300 > /dev/null
  dd if=pipe of=/dev/null bs=65536 count=1 2> /dev/null
  code=0
  wait $run || code=$?
  exec 3<&-

  diff -rq second film
  if [ -d old ]; then
    test "$code" = 0
    diff -rq first old
  else
    test "$code" = 3
    grep -q 'the film is incomplete' err
  fi
done

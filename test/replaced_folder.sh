#!/bin/sh
# Takes the folder away from a running daemon, $PROGRAM, and starts another in its place.
set -eu
export MENU_DIR=branch TZ=UTC
first='' second=''
trap 'kill $first $second 2> /dev/null || true' EXIT

# wait_for TEST...: waits up to forty seconds for the test to pass.
wait_for() {
  for _ in $(seq 400); do
    if "$@" > /dev/null 2>&1; then return; fi
    sleep 0.1
  done
  echo "still not true: $*"
  exit 1
}

# publish PRICE MIN: publishes a menu of soup, and waits until the registers have it.
publish() {
  printf 'item,category,price,min,max,available\nsoup,lunch,%s,%s,8.00,yes\n' "$1" "$2" > menu.csv
  "$PROGRAM" publish menu.csv --by hq
  wait_for registers_show "$1"
}

registers_show() { tail -n 1 updates | grep -q "\"price\":$1,"; }

start_first() {
  mkdir "$1"
  cd "$1"
  printf '#!/bin/sh\ncat >> updates\n' > till
  chmod +x till
  "$PROGRAM" serve --run ./till 2> first.log &
  first=$!
  wait_for "$PROGRAM" status
  publish 6.50 5.00
}

start_second() {
  "$PROGRAM" serve --run ./till &
  second=$!
  wait_for "$PROGRAM" status
  publish 7.00 7.00
}

# The first daemon has to stop by itself, and leave the second one's price on the registers.
finish() {
  wait_for sh -c "grep -q 'is no longer this daemon' first.log || tail -n 1 updates | grep -q 5.00"
  registers_show 7.00 || { echo "the registers got $(tail -n 1 updates)"; exit 1; }
  wait $first && exit 1
  test $? = 3
  kill $second
  wait $second
  cd ..
}

# The first daemon is held still, so that its offer begins only once the second is serving.
for replace in 'rm -r branch' 'mv branch old && cp -a old branch' 'rm branch/lock branch/socket'; do
  start_first "case-$(echo "$replace" | tr -cd a-z)"
  "$PROGRAM" price 5 --item soup --from 3s --until 1h --by ann
  kill -STOP $first
  sh -c "$replace"
  start_second
  kill -CONT $first
  finish
done

# The first daemon can still be reached under its folder's new name.
start_first renamed
mv branch old
start_second
cp branch/book.json book.before
"$PROGRAM" price 5 --item soup --until 1h --by ann --dir old && exit 1
test $? = 3
cmp branch/book.json book.before
registers_show 7.00
kill $first $second
wait
cd ..

# With nobody in its place, a daemon carries on while its folder or its lock is away.
start_first away
"$PROGRAM" price 5 --item soup --from 3s --until 1h --by ann
mv branch old
wait_for registers_show 5.00
mv old branch
rm branch/lock
"$PROGRAM" serve --run ./till && exit 1
"$PROGRAM" cancel 1 --by ann
wait_for registers_show 6.50
kill $first
wait $first

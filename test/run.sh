#!/bin/sh
# Tests the built program, $PROGRAM, with a real socket, clock and signals. It runs in an empty folder.
set -eu
export MENU_DIR=branch TZ=UTC

# wait_for TEST...: waits up to forty seconds for the test to pass.
wait_for() {
  for _ in $(seq 400); do
    if "$@" > /dev/null 2>&1; then return; fi
    sleep 0.1
  done
  echo "still not true: $*"
  exit 1
}

start_daemon() {
  "$PROGRAM" serve --run ./till --timeout 3s &
  daemon=$!
  wait_for "$PROGRAM" status
}

trap 'kill $daemon 2> /dev/null || true' EXIT

cat > menu.csv <<'END'
item,category,price,min,max,available
soup,lunch,6.50,5.00,8.00,yes
tea,drinks,2.00,2.00,3.00,yes
END

cat > till <<'END'
#!/bin/sh
update=$(cat)
if [ -e hang ]; then
  sleep 60 &
  echo $! > helper
  wait
fi
if [ -e stray ]; then sleep 60 & fi
echo "$update" >> updates
END
chmod +x till

last_update_is() { test "$(tail -n 1 updates)" = "$1"; }
is_up_to_date() { "$PROGRAM" status | grep -q "up to date"; }
is_gone() { ! kill -0 "$1"; }
is_behind() { "$PROGRAM" status | grep -q "behind.*$1"; }

start_daemon
"$PROGRAM" publish menu.csv --by hq
test "$(stat -c %a branch/socket)" = 660
test "$(stat -c %a branch/book.json)" = 600

wait_for grep -q '"whole_menu":true' updates

# The discount comes and goes by the clock, and head office's price changes in between.
"$PROGRAM" discount 10% --item soup --from 1s --until 6s --by ann
wait_for last_update_is '{"whole_menu":false,"set":{"soup":{"price":5.85,"available":true}},"remove":[]}'
sed -i s/6.50/7.00/ menu.csv
"$PROGRAM" publish menu.csv --by hq
wait_for last_update_is '{"whole_menu":false,"set":{"soup":{"price":7.00,"available":true}},"remove":[]}'

# A command that hangs, or leaves a process behind, is stopped in full and tried again.
touch hang
"$PROGRAM" sold-out --item tea --until 1h --by bo
wait_for test -s helper
helper=$(cat helper)
wait_for is_behind "timed out"
wait_for is_gone "$helper"
touch stray
rm hang
wait_for is_behind "left a process running"
rm stray
wait_for is_up_to_date
wait_for last_update_is '{"whole_menu":false,"set":{"tea":{"price":2.00,"available":false}},"remove":[]}'

# An offer passes while the daemon is dead, and the next one sends just the present menu.
"$PROGRAM" price 5 --item soup --from 3s --until 1s --by ann
kill -KILL $daemon
wait $daemon || true
rm updates
sleep 4
start_daemon
wait_for test -s updates
test "$(cat updates)" = '{"whole_menu":true,"set":{"soup":{"price":7.00,"available":true},"tea":{"price":2.00,"available":false}},"remove":[]}'

if "$PROGRAM" serve --run ./till; then echo "a second daemon started"; exit 1; fi
kill -TERM $daemon
wait $daemon

# A scheduled menu outlasts the daemon that was told of it, and takes over by the clock.
start_daemon
sed s/tea/coffee/ menu.csv > next.csv
"$PROGRAM" publish next.csv --from 3s --by hq
"$PROGRAM" publish menu.csv --from 1h --by hq
kill -KILL $daemon
wait $daemon || true
start_daemon
wait_for grep -q coffee updates
kill -TERM $daemon
wait $daemon

# The kernel says who is calling, whatever the request's author is.
"$PROGRAM" serve --run ./till --head-office-user $(($(id -u) + 1)) &
daemon=$!
wait_for "$PROGRAM" status
cp branch/book.json book.before
sed -i s/7.00,5.00/4.00,1.00/ menu.csv
"$PROGRAM" publish menu.csv --by hq 2>&1 | grep -q "only head office's user"
"$PROGRAM" publish menu.csv --from 2h --by hq 2>&1 | grep -q "only head office's user"
"$PROGRAM" withdraw soup --by hq 2>&1 | grep -q "only head office's user"
"$PROGRAM" cancel 5 --by hq 2>&1 | grep -q "only head office's user"
cmp branch/book.json book.before

# That user can still add and cancel changes, under the menu and the bounds as they were.
"$PROGRAM" discount 50% --item soup --until 1h --by ann
wait_for last_update_is '{"whole_menu":false,"set":{"soup":{"price":5.00,"available":true}},"remove":[]}'
"$PROGRAM" cancel 6 --by ann
wait_for last_update_is '{"whole_menu":false,"set":{"soup":{"price":7.00,"available":true}},"remove":[]}'
kill -TERM $daemon
wait $daemon

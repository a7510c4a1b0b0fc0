#!/bin/sh
# Tests the built program, $PROGRAM, with a real socket, clock and signals. It runs in an empty folder.
set -eu
export MENU_DIR=branch TZ=UTC

# wait_for TEST...: waits up to twenty seconds for the test to pass.
wait_for() {
  for _ in $(seq 200); do
    if "$@" > /dev/null 2>&1; then return; fi
    sleep 0.1
  done
  echo "still not true: $*"
  exit 1
}

start_daemon() {
  "$PROGRAM" serve --run ./till &
  daemon=$!
  wait_for test -S branch/socket
}

trap 'kill $daemon 2> /dev/null || true' EXIT

cat > menu.csv <<'END'
item,category,price,min,max,available
soup,lunch,6.50,5.00,8.00,yes
tea,drinks,2.00,2.00,3.00,yes
END

cat > till <<'END'
#!/bin/sh
cat >> updates
END
chmod +x till

last_update_is() { test "$(tail -n 1 updates)" = "$1"; }

start_daemon
wait_for "$PROGRAM" publish menu.csv --by hq
test "$(stat -c %a branch/socket)" = 660
test "$(stat -c %a branch/book.json)" = 600

wait_for grep -q '"whole_menu":true' updates

# The discount comes and goes by the clock, and head office's price changes in between.
"$PROGRAM" discount 10% --item soup --from 1s --until 6s --by ann
wait_for last_update_is '{"whole_menu":false,"set":{"soup":{"price":5.85,"available":true}},"remove":[]}'
sed -i s/6.50/7.00/ menu.csv
"$PROGRAM" publish menu.csv --by hq
wait_for last_update_is '{"whole_menu":false,"set":{"soup":{"price":7.00,"available":true}},"remove":[]}'

kill -TERM $daemon
wait $daemon

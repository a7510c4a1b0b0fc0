#!/bin/sh
# Tests the built program, $PROGRAM, with a real socket, clock and signals. It runs in an empty folder.
set -eu
export MENU_DIR=branch TZ=UTC

# wait_for TEST...: waits up to twenty seconds for the test to pass.
wait_for() {
  for _ in $(seq 200); do
    if "$@" > /dev/null 2>&1; then return; fi
    sleep 0.1
  done
  echo "still not true: $*"
  exit 1
}

start_daemon() {
  "$PROGRAM" serve &
  daemon=$!
  wait_for test -S branch/socket
}

trap 'kill $daemon 2> /dev/null || true' EXIT

cat > menu.csv <<'END'
item,category,price,min,max,available
soup,lunch,6.50,5.00,8.00,yes
tea,drinks,2.00,2.00,3.00,yes
END

start_daemon
wait_for "$PROGRAM" publish menu.csv --by hq
test "$(stat -c %a branch/socket)" = 660
test "$(stat -c %a branch/book.json)" = 600

kill -TERM $daemon
wait $daemon

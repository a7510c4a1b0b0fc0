#!/bin/sh
# Starts the daemon, $PROGRAM, under the different names that its folder has.
set -eu
export TZ=UTC
daemon=''
trap 'kill $daemon 2> /dev/null || true' EXIT

# wait_for TEST...: waits up to forty seconds for the test to pass, while the daemon is running.
wait_for() {
  for _ in $(seq 400); do
    if "$@" > /dev/null 2>&1; then return; fi
    kill -0 $daemon || break
    sleep 0.1
  done
  echo "still not true: $*"
  exit 1
}

stop_daemon() {
  kill $daemon
  wait $daemon
}

printf 'item,category,price,min,max,available\nsoup,lunch,6.50,5.00,8.00,yes\n' > menu.csv
printf '#!/bin/sh\ncat >> updates\n' > registers
chmod +x registers
mkdir branch
cd branch

"$PROGRAM" serve --dir . --run ../registers &
daemon=$!
wait_for "$PROGRAM" status --dir .
"$PROGRAM" publish ../menu.csv --by hq --dir .
wait_for grep -q soup updates
"$PROGRAM" serve --dir ../branch --run ../registers 2>&1 | grep -q "another daemon is using"
stop_daemon

"$PROGRAM" serve --dir ./ --run ../registers &
daemon=$!
wait_for "$PROGRAM" status --dir ./
"$PROGRAM" preview --dir ./ | grep -q "soup  6.50  available"
stop_daemon

# From anywhere, and by either way of giving it, each name leads to the same book and the same lock.
cd ..
top=$PWD
mkdir branch/inner
ln -s branch link
while read -r place name; do
  cd "$top/$place"
  for given in "--dir $name" ''; do
    echo "in $place, as $name ${given:+(by --dir)}"
    if [ "$given" ]; then unset MENU_DIR; else export MENU_DIR="$name"; fi
    rm -f updates
    "$PROGRAM" serve $given --run "$top/registers" &
    daemon=$!
    wait_for grep -q soup updates
    "$PROGRAM" sold-out --all --from 1h --until 1h --by bo $given
    "$PROGRAM" serve --dir "$top/branch" --run "$top/registers" 2>&1 | grep -q "another daemon is using"
    stop_daemon
  done
done <<END
. $top/branch
. branch/
. ./branch
. link
. branch/.
. branch/./
. branch//
. link/.
. branch/inner/..
. $top/branch/.
branch .
branch ./
branch ./.
branch/inner ..
branch/inner ../
branch/inner ../.
END

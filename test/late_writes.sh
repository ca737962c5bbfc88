#!/bin/sh
# Tests that nothing that the settings tool started changes a setting after $PROGRAM has restored it.
. "$(dirname "$0")/desktop.sh"

# The settings tool runs the line in the file `how` to write 90.
mv dconf quick
cat > dconf <<'END'
#!/bin/sh
if [ "${3:-}" != 90 ]; then exec ./quick "$@"; fi
echo $PPID > parent.pid
echo $$ > tool.pid
. ./how
true
END

# This one doesn't write until it's told to, and then does so even after SIGTERM.
cat > slow <<'END'
#!/bin/sh
trap '' TERM HUP
exec 4> writing
flock 4
touch begun
for _ in $(seq 1200); do
  if [ -e now ]; then DESK=. exec ./quick "$@"; fi
  sleep 0.05
done
END
chmod +x dconf slow

# begin_write LINE PROFILE
begin_write() {
  rm -f begun now
  echo "$1" > how
  net switch "$2.json" > out 2>&1 &
  switch=$!
  wait_for test -e begun
}

restart() {
  kill -KILL $worker
  wait $worker || true
  start_worker
}

stays_restored() {
  wait $switch || true
  wait_for is_on_daily
  touch now
  flock writing true
  is_on_daily
}

profile daily '"/rate": "60"'
sed 's|"60"|"90"|' daily.json > faster.json
sed 's|"60"|"60", "/new": "90"|' daily.json > newer.json
start_worker
net switch daily.json
net confirm
cp -r settings trusted-settings

echo "A script's slow write doesn't land after the next worker's restore."
for name in faster newer; do
  begin_write './slow "$@"' $name
  restart
  stays_restored
done

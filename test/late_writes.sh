#!/bin/sh
# Tests that nothing that the settings tool started changes a setting after $PROGRAM has restored it.
. "$(dirname "$0")/desktop.sh"

# The settings tool runs the line in the file `how` to write 90.
mv dconf quick
cat > dconf <<'END'
#!/bin/sh
if [ "${3:-}" != 90 ]; then exec ./quick "$@"; fi
echo $PPID > parent.pid
echo $$ > tool.pid
. ./how
true
END

# This one doesn't write until it's told to, and then does so even after SIGTERM.
cat > slow <<'END'
#!/bin/sh
trap '' TERM HUP
exec 4> writing
flock 4
touch begun
for _ in $(seq 1200); do
  if [ -e now ]; then DESK=. exec ./quick "$@"; fi
  sleep 0.05
done
END
chmod +x dconf slow

# begin_write LINE PROFILE
begin_write() {
  rm -f begun now
  echo "$1" > how
  net switch "$2.json" > out 2>&1 &
  switch=$!
  wait_for test -e begun
}

restart() {
  kill_worker
  start_worker
}

stays_restored() {
  wait $switch || true
  wait_for is_on_daily
  touch now
  flock writing true
  is_on_daily
}

profile --name daily faster '"/rate": "90"'
profile --name daily newer '"/rate": "60", "/new": "90"'
start_on_daily

echo "A script's slow write doesn't land after the next worker's restore."
for name in faster newer; do
  begin_write './slow "$@"' $name
  restart
  stays_restored
done

unmarked='setsid env -i ./slow "$@" 3>&- > /dev/null 2>&1'

echo "Nor does one that's in a session of its own and has no marks, however its call ends."
for ending in restart 'kill -KILL $(cat tool.pid)' ': the call times out'; do
  begin_write "$unmarked & wait" faster
  eval "$ending"
  stays_restored
done

echo "Nor does one that's left in the background."
begin_write "$unmarked &" faster
wait $switch || true
net back > /dev/null
stays_restored

echo "Nor does one with either mark, if the tool's stet-exec is killed, with the worker or alone."
for line in './slow "$@" 3>&-' 'env -i ./slow "$@"'; do
  begin_write "$line" faster
  kill -KILL "$(cat parent.pid)"
  stays_restored

  begin_write "$line" faster
  kill -STOP $worker
  kill -KILL "$(cat parent.pid)"
  restart
  stays_restored
done

echo "A tool may still finish a write in the background, or leave a daemon."
for line in '(sleep 0.5; ./quick "$@") > /dev/null 2>&1 &' './quick "$@"; sleep 60 > /dev/null 2>&1 &'; do
  echo "$line" > how
  net switch faster.json > /dev/null
  wait_for grep -qx 90 settings/rate
  net back > /dev/null
  is_on_daily
done

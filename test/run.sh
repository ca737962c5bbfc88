#!/bin/sh
# Tests the built program, $PROGRAM, with real processes, sockets and signals. It runs in an empty
# folder.
. "$(dirname "$0")/desktop.sh"

trial='"/rate": "-1", "/zoom": "2", "/theme": null'
profile mute "$trial"
profile next "$trial"
start_on_daily

echo "Other users can't reach the worker's sockets, or its log."
test "$(stat -c %a state)" = 700

echo "A reader's speech gets through, however long it is, and stays out of the log."
yes secret | head -n 300000 | python3 fakes.py tell -
wait_for grep -q '"299999"/>secret' spoken
if grep -r secret state; then exit 1; fi

echo "Speech goes on after Ctrl-Z, and after the terminal closes."
for signal in TSTP HUP; do
  kill -$signal -$worker
  python3 fakes.py tell "after-$signal"
  wait_for grep -q "after-$signal" spoken
  is_on_daily
done

echo "A silent trial goes back, even if its reader ignores SIGTERM."
fails_with 'it was silent' switch mute.json
is_on_daily

echo "A reader that freezes is killed, and not trusted."
net switch next.json
test ! -e settings/theme
kill -STOP "$(cat reader.pid)"
fails_with 'it was silent' confirm
is_on_daily

echo "A worker that's killed during a trial goes back when it's started again."
net switch next.json
readlink "/proc/$(cat reader.pid)/fd/3" | grep -q '/state/programs.lock$'
kill_worker
start_worker
is_on_daily

echo "A trusted reader that crashes is started again."
trust daily
crashed=$(cat reader.pid)
kill -KILL "$crashed"
wait_for sh -c "test -s reader.pid && test \$(cat reader.pid) != $crashed"

echo "No reader runs beside one that something else started."
"$STRAY" 120 &
stray=$!
kill_at_exit $stray
wait_for sh -c '"$PROGRAM" --state state status | grep -qx "Running: nothing."'
fails_with "as process $stray" back
kill $stray
wait_for is_on_daily

echo "A profile isn't trusted if one of its helpers starts a reader."
profile wrapped "$trial" '{"name": "launcher", "command": ["sh", "-c",
  "until test -e launch; do sleep 0.1; done; ($STRAY 120 &); sleep 120"]}'
net switch wrapped.json
touch launch
wait_for grep -q "wrapped is over: stray$$ is running under a helper" state/log.txt
wait_for is_on_daily

echo "A reader that a say command starts ends with the check, and can't keep the trusted one out."
printf '#!/bin/sh\nsetsid "$STRAY" 20 &\npython3 fakes.py tell "$1"\n' > starter
chmod +x starter
profile --name next --say '"./starter"' starter "$trial"
net switch starter.json
net back
is_on_daily

echo "The longest value that can be written back is restored, and a longer one is left alone."
profile clearing '"/long": null'
printf '%0131071d\n' 7 | tee settings/long > trusted-settings/long
net switch clearing.json > /dev/null
net back
is_on_daily
printf '%0131072d\n' 7 | tee settings/long > trusted-settings/long
fails_with "/long is too long to be restored" switch clearing.json
is_on_daily

echo "A profile with 500 settings is undone when the worker stops."
profile large "$(seq -f '"/key%g": "1"' -s , 500)"
net switch large.json > /dev/null
test -e settings/key500
kill -TERM $worker
wait $worker
diff -r trusted-settings settings
flock -n speaker.lock true
test ! -e two-readers

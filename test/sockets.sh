#!/bin/sh
# Tests that the worker, $PROGRAM, puts back a socket that's deleted.
. "$(dirname "$0")/desktop.sh"

modes() { stat -c '%a %u' state state/speech.sock state/control.sock; }

# A fresh reader passes its check.
comes_back() {
  rm -f state/log.txt
  net back
  wait_for grep -q Heard state/log.txt
  test "$(modes)" = "$private"
}

start_on_daily
reader=$(cat reader.pid)
private=$(modes)

echo "Both sockets return, and the reader goes on speaking meanwhile."
rm state/speech.sock state/control.sock
python3 fakes.py tell while-gone
sleep 5
python3 fakes.py tell once-back
wait_for grep -q once-back spoken
grep -q while-gone spoken
test "$(cat reader.pid)" = "$reader"
comes_back

echo "A trial's reader finds the relay, even if it starts at once."
profile next '"/rate": "90"'
rm state/speech.sock
net switch next.json

echo "They return in a private folder if theirs has gone too."
mv state removed
wait_for modes
comes_back

echo "A second worker is refused just after the folder is moved, deleted or emptied, or made a dead link."
for loss in 'mv state moved' 'rm -r state' 'rm state/*' 'rm -r state; ln -s gone state'; do
  reader=$(cat reader.pid)
  kill -STOP $worker
  eval "$loss"
  code=0
  timeout 20 "$PROGRAM" --state state run --speech-socket speechd.sock 2> out || code=$?
  if [ -L state ]; then rm state; fi
  kill -CONT $worker
  grep 'a worker is already running' out
  test $code = 2
  wait_for net status
  net status | grep -x 'Trusted profile: daily.'
  test "$(cat reader.pid)" = "$reader"
  kill -0 "$reader"
done

echo "A worker starts even if its folder's socket name is held by no process of this user's."
name=$(printf '%s' "$DESK/state" | sha256sum | cut -d ' ' -f 1)
grep -q "@safety-net/$(id -u)/$name\$" /proc/net/unix
kill_worker
python3 fakes.py squat "safety-net/$(id -u)/$name" &
kill_at_exit $!
wait_for test -e squatting
start_worker

#!/bin/sh
# Tests that the worker, $PROGRAM, puts back a socket that's deleted.
. "$(dirname "$0")/desktop.sh"

modes() { stat -c '%a %u' state state/speech.sock state/control.sock; }

# A fresh reader passes its check.
comes_back() {
  rm -f state/log.txt
  net back
  wait_for grep -q Heard state/log.txt
  test "$(modes)" = "$private"
}

start_on_daily
reader=$(cat reader.pid)
private=$(modes)

echo "Both sockets return, and the reader goes on speaking meanwhile."
rm state/speech.sock state/control.sock
python3 fakes.py tell while-gone
sleep 5
python3 fakes.py tell once-back
wait_for grep -q once-back spoken
grep -q while-gone spoken
test "$(cat reader.pid)" = "$reader"
comes_back

echo "A trial's reader finds the relay, even if it starts at once."
profile next '"/rate": "90"'
rm state/speech.sock
net switch next.json

echo "They return in a private folder if theirs has gone too."
mv state removed
wait_for modes
comes_back

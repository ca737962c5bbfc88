#!/bin/sh
# Tests that a second worker, $PROGRAM, is refused, whatever has become of the first one's folder.
. "$(dirname "$0")/desktop.sh"

program_ids() { echo "$(cat reader.pid) $(cat braille.pid)"; }

# is_refused FOLDER LOSS [REPAIR]: runs a second worker in the folder, between those two shell
# lines. The first is paused meanwhile, so that it can't put anything back.
is_refused() {
  before=$(program_ids)
  kill -STOP $worker
  eval "$2"
  code=0
  timeout 20 "$PROGRAM" --state "$1" run --speech-socket speechd.sock 2> out || code=$?
  eval "${3:-}"
  kill -CONT $worker
  if [ $code != 2 ]; then echo "the second worker exited with $code"; exit 1; fi
  grep 'a worker is already running' out
  wait_for net status
  net status | grep -x 'Trusted profile: daily.'
  test "$(program_ids)" = "$before"
  for pid in $before; do kill -0 "$pid"; done
}

profile daily '"/rate": "60"' \
  '{"name": "braille", "command": ["sh", "-c", "echo $$ > braille.pid; exec sleep 300"]}'

echo "A second worker is refused in the emptied folder that the first one's link leads to."
mkdir -m 700 real
ln -s real state
start_on_daily
is_refused real 'rm real/*'

kill $worker
wait $worker
rm state
start_worker
trust daily

echo "It's refused just after the folder is moved, deleted or emptied, or made a dead link."
for loss in 'mv state moved' 'rm -r state' 'rm state/*'; do is_refused state "$loss"; done
is_refused state 'rm -r state; ln -s gone state' 'rm state'

echo "A worker starts even if its folder's socket name is held by no process of this user's."
name=$(printf '%s' "$DESK/state" | sha256sum | cut -d ' ' -f 1)
grep -q "@safety-net/$(id -u)/$name\$" /proc/net/unix
kill_worker
python3 fakes.py squat "safety-net/$(id -u)/$name" &
kill_at_exit $!
wait_for test -e squatting
start_worker

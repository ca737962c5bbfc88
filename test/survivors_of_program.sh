#!/bin/sh
# Tests that all that a program started ends with it, while the worker, $PROGRAM, lives on.
. "$(dirname "$0")/desktop.sh"

# keeper NAME: prints the id of the parent of that program's script.
keeper() { awk '/^PPid/ { print $2 }' "/proc/$(cat "$1.pid")/status"; }

is_running() { grep -q '^State:.[^Z]' "/proc/$1/status" 2> /dev/null; }
has_ended() { ! is_running "$1"; }

# try_next LINE: puts a reader on trial that this shell line starts. It ignores SIGHUP, which Linux
# sends to a frozen orphan, so that it's up to the worker to end it.
try_next() {
  printf 'trap "" HUP\necho $$ > next.pid\n%s\ntrue\n' "$1" > next.sh
  net switch next.json > /dev/null
  old=$(cat reader.pid)
}

is_replaced() {
  wait_for sh -c "test -e two-readers || grep outside state/log.txt || test \$(cat reader.pid) != $old"
  if [ -e two-readers ] || is_running "$old"; then echo "the old reader ran on"; exit 1; fi
}

printf '#!/bin/sh\nexec python3 fakes.py reader next\n' > reader
chmod +x reader
echo 'echo $$ > braille.pid; (env -i sleep 300 & echo $! > orphan.pid); sleep 300' > braille.sh
braille='{"name": "braille", "command": ["sh", "braille.sh"]}'

# This say command waits for a reader that's starting, which saves 2 seconds a trial.
echo 'until python3 fakes.py tell "$1"; do sleep 0.05; done' > say.sh
profile --say '"sh", "say.sh"' daily '"/rate": "60"' "$braille"
profile --reader '"sh", "next.sh"' --say '"sh", "say.sh"' next '"/rate": "90"' "$braille"
start_on_daily
helper=$(cat braille.pid)

cleared='env -i SPEECHD_ADDRESS=$SPEECHD_ADDRESS STRAY=$STRAY PATH=$PATH'
for line in ./reader '(setsid ./reader 3>&- &); sleep 300' "$cleared ./reader" \
    "$cleared"' SAFETY_NET_STARTED_BY="$SAFETY_NET_STARTED_BY" ./reader 3>&-'; do
  echo "However its program ends, on trial or trusted, so does the reader of: $line"
  for ending in 'kill -KILL $(keeper next)' 'kill -STOP $old; kill -KILL $(keeper next)' \
      'kill -KILL $(cat next.pid)' 'net back'; do
    try_next "$line"
    eval "$ending" > /dev/null
    is_replaced
  done

  try_next "$line"
  net confirm
  kill -KILL "$(keeper next)"
  is_replaced
  net revert
  is_running "$helper"
done

echo "So does one whose script's parent is killed while it's being stopped."
try_next "trap 'kill -KILL \$PPID' TERM; (trap '' TERM; exec ./reader) & wait"
net back
is_replaced
try_next "(trap '' TERM; exec ./reader)"
parent=$(keeper next)
net back &
wait_for has_ended "$(cat next.pid)"
kill -KILL "$parent" || true  # On a slow machine, the stop may be over by now.
wait $!
is_replaced

echo "A helper's own orphans are left alone, and so is a process that it gave its variables to."
xargs -0 -a "/proc/$helper/environ" sh -c 'echo $$ > guest.pid; exec env "$@" sleep 300' sh &
wait_for test -s guest.pid
guest=$(cat guest.pid)
kill_at_exit "$guest"
try_next ./reader
kill -KILL "$(keeper next)"
is_replaced
for pid in "$helper" "$guest" "$(cat orphan.pid)"; do is_running "$pid"; done

echo "If a helper ends along with the reader, what it started ends before the next reader starts."
try_next ./reader
orphan=$(cat orphan.pid)
kill -STOP $worker
kill -KILL "$(keeper next)" "$(keeper braille)"
kill -CONT $worker
is_replaced
has_ended "$orphan"

echo "None outlasts the worker."
try_next ./reader
kill -STOP $worker
kill -KILL "$(keeper next)"
kill -TERM $worker
kill -CONT $worker
wait $worker
has_ended "$old"
if grep 'outside the safety net' state/log.txt; then exit 1; fi

#!/bin/sh
# Tests that all that a program started ends with it, while the worker, $PROGRAM, lives on.
. "$(dirname "$0")/desktop.sh"

# keeper NAME: prints the id of the parent of that program's script.
keeper() { awk '/^PPid/ { print $2 }' "/proc/$(cat "$1.pid")/status"; }

is_running() { grep -q '^State:.[^Z]' "/proc/$1/status" 2> /dev/null; }
has_ended() { ! is_running "$1"; }

# try_next LINE: puts a reader on trial that this shell line starts.
try_next() {
  printf 'echo $$ > next.pid\n%s\ntrue\n' "$1" > next.sh
  net switch next.json > /dev/null
  old=$(cat reader.pid)
}

is_replaced() {
  wait_for sh -c "test -e two-readers || test \$(cat reader.pid) != $old"
  if [ -e two-readers ] || is_running "$old"; then echo "the old reader ran on"; exit 1; fi
}

printf '#!/bin/sh\nexec python3 fakes.py reader next\n' > reader
chmod +x reader
echo 'echo $$ > braille.pid; sleep 300' > braille.sh
braille='{"name": "braille", "command": ["sh", "braille.sh"]}'
profile daily '"/rate": "60"' "$braille"
profile next '"/rate": "90"' "$braille"
sed -i 's/"python3", "fakes.py", "reader", "next"/"sh", "next.sh"/' next.json
start_worker
net switch daily.json
net confirm
helper=$(cat braille.pid)

echo "A trial's reader ends if its script's parent is killed."
try_next ./reader
kill -KILL "$(keeper next)"
is_replaced
is_running "$helper"

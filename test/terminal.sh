#!/bin/sh
# Tests that speech doesn't depend on the terminal that the worker, $PROGRAM, was started from.
. "$(dirname "$0")/desktop.sh"

profile next '"/rate": "90"'
start_on_daily terminal

echo "Lines that can't be added to the log go to the terminal."
mv state/log.txt log.txt
mkdir state/log.txt
net back
wait_for grep -q 'Started daily.' screen

echo "A trial goes back even if Ctrl-S has paused that terminal."
net switch next.json
python3 -c 'import termios; termios.tcflow(0, termios.TCOOFF)' < /proc/$worker/fd/1
timeout 30 "$PROGRAM" --state state back
is_on_daily
rmdir state/log.txt
mv log.txt state/log.txt

echo "After the terminal has closed, a reader that prints can be tried, and the trusted one returns."
kill "$(cat terminal.pid)"
rm terminal.pid
wait_for sh -c "! test -t 0 < /proc/$worker/fd/1"
net switch next.json
net back
wait_for sh -c 'python3 fakes.py tell after-closing; grep -q after-closing spoken'
is_on_daily

#!/bin/sh
# Tests what the worker, $PROGRAM, does with all that real programs write to standard error.
. "$(dirname "$0")/desktop.sh"

# helper NAME: makes a script of standard input, and prints a profile's entry for it.
helper() {
  cat > "$1.sh"
  echo "{\"name\": \"$1\", \"command\": [\"sh\", \"$1.sh\"]}"
}

# logged_after ENTRY LINE...
logged_after() {
  wait_for grep -qF "$1" state/log.txt
  cut -d ' ' -f 2- state/log.txt | grep -xF -A $(($# - 1)) "$1" > found
  printf '%s\n' "$@" | diff - found
}

peak_kb() { awk '/^VmHWM/ { print $2 }' /proc/$worker/status; }
cpu_ticks() { awk '{ print $14 + $15 }' /proc/$worker/stat; }

options=--log-private-lines
start_on_daily

echo "A reader's lines are logged after its SIGSEGV, cleaned up and cut."
full=$(printf 'é%.0s' $(seq 300))
printf 'a\tb\r\377c\n%s\n%sé\n' "$full" "$full" > errors
echo 'ulimit -c 0; echo hello; cat errors > /dev/stderr; kill -SEGV $$' > crash.sh
profile --reader '"sh", "crash.sh"' crash '"/rate": "60"'
fails_with 'killed by signal 11' switch crash.json
logged_after 'The trial of crash is over: crash was killed by signal 11.' \
  'crash printed: a b??c' "crash printed: $full" "crash printed: $full..."
if grep hello state/log.txt || grep printed out spoken; then exit 1; fi

echo "A helper can write 200 MB on one line, and more as it's stopped, and none of it is kept."
before=$(peak_kb)
profile long '' "$(helper flood <<'END'
trap 'head -c 1000000 /dev/zero >&2 && touch tidied; exit' TERM
head -c 200000000 /dev/zero >&2 && touch flooded
sleep 120 & wait
END
)"
net switch long.json | grep 'Keep long?'
wait_for test -e flooded
net back
test -e tidied
test $(($(peak_kb) - before)) -lt 10000
if grep 'flood printed' state/log.txt; then exit 1; fi

echo "Speech is checked beside a helper that never stops printing, and no last line is lost."
endless=$(echo 'yes >&2' | helper endless)
counter=$(echo 'until test -e count; do sleep 0.1; done; seq 3000000 >&2' | helper counter)
profile busy '' "$endless, $counter"
net switch busy.json | grep 'Keep busy?'
touch count
logged_after 'The trial of busy is over: counter exited with 0.' 'counter printed: 2999981'
grep -q 'counter printed: 3000000$' state/log.txt
wait_for is_on_daily
test $(($(peak_kb) - before)) -lt 10000

echo "A process from elsewhere that keeps a program's pipe open, or full, doesn't hold up the return."
for outsider in sleep yes; do
  profile "$outsider" '' "$(echo 'echo $$ > held.pid; exec sleep 120' | helper held)"
  rm -f held.pid opened
  net switch "$outsider.json" > /dev/null
  wait_for test -s held.pid
  sh -c "touch opened; exec timeout 120 $outsider 120" > "/proc/$(cat held.pid)/fd/2" &
  holder=$!
  kill_at_exit $holder
  wait_for test -e opened
  kill "$(cat held.pid)"
  wait_for grep -q "$outsider is over: held was killed" state/log.txt
  is_on_daily
  kill $holder 2> /dev/null || true
done

echo "A program that closes its standard error doesn't keep the worker busy."
profile closed '' "$(echo 'exec sleep 120 2>&-' | helper quiet)"
net switch closed.json > /dev/null
before=$(cpu_ticks)
sleep 2
test $(($(cpu_ticks) - before)) -lt 50
net back

echo "No pipe is left open after its program."
pipes() { ls -l /proc/$worker/fd | grep -c pipe: || true; }
before=$(pipes)
for _ in $(seq 10); do fails_with 'killed by signal 11' switch crash.json; done
test "$(pipes)" -lt $((before + 5))  # A say command may be running, with a few of its own.

kill $worker
wait $worker
rm state/log.txt
options=
start_worker

echo "Without the option, a run that had speech has no lines in the log."
profile private '' "$(helper braille <<'END'
until test -e crash-now; do sleep 0.1; done
echo "BRAILLE LINE: 'Your password is swordfish'
Traceback (most recent call last):
KeyError: 'swordfish'" >&2
exit 1
END
)"
trust private
python3 fakes.py tell 'Your password is swordfish'
seq 200000 | python3 fakes.py tell -
wait_for grep -q '/>200000' spoken
touch crash-now
logged_after 'braille exited with 1.' "braille's lines are left out, since they may repeat speech."
rm crash-now

profile --reader "\"python3\", \"fakes.py\", \"blurt\", \"$worker\"" blurt '"/rate": "60"'

# crash_unseen REQUEST ENTRY: a reader sends many commands and that, and ends, while the worker sleeps.
crash_unseen() {
  rm state/log.txt
  printf '%s\r\n' "$1" > request
  net switch blurt.json > /dev/null &
  wait_for test -s blurt.pid
  wait_for test ! -e "/proc/$(cat blurt.pid)"
  kill -CONT $worker
  wait $! || true
  rm blurt.pid
  logged_after 'The trial of blurt is over: blurt exited with 1.' "$2"
}

echo "Speech counts even if its reader has ended before the worker reads it, and nothing else does."
if grep -r swordfish state; then exit 1; fi
for _ in 1 2 3; do
  crash_unseen 'CHAR a' "blurt's lines are left out, since they may repeat speech."
  crash_unseen 'LIST VOICES' 'blurt printed: trouble'
done
test ! -e two-readers

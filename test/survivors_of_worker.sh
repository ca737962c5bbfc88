#!/bin/sh
# Tests a new worker, $PROGRAM, after the last one's programs have outlived it.
. "$(dirname "$0")/desktop.sh"

# strand SCRIPT: puts a reader on trial that this shell line starts, and kills all that would end it.
strand() {
  profile --reader "\"sh\", \"-c\", \"$1; true\"" next '"/rate": "90", "/theme": null'
  net switch next.json > /dev/null
  survivor=$(cat reader.pid)
  kill -STOP $worker
  keepers=$(pgrep -P $worker)
  kill -STOP $keepers
  kill -KILL $keepers $worker
  wait $worker || true
  if flock -n speaker.lock true; then echo "the reader didn't survive"; exit 1; fi
}

recovers() {
  began=$(date +%s)
  start_worker
  test $(($(date +%s) - began)) -le 10
  wait_for sh -c "test -s reader.pid && test \$(cat reader.pid) != $survivor"
  is_on_daily
  test ! -e two-readers
}

printf '#!/bin/sh\nexec python3 fakes.py reader next\n' > reader
chmod +x reader
start_on_daily
SPEECHD_ADDRESS="unix_socket:$DESK/state/speech.sock" tail -f state/programs.lock &
watcher=$!
kill_at_exit $watcher

echo "A reader that a shell script started is ended, frozen or not."
for signal in CONT STOP; do
  strand ./reader
  kill -$signal "$survivor"
  recovers
done

echo "So is one that has closed its descriptors, or cleared its variables and ignores SIGTERM."
strand './reader 3>&-'
recovers
strand "trap '' TERM; "'env -i SPEECHD_ADDRESS=$SPEECHD_ADDRESS STRAY=$STRAY PATH=$PATH ./reader'
recovers

echo "So is one that has done both, if it's below a survivor."
cat > bare <<'END'
env -i SPEECHD_ADDRESS="$SPEECHD_ADDRESS" STRAY="$STRAY" PATH="$PATH" \
  sh -c 'trap "" TERM; exec ./reader' 3>&-
true
END
strand 'sh bare'
recovers

echo "A survivor has time to tidy up, even a frozen one."
echo 'echo $$ > tidy.pid; trap "sleep 0.5 && touch tidied; exit" TERM; sleep 120 & wait' > tidy
strand 'sh tidy & ./reader'
kill -STOP "$(cat tidy.pid)"
recovers
test -e tidied

echo "A worker that a survivor starts doesn't end itself, or wait for itself."
cat > relaunch <<'END'
until test -e go; do sleep 0.1; done
echo $$ > worker.pid
exec "$PROGRAM" --state state run --speech-socket speechd.sock --settings-tool ./dconf
END
strand 'sh relaunch & ./reader'
touch go
wait_for test -s worker.pid
worker=$(cat worker.pid)
wait_for is_on_daily

echo "The tester's own processes are left running, even one that holds the lock."
kill $worker
wait_for flock -n state/worker.lock true
survivor=$(cat reader.pid)
sh -c 'exec 3<> state/programs.lock; flock 3; touch locked; sleep 2' &
holder=$!
wait_for test -e locked
recovers
wait $holder
grep -q '^State:.[RS]' /proc/$watcher/status

#!/bin/sh
# Tests that the built program, $PROGRAM, reverts to an earlier profile, with real processes.
. "$(dirname "$0")/desktop.sh"

# replace_reader [COMMAND]: makes next's reader a script that runs the command, or removes it.
replace_reader() {
  rm -f next-reader
  if [ $# = 0 ]; then return; fi
  printf '#!/bin/sh\n%s\n' "$1" > next-reader
  chmod +x next-reader
}

working='exec python3 fakes.py reader next'
profile third '"/pitch": "3"'
profile --reader '"./next-reader"' next '"/rate": "80", "/theme": null'
start_on_daily

for broken in 'exit 1' ''; do
  echo "The worker reverts by itself from a reader that's ${broken:+just }${broken:-missing}."
  replace_reader "$working"
  trust next
  : > spoken
  replace_reader ${broken:+"$broken"}
  kill -KILL "$(cat reader.pid)"
  wait_for grep -q 'Reverted to daily, which is now trusted.' spoken
  grep -q 'next keeps failing.' spoken
  is_on_daily
done

echo "A worker that's killed during a revert loses no profile and no setting."
replace_reader "$working"
trust next
trust third
cp -r settings third-settings
replace_reader 'touch tried; exec python3 fakes.py reader mute'
net revert > /dev/null 2>&1 &
wait_for test -e tried
kill_worker
start_worker
test "$(net status | head -n 3 | xargs)" = \
  "Trusted profile: third. Earlier profiles: next, daily. Running: third."
diff -r third-settings settings

echo "A revert passes over a mute reader that ignores SIGTERM, and undoes 500 settings."
profile third "$(seq -f '"/key%g": "1"' -s , 500)"
trust third
fails_with 'No earlier profile worked.' revert next
test -e settings/key500
test "$(net revert third)" = "Reverted to third, which is now trusted."
diff -r third-settings settings
test "$(net revert)" = "Reverted to daily, which is now trusted."
is_on_daily
fails_with "There's no earlier profile." revert
test ! -e two-readers

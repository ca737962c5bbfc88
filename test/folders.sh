#!/bin/sh
# Tests that the trusted profile doesn't depend on the folder that the worker, $PROGRAM, starts in.
. "$(dirname "$0")/desktop.sh"

# restart_in FOLDER [COMMAND...]: runs the command while there's no worker.
restart_in() {
  if [ -n "$worker" ]; then kill $worker; wait $worker; fi
  folder=$1
  shift
  "$@"
  rm -f state/log.txt ran
  cd "$folder"
  start_worker
  cd "$DESK"
}

# has_run LINE: the reader has passed a check, and only one was started, which wrote that line.
has_run() {
  wait_for grep -qE "Heard|Didn't hear|can't start" state/log.txt
  grep -q Heard state/log.txt || { cat state/log.txt; exit 1; }
  test "$(cat ran)" = "$1"
}

# reader FILE NAME
reader() {
  printf '#!/bin/sh\necho "%s in $(pwd -P)" >> "$DESK/ran"\n' "$2" > "$1"
  printf 'cd "$DESK"\nexec python3 fakes.py reader %s\n' "$2" >> "$1"
  chmod +x "$1"
}

# The first folder's name has a space, and isn't UTF-8.
a=$(printf 'a \377')
mkdir "$a" b
reader "$a/reader" first
reader b/reader second
reader programs/plain-reader plain
echo 'cd "$DESK"; python3 fakes.py tell "$1"' | tee say.sh > "$a/say.sh"
profile --reader '"./reader"' --say '"sh", "say.sh"' daily ''
profile --name daily --reader '"plain-reader"' --say "\"sh\", \"$DESK/say.sh\"" plain ''

echo "The trusted reader and its say command run in the folder of their trial."
restart_in "$a"
trust daily
restart_in b
has_run "first in $DESK/$a"

echo "The same file is another program here, and the trusted one returns if its trial fails."
test "$(net plan daily.json | xargs)" = "Stop daily. Start daily."
fails_with 'it was silent' switch daily.json
wait_for awk 'END { exit NR != 3 }' ran
test "$(cut -d ' ' -f 1 ran | xargs)" = "first second first"

echo "A path that leads nowhere in that folder isn't looked for in /."
touch b/bin
profile --name daily --reader '"bin/true"' --say '"sh", "say.sh"' astray ''
fails_with "daily can't start" switch astray.json

echo "If that folder is gone, they run in /."
restart_in "$a"
trust plain
restart_in b rm -r "$a"
has_run "plain in /"

echo "A trial follows the worker's folder if that's renamed."
cp say.sh b
mv b c
net switch daily.json
test "$(tail -n 1 ran)" = "second in $DESK/c"
test ! -e two-readers

# Sets up a desktop of stand-ins in the working folder, for the scripts that source this file.
set -eu

cp "$(dirname "$0")/fakes.py" .
export DESK="$(pwd -P)"

# wait_for TEST...: waits up to a minute for the test to pass.
wait_for() {
  for _ in $(seq 600); do
    if "$@" > /dev/null 2>&1; then return; fi
    sleep 0.1
  done
  echo "still not true: $*"
  tail -n 20 "$DESK/state/log.txt"
  exit 1
}

net() { "$PROGRAM" --state state "$@"; }

# start_worker [terminal]: passes on any $options.
start_worker() {
  desk=$(realpath --relative-to=. "$DESK")
  python3 "$desk/fakes.py" "${1:-job}" "$PROGRAM" --state "$desk/state" run \
    --speech-socket "$desk/speechd.sock" --settings-tool "$desk/dconf" --speech-within 6s \
    --other-reader "stray$$" ${options:-} &
  worker=$!
  wait_for "$PROGRAM" --state "$desk/state" status
}

# profile [--name NAME] [--reader WORDS] [--say WORDS] FILE SETTINGS [HELPERS]: writes FILE.json.
# The profile and its reader are named FILE too, unless they're given a name. WORDS, SETTINGS and
# HELPERS are JSON without its outer brackets, and the phrase is added to the say command.
profile() {
  local name= reader= say='"python3", "fakes.py", "tell"'
  while true; do
    case $1 in
      --name) name=$2 ;;
      --reader) reader=$2 ;;
      --say) say=$2 ;;
      *) break ;;
    esac
    shift 2
  done
  name=${name:-$1}
  if [ -z "$reader" ]; then reader="\"python3\", \"fakes.py\", \"reader\", \"$name\""; fi
  cat > "$1.json" <<END
{"name": "$name", "settings": {$2}, "programs": [{"name": "$name", "claims_speech": true,
  "command": [$reader], "say": [$say, "{phrase}"]}${3:+, $3}]}
END
}

# trust FILE
trust() {
  net switch "$1.json" > /dev/null
  net confirm
}

# start_on_daily [terminal]: starts a worker, trusts daily.json, and keeps a copy of the settings.
start_on_daily() {
  start_worker "$@"
  trust daily
  cp -r settings trusted-settings
}

kill_worker() {
  kill -KILL $worker
  wait $worker || true
}

# kill_at_exit PID
kill_at_exit() { background="$background $1"; }

# fails_with TEXT COMMAND...
fails_with() {
  text=$1
  shift
  if net "$@" > out; then echo "$* succeeded"; exit 1; fi
  grep -qF "$text" out || { cat out; exit 1; }
}

is_on_daily() {
  net status | grep -qx 'Running: daily.' && diff -r trusted-settings settings
}

# Each setting is a file.
cat > dconf <<'END'
#!/bin/sh
cd "$DESK"
case $1 in
  read) if [ -e "settings$2" ]; then cat "settings$2"; fi ;;
  write) printf '%s\n' "$3" > "settings$2" ;;
  reset) rm -f "settings$2" ;;
esac
END
chmod +x dconf
mkdir settings
./dconf write /theme "'caf\\u00e9 \"au\" lait '"

# The worker has to start the speech service itself.
mkdir programs
printf '#!/bin/sh\ncd "$DESK"\nexec python3 fakes.py speech-service\n' > programs/speech-dispatcher
chmod +x programs/speech-dispatcher
PATH=$PWD/programs:$PATH

profile daily '"/rate": "60"'

# This sleeps under a name that the worker takes for a reader's.
export STRAY="./stray$$"
ln -s "$(command -v sleep)" "$STRAY"
worker= background=
clean_up() {
  kill $(cat service.pid terminal.pid 2> /dev/null) $worker $background 2> /dev/null || true
}
trap clean_up EXIT

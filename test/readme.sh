#!/bin/sh
# Tests that the commands of README.md's first run work as shown, with $PROGRAM as safety-net.
. "$(dirname "$0")/desktop.sh"

project=$(dirname "$0")/..

# A process named orca would be a stray to the other scripts' workers, so the reader's stand-in has
# another name.
mkdir examples
for name in daily magnified; do
  sed 's/\["orca"\]/["stand-in"]/' "$project/examples/$name.json" > "examples/$name.json"
done

printf '#!/bin/sh\nexec python3 fakes.py reader orca\n' > programs/stand-in
printf '#!/bin/sh\nexec python3 fakes.py tell "$1"\n' > programs/notify-send
chmod +x programs/stand-in programs/notify-send
ln -s "$PROGRAM" programs/safety-net
ln -s ../dconf programs/dconf
mkdir -p settings/org/gnome/desktop/interface settings/org/gnome/desktop/a11y/applications

# The usual places of the state folder and the speech service's socket lead here.
export XDG_STATE_HOME="$DESK" XDG_RUNTIME_DIR="$DESK"
ln -s safety-net state
ln -s . speech-dispatcher

# run_block NUMBER: runs that block of the section here, so a command that fails ends this script.
run_block() {
  awk -v wanted="$1" '
    /^## / { is_in_section = $0 == "## A first run" }
    is_in_section && /^```/ { fences++; next }
    fences == 2 * wanted - 1
  ' "$project/README.md" > block
  test -s block
  . ./block
}

is_back_on_daily() {
  test "$(net status | head -n 2 | xargs)" = "Trusted profile: daily. Running: orca."
  diff -r trusted-settings settings
}

echo "The first block leads from nothing to a trusted profile."
trap 'worker=${!:-}; clean_up' EXIT  # The block starts the worker, and may fail after that.
run_block 1
grep -q 'Keep daily? Confirm within 30 seconds.' spoken
grep -q 'daily is now trusted.' spoken
cp -r settings trusted-settings

echo "The second leads through a trial and back."
run_block 2
grep -q 'Restored .*/screen-magnifier-enabled to unset.' state/log.txt
grep -q 'Using the trusted profile, daily.' spoken
is_back_on_daily

echo "The third keeps another profile, and reverts."
run_block 3
grep -q 'Reverted to daily' spoken
is_back_on_daily

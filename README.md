# Screen Reader Safety Net

`safety-net` is for a blind tester who tries out screen readers, and could be stranded by one that
freezes. It switches a Linux desktop between profiles of assistive programs and settings, and each
switch is a trial. If the new reader goes silent, or you don't confirm it in time, you get your
trusted profile back. If that one goes bad later, it reverts to one that you trusted before.

A background process, the worker, starts your reader and relays its speech to Speech Dispatcher. To
check speech, it asks the reader to say three random words, and watches for the service to accept
them. It speaks its own questions and warnings directly, so you hear them even when the reader is
frozen. The other commands tell the worker what to do.

## What it needs

It needs a Linux desktop with Speech Dispatcher, dconf and a screen reader that speaks through
Speech Dispatcher. The example profiles are for GNOME, and use Orca and `notify-send`. So far it has
only been run with stand-ins for all of these.

You need Stet to build it, and Python 3 to run the scripts in test/. Build it from this folder,
which takes a few minutes:

```sh
stet release -o out/safety-net
export PATH="$PWD/out:$PATH"
```

## A first run

Run these commands from this folder, with Do Not Disturb off. The worker won't start a reader beside
an Orca that's already running. So if you're using Orca now, paste the first block, quit Orca, and
only then press Enter.

Nothing is trusted at first. This starts the worker, waits until it answers, and puts the profile
daily on trial. Orca starts and says a test phrase, and you hear "Keep daily? Confirm within 30
seconds." The last command answers that, and you hear "daily is now trusted."

```sh
safety-net run &
until safety-net status 2> /dev/null; do sleep 1; done
safety-net switch examples/daily.json
safety-net confirm
```

Next, see what another profile would change, put it on trial, and go back. The magnifier comes on
and goes off again, and you hear "Using the trusted profile, daily." You'd also go back if you did
nothing for 30 seconds. Outside a trial, `back` restarts the trusted reader, in case it has frozen.

```sh
safety-net plan examples/magnified.json
safety-net switch examples/magnified.json
safety-net back
```

If you confirm a profile and regret it later, `revert` returns to the one that you trusted before.

```sh
safety-net switch examples/magnified.json
safety-net confirm
safety-net revert
safety-net status
```

The worker goes on running until you stop it, as with `kill %1`, and your reader stops with it. Its
log is ~/.local/state/safety-net/log.txt. `safety-net run --help` lists its time limits and other
options, and `safety-net validate FILE` looks for mistakes in a profile without a worker.

A command exits with 1 if it's refused or the trial fails, and with 2 for a mistake in its arguments
or profile, or if there's no worker.

## Before you rely on it

- Bind `confirm`, `back` and `revert` to keys, so that you can reach them without speech. For
  `revert`, try Ctrl+Alt+Shift+R. It forgets profiles, so it should be hard to press by accident.
- The worker's programs end when it does. Run it as a user service with `Restart=always`. Each time
  it starts, it undoes any unfinished trial and starts the trusted profile.
- Restart the worker after an upgrade. One from another release may not understand `confirm`.
- Turn off the desktop's own start of Orca, since the worker won't run a reader beside that one.

## Limits that could hurt you

- **A reader that greets you and then freezes is restarted, but the worker may never revert from
  it.** Its greeting counts as speech, which clears its count of failures. Use `revert` yourself.
- **A broken helper that all your profiles share keeps a revert from bringing speech back.** If the
  helper exits, as a braille program may when its display is unplugged, every try fails. Mend the
  helper, or switch to a profile without it.
- **So does a setting that can't be restored.** Until it's restored, `revert` and `switch` are
  refused, and the worker begins no revert by itself. No command gives up on a setting.
- **A missing `say` command counts as silence, and can cost you a good profile.** The worker
  restarts the healthy reader, and then reverts and forgets that profile.
- **After the state folder is deleted, a restart before the next save trusts nothing and undoes no
  trial.** You then have no reader, and a trial's settings stay. The worker puts the folder back,
  but `status` gives no warning. It saves at the next trial, so switch and confirm again.
- **`back` waits for a switch's slow writes, and for a locked log.** It doesn't cut a switch short,
  so 20 settings that take a second each can leave you without speech for 40 seconds. While another
  program holds a lock on log.txt, each write to it adds 2 seconds.

## Profiles

A profile is a JSON file such as [examples/daily.json](examples/daily.json).

- `programs` are started in order, without a shell, and have to stay in the foreground. Exactly one
  has `claims_speech`, and it has to honor `SPEECHD_ADDRESS`, as Speech Dispatcher's libraries do.
  The log only gets the last of what they print, as below. To keep it all, use a command like
  `["sh", "-c", "exec orca >~/orca.txt 2>&1"]`.
- The other programs are helpers, and a profile is refused if one of them is a screen reader. That
  means `orca`, a reader that you've named with `--other-reader`, or a helper whose whole command
  is, word for word, that of its own profile's reader or the trusted profile's. This misses the same
  reader by another path, with other arguments or inside a script, and one that's no longer trusted.
- `say` is a command that makes that reader speak `{phrase}`. Orca reads notifications aloud, so
  `notify-send` suits it while Do Not Disturb is off.
- `settings` has dconf keys, with values as `dconf write` takes them. `null` removes a setting.

A profile's programs and `say` command always run in the folder that the worker was in during its
trial, so that's where relative paths start. If that folder is gone, they run in `/`.

## When a program crashes

If one of a profile's programs ends by itself, the log gets the last 20 lines that it wrote to
standard error, each cut to 300 characters. An ending that's left out as a repeat adds none.

    The trial of next is over: orca2 exited with 1.
    orca2 printed: No module named 'gi'

`run --error-lines N` sets how many, and 0 turns this off. The worker holds up to about 2 KB for
each line, and logs them before it goes back, which takes a second for 100,000 long ones.

A program may print what your reader reads to you. So if a reader asked for any message or key to be
spoken during that program's run, one entry takes the place of its lines:

    orca2's lines are left out, since they may repeat speech.

Greetings, test phrases and refused messages count, and the worker's own announcements don't. A run
without speech may still print private text from elsewhere, such as what a reader was about to say,
or said without going through the worker. So read its lines before you share them.

**`run --log-private-lines` logs the lines anyway, with nothing hidden.** The log may then have
anything that was read to you, even a password.

## Earlier profiles

A confirmation keeps the profile that it replaces, in place of any earlier one of that name.
`status` lists them, newest first. `revert` tries them in that order, and `revert NAME` tries just
one. A try is a trial with a fresh reader and no question, and `back` ends the whole revert.

The first profile to pass a speech check becomes trusted, and **all newer ones are forgotten**. Each
setting that was covered by a trial that you've confirmed since then gets the value that it had
before the first of those trials. Other settings stay. If no profile passes, you get the trusted one
back, and nothing is forgotten.

The worker reverts by itself when the trusted reader fails 3 times in a row: it can't start, ends by
itself or is restarted for silence. A reader that has spoken and lasted a minute clears the count.
`run --revert-after N` sets the number, and 0 turns this off. After a revert that fails, the worker
waits `--check-after` before it starts another.

It can't tell a silent reader from a speech service that refuses it. If the service recovers during
a revert, or in the 2 seconds or so before one, an earlier profile passes and takes over.

## Processes that outlive their program

Each program runs below a process named stet-exec, which ends all that the program started. If that
one is killed, the worker ends the survivors before it starts any reader. If the worker is killed
too, the next worker does so before it goes back. It can tell that a process is one if:

- its environment has `SAFETY_NET_STARTED_BY`, set to this state folder's path, or
- it still has the worker's descriptor 3, for programs.lock (on Linux 5.14 or later), or
- it's below a running process that has either.

So don't set that variable yourself, or have a helper export it to your session. A second one,
`SAFETY_NET_RUN`, tells one program's processes from another's. The worker can't tell these
survivors, and leaves them running:

- an orphan that has lost both marks, or whose details Linux hides, as for one under `sudo`
- what a `say` command left, or what another service started at a program's request
- what a release from before these marks left

If one of those holds programs.lock, the worker waits 30 seconds and exits. Otherwise it's like any
reader outside the safety net, which is only noticed if its name is known.

The settings tool gets the same marks, and whatever it has left running is ended before any setting
is restored. So a slow write can't land afterward, even if the worker was killed. The exceptions are
a survivor that can't be told, and a write that the tool has handed to another service, such as
dconf's. The worker can't know when that lands, so it could still change a restored setting.

## What is proved

The compiler proves these rules for every input. They're about one worker, and each stops somewhere.
The next section says where, under the same headings.

- **One reader.** The worker never runs two programs at once that are marked `claims_speech`, or one
  that has a known reader's name without that mark. Both are checked at every start, and a program
  that's told to stop counts as running until it has been seen to end. No trial begins with a helper
  that has its own reader's command or the trusted one's, and the trusted profile never starts such
  a helper.
- **Survivors.** Each program and `say` command is started so that its own processes end with it.
  The step that ends a killed program's survivors comes before every reader's start, and the one
  that ends the settings tool's comes before any setting is restored.
- **Changing settings.** A trial reads and saves the old values of all its settings before it
  changes any. However it fails, the worker still has the old value of each one that it changed, and
  no new trial starts until they're all restored. Each setting is written, or found to be right
  already, after the switch's last stop and before its first start.
- **Restoring settings.** Going back writes nothing but the saved values, and removes a setting that
  had none. It tries each one even if another is refused, unless the settings tool stops answering.
  It forgets a saved value only once that has read back from the desktop.
- **Going back.** The worker goes back when it starts, and after each switch or whole revert that
  fails, before it takes another command. If it's stopping, it still tries each setting. Whatever
  else fails, going back tries to stop each program that isn't the trusted profile's, and to start
  each that is.
- **Trust.** Apart from a revert, a profile becomes trusted only in a trial in which a confirmation
  was accepted. The question follows a speech check that passed, another check begins after the
  answer, and the latest one has to pass. A confirmation counts only if the time that it carries is
  after the worker has tried to speak the question, and the worker reads it before the deadline.
- **Reverts.** Only a confirmation adds an earlier profile. It adds the one that was trusted,
  unchanged and with its folder, and drops none of another name. A revert trusts only one of those,
  with that folder, after a speech check of it has passed in its own try. Given a name, it tries no
  other. Unless a try passes, the trusted profile and the earlier ones stay as they were, both in
  the worker and in what it saves. The rules on readers and settings hold for a try too.
- **Commands.** The worker only takes `switch`, `confirm`, `back` and `revert` from the user who
  runs it, and no other request has their effect. It relies on Linux to say who sent a command.
- **Speech checks.** The relay is the part of the worker that passes your reader's speech on to the
  service. A check passes only if the relay has reported a message with the words that the check
  listens for. The worker adds no variables, such as the relay's address, for a `say` command.
- **Privacy.** The relay itself writes nothing that your reader says to a file or a terminal. Once
  it has recognized a request for speech, every run that hasn't ended is marked. Unless private
  lines are on, none of a marked run's lines are given out for the log.
- **A program's lines.** However much a program prints, the worker keeps no more lines than the
  limit, and at most 1,201 bytes of each. Each line's entry begins with the program's name and
  `printed:`. The step that replaces a line's control characters leaves none.
- **The terminal.** The worker asks to catch the signals for Ctrl-Z and a closed terminal. A
  profile's programs and `say` commands aren't given the worker's own output to print to.

## What is only tested

The tests run on a simulated desktop with kills, power cuts, failing disks and races, and with real
processes, sockets and signals in test/. They use stand-ins for Orca, Speech Dispatcher and dconf.

Some whole jobs have tests and no proof. One is working out what a trial or a try has to do: which
programs to stop and start, which settings to cover, and their new values. Another is looking after
the trusted profile between trials, which includes deciding to revert. The others are refusing a
second worker, choosing the folder that programs run in, and putting back a deleted socket.

The rest of each proved rule is tested too:

- **One reader.** Tests check that names are matched, and that a reader which the desktop or a
  helper started is found.
- **Survivors.** Tests check that the worker finds and ends the survivors and no other process, and
  that this stops a late write to a setting.
- **Changing settings.** Tests check the calls to dconf, that dconf can be given any value that's
  saved, and that the saved file holds the values after a kill or a power cut.
- **Restoring settings.** Tests check that any settings that are left are tried again later.
- **Going back.** Tests check that silence or a missed confirmation ends a trial, and how soon. They
  also check that the reader is restarted, even on a full or stalled disk.
- **Trust.** Tests check that `confirm` gives the time when it was sent, that the deadline is the
  one that you set, and that a good profile does get trusted. They also check that a crash or a
  failed save leaves all of one profile or all of the other.
- **Reverts.** Tests check the order of the tries, that each has a fresh reader, that `back` ends
  the whole revert, and that a kill or a power cut during one loses nothing.
- **Speech checks.** Tests check that a phrase is one of 32,768 at random, that the check listens
  for its words, and that a message with them passes. They also check that the relay can tell which
  messages the speech service accepted.
- **Privacy.** Tests check that requests for speech are recognized, that none is missed when a
  reader crashes, that the mark stays, and that only your option turns private lines on. They also
  check that no other entry has what was read to you, and that the log says why each trial ended.
- **A program's lines.** Tests check that every line has its control characters replaced, and so
  can't pass for an entry of the worker's own. They check that the limit is the one that you set,
  and that the last lines follow the right entry. They also check that the worker's memory stays
  bounded, that no program is left stuck, and that the lines add no wait for the disk. One helper
  that prints without a pause was measured to delay going back by up to 25 ms.
- **The terminal.** Tests check that speech outlasts Ctrl-Z, and a closed or paused terminal.

## What nothing checks

A speech check shows that the service accepted the phrase, and not that it could be heard. That's
what your confirmation is for. Any program of yours that connects to the relay counts as the reader.

Nothing looks for a reader that has an unknown name, or that a `say` command or the profile's own
reader starts. Going back doesn't restore a setting that neither profile names, and it can't tell an
administrator's default from a value of yours.

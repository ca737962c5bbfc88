# Notes

## Rules that must always hold
1. Two programs that claim the speech output never run together, even after a kill. A command that
   the worker knows to be a reader's never runs as a helper.
2. Going back restores each changed setting exactly, and removes those that didn't exist before.
   That covers the settings that either profile names, even after a kill. Nothing that the settings
   tool started changes one afterward.
3. A profile becomes trusted only after both a speech check and my confirmation, and one from before
   the question never counts. A revert only ever trusts a profile that I confirmed, as I confirmed
   it, and only after a new speech check.
4. If a trial goes silent, or I don't confirm it in time, I get my trusted profile back. That holds
   even if the worker was killed halfway, or the disk is full. It comes back with the programs that
   I confirmed, whatever folder the worker starts in.
5. A revert that fails or is cut short, even by a kill, loses no profile and leaves my settings as
   they were.
6. A speech check passes only if my screen reader sent the phrase and the speech service took it.
   Any program of mine at the relay counts as the reader.
7. The log shows what was tried and why it ended, and never what my screen reader read to me. Only
   `--log-private-lines` lets that in. Nothing that a program prints can pass for one of the
   worker's own entries.
8. However much a program prints, it's never left stuck, the worker's memory stays bounded, and my
   speech comes back no later for it.
9. The worker never ends a process that didn't come from a worker with its state folder, not even a
   frozen reader.

## Other rules

### Commands
- Anyone but the worker's user, even root, gets no answer to any command.
- `switch`, `confirm`, `back` and `revert` wait for their outcome. `status` and `plan` give up after
  2 minutes.
- There's one trial at a time. `switch`, `plan` and `revert` are refused during one, and until its
  settings are all restored.

### Trials
- A program that two profiles define alike, in the same folder, keeps running through a switch.
  Going back always restarts the reader.
- A trial also ends if one of its programs ends, or a step of the switch fails. A first trial that
  fails goes back to the settings as they were found, with no programs.
- A `confirm` counts if it's sent once the speech service has taken the question, or the worker has
  given up on speaking it. An earlier one exits with 1, and the trial goes on.
- While a trial waits for a confirmation, a reader that has been quiet for `--speech-within` is
  checked again.
- What's trusted is a copy of the profile as it was confirmed. Editing its file changes nothing
  until the next switch, but replacing a program that it names does.
- A trial's folder is remembered by its path, so one that's moved counts as gone. If the worker's
  own folder has been deleted, a trial's is `/`. A state that was saved without a folder uses the
  one that the worker started in, until the next confirmation, which keeps its profile with that.

### Settings
- Only dconf's settings are switched, and not those that a program keeps in its own files.
- A setting that the old profile overrode, and the new one doesn't mention, gets back the value that
  it had before any profile did.
- Going back restores each setting to its value when the trial began. An administrator's default
  comes back as the user's own value.
- A trial fails before it changes anything if one of those values takes 128 KiB or more, since that
  couldn't be written back.
- Settings come back before speech does, so a slow settings tool prolongs the silence, by up to 10
  seconds a setting. A setting that hangs the tool is tried last the next time.
- What the settings tool starts for a write gets 3 seconds more after the tool exits, and is then
  killed. That write fails unless its value reads back. What a read starts is ended before the next
  restore, or by the next worker.

### Other readers
- The worker knows a reader by name: `orca`, and the file name of any `--other-reader`. A reader
  with any other name has to be marked `claims_speech` by whoever writes the profile.
- If such a process starts outside the worker, or under a helper, rule 1 is broken for the few
  seconds that the worker takes to notice and stop its own reader. That ends any trial.
- A helper counts as a reader by its name or its file's name, or by its command in any folder.
  `switch` and `plan` are then refused. If it's in the trusted profile, it isn't started, so
  `status` lists it as missing and `back` exits with 1. `validate` has no worker to ask, so it only
  knows `orca` and the profile's own reader.

### Between trials
- A trusted reader is checked when it starts, and after `--check-after` of quiet. It's restarted
  only if it says nothing at all during the check. So one that greets and then freezes is left until
  `--check-after`, or `back`.
- A trusted program that ends is started again, and a stop, a restore or a save that fails is tried
  again, for as long as it takes or until a revert. Tries are up to 5 seconds apart for the reader,
  and a minute for the rest. Each problem is announced once.

### Earlier profiles
- A confirmation keeps no earlier profile if it's of the same profile in the same folder. There's no
  limit on how many are kept.
- A try's settings also undo the confirmed trials of profiles that have since been displaced.
- Between tries, the last one's programs stop and its settings are restored, but the trusted profile
  isn't started. If a setting can't be restored, the remaining tries are refused.
- Where `revert` would be refused, the worker begins none by itself. It says nothing of that, and
  goes on restarting the reader.
- Besides a reader that lasts, only a profile becoming trusted, a revert or a restart of the worker
  clears the count of failures. Nothing counts while another reader runs, be it from elsewhere, one
  that a helper started, or a trial's that couldn't be stopped.
- `back` during a revert doesn't hold off the next one, so a reader that's still broken brings
  another within seconds.
- Failures still count during the wait after a failed revert, but only a new one starts a revert, so
  a reader that has recovered is left alone.
- If the worker's own revert fails after another has, that's only logged, and `next keeps failing.`
  isn't repeated. Both are news again once a reader has spoken and lasted a minute, or a profile has
  become trusted.

### Ending programs
- A program gets 2 seconds between SIGTERM and SIGKILL. The survivors of a killed stet-exec, or of
  the last worker, share 2 seconds. One that can't be killed is given up on 3 seconds later, and is
  then treated like one that the worker can't tell.
- A `say` command ends with its check. What it started ends then too, or a second after it exits.
- A program that turns out to have ended by itself, when the worker comes to stop it, is logged with
  its ending and its lines, and not as stopped.

### The log
- Log lines that can't be saved go to standard error, unless that stalls too. The log is never
  trimmed.
- A program's lines follow the entry that says how it ended, and are from that run alone. A repeat
  that isn't logged adds none, even if they differ. Nor does a program that the worker stops, a
  `say` command or standard output. They're never spoken, or printed by a command.
- Of those lines, empty ones are skipped, and an unfinished last one counts. A tab becomes a space.
  Any other control character, a line or paragraph separator, a direction mark and each byte that
  isn't UTF-8 become `?`. A line that's cut ends with `...`.
- A sound icon isn't speech. The lines are also left out if the worker can't tell within half a
  second whether there was speech, as when a hung speech service keeps it from reading all that a
  reader has sent, or while speech.sock is missing.

### The worker
- The worker stops at SIGTERM or Ctrl-C, and ignores SIGHUP and Ctrl-Z. One that's told to stop
  undoes any trial, stops its programs and says so aloud.
- It refuses to start on a damaged state.json, and then leaves any survivors running.
- A second `run` is refused while a worker has the same state folder, or started with the same path,
  whatever has become of that folder. Links count both as written and as resolved. If another user
  has taken the abstract socket that reserves the path, or the two are in different network
  namespaces, only worker.lock keeps the second one out.
- A deleted speech.sock, control.sock or state folder is put back within 5 seconds, as private as
  before, and no connection is lost.
- If Speech Dispatcher isn't running, the worker starts it. A hung one isn't killed. Going back then
  doesn't bring speech back, and no warning can be spoken.
- A disk that stalls counts as failing, after 2 seconds for the log and 5 for the state.
- A confirmed trial, or a try that passes, fails if it can't be saved. But if the failed save may
  have reached the disk, the profile stays trusted and the save is tried again. The command then
  exits with 1, and warns that a restart may undo it.

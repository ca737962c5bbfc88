# Notes

## Open questions about the spec
None.

## Rules that must always hold
1. Two programs that claim the speech output never run together, even after a kill.
2. Going back restores each changed setting exactly, and removes those that didn't exist before.
   That covers the settings that either profile names, even after a kill. Nothing that the settings
   tool started changes one afterward.
3. A profile becomes trusted only after both a speech check and my confirmation.
4. If a trial goes silent, or I don't confirm it in time, I get my trusted profile back. That holds
   even if the worker was killed halfway, or the disk is full.
5. A speech check passes only if my screen reader sent the phrase and the speech service took it.
   Any program of mine at the relay counts as the reader.
6. The log shows what was tried and why it ended, and never what my screen reader read to me.
   Only `--log-private-lines` lets that in.
7. The trusted profile comes back with the programs that I confirmed, whatever folder the worker
   starts in.
8. A command that the worker knows to be a reader's never runs as a helper.
9. The worker never ends a process that didn't come from a worker with its state folder.
10. A revert only ever trusts a profile that I confirmed, as I confirmed it, and only after a new
    speech check.
11. A revert that fails or is cut short, even by a kill, loses no profile and leaves my settings as
    they were.
12. However much a program prints, it's never left stuck, the worker's memory stays bounded, and my
    speech comes back no later for it.
13. Nothing that a program prints can pass for one of the worker's own log entries.
14. A confirmation from before the question never counts.

## Other rules
- It's for Linux, with Speech Dispatcher as the speech service and dconf for settings. Settings that
  a program keeps in its own files aren't switched.
- A first trial that fails goes back to the settings as they were found, with no programs.
- The worker never kills a reader that came from elsewhere, even a frozen one, and doesn't start its
  own beside it. If one starts later, rule 1 is broken for the few seconds that it takes to notice
  and stop its own. It knows them by process name: `orca`, and the file name of any
  `--other-reader`. One that a helper starts counts too, and ends that profile's trial. A reader
  with any other name has to be marked `claims_speech` by whoever writes the profile.
- Speech doesn't outlast the worker. One that's told to stop undoes any trial, stops its programs
  and says so aloud.
- A setting that neither profile names stays as a trial's program left it. An administrator's
  default comes back as the user's own value.
- Settings come back before speech does, so a slow settings tool prolongs the silence, by up to 10
  seconds a setting.
- What the settings tool starts for a write gets 3 seconds more after the tool exits, and is then
  killed. That write fails unless its value reads back. What a read starts is ended before the next
  restore, or by the next worker.
- A hung Speech Dispatcher isn't killed. Going back then doesn't bring speech back, and no warning
  can be spoken.
- When a profile's program ends by itself, the entry that says how is followed by the last
  `--error-lines` lines that it wrote to standard error in that run. A repeat that isn't logged adds
  none, even if they differ. Nor does a program that the worker stops, a `say` command or standard
  output. They're never spoken, or printed by a command.
- Of those lines, empty ones are skipped, and an unfinished last one counts. A tab becomes a space.
  Any other control character, a line or paragraph separator, a direction mark and each byte that
  isn't UTF-8 become `?`. A line is cut to 300 characters and `...`.
- If a reader asked for a message or a key to be spoken during that run, one entry replaces those
  lines, unless the worker has `--log-private-lines`. A sound icon isn't speech. They're also left
  out if the worker can't tell within half a second, as when a hung speech service keeps it from
  reading all that a reader has sent, or while speech.sock is missing.
- A program that turns out to have ended by itself, when the worker comes to stop it, is logged with
  its ending and its lines, and not as stopped.
- Only the user who runs the worker can give it commands. Anyone else, even root, gets no answer.
- `switch`, `confirm`, `back` and `revert` wait for their outcome. `status` and `plan` give up after
  2 minutes.
- There's one trial at a time. `switch`, `plan` and `revert` are refused during one, and until its
  settings are all restored.
- A program whose name or file name is `orca` or an `--other-reader` has to have `claims_speech`.
  So does one with the command of its own profile's reader or the trusted one, in any folder.
  Otherwise `switch` and `plan` are refused. If it's in the trusted profile, it isn't started, so
  `status` lists it as missing and `back` exits with 1. `validate` has no worker to ask, so it only
  knows `orca` and the profile's own reader.
- A program that two profiles define alike, in the same folder, keeps running through a switch.
  Going back always restarts the reader.
- A trial's folder is remembered by its path, so one that's moved counts as gone. If the worker's
  own folder has been deleted, a trial's is `/`. A state that was saved without a folder uses the
  one that the worker started in, until the next confirmation, which keeps its profile with that.
- A trial also ends if one of its programs ends, or a step of the switch fails.
- A `confirm` counts if it's sent once the speech service has taken the question, or the worker has
  given up on speaking it. An earlier one exits with 1, and the trial goes on.
- While it waits for a confirmation, a reader that has been quiet for `--speech-within` is checked
  again. A confirmation is followed by one last check.
- What's trusted is a copy of the profile as it was confirmed. Editing its file changes nothing
  until the next switch, but replacing a program that it names does.
- A setting that the old profile overrode, and the new one doesn't mention, gets back the value that
  it had before any profile did.
- Going back restores the settings that either profile names, to their values when the trial began.
- A trial fails before it changes anything if one of those values takes 128 KiB or more, since that
  couldn't be written back.
- A trusted reader is checked when it starts, and after `--check-after` of quiet. It's restarted
  only if it says nothing at all during the check. So one that greets and then freezes is left until
  `--check-after`, or `back`.
- A trusted program that ends is started again, and a stop or a restore that fails is tried again,
  for as long as it takes or until a revert. Tries are up to 5 seconds apart for the reader, and a
  minute for the rest. Each problem is announced once. A setting that hangs the settings tool is
  tried last the next time.
- A deleted speech.sock or control.sock is put back within 5 seconds, as private as before.
  Connected readers, waiting commands and any trial carry on. If the whole state folder has gone,
  it's made again, but state.json only returns at the next save.
- A second `run` is refused while a worker has the same state folder, or started with the same path,
  whatever has become of that folder. Links count both as written and as resolved. If another user
  has taken the abstract socket that reserves the path, or the two are in different network
  namespaces, only worker.lock keeps the second one out.
- If Speech Dispatcher isn't running, the worker starts it.
- A program gets 2 seconds between SIGTERM and SIGKILL, and all that it started ends with it, however
  it ends, before any reader starts. The survivors of a killed stet-exec, or of the last worker,
  share 2 seconds. One that can't be killed is given up on 3 seconds later, and is then treated like
  one that the worker can't tell.
- A `say` command ends with its check. What it started ends then too, or a second after it exits.
- The worker stops at SIGTERM or Ctrl-C, and ignores SIGHUP and Ctrl-Z. It refuses to start on a
  damaged state.json, and then leaves any survivors running.
- A confirmed trial fails if it can't be saved. But if the failed save may have reached the disk,
  the profile stays trusted and the save is tried again. `confirm` then exits with 1, and warns that
  a restart may undo it.
- A disk that stalls counts as failing, after 2 seconds for the log and 5 for the state.
- Log lines that can't be saved go to standard error, unless that stalls too. The log is never
  trimmed.
- A confirmation keeps the profile that it replaces, unless that's the same profile in the same
  folder. The kept one displaces any earlier one of its name. There's no limit on how many are kept.
- `revert` tries the earlier profiles, newest first, or just the one that's named. Each try is a
  trial with a fresh reader and no question. The first to pass is trusted, and the newer ones are
  forgotten, along with their trials. `back` ends the whole revert.
- A try gives each setting that was covered by a confirmed trial, from the one that replaced its
  profile onward, the value that it had when the first of those began. Displaced profiles' count.
- Between tries, the last one's programs stop and its settings are restored, but the trusted profile
  isn't started. If a setting can't be restored, the remaining tries are refused. As in any trial, a
  setting that a try doesn't cover stays as a program left it.
- A try that passes and can't be saved is treated like a confirmed trial that can't be.
- The worker reverts by itself after `--revert-after` failures of the trusted reader in a row: it
  can't start, ends by itself, or is restarted for silence. Where `revert` would be refused, it says
  nothing of that and goes on restarting the reader.
- The count is cleared by a trusted reader that has spoken and lasted a minute, by a profile
  becoming trusted, by any revert and by a restart of the worker. `back` leaves it alone. Nothing
  counts while another reader runs, be it from elsewhere, one that a helper started, or a trial's
  that couldn't be stopped.
- `back` during a revert doesn't hold off the next one, so a reader that's still broken brings
  another within seconds.
- After any revert that fails, the worker starts none for `--check-after`. Failures still count
  meanwhile, but only a new one starts a revert, so a reader that has recovered is left alone.
- If the worker's own revert fails after another has, that's only logged, and `next keeps failing.`
  isn't repeated. Both are news again once a reader has spoken and lasted a minute, or a profile has
  become trusted.

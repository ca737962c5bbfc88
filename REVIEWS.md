# Reviews

## 2027-01-08, of 27db44c

I read the program's code and claims, and ran the built worker with stand-ins for the reader, Speech
Dispatcher and dconf. There are two bugs.

These all worked:

- A crashed program's lines, with bad UTF-8, control characters, a forged entry, 300 and 301
  four-byte characters, and `--error-lines` of 0, 1 and the largest integer. All of 100,000 lines
  were logged in order while `back` restarted the reader 60 times.
- A reader that speaks, prints that and dies at once, 100 times. Helpers that `kill 0`, kill their
  parent or leave a child. Three helpers that flood at once. A crash on a paused terminal.
- A settings tool that writes too late, a kill during a revert, and a revert by itself past a mute
  reader, a crashing one and a displaced profile.
- A log and a state that were cut short, a state folder behind a link, a trial's folder whose name
  isn't UTF-8, and time limits of 292 years.

### Bugs

**1. A spoken code or password reaches the log, where README.md says that it's hidden.**

Input: the reader speaks the message on the left, then writes the line on the right to standard
error, and exits with 1.

| Spoken | Printed |
|-|-|
| `Your code is 482-913` | `KeyError: '482-913'` |
| `Your password is k9#Tz!4q` | `KeyError: 'k9#Tz!4q'` |
| `Your balance is 1,250.75 dollars` | `KeyError: '1,250.75'` |
| `Your PIN is 7305` | `bad ESC[31m7305ESC[0m`, where ESC is the byte 1B, for color |
| `HIV test` | `said ESC[1mHIV testESC[0m` |
| `Please send it to Alice`, CR LF, `Brown before Friday` | `KeyError: 'Alice Brown'` |

Right answer: `[speech]` in place of the spoken part. Rule 6 keeps speech out of the log as far as
README.md says. That is, "ignoring case, punctuation and markup", a word of 4 or more characters
that has a digit (the first four rows), the whole of a short message (the fifth), and any 8 letters
in a row from a message (the last).

What it did: it hid nothing in any of them. The log has `next printed: KeyError: 'k9#Tz!4q'`,
`next printed: bad ?[31m7305?[0m` and so on. It does hide `482913`, the fourth and fifth rows'
words without their color, and `Alice Brown` if that was spoken on one line.

**2. Starting afresh while a worker runs leaves two workers, and two readers that speak together.**

Input: a worker is running, and daily is trusted. Its reader and next's are Python scripts, both
marked `claims_speech`. Run `mv state old; safety-net --state state run &` as one line, so that the
second worker starts within the second before the first puts its sockets back. `rm -r state` does
the same. Then `switch next.json`, and `confirm`.

Right answer: one reader at a time, by SPEC.md and rule 1. NOTES.md says that the worker carries on
when its state folder has gone. A second `run` is refused with 2 before the folder goes, and also
3 seconds after.

What it did: the second worker started, and killed daily's reader as a survivor. The first worker
started it again. `switch` and `confirm` exited with 0, and the service got both readers' speech.
`status` said only `Running: next.` Both still ran 30 seconds later, and after `back`. No command
could reach the first worker, which restarted daily every 10 seconds as silent. If daily's reader
is named `orca`, there's one reader, but the switch fails with `orca is running outside the safety
net`.

### For the owner to decide

README.md or NOTES.md names each of these gaps. I saw each happen, and each could hurt.

1. **Other speech reaches the log too.** After `Your password is dragon`, it has
   `KeyError: 'dragon'`. A Russian sentence that's printed as Python's `b'\xd0\x92…'` is there
   whole. And hiding can cost the evidence: if the reader has said `No module named gi`, that error
   is logged as `[speech]'`. This is the open question in NOTES.md.
2. **A different crash can count as a repeat.** A trusted helper printed `first bug` and exited
   with 1. It was restarted, and ran well for 70 seconds while the reader was in use. Then it
   printed `second bug` and exited with 1. The log has only that it was started again.
3. **A hung speech service can cost good profiles.** With old, mid and daily trusted in that order,
   I froze the service until mid's try had failed. The worker reverted to old, and forgot daily and
   mid, though neither was at fault.
4. **After the state folder is deleted, a restart leaves no reader.** The folder came back, and
   `status` said that daily was trusted, with no warning. After a clean stop and start, nothing was
   trusted. After a kill during a trial, the trial's setting stayed too.
5. **Floods delay going back.** `back` took 20 ms beside three quiet helpers, and up to 70 ms beside
   three that print without a pause. The ticket asks for no delay.

I also saw two limits that you've accepted already. The trusted reader can run as a helper from
inside a script, and a setting that neither profile names stays as a trial's helper left it.

## 2027-01-08, second review, of bc08373

I read the code again, and ran the built worker with stand-ins, looking where the first review
didn't. There are two more bugs. Each needs a process to be killed with SIGKILL.

These all worked:

- 700 random switches, confirmations, reverts, changes by hand, stops and kills, compared with a
  model of the settings and earlier profiles. They had names such as `null` and `-x`, keys with
  spaces and accents, and values with a newline or of 131,071 bytes.
- 601 confirmations in a row, which leaked no descriptor or process, and then a restart and a revert
  to the first of them.
- Readers that flood the relay with text, keys or connections, or use up the worker's descriptors.
  An unconfirmed trial still ended, at most 1.5 seconds late. With the speech socket linked to the
  relay itself, the worker still answered.
- 30 `revert` commands during one revert, and a late `confirm` to a worker that had been paused.
- A log that can't be written while standard error is a socket, as it is for a service.
- Profiles that are empty, or have a BOM, a repeated key, half a surrogate pair or 5,000 programs.

### Bugs

**1. If a reader's stet-exec is killed and the worker lives, two readers speak together.**

Input: daily is trusted. next's reader is `["./run-next"]`, a shell script whose one line is
`python3 reader.py`, in the foreground and without `exec`. Run `switch next.json`. Then `kill -9`
the script's parent, which is the worker's child that `ps` shows as `stet-exec`.

Right answer: next's reader ends before daily's starts, by SPEC.md and rule 1. NOTES.md says of a
program that "all that it started ends with it". README.md only warns of survivors where the worker
is killed too, and this one has both of the marks that it lists.

What it did: it logged `The trial of next is over: next was killed by signal 9.` and `Started
daily.`, though next's reader ran on. The service got both readers' speech through the relay, even
40 seconds later and after a `back` that exited with 0. `status` said `Running: daily.` At SIGTERM
the worker said `The safety net has stopped, and so have its programs.`, and left that reader
running. Only the next worker ended it. A trusted reader is doubled in the same way.

If the reader's process is named `orca` and has frozen, there's no speech at all, against rule 4.
30 seconds later, `back` and `revert` both failed with `daily can't start: orca is running outside
the safety net`. A reader that's started without a script does end.

**2. After a kill during a slow write, a trial's setting stays, and the log says that it's restored.**

Input: `--settings-tool` is a shell script whose one line is `./real-tool "$@"`, and that tool takes
2 seconds to write the value 90. daily is trusted, with `/rate` at 60, and next sets it to 90. Run
`switch next.json`. Half a second later, `kill -9` the worker alone, and start it again at once.

Right answer: `/rate` ends up as 60, by SPEC.md and rules 2 and 4 ("even if the worker was killed
halfway").

What it did: the new worker logged `Restored /rate to 60.`, and 4 seconds later `/rate` was 90, in
3 tries out of 3. Likewise a setting that hadn't existed was there after `Restored /new to unset.`
`back` didn't remove it, `status` gave no warning, and state.json had nothing left to undo. It's
right after SIGTERM, or if the tool makes the write in its own process. I couldn't try real dconf.

### For the owner to decide

Each of these follows from README.md or NOTES.md. I saw each happen, and each could hurt.

1. **A reader that greets and then freezes is never reverted.** Its greeting counts as speech, and
   it lasts a minute, so the count is cleared each time. With `--check-after 60s` it was restarted
   for silence 4 times in a row, and a good earlier profile was never tried. The default is longer,
   so the same rules apply to it.
2. **A broken helper keeps a revert from bringing speech back.** old and daily share a braille
   helper, which exits with 1 as if its display were unplugged. daily's reader crashes, and old's is
   fine. The worker's revert, `revert` and `switch old.json` each ended with `braille exited with
   1`, and left no reader.
3. **So does one setting that can't be restored.** The tool refused to restore a trial's setting,
   and then daily's reader kept crashing. `revert` and `switch` were refused, the worker began no
   revert, and nothing ran. No command gives up on a setting.
4. **A missing `say` command costs a good profile.** I deleted daily's `say` script, and left its
   healthy reader idle. The log said `Its say command couldn't start`, but the worker took that for
   the reader's silence 3 times, reverted to old and forgot daily.
5. **A confirmation from before the question can count, with no stalled disk.** I sent `confirm` 30
   times a second, as a held key might, during a switch that kept its reader and took 4.5 seconds to
   write a setting. The last was sent over a second before the question. The profile became trusted
   in 4 of 10 tries with 60 commands, and in 8 of 10 with 90. With 30 or fewer, it never did.
6. **Delays add up while there's no speech.** `back` doesn't cut a switch's writes short. With 20
   settings that take a second each, it waited for all of them and then undid them, in 39 seconds.
   And while another program held a lock on log.txt, each write to it waited its own 2 seconds, so
   going back from a trial with three helpers took 12 seconds to start the reader.

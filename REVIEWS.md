# Reviews

## 2027-01-08, of 27db44c

I read the program's code and claims, and ran the built worker with stand-ins for the reader, Speech
Dispatcher and dconf. There are two bugs.

These all worked:

- A crashed program's lines, with bad UTF-8, control characters, a forged entry, 300 and 301
  four-byte characters, and `--error-lines` of 0, 1 and the largest integer. All of 100,000 lines
  were logged in order while `back` restarted the reader 60 times.
- A reader that speaks, prints that and dies at once, 100 times. Helpers that `kill 0`, kill their
  parent or leave a child. Three helpers that flood at once. A crash on a paused terminal.
- A settings tool that writes too late, a kill during a revert, and a revert by itself past a mute
  reader, a crashing one and a displaced profile.
- A log and a state that were cut short, a state folder behind a link, a trial's folder whose name
  isn't UTF-8, and time limits of 292 years.

### Bugs

**1. A spoken code or password reaches the log, where README.md says that it's hidden.**

Input: the reader speaks the message on the left, then writes the line on the right to standard
error, and exits with 1.

| Spoken | Printed |
|-|-|
| `Your code is 482-913` | `KeyError: '482-913'` |
| `Your password is k9#Tz!4q` | `KeyError: 'k9#Tz!4q'` |
| `Your balance is 1,250.75 dollars` | `KeyError: '1,250.75'` |
| `Your PIN is 7305` | `bad ESC[31m7305ESC[0m`, where ESC is the byte 1B, for color |
| `HIV test` | `said ESC[1mHIV testESC[0m` |
| `Please send it to Alice`, CR LF, `Brown before Friday` | `KeyError: 'Alice Brown'` |

Right answer: `[speech]` in place of the spoken part. Rule 6 keeps speech out of the log as far as
README.md says. That is, "ignoring case, punctuation and markup", a word of 4 or more characters
that has a digit (the first four rows), the whole of a short message (the fifth), and any 8 letters
in a row from a message (the last).

What it did: it hid nothing in any of them. The log has `next printed: KeyError: 'k9#Tz!4q'`,
`next printed: bad ?[31m7305?[0m` and so on. It does hide `482913`, the fourth and fifth rows'
words without their color, and `Alice Brown` if that was spoken on one line.

**2. Starting afresh while a worker runs leaves two workers, and two readers that speak together.**

Input: a worker is running, and daily is trusted. Its reader and next's are Python scripts, both
marked `claims_speech`. Run `mv state old; safety-net --state state run &` as one line, so that the
second worker starts within the second before the first puts its sockets back. `rm -r state` does
the same. Then `switch next.json`, and `confirm`.

Right answer: one reader at a time, by SPEC.md and rule 1. NOTES.md says that the worker carries on
when its state folder has gone. A second `run` is refused with 2 before the folder goes, and also
3 seconds after.

What it did: the second worker started, and killed daily's reader as a survivor. The first worker
started it again. `switch` and `confirm` exited with 0, and the service got both readers' speech.
`status` said only `Running: next.` Both still ran 30 seconds later, and after `back`. No command
could reach the first worker, which restarted daily every 10 seconds as silent. If daily's reader
is named `orca`, there's one reader, but the switch fails with `orca is running outside the safety
net`.

### For the owner to decide

README.md or NOTES.md names each of these gaps. I saw each happen, and each could hurt.

1. **Other speech reaches the log too.** After `Your password is dragon`, it has
   `KeyError: 'dragon'`. A Russian sentence that's printed as Python's `b'\xd0\x92…'` is there
   whole. And hiding can cost the evidence: if the reader has said `No module named gi`, that error
   is logged as `[speech]'`. This is the open question in NOTES.md.
2. **A different crash can count as a repeat.** A trusted helper printed `first bug` and exited
   with 1. It was restarted, and ran well for 70 seconds while the reader was in use. Then it
   printed `second bug` and exited with 1. The log has only that it was started again.
3. **A hung speech service can cost good profiles.** With old, mid and daily trusted in that order,
   I froze the service until mid's try had failed. The worker reverted to old, and forgot daily and
   mid, though neither was at fault.
4. **After the state folder is deleted, a restart leaves no reader.** The folder came back, and
   `status` said that daily was trusted, with no warning. After a clean stop and start, nothing was
   trusted. After a kill during a trial, the trial's setting stayed too.
5. **Floods delay going back.** `back` took 20 ms beside three quiet helpers, and up to 70 ms beside
   three that print without a pause. The ticket asks for no delay.

I also saw two limits that you've accepted already. The trusted reader can run as a helper from
inside a script, and a setting that neither profile names stays as a trial's helper left it.

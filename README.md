# Screen Reader Safety Net

`safety-net` switches a Linux desktop between profiles of assistive programs and settings. Each
switch is a trial. If the new screen reader goes silent, or you don't confirm it in time, you get
your trusted profile back.

The worker starts your reader and relays its speech to Speech Dispatcher. To check speech, it asks
the reader to say three random words, and watches for the service to accept them. It speaks its own
questions and warnings directly, so you hear them even when the reader is frozen.

## Running it

Build it with `stet release -o out/safety-net`, and put out/ on your PATH. Then:

    safety-net run &                        # the worker
    safety-net plan examples/daily.json     # what would stop, change and start
    safety-net switch examples/daily.json   # "Keep daily? Confirm within 30 seconds."
    safety-net confirm                      # "daily is now trusted."
    safety-net status
    safety-net back                         # end a trial, or restart a frozen trusted reader
    safety-net validate examples/daily.json # needs no worker

A command exits with 1 if it's refused or the trial fails, and with 2 for a mistake in its arguments
or profile, or if there's no worker. `safety-net run --help` lists the time limits and other options.
The log is ~/.local/state/safety-net/log.txt.

Before you rely on it:

- Bind `confirm` and `back` to keys, so that you can reach them without speech.
- The worker's programs end when it does. Run it as a user service with `Restart=always`. Each time
  it starts, it undoes any unfinished trial and starts the trusted profile.
- Turn off the desktop's own start of Orca, since the worker won't run a reader beside that one.
  Nothing is trusted at first, so quit Orca and make the first switch in one command line.

## Profiles

A profile is a JSON file such as [examples/daily.json](examples/daily.json).

- `programs` are started in order, without a shell, and have to stay in the foreground. Exactly one
  has `claims_speech`, and it has to honor `SPEECHD_ADDRESS`, as Speech Dispatcher's libraries do.
- `say` is a command that makes that reader speak `{phrase}`. Orca reads notifications aloud, so
  `notify-send` suits it while Do Not Disturb is off.
- `settings` has dconf keys, with values as `dconf write` takes them. `null` removes a setting.

## What's proved, and what's tested

Proved:

- A profile becomes trusted only in a trial in which a confirmation was accepted, and in which its
  latest speech check passed. A confirmation is accepted only between the question and its deadline.
- The worker never has two programs running that are marked `claims_speech`. That's checked at every
  start, and a program that's told to stop counts as running until it has been seen to end.
- A trial's settings are applied only after their old values have been saved. Restoring a setting
  writes only its saved value, or removes it if it had none, and counts as done only once that reads
  back.
- Of the messages that the relay reports, only one with the phrase in it passes a check.

Only tested, on a simulated desktop with kills, power cuts, a full disk and races, and with real
processes and sockets in test/run.sh:

- That silence, a missed confirmation or a crash leads back to the trusted profile, and that the
  saved values are the ones that the desktop had.
- The calls to dconf, and that the saved file reads back.
- Telling from the protocol which messages the speech service accepted.
- Finding readers that the worker didn't start, and outlasting those of a worker that was killed.
- What the log holds.

The tests use stand-ins for Orca, Speech Dispatcher and dconf. It hasn't been run with the real ones.
A check shows that the service accepted the phrase, and not that it could be heard. That's what your
confirmation is for.

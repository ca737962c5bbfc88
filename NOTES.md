# Notes

## Open questions about the spec
- **Which desktop?** The spec names none. This is for Linux, with Speech Dispatcher as the speech
  service and dconf for settings. Settings that a program keeps in its own files aren't switched.
- **What is there to go back to before any profile is trusted?** Nothing may be trusted without a
  trial, so a first trial that fails goes back to the settings as they were found, with no programs.
- **What about a screen reader that the worker didn't start?** The worker never kills one, and
  doesn't start its own beside it. So if such a reader freezes, the tester has to end it.

## Rules that must always hold
1. Two programs that claim the speech output never run together.
2. Going back restores each changed setting exactly, and removes those that didn't exist before.
3. A profile becomes trusted only after both a speech check and my confirmation.
4. If a trial goes silent, or I don't confirm it in time, I get my trusted profile back. That holds
   even if the worker was killed halfway, or the disk is full.
5. A speech check passes only if my screen reader sent the phrase and the speech service took it.
6. The log shows what was tried and why it ended, and never what my screen reader read to me.

# Notes

## Open questions about the spec
- **What counts as hidden typing?** We take it to mean any typing that the terminal didn't show. So no key is ever saved, and typing only appears in a recording if the command or its terminal printed it. A password that's typed too early, before its prompt has turned echo off, is shown on the screen and so is recorded.
- **Which is "the original time"?** The spec could mean the time into the session or the time of day, so the clock shows both.

## Rules that must always hold
1. What I type out of sight, such as a password, is never in the recording.
2. Jumping to a moment shows exactly the screen that playing from the start would show.
3. If the recorder is killed, the recording plays up to its last complete event, and never shows a part of one.
4. A long silence is shortened, but the clock still tells me when each thing really happened.
5. Being recorded doesn't harm my work: my keys, output and window size get through, and no file is overwritten.
6. Watching a recording can't take over my terminal, whatever is in the file.

# rewind

Records a terminal session with its timing and resizes, and plays it back. You can pause, step backward, change speed or jump to any moment. It runs on Linux.

Build it with `stet build -o rewind`, and then:

    ./rewind record bug.rec               # records your shell until you exit it
    ./rewind record list.rec ls -l /      # records one command, and exits with its code
    ./rewind play bug.rec                 # plays it. Press ? for the keys
    ./rewind play bug.rec --at 1:30       # starts paused at that moment
    ./rewind play bug.rec --max-silence 500ms
    ./rewind show bug.rec --at 1:30       # prints that moment's screen as plain text

| Key | What it does |
|-|-|
| space | Pause or play. At the end, play again |
| `,` `.` | Step back or forward by one change |
| ← →, ↓ ↑ | Skip 5 seconds, or a minute |
| `-` `+` | Slower or faster, from 0.25x to 16x |
| `g` | Go to a time, such as `90`, `1:30` or `1:02:03.5` |
| `0` to `9`, Home, End | Go to 0% to 90%, the start or the end |
| `h` `j` `k` `l`, `f` | Move around a screen that's larger than yours, or follow the cursor again |
| `s` | Hide or show the status line, which makes room for one more row |
| `q` | Quit |
| Ctrl-C | Stop the player. If it's busy working out a screen, this takes up to 2 seconds |

A silence plays for 2 seconds at most, and then the clock leaps to its end. The clock always shows the original time, both into the session and as the time of day in UTC.

**Resizes.** After any resize, the lines are wrapped again, and those that had scrolled off come back to fill the window. In every recording, the last 1,000 rows that scrolled off can come back, unless the command erased them, as `clear` does. A line that wraps counts as several rows, so a very narrow window keeps fewer lines. A full-screen program's own screen isn't wrapped or filled, since it draws that again itself.

**Hidden typing.** Keys are never saved, only what the command prints. So a password at a prompt isn't in the recording, and nor is piped input, unless the command prints it. Text that the terminal was told to conceal is saved as spaces. Anything that was on the screen is saved, so only you can read the file until you share it.

**Crashes.** If the recorder is killed, the file has all that was shown. A power cut loses about the last second. The recording plays up to its last complete event, and the player says that it's cut off.

**Size.** The player holds the recording in memory, which takes about twice the file's size. It makes its snapshots while it plays, at 5 to 30 MB a second, and after that a jump in a 25 MB log takes about 3 ms. A jump past the last snapshot has to wait for them, which took 9 seconds for the end of a 200 MB recording. Resizes add to that wait, since each wraps the kept rows again. With 1,000 rows of long lines, each took 2 to 6 ms and about 25 KB, and once their snapshots were made, a jump among thousands of them took 60 ms at most.

## What's proved
- However you got to a moment, the player's grid is the one that playing every event up to that moment, in order, would give.
- Once the window has been resized, nothing that happens later changes that grid. That a recording cut off before its first resize agrees with the whole one is only tested, and so is which lines a resize brings back.
- Wherever a file is cut, its complete records are all read, in order, and the torn one isn't. Turning records into events is only tested.
- In the recorder, only one function reads your keys, and it can't reach a file. That they don't come back as an echo is only tested.
- Once the recorder takes text to be concealed, none of it passes its filter until the next escape sequence. Which sequences conceal is only tested.
- The recorder hands each piece of output to be saved before it shows it, and adds no event after a write has failed.
- On the timeline, each wait between events is the real one or the limit, whichever is shorter, and an event is due with its original time on the clock. Moving along it in real time is only tested.
- `play` and `show` write no file and run no program.

## What's only tested
Everything else, including the relaying of keys, output and resizes, signals, kills and power cuts, the keys, the drawing, and that a recording can't send commands to your terminal. The tests in src/ use a simulated machine, and the scripts in test/ use real pseudo-terminals and need Python 3.

Escape sequences are interpreted by the terminal emulator in extra/tui, and nothing proves that it agrees with your terminal. It shows no pictures, and your terminal may bring back other lines after a resize.

## Where things are
| In src/ | What it has |
|-|-|
| frames, recording | The file format |
| recorder, pty, keyboard, journal, concealed | Running a command, and saving what it prints |
| seeker, timeline, player | The grid and its snapshots, shortened silences, and the controls |
| playback, viewer, viewport, status, offset | The player's terminal, keys and drawing |

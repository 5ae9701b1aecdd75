# Notes

## Open questions about the spec
None.

## Rules that must always hold
1. What I type out of sight, such as a password, or pipe in is never in the recording, unless the command prints it. A key is out of sight if my terminal never showed it, wherever the output goes. For the exceptions, see [Secrets](README.md#secrets).
2. A password that I type for another program in the pipeline, or in `<(…)`, reaches it whole and is never saved, unless the recorded command is asking for keys too. For the exceptions, see [Secrets](README.md#secrets) and [Pipelines](README.md#pipelines).
3. Being recorded doesn't harm my work. My keys, input, output and window size get through unchanged, my terminal is left as it was, and no file is overwritten. A command that ends by itself leaves the same jobs running as it would unrecorded. For the exceptions, see [While recording](README.md#while-recording) and [Pipelines](README.md#pipelines).
4. The clock tells me when each thing really happened, even where a long silence is shortened, and whether I recorded in the foreground or the background. For the exceptions, see [While recording](README.md#while-recording).
5. The screen at a moment depends only on what had happened by then, however the output was split into events. So a jump, or a search, shows exactly the screen that playing from the start would. A jump is instant, even in a long recording with resizes, with the exceptions under [Time and memory](README.md#time-and-memory).
6. If the recorder is killed, the recording shows the same screens as the whole one would, up to its last complete event, and never a part of an event.
7. Carrying on changes no screen, line or time that the recording already had. From the start of the new session, each screen is the one that a recording of that session alone would show.
8. Every line that was printed on the shell's screen, and not overwritten or erased in place, is in the transcript exactly once, however fast it came and however the window was resized. It's in the screen's order, unless it left by a bottom edge as README.md describes. For the exceptions, see [Screens and transcripts](README.md#screens-and-transcripts).
9. After I page back and quit a pager, none of its lines comes between my next command and that command's output, unless the last page back and that command came in the same millisecond.
10. A search misses no matching line and invents none. For the exceptions, see [What a search can't find](README.md#what-a-search-cant-find) and [Screens and transcripts](README.md#screens-and-transcripts).
11. Concealed text and titles are never in a transcript, and never found. For the exceptions, see [Secrets](README.md#secrets).
12. Watching, reading or searching a recording can't take over my terminal, whatever is in the file. I can always stop the player and get my terminal back. For the exceptions, see [Time and memory](README.md#time-and-memory).

## Other rules that a user would notice

### Files
- If the command can't start, `record` leaves no new file, and `--append` removes no torn bytes.
- `--append` refuses a file that its disk can't lock, one with no whole header, such as an empty file, and a made-up one whose clock would be past 2,000 years. A file counts as damaged in the middle if it has a whole event after a damaged one, as a power cut can leave.
- A new session starts at least a millisecond after the old end, even if the date has been set back. Its time of day is always that of the machine that recorded it.
- A damaged event ends a recording as a cut does, since every later screen depends on it. Only the last session's end decides whether a recording is said to be cut off.
- Times are in milliseconds, and count the time that the machine slept. Events in the same millisecond are one step.

### The command
- The command's terminal starts with my terminal's modes and size. If it has any pipe, or in the background with my terminal as input, it starts with echo on and reading whole lines, and if mine had either off, Enter, Ctrl-C and line breaks are also set to work as usual. With no terminal it's 80 by 24, and it's never over 2,000 by 2,000, since a player has to hold it in memory.
- The command doesn't get variables whose names begin with `STET_`.
- The command's parent is a helper of the recorder's, and not the recorder. Signaling it to stop ends the command as stopping the recorder does.
- The recorded command itself can't be suspended: if it's stopped, even by `kill -STOP`, it's resumed at once, and so is any child in its group that stops within a second of that. The jobs of a recorded shell can be.
- A command that a key or its own signal ended has ended by itself too, so its jobs run on. They also do if the recorder is stopped in the second after that end. Keys that I type in that second don't go to them.
- If the recorder is told to stop, or its terminal or output closes, the command gets SIGHUP, and what it prints is still recorded. If it hasn't exited 2 seconds later, it's killed with its process group. If the recorder is killed, the command just gets SIGHUP.
- If the file can't be written, the recorder says so at once and stops recording, but the session goes on. It then exits with 1.
- If output can't be written, as to a file on a full disk, the session ends as if it had closed, and the recorder says so and exits with 1.
- Other failures exit with 1 too, including output that `show`, `text` or `find` can't write, and a wrong command line with 2. A command that a signal ended gives 128 plus the signal's number. Playing, showing, reading or searching a cut-off recording isn't a failure.

### Pipes and the background
- Input that isn't a terminal doesn't count as typing, even into a shell, and the command gets its end. While the command gets my keys, Ctrl-C goes to it alone, and not to the rest of the pipeline.
- Input counts as piped if it's a pipe, a named pipe or a socket. A device such as /dev/null counts as a file. Once a named pipe's writers have all finished, one that opens it later doesn't count.
- To see whether a named pipe's writers have already finished, the recorder opens it for writing as it starts, and closes it at once. If it isn't allowed to, it takes them to be still there.
- Besides its input and output, the recorder shares my terminal for any pipe that the command can read, and for one that it can write if an argument names it, as `>(…)` does. Other named pipes and sockets don't count. The command's other pipes count for the whole session, even once their programs have finished.
- While the recorder leaves the terminal alone, Ctrl-Z suspends it with the pipeline, though its command runs on. Ctrl-C and Ctrl-\ tell it to stop if piped input is its only pipe. If it has another, it passes their signals on to the command, whoever sent them. Output is shown under the terminal's own modes then, so a bare line feed usually starts a new line.
- If another prompt is open just as the recorder takes the terminal or lets go, the modes from before both of them are the ones that are left at the end, so long as that prompt has finished by then.
- If another prompt has had my echo off, an answer to a command with other pipes can show once more than usual.
- Keys that another prompt left unread don't go to a command that would echo them. If the recorder saw my echo off while it left the terminal alone, and the command's is on, it drops a line that's unfinished at that moment, even one that I typed in sight. If a whole line lay unread with echo off for a tenth of a second or so, it drops all that's waiting. Other lines are passed on.
- With no terminal, or while the recorder is in the background with redirected input, as after a script's `&`, the command's terminal gets Ctrl-D five times a second. After `fg` it gets keys, behind any Ctrl-Ds that it hasn't read.
- A command that starts that way has its echo off, so after `fg` it counts as asking for keys as soon as it has printed text. It then competes with an earlier prompt, though the keys that it takes aren't echoed.

### Screens
- Terminals differ over some rare sequences, such as `ESC [0:1m` or a switch of screens by mode 47. Apart from those that README.md lists, one of them may start concealment but never ends it, so text that your terminal showed after one can be saved as spaces, until the style is reset.
- A tmux window's title (`ESC k`) counts as a title too. Any title ends at a bell or at the next escape sequence.
- The shell's whole screen is cleared by `ESC [2J`, or by erasing down from its top left corner. Clearing a full-screen program's own screen doesn't count.
- A resize or a reset takes any left and right margins away. A line that wraps at a margin counts as two. Of xterm's commands for columns and rectangles, only the margins are known.
- A resize to the size that the window already has changes nothing.
- If the window is resized while an editor is open, the shell's screen behind it is wrapped again. Any empty rows below its cursor are only filled at the first resize after the editor has closed.
- If a window gets too small for the rows from the cursor down, the last of them are lost. They never scrolled off, so they don't come back, though the transcript has them.

### Transcripts and searches
- For a transcript, a clear is one of the shell's whole screen, as above. Any other erase, and deleting a row, is in place, so that text is gone.
- A line that left by a bottom edge comes first among its session's lines if every line above it is later. A wrapped line has only left once its first row has. Rows that left by the top of a region go along with the row above them, if that leaves by a bottom edge.
- Such a line also goes ahead of an empty row that a later line wrapped into and then gave up, as when I shorten a long command, though that row counts as 0:00.000. Rule 9 needs that.
- An empty row stays in the transcript if lines left from just below it, even when they go ahead of it. So a transcript that ends as a pager quits can end in an empty line.
- A line's text is compared from one moment to the next, so printing it again, or in another color, doesn't change its time. An empty line that never had text counts as 0:00.000.
- A transcript has a line as the player's screen had it. So if a resize comes while a line ends in spaces that no longer fit its last row, the rest of the line follows without them, and a row that's inserted in the middle of a wrapped line cuts it in two.
- Text in its background's color is spaces in a transcript and a search, even in an older recording that still has it.
- A full-screen program's rows are searched one by one, as they are at the end of each moment. A row that an earlier session left on the screen is found again if the new one draws it.

### The player
- The player stays open at the end, and plays a file as it was when it was opened.
- A step or a jump to a typed time pauses. A time after the end means the end.
- Skips, percentages and the progress bar go by playback time, with silences shortened.
- A paste does nothing in the player, except at a prompt. There it loses the spaces and line breaks at its ends.
- After I've moved, `n` counts a match that's exactly at the clock's time, as Enter does, so Home and `n` can't skip a match at 0:00.000. `N` goes to the last match before that time.
- The row with a match goes away at a step, a skip, a jump or a space, and stays for a change of speed or of view, even `s`. `Not found` is on that row too, until the next command, and doesn't pause the player. `n` and `N` do nothing before the first search, and Enter at an empty prompt just closes it.
- Ctrl-C ends the player by SIGINT, as it does most commands, but a script that started the player isn't signaled. `q` exits with 0, except at a prompt. Both work within 3 seconds while the player is busy, and other keys wait their turn. No key freezes it, not even Ctrl-S.

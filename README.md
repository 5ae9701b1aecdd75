# rewind

rewind records a terminal session on Linux, so that someone else can see exactly what happened in it. They can play it back, pause, step backward or jump to any moment, and read or search all that was printed.

It saves what the command prints and never your keys, so **a password that you type at a hidden prompt isn't saved**. Anything that was on the screen is, so only you can read the file until you share it. Before you do, see [the limits on secrets](#secrets). If the recorder is killed, the recording still plays up to that point.

## Try it
Run these from the top of this project:

    stet build -o rewind
    ./rewind record demo.rec sh -c 'echo connecting; sleep 3; echo db refused'
    ./rewind show demo.rec --at 1
    ./rewind find demo.rec refused
    ./rewind play demo.rec

`show` prints `connecting`, which is all that was on the screen after one second. `find` prints `db refused` with its time, which is just over `0:03.000`. `play` shows the whole session, and stays open until you press `q`.

## Recording
`rewind record FILE` records your shell until you exit it. If you put a command after the file's name, it records just that, and exits with that command's code. It refuses a name that's taken, but `rewind record --append FILE` adds another session to the end of a recording.

## Playing
`rewind play FILE` plays a recording, and `--at 1:30` starts it paused at that moment. A silence plays for 2 seconds at most, and then the clock leaps to its end. You can set another limit, as in `--max-silence 500ms`. The clock always shows the original time, both into the session and as the time of day in UTC.

| Key | What it does |
|-|-|
| space | Pause or play. At the end, play again |
| `,` `.` | Step back or forward by one change |
| ← →, ↓ ↑ | Skip 5 seconds, or a minute |
| `-`, `+` or `=` | Play slower or faster, from 0.25x to 16x |
| `g` | Go to a time, such as `90`, `1:30` or `1:02:03.5` |
| `0` to `9`, Home, End | Go to 0% to 90%, the start or the end |
| `/` | Search for a text, and pause at its first match from the clock's time on |
| `n` `N` | Pause at the next or the previous match. These and `/` wrap around |
| `h` `j` `k` `l`, `f` | Move around a screen that's larger than yours, or follow the cursor again |
| `s` | Hide or show the status line, which makes room for one more row |
| `?` | List the keys |
| `q`, Ctrl-C | Quit, even while the player is busy |

## Reading and searching
- `rewind show FILE` prints the last screen as plain text, or with `--at 1:30`, that moment's.
- `rewind text FILE` prints the *transcript*, which is every line, even those that scrolled off. `--times` adds each line's time, and `--from 1:30 --to 2:00` picks a part.
- `rewind find FILE 'db refused'` prints each line that has this text, with its time, and exits with 1 if there's none. The text isn't a pattern, and A to Z match in either case. Put `--` before one that starts with a dash.

## What's proved, and what's only tested
The compiler proves the rules in this list. Anything else is only tested. An *event* is a piece of output, a resize, or a session's start or end, and the *grid* is the player's own copy of the recorded screen.

**Passwords**
- The code that reads your keys can't reach a file. It passes them to the command's terminal, though, and what that echoes is saved. It's only tested that hidden typing isn't echoed, and that what's echoed is shown to you.
- The recorder writes only a header and events, and all the output in them has been through one filter. However the output is split, that removes the text that it takes to be concealed, and otherwise changes only blanks (spaces and the CAN control). The blanks do show how long the text was.
- `ESC [8m` always conceals, and up to the next escape, only blanks and control characters are then saved. No output can make the filter panic or hang. Which other sequences start or end concealment, including the rule for colors, is only tested.

**Jumps**
- However you got to a moment, the grid is the one that playing every event up to then would give. What each event does to the grid is only tested, as is that it doesn't matter how the output was split.
- Nothing that happens later changes a moment's grid. For the moments before a session's first resize, if it has one, that's only tested.

**Crashes**
- Wherever a file is cut after its header, it's read as just the events that were complete, in order.
- In any file at all, each event that's read is whole and has the right checksum. None is skipped, and reading only stops early at one that's damaged or goes back in time. Reading the events can't panic. It's only tested that you're warned of a cut, and that working out screens and lines can't panic.
- The recorder hands each piece of output to be saved before it shows it. If a write fails, it warns you before it goes on, and adds no more events. It's only tested that it misses no output, and that the disk keeps what was written.

**Time**
- Each wait between events is the real one or the limit, whichever is shorter, and an event is due with its original time on the clock. That the recorder saved the right times is only tested.
- A step forward goes to the next event, and a step back takes back one moment's events. A skip moves by its length in playback time, or to the nearer end, and a percentage goes to that share of it. Pausing or changing speed keeps your place.
- Playing moves on by the time that has passed at the chosen speed, and loses no part of a millisecond. Measuring that time is only tested.

**Searches**
- A search gives each line of the transcript, and each row collected from a full-screen program, that has the text. It gives each once, in order of time, and no others. Making the transcript and collecting those rows are only tested, so it isn't proved that every printed line is there, or that hidden text is left out.
- In the player, a search pauses at its first match from the clock's time on, with that moment's usual grid. Going to the next or the previous match skips none, and after you've moved, counts from the clock. All three wrap around, and with no match you keep your place. What counts as having moved, and that later searches reuse the right transcript, are only tested.
- Starting a transcript at a time drops just the lines before the first whose time is that or later.

**Adding a session**
- It changes none of the old grids, and each new grid is the one that a recording of that session alone would give. The same two rules for transcripts and searches are only tested.
- Its start is set later than every old event. The times that its events then get are only tested.
- `record` only opens or cuts an existing file with `--append`. Before a cut, it locks the file and reads it, and it cuts off nothing that could be read. It's only tested that it writes just after the old events, that it tells a cut-off file from a damaged one, and that the lock keeps other recorders out.

**Pipes**
- If standard input isn't a terminal, it's handed on to the command, and isn't taken for your terminal. That it arrives whole, and that the command gets your keys too, are only tested.
- If that input is a pipe, the recorder reads no key and changes none of your terminal's modes until the pipe has closed, or the command has printed text and has its echo off. If it sees the echo come back on while the pipe is open, it lets go again, and puts your modes back unless it's in the background.
- If the command has other pipes, the recorder only takes your terminal once the command has printed text. Otherwise it reads a key only just after it has seen that your echo is on.
- It's only tested that another program's prompt gets your whole password, and that the command gets your answers. So are telling a pipe from a file, what counts as text, and which modes your terminal is left with.

**Your terminal and files**
- Whatever is in the file, `play` draws only with printable characters, line breaks and sequences that place the cursor, set a style, a link or a mode, or clear or insert cells. So it can't set your title or clipboard, or make your terminal answer. That a recording can't choose a mode or a link is only tested.
- `show`, `text` and `find` print no control character but the line break, and only succeed if all that they printed was written, or is waiting for a slow reader. That they print the right text is only tested, as is all that goes to standard error.
- `play`, `show`, `text` and `find` write no file and run no program. `play` leaves setting your terminal's modes to the standard library's full screen.
- `record` replaces no file, and only removes one that it made. It only starts the command once a new file, or a recording, has taken a write and a sync. That a refusal leaves every byte as it was is only tested.
- `record` fails if a write of its output to a file or a pipe does, unless the reader had gone or the session was being stopped.
- The recorder only saves a resize to a size that your terminal has just given, up to 2,000 by 2,000. That it notices every resize is only tested.

Also only tested are the relaying of keys, which jobs run on, recording in the background, signals and power cuts, the drawing, which key does what, the words of each message, and speed. The tests in src/ use a simulated machine. The scripts in test/ use real pseudo-terminals, and need Python 3, `less`, tmux, `ssh-keygen` and `openssl`. `stet prove` checks the proofs, and `stet test --scripts` runs all the tests.

The grid is the terminal emulator in extra/tui, and nothing proves that it, or the filter, agrees with your terminal. Transcripts come from a second emulator that keeps only text, and tests give both the same random output and expect the same text. Left and right margins are added in front of both, and are tested against a model of xterm, but not against xterm itself.

## The finer rules
NOTES.md has the rules that must always hold, and some that are finer still.

**Hidden text.** Piped input isn't saved, unless the command prints it, and nor are the command line and the environment. Text that the terminal was told to conceal is saved as spaces. So is text whose color and background are both set, to the same palette number or the same red, green and blue. The sixteen basic colors are numbers 0 to 15.

**Crashes.** If the recorder is killed, the file has all that was shown. A power cut loses about the last second. The recording plays up to its last complete event, and the player says that it's cut off.

**Adding a session.** `--append` works as often as you like, and creates the file if there's none. Times still count from the start of the first session, and the break is a silence like any other, through which the old screen stays up. The new session starts on an empty screen of its own size, and its lines follow the old ones in the transcript. A recording that was cut off is carried on from its last complete event, and the torn bytes after that are removed. If the file isn't a recording, can't be written, is still being recorded or is damaged in the middle, `record` exits with 1 and runs nothing. Then, or if the command can't start, the file's bytes are as they were.

**Transcripts.** `text` prints every line of the shell's screen from the top down, including those that a clear or a reset wiped. A full-screen program's own screen is left out. A line that wrapped is one line, and one that was rewritten in place appears as it was left. Spaces at a line's end are dropped, and so are empty rows at the bottom of a wiped screen or the last one. A line's time is the last moment at which its text changed, and `--times` puts it before each line that isn't empty. `--to` acts as if the recording had ended then, and `--from` starts at the first line whose time is that or later.

A row that has text and is erased whole, by `ESC [K` from its first column or `ESC [2K` from any but its last, starts a new line, even if the line above had wrapped into it. So the command that replaces a pager's prompt is a line of its own. A line that's typed straight through, or printed again from its start, stays whole.

Lines that leave the screen by another way than its top are kept too, so a line that a pager such as `less -X` prints again is there again. One that leaves by the bottom of the screen or of a scroll region, or that a shrinking window loses, goes just after the last line above it whose time is no later than the moment at which it left. Such lines are taken from the top down. A row that leaves by the top of a scroll region stays after the row above it.

**Searches.** `find` gives the transcript's matching lines in order of time. It also gives each matching row of a full-screen program, such as tmux or `less`, at a moment when that row wasn't anywhere on its screen the moment before. Ties keep their order, with the transcript's first. The player goes to the same matches. It shows that moment's usual screen, and the line in a second status row, since it may have scrolled off.

**Resizes.** After any resize, the lines are wrapped again, and those that had scrolled off come back to fill the window. The last 1,000 rows that scrolled off can come back, unless the command erased them or cleared the shell's whole screen, as `clear` and Ctrl-L do. A line that wraps counts as several rows. A full-screen program's own screen isn't wrapped or filled, since it draws that again itself.

**Panes.** The player has xterm's left and right margins, which tmux sets to scroll a pane that's beside another. Only the text between them moves. A transcript counts that as rewriting those rows in place, so it doesn't keep what scrolls out.

**Jobs that are left.** When the command ends by itself, the jobs that it leaves run on. `record` exits at once if none of them has its terminal. Otherwise it shows and saves what they print for one more second. Anything later is dropped: a small process keeps the terminal open until the last job has closed it, so that printing doesn't fail. From then on, a job that reads that terminal gets the end of its input, and it can't open /dev/tty anew.

**In the background.** After `&`, or under `timeout` in a script, the recorder goes on showing and saving output with its real times, and the command's window follows yours. If its input is your terminal, a command that reads it waits until you use `fg`, and then gets the keys that you type from there on.

**Redirected output.** Wherever the output goes, the recorder shows each key on your terminal if the command's terminal echoes it. So if you see your password, it has been saved. With `tee`, you see such keys twice. A shell or an editor prints your keys itself, and those only go to the output.

**Piped input.** In `rewind record import.rec psql < dump.sql`, the command gets its input byte for byte. If it also asks its terminal for keys, as a pager or a password prompt does, it gets those that you type. If you have no terminal, or the recorder is in the background, that read ends.

**A prompt earlier in the pipeline.** In `ssh host cat dump | rewind record f psql`, ssh may want your keys too. So while anything can still write to its piped input, the recorder leaves your terminal alone, unless the command has printed some text and has its echo off. Escape sequences, control characters and spaces aren't text. Leaving it alone means reading no key and changing no mode, so Ctrl-C stops the whole pipeline, and a command that reads its terminal waits. Each change takes a quarter of a second at most, and on letting go, the recorder puts back the modes that it found. Keys that you type meanwhile wait for the command, unless they may be a password that a prompt left unread.

**A prompt in `<(…)`, or later in the pipeline.** In `rewind record f diff <(ssh-keygen -y -f key) key.pub` or `rewind record f COMMAND | tee log`, the command has a pipe besides its input. Then the recorder leaves your terminal alone too, unless the command has printed text and has its echo or its line editing off, or is a shell that has done so and is running a job. Otherwise, a line that you type in sight, and that no other program reads within about a tenth of a second, goes to the command. If that has printed no text yet, the wait is 2 seconds. Your terminal shows such a line as you type it, and the command's echoes it again. While piped input has writers, no line goes to the command this way.

## Known limits
These include the bugs that are still open.

### Secrets
A password is saved if you:
- Type it before its prompt has turned echo off, or ahead of another program's prompt by more than the wait above. You see it when that happens.
- Paste it twice at another program's prompt, since the second copy goes to the command. If the prompt lasted under a fiftieth of a second, you may not see that copy.
- Type it in the instant when echo comes on, or end a paste of over 4 KB with it that the command hasn't read by then. With redirected output, you may not see it.

With output to a file, you don't see the prompt, and so can't tell when it's safe to type. These are saved too, though you may not have seen them:
- Text that's merely hard to see, such as black on your terminal's own black background, a palette color on the same shade given as red, green and blue, or bold text in colors 0 to 7 on the same background.
- What a command copies to the clipboard by `ESC ]52`, and text inside a title that's never ended. `text` shows neither.
- Text that tmux conceals but the grid doesn't, after a soft reset, a reset inside `ESC P` or in a long list of styles, a restore of a cursor that was saved on the other screen, or a broken sequence such as `ESC [38;2;8m`.

`--append` keeps a file's permissions, so a session that you add to a shared file is shared too, with no warning.

### Pipelines
- Programs that want your keys at the same time compete, such as the command and another prompt, a pager after the recorder, or a second recorder. A program that shares no pipe with the command isn't noticed.
- A question with echo on gets no answer until the piped input's writers have finished, so behind `yes |` it waits until Ctrl-C. If the command has other pipes, it gets none while your own echo is off, as after `stty -echo`.
- If a command with other pipes turns its echo off but has printed no text, your terminal shows the lines that you type, though they aren't saved.

### While recording
- Redirected output is what a terminal would get. It has the command's prompts and errors, the echo of your keys, and CR LF at the end of each line.
- With both input and output redirected, the command is told that your window is 80 by 24.
- A Ctrl-D that you type before the recorder starts reaches the command as a zero byte. A line that you type ahead for your own shell during a recording is never run.
- After a spell in the background with redirected input, a question that's asked after `fg` can answer itself with nothing. After about 14 minutes there, Ctrl-C, Ctrl-\ and Ctrl-Z no longer work.
- What's printed while the recorder is suspended gets the time at which it's resumed. That takes `kill -STOP`, a Ctrl-Z that goes to a whole pipeline, or output in the background after `stty tostop`.
- An executable script with no `#!` line is refused as not being a program.
- A command that prints its own recording, as `cat *` may, never ends, and the file keeps growing.

### Damaged files
- If a recording is overwritten in place during its session, `record` still says that it's saved.
- If a file is cut or damaged just after a session's end, the later sessions are missing with no warning.
- Once you add a session to a cut-off recording, nothing says that the earlier one was cut off.
- `--append` wrongly calls a cut-off recording damaged if its torn event has another recording in it.
- A build from before `--append` only reads a recording's first session.

### Screens and transcripts
- A resize during output now and then loses the end of a wrapped line and joins it to the next, adds spaces before a line, or drops a space inside one.
- A line is cut in two if you page on in `less -X` from inside a wrapped line, or delete a long command back to the start of a row and type on.
- After an editor is killed, the shell counts as a full-screen program, so the transcript leaves out all that follows.
- With `TERM=linux`, the text after `tput reset` is missing.
- The player shows no pictures or titles, and your terminal may bring back other lines after a resize. A resize to one column loses wide characters from the screen, though not from the transcript. A scroll between margins joins two parts of an emoji that had cells of their own, which puts the rest of that row out of place.
- The player can't read a pipe through /dev/stdin, though `rewind play <(cat f)` works. Its prompts ignore a backspace that's sent as Ctrl-H.

### What a search can't find
- It misses text on the shell's screen that was overwritten or erased in place, such as a progress bar's earlier states, a line that `less -X` erased to draw its prompt, or one that bash erased after a resize.
- It misses text that runs over a line break, or over two rows of a full-screen program.
- It misses what a full-screen program never showed, such as the lines of a flood that tmux skipped, or drew and replaced within one millisecond.
- It misses concealed text, titles, hidden typing, and anything after the point where a recording is cut off.
- It doesn't match spaces at a line's end, a tab, another case of a letter outside A to Z, or an accent that's encoded another way.

### Time and memory
Nothing limits what a made-up file can take until you stop it. One of 870 KB took 1.3 GB to play, and one of 1 MB took `text` 15 seconds. While a file is first being read, `q` waits, though Ctrl-C works. If your terminal has stopped taking output, `q` waits for it, and Ctrl-C takes some 5 seconds.

The player holds the whole recording, in 2 to 14 times the file's size. It makes snapshots while it plays, at 2 to 30 MB a second, and a jump past the last one waits for them.

| Job | What it took |
|-|-|
| A jump in a 25 MB log, once it has snapshots | 3 ms, or up to 140 ms after resizes |
| The first jump to the end of 200 MB | 9 s, and each resize adds up to 6 ms |
| A transcript or a first search of 25 MB | 1 to 2 s, or up to 7.5 s, and 100 to 400 MB |
| 20,000 scrolls between margins, at 200 by 50 | 4 s for the snapshots, and 1 s to search |
| Adding a session to 500 MB | 0.7 s and, briefly, 1.1 GB |

## Where things are
| In src/ | What it has |
|-|-|
| frames, recording, journal | The file format, and writing it |
| recorder, pty, concealed, pen | Running a command, and filtering what it prints |
| roles, leader, keeper, reports | The helper processes that let the command's jobs outlive it |
| keyboard, foreground, echo | Passing your keys to the command |
| turns, pipe, printed | Deciding whose turn it is, when other programs use your terminal too |
| shared_terminal, terminal_modes, waiting_keys, backlog | Taking those turns |
| escapes, lexer, modes, margins | Escape sequences, and what both emulators need of them |
| grid, grid_margins, skimmer, seeker, timeline, player | The grid and its snapshots, shortened silences, and the controls |
| emulator, page, page_resize, row, cells, wrapping | The emulator that keeps only text, and forgets no row |
| transcript, lines, order, search | A recording's lines, their times and their order, and finding a text in them |
| playback, keys, viewer, viewport, status, offset | The player's terminal, keys and drawing |
| commands/ | The tests that run each command on a simulated machine |

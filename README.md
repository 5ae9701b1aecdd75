# rewind

Records a terminal session with its timing and resizes, and plays it back. You can pause, step backward, change speed or jump to any moment, and read or search all that was printed. It runs on Linux.

Build it with `stet build -o rewind`, and then:

    ./rewind record bug.rec               # records your shell until you exit it
    ./rewind record list.rec ls -l /      # records one command, and exits with its code
    ./rewind record --append bug.rec      # records another session at the end of that file
    ./rewind play bug.rec                 # plays it. Press ? for the keys
    ./rewind play bug.rec --at 1:30       # starts paused at that moment
    ./rewind play bug.rec --max-silence 500ms
    ./rewind show bug.rec --at 1:30       # prints that moment's screen as plain text
    ./rewind text bug.rec                 # prints every line, even those that scrolled off
    ./rewind text bug.rec --times --from 1:30 --to 2:00
    ./rewind find bug.rec 'db refused'    # prints each line that has this text, and its time

| Key | What it does |
|-|-|
| space | Pause or play. At the end, play again |
| `,` `.` | Step back or forward by one change |
| ← →, ↓ ↑ | Skip 5 seconds, or a minute |
| `-` `+` | Slower or faster, from 0.25x to 16x |
| `g` | Go to a time, such as `90`, `1:30` or `1:02:03.5` |
| `/` | Search for a text, and pause at its first match from the clock's time on |
| `n` `N` | Pause at the next or the previous match. All three wrap around |
| `0` to `9`, Home, End | Go to 0% to 90%, the start or the end |
| `h` `j` `k` `l`, `f` | Move around a screen that's larger than yours, or follow the cursor again |
| `s` | Hide or show the status line, which makes room for one more row |
| `q`, Ctrl-C | Quit, even while the player is busy working out a screen or searching |

A silence plays for 2 seconds at most, and then the clock leaps to its end. The clock always shows the original time, both into the session and as the time of day in UTC.

**Carrying on.** `record --append FILE` adds a session to a recording, as often as you like, and creates the file if there's none. Times still count from the start of the first session, and the break is a silence like any other, through which the old screen stays up. The new session starts on an empty screen of its own size, and its lines follow the old ones in the transcript. A recording that was cut off is carried on from its last complete event, and the torn bytes after that are removed. If the file isn't a recording, can't be written, is still being recorded or is damaged in the middle, `record` exits with 1 and runs nothing. Then, or if the command can't start, the file's bytes are as they were. A build from before this option only reads the first session.

**Transcripts.** `text` prints every line of the shell's screen from the top down, including those that scrolled off or were wiped by a clear or a reset. A line that wrapped is one line, and one that was rewritten in place appears as it was left. Spaces at a line's end are dropped, and so are empty rows at the bottom of a wiped screen or the last one. A full-screen program's own screen is left out. A line's time is the last moment at which its text changed, and `--times` puts it before each line that isn't empty. `--to` acts as if the recording had ended then, and `--from` starts at the first line whose time is that or later.

A row that has text and is erased whole, by `ESC [K` from its first column or `ESC [2K` from any but its last, starts a new line, even if the line above had wrapped into it. So the command that replaces a pager's prompt is a line of its own. The limit is that a line is cut in two where its rest really does follow: if you page on in `less -X` from a page that ends inside a wrapped line, or delete a long command back to the start of a row and type on. A line that's typed straight through, or printed again from its start, stays whole.

Lines that leave the screen by another way than its top are kept too, so a line that a pager such as `less -X` prints again is there again. One that leaves by the bottom of the screen or of a scroll region, or that a shrinking window loses, goes just after the last line above it whose time is no later than the moment at which it left. Such lines are taken from the top down. So a pager's lines come ahead of the command that you type after it, unless both came in the same millisecond. A row that leaves by the top of a scroll region stays after the row above it.

**Searches.** `find` prints each of those lines that has the text, in order of time, and exits with 1 if there's none. It also gives each matching row of a full-screen program, such as tmux or `less`, at a moment when that row wasn't anywhere on its screen the moment before. The text isn't a pattern, and A to Z match in either case. Put `--` before one that starts with a dash. The player goes to the same matches. It shows that moment's usual screen, and the line in a second status row, since it may have scrolled off.

A search can't find:
- Text on the shell's screen that was overwritten or erased in place, such as a progress bar's earlier states.
- A line that a pager erased to draw its prompt, as `less -X` does each time that you go back, unless it printed that line another time.
- Text that runs over a line break, or over two rows of a full-screen program, as a long line in tmux or `less` does.
- What a full-screen program never showed, or drew and replaced within one millisecond. That includes the lines of a flood that tmux skipped.
- Concealed text, titles, hidden typing, or anything after the point where a recording is cut off.
- Spaces at a line's end, or a tab, which the screen has as spaces.
- Another case of a letter outside A to Z, such as É for é, or an accent that's encoded another way.

**Resizes.** After any resize, the lines are wrapped again, and those that had scrolled off come back to fill the window. In every recording, the last 1,000 rows that scrolled off can come back, unless the command erased them or cleared the shell's whole screen, as `clear` and Ctrl-L do. A line that wraps counts as several rows, so a very narrow window keeps fewer lines. A full-screen program's own screen isn't wrapped or filled, since it draws that again itself.

**Panes.** The player has xterm's left and right margins, which tmux sets to scroll a pane that's beside another. Only the text between them moves. A transcript counts that as rewriting those rows in place, so it doesn't keep what scrolls out.

**Redirected output.** Take care with `record f COMMAND > out` or `| tee log`: that output is what a terminal would get. It has the command's prompts and errors, the echo of your keys, and CR LF at the end of each line. So with a file you won't see a prompt, and can't tell when it's safe to type a password. Wherever the output goes, the recorder shows each key on your terminal if the command's echoes it, so if you see your password, it has been saved. With `tee`, you see such keys twice. A shell or an editor prints your keys itself, and those only go to the output. The recorder looks at the echo as it hands keys over, so it can miss those that arrive in the instant when echo comes on, or the end of a paste of over 4 KB that the command hadn't read by then.

**Jobs that are left.** When the command ends by itself, the jobs that it leaves run on, such as the `tee` of a script that begins `exec > >(tee job.log)`. `record` exits at once if none of them has its terminal. Otherwise it shows and saves what they print for one more second. Anything later is dropped, and neither shown nor saved: a small process keeps the terminal open until the last job has closed it, so that printing doesn't fail. From then on, a job that reads that terminal gets the end of its input, and it can't open /dev/tty anew.

**In the background.** After `&`, or under `timeout` in a script, the recorder goes on showing and saving output, with its real times. If its input is your terminal, a command that reads it waits until you use `fg`, and then gets the keys that you type from there on. A recorder that's suspended can't save anything, though its command runs on, so what's printed meanwhile gets the time at which it's resumed. That takes `kill -STOP`, a Ctrl-Z that goes to a whole pipeline, or output in the background after `stty tostop`.

**Piped input.** In `rewind record import.rec psql < dump.sql`, the command gets its input byte for byte, as it would unrecorded. If it also asks its terminal for keys, as a pager or a password prompt does, it gets those that you type. If you have no terminal, or the recorder is in the background, that read ends.

**Other prompts in a pipeline.** In `ssh host cat dump | rewind record f psql`, ssh may want your keys too. So while anything can still write to its piped input, the recorder leaves your terminal alone, unless the command has printed some text and has its echo off, as a pager or a password prompt has. Escape sequences, control characters and spaces aren't text. Leaving it alone means reading no key and changing no mode, so Ctrl-C stops the whole pipeline, and a command that reads its terminal waits. Each change takes a quarter of a second at most, and on letting go, the recorder puts back the modes that it found. There are two limits:
- A prompt with echo on gets no answer until the pipe's writers have finished.
- Programs that want your keys at the same time compete, including a pager after the recorder, or a second recorder.

Keys that you type meanwhile wait for the command. But if an earlier prompt has had your echo off, an unfinished line, or one that the prompt left unread for a while, is dropped if the command would echo it, since it may be a password. A password that's pasted twice at once is a limit: the prompt reads the first copy, and the second goes to the command, which may show it and so have it saved.

**Prompts in `<(…)`, or later in the pipeline.** In `rewind record f diff <(ssh-keygen -y -f key) key.pub` or `rewind record f COMMAND | tee log`, the command has a pipe besides its input. Then the recorder leaves your terminal alone too, unless the command has printed text and has its echo or its line editing off, or is a shell that has done so and is running a job. For all other questions there's one rule: a line that you type in sight, and that no other program reads within about a tenth of a second, goes to the command. If that has printed no text yet, the wait is 2 seconds. Your terminal shows such a line as you type it, and the command's echoes it again. Piped input comes first, so while it has writers, no line goes to the command this way. The limits are:
- A password that you type ahead of another program's prompt by more than that wait is shown, goes to the command and is saved. So is the second copy of one that's pasted twice, and if its prompt lasted under a fiftieth of a second, that copy may be saved without being shown.
- If the command asks for hidden or single keys while another prompt is open, they compete.
- A command that turns its echo off but has printed no text has its lines shown by your terminal, though they aren't saved.
- A program that shares no pipe with the command isn't noticed, such as one that a script started with `&`.

**Hidden typing.** Keys are never saved, only what the command prints. So a password at a prompt isn't in the recording, and nor is piped input, unless the command prints it. Text that the terminal was told to conceal is saved as spaces. So is text whose color and background are both set, to the same palette number or the same red, green and blue. Anything that was on the screen is saved, so only you can read the file until you share it. A session that you add to a shared file is shared too. These are saved too, though you may not have seen them:
- Text that's merely hard to see, such as black on your terminal's own black background, or a palette color on the same shade given as red, green and blue. That includes bold text in colors 0 to 7 on the same background, since terminals brighten it.
- Text inside a title that's never ended.
- Text that tmux conceals but the player's grid doesn't, after a rare sequence that terminals disagree over. Those are a soft reset, a reset inside `ESC P` or in a long list of styles, a restore of a cursor that was saved on the other screen, and a broken sequence such as `ESC [38;2;8m`.

**Crashes.** If the recorder is killed, the file has all that was shown. A power cut loses about the last second. The recording plays up to its last complete event, and the player says that it's cut off.

**Size.** The player has no limit on memory, and a made-up file of 870 KB took 1.3 GB. It holds the whole recording, which for a plain log takes about twice the file's size. A session of single keys took 5 times its size, and a densely colored log with a resize 14 times. It makes its snapshots while it plays, at 2 to 30 MB a second, and after that a jump in a 25 MB log takes about 3 ms, or 140 ms in a flood of very short lines in a large, resized window. A jump past the last snapshot has to wait for them, which took 9 seconds for the end of a 200 MB recording. Resizes add to that wait, since each wraps the kept rows again. With 1,000 rows of long lines, each took 2 to 6 ms and about 25 KB, and once their snapshots were made, a jump among thousands of them took 60 ms at most. A transcript or a search of a 25 MB log takes 1 to 2 seconds and some 100 to 400 MB. With 2,000 resizes it took 3.5 seconds, and 3 million short lines on a colored background in a wide window took 7.5. Scrolling between margins is slow: 20,000 such scrolls in a window of 200 by 50 took 4 seconds to make snapshots of, and 1 to search, though a jump among them is quick after that. Paging back and forth took 1 to 3 seconds, or 6 with one-letter lines in a window of 2,000 rows. The player makes the transcript at your first search and keeps it, and going to a match is a jump like any other. `--append` reads the whole recording before it starts the command, which for 500 MB took 0.7 seconds and, briefly, 1.1 GB.

## What's proved
The *grid* is the player's own copy of the recorded screen, and an *event* is a piece of output, a resize, or a session's start or end. Throughout, drawing the grid, which key does what, and the words of each message are only tested. REVIEWS.md lists the known bugs, which are all in parts that aren't proved.

**Jumps**
- However you got to a moment, the player's grid is the one that playing every event up to that moment, in order, would give. What each event does to the grid is only tested, such as which lines a resize brings back, that titles show nothing, and that it doesn't matter how the output was split.
- Nothing that happens later changes a moment's grid. For the moments before a session's first resize, if it has one, that's only tested.

**Carrying on**
- Adding a session after a recording's events changes none of the grids that they gave, and from the session's start, each grid is the one that a recording of it alone would give. The same two rules for the transcript and for searches are only tested.
- A new session's start is set later than every old event. The times that its events then get, the length of the break and the time of day are only tested.
- `record` only opens or cuts an existing file with `--append`. Before a cut, it locks the file and reads it, and it cuts off nothing that could be read. It's only tested that it writes just after the old events, that it tells a cut-off file from a damaged one, and that the lock keeps other recorders out.
- The helper that starts the command only runs once a file has been created or read as a recording, and a write and a sync have succeeded. That a refusal leaves every byte as it was is only tested.

**Searches**
- A search looks through the transcript's lines, and the rows that were collected from full-screen programs. It gives each one that has the text, once, and no others. They're in order of time, and ties keep their order, with the transcript's first.
- Making the transcript and collecting those rows are only tested. So it isn't proved that every printed line is there, once, in its place and with its time, or that hidden text is left out. A resize during output is known to lose part of a line now and then.
- In the player, a search pauses at its first match from the clock's time on, with that moment's usual grid. From a match, going to the next or the previous skips none. After you've moved, they count from the clock. All three wrap around, and with no match you keep your place. What counts as having moved, and that later searches reuse the right transcript, are only tested.
- Starting a transcript at a time drops just the lines before the first whose time is that or later.

**Resizes**
- The recorder only saves a resize to a size that your terminal has just given, up to 2,000 by 2,000. That it notices every resize is only tested.

**Crashes**
- Wherever a file of events is cut after its header, it's read as just the events that were complete, in order.
- In any file at all, each event that's read is one whole record with the right checksum. None is skipped, and reading only stops early at one that's damaged or goes back in time. That you're warned of this is only tested, and there's no warning if it stops just after a session's end.
- Reading the events can't panic. For working out their screens and lines, that's only tested.
- The recorder hands each piece of output to be saved before it shows it, and adds no event after a write has failed. It's only tested that it misses none of the command's output, that the disk keeps what was written, and that the recorder's clock never goes back.
- If a write fails during the session, the recorder prints a warning before it goes on.

**Pipes**
- If standard input isn't a terminal, the recorder and each of its helpers hand that same input on to the command, and the recorder doesn't take it for your terminal. That it arrives whole, and that the command gets your keys too, are only tested.
- If its input is a pipe, the recorder reads no key and changes none of your terminal's modes until the pipe has closed, or the command has printed text and has its echo off. If it then sees the echo come back on while the pipe is open, it leaves your terminal alone again, and puts your modes back unless it has been moved to the background.
- If the command has other pipes, the recorder only takes your terminal once the command has printed text. Otherwise it reads a key only just after it has seen that your echo is on. That a prompt there gets your whole password, and that the command gets your answers, are only tested.
- Telling a pipe from a file, what counts as text, how soon it looks, and which modes your terminal is left with are only tested.

**Hidden typing**
- The code that reads your keys can't reach a file. But it passes them to the command's terminal, and what that echoes is saved. That hidden typing isn't echoed is only tested. So is the rule that what's echoed is shown on your terminal.
- The recorder writes only a header and events, and all the output in them has been through one filter, which follows it from the start.
- However the output is split, that filter removes the text that it takes to be concealed, and otherwise changes only blanks (spaces and the CAN control). From a sequence that conceals up to the next escape, only blanks and control characters, such as a line break, are saved. The blanks do show how long the text was.
- `ESC [8m` always conceals, and no output can make the filter panic or hang. Which other sequences start or end concealment, including the rule for colors, is only tested, mostly against the player's grid.

**Time**
- Each wait between events is the real one or the limit, whichever is shorter, and an event is due with its original time on the clock. That the recorder saved the right times, and the time of day, are only tested. They're late for output that comes while the recorder is suspended.
- A step forward goes to the next event, and a step back takes back the events of just one moment. A skip moves by its length in playback time, or to the nearer end, and a percentage goes to that share of it. Pausing or changing speed keeps your place.
- Playing moves on by the time that has passed at the chosen speed, and carries over what's left of a millisecond. Measuring that time is only tested.

**Your terminal and files**
- Whatever is in the file, `play` draws only with printable characters, line breaks and sequences that place the cursor, set a style, a link or a mode, or clear or insert cells. So it can't set your title or clipboard, or make your terminal answer. That a recording can't choose a mode or a link is only tested.
- `show`, `text` and `find` print no control character but the line break. That they print the right screen or lines is only tested, as is all that they and `play` print on standard error.
- `show`, `text` and `find` only succeed if all that they printed was written, or is just waiting for a slow reader. The message and the exit code of a failure are only tested.
- `play`, `show`, `text` and `find` write no file and run no program. `play` sets none of your terminal's modes itself, and leaves that to the standard library's full screen.
- `record` itself replaces no file, and only removes one that it made. What `--append` may do to an existing one is under Carrying on.
- `record` fails if a write of its output to a file or a pipe does, unless the reader had gone or the session was being stopped.

## What's only tested
Everything else, including the relaying of keys and resizes, which jobs run on, recording in the background, signals, kills and power cuts, the drawing, how long a jump or a search takes, and that `q` and Ctrl-C stop a busy player. Nothing limits the time or memory that a hostile file can take until you stop it. While the file is first being read, which took 1.3 seconds for 440 MB, Ctrl-C works at once and `q` waits. If your terminal has stopped taking output, Ctrl-C takes some 5 seconds, and `q` waits for the terminal. The tests in src/ use a simulated machine, and the scripts in test/ use real pseudo-terminals and need Python 3, `less`, tmux, `ssh-keygen` and `openssl`.

Escape sequences are interpreted by the terminal emulator in extra/tui, and nothing proves that it, or the filter, agrees with your terminal. It shows no pictures or titles, and your terminal may bring back other lines after a resize. That emulator doesn't say which rows changed or were dropped, and is too slow to read at each moment, so transcripts come from a second one that keeps only text. Tests give both the same random output and resizes, and expect the same text. They differ on purpose in two ways: a transcript leaves out text in its background's color, and keeps the wide characters that the grid loses when the window is resized to one column. Margins are added in front of both, and tested against a model of xterm, but not against xterm itself. The grid only gives a row's text, so if two parts of an emoji were put side by side in cells of their own, a scroll between margins joins them, and the rest of that row is out of place.

## Where things are
| In src/ | What it has |
|-|-|
| frames, recording | The file format |
| recorder, pty, keyboard, foreground, echo, journal, concealed, pen | Running a command, and saving what it prints |
| roles, leader, keeper | The helper processes that let the command's jobs outlive it |
| turns, pipe, printed, backlog | Sharing your terminal with the programs at the other ends of the command's pipes |
| grid, grid_margins, margins, seeker, timeline, player | The grid and its snapshots, shortened silences, and the controls |
| transcript, lines, order, search | A recording's lines, their times and their order, and finding a text in them |
| emulator, lexer, modes, page, page_resize, row, cells, wrapping | The emulator that keeps only text, and forgets no row |
| playback, keys, viewer, viewport, status, offset | The player's terminal, keys and drawing |

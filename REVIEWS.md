# Reviews

Bugs 1, 3, 6, 7, 8 and 10 have since been mended, within the limits that README.md gives, and so has the second half of 11. README.md now warns that redirected output has errors and CR LF.

## 2027-01-07, after `record --append`

I ran the built program on real pseudo-terminals, and compared its screens with tmux's for bash, vim, less, top and watch. I tried prompts in and around pipelines, background jobs, text in several scripts, and the player's keys in windows down to 1 by 1. For files, I tried cuts, damage, links, pipes, one that's still being recorded, and one that's removed or overwritten meanwhile. I also tried 30 appenders at once, 15 killed sessions in a row, and some 20 MB of output in several shapes. Both rules for carrying on held in 3,000 random pairs of sessions, and nothing panicked.

### Bugs, worst first

**1. A password for a prompt in `<(…)`, or later in the pipeline, can be saved, or never get through.** Make a key with the passphrase `hunter2`, run this from a bash script, and give the passphrase:

    rewind record f diff <(ssh-keygen -y -f key) key.pub

- Right: the prompt gets the whole passphrase, as it does unrecorded, and none of it is saved (rules 1 and 5). `diff` isn't asking for keys. With `ssh-keygen … | rewind record f diff - key.pub`, all 60 runs were right.
- Seen: in 4 of 120 runs, part of it was shown and saved. In two of those, that was `unter2`. Half of the runs had `< /dev/null`, and in half it was pasted. Both typing and pasting leaked. `rewind record f sleep 3 | (sleep .3; ssh-keygen -y -f key; cat)` saved part of it in 3 of 60.
- Seen every time: with `<(openssl enc -d -aes-256-cbc -pbkdf2 -in s.enc)`, Enter doesn't end the password, so it hangs (60 of 60), and Ctrl-C doesn't get out. At an interactive shell, `rewind record f sleep 20 | openssl enc -aes-256-cbc -pbkdf2 -out x` sticks at its prompt too.

README.md says that programs compete if they want your keys at the same time, but here only the prompt wants them.

**2. Whole sessions go missing with no warning, if the damage or the cut comes just after a session's end.**

    rewind record f echo one; n=$(stat -c %s f)
    rewind record --append f echo two
    printf X | dd of=f bs=1 seek=$((n + 10)) conv=notrunc
    rewind text f; rewind find f two

- Right: the warning that the recording is cut off before some bytes that can't be read, and `CUT OFF` in the player. That's what damage 40 bytes later gives. NOTES.md says that a damaged event ends a recording as a cut does, and that only the last session's end decides whether it's said to be cut off.
- Seen: `text` prints `one`, `find` exits with 1, and neither prints anything on standard error. `show` is silent too, and the player says `ended`. Yet `record --append f true` says that the file is damaged. It's also silent if the file is cut at `n + 10`, or if all the later sessions are zeros, as a power cut can leave them.

**3. Started with `&`, the recorder stops while its command runs on, and then saves the wrong times.** At an interactive bash, run this, and type `fg` after 5 seconds:

    rewind record f sh -c 'echo one; sleep 1; echo two; sleep 1; echo three' &

- Right: `text --times f` gives about 0, 1 and 2 seconds (rule 4). NOTES.md has a recorder in the background carry on, and with `< /dev/null` it does, with the right times.
- Seen: the job is `Stopped`, but the command runs to its end. After `fg`, all three lines have the time `0:05.304`, with no warning. If the job is killed instead, the recording has no output at all. A command that prints more, such as `seq 100000`, is held up. In a script on a terminal, `timeout 3 rewind record f echo hi` hangs until it's timed out, and records nothing.

**4. A resize between a carriage return and its line feed loses the end of a wrapped line.** In an 80-column window, run this, and narrow the window to 40 during the sleep:

    rewind record f sh -c "printf 'connecting to the primary database failed: db refused\r'; sleep 1; printf '\nretrying in five seconds\n'"

- Right: both lines, whole. The command overwrote nothing, rule 9 holds "however the window was resized", and tmux shows both whole.
- Seen: `text f` prints the one line `connecting to the primary database faileretrying in five seconds`, and `find f refused` finds nothing.
- It happens with plain logs too. I recorded `cat` of 60,000 lines of about 110 characters, while the window went between 160 and 80 columns some 115 times. In 2 of 8 runs, a line lost its end and was joined to the next. In 3 more, a line gained 80 spaces at its start. The saved output was whole each time.

**5. `--append` refuses a cut-off recording whose torn event has a recording in it.** It's rare, and nothing is lost.

    rewind record g echo hi; rewind record f cat g
    head -c -25 f > cut; rewind record --append cut true

- Right: it's carried on from its last complete event, as README.md says of any recording that was cut off.
- Seen: `cut is damaged, and carrying on would lose the events after that`, and exit code 1. There are no such events.

### For the owner to decide
README.md or NOTES.md names each of these, and I saw each happen.
- **A password is saved** if it's typed before its prompt has turned echo off, pasted twice at a prompt earlier in the pipeline, or hidden only as black text on the terminal's own background.
- **Carrying on hides a crash.** Once a session is added to a cut-off recording, nothing says that the earlier one was cut off, so what it lost looks like part of the break.
- **A session that's added to a shared file is shared,** and `record` doesn't say so.
- **A question with echo on can't be answered while the pipe has a writer,** so behind `yes |` it waits until Ctrl-C.
- **Text that's erased in place can't be found.** That includes finished lines: after I widened the window with a long command at bash's prompt, bash erased the last line of the output above it.
- **A resize can drop a space from the middle of a line.** Dragging the window during a flood turned `dolor lorem` into `dolorlorem`, so a search for those words misses that line.
- **Nothing limits a transcript's time.** A made-up file of 1 MB, with just spaces in 20,000 moments, took `text` 15 seconds. I found no real command that does this.

Neither page names these:
- **A recording that's overwritten in place during its session is still said to be saved.** After `: > f` or `cp other f` in the session, `record` prints `saved f`, but the session can't be read. Removing or replacing the file does give a warning.
- **Redirected output isn't byte for byte.** `rewind record f cat notes > copy` turns each line feed into CR LF, as any pseudo-terminal does, though rule 5 says that output gets through unchanged.

### Noticed in the tests
`saved_output` in test/harness.py reads an output's size as big-endian, but it's saved as little-endian. So it returns the wrong bytes for a recording that has a piece of 256 bytes or more.

## 2027-01-07, a second look

I ran the built program where the review above didn't. I compared recorded and unrecorded runs for what a command inherits and leaves running, with each stream redirected, under `nohup`, with keys typed ahead, and after 14 minutes in the background. I compared screens and lines with tmux's for node, Python, gdb, `git log`, progress bars and 120 random screens, and tried what other terminals are sent. I also tried a recorder and a player inside a recorder, long and odd searches, and 25 MB each of Cyrillic, Japanese, emoji, tabs, pictures and random bytes. Nothing panicked, and no transcript or screen took much over 3 seconds. I didn't try bugs 1 to 5 again.

### Bugs, worst first

**6. Recording a script kills its unfinished helpers, so the files that they write are lost or cut short.** Put this in job.sh, and run `rewind record f bash job.sh` at an interactive shell:

    exec > >(tee job.log) 2>&1
    echo one
    echo finished

- Right: job.log has both lines, as in all 20 unrecorded runs (rule 5). NOTES.md says that the recording ends with the command, but not that its jobs do.
- Seen: there's no job.log, in 20 of 20 runs. Neither line is shown or saved, yet `record` prints `saved f` and exits with 0. With `sleep 1; seq 20000` as the script's last line, the log was cut short in 20 of 20.
- `rewind record f bash -c 'seq 200000 | tee >(gzip > n.gz) | wc -l'` left no valid n.gz in 20 of 20, and unrecorded always did. `rewind record f sh -c '(sleep 1; touch done) &'` never makes `done`.

`script` cuts such a log short too.

**7. With tmux's panes side by side, the player wipes out a pane that was on the screen.** It happens where tmux uses left and right margins. tmux 3.3a did so by itself when I answered its queries as xterm, iTerm2 or mintty, and `-T margins` forces it:

    rewind record f tmux -T margins new 'seq 5; sleep 4' \; splitw -h 'sleep 1; for i in $(seq 40); do echo x$i; sleep .02; done; sleep 2'
    rewind show f --at 2.8

- Right: `1` to `5` are still in the left pane, since only the right one scrolled. That's what it shows without `-T margins`, and SPEC.md is about seeing exactly what happened.
- Seen: the left pane is empty, and part of the border is missing, with no warning.

**8. Typing that's never shown is saved, if the output goes to a file.** Make a key with the passphrase `hunter2`, run this, and type the passphrase at once:

    rewind record f sh -c 'sleep 2; ssh-keygen -y -f key' > out

- Right: it isn't saved, or else it's shown. Rule 1 says that hidden typing is whatever the terminal didn't show, and NOTES.md only excuses an early password because it's on the screen.
- Seen: nothing appears as I type, but `text f` prints `hunter2`, and `out` has it too. The prompt also goes to `out`, though unrecorded it's on the terminal, so I can't tell when it's safe to type.

**9. After 14 minutes in the background, a session can't be stopped from the keyboard.** At an interactive bash, run `rewind record f sleep 1500 < /dev/null &`. Type `fg` after 860 seconds, and then Ctrl-C.

- Right: the command stops (rule 5), as it does unrecorded, or after only 5 or 600 seconds.
- Seen: Ctrl-C, Ctrl-\ and Ctrl-Z all do nothing, and the shell's prompt doesn't come back.

**10. A pager's last line is joined to the next command, and gets its time.** Run `(seq 22; echo ERROR $(seq 50); seq 50) > log`. In a recorded bash of 80 by 24, run `less -X log`, press `q`, wait 5 seconds, and run `echo next`.

- Right: two lines, as in tmux's own history, with `ERROR` at the time that it was printed (rules 9 and 10).
- Seen: `find f ERROR` prints `0:05.715  ERROR 1 2 … 27 28ready> echo next`, though the rest of that page has the time `0:00.005`. `text` has the same line, and so does the screen once the window is widened. It happens when a page ends inside a wrapped line, and I first saw it in `git log -p | less -RFX`. An error that follows a progress line wider than the window is joined to it too.

**11. A command is given the wrong window size.** In a window of 132 by 43, run `rewind record f sh -c 'stty size < /dev/tty' < notes | cat`.

- Right: `43 132`, as it is unrecorded, or with just one of the two redirections. NOTES.md gives 80 by 24 only for when there's no terminal.
- Seen: `24 80`. Also, if the window is resized while `rewind record f cmd < notes &` runs, the command still has the old size after `fg`.

**12. A Ctrl-D that's typed ahead reaches the command as a zero byte.** Run `sleep 1; rewind record f cat`, and during the sleep type `abc`, Enter and Ctrl-D.

- Right: `cat` prints `abc` and ends, as it does unrecorded (rule 5).
- Seen: `^@` is echoed, and `cat` goes on waiting.

**13. Text after the Linux console's reset is missing.** Run `TERM=linux rewind record f sh -c 'tput reset; echo db refused'`.

- Right: `text f` prints `db refused` (rule 9). That reset ends in `ESC ] R`, which console_codes(4) gives as a whole sequence. I had no real console to compare with.
- Seen: `text` and `show` print no text.

**14. Three small ones.**
- An executable script with no `#!` line is refused with `"./job" isn't a program`, though a shell runs it.
- `cat f | rewind play /dev/stdin` fails with `the path or the operation is invalid`, though `rewind play <(cat f)` works.
- A backspace that's sent as Ctrl-H is ignored at the player's search prompt, so a corrected search says `Not found`.

### For the owner to decide
I saw each of these happen. README.md or NOTES.md names the first two.
- **A question that's asked after `fg` answers itself.** If a session spent 2 seconds in the background, its later `read` from the terminal gets an old Ctrl-D, and the script goes on with an empty answer.
- **Once an editor is killed, the shell counts as a full-screen program.** After `kill -9` of vim, `text` left out all the later commands and their output, with no warning. `find` missed the first line of a 41-line file that I then printed.
- **A session that prints its own recording never ends.** With a 100 KB log beside the recording, `cat *` grew it until I stopped it: by 3 MB a second on a terminal, and to 233 MB in 5 seconds with output to /dev/null.
- **What a command copies to the clipboard is in the file.** A password that's read with echo off and copied by `ESC ] 52` is saved in base64. `text` doesn't show it, so checking a recording before sharing it won't reveal it, and README.md's list of unseen things leaves it out.
- **A command that's typed ahead for the shell is lost.** If I type my next one during `rewind record f sleep 1`, it's echoed but never run.
- **Errors go to standard output.** In `rewind record f cmd > out 2> errors`, the command's errors are mixed into `out`.

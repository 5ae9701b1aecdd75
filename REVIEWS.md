# Reviews

## 2027-01-07, after `record --append`

I ran the built program on real pseudo-terminals, and compared its screens with tmux's for bash, vim, less, top and watch. I tried prompts in and around pipelines, background jobs, text in several scripts, and the player's keys in windows down to 1 by 1. For files, I tried cuts, damage, links, pipes, one that's still being recorded, and one that's removed or overwritten meanwhile. I also tried 30 appenders at once, 15 killed sessions in a row, and some 20 MB of output in several shapes. Both rules for carrying on held in 3,000 random pairs of sessions, and nothing panicked.

### Bugs, worst first

**1. A password for a prompt in `<(…)`, or later in the pipeline, can be saved, or never get through.** Make a key with the passphrase `hunter2`, run this from a bash script, and give the passphrase:

    rewind record f diff <(ssh-keygen -y -f key) key.pub

- Right: the prompt gets the whole passphrase, as it does unrecorded, and none of it is saved (rules 1 and 5). `diff` isn't asking for keys. With `ssh-keygen … | rewind record f diff - key.pub`, all 60 runs were right.
- Seen: in 4 of 120 runs, part of it was shown and saved. In two of those, that was `unter2`. Half of the runs had `< /dev/null`, and in half it was pasted. Both typing and pasting leaked. `rewind record f sleep 3 | (sleep .3; ssh-keygen -y -f key; cat)` saved part of it in 3 of 60.
- Seen every time: with `<(openssl enc -d -aes-256-cbc -pbkdf2 -in s.enc)`, Enter doesn't end the password, so it hangs (60 of 60), and Ctrl-C doesn't get out. At an interactive shell, `rewind record f sleep 20 | openssl enc -aes-256-cbc -pbkdf2 -out x` sticks at its prompt too.

README.md says that programs compete if they want your keys at the same time, but here only the prompt wants them.

**2. Whole sessions go missing with no warning, if the damage or the cut comes just after a session's end.**

    rewind record f echo one; n=$(stat -c %s f)
    rewind record --append f echo two
    printf X | dd of=f bs=1 seek=$((n + 10)) conv=notrunc
    rewind text f; rewind find f two

- Right: the warning that the recording is cut off before some bytes that can't be read, and `CUT OFF` in the player. That's what damage 40 bytes later gives. NOTES.md says that a damaged event ends a recording as a cut does, and that only the last session's end decides whether it's said to be cut off.
- Seen: `text` prints `one`, `find` exits with 1, and neither prints anything on standard error. `show` is silent too, and the player says `ended`. Yet `record --append f true` says that the file is damaged. It's also silent if the file is cut at `n + 10`, or if all the later sessions are zeros, as a power cut can leave them.

**3. Started with `&`, the recorder stops while its command runs on, and then saves the wrong times.** At an interactive bash, run this, and type `fg` after 5 seconds:

    rewind record f sh -c 'echo one; sleep 1; echo two; sleep 1; echo three' &

- Right: `text --times f` gives about 0, 1 and 2 seconds (rule 4). NOTES.md has a recorder in the background carry on, and with `< /dev/null` it does, with the right times.
- Seen: the job is `Stopped`, but the command runs to its end. After `fg`, all three lines have the time `0:05.304`, with no warning. If the job is killed instead, the recording has no output at all. A command that prints more, such as `seq 100000`, is held up. In a script on a terminal, `timeout 3 rewind record f echo hi` hangs until it's timed out, and records nothing.

**4. A resize between a carriage return and its line feed loses the end of a wrapped line.** In an 80-column window, run this, and narrow the window to 40 during the sleep:

    rewind record f sh -c "printf 'connecting to the primary database failed: db refused\r'; sleep 1; printf '\nretrying in five seconds\n'"

- Right: both lines, whole. The command overwrote nothing, rule 9 holds "however the window was resized", and tmux shows both whole.
- Seen: `text f` prints the one line `connecting to the primary database faileretrying in five seconds`, and `find f refused` finds nothing.
- It happens with plain logs too. I recorded `cat` of 60,000 lines of about 110 characters, while the window went between 160 and 80 columns some 115 times. In 2 of 8 runs, a line lost its end and was joined to the next. In 3 more, a line gained 80 spaces at its start. The saved output was whole each time.

**5. `--append` refuses a cut-off recording whose torn event has a recording in it.** It's rare, and nothing is lost.

    rewind record g echo hi; rewind record f cat g
    head -c -25 f > cut; rewind record --append cut true

- Right: it's carried on from its last complete event, as README.md says of any recording that was cut off.
- Seen: `cut is damaged, and carrying on would lose the events after that`, and exit code 1. There are no such events.

### For the owner to decide
README.md or NOTES.md names each of these, and I saw each happen.
- **A password is saved** if it's typed before its prompt has turned echo off, pasted twice at a prompt earlier in the pipeline, or hidden only as black text on the terminal's own background.
- **Carrying on hides a crash.** Once a session is added to a cut-off recording, nothing says that the earlier one was cut off, so what it lost looks like part of the break.
- **A session that's added to a shared file is shared,** and `record` doesn't say so.
- **A question with echo on can't be answered while the pipe has a writer,** so behind `yes |` it waits until Ctrl-C.
- **Text that's erased in place can't be found.** That includes finished lines: after I widened the window with a long command at bash's prompt, bash erased the last line of the output above it.
- **A resize can drop a space from the middle of a line.** Dragging the window during a flood turned `dolor lorem` into `dolorlorem`, so a search for those words misses that line.
- **Nothing limits a transcript's time.** A made-up file of 1 MB, with just spaces in 20,000 moments, took `text` 15 seconds. I found no real command that does this.

Neither page names these:
- **A recording that's overwritten in place during its session is still said to be saved.** After `: > f` or `cp other f` in the session, `record` prints `saved f`, but the session can't be read. Removing or replacing the file does give a warning.
- **Redirected output isn't byte for byte.** `rewind record f cat notes > copy` turns each line feed into CR LF, as any pseudo-terminal does, though rule 5 says that output gets through unchanged.

### Noticed in the tests
`saved_output` in test/harness.py reads an output's size as big-endian, but it's saved as little-endian. So it returns the wrong bytes for a recording that has a piece of 256 bytes or more.

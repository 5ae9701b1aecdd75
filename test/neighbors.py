#!/usr/bin/env python3
"""Records beside programs that ask for passwords, in <(…) or later in the pipeline."""
import itertools
import subprocess
import termios

from file_format import saved_output
from harness import ASK_NAME, Shell, check_each, contents, eventually, make_ssh_key, run_tests, text
from sharing import PASSWORD, STYLES, Pipeline

ENCRYPT = "openssl enc -aes-256-cbc -pbkdf2"
PUBLIC_KEY = make_ssh_key()
subprocess.run(f"seq 3 > notes; {ENCRYPT} -k hunter2 -in notes -out notes.enc", shell=True, check=True)


def test_a_prompt_in_a_process_substitution_gets_my_password():
    def check(compared, redirection, gap):
        pipeline = Pipeline(f"RECORD diff {compared} {redirection}; exit $?")
        pipeline.answer("pass", "hunter2\r", gap)
        pipeline.finish(b"")

    compared = ["<(ssh-keygen -y -f key) key.pub", f"<({ENCRYPT} -d -in notes.enc) notes"]
    check_each(check, itertools.product(compared, ["", "< /dev/null"], [0, 0.02]))


def test_a_prompt_later_in_the_pipeline_gets_my_password():
    def check(gap):
        pipeline = Pipeline("RECORD sleep 3 | (sleep .3; ssh-keygen -y -f key; cat)")
        pipeline.answer("passphrase", "hunter2\r", gap)
        pipeline.finish(b"")
        assert PUBLIC_KEY in pipeline.output

    check_each(check, [[0], [0.02]] * 4)


def test_i_can_still_answer_a_question_through_tee():
    pipeline = Pipeline(f"RECORD {ASK_NAME} | tee log")
    pipeline.answer("Name? ", "ann\r")
    pipeline.finish(b"Name? ann\r\nhello ann\r\n")
    assert contents("log") == b"Name? ann\r\nhello ann\r\n"
    assert text(pipeline.file) == ["Name? ann", "hello ann"]


# Ways for a prompt to run beside the recorder. Each shows the command's output.
PLACES = [
    "{record} 3< <({prompt} > /dev/null)",
    "{record} >({prompt} > /dev/null)",
    "{record} | (cat <&0 & {prompt} > /dev/null; wait)",
    "{record} < notes | (cat <&0 & {prompt} > /dev/null; wait)",
    "true | {record} | (cat <&0 & {prompt} > /dev/null; wait)",
]


def beside(place, prompt, script):
    """The script can call `prompted` to wait for the prompt to succeed."""
    recorded = f"RECORD bash -c 'prompted() {{ until [ -e $0 ]; do sleep 0.05; done; }}; {script}' $$.done"
    return Pipeline(place.format(record=recorded, prompt=f"({prompt} && touch $$.done)") + "; exit $?")


def test_wherever_a_prompt_is_it_gets_my_password_if_the_command_is_not_asking():
    def check(place, style, printed):
        delay = "" if printed else "sleep 0.3;"
        pipeline = beside(place, f"{delay} PROMPTS ask {style}", f"printf \"{printed}\"; prompted")
        pipeline.answer("Password: ", f"{PASSWORD}\r", gap=0.02)
        pipeline.finish(printed.encode())
        assert not set(PASSWORD.encode()) & set(pipeline.output), pipeline.output

    check_each(check, itertools.product(PLACES, STYLES, ["", "working..."]))


def test_the_command_gets_my_answer_to_any_kind_of_question_before_and_after_another_prompt():
    questions = [
        ("printf name:; read n", "ann\r", "name:ann\r\n"),
        ("echo name:; read -t 20 n", "ann\r", "name:\r\nann\r\n"),
        ("printf name:; read -n 3 n", "ann", "name:ann"),
        ("printf name:; read -s n", "ann\r", "name:"),
        ("printf name:; n=$(cat)", "ann\x04\x04", "name:ann"),
    ]

    def check(place, question):
        script, keys, shown = question
        ask = f"{script}; echo =$n"
        prompt = "until [ -e $$.done.first ]; do sleep 0.05; done; sleep 0.5; PROMPTS ask"
        pipeline = beside(place, prompt, f"exec < /dev/tty; {ask}; touch $0.first; prompted; {ask}")
        pipeline.answer("name:", keys)
        pipeline.expect("=ann")
        pipeline.answer("Password: ", f"{PASSWORD}\r")
        pipeline.answer("name:", keys)
        pipeline.expect("=ann")
        assert pipeline.wait_for_exit() == 0 and pipeline.modes() == pipeline.first_modes
        saved = saved_output(pipeline.file)
        assert saved == f"{shown}=ann\r\n".encode() * 2, saved
        assert not set(PASSWORD.encode()) & set(pipeline.output + saved), pipeline.output

    check_each(check, itertools.product(PLACES, questions))


def test_the_turn_has_changed_by_the_time_that_the_output_appears():
    def check():
        script = "sleep 0.3; stty -echo; printf secret:; read; stty echo; echo data; sleep 0.3"
        pipeline = Pipeline(f"RECORD bash -c '{script}' | cat")
        pipeline.expect("secret:")
        assert pipeline.is_raw()
        pipeline.type("\r")
        pipeline.expect("data")
        assert pipeline.modes() == pipeline.first_modes
        pipeline.finish(b"secret:data\r\n")

    check_each(check, [[]] * 4)


def test_a_command_that_prints_no_question_gets_my_lines_too():
    pipeline = Pipeline("RECORD wc -l | cat")
    pipeline.answer("recording to", "one\rtwo\r\x04")
    pipeline.finish(b"one\r\ntwo\r\n2\r\n")


def test_a_slow_prompt_gets_my_password_ahead_of_a_command_that_prints_no_question():
    pipeline = beside(PLACES[0], "sleep 1; PROMPTS ask", "prompted")
    pipeline.answer("recording to", f"{PASSWORD}\r")
    pipeline.finish(b"")


def test_a_password_that_its_prompt_never_read_is_not_saved():
    def check(prompt, keys):
        pipeline = beside(PLACES[2], f"PROMPTS {prompt}; true", "printf working; prompted; sleep 0.5")
        pipeline.read_until(lambda: not pipeline.modes()[3] & termios.ECHO, "the prompt")
        pipeline.answer("", keys)
        pipeline.finish(b"working")

    check_each(check, [("ask line 3", PASSWORD), ("hold line 3", f"{PASSWORD}\r")])


def test_a_password_that_i_finish_after_its_prompt_gave_up_is_shown_as_it_is_saved():
    line = "RECORD sh -c 'echo name:; read n' | (PROMPTS ask line 2; cat > /dev/null)"
    pipeline = Pipeline(line)
    pipeline.answer("Password: ", PASSWORD)
    pipeline.answer("timed out", "\r")
    pipeline.finish(f"name:\r\n{PASSWORD}\r\n".encode())
    assert PASSWORD.encode() in pipeline.output


def test_a_pipe_that_was_left_open_for_a_log_does_not_count():
    pipeline = Pipeline(f"RECORD {ASK_NAME} 3> >(cat) 2> >(cat)")
    pipeline.wait_until_recorder_has_keys()
    pipeline.type("ann\r")
    assert pipeline.wait_for_exit() == 0 and pipeline.output.count(b"ann") == 2


def test_ctrl_c_still_interrupts_the_command():
    script = 'trap "sleep 0.3; exit 7" INT; echo started; sleep 30'
    for line in [f"RECORD sh -c '{script}' <(true)", f"RECORD sh -c '{script}' | cat"]:
        pipeline = Pipeline(f"trap : INT; {line}; exit $PIPESTATUS")
        pipeline.answer("started", "\x03")
        assert pipeline.wait_for_exit() == 7, pipeline.output


def test_ctrl_backslash_goes_to_the_command_and_does_not_cut_the_recording_off():
    shell = Shell()
    shell.type("""$PROGRAM record quit sh -c 'trap "exit 9" QUIT; echo started; sleep 30' <(true)\r""")
    shell.expect("started\r")
    shell.type("\x1c")
    shell.expect("saved quit")
    shell.type("echo code $?\r")
    shell.expect("code 9")
    assert text("quit")[0] == "started"  # That would fail at a warning.
    shell.leave()


def test_ctrl_c_in_a_recorded_shell_goes_to_that_shells_job_alone():
    pipeline = Pipeline("RECORD env PS1=inner: bash --norc +o history | tee shell.log")
    pipeline.answer("inner:", "sh -c 'echo $((6 * 7)); exec sleep 30'\r")
    pipeline.answer("42", "\x03")
    pipeline.answer("inner:", "echo $((7 * 8)); exit\r")
    assert pipeline.wait_for_exit() == 0 and b"56" in contents("shell.log")


def test_modes_that_a_prompt_took_from_the_recorder_do_not_keep_me_from_answering():
    pipeline = Pipeline("RECORD bash -c 'printf secret:; read -s; printf name:; read n; echo =$n' | cat")
    pipeline.wait_until_recorder_has_keys()
    raw_modes = pipeline.modes()
    pipeline.type("\r")
    pipeline.read_until(lambda: pipeline.modes() == pipeline.first_modes, "it to let go")
    termios.tcsetattr(pipeline.slave, termios.TCSANOW, raw_modes)
    pipeline.type("x")
    eventually(lambda: pipeline.modes() == pipeline.first_modes)
    pipeline.answer("name:", "ann\r")
    pipeline.finish(b"secret:name:ann\r\n=ann\r\n")


run_tests(globals())

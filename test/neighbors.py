#!/usr/bin/env python3
"""Records beside programs that ask for passwords, in <(…) or later in the pipeline."""
import itertools
import subprocess

from harness import check_each, contents, run_tests, text
from sharing import Pipeline

ENCRYPT = "openssl enc -aes-256-cbc -pbkdf2"
subprocess.run(["ssh-keygen", "-q", "-t", "ed25519", "-N", "hunter2", "-f", "key"], check=True)
subprocess.run(f"seq 3 > notes; {ENCRYPT} -k hunter2 -in notes -out notes.enc", shell=True, check=True)

ASK = """sh -c 'printf "Name? "; read n; echo "hello $n"'"""


def test_a_prompt_in_a_process_substitution_gets_my_password():
    def check(compared, redirection, gap):
        pipeline = Pipeline(f"RECORD diff {compared} {redirection}; exit $?")
        pipeline.answer("pass", "hunter2\r", gap)
        pipeline.finish(b"")

    compared = ["<(ssh-keygen -y -f key) key.pub", f"<({ENCRYPT} -d -in notes.enc) notes"]
    check_each(check, itertools.product(compared, ["", "< /dev/null"], [0, 0.02]))


def test_so_does_one_later_in_the_pipeline():
    def check(gap):
        pipeline = Pipeline("RECORD sleep 3 | (sleep .3; ssh-keygen -y -f key; cat)")
        pipeline.answer("passphrase", "hunter2\r", gap)
        pipeline.finish(b"")
        assert contents("key.pub").split()[1] in pipeline.output

    check_each(check, [[0], [0.02]] * 4)


def test_i_can_still_answer_a_question_through_tee():
    pipeline = Pipeline(f"RECORD {ASK} | tee log")
    pipeline.answer("Name? ", "ann\r")
    pipeline.finish(b"Name? ann\r\nhello ann\r\n")
    assert contents("log") == b"Name? ann\r\nhello ann\r\n"
    assert text(pipeline.file) == ["Name? ann", "hello ann"]


run_tests(globals())

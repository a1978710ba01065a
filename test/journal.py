#!/usr/bin/env python3
# Tries the journal with real links, locks, kills and pipes.
import itertools
import os
import random
import resource
import subprocess
import tempfile
import time
from pathlib import Path
from subprocess import DEVNULL, PIPE

ECHO = "echo ready; exec cat"
NOT_ITS_OWN = b"warmpool: the journal needs a file of its own\n"


def command(helper, *options, journal="journal"):
    return [os.environ["PROGRAM"], "--journal", journal, *options, "sh", "-c", helper]


def run(arguments, requests=b"a\n", **options):
    return subprocess.run(arguments, input=requests, capture_output=True, timeout=60, **options)


def contents():
    return {name: Path(name).read_bytes() for name in os.listdir() if os.path.isfile(name)}


def shared_with(role, link):
    helper = f"touch started; {ECHO}"
    run(command(helper))
    os.remove("started")
    link("journal", "other")
    expected = contents()
    streams = {"stdin": DEVNULL, "stdout": DEVNULL, "stderr": PIPE}
    with open("other", "rb" if role == "stdin" else "ab") as other:
        if role in streams:
            refused = subprocess.run(command(helper), **{**streams, role: other})
        else:
            refused = subprocess.run(command(helper, role, "other"), **streams)

    if role == "stderr":
        expected["journal"] = expected["other"] = expected["journal"] + NOT_ITS_OWN
    else:
        assert refused.stderr == NOT_ITS_OWN, refused
    assert refused.returncode == 2 and contents() == expected, refused
    assert b"1 request recalled" in run(command(helper, "--history", "/dev/stderr")).stderr


def not_a_file_of_its_own():
    os.mkfifo("pipe")
    os.symlink("harmful.txt", "dangling")
    for name in ["pipe", ".", "dangling", "/dev/null", "/dev/stdin", "/dev/stdout", "/dev/stderr"]:
        refused = run(command(ECHO, journal=name))
        assert (refused.returncode, refused.stderr) == (2, NOT_ITS_OWN), refused


def several_at_once():
    runs = [subprocess.Popen(command(ECHO), stdin=PIPE, stderr=PIPE) for _ in range(6)]
    wait_until(lambda: sum(each.poll() is None for each in runs) <= 1)
    ends = sorted((each.communicate()[1], each.returncode) for each in runs)
    assert ends == [(b"", 0)] + [(b"warmpool: the journal is in use\n", 2)] * 5, ends


def wait_until(is_done):
    deadline = time.monotonic() + 20
    while not is_done():
        assert time.monotonic() < deadline
        time.sleep(0.05)


def killed_again_and_again():
    # An answer names the process that gave it, so a request that's run again gets another.
    helper = 'echo ready; while read -r n r; do case $r in boom*) exit;; esac; echo "$n $r $$"; done'
    requests = [b"boom%d" % n if n % 2500 == 0 else b"r%d" % n for n in range(1, 50_001)]
    Path("in").write_bytes(b"\n".join(requests))
    seen = {}
    for limit in sorted(random.Random(1).sample(range(len(requests)), 15)) + [None]:
        with open("in") as stdin:
            process = subprocess.Popen(command(helper), stdin=stdin, stdout=PIPE, stderr=DEVNULL)
        lines = list(itertools.islice(process.stdout, limit))
        if limit:
            process.kill()
        lines += [line for line in process.stdout if line.endswith(b"\n")]
        assert process.wait() in [1, -9]
        for line in lines:
            assert seen.setdefault(int(line.split()[0]), line) == line

    assert len(lines) == len(seen) == len(requests)
    saved = Path("harmful.txt").read_bytes().split()
    for number, request in enumerate(requests, 1):
        if request.startswith(b"boom"):
            assert seen[number].endswith(b"\tfailed\tharmful\n") and request in saved
        else:
            assert seen[number].split()[1:3] == [b"ok", request]


def out_of_room():
    requests = b"request\n" * 1000
    limit = lambda: resource.setrlimit(resource.RLIMIT_FSIZE, (5000, 5000))
    stopped = run(command(ECHO), requests, preexec_fn=limit)
    assert stopped.returncode == 3 and b'warmpool: "journal": ' in stopped.stderr, stopped.stderr
    assert sorted(int(line.split()[0]) for line in stopped.stdout.splitlines()) == [*range(1, 1001)]
    assert run(command(ECHO), requests).stdout.count(b"\tok\trequest\n") == 1000


def removed_during_a_run():
    process = subprocess.Popen(command(ECHO), stdin=PIPE, stdout=PIPE, stderr=PIPE, bufsize=0)
    process.stdin.write(b"a\n")
    assert process.stdout.readline() == b"1\tok\ta\n"
    os.remove("journal")
    printed, told = process.communicate(b"b\n")
    assert (process.returncode, printed) == (3, b"2\tok\tb\n") and b'warmpool: "journal' in told


def long_answers_and_a_stalled_reader():
    # One read of the input recalls 200 MB.
    helper = "echo ready; while read -r n _; do printf '%s %01000000d\\n' $n $n; done"
    subprocess.run(command(helper), input=b"\n" * 200, stdout=DEVNULL, check=True)
    process = subprocess.Popen(command(helper), stdin=PIPE, stdout=PIPE)
    os.write(process.stdin.fileno(), b"\n" * 200)
    process.stdout.peek(1)
    process.terminate()
    wait_until(lambda: Path("history.log").read_text().endswith("; 0 requests interrupted\n"))
    for number in range(1, 201):
        if number == 190:  # Any later, and the rest might fit in the pipe.
            status = Path(f"/proc/{process.pid}/status").read_text()
            assert int(status.split("VmHWM:")[1].split()[0]) < 50_000, status
        assert process.stdout.readline() == b"%d\tok\t%01000000d\n" % (number, number)
    assert process.wait() == -15
    assert " 200 requests recalled from the journal\n" in Path("history.log").read_text()


def check(case, *arguments):
    with tempfile.TemporaryDirectory(dir=top) as folder:
        os.chdir(folder)
        case(*arguments)


top = os.getcwd()
for role in ["stdin", "stdout", "stderr", "--harmful", "--history"]:
    for link in [os.link, os.symlink]:
        check(shared_with, role, link)
check(not_a_file_of_its_own)
check(several_at_once)
check(killed_again_and_again)
check(out_of_room)
check(removed_during_a_run)
check(long_answers_and_a_stalled_reader)

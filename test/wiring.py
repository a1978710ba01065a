#!/usr/bin/env python3
# Tries every way in which the input, the results, the harmful requests and the history can share
# files. Only the results and the history may, and then each file gets just what belongs in it.
import itertools
import os
import random
import resource
import subprocess
import tempfile

HELPER = """touch started; echo ready
while read -r number request; do [ "$request" = boom ] && exit 1; echo "$number $request"; done"""

REQUESTS = b"a\nboom\n"
RESULTS = [b"1\tok\ta", b"2\tfailed\tharmful"]
HISTORY_LINES = 7
ROLES = ["input", "results", "harmful", "history"]

REFUSALS = {
    ("input", "results"): "the results can't go in the input",
    ("results", "harmful"): "the results can't go in the file of harmful requests",
    ("input", "harmful"): "the input is the file of harmful requests, so name another with --harmful",
    ("input", "history"): "the input is the history file, so name another with --history",
    ("harmful", "history"): "the history can't go in the file of harmful requests",
}

# The flags that a stream is opened with, and how much of it has been used already.
INPUTS = {"<": (os.O_RDONLY, 0), "< after a header": (os.O_RDONLY, 1), "<>": (os.O_RDWR, 0)}
OUTPUTS = {">>": os.O_WRONLY | os.O_APPEND, ">": os.O_WRONLY | os.O_TRUNC, "1<>": os.O_RDWR}


# Returns one of the names that the file can go by.
def some_name(file, role):
    kind = draw.choice(["plain", "absolute", "hard link", "symbolic link"])
    if kind == "plain":
        return file
    if kind == "absolute":
        return os.path.abspath(file)
    (os.link if kind == "hard link" else os.symlink)(file, role)
    return role


def contents():
    return {name: open(name, "rb").read() for name in os.listdir()}


def check(files, reading, writing):
    input_flags, used = INPUTS[reading]
    for file in files.values():
        with open(file, "wb") as made:
            made.write(b"\n" * used + REQUESTS if file == files["input"] else b"")

    names = {role: some_name(file, role) for role, file in files.items()}
    stdin = os.open(names["input"], input_flags)
    os.lseek(stdin, used, os.SEEK_SET)
    stdout = os.open(names["results"], OUTPUTS[writing])
    for role in ["harmful", "history"]:
        if files[role] == files["results"] and draw.random() < 0.3:
            names[role] = draw.choice(["/dev/stdout", "/dev/fd/1"])

    before = contents()
    options = ["-n", "1", "--strikes", "1", "--harmful", names["harmful"], "--history", names["history"]]
    run = subprocess.run(
        [os.environ["PROGRAM"], *options, "sh", "-c", HELPER],
        stdin=stdin,
        stdout=stdout,
        stderr=subprocess.PIPE,
        text=True,
        timeout=60,
    )
    os.close(stdin)
    os.close(stdout)
    after = contents()

    reasons = [reason for (one, other), reason in REFUSALS.items() if files[one] == files[other]]
    case = f"{files} as {names}, with {reading} and {writing}: {run.returncode}, {run.stderr!r}"
    if reasons:
        assert run.returncode == 2, case
        assert run.stderr in [f"warmpool: {reason}\n" for reason in reasons], case
        assert after == before, case
        return

    assert run.returncode == 1, case
    assert after[files["input"]] == before[files["input"]], case
    assert after[files["harmful"]] == b"boom\n", case
    printed, told = (after[files[role]].splitlines() for role in ["results", "history"])
    if files["results"] == files["history"]:
        printed = [line for line in printed if b"\t" in line]
        told = [line for line in told if b"\t" not in line]
    assert printed == RESULTS, case
    assert len(told) == HISTORY_LINES and told[0].endswith(b"Z a run began"), case


# A run that feeds on its own output mustn't fill the disk.
resource.setrlimit(resource.RLIMIT_FSIZE, (1 << 20, 1 << 20))
draw = random.Random(1)
top = os.getcwd()
for choice in itertools.product("a", "ab", "abc", "abcd"):
    for reading, writing in itertools.product(INPUTS, OUTPUTS):
        os.chdir(tempfile.mkdtemp(dir=top))
        check(dict(zip(ROLES, choice)), reading, writing)

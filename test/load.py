#!/usr/bin/env python3
# Runs many requests, and a huge one, through real helpers that fail in every way that we know of.
import os
import subprocess
import sys

PROGRAM = os.environ["PROGRAM"]

# It answers in reverse, in batches. Apart from the poison, it fails at random, but never on its
# first request, so that an innocent request can't collect strikes by bad luck.
HELPER = r"""
import os, random, sys
out, served, pending = sys.stdout.buffer, 0, b""
out.write(b"ready\n")
out.flush()
while chunk := os.read(0, 65536):
    *lines, pending = (pending + chunk).split(b"\n")
    for line in reversed(lines):
        number, request = line.split(b" ", 1)
        if request.startswith(b"poison"):
            os.kill(os.getpid(), 9)
        reply = number + b" " + request[::-1] + b"\n"
        if served > 0 and random.randrange(10_000) == 0:
            out.write(random.choice([reply * 2, b"0 stray\n", b"noise\n", reply[:-2]]))
            out.flush()
            os._exit(1)
        out.write(reply)
        served += 1
    out.flush()
"""

requests = [b"%d \xff\t\0\r" % n for n in range(200_000)]
poisons = {n: b"poison \xfe%d\r" % n for n in (0, 1, 70_000, 199_999)}
for index, poison in poisons.items():
    requests[index] = poison

run = subprocess.run(
    [PROGRAM, sys.executable, "-c", HELPER], input=b"\n".join(requests), stdout=subprocess.PIPE
)
expected = [
    b"%d\tfailed\tharmful" % (n + 1) if n in poisons else b"%d\tok\t%s" % (n + 1, request[::-1])
    for n, request in enumerate(requests)
]
assert run.returncode == 1
assert sorted(run.stdout.split(b"\n")[:-1]) == sorted(expected)
with open("harmful.txt", "rb") as file:
    assert sorted(file.read().split(b"\n")[:-1]) == sorted(poisons.values())
with open("history.log") as file:
    assert "its own fault" in file.read()

# With its number and space, this is the longest reply that's allowed by default.
huge = b"x" * ((256 << 20) - 2)
run = subprocess.run(
    [PROGRAM, "sh", "-c", "echo ready; exec cat"], input=huge, stdout=subprocess.PIPE, check=True
)
assert run.stdout == b"1\tok\t" + huge + b"\n"

# One more byte is too many.
too_long = f"echo ready; read -r line; printf '1 '; head -c {len(huge) + 1} /dev/zero; echo"
run = subprocess.run(
    [PROGRAM, "--strikes", "1", "sh", "-c", too_long], input=b"a", stdout=subprocess.PIPE
)
assert run.stdout == b"1\tfailed\tharmful\n"

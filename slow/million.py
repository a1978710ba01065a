#!/usr/bin/env python3
# Measures the journal with a million requests and 2 GB of answers. It needs that much disk, so it
# isn't in test/. Run it in an empty folder, with PROGRAM naming the built tool.
import os
import subprocess
import time

COUNT = 1_000_000
PADDING = b"x" * 2000
HELPER = r"""
import os
os.write(1, b"ready\n")
pending = b""
while chunk := os.read(0, 65536):
    *lines, pending = (pending + chunk).split(b"\n")
    os.write(1, b"".join(line + b"x" * 2000 + b"\n" for line in lines))
"""


def measure(name, *options):
    began = time.monotonic()
    with open("in") as stdin, open("out", "w") as stdout:
        command = [os.environ["PROGRAM"], *options, "python3", "-c", HELPER]
        process = subprocess.Popen(command, stdin=stdin, stdout=stdout)
        _, status, usage = os.wait4(process.pid, 0)
    print(f"{name}: {time.monotonic() - began:.1f} s, {usage.ru_maxrss // 1000} MB")
    assert status == 0 and usage.ru_maxrss < 150_000

    seen = bytearray(COUNT)
    with open("out", "rb") as results:
        for line in results:
            number = int(line[: line.index(b"\t")])
            assert line == b"%d\tok\trequest %d%s\n" % (number, number, PADDING)
            seen[number - 1] += 1
    assert seen.count(1) == COUNT
    os.remove("out")


with open("in", "w") as requests:
    requests.writelines(f"request {number}\n" for number in range(1, COUNT + 1))
measure("no journal")
measure("new journal", "--journal", "journal")
measure("all recalled", "--journal", "journal")
with open("history.log") as history:
    assert history.read().endswith(" 1,000,000 requests recalled from the journal\n")
print(f"the journal has {os.path.getsize('journal'):,} bytes")
os.remove("journal")

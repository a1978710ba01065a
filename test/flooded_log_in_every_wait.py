#!/usr/bin/env python3
# Whatever a flood of logs goes through, each wait ends once the reader has taken its worth.
import itertools
import os
import subprocess
import tempfile
import time
from pathlib import Path

from tools import check_side_by_side, pipe, socket_pair, terminal

MIB = 1 << 20

# src/relay.tests has the exact times. These seconds allow for buffers and a busy machine.
SLACK = 2

FLOOD = "exec yes 'error: retrying the connection' >&2"
HELPER = f"""
echo ready
while read -r n request; do
  [ $request = spin ] && {FLOOD}
  [ $request = hang ] && exec sleep 60
  echo $n
done
"""

# The first helper fails to start, and the second floods the log.
FAILING = f"mkdir first && exit 1; {FLOOD}"

# For each wait: its seconds, the options, the helper, the input, and what the history then has.
WAITS = {
    "answer": (1, "-n 1 --timeout 1s", HELPER, "spin\n", "hung"),
    "neighbor": (1, "-n 3 --timeout 1s", HELPER, "hang\nspin\n" + "a\n" * 50_000, "request 1\n"),
    "start": (1, "-n 1 --start-timeout 1s", FLOOD, "a\n", "ran out of time"),
    "restart": (0.5, "-n 2", FAILING, "a\n", "in place of"),
    "exit": (1, "-n 1", f"echo ready; cat; {FLOOD}", "a\n", "was retired"),
}


def flooded(channel, wait, mib_per_second, has_results):
    seconds, options, helper, requests, sign = WAITS[wait]
    folder = Path(tempfile.mkdtemp(dir="."))
    (folder / "requests").write_text(requests)
    history = folder / "history.log"
    history.touch()
    reading, writing = channel()
    began = time.monotonic()
    with open(folder / "requests") as stdin:
        pool = subprocess.Popen(
            [os.environ["PROGRAM"], "--depth", "1", *options.split(), "sh", "-c", helper],
            cwd=folder,
            stdin=stdin,
            stdout=writing if has_results else subprocess.DEVNULL,
            stderr=writing,
        )

    try:
        taken = 0
        while sign not in history.read_text():
            assert taken < (seconds + SLACK) * max(mib_per_second, 1) * MIB, "it's still waiting"
            size = len(os.read(reading, 1 << 16))
            taken += size
            time.sleep(size / MIB / mib_per_second)
        assert time.monotonic() - began >= seconds, "it ended early"
    finally:
        pool.kill()
        pool.wait()
        os.close(reading)
        os.close(writing)


cases = itertools.product([pipe, socket_pair, terminal], WAITS, [0.5, 3], [False, True])
check_side_by_side([(flooded, *case) for case in cases], at_once=10)

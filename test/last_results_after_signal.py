#!/usr/bin/env python3
# After a signal, the last results wait 30 s for a reader, unless there's a second Ctrl-C.
import os
import signal
import subprocess
import time

HELPER = "echo ready; read -r line; printf '1 %03000000d\\n' 0; exec sleep 60"


# Starts a run whose one result is too long for its pipe, and interrupts it.
def interrupt_run(history):
    pool = subprocess.Popen(
        [os.environ["PROGRAM"], "-n", "1", "--history", history, "sh", "-c", HELPER],
        stdin=subprocess.PIPE,
        stdout=subprocess.PIPE,
        preexec_fn=lambda: signal.signal(signal.SIGINT, signal.SIG_DFL),
    )
    pool.stdin.write(b"a\n")
    pool.stdin.flush()
    assert pool.stdout.read(1) == b"1"
    began = time.monotonic()
    pool.send_signal(signal.SIGINT)
    while "the run was stopped by signal 2" not in open(history).read():
        assert time.monotonic() - began < 20
        time.sleep(0.1)
    return pool, began


pool, _ = interrupt_run("impatient.log")
time.sleep(1)
assert pool.poll() is None
pool.send_signal(signal.SIGINT)
assert pool.wait(10) == -signal.SIGINT

pool, began = interrupt_run("patient.log")
assert pool.wait(45) == -signal.SIGINT
assert time.monotonic() - began >= 30

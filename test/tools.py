# What the Python scripts share.
import os
import pty
import socket
import tty
from concurrent.futures import ThreadPoolExecutor


# Each of these three returns the end to read and the end to write.
def pipe():
    return os.pipe()


def socket_pair():
    return [end.detach() for end in socket.socketpair()]


def terminal():
    ends = pty.openpty()
    tty.setraw(ends[1])
    return ends


# A case is a function followed by its arguments. Every case that fails is named.
def check_side_by_side(cases, at_once):
    with ThreadPoolExecutor(at_once) as threads:
        runs = [(case, threads.submit(*case)) for case in cases]

    failures = [(case, run.exception()) for case, run in runs if run.exception()]
    for case, error in failures:
        print(*(getattr(part, "__name__", part) for part in case), repr(error))
    assert not failures, f"{len(failures)} of {len(cases)} cases failed"

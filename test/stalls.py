#!/usr/bin/env python3
"""Pauses the built server in the middle of the largest uploads."""
import signal
import time
from concurrent.futures import ThreadPoolExecutor

import largest
from largest import MAX_FILE, add_interface, run, settled_bounds, status_of, upload

CONTENT = b"cycle,req,ack,data\n0,1,1,".ljust(MAX_FILE, b"f")


def upload_through_a_pause(seconds):
    interface = add_interface(allows_overlap=False)
    with ThreadPoolExecutor(12) as pool:
        uploads = [pool.submit(status_of, upload, interface, [CONTENT]) for _ in range(12)]
        time.sleep(0.8)
        largest.server.send_signal(signal.SIGSTOP)
        time.sleep(seconds)
        largest.server.send_signal(signal.SIGCONT)

    refusals = [one.result() for one in uploads]
    assert refusals == [None] * 12, refusals
    report = settled_bounds(interface)
    assert (report["traces"]["accepted"], report["pair_count"]) == (12, 12), report


def large_uploads_outlast_a_pause():
    for seconds in [3.5, 9]:
        upload_through_a_pause(seconds)


run([large_uploads_outlast_a_pause])

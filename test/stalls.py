#!/usr/bin/env python3
"""Pauses the built server in the middle of the largest uploads."""
import time
from concurrent.futures import ThreadPoolExecutor

from harness import add_interface, filler_file, run, send_upload, settled_bounds


def upload_through_a_pause(server, seconds):
    interface, content = add_interface(allows_overlap=False), filler_file()
    with ThreadPoolExecutor(12) as pool:
        uploads = [pool.submit(send_upload, interface, [content]) for _ in range(12)]
        time.sleep(0.8)
        server.pause(seconds)

    statuses = [one.result().status for one in uploads]
    assert statuses == [202] * 12, statuses
    report = settled_bounds(interface)
    assert (report["traces"]["accepted"], report["pair_count"]) == (12, 12), report


def large_uploads_outlast_a_pause(server):
    for seconds in [3.5, 9]:
        upload_through_a_pause(server, seconds)


run([large_uploads_outlast_a_pause])

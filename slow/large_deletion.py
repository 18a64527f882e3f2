#!/usr/bin/env python3
"""Deletes an interface with 600 of the largest traces, which take about 20 minutes to analyze, and
15 GB of disk. It's run as slow/full_account.py is."""
import sys
from pathlib import Path

sys.path.insert(0, str(Path(__file__).resolve().parent.parent / "test"))
from harness import MOST_PAIRS, add_interface, call, expect_gone, run, run_sql, stored_rows, upload, wait_for


def a_large_deletion_outlasts_a_kill(server):
    interface = add_interface(allows_overlap=False, handshake="pipelined")
    with server.second_copy():
        traces = upload(interface, [MOST_PAIRS] * 600)
        wait_for(lambda: run_sql("select count(*) from trace_pairs") == "600", seconds=3600)
        call("DELETE", f"/interfaces/{interface}")

    server.restart()
    expect_gone(interface, traces)
    wait_for(lambda: stored_rows() == [0, 0, 0, 0], seconds=900)


run([a_large_deletion_outlasts_a_kill], memory="1G")

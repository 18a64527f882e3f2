#!/usr/bin/env python3
"""Deletes an interface with large traces, on two copies of the built server. It needs psql."""
import os
import time
from concurrent.futures import ThreadPoolExecutor
from contextlib import contextmanager

from largest import (
    add_account, add_interface, call, restart, run, run_sql, settled_bounds, start, status_of, upload, wait_for,
)

MOST_PAIRS = b"cycle,req,ack\n0,1,1\n3000000,0,0\n"
TWO_ROWS = b"cycle,req,ack\n0,1,0\n2,0,1\n"
os.environ["STET_MEMORY"] = "1G"


@contextmanager
def second_copy():
    server = start(PORT=str(int(os.environ["PORT"]) + 1))
    try:
        yield
    finally:
        server.kill()
        server.wait()


def expect_gone(interface, traces):
    assert status_of(call, "GET", f"/interfaces/{interface}/bounds") == 404
    for trace in traces:
        assert status_of(call, "GET", f"/traces/{trace}") == 404


def stored_rows():
    tables = ["interface", "trace", "trace_file", "trace_pairs"]
    return [int(run_sql(f"select count(*) from {table}")) for table in tables]


def a_deletion_calls_off_a_large_upload():
    token = add_account()
    others = add_interface(token)
    upload(others, [TWO_ROWS], token)
    settled_bounds(others, token)

    interface = add_interface(allows_overlap=False, handshake="pipelined")
    with second_copy(), ThreadPoolExecutor(21) as pool:
        traces = upload(interface, [MOST_PAIRS] * 40)
        time.sleep(7)
        deletion = pool.submit(status_of, call, "DELETE", f"/interfaces/{interface}")
        uploads = [pool.submit(status_of, lambda: traces.extend(upload(interface, [TWO_ROWS]))) for _ in range(20)]

        time.sleep(0.2)  # so that any uploads that wait have taken their connections
        began = time.monotonic()
        call("GET", f"/interfaces/{others}/bounds", token=token)
        assert time.monotonic() - began < 2, "the other account waited"
        assert deletion.result() is None
        refusals = {one.result() for one in uploads}
        assert refusals <= {None, 404}, refusals
        expect_gone(interface, traces)

    restart()
    expect_gone(interface, traces)
    wait_for(lambda: stored_rows() == [1, 1, 0, 1])  # Those are the other account's.


def uploads_race_deletions():
    before = stored_rows()
    with ThreadPoolExecutor(21) as pool:
        for n in range(100):
            interface = add_interface()
            requests = [(upload, interface, [TWO_ROWS])] * 20
            requests.insert(n % 10, (call, "DELETE", f"/interfaces/{interface}"))
            refusals = list(pool.map(lambda request: status_of(*request), requests))
            assert refusals.pop(n % 10) is None and set(refusals) <= {None, 404}, refusals
    wait_for(lambda: stored_rows() == before)


if __name__ == "__main__":
    run([a_deletion_calls_off_a_large_upload, uploads_race_deletions])

#!/usr/bin/env python3
"""Deletes an interface with large traces, on two copies of the built server. It needs psql."""
import time
from concurrent.futures import ThreadPoolExecutor

from harness import (
    MOST_PAIRS, add_account, add_interface, call, expect_gone, one_pair, run, send, send_upload, settled_bounds,
    stored_rows, trace_ids, upload, wait_for,
)


def a_deletion_calls_off_a_large_upload(server):
    token = add_account()
    others = add_interface(token)
    upload(others, [one_pair(2)], token)
    settled_bounds(others, token)

    interface = add_interface(allows_overlap=False, handshake="pipelined")
    with server.second_copy(), ThreadPoolExecutor(21) as pool:
        traces = upload(interface, [MOST_PAIRS] * 40)
        time.sleep(7)
        deletion = pool.submit(send, "DELETE", f"/interfaces/{interface}")
        uploads = [pool.submit(send_upload, interface, [one_pair(2)]) for _ in range(20)]

        time.sleep(0.2)  # so that any uploads that wait have taken their connections
        began = time.monotonic()
        call("GET", f"/interfaces/{others}/bounds", token=token)
        assert time.monotonic() - began < 2, "the other account waited"
        assert deletion.result().status == 204, deletion.result()
        for reply in [one.result() for one in uploads]:
            assert reply.status in (202, 404), reply
            if reply.status == 202:
                traces += trace_ids(reply)
        expect_gone(interface, traces)

    server.restart()
    expect_gone(interface, traces)
    wait_for(lambda: stored_rows() == [1, 1, 0, 1])  # Those are the other account's.


def uploads_race_deletions(_server):
    before = stored_rows()
    with ThreadPoolExecutor(21) as pool:
        for n in range(100):
            interface = add_interface()
            requests = [(send_upload, interface, [one_pair(2)])] * 20
            requests.insert(n % 10, (send, "DELETE", f"/interfaces/{interface}"))
            replies = [pool.submit(*request) for request in requests]
            statuses = [reply.result().status for reply in replies]
            assert statuses.pop(n % 10) == 204 and set(statuses) <= {202, 404}, statuses
    wait_for(lambda: stored_rows() == before)


run([a_deletion_calls_off_a_large_upload, uploads_race_deletions], memory="1G")

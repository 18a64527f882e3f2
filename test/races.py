#!/usr/bin/env python3
"""Races uploads, deletions and moves against each other and the analyses, on the built server."""
import itertools
import json
import time
from concurrent.futures import ThreadPoolExecutor

from harness import add_interface, call, latencies, one_pair, run, send_move, settled_bounds, upload


def many_uploads_at_once(_server):
    interface = add_interface()
    with ThreadPoolExecutor(16) as pool:
        list(pool.map(lambda latency: upload(interface, [one_pair(latency)]), range(1, 201)))
    upload(interface, [one_pair(latency) for latency in range(201, 1201)])
    report = settled_bounds(interface)
    assert latencies(report) == (1, 1200) and report["pair_count"] == 1200, report


def deletions_race_the_analyses(_server):
    def churn(latency):
        # The pause lets a deletion fall before, in or after the transaction that saves a verdict.
        content = one_pair(latency)
        doomed_interface = add_interface()
        upload(doomed_interface, [content] * 5)
        [_, doomed_trace] = upload(interface, [content, one_pair(999)])
        time.sleep(latency % 20 / 200)
        call("DELETE", f"/traces/{doomed_trace}")
        call("DELETE", f"/interfaces/{doomed_interface}")

    interface = add_interface()
    with ThreadPoolExecutor(8) as pool:
        list(pool.map(churn, range(1, 201)))
    report = settled_bounds(interface)
    assert latencies(report) == (1, 200) and report["pair_count"] == 200, report


def moves_race_the_analyses_and_each_other(_server):
    def attempt(trace, interface):
        reply = send_move(trace, interface)
        if reply.status != 200:
            assert (reply.status, json.loads(reply.body).get("code")) == (409, "other_overlap_rule")

    interfaces = [add_interface(), add_interface(allows_overlap=False), add_interface()]
    overlapping = b"cycle,req,ack\n0,1,0\n1,0,0\n2,1,0\n3,0,1\n"
    traces = []
    with ThreadPoolExecutor(12) as pool:
        for _ in range(20):
            batch = upload(interfaces[0], [overlapping] * 4)
            moves = itertools.product(range(5), batch, interfaces)
            list(pool.map(lambda one: attempt(*one[1:]), moves))
            traces += batch

    found = []
    for interface, status in zip(interfaces, ["accepted", "rejected", "accepted"]):
        counts = settled_bounds(interface)["traces"]
        listed = json.loads(call("GET", f"/interfaces/{interface}/traces?limit=100"))["items"]
        assert counts[status] == sum(counts.values()) == len(listed), counts
        found += [trace["id"] for trace in listed]
    assert sorted(found) == traces


run([many_uploads_at_once, deletions_race_the_analyses, moves_race_the_analyses_and_each_other])

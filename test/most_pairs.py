#!/usr/bin/env python3
"""Runs the built server on traces with the most pairs, in the memory that README.md asks for."""
import json
from concurrent.futures import ThreadPoolExecutor

from harness import MAX_FILE, MOST_PAIRS, add_interface, call, latencies, move, run, settled_bounds, upload

MAX_PAIRS = 3_000_000


def sheet_of(first_request, latency):
    requests = range(first_request, first_request + MAX_PAIRS)
    rows = b"".join(b"%d,%d,%d\r\n" % (n, n + latency, latency) for n in requests)
    return b"request_cycle,acknowledge_cycle,latency\r\n" + rows


def two_rows_make_the_most_pairs(_server):
    interfaces = [add_interface(handshake=name) for name in ["pipelined", "valid_ready"]]
    traces = [upload(interface, [MOST_PAIRS])[0] for interface in interfaces]
    expected = sheet_of(0, 0)
    for interface, trace in zip(interfaces, traces):
        report = settled_bounds(interface)
        assert latencies(report) == (0, 0) and report["pair_count"] == MAX_PAIRS, report
        assert call("GET", f"/traces/{trace}/latencies.csv") == expected


def the_widest_sheet_is_downloaded(_server):
    # Every number has 19 digits, and every request is made before the first is answered. The file
    # is filled with bytes that aren't UTF-8, which take the most memory to read.
    start, latency = 4 * 10**18, 5 * 10**18
    cycles = start, start + MAX_PAIRS, start + latency, start + latency + MAX_PAIRS
    content = (b"cycle,req,ack,data\n%d,1,0,\n%d,0,0,\n%d,0,1,\n%d,0,0," % cycles).ljust(MAX_FILE, b"\xff")
    interface = add_interface(handshake="pipelined")
    traces = [upload(interface, [content])[0] for _ in range(2)]
    report = settled_bounds(interface)
    assert latencies(report) == (latency, latency) and report["pair_count"] == 2 * MAX_PAIRS, report

    expected = sheet_of(start, latency)
    with ThreadPoolExecutor(2) as pool:
        assert all(pool.map(lambda trace: call("GET", f"/traces/{trace}/latencies.csv") == expected, traces))


def the_most_pairs_move_before_and_after_their_verdict(_server):
    # Only the last two requests overlap, so the trace is paired to its end under both rules.
    old, new = add_interface(handshake="pipelined"), add_interface(handshake="pipelined")
    [trace] = upload(old, [b"cycle,req,ack\n0,1,1\n2999998,1,0\n3000000,0,0\n"])
    assert move(trace, new)["interface_id"] == new
    assert settled_bounds(new)["pair_count"] == MAX_PAIRS - 2
    assert move(trace, old)["pair_count"] == MAX_PAIRS - 2
    assert [settled_bounds(interface)["pair_count"] for interface in [old, new]] == [MAX_PAIRS - 2, 0]


def the_longest_skips_get_verdicts(_server):
    interface = add_interface(handshake="pipelined")
    traces = upload(interface, [b"cycle,req,ack\n0,1,1\n9223372036854775807,0,0\n"] * 100)
    assert settled_bounds(interface)["traces"]["unreadable"] == 100
    verdict = json.loads(call("GET", f"/traces/{traces[0]}"))
    assert (verdict["line"], verdict["problem"]) == (3, "too many requests or acknowledges"), verdict


run([
    two_rows_make_the_most_pairs,
    the_widest_sheet_is_downloaded,
    the_most_pairs_move_before_and_after_their_verdict,
    the_longest_skips_get_verdicts,
], memory="1G")

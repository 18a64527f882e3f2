#!/usr/bin/env python3
"""Runs the built server on the largest uploads, several at once, and through a kill."""
from concurrent.futures import ThreadPoolExecutor

from harness import MAX_FILE, add_interface, call, filler_file, largest_file, latencies, run, settled_bounds, upload


def the_most_pairs_outlast_a_kill(server):
    content, count = largest_file(b"cycle,req,ack\n", lambda n: b"%d,1,0\n%d,0,1\n" % (2 * n, 2 * n + 1))
    interface = add_interface()
    [trace] = upload(interface, [content])
    server.restart()

    report = settled_bounds(interface)
    assert latencies(report) == (1, 1) and report["pair_count"] == count, report
    rows = b"".join(b"%d,%d,1\r\n" % (2 * n, 2 * n + 1) for n in range(count))
    sheet = call("GET", f"/traces/{trace}/latencies.csv")
    assert sheet == b"request_cycle,acknowledge_cycle,latency\r\n" + rows


def the_largest_dump(_server):
    def transfer(n):
        # The acknowledge is driven two clock edges after the request.
        changes = [b"1c 1r 0a", b"0c", b"1c 0r", b"0c", b"1c 1a", b"0c"]
        return b"".join(b"#%d\n%b\n" % (6 * n + 1 + i, change) for i, change in enumerate(changes))

    header = b"$var reg 1 c clk $end $var reg 1 r req $end $var reg 1 a ack $end $enddefinitions $end 0c\n"
    content, count = largest_file(header, transfer)
    interface = add_interface()
    upload(interface, [content])
    report = settled_bounds(interface)

    # No clock edge follows the last acknowledge, so it's never sampled.
    assert latencies(report) == (2, 2), report
    assert (report["pair_count"], report["unanswered_count"]) == (count - 1, 1), report


def the_most_resets(_server):
    # A reset cancels a request, which is held through it and then answered a cycle later.
    def rows(n):
        return b"%d,1,0,1\n%d,1,1,0\n%d,1,0,1\n%d,0,1,1\n" % tuple(range(4 * n, 4 * n + 4))

    def changes(n):
        levels = [b"1r 0a 1s", b"xa 0s", b"0a 1s", b"0r 1a"]
        return b"".join(
            b"#%d 0c %b #%d 1c\n" % (8 * n + 2 * i, level, 8 * n + 2 * i + 1) for i, level in enumerate(levels)
        )

    header = b"$var reg 1 c clk $end $var reg 1 r req $end $var reg 1 a ack $end $var reg 1 s rst $end"
    for content, count in [
        largest_file(b"cycle,req,ack,rst\n", rows),
        largest_file(header + b" $enddefinitions $end\n", changes),
    ]:
        interface = add_interface(reset_signal="rst", reset_active_low=True)
        upload(interface, [content])
        report = settled_bounds(interface)
        assert latencies(report) == (1, 1), report
        counts = report["pair_count"], report["cancelled_count"], report["unanswered_count"]
        assert counts == (count, count, 0), report


def the_largest_nonsense_gets_a_verdict(_server):
    interface = add_interface()
    scopes = b"$scope m a $end " * (MAX_FILE // 32)
    variables = b"$var w 1 r req $end " * (MAX_FILE // 40)
    for content in [b"," * MAX_FILE, b"\xff" * MAX_FILE, scopes + variables]:
        upload(interface, [content])
    assert settled_bounds(interface)["traces"]["unreadable"] == 3


def large_uploads_at_once(_server):
    content = filler_file()
    interface = add_interface()
    with ThreadPoolExecutor(12) as pool:
        list(pool.map(lambda _: upload(interface, [content]), range(12)))
    assert settled_bounds(interface)["pair_count"] == 12


run([
    the_most_pairs_outlast_a_kill,
    the_largest_dump,
    the_most_resets,
    the_largest_nonsense_gets_a_verdict,
    large_uploads_at_once,
])

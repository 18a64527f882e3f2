#!/usr/bin/env python3
"""Runs the built server on dumps that are made to use up the memory that README.md asks for."""
import json

from harness import add_account, add_interface, call, filler_file, largest_file, run, settled_bounds, upload


def add_nested_interface():
    """Each of its signals' names is the end of the next."""
    return add_interface(
        handshake="pipelined",
        clock_signal="a",
        request_signal="b.a",
        acknowledge_signal="c.b.a",
        reset_signal="d.c.b.a",
        request_ready_signal="e.d.c.b.a",
        acknowledge_ready_signal="f.e.d.c.b.a",
    )


def upload_beside_another_account(dumps):
    """Returns the dumps' verdicts."""
    interface, token = add_nested_interface(), add_account()
    others = add_interface(token)
    traces = [upload(interface, [dump])[0] for dump in dumps]
    for _ in range(15):
        upload(others, [filler_file()], token)

    assert settled_bounds(others, token)["pair_count"] == 15
    assert settled_bounds(interface)["traces"]["unreadable"] == len(dumps)
    return [json.loads(call("GET", f"/traces/{trace}")) for trace in traces]


def every_name_finds_every_variable(_server):
    dump = b"$scope m f.e.d.c.b $end\n" + b"$var a 1 ! a $end\n" * 1_864_000 + b"$enddefinitions $end\n"
    for verdict in upload_beside_another_account([dump] * 3):
        assert (verdict["line"], verdict["problem"]) == (2, "b.a names the same variable as another signal"), verdict


def every_variable_has_a_code_of_its_own(_server):
    def variable(n):
        return b"$var a 1 %c%c%c a $end\n" % (33 + n % 200, 33 + n // 200 % 200, 33 + n // 40_000)

    dump, count = largest_file(b"", variable)
    for verdict in upload_beside_another_account([dump] * 3):
        assert (verdict["line"], verdict["problem"]) == (count, "the file ends too soon"), verdict


run([every_name_finds_every_variable, every_variable_has_a_code_of_its_own], memory="1G")

#!/usr/bin/env python3
"""Runs the built server's reports on a full account. It needs psql, and an empty database:

    stet build
    DATA=$(mktemp -d) PROGRAM=tmp/main PORT=8099 URL=http://127.0.0.1:8099 \\
        kit/bin/with-database slow/full_account.py
"""
import sys
from pathlib import Path

sys.path.insert(0, str(Path(__file__).resolve().parent.parent / "test"))
from harness import add_interface, call, run, run_sql, settled_bounds, upload

MAX_TRACES = 50_000


def the_most_and_wordiest_traces_are_reported(_server):
    # JSON writes the first of these characters as six bytes, and CSV writes the second as two.
    for character in ["\x01", '"']:
        interface = add_interface(request_signal=character * 1000)
        [trace] = upload(interface, [b"cycle,ack\n"])
        settled_bounds(interface)

        # To upload and analyze this many would take over a minute.
        for count in [999] + [1000] * (MAX_TRACES // 1000 - 1):
            run_sql(f"""
                insert into trace (member_id, interface_id, file_name, verdict)
                select member_id, interface_id, repeat('"', 1000), verdict
                from trace, generate_series(1, {count}) where id = {trace}""")

        assert settled_bounds(interface)["traces"]["unreadable"] == MAX_TRACES
        assert call("GET", f"/interfaces/{interface}/bounds.csv").count(b"\n") == 1
        assert call("GET", f"/interfaces/{interface}/traces.csv").count(b"\n") == 1 + MAX_TRACES
        call("DELETE", f"/interfaces/{interface}")


run([the_most_and_wordiest_traces_are_reported])

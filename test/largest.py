#!/usr/bin/env python3
"""Runs the built server on the largest uploads, on many requests at once, and through a kill."""
import itertools
import json
import os
import subprocess
import time
import urllib.error
import urllib.request
from concurrent.futures import ThreadPoolExecutor

TOKEN = "a token that is only for this test"
MAX_UPLOAD = 32 << 20
MAX_FILE = MAX_UPLOAD - 200  # The rest is for the form around it.
opener = urllib.request.build_opener(urllib.request.ProxyHandler({}))


def call(method, path, body=None, content_type="application/json", token=TOKEN):
    headers = {"authorization": f"Bearer {token}", "content-type": content_type}
    request = urllib.request.Request(os.environ["URL"] + path, body, headers, method=method)
    with opener.open(request, timeout=120) as reply:
        return reply.read()


def wait_for(condition, seconds=180):
    deadline = time.monotonic() + seconds
    while not condition():
        assert time.monotonic() < deadline, "timed out"
        time.sleep(0.1)


def status_of(request, *arguments):
    """Returns the status of a request that's refused, or None."""
    try:
        request(*arguments)
    except urllib.error.HTTPError as error:
        return error.code


def run_sql(statement):
    command = ["psql", os.environ["DATABASE_URL"], "-XqAtc", statement]
    return subprocess.run(command, check=True, stdout=subprocess.PIPE, text=True).stdout.strip()


def is_up():
    try:
        call("GET", "/healthz")
        return True
    except OSError:
        return False


def start(**settings):
    return subprocess.Popen([os.environ["PROGRAM"]], env={**os.environ, "ADMIN_TOKEN": TOKEN, **settings})


def restart():
    global server
    server.kill()
    server.wait()
    server = start()
    wait_for(is_up)


def add_account():
    """Returns its token."""
    account = json.loads(call("POST", "/accounts", b'{"name": "bo", "role": "member"}'))["id"]
    return json.loads(call("POST", f"/accounts/{account}/token"))["token"]


def add_interface(token=TOKEN, **signals):
    body = json.dumps({"name": "bus", "allows_overlap": True, **signals}).encode()
    return json.loads(call("POST", "/interfaces", body, token=token))["id"]


def upload(interface, files, token=TOKEN):
    part = b'--edge\r\ncontent-disposition: form-data; name="trace"; filename="t"\r\n\r\n%b\r\n'
    body = b"".join(part % file for file in files) + b"--edge--\r\n"
    reply = call("POST", f"/interfaces/{interface}/traces", body, "multipart/form-data; boundary=edge", token)
    return [trace["id"] for trace in json.loads(reply)["items"]]


def move(trace, interface):
    body = json.dumps({"interface_id": interface}).encode()
    return json.loads(call("POST", f"/traces/{trace}/move", body))


def settled_bounds(interface, token=TOKEN):
    def report():
        return json.loads(call("GET", f"/interfaces/{interface}/bounds", token=token))

    wait_for(lambda: report()["traces"]["pending"] == 0)
    return report()


def latencies(report):
    return report["minimum"]["pair"]["latency"], report["maximum"]["pair"]["latency"]


def largest_file(header, piece):
    """Returns a file with as many pieces as fit, and how many that is."""
    content = bytearray(header)
    for count in itertools.count():
        more = piece(count)
        if len(content) + len(more) > MAX_FILE:
            return bytes(content), count
        content += more


def the_most_pairs_outlast_a_kill():
    content, count = largest_file(b"cycle,req,ack\n", lambda n: b"%d,1,0\n%d,0,1\n" % (2 * n, 2 * n + 1))
    interface = add_interface()
    [trace] = upload(interface, [content])
    restart()

    report = settled_bounds(interface)
    assert latencies(report) == (1, 1) and report["pair_count"] == count, report
    rows = b"".join(b"%d,%d,1\r\n" % (2 * n, 2 * n + 1) for n in range(count))
    sheet = call("GET", f"/traces/{trace}/latencies.csv")
    assert sheet == b"request_cycle,acknowledge_cycle,latency\r\n" + rows


def the_largest_dump():
    def transfer(n):
        # The acknowledge is driven two clock edges after the request.
        changes = [b"1c 1r 0a", b"0c", b"1c 0r", b"0c", b"1c 1a", b"0c"]
        return b"".join(b"#%d\n%b\n" % (6 * n + 1 + i, change) for i, change in enumerate(changes))

    header = b"$var reg 1 c clk $end $var reg 1 r req $end $var reg 1 a ack $end $enddefinitions $end 0c\n"
    content, count = largest_file(header, transfer)
    interface = add_interface()
    upload(interface, [content])
    report = settled_bounds(interface)

    # No clock edge follows the last acknowledge, so it's never sampled.
    assert latencies(report) == (2, 2), report
    assert (report["pair_count"], report["unanswered_count"]) == (count - 1, 1), report


def the_most_resets():
    # A reset cancels a request, which is held through it and then answered a cycle later.
    def rows(n):
        return b"%d,1,0,1\n%d,1,1,0\n%d,1,0,1\n%d,0,1,1\n" % tuple(range(4 * n, 4 * n + 4))

    def changes(n):
        levels = [b"1r 0a 1s", b"xa 0s", b"0a 1s", b"0r 1a"]
        return b"".join(
            b"#%d 0c %b #%d 1c\n" % (8 * n + 2 * i, level, 8 * n + 2 * i + 1) for i, level in enumerate(levels)
        )

    header = b"$var reg 1 c clk $end $var reg 1 r req $end $var reg 1 a ack $end $var reg 1 s rst $end"
    for content, count in [
        largest_file(b"cycle,req,ack,rst\n", rows),
        largest_file(header + b" $enddefinitions $end\n", changes),
    ]:
        interface = add_interface(reset_signal="rst", reset_active_low=True)
        upload(interface, [content])
        report = settled_bounds(interface)
        assert latencies(report) == (1, 1), report
        counts = report["pair_count"], report["cancelled_count"], report["unanswered_count"]
        assert counts == (count, count, 0), report


def the_largest_nonsense_gets_a_verdict():
    interface = add_interface()
    scopes = b"$scope m a $end " * (MAX_FILE // 32)
    variables = b"$var w 1 r req $end " * (MAX_FILE // 40)
    for content in [b"," * MAX_FILE, b"\xff" * MAX_FILE, scopes + variables]:
        upload(interface, [content])
    assert settled_bounds(interface)["traces"]["unreadable"] == 3


def large_uploads_at_once():
    content = b"cycle,req,ack,data\n0,1,1,".ljust(MAX_FILE, b"f")
    interface = add_interface()
    with ThreadPoolExecutor(12) as pool:
        list(pool.map(lambda _: upload(interface, [content]), range(12)))
    assert settled_bounds(interface)["pair_count"] == 12


def many_uploads_at_once():
    def trace(latency):
        return b"cycle,req,ack\n0,1,0\n%d,0,1\n" % latency

    interface = add_interface()
    with ThreadPoolExecutor(16) as pool:
        list(pool.map(lambda latency: upload(interface, [trace(latency)]), range(1, 201)))
    upload(interface, [trace(latency) for latency in range(201, 1201)])
    report = settled_bounds(interface)
    assert latencies(report) == (1, 1200) and report["pair_count"] == 1200, report


def deletions_race_the_analyses():
    def churn(latency):
        # The pause lets a deletion fall before, in or after the transaction that saves a verdict.
        content = b"cycle,req,ack\n0,1,0\n%d,0,1\n" % latency
        doomed_interface = add_interface()
        upload(doomed_interface, [content] * 5)
        [_, doomed_trace] = upload(interface, [content, b"cycle,req,ack\n0,1,0\n999,0,1\n"])
        time.sleep(latency % 20 / 200)
        call("DELETE", f"/traces/{doomed_trace}")
        call("DELETE", f"/interfaces/{doomed_interface}")

    interface = add_interface()
    with ThreadPoolExecutor(8) as pool:
        list(pool.map(churn, range(1, 201)))
    report = settled_bounds(interface)
    assert latencies(report) == (1, 200) and report["pair_count"] == 200, report


def moves_race_the_analyses_and_each_other():
    def attempt(trace, interface):
        try:
            move(trace, interface)
        except urllib.error.HTTPError as error:
            assert (error.code, json.load(error).get("code")) == (409, "other_overlap_rule")

    interfaces = [add_interface(), add_interface(allows_overlap=False), add_interface()]
    overlapping = b"cycle,req,ack\n0,1,0\n1,0,0\n2,1,0\n3,0,1\n"
    traces = []
    with ThreadPoolExecutor(12) as pool:
        for _ in range(20):
            batch = upload(interfaces[0], [overlapping] * 4)
            moves = itertools.product(range(5), batch, interfaces)
            list(pool.map(lambda one: attempt(*one[1:]), moves))
            traces += batch

    found = []
    for interface, status in zip(interfaces, ["accepted", "rejected", "accepted"]):
        counts = settled_bounds(interface)["traces"]
        listed = json.loads(call("GET", f"/interfaces/{interface}/traces?limit=100"))["items"]
        assert counts[status] == sum(counts.values()) == len(listed), counts
        found += [trace["id"] for trace in listed]
    assert sorted(found) == traces


def run(checks):
    global server
    server = start()
    try:
        wait_for(is_up)
        for check in checks:
            began = time.monotonic()
            check()
            print(f"{check.__name__}: {time.monotonic() - began:.1f} s", flush=True)
    finally:
        server.kill()
        server.wait()


if __name__ == "__main__":
    run([
        the_most_pairs_outlast_a_kill,
        the_largest_dump,
        the_most_resets,
        the_largest_nonsense_gets_a_verdict,
        large_uploads_at_once,
        many_uploads_at_once,
        deletions_race_the_analyses,
        moves_race_the_analyses_and_each_other,
    ])

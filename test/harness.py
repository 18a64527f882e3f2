"""What the scripts in test/ and slow/ share. It has no #! line, so it isn't run as one."""
import itertools
import json
import os
import signal
import subprocess
import time
import urllib.error
import urllib.request
from contextlib import contextmanager
from typing import NamedTuple

TOKEN = "a token that is only for this test"

# Files

MAX_UPLOAD = 32 << 20
MAX_FILE = MAX_UPLOAD - 200  # The rest is for the form around it.
MOST_PAIRS = b"cycle,req,ack\n0,1,1\n3000000,0,0\n"  # under pipelined or valid_ready


def one_pair(latency):
    return b"cycle,req,ack\n0,1,0\n%d,0,1\n" % latency


def filler_file():
    """Returns a file of the largest size, which has one pair and is quick to analyze."""
    return b"cycle,req,ack,data\n0,1,1,".ljust(MAX_FILE, b"f")


def largest_file(header, piece):
    """Returns a file with as many pieces as fit, and how many that is."""
    content = bytearray(header)
    for count in itertools.count():
        more = piece(count)
        if len(content) + len(more) > MAX_FILE:
            return bytes(content), count
        content += more


# Requests. Those named send return any reply, and the others fail unless it's a success.

opener = urllib.request.build_opener(urllib.request.ProxyHandler({}))


class Reply(NamedTuple):
    status: int
    body: bytes

    def content(self):
        assert 200 <= self.status < 300, self
        return self.body


def send(method, path, body=None, content_type="application/json", token=TOKEN):
    headers = {"authorization": f"Bearer {token}", "content-type": content_type}
    request = urllib.request.Request(os.environ["URL"] + path, body, headers, method=method)
    try:
        with opener.open(request, timeout=120) as reply:
            return Reply(reply.status, reply.read())
    except urllib.error.HTTPError as refusal:
        return Reply(refusal.code, refusal.read())


def call(method, path, body=None, token=TOKEN):
    return send(method, path, body, token=token).content()


def add_account():
    """Returns its token."""
    account = json.loads(call("POST", "/accounts", b'{"name": "bo", "role": "member"}'))["id"]
    return json.loads(call("POST", f"/accounts/{account}/token"))["token"]


def add_interface(token=TOKEN, **fields):
    body = json.dumps({"name": "bus", "allows_overlap": True, **fields}).encode()
    return json.loads(call("POST", "/interfaces", body, token=token))["id"]


def send_upload(interface, files, token=TOKEN):
    part = b'--edge\r\ncontent-disposition: form-data; name="trace"; filename="t"\r\n\r\n%b\r\n'
    body = b"".join(part % file for file in files) + b"--edge--\r\n"
    return send("POST", f"/interfaces/{interface}/traces", body, "multipart/form-data; boundary=edge", token)


def trace_ids(reply):
    return [trace["id"] for trace in json.loads(reply.content())["items"]]


def upload(interface, files, token=TOKEN):
    return trace_ids(send_upload(interface, files, token))


def send_move(trace, interface):
    return send("POST", f"/traces/{trace}/move", json.dumps({"interface_id": interface}).encode())


def move(trace, interface):
    return json.loads(send_move(trace, interface).content())


# Results


def wait_for(condition, seconds=180):
    deadline = time.monotonic() + seconds
    while not condition():
        assert time.monotonic() < deadline, "timed out"
        time.sleep(0.1)


def settled_bounds(interface, token=TOKEN):
    def report():
        return json.loads(call("GET", f"/interfaces/{interface}/bounds", token=token))

    wait_for(lambda: report()["traces"]["pending"] == 0)
    return report()


def latencies(report):
    return report["minimum"]["pair"]["latency"], report["maximum"]["pair"]["latency"]


def expect_gone(interface, traces):
    assert send("GET", f"/interfaces/{interface}/bounds").status == 404
    for trace in traces:
        assert send("GET", f"/traces/{trace}").status == 404


def run_sql(statement):
    command = ["psql", os.environ["DATABASE_URL"], "-XqAtc", statement]
    return subprocess.run(command, check=True, stdout=subprocess.PIPE, text=True).stdout.strip()


def stored_rows():
    tables = ["interface", "trace", "trace_file", "trace_pairs"]
    return [int(run_sql(f"select count(*) from {table}")) for table in tables]


# The server


class Server:
    """One copy of the built program, which runs for the length of a `with` block."""

    def __init__(self, settings):
        self.settings = settings

    def __enter__(self):
        self.start()
        return self

    def __exit__(self, *_):
        self.kill()

    def start(self):
        environment = {**os.environ, "ADMIN_TOKEN": TOKEN, **self.settings}
        self.process = subprocess.Popen([os.environ["PROGRAM"]], env=environment)

    def kill(self):
        self.process.kill()
        self.process.wait()

    def restart(self):
        self.kill()
        self.start()
        wait_for(is_up)

    def pause(self, seconds):
        self.process.send_signal(signal.SIGSTOP)
        time.sleep(seconds)
        self.process.send_signal(signal.SIGCONT)

    def second_copy(self):
        """It has the same database and memory, and runs jobs, but is sent no requests."""
        return Server({**self.settings, "PORT": str(int(os.environ["PORT"]) + 1)})


def is_up():
    try:
        return send("GET", "/healthz").status == 200
    except OSError:
        return False


def run(checks, memory=None):
    """Starts a server, with a limit such as "1G" on its memory, and passes it to each check in turn."""
    with Server({"STET_MEMORY": memory} if memory else {}) as server:
        wait_for(is_up)
        for check in checks:
            began = time.monotonic()
            check(server)
            print(f"{check.__name__}: {time.monotonic() - began:.1f} s", flush=True)

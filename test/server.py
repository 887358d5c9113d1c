"""Starts the built server and calls it, for the scripts in this folder."""
import contextlib, json, os, subprocess, sys, time, urllib.error, urllib.request
from datetime import datetime, timedelta, timezone

TOKEN = "the admin's token for the scripts"
LOG = "server.log"
FIRST_DAY = datetime(2010, 1, 4, tzinfo=timezone.utc)
HOURS = {"utc_offset": "+00:00", "bedtime": "23:00", "wake_time": "07:00"}


@contextlib.contextmanager
def running_server():
    """Waits until the server answers, and stops it afterwards. A failure prints the log's end."""
    with open(LOG, "w") as log:
        environment = {**os.environ, "ADMIN_TOKEN": TOKEN}
        server = subprocess.Popen([os.environ["PROGRAM"]], env=environment, stderr=log)
    try:
        wait_until_healthy()
        yield
    except BaseException:
        print(read_log()[-5000:], file=sys.stderr)
        raise
    finally:
        server.terminate()
        server.wait()


def wait_until_healthy():
    for _ in range(600):
        try:
            return urllib.request.urlopen(os.environ["URL"] + "/healthz", timeout=5).close()
        except OSError:
            time.sleep(0.1)
    sys.exit("the server didn't start")


def read_log():
    with open(LOG) as log:
        return log.read()


def encode(value):
    return json.dumps(value, separators=(",", ":")).encode()


def send(method, path, body=None):
    """Sends JSON as the admin, and returns the reply's status and bytes. Large calls are timed."""
    sent = None if body is None else encode(body)
    request = urllib.request.Request(os.environ["URL"] + path, sent, method=method)
    request.add_header("authorization", f"Bearer {TOKEN}")
    request.add_header("content-type", "application/json")
    began = time.monotonic()
    try:
        reply = urllib.request.urlopen(request, timeout=60)
    except urllib.error.HTTPError as refusal:
        reply = refusal
    received = reply.read()
    if len(sent or b"") > 1_000_000 or len(received) > 10_000:
        print(f"{method} {path}: {time.monotonic() - began:.2f} s")
    return reply.status, received


def call(method, path, body=None, status=200):
    """Returns the JSON of a reply that has to have this status."""
    got, received = send(method, path, body)
    assert got == status, (method, path, got, received[:300])
    return json.loads(received) if received else None


def stretch(start, minutes):
    """The times of a shift, a swap or a page that starts this many minutes after FIRST_DAY."""

    def at(minute):
        return (FIRST_DAY + timedelta(minutes=minute)).strftime("%Y-%m-%dT%H:%M:%SZ")

    return {"start": at(start), "end": at(start + minutes)}

"""Starts the built server and calls it, for the scripts in this folder."""
import http.client
import json
import math
import os
import secrets
import subprocess
import threading
import time
from contextlib import contextmanager

ADMIN = secrets.token_hex(16)
_slowest = {}  # This is only for the report that `run` prints.


class Client(threading.local):
    """Gives each thread a connection and a time limit of its own."""

    def __init__(self):
        port = int(os.environ["PORT"])
        self.connection = http.client.HTTPConnection("127.0.0.1", port, timeout=60)
        self.most_seconds = math.inf


client = Client()


@contextmanager
def each_call_within(seconds):
    """Fails any call that this thread makes in the block, if it takes that long."""
    outer = client.most_seconds
    client.most_seconds = min(outer, seconds)
    try:
        yield
    finally:
        client.most_seconds = outer


def call(token, method, path, body=None, status=200):
    began = time.monotonic()
    headers = {"authorization": f"Bearer {token}", "content-type": "application/json"}
    client.connection.request(method, path, None if body is None else json.dumps(body), headers)
    reply = client.connection.getresponse()
    text = reply.read()
    took = time.monotonic() - began
    assert reply.status == status, (method, path, reply.status, text[:300])
    assert took < client.most_seconds, (method, path, round(took, 1))
    route = method + " " + "/".join(p for p in path.split("?")[0].split("/") if not p.isdigit())
    _slowest[route] = max(_slowest.get(route, 0), took)
    return json.loads(text) if text else None


def post(token, path, body):
    return call(token, "POST", path, body, 201)


def expect_quota(token, path, body):
    assert call(token, "POST", path, body, 409)["code"] == "quota"


def all_items(token, path):
    page = call(token, "GET", path)
    yield from page["items"]
    while "next" in page:
        page = call(token, "GET", f"{path}?after={page['next']}")
        yield from page["items"]


def psql(statement):
    command = ["psql", "-Xq", "-v", "ON_ERROR_STOP=1", os.environ["DATABASE_URL"]]
    subprocess.run(command, input=statement, text=True, check=True)


def stop_autovacuum(*tables):
    """Postgres then only learns about these tables when a script tells it to."""
    for table in tables:
        psql(f"alter table {table} set (autovacuum_enabled = off)")


def wait_until_ready():
    for _ in range(300):
        try:
            return call(ADMIN, "GET", "/classes")
        except ConnectionError:
            client.connection.close()
            time.sleep(0.1)
    raise TimeoutError("the server didn't start")


def run(scene):
    with open("server.log", "w") as log:
        environment = {**os.environ, "ADMIN_TOKEN": ADMIN}
        server = subprocess.Popen([os.environ["PROGRAM"]], env=environment, stdout=log, stderr=log)
        try:
            wait_until_ready()
            scene()
        finally:
            server.terminate()
            server.wait()

    for route, seconds in _slowest.items():
        print(f"{seconds * 1000:5.0f} ms at most for {route}")

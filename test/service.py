"""Starts the built server and calls it, for the scripts in this folder."""
import json
import os
import subprocess
import time
import urllib.error
import urllib.request
import uuid
from contextlib import contextmanager
from decimal import Decimal

URL, ADMIN = os.environ["URL"], "a token that's only for this test"


def call(token, method, path, body=None, status=200, key=None):
    headers = {"authorization": f"Bearer {token}", "content-type": "application/json"}
    if method != "GET":
        headers["idempotency-key"] = key or str(uuid.uuid4())
    data = None if body is None else json.dumps(body).encode()
    request = urllib.request.Request(URL + path, data, headers, method=method)
    try:
        reply = urllib.request.urlopen(request, timeout=60)
    except urllib.error.HTTPError as refusal:
        reply = refusal
    text = reply.read()
    assert reply.status == status, (method, path, reply.status, text[:300])
    return json.loads(text, parse_float=Decimal)


def timed(token, method, path, body=None, status=200, key=None):
    start = time.monotonic()
    reply = call(token, method, path, body, status, key)
    print(f"{time.monotonic() - start:6.2f} s  {method} {path}", flush=True)
    return reply


def account(role):
    id = call(ADMIN, "POST", "/accounts", {"name": role, "role": role}, 201)["id"]
    return id, call(ADMIN, "POST", f"/accounts/{id}/token", status=201)["token"]


def wait_until_up(server):
    for _ in range(600):
        assert server.poll() is None, "the server exited"
        try:
            return urllib.request.urlopen(URL + "/healthz", timeout=5).close()
        except OSError:
            time.sleep(0.1)
    raise TimeoutError("the server didn't start")


@contextmanager
def running_server():
    with open("server.log", "a") as log:
        settings = os.environ | {"ADMIN_TOKEN": ADMIN}
        server = subprocess.Popen([os.environ["PROGRAM"]], env=settings, stderr=log)
        try:
            wait_until_up(server)
            yield
        finally:
            server.terminate()
            server.wait()

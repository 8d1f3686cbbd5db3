"""Starts the built program and calls it, for county.py and slow/periods.py. It isn't a test itself."""
import http.client
import json
import os
import secrets
import subprocess
import threading
import time
import urllib.request
from contextlib import contextmanager

ADMIN = secrets.token_hex(16)
PORT = int(os.environ.get("PORT", 18080))
thread = threading.local()


def connection():
    """Each thread keeps one open. It's replaced after a pause, since the server closes idle ones."""
    if time.monotonic() > getattr(thread, "fresh_until", 0):
        thread.connection = http.client.HTTPConnection("127.0.0.1", PORT, timeout=60)
    thread.fresh_until = time.monotonic() + 5
    return thread.connection


def call(token, path, body=None):
    """Sends a POST if there's a body, or else a GET, and returns the reply, which has to succeed."""
    headers = {"authorization": f"Bearer {token}", "content-type": "application/json"}
    data = None if body is None else json.dumps(body).encode()
    server = connection()
    server.request("GET" if body is None else "POST", path, data, headers)
    reply = server.getresponse()
    answer = reply.read()
    assert reply.status < 300, (path, reply.status, answer)
    return json.loads(answer)


def add_clerk(department_id):
    """Returns their token."""
    account = call(ADMIN, "/accounts", {"name": "Nia", "role": "clerk", "department_id": department_id})
    return call(ADMIN, f"/accounts/{account['id']}/token", {})["token"]


def psql(statements):
    subprocess.run(["psql", "-q", "-v", "ON_ERROR_STOP=1", os.environ["DATABASE_URL"]],
                   input=statements, text=True, check=True)


def wait_until_up():
    for _ in range(300):
        try:
            return urllib.request.urlopen(f"http://127.0.0.1:{PORT}/healthz", timeout=5).close()
        except OSError:
            time.sleep(0.1)
    raise AssertionError("the server didn't start")


@contextmanager
def running_server():
    """Runs PROGRAM on the database in DATABASE_URL. What it prints goes to server.log."""
    settings = {**os.environ, "ADMIN_TOKEN": ADMIN, "PORT": str(PORT)}
    with open("server.log", "w") as log:
        server = subprocess.Popen([os.environ.get("PROGRAM", "tmp/main")], env=settings, stdout=log, stderr=log)
    try:
        wait_until_up()
        yield
    finally:
        server.terminate()
        server.wait()

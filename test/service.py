"""Starts the built server and sends it requests, for the scripts in this folder."""
import http.client
import json
import os
import subprocess
import time
from contextlib import contextmanager

ADMIN = "the-admin-token-for-this-script"
DATABASE_URL = os.environ["DATABASE_URL"]
PORTS = [int(os.environ["PORT"]), int(os.environ["PORT"]) + 1]


def send(token, method, path, body=None, port=PORTS[0]):
    connection = http.client.HTTPConnection("127.0.0.1", port, timeout=60)
    headers = {"authorization": f"Bearer {token}", "content-type": "application/json"}
    # Indenting nearly doubles the largest set's terms, which still have to fit the limit on a body.
    sent = None if body is None else json.dumps(body, indent=4)
    connection.request(method, path, sent, headers)
    response = connection.getresponse()
    text = response.read()
    connection.close()
    return response.status, json.loads(text) if text else None


def call(token, method, path, body=None):
    status, reply = send(token, method, path, body)
    assert status < 300, (method, path, status, reply)
    return reply


def run_sql(statements):
    subprocess.run(
        ["psql", DATABASE_URL, "-qX", "-v", "ON_ERROR_STOP=1", "-c", statements],
        check=True,
        stdout=subprocess.DEVNULL,
    )


def wait_until_up(port):
    for _ in range(300):
        try:
            return send(ADMIN, "GET", "/works", port=port)
        except OSError:
            time.sleep(0.1)
    raise SystemExit("the server didn't start")


def add_member(name):
    account = call(ADMIN, "POST", "/accounts", {"name": name, "role": "member"})
    return call(ADMIN, "POST", f"/accounts/{account['id']}/token")["token"]


def add_edition(title, volume_count):
    work = call(ADMIN, "POST", "/works", {"title": title, "author": title})
    edition = {"imprint": title, "volume_count": volume_count}
    return call(ADMIN, "POST", f"/works/{work['id']}/editions", edition)["id"]


@contextmanager
def serving(port, **settings):
    settings = {**os.environ, "PORT": str(port), "ADMIN_TOKEN": ADMIN, **settings}
    with open(f"server-{port}.log", "w") as log:
        server = subprocess.Popen([os.environ["PROGRAM"]], env=settings, stderr=log)
    try:
        wait_until_up(port)
        yield
    finally:
        server.terminate()
        server.wait()

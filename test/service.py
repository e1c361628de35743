"""Starts and calls the built server, for the scripts in this folder."""
import http.client
import json
import os
import subprocess
import time
from datetime import datetime, timezone

ADMIN = {"name": "root", "password": "the root password"}
NOW = time.time()
slowest = {}


def start():
    global connection
    settings = {"ADMIN_NAME": ADMIN["name"], "ADMIN_PASSWORD": ADMIN["password"]}
    server = subprocess.Popen(
        [os.environ["PROGRAM"]],
        env=os.environ | settings,
        stdout=subprocess.PIPE,
        stderr=open("server.log", "a"),
    )
    assert server.stdout.readline(), "the server didn't start"
    connection = http.client.HTTPConnection("127.0.0.1", int(os.environ["PORT"]), timeout=60)
    return server


def call(what, token, method, path, body=None):
    headers = {"content-type": "application/json"}
    if token:
        headers["authorization"] = f"Bearer {token}"
    began = time.monotonic()
    connection.request(method, path, body and json.dumps(body), headers)
    response = connection.getresponse()
    text = response.read()
    slowest[what] = max(slowest.get(what, 0), time.monotonic() - began)
    assert response.status < 300, (what, response.status, text)
    return None if response.status == 204 else json.loads(text)


def time_at(ago):
    return datetime.fromtimestamp(NOW - ago, timezone.utc).isoformat()


def job(id, pipeline, outcome, ago, researcher="ann", length=1):
    started, finished = time_at(ago + length), time_at(ago)
    return dict(
        id=id, pipeline=pipeline, researcher=researcher, outcome=outcome,
        started_at=started, finished_at=finished,
    )


def print_slowest():
    for what, seconds in slowest.items():
        print(f"{seconds * 1000:6.0f} ms  {what}")

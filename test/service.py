"""Starts and calls the built server, for the scripts in this folder."""
import http.client
import json
import os
import subprocess
import time
from contextlib import contextmanager
from datetime import datetime, timezone

ADMIN = {"name": "root", "password": "the root password"}
ANN = {"name": "ann", "password": "ann's own password"}
NOW = time.time()


@contextmanager
def running(nodes=()):
    """A new service with Ann and these nodes. At the end, it prints how slow each kind of call was."""
    service = Service()
    try:
        service.start()
        service.admin = service.log_in(ADMIN)
        service.as_admin("add a researcher", "POST", "/researchers", ANN)
        service.ann = service.log_in(ANN)
        for node in nodes:
            service.register(node)
        yield service
    finally:
        service.server.kill()
        for what, seconds in service.slowest.items():
            print(f"{seconds * 1000:6.0f} ms  {what}")


class Service:
    """Each call has to succeed, and is timed under the label `what`."""

    def __init__(self):
        self.keys = {}
        self.slowest = {}

    def start(self):
        settings = {"ADMIN_NAME": ADMIN["name"], "ADMIN_PASSWORD": ADMIN["password"]}
        self.server = subprocess.Popen(
            [os.environ["PROGRAM"]],
            env=os.environ | settings,
            stdout=subprocess.PIPE,
            stderr=open("server.log", "a"),
        )
        assert self.server.stdout.readline(), "the server didn't start"
        self.connection = http.client.HTTPConnection("127.0.0.1", int(os.environ["PORT"]), timeout=60)

    def restart(self):
        self.server.kill()
        self.server.wait()
        self.start()

    def call(self, what, token, method, path, body=None):
        headers = {"content-type": "application/json"}
        if token:
            headers["authorization"] = f"Bearer {token}"
        began = time.monotonic()
        self.connection.request(method, path, body and json.dumps(body), headers)
        response = self.connection.getresponse()
        text = response.read()
        self.slowest[what] = max(self.slowest.get(what, 0), time.monotonic() - began)
        assert response.status < 300, (what, response.status, text)
        return None if response.status == 204 else json.loads(text)

    def log_in(self, account):
        return self.call("log in", None, "POST", "/login", account)["token"]

    def as_admin(self, what, method, path, body=None):
        return self.call(what, self.admin, method, path, body)

    def register(self, node):
        self.keys[node] = self.as_admin("register", "POST", "/nodes", {"name": node})["key"]

    def set_policy(self, **fields):
        self.as_admin("change the policy", "PATCH", "/policy", fields)

    def cut_power(self, began_ago, ended_ago):
        cut = {"from": time_at(began_ago), "until": time_at(ended_ago)}
        self.as_admin("a power cut", "POST", "/power-cuts", cut)

    def check_in(self, what, node, jobs, rejected=0, **fields):
        """Returns the answer. All of the jobs have to be new, but for the number that are `rejected`."""
        report = {"running_jobs": 1, "jobs": jobs} | fields
        answer = self.call(what, self.keys[node], "POST", "/check-ins", report)
        assert answer["new_jobs"] == len(jobs) - rejected, answer
        return answer

    def instruction(self, what, node, jobs, **fields):
        return self.check_in(what, node, jobs, **fields)["instruction"]

    def failures(self):
        """A full page of Ann's."""
        return self.call("a page of failures", self.ann, "GET", "/failures?limit=200")["failures"]


def time_at(ago):
    return datetime.fromtimestamp(NOW - ago, timezone.utc).isoformat()


def job(id, pipeline, outcome, ago, researcher="ann", length=1):
    started, finished = time_at(ago + length), time_at(ago)
    return dict(
        id=id, pipeline=pipeline, researcher=researcher, outcome=outcome,
        started_at=started, finished_at=finished,
    )

"""Starts and calls the built server, for the scripts in test/ and slow/. This isn't a script itself."""
import json
import os
import subprocess
import urllib.error
import urllib.request
from decimal import Decimal

PASSWORD = "a long password"
URL = "http://127.0.0.1:" + os.environ.get("PORT", "8080")
opener = urllib.request.build_opener(urllib.request.ProxyHandler({}))


def start(log=None, **settings):
    env = dict(os.environ, AGENCY_NAME="agency", AGENCY_PASSWORD=PASSWORD, **settings)
    child = subprocess.Popen([os.environ["PROGRAM"]], env=env, stdout=subprocess.PIPE, stderr=log)
    assert child.stdout.readline(), "the server didn't start"
    return child


def call(token, method, path, body=None, status=200):
    headers = {"content-type": "application/json"}
    if token:
        headers["authorization"] = "Bearer " + token
    data = None if body is None else json.dumps(body).encode()
    try:
        reply = opener.open(urllib.request.Request(URL + path, data, headers, method=method))
    except urllib.error.HTTPError as refusal:
        reply = refusal
    text = reply.read()
    assert reply.status == status, (method, path, reply.status, text)
    return json.loads(text, parse_float=Decimal) if text else None


def log_in_agency():
    return call(None, "POST", "/login", {"name": "agency", "password": PASSWORD})["token"]


def join(name):
    """Returns the new member's id, name and token."""
    return call(None, "POST", "/join", {"name": name, "password": PASSWORD})


def trios_in(report):
    """Returns the ids in each proposal, in the order nanny, host, guest."""
    return [[trio[seat]["id"] for seat in ["nanny", "host", "guest"]] for trio in report["proposals"]]

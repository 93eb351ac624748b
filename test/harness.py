# How the scripts start the built server, sign in and call it. With no #! line, this isn't run itself.
import contextlib
import http.client
import json
import os
import subprocess
import tempfile
import time

TEAMS = ["designer", "checker"]
PEOPLE = ["chief"] + TEAMS  # Each account is named for its role.
PASSWORD = "a long password"
SUCCESS = {"GET": 200, "PUT": 200, "POST": 201, "DELETE": 204}

tokens = {}  # by account
slowest = {}  # the most seconds that a request has taken, by route


def empty_folder():
    return tempfile.TemporaryDirectory(dir=".")


# Runs the server on the data in `folder`, and kills it at the end of the block.
@contextlib.contextmanager
def serving(folder, **settings):
    environment = {**os.environ, "DATA": folder, **settings}
    server = subprocess.Popen([os.environ["PROGRAM"]], env=environment, stdout=subprocess.PIPE, stderr=subprocess.DEVNULL)
    try:
        assert server.stdout.readline(), "the server didn't start"
        yield server
    finally:
        server.kill()
        server.wait()


# Returns the status and the reply, whatever they are. `who` is None for a guest.
def send(who, method, path, body=None):
    headers = {"Content-Type": "application/json"}
    if who:
        headers["Authorization"] = "Bearer " + tokens[who]
    connection = http.client.HTTPConnection("127.0.0.1", int(os.environ["PORT"]), timeout=120)
    began = time.monotonic()
    connection.request(method, path, body and json.dumps(body, separators=(",", ":")), headers)
    response = connection.getresponse()
    text = response.read()
    connection.close()
    route = method + " " + next(word for word in reversed(path.split("/")) if word.isalpha())
    slowest[route] = max(slowest.get(route, 0), time.monotonic() - began)
    return response.status, json.loads(text or "null")


# Returns the reply, which has to have this status, or else the method's usual one.
def call(who, method, path, body=None, status=None):
    actual, reply = send(who, method, path, body)
    assert actual == (status or SUCCESS[method]), (who, method, path, actual, str(reply)[:300])
    return reply


# `route` is "/join" or "/login".
def sign_in(route, accounts):
    for who in accounts:
        tokens[who] = call(None, "POST", route, {"name": who, "password": PASSWORD}, status=200)["token"]


# Returns the path of a new bridge, which has all of PEOPLE on it.
def new_bridge(name):
    bridge = "/bridges/" + call("chief", "POST", "/bridges", {"name": name})["id"]
    for team in TEAMS:
        call("chief", "PUT", f"{bridge}/people/{team}", {"role": team})
    return bridge

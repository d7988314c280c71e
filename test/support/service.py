"""Starts the built program for the scripts in the folder above, and calls it."""
import contextlib
import json
import os
import subprocess
import time
import urllib.error
import urllib.parse
import urllib.request

ADMIN_TOKEN = "the-admin-token-for-scripts"


@contextlib.contextmanager
def running():
    server = subprocess.Popen([os.environ["PROGRAM"]], env={**os.environ, "ADMIN_TOKEN": ADMIN_TOKEN})
    try:
        deadline = time.monotonic() + 60
        while not is_up():
            assert server.poll() is None and time.monotonic() < deadline, "it didn't start"
            time.sleep(0.1)
        yield
    finally:
        server.terminate()
        server.wait()


def is_up():
    try:
        return urllib.request.urlopen(os.environ["URL"] + "/healthz").status == 200
    except OSError:
        return False


def send(method, path, body=None, token=ADMIN_TOKEN, is_escaped=False):
    """Returns the reply's status and its text."""
    request = urllib.request.Request(
        os.environ["URL"] + path,
        data=None if body is None else json.dumps(body, ensure_ascii=is_escaped).encode(),
        headers={"authorization": "Bearer " + token, "content-type": "application/json"},
        method=method,
    )
    try:
        reply = urllib.request.urlopen(request)
    except urllib.error.HTTPError as refusal:
        reply = refusal
    return reply.status, reply.read()


def call(method, path, body=None, expect=200, token=ADMIN_TOKEN, is_escaped=False):
    status, text = send(method, path, body, token, is_escaped)
    assert status == expect, (method, path, status, text[:300])
    return json.loads(text) if text else None


def ask(word, expect=200, fold=False):
    return call("GET", "/readings?word=" + urllib.parse.quote(word) + ("&fold=true" if fold else ""), expect=expect)


def send_passage(text, names=(), expect=200, is_escaped=False, fold=False):
    body = {"text": text, "names": list(names), **({"fold": True} if fold else {})}
    return call("POST", "/passages", body, expect, is_escaped=is_escaped)


def list_all(path):
    """Follows a collection's pages to its end."""
    page = call("GET", path)
    items = page["items"]
    while "next" in page:
        page = call("GET", path + "?after=" + urllib.parse.quote(page["next"]))
        items += page["items"]
    return items

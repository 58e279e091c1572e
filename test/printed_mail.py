#!/usr/bin/env python3
"""Checks what README.md says of a built server that has no mail relay. A scene would print anyway."""
import contextlib
import json
import os
import pathlib
import re
import subprocess
import time
import urllib.error
import urllib.request

LOG = pathlib.Path("server.log")
URL = os.environ["URL"]
MAIL_SETTINGS = {"SMTP", "SMTP_LOGIN", "MAIL_FROM", "SITE_URL"}


@contextlib.contextmanager
def server(**settings):
    inherited = {name: value for name, value in os.environ.items() if name not in MAIL_SETTINGS}
    with LOG.open("w") as log:
        process = subprocess.Popen([os.environ["PROGRAM"]], env=inherited | settings, stderr=log)
    try:
        logged("listening on")
        yield
    finally:
        process.kill()
        process.wait()


def logged(pattern):
    for _ in range(300):
        if found := re.search(pattern, LOG.read_text()):
            return found
        time.sleep(0.1)
    raise AssertionError(f"The server never logged {pattern!r}.")


def join(code):
    """Returns the refusal's message, or None."""
    details = {"name": "Ann", "email": "ann@example.com", "password": "a-long-password", "code": code}
    headers = {"content-type": "application/json", "origin": URL}
    request = urllib.request.Request(f"{URL}/_calls/account/join", json.dumps(details).encode(), headers)
    try:
        urllib.request.build_opener(urllib.request.ProxyHandler({})).open(request, timeout=30).close()
    except urllib.error.HTTPError as refusal:
        return json.load(refusal)["message"]


with server():
    assert join(None) == "This site can't send email yet."

with server(SMTP="log"):
    assert join(None) is None
    assert join(logged(r"mail: +(\w{4}-\w{4}-\w{4})")[1]) is None

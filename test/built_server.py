"""What the scripts share, to start the built server and call it."""
import json
import os
import re
import subprocess
import time
import urllib.request
from pathlib import Path

URL = os.environ["URL"]
LOG = Path("server.log")
PASSWORD = "a-password"


def new_client():
    opener = urllib.request.build_opener(
        urllib.request.HTTPCookieProcessor(), urllib.request.ProxyHandler({})
    )

    def call(export, **arguments):
        headers = {"content-type": "application/json", "origin": URL}
        body = json.dumps(arguments).encode()
        request = urllib.request.Request(f"{URL}/_calls/{export}", body, headers)
        with opener.open(request, timeout=60) as reply:
            return json.load(reply)

    return call


def wait_for_log(pattern):
    for _ in range(600):
        if found := re.search(pattern, LOG.read_text()):
            return found
        time.sleep(0.1)
    raise SystemExit(f"The server never logged {pattern}:\n{LOG.read_text()}")


def invite_and_join(lab, name, **details):
    """Returns a client for them. They have to be the first who's invited."""
    email = f"{name}@example.com"
    lab("people/invite", name=name, email=email, **details)
    client = new_client()
    client("reset/set_password", code=wait_for_log(r"/reset#([\w-]+)")[1], password=PASSWORD)
    client("account/sign_in", email=email.lower(), password=PASSWORD)
    return client


def run(check):
    """Starts the server, and calls `check` with a client for its first manager."""
    settings = {"ADMIN_EMAIL": "admin@example.com", "ADMIN_PASSWORD": PASSWORD, "SMTP": "log"}
    with LOG.open("w") as log:
        server = subprocess.Popen(
            [os.environ["PROGRAM"]], env=os.environ | settings, stdout=log, stderr=log
        )
    try:
        wait_for_log("ready")
        lab = new_client()
        lab("account/sign_in", email="admin@example.com", password=PASSWORD)
        check(lab)
    finally:
        server.terminate()
        server.wait()

#!/usr/bin/env python3
"""Gives the built server a customer with 5,000 judged samples, and checks the cutoff."""
import json
import os
import random
import re
import subprocess
import time
import urllib.request
from concurrent.futures import ThreadPoolExecutor
from pathlib import Path

URL = os.environ["URL"]
LOG = Path("server.log")
PASSWORD = "a-password"
SAMPLE_COUNT = 5_000


def new_client():
    opener = urllib.request.build_opener(
        urllib.request.HTTPCookieProcessor(), urllib.request.ProxyHandler({})
    )

    def call(export, **arguments):
        headers = {"content-type": "application/json", "origin": URL}
        body = json.dumps(arguments).encode()
        request = urllib.request.Request(f"{URL}/_calls/{export}", body, headers)
        with opener.open(request, timeout=60) as reply:
            return json.load(reply)

    return call


def wait_for_log(pattern):
    for _ in range(600):
        if found := re.search(pattern, LOG.read_text()):
            return found
        time.sleep(0.1)
    raise SystemExit(f"The server never logged {pattern}:\n{LOG.read_text()}")


def invite_inspector(lab, customer_id):
    email = "Ines@example.com"
    lab("people/invite", role="inspector", name="Ines", email=email, customer_id=customer_id)
    ines = new_client()
    ines("reset/set_password", code=wait_for_log(r"/reset#([\w-]+)")[1], password=PASSWORD)
    ines("account/sign_in", email=email.lower(), password=PASSWORD)
    return ines


def strictest_best(samples):
    """Tries every cutoff, and returns the number of disagreements and the cutoff in hundredths."""
    return min(
        (sum((reading <= cutoff) != passed for reading, passed in samples), cutoff)
        for cutoff in range(400)
    )


def check():
    lab = new_client()
    lab("account/sign_in", email="admin@example.com", password=PASSWORD)
    customer_id = lab("customers/add", name="North")
    ines = invite_inspector(lab, customer_id)
    dice = random.Random(1)
    readings = [dice.randrange(300) for _ in range(SAMPLE_COUNT)]
    samples = [(reading, dice.gauss(reading, 30) < 120) for reading in readings]

    def record_and_judge(number):
        reading, passed = samples[number]
        label = {"code": f"N-{number}", "shade": "Navy", "fabric": "Twill", "hue": "blue"}
        details = {**label, "reading": reading / 100}
        sample_id = lab("samples/record", customer_id=customer_id, details=details)
        seen = {"id": sample_id, "label": label}
        ines("inspection/judge", seen=seen, mark="passed" if passed else "failed")

    with ThreadPoolExecutor(16) as pool:
        list(pool.map(record_and_judge, range(SAMPLE_COUNT)))

    started = time.monotonic()
    [summary] = lab("home/contents")["lab"]
    assert len(lab("reports/for_customer", id=customer_id)["samples"]) == SAMPLE_COUNT
    assert len(ines("home/contents")["inspector"]["entries"]) == SAMPLE_COUNT
    print(f"The three largest screens took {time.monotonic() - started:.2f} s in all.")
    assert (summary["wrong"], round(float(summary["cutoff"]) * 100)) == strictest_best(samples)


settings = {"ADMIN_EMAIL": "admin@example.com", "ADMIN_PASSWORD": PASSWORD, "SMTP": "log"}
with LOG.open("w") as log:
    server = subprocess.Popen(
        [os.environ["PROGRAM"]], env=os.environ | settings, stdout=log, stderr=log
    )
try:
    wait_for_log("ready")
    check()
finally:
    server.terminate()
    server.wait()

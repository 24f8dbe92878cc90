#!/usr/bin/env python3
"""Starts the built server on old_data/, a store from the release that saved/0003 describes.

Sam has two buildings, where 1A and 2A have no hot water, and both the main and the panel feed the
boiler. In the first, 1B has no cold water and 2B no power, which that release showed as an outage of
the panel with 2B alone. In the second, he has found riser A working.
"""
import http.client
import json
import os
import shutil
import subprocess


def call(token, method, path, body=None):
    headers = {"content-type": "application/json"}
    if token:
        headers["authorization"] = f"Bearer {token}"
    connection = http.client.HTTPConnection("127.0.0.1", int(os.environ["PORT"]), timeout=60)
    connection.request(method, path, None if body is None else json.dumps(body), headers)
    response = connection.getresponse()
    text = response.read()
    connection.close()
    assert response.status < 300, (path, response.status, text)
    return json.loads(text) if text else None


def expect_findings(token, building, expected):
    incidents = call(token, "GET", f"{building}/incidents")["incidents"]
    found = [(it["cause"], it["part"], it["apartments"]) for it in incidents]
    assert found == expected, found


shutil.copytree(os.path.join(os.path.dirname(__file__), "old_data"), "data")

# The second start reads what the first has upgraded, and repairs and resolves an old incident for the
# third to reopen.
for start in range(3):
    server = subprocess.Popen([os.environ["PROGRAM"]], stdout=subprocess.PIPE, stderr=open("log", "a"))
    try:
        assert server.stdout.readline(), "the server didn't start"
        sam = call(None, "POST", "/login", {"name": "sam", "password": "sam password"})["token"]
        first, second = [f"/buildings/{it['id']}" for it in call(sam, "GET", "/buildings")["buildings"]]

        # Saving the plan again has the blame worked out afresh, from the old inspection.
        call(sam, "PUT", f"{second}/plan", call(sam, "GET", f"{second}/plan"))
        expect_findings(sam, second, [("local", None, ["1A"]), ("local", None, ["2A"])])
        if start < 2:
            expect_findings(sam, first, [("outage", "main", ["1A", "1B", "2A"]), ("unknown", None, ["2B"])])
        if start == 1:
            outage = call(sam, "GET", f"{first}/incidents")["incidents"][0]["id"]
            call(sam, "POST", f"{first}/incidents/{outage}/repair", {"part": "main"})
            call(sam, "POST", f"{first}/incidents/{outage}/resolve", {"part": "main", "cause": "recovering"})
        if start == 2:
            expect_findings(sam, first, [("unknown", None, ["2B"])])
            call(sam, "POST", f"{first}/incidents/{outage}/reopen")
            expect_findings(sam, first, [("unknown", None, ["2B"]), ("recovering", "main", ["1A", "1B", "2A"])])
    finally:
        server.kill()
        server.wait()

#!/usr/bin/env python3
"""Starts the built server on stores that older releases wrote.

old_data/ is from the release that saved/0003 describes.
Sam has two buildings, where 1A and 2A have no hot water, and both the main and the panel feed the
boiler. In the first, 1B has no cold water and 2B no power, which that release showed as an outage of
the panel with 2B alone. In the second, he has found riser A working.

old_noes/ is from that of saved/0007. In each building, 1A, 2A and 1B have no hot water, and Sam has
repaired the boiler. In "merged", 1A and 1B said no, and their complaints moved to another incident.
"repaired" is the same, with a repair of that one. In "repeated", 1A reported out while she was asked.
"""
import os
import shutil

from server import Server, call


def expect_findings(token, building, expected):
    incidents = call(token, "GET", f"{building}/incidents")["incidents"]
    found = [(it["cause"], it["part"], it["apartments"]) for it in incidents]
    assert found == expected, found


def log_in(name):
    return call(None, "POST", "/login", {"name": name, "password": f"{name} password"})["token"]


def use_store(name):
    shutil.copytree(os.path.join(os.path.dirname(__file__), name), "data")


use_store("old_data")

# The second start reads what the first has upgraded, and repairs and resolves an old incident for the
# third to reopen.
for start in range(3):
    with Server():
        sam = log_in("sam")
        first, second = [f"/buildings/{it['id']}" for it in call(sam, "GET", "/buildings")["buildings"]]

        # Saving the plan again has the blame worked out afresh, from the old inspection.
        call(sam, "PUT", f"{second}/plan", call(sam, "GET", f"{second}/plan"))
        expect_findings(sam, second, [("local", None, ["1A"]), ("local", None, ["2A"])])
        if start < 2:
            expect_findings(sam, first, [("outage", "main", ["1A", "1B", "2A"]), ("unknown", None, ["2B"])])
        if start == 1:
            outage = call(sam, "GET", f"{first}/incidents")["incidents"][0]["id"]
            call(sam, "POST", f"{first}/incidents/{outage}/repair", {"part": "main"})
            call(sam, "POST", f"{first}/incidents/{outage}/resolve", {"part": "main", "cause": "recovering"})
        if start == 2:
            expect_findings(sam, first, [("unknown", None, ["2B"])])
            call(sam, "POST", f"{first}/incidents/{outage}/reopen")
            expect_findings(sam, first, [("unknown", None, ["2B"]), ("recovering", "main", ["1A", "1B", "2A"])])

shutil.rmtree("data")
use_store("old_noes")
spared = {"merged": ["1A", "1B"], "repaired": [], "repeated": ["1A"]}


def boiler_incident(sam, building):
    [incident] = call(sam, "GET", f"{building}/incidents")["incidents"]
    return f"{building}/incidents/{incident['id']}"


# The first start spares the old noes, until he records a repair. The second doesn't bring them back.
for start in range(2):
    with Server():
        sam, bo, di = log_in("sam"), log_in("tenant2A"), log_in("tenant1B")
        buildings = {it["name"]: f"/buildings/{it['id']}" for it in call(sam, "GET", "/buildings")["buildings"]}
        for name, apartments in spared.items():
            if start == 1 and not apartments:
                continue
            at = buildings[name]
            call(sam, "POST", f"{at}/inspections", {"part": "boiler", "is_working": False})
            call(bo, "POST", f"{at}/my/reports", {"service": "hot_water", "level": "working"})
            call(sam, "POST", f"{boiler_incident(sam, at)}/resolve", {"part": "boiler", "cause": "recovering"})
            left = sorted(it["apartment"] for it in call(sam, "GET", f"{at}/complaints")["complaints"] if it["status"] == "open")
            assert left == (apartments if start == 0 else []), (name, left)
            if left:
                for tenant in [bo, di]:
                    call(tenant, "POST", f"{at}/my/reports", {"service": "hot_water", "level": "out"})
                call(sam, "POST", f"{boiler_incident(sam, at)}/repair", {"part": "boiler"})

#!/usr/bin/env python3
"""Runs the largest plan that the limits allow through the built server, and prints how long it took.

The parts form one long chain, and every tap is at its far end, so each part feeds every tap.
Then half of them become risers, each with a fault of its own. Both kinds are then repaired,
and an outage and a recovery are resolved and reopened.
TENANTS says how many apartments complain about all four services. slow/full_building.sh fills them all.
"""
import atexit
import os
import time

from server import Server, call

SERVICES = ["hot_water", "cold_water", "heat", "power"]
TENANTS = int(os.environ.get("TENANTS", "40"))
slowest = {}


def timed(label, token, method, path, body=None):
    began = time.monotonic()
    reply = call(token, method, path, body)
    slowest[label] = max(slowest.get(label, 0), time.monotonic() - began)
    return reply


def join(name):
    return timed("join", None, "POST", "/join", {"name": name, "password": "a long password"})["token"]


def part(number):
    return f"part {number}".ljust(80, "-")


def apartment(number):
    return f"apartment {number}".ljust(80, "-")


def print_times():
    for label, seconds in slowest.items():
        print(f"{label}: at most {seconds * 1000:.0f} ms")


atexit.register(print_times)  # Even if a step fails.
with Server() as server:
    sam = join("sam")
    at = "/buildings/" + timed("add building", sam, "POST", "/buildings", {"name": "Tower"})["id"]
    plan = {
        "parts": [{"name": part(i), "fed_by": [part(j) for j in range(max(0, i - 8), i)]} for i in range(500)],
        "apartments": [{"name": apartment(i), **{s: part(499) for s in SERVICES}} for i in range(1000)],
    }
    timed("set plan", sam, "PUT", f"{at}/plan", plan)
    assert timed("read plan", sam, "GET", f"{at}/plan") == plan

    tenants = []
    for i in range(TENANTS):
        if i == 500:  # One address gets 600 sign-ups an hour, which are counted in memory.
            server.restart()
        tenant = join(f"tenant{i}")
        tenants.append(tenant)
        code = timed("invite", sam, "POST", f"{at}/invitations", {"apartment": apartment(i)})["code"]
        timed("move in", tenant, "POST", "/move-in", {"code": code})

    # The first tenant has no trouble, and volunteers.
    volunteer, others = tenants[0], tenants[1:]
    timed("volunteer", volunteer, "PUT", f"{at}/my/volunteering", {"is_volunteer": True})
    for i, tenant in enumerate(others):
        for service in SERVICES:
            timed("report", tenant, "POST", f"{at}/my/reports", {"service": service, "level": ["out", "weak"][i % 2]})

    def rounds():
        return timed("incidents", sam, "GET", f"{at}/incidents")

    def read_everything():
        timed("incident", sam, "GET", f"{at}/incidents/{rounds()['incidents'][0]['id']}")
        timed("complaints", sam, "GET", f"{at}/complaints?limit=200")
        timed("tenants", sam, "GET", f"{at}/tenants")
        timed("home", volunteer, "GET", f"{at}/my/home")
        return timed("own complaints", others[0], "GET", f"{at}/my/complaints")["complaints"]

    assert rounds()["visit_first"] == part(499)
    own = read_everything()[0]["id"]
    timed("answer", others[0], "POST", f"{at}/my/complaints/{own}/answers", {"check": "shutoff", "answer": "no"})
    timed("set plan", sam, "PUT", f"{at}/plan", plan)

    # One finding splits every complaint off, and taking it back merges them all again.
    timed("split", sam, "POST", f"{at}/inspections", {"part": part(499), "is_working": True})
    assert len(rounds()["incidents"]) == 4 * len(others)
    read_everything()
    timed("merge", sam, "POST", f"{at}/inspections", {"part": part(499), "is_working": False})

    # With the chain cleared, each riser takes a turn of the diagnosis.
    risers = {
        "parts": plan["parts"][:250] + [{"name": part(i), "fed_by": [part(249)]} for i in range(250, 500)],
        "apartments": [{"name": apartment(i), **{s: part(250 + i // 4) for s in SERVICES}} for i in range(1000)],
    }
    timed("set plan", sam, "PUT", f"{at}/plan", risers)
    timed("split to risers", sam, "POST", f"{at}/inspections", {"part": part(249), "is_working": True})
    assert sorted(it["part"] for it in rounds()["incidents"]) == [part(250 + i) for i in range(TENANTS // 4)]
    timed("answer on a riser", others[0], "POST", f"{at}/my/complaints/{own}/answers", {"check": "shutoff", "answer": "no"})

    # Every riser recovers at once, and then they end one by one.
    for it in rounds()["incidents"]:
        timed("repair a riser", sam, "POST", f"{at}/incidents/{it['id']}/repair", {"part": it["part"], "back_in_minutes": 60})
    assert rounds()["visit_first"] is None
    timed("report to a recovery", others[0], "POST", f"{at}/my/reports", {"service": "heat", "level": "out"})
    read_everything()
    timed("merge", sam, "POST", f"{at}/inspections", {"part": part(249), "is_working": False})
    timed("set plan", sam, "PUT", f"{at}/plan", plan)
    for it in rounds()["incidents"]:
        timed("end a recovery", sam, "POST", f"{at}/inspections", {"part": it["part"], "is_working": False})

    # One recovery has every complaint, until he finds the part dead.
    [incident] = rounds()["incidents"]
    path = f"{at}/incidents/{incident['id']}"
    timed("repair", sam, "POST", f"{path}/repair", {"part": part(499)})
    assert all(it["question"]["check"] == "is_it_back" for it in read_everything())
    timed("end a recovery", sam, "POST", f"{at}/inspections", {"part": part(499), "is_working": False})
    assert rounds()["visit_first"] == part(499)

    server.restart()
    [incident] = rounds()["incidents"]
    assert len(incident["apartments"]) == len(others)
    timed("resolve", sam, "POST", f"{path}/resolve", {"part": part(499)})
    assert rounds()["incidents"] == []

    server.restart()
    timed("reopen", sam, "POST", f"{path}/reopen")
    assert rounds()["incidents"] == [incident]
    timed("resolve", sam, "POST", f"{path}/resolve", {"part": part(499)})

    # In the next outage, each tenant says that one service is back and another isn't.
    complaints = [
        [timed("report", tenant, "POST", f"{at}/my/reports", {"service": s, "level": "out"})["complaint"]["id"] for s in SERVICES]
        for tenant in others
    ]
    path = f"{at}/incidents/{rounds()['incidents'][0]['id']}"
    for tenant, ids in zip(others, complaints):
        for own, answer in zip(ids, ["yes", "no"]):
            timed("is it back", tenant, "POST", f"{at}/my/complaints/{own}/answers", {"check": "is_it_back", "answer": answer})

    server.restart()
    read_everything()
    recovery = rounds()["incidents"][-1]
    assert recovery["apartments"] == recovery["back"] == recovery["not_back"] and len(recovery["back"]) == len(others)
    timed("resolve a recovery", sam, "POST", f"{path}/resolve", {"part": part(499), "cause": "recovering"})
    assert [it["cause"] for it in rounds()["incidents"]] == ["local"] * len(others)
    timed("reopen a recovery", sam, "POST", f"{path}/reopen")
    assert rounds()["incidents"][-1] == recovery

    # All but one report their other two services out again. The part has just worked, so each of
    # those is unknown, until another repair brings them all back.
    for tenant in others[1:]:
        for service in SERVICES[2:]:
            timed("still out", tenant, "POST", f"{at}/my/reports", {"service": service, "level": "out"})
    assert [it["cause"] for it in rounds()["incidents"]].count("unknown") == 2 * len(others[1:])
    timed("repair again", sam, "POST", f"{path}/repair", {"part": part(499)})
    assert [it["cause"] for it in rounds()["incidents"]] == ["local"] * len(others) + ["recovering"]
    assert rounds()["incidents"][-1]["apartments"] == recovery["apartments"]

    server.stop_cleanly()

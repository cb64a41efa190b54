#!/usr/bin/env python3
"""Runs the built service at its quotas, through the events that make the most work for a plan.

With --lose-hosts it goes on to lose half of the hosts at once, which takes another 40 seconds.
With --companion it also places one that hundreds of applications wait for, which takes 15.
With --strays it also blocks every copy with an unknown process on its host.
With --drain-all it drains every host, and not just five.
With --spread every application is spread.
With --move-all it does none of that, but has every copy on the move at once.
With --hung-stops it instead blocks every follower behind its companion's update, and then drains
their hosts during 240 updates.
"""
import http.client
import json
import os
import subprocess
import sys
import time

HOSTS = [f"host-{number:03}" for number in range(200)]
APPS = [f"{'application-' * 5}{number:03}" for number in range(1000)]
PORT = int(os.environ["PORT"])
SPREAD = "--spread" in sys.argv

slowest = {}
running = {host: set() for host in HOSTS}
stopped = {host: [] for host in HOSTS}


def call(caller, method, path, body=None, expect=(200, 201, 204)):
    connection = http.client.HTTPConnection("127.0.0.1", PORT, timeout=60)
    headers = {"authorization": f"Bearer {caller}-0123456789abcdef", "content-type": "application/json"}
    began = time.monotonic()
    connection.request(method, path, body and json.dumps(body), headers)
    reply = connection.getresponse()
    text = reply.read()
    parts = path.split("/")
    route = f"{method} " + "/".join(parts[:2] + [":name"] * len(parts[2:3]) + parts[3:])
    slowest[route] = max(slowest.get(route, 0), time.monotonic() - began)
    assert reply.status in expect, (method, path, reply.status, text)
    return json.loads(text) if text else None


def declare(name, **fields):
    call("ops", "PUT", f"/apps/{name}", {"command": "x" * 2000, "cpu": 1, "spread": SPREAD, **fields})


def check_in(host):
    reply = call(host, "POST", "/check-in", {"running": list(running[host]), "stopped": stopped[host]})
    running[host] = (running[host] | {start["id"] for start in reply["start"]}) - set(reply["stop"])
    stopped[host] = reply["stop"]


def finish(phase):
    print(phase, {route: f"{seconds * 1000:.0f} ms" for route, seconds in slowest.items()}, flush=True)
    slowest.clear()


def totals():
    apps = call("ops", "GET", "/apps")["apps"]
    return {key: sum(app["counts"][key] for app in apps) for key in ("running", "starting", "waiting")}


def settle(hosts):
    for _ in range(3):
        for host in hosts:
            check_in(host)
    for host in call("ops", "GET", "/hosts")["hosts"]:
        assert host["assigned"]["memory"] <= host["offer"]["memory"], host


def run():
    # The names are long and alike, and each application avoids as many as it may.
    absent = [f"{'application-' * 5}x{number:02}" for number in range(16)]
    for host in HOSTS:
        call("ops", "PUT", f"/hosts/{host}", {"memory": 45, "cpu": 1000})
    call("ops", "PUT", "/hosts/extra", {"memory": 1, "cpu": 1}, expect=[409])
    if SPREAD:
        settle(HOSTS)  # Otherwise each host would be filled as it came up.
    for priority, name in enumerate(APPS[:500]):
        declare(name, copies=16, memory=1, priority=priority, avoid=absent)
    declare("agent", copies=200, memory=1, priority=9000, avoid=["agent"])

    # These could displace plenty, so it takes a close look at every host to reject them.
    for name in APPS[500:998]:
        declare(name, copies=1, memory=1, priority=1000, avoid=absent[1:] + ["agent"])
    settle(HOSTS)
    assert totals() == {"running": 8200, "starting": 0, "waiting": 498}
    if SPREAD:
        for name in APPS[:500]:
            assert len({it["host"] for it in call("ops", "GET", f"/apps/{name}")["processes"]}) == 16
    finish("filling the hosts")

    declare("agent", copies=200, memory=1, priority=9001, avoid=["agent"])
    waiting = call("ops", "GET", f"/apps/{APPS[500]}")["waiting"]
    assert [host["reasons"] for host in waiting["hosts"]] == [[{"reason": "avoided", "apps": ["agent"]}]] * 200
    finish("changing every host, with many copies waiting")

    if "--companion" in sys.argv:
        # Each of these looks for a host to take its new companion to, and every host rejects it.
        for name in APPS[500:997]:
            declare(name, copies=1, memory=1, priority=1000, avoid=absent[1:] + ["agent"], share_host_with=[APPS[997]])
        declare(APPS[997], copies=1, memory=1, priority=1000)
        assert totals() == {"running": 8200, "starting": 1, "waiting": 497}
        declare(APPS[997], copies=1, memory=1, priority=1000, avoid=["agent"])
        settle(HOSTS)
        finish("placing the companion of many that wait")

    declare("urgent", copies=1000, memory=4, priority=5000)
    settle(HOSTS)
    assert call("ops", "GET", "/apps/urgent")["counts"]["running"] == 1000
    assert totals() == {"running": 6000, "starting": 0, "waiting": 3698}
    assert len(call("ops", "GET", f"/hosts/{HOSTS[0]}")["processes"]) > 0
    call("ops", "PUT", "/apps/extra", {"command": "x", "copies": 0, "memory": 1, "cpu": 1}, expect=[409])
    finish("displacing thousands at once")

    declare("urgent", copies=1000, memory=46, priority=5000)
    stalled = call("ops", "GET", "/apps/urgent")["update_waiting"]["hosts"]
    assert [host["reasons"][0]["reason"] for host in stalled] == ["not_enough_memory"] * 200
    declare("urgent", copies=1000, memory=4, priority=5000)
    finish("explaining a stalled update")

    # Urgent copies displace others to get away, and most of the rest have nowhere to go.
    draining = HOSTS if "--drain-all" in sys.argv else HOSTS[:5]
    for host in draining:
        call("ops", "PUT", f"/hosts/{host}/drain")
    assert call("ops", "GET", "/apps/urgent")["counts"]["running"] == 1000
    settle(HOSTS)
    assert call("ops", "GET", "/apps/urgent")["counts"]["running"] == 1000
    assert "agent" in call("ops", "GET", f"/hosts/{HOSTS[0]}")["held_by"]
    held = call("ops", "GET", "/apps/agent")["drain_waiting"]
    assert held["copies"] == len(draining) and all(host["reasons"] for host in held["hosts"])
    finish("draining hosts")

    for host in draining:
        call("ops", "DELETE", f"/hosts/{host}/drain")
    settle(HOSTS)
    assert call("ops", "GET", "/apps/urgent")["counts"]["running"] == 1000
    finish("ending the drains")

    if "--strays" in sys.argv:
        # Every host reports a stray in place of its processes.
        for host in HOSTS:
            call(host, "POST", "/check-in", {"running": ["stray"]})
        assert totals() == {"running": 0, "starting": 0, "waiting": 9698}
        waiting = call("ops", "GET", "/apps/urgent")["waiting"]["hosts"]
        assert sum(host["reserved"] for host in waiting) == 1000
        settle(HOSTS)
        assert call("ops", "GET", "/apps/urgent")["counts"]["running"] == 1000
        finish("blocking every host")

    if "--lose-hosts" in sys.argv:
        silent_since = time.monotonic()
        while sum(host["status"] == "lost" for host in call("ops", "GET", "/hosts")["hosts"]) < 100:
            assert time.monotonic() - silent_since < 120
            settle(HOSTS[:100])
        settle(HOSTS[:100])
        assert call("ops", "GET", "/apps/urgent")["counts"]["running"] == 1000
        finish("losing half of the hosts")


def move_all():
    full, spare = HOSTS[:40], HOSTS[40:]
    for host in HOSTS:
        call("ops", "PUT", f"/hosts/{host}", {"memory": 250, "cpu": 1000})
    settle(full)
    for at, name in enumerate(APPS):
        declare(name, copies=10, memory=1, priority=at, avoid=[name], share_host_with=[APPS[at - 1]] * (at % 2))
    settle(HOSTS)
    finish("filling 40 hosts")

    for host in full:
        call("ops", "PUT", f"/hosts/{host}/drain")
    assert totals() == {"running": 10000, "starting": 0, "waiting": 0}
    finish("draining them all")

    call("ops", "DELETE", f"/hosts/{full[0]}/drain")
    settle(spare + full)
    assert totals() == {"running": 10000, "starting": 0, "waiting": 0}
    drains = [host["drain"] for host in call("ops", "GET", "/hosts")["hosts"]]
    assert drains[:40] == [None] + ["drained"] * 39
    finish("ending one drain, and finishing the rest")


def hang_stops():
    full = HOSTS[:40]
    for host in HOSTS:
        call("ops", "PUT", f"/hosts/{host}", {"memory": 241 if host in full else 1, "cpu": 1000})
    companions, followers = APPS[:40], APPS[40:]
    for host, name in zip(full, companions):
        check_in(host)
        declare(name, copies=1, memory=1)
        for follower in followers[companions.index(name) * 24:][:24]:
            declare(follower, copies=10, memory=1, share_host_with=[name])
    settle(HOSTS)
    assert totals() == {"running": 9640, "starting": 0, "waiting": 0}
    finish("filling 40 hosts")

    for name in companions:
        declare(name, copies=1, memory=1, command="v2")
    for host in full:
        stopping = call(host, "POST", "/check-in", {"running": list(running[host])})["stop"]
        assert call(host, "POST", "/check-in", {"running": stopping})["start"] == []
    assert totals() == {"running": 0, "starting": 0, "waiting": 9640}
    assert call("ops", "GET", f"/apps/{followers[0]}")["waiting"]["hosts"][0]["reserved"] == 10
    call("ops", "GET", f"/hosts/{full[0]}")
    settle(full + full)
    assert totals() == {"running": 9640, "starting": 0, "waiting": 0}
    finish("blocking every follower")

    updated = followers[::4]
    for at, name in enumerate(updated):
        declare(name, copies=10, memory=1, share_host_with=[companions[at // 6]], command="v2")
    for host in full:
        check_in(host)
        call("ops", "PUT", f"/hosts/{host}/drain")
    for host in full:
        call("ops", "DELETE", f"/hosts/{host}/drain")
    assert totals()["running"] == 9640 - len(updated)
    finish("draining during updates")


def wait_until_listening():
    for _ in range(200):
        try:
            return call("ops", "GET", "/hosts")
        except ConnectionError:
            time.sleep(0.05)
    sys.exit("the service didn't start")


with open("tokens.txt", "w") as file:
    for name, role in [("ops", 2)] + [(host, 0) for host in HOSTS]:
        print(name, role, f"{name}-0123456789abcdef", file=file)
server = subprocess.Popen([os.environ["PROGRAM"]], stdout=subprocess.DEVNULL, stderr=open("log", "w"))
try:
    wait_until_listening()
    if "--move-all" in sys.argv:
        move_all()
    elif "--hung-stops" in sys.argv:
        hang_stops()
    else:
        run()
finally:
    server.terminate()
    server.wait()

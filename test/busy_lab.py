#!/usr/bin/env python3
"""Runs a busy month through two copies of the built server, which share one database.

All the gas that it lost comes back in the next month.

LAB_GROUPS and LAB_FLASKS set the lab's size. Each group places as many orders as it may.
"""
import datetime
import json
import os
import subprocess
import time
import urllib.error
import urllib.request
from concurrent.futures import ThreadPoolExecutor
from decimal import Decimal

GROUPS = int(os.environ.get("LAB_GROUPS", 3))
FLASKS = int(os.environ.get("LAB_FLASKS", 150))
MAX_OPEN_ORDERS = 200
TOKEN = "a token that's only for this script"
PORTS = [int(os.environ["PORT"]) + i for i in range(2)]

today = datetime.datetime.now(datetime.timezone.utc).date()
next_month_end = today.replace(day=1) - datetime.timedelta(days=1)
month_end = next_month_end.replace(day=1) - datetime.timedelta(days=1)
month_start = month_end.replace(day=1)


def call(server, path, body=None, status=(200, 201), method=None, key=None):
    headers = {"authorization": f"Bearer {TOKEN}", "content-type": "application/json"}
    if key:
        headers["idempotency-key"] = key
    request = urllib.request.Request(
        f"http://127.0.0.1:{PORTS[server % 2]}{path}",
        None if body is None else json.dumps(body, default=str).encode(),
        headers,
        method=method,
    )
    try:
        reply = urllib.request.urlopen(request, timeout=60)
    except urllib.error.HTTPError as refusal:
        reply = refusal
    text = reply.read()
    assert reply.status in status, (path, reply.status, text)
    return json.loads(text, parse_float=Decimal) if text else None


def all_pages(path):
    page = call(0, path)
    items = page["items"]
    while page.get("next"):
        page = call(0, f"{path}?after={page['next']}")
        items += page["items"]
    return items


def at_once(what, count, act):
    began = time.monotonic()
    with ThreadPoolExecutor(8) as pool:
        results = list(pool.map(act, range(count)))
    print(f"{count} {what}: {time.monotonic() - began:.1f} s", flush=True)
    return results


def wait_until_up(port):
    for _ in range(600):
        try:
            return urllib.request.urlopen(f"http://127.0.0.1:{port}/healthz", timeout=5)
        except OSError:
            time.sleep(0.1)
    raise SystemExit("the server didn't start")


def run_month():
    groups = at_once("groups", GROUPS, lambda i: call(i, "/groups", {"name": f"group {i}"})["id"])
    flasks = at_once("flasks", FLASKS, lambda i: call(i, "/flasks", {
        "label": f"flask {i}", "capacity": 100000, "litres": 100000,
        "boil_off_per_day": i % 7, "measured_on": month_start,
    })["id"])

    def place_order(i, status=(201,)):
        needed_on = today + datetime.timedelta(days=1 + i * 7 % 30)
        order = {"group_id": groups[i % GROUPS], "litres": 100000, "needed_on": needed_on}
        return call(i, "/orders", order, status)

    orders = at_once("orders", GROUPS * MAX_OPEN_ORDERS, place_order)
    assert place_order(0, status=(409,))["code"] == "too_many_orders"
    chosen = [flask["id"] for order in all_pages("/orders") for flask in order["flasks"]]
    assert sorted(chosen) == sorted(flasks), "each flask is set aside exactly once"

    def hand_over(i, day):
        return call(i, f"/flasks/{flasks[i]}/handover", {
            "order_id": orders[i % len(orders)]["id"], "litres": 99999.99,
            "handed_on": day, "reassign": True, "remeasured": day != month_start,
        })

    def levels():
        return [(flask["litres"], flask["measured_on"]) for flask in all_pages("/flasks")]

    before = levels()
    mistakes = at_once("mistaken handovers", FLASKS, lambda i: hand_over(i, today))
    at_once("undos", FLASKS, lambda i: call(
        i, f"/deliveries/{mistakes[i]['id']}", status=(204,), method="DELETE"))
    assert levels() == before and all_pages("/deliveries") == []

    handed = at_once("handovers", FLASKS, lambda i: hand_over(i, month_start))

    def set_due(i, day):
        return call(i, f"/deliveries/{handed[i]['id']}", {"due_on": day}, method="PATCH")

    at_once("due days", FLASKS, lambda i: set_due(i, month_end))
    before = levels(), all_pages("/deliveries")
    at_once("mistaken returns", FLASKS, lambda i: call(
        i, f"/flasks/{flasks[i]}/return", {"litres": 99999}))
    at_once("undone returns", FLASKS, lambda i: call(
        i, f"/deliveries/{handed[i]['id']}/return", status=(204,), method="DELETE"))
    assert (levels(), all_pages("/deliveries")) == before

    def take_back(server, i):
        leftover = {"litres": i, "returned_on": month_end}
        return call(server, f"/flasks/{flasks[i]}/return", leftover, key=f"back {i}")

    returned = at_once("returns", FLASKS - 10, lambda i: take_back(i, i))
    assert at_once("repeats", FLASKS - 10, lambda i: take_back(i + 1, i)) == returned
    at_once("recoveries", GROUPS, lambda i: call(i, "/recoveries", {
        "group_id": groups[i], "litres": 100000, "recovered_on": month_end,
    }))

    terms = {"recovered_price": 0, "lost_price": 10000, "plant_loss_litres": 100000}
    [closed] = at_once("closing", 1, lambda i: call(i, f"/months/{month_end:%Y-%m}/close", terms))
    used = {group: 0 for group in groups}
    for delivery in returned:
        used[delivery["group_id"]] += delivery["litres_out"] - delivery["litres_back"]
    lost = sum(max(litres - 100000, 0) for litres in used.values())
    assert sum(bill["total"] for bill in all_pages("/bills")) == closed["total"]
    assert closed["total"] == (lost + 100000) * 10000
    assert {flask["delivery_id"] for flask in closed["overdue"]} == {d["id"] for d in handed[-10:]}
    assert {flask["due_on"] for flask in closed["overdue"]} == {str(month_end)}

    at_once("extensions", 10, lambda i: set_due(FLASKS - 1 - i, datetime.date.max))
    assert call(0, "/deliveries?status=overdue")["items"] == []
    assert call(1, f"/months/{month_end:%Y-%m}") == closed


def recover_late():
    losses = all_pages("/creditable")
    readings = [loss["group_id"] for loss in losses for _ in range(int(loss["litres"] / 100000) + 1)]
    at_once("late recoveries", len(readings), lambda i: call(i, "/recoveries", {
        "group_id": readings[i], "litres": 100000, "recovered_on": next_month_end,
    }))

    terms = {"recovered_price": 1, "lost_price": 2, "plant_loss_litres": 0}
    path = f"/months/{next_month_end:%Y-%m}/close"
    [closed] = at_once("closing", 1, lambda i: call(i, path, terms))
    assert closed["total"] == -10000 * sum(loss["litres"] for loss in losses) < 0
    assert sum(bill["total"] for bill in all_pages("/bills")) == 100000 * 10000, "the plant loss"
    assert all_pages("/creditable") == []


servers = []
try:
    for port in PORTS:
        settings = {**os.environ, "PORT": str(port), "ADMIN_TOKEN": TOKEN}
        with open(f"{port}.log", "w") as log:
            servers.append(subprocess.Popen([os.environ["PROGRAM"]], env=settings, stderr=log))
    for port in PORTS:
        wait_until_up(port)
    run_month()
    recover_late()
finally:
    for server in servers:
        server.terminate()
        server.wait()

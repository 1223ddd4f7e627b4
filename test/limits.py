#!/usr/bin/env python3
"""Runs two copies of the built server on one database. Races cooks across both, and sends the
largest requests that the limits allow."""
import json
import os
import subprocess
import time
import urllib.error
import urllib.request
from concurrent.futures import ThreadPoolExecutor
from decimal import Decimal

TOKEN = "a token for this test only"
PORTS = [int(os.environ["PORT"]), int(os.environ["PORT"]) + 1]
CAUSES = ["price", "proportions", "yield", "storeroom_loss"]
DAY = "2027-03-01"


def send(method, path, body=None, copy=0):
    request = urllib.request.Request(
        f"http://127.0.0.1:{PORTS[copy]}{path}",
        method=method,
        data=None if body is None else json.dumps(body).encode(),
        headers={"authorization": f"Bearer {TOKEN}", "content-type": "application/json"},
    )
    try:
        with urllib.request.urlopen(request, timeout=60) as reply:
            return reply.status, json.load(reply, parse_float=Decimal)
    except urllib.error.HTTPError as refusal:
        return refusal.code, refusal.read()


def call(method, path, body=None):
    status, reply = send(method, path, body)
    assert status in (200, 201), (method, path, status, reply)
    return reply


def add(path, **fields):
    return call("POST", path, fields)["id"]


def wait_until_up(copy):
    for _ in range(600):
        try:
            return send("GET", "/settings", copy=copy)
        except OSError:
            time.sleep(0.1)
    raise SystemExit("the server didn't start")


def add_soup(name, ingredients, tubs, kg, price):
    soup = add("/soups", name=name)
    lines = [{"ingredient_id": each, "kg": kg, "price_per_kg": price} for each in ingredients]
    add("/recipes", soup_id=soup, effective_from=DAY, tubs=tubs, lines=lines)
    return soup


def receive(supplier, ingredient, kg, cost):
    return add(
        "/receipts", supplier_id=supplier, ingredient_id=ingredient, received_on=DAY, kg=kg, cost=cost
    )


def race(supplier, ingredient):
    soup = add_soup("raced", [ingredient], 1, 1, 1)
    batch = add("/batches", soup_id=soup, made_on=DAY, planned_tubs=1)
    receipt = receive(supplier, ingredient, 100, 100)
    draw = {"receipt_id": receipt, "kg": 3, "batch_ids": [batch]}
    with ThreadPoolExecutor(20) as pool:
        replies = list(pool.map(lambda n: send("POST", "/draws", draw, n % 2), range(60)))
    assert sorted(status for status, _ in replies) == [201] * 33 + [409] * 27
    assert call("GET", f"/receipts/{receipt}")["on_shelf_kg"] == 1

    # Each copy tries to cancel every draw, and what they held at the count is then lost.
    call("POST", f"/receipts/{receipt}/counts", {"kg": 1})
    paths = [f"/draws/{reply['id']}/cancel" for status, reply in replies if status == 201]
    with ThreadPoolExecutor(20) as pool:
        replies = list(pool.map(lambda n: send("POST", paths[n // 2], copy=n % 2), range(66)))
        assert sorted(status for status, _ in replies) == [200] * 33 + [409] * 33
        late = {**draw, "before_count": True}
        replies = list(pool.map(lambda n: send("POST", "/draws", late, n % 2), range(60)))
        assert sorted(status for status, _ in replies) == [201] * 33 + [409] * 27
    shown = call("GET", f"/receipts/{receipt}")
    assert (shown["used_kg"], shown["lost_kg"], shown["on_shelf_kg"]) == (99, 0, 1)


def largest(suppliers, ingredients):
    """200 lines, each drawn for 100 batches at once, with every number at its limit."""
    soup = add_soup("largest", ingredients, 200_000, 100_000, 10_000)
    batches = [add("/batches", soup_id=soup, made_on=DAY, planned_tubs=1_000_000) for _ in range(100)]
    for ingredient in ingredients:
        receipt = receive(suppliers[0], ingredient, 100_000, 10_000_000)
        draw = add("/draws", receipt_id=receipt, kg=100_000, batch_ids=batches)
    call("POST", f"/receipts/{receipt}/counts", {"kg": 0})
    call("POST", f"/draws/{draw}/cancel")
    draw = add("/draws", receipt_id=receipt, kg=100_000, batch_ids=batches, before_count=True)
    call("POST", f"/draws/{draw}/returns", {"kg": 1000})

    # The dearest gram there can be, in a batch that hardly notices it.
    gram = receive(suppliers[1], ingredients[0], 0.001, 10_000_000)
    add("/draws", receipt_id=gram, kg=0.001, batch_ids=batches[:1])
    for batch in batches:
        call("PUT", f"/batches/{batch}/tubs", {"tubs": 1_000_000})

    costs = [item["cost"] for item in call("GET", f"/costs?soup_id={soup}")["items"]]
    assert sum(cost["actual"] for cost in costs) == 201 * 10_000_000 - 100_000
    for cost in costs:
        assert cost["expected"] == 10**12
        assert sum(cost[cause] for cause in CAUSES) == cost["actual"] - cost["expected"]
    assert len(call("GET", f"/batches/{batches[0]}/cost")["ingredients"]) == 200
    assert len(call("GET", f"/batches/{batches[0]}/trace")["links"]) == 201
    assert len(call("GET", f"/receipts/{receipt}/trace")["links"]) == 100
    assert len(call("GET", "/supplier-yields")["items"]) == 201


servers = [
    subprocess.Popen(
        [os.environ["PROGRAM"]],
        env={**os.environ, "PORT": str(port), "ADMIN_TOKEN": TOKEN},
        stderr=open(f"server-{port}.log", "w"),
    )
    for port in PORTS
]
try:
    for copy in range(2):
        wait_until_up(copy)
    suppliers = [add("/suppliers", name=name) for name in ["Dale Farm", "Bargain Veg"]]
    ingredients = [add("/ingredients", name=f"ingredient {n}") for n in range(200)]
    race(suppliers[0], ingredients[0])
    largest(suppliers, ingredients)
finally:
    for server in servers:
        server.terminate()
        server.wait()

"""Starts the built server for the scripts in this folder, and calls it."""
import json
import os
import subprocess
import time
import urllib.error
import urllib.request
from contextlib import contextmanager
from decimal import Decimal

TOKEN = "a token for this test only"
PORTS = [int(os.environ["PORT"]), int(os.environ["PORT"]) + 1]
DAY = "2027-03-01"


@contextmanager
def two_servers():
    """Both use the script's own database, which starts empty."""
    servers = [
        subprocess.Popen(
            [os.environ["PROGRAM"]],
            env={**os.environ, "PORT": str(port), "ADMIN_TOKEN": TOKEN},
            stderr=open(f"server-{port}.log", "w"),
        )
        for port in PORTS
    ]
    try:
        for copy in range(2):
            wait_until_up(copy)
        yield
    finally:
        for server in servers:
            server.terminate()
            server.wait()


def send(method, path, body=None, copy=0):
    request = urllib.request.Request(
        f"http://127.0.0.1:{PORTS[copy]}{path}",
        method=method,
        data=None if body is None else json.dumps(body).encode(),
        headers={"authorization": f"Bearer {TOKEN}", "content-type": "application/json"},
    )
    try:
        with urllib.request.urlopen(request, timeout=60) as reply:
            return reply.status, json.load(reply, parse_float=Decimal)
    except urllib.error.HTTPError as refusal:
        return refusal.code, refusal.read()


def call(method, path, body=None):
    status, reply = send(method, path, body)
    assert status in (200, 201), (method, path, status, reply)
    return reply


def add(path, **fields):
    return call("POST", path, fields)["id"]


def wait_until_up(copy):
    for _ in range(600):
        try:
            return send("GET", "/settings", copy=copy)
        except OSError:
            time.sleep(0.1)
    raise SystemExit("the server didn't start")


def add_soup(name, ingredients, tubs, kg, price, trim_percent=0):
    soup = add("/soups", name=name)
    line = {"kg": kg, "price_per_kg": price, "trim_percent": trim_percent}
    lines = [{"ingredient_id": each, **line} for each in ingredients]
    add("/recipes", soup_id=soup, effective_from=DAY, tubs=tubs, lines=lines)
    return soup


def receive(supplier, ingredient, kg, cost):
    return add(
        "/receipts", supplier_id=supplier, ingredient_id=ingredient, received_on=DAY, kg=kg, cost=cost
    )


def add_finished_batches(soup, count, tubs):
    """This goes straight to the database, since two requests for each would take minutes."""
    insert = f"""
        insert into batch (soup_id, made_on, planned_tubs, recorded_by, tubs, counted_by)
        select {soup}, '{DAY}', 1, 1, {tubs}, 1 from generate_series(1, {count}) returning id"""
    ids = subprocess.check_output(["psql", "-XAtq", "-c", insert, os.environ["DATABASE_URL"]])
    return [int(each) for each in ids.split()]


def check_total(soup, costs):
    total = call("GET", f"/costs/total?soup_id={soup}")
    assert total["batches"] == len(costs)
    for name, figure in total["cost"].items():
        assert figure == sum(cost[name] for cost in costs)
        assert figure == sum(row["cost"][name] for row in total["ingredients"])
        assert abs(total["per_100_tubs"][name] - figure * 100 / total["tubs"]) < Decimal("0.01")

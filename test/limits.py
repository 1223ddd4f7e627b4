#!/usr/bin/env python3
"""Runs two copies of the built server on one database. Races cooks across both, and sends the
largest requests that the limits allow."""
from concurrent.futures import ThreadPoolExecutor
from decimal import Decimal

from harness import DAY, add, add_finished_batches, add_soup, call, check_total, receive, send, two_servers

CAUSES = ["price", "proportions", "yield", "storeroom_loss"]


def race(supplier, ingredient):
    soup = add_soup("raced", [ingredient], 1, 1, 1)
    batch = add("/batches", soup_id=soup, made_on=DAY, planned_tubs=1)
    receipt = receive(supplier, ingredient, 100, 100)
    draw = {"receipt_id": receipt, "kg": 3, "batch_ids": [batch]}
    with ThreadPoolExecutor(20) as pool:
        replies = list(pool.map(lambda n: send("POST", "/draws", draw, n % 2), range(60)))
    assert sorted(status for status, _ in replies) == [201] * 33 + [409] * 27
    assert call("GET", f"/receipts/{receipt}")["on_shelf_kg"] == 1

    # Each copy tries to cancel every draw, and what they held at the count is then lost.
    call("POST", f"/receipts/{receipt}/counts", {"kg": 1})
    paths = [f"/draws/{reply['id']}/cancel" for status, reply in replies if status == 201]
    with ThreadPoolExecutor(20) as pool:
        replies = list(pool.map(lambda n: send("POST", paths[n // 2], copy=n % 2), range(66)))
        assert sorted(status for status, _ in replies) == [200] * 33 + [409] * 33
        late = {**draw, "before_count": True}
        replies = list(pool.map(lambda n: send("POST", "/draws", late, n % 2), range(60)))
        assert sorted(status for status, _ in replies) == [201] * 33 + [409] * 27
    shown = call("GET", f"/receipts/{receipt}")
    assert (shown["used_kg"], shown["lost_kg"], shown["on_shelf_kg"]) == (99, 0, 1)


def race_trimmings(supplier, ingredient):
    """Returns of 1 kg race weighings of 1 to 60 kg, on a draw of 70 kg."""
    soup = add_soup("trimmed", [ingredient], 1, 1, 1)
    batches = [add("/batches", soup_id=soup, made_on=DAY, planned_tubs=n) for n in (3, 5, 7)]
    draw = add("/draws", receipt_id=receive(supplier, ingredient, 70, 70), kg=70, batch_ids=batches)

    def act(n):
        if n % 4 < 2:
            return send("PUT", f"/draws/{draw}/trimmings", {"kg": 1 + n // 2}, n % 2)
        return send("POST", f"/draws/{draw}/returns", {"kg": 1, "batch_id": batches[n % 3]}, n % 2)

    with ThreadPoolExecutor(20) as pool:
        replies = list(pool.map(act, range(120)))
    assert {status for status, _ in replies} == {200, 201, 409}
    last = call("GET", f"/draws/{draw}")
    assert sum(share["returned_kg"] for share in last["shares"]) == sum(s == 201 for s, _ in replies)
    for shown in [last] + [reply for status, reply in replies if status != 409]:
        kept = [share["drawn_kg"] - share["returned_kg"] for share in shown["shares"]]
        parts = [share["trimmed_kg"] for share in shown["shares"]]
        if shown["trimmed_kg"] is None:
            assert parts == [None] * 3
            continue
        assert sum(parts) == shown["trimmed_kg"]
        for part, own in zip(parts, kept):
            assert part <= own and abs(part - sum(parts) * own / sum(kept)) < Decimal("0.001")


def race_corrections(supplier, ingredient):
    """Corrections of a shared draw race returns of 1 kg, which each name one of its batches."""
    soup = add_soup("corrected", [ingredient], 1, 1, 1)
    batches = [add("/batches", soup_id=soup, made_on=DAY, planned_tubs=1) for _ in range(2)]
    receipt = receive(supplier, ingredient, 200, 200)
    draw = add("/draws", receipt_id=receipt, kg=100, batch_ids=batches)

    def act(n):
        if n % 4 < 2:
            return send("PUT", f"/draws/{draw}", {"kg": 100 + n, "batch_ids": batches}, n % 2)
        return send("POST", f"/draws/{draw}/returns", {"kg": 1, "batch_id": batches[0]}, n % 2)

    with ThreadPoolExecutor(20) as pool:
        assert sorted(status for status, _ in pool.map(act, range(80))) == [200] * 40 + [201] * 40
    last = call("GET", f"/draws/{draw}")
    assert [share["returned_kg"] for share in last["shares"]] == [40, 0]
    assert call("GET", f"/receipts/{receipt}")["on_shelf_kg"] == 200 - last["kg"] + 40


def race_total(supplier, ingredient):
    """Three pages of batches share a delivery, whose cost keeps changing as they're added up."""
    soup = add_soup("totaled", [ingredient], 1, 1, 1)
    receipt = receive(supplier, ingredient, 300, 300)
    batches = add_finished_batches(soup, 300, tubs=1)
    for at in range(0, 300, 100):
        add("/draws", receipt_id=receipt, kg=100, batch_ids=batches[at : at + 100])

    def add_up():
        return {call("GET", f"/costs/total?soup_id={soup}")["cost"]["actual"] for _ in range(60)}

    invoice = {"supplier_id": supplier, "ingredient_id": ingredient, "received_on": DAY, "kg": 300}
    with ThreadPoolExecutor(1) as pool:
        seen = pool.submit(add_up)
        while not seen.done():
            for cost in [600, 300]:
                assert send("PUT", f"/receipts/{receipt}", {**invoice, "cost": cost}, 1)[0] == 200
    assert seen.result() == {300, 600}


def largest(suppliers, ingredients):
    """200 lines, each drawn for 100 batches at once, with every number at its limit."""
    soup = add_soup("largest", ingredients, 200_000, 100_000, 10_000, trim_percent=90)
    batches = [add("/batches", soup_id=soup, made_on=DAY, planned_tubs=1_000_000) for _ in range(100)]
    for ingredient in ingredients:
        receipt = receive(suppliers[0], ingredient, 100_000, 10_000_000)
        draw = add("/draws", receipt_id=receipt, kg=100_000, batch_ids=batches)
    call("POST", f"/receipts/{receipt}/counts", {"kg": 0})
    call("POST", f"/draws/{draw}/cancel")
    draw = add("/draws", receipt_id=receipt, kg=100_000, batch_ids=batches, before_count=True)
    call("POST", f"/draws/{draw}/returns", {"kg": 1000})

    # The dearest gram there can be, in a batch that hardly notices it.
    gram = receive(suppliers[1], ingredients[0], 0.001, 10_000_000)
    add("/draws", receipt_id=gram, kg=0.001, batch_ids=batches[:1])
    for batch in batches:
        call("PUT", f"/batches/{batch}/tubs", {"tubs": 1_000_000})

    costs = [item["cost"] for item in call("GET", f"/costs?soup_id={soup}")["items"]]
    assert sum(cost["actual"] for cost in costs) == 201 * 10_000_000 - 100_000
    for cost in costs:
        assert cost["expected"] == 10**12
        assert sum(cost[cause] for cause in CAUSES) == cost["actual"] - cost["expected"]
    check_total(soup, costs)
    assert len(call("GET", f"/batches/{batches[0]}/cost")["ingredients"]) == 200
    assert len(call("GET", f"/batches/{batches[0]}/trace")["links"]) == 201
    assert len(call("GET", f"/receipts/{receipt}/trace")["links"]) == 100
    assert len(call("GET", "/supplier-yields")["items"]) == 201

    # Every draw is weighed, and hardly trimmed, so its good weight is ten times what was kept.
    for each in call("GET", f"/batches/{batches[1]}/trace")["links"]:
        last = call("GET", f"/draws?receipt_id={each['receipt_id']}")["items"][-1]["id"]
        call("PUT", f"/draws/{last}/trimmings", {"kg": 0.1})
    weighed = [item["cost"] for item in call("GET", f"/costs?soup_id={soup}")["items"]]
    for cost, before in zip(weighed, costs):
        assert all(cost[name] == before[name] for name in ["expected", "actual", "price", "storeroom_loss"])
        assert cost["proportions"] + cost["yield"] == before["proportions"] + before["yield"]
    check_total(soup, weighed)
    assert call("GET", f"/batches/{batches[1]}/cost")["ingredients"][1]["good_kg"] == Decimal("9999.99")
    rows = call("GET", "/supplier-yields")["items"]
    assert [row["judged_on"] for row in rows].count("trimmings") == 200
    shown = call("POST", f"/draws/{draw}/returns", {"kg": 1000})
    call("PUT", f"/draws/{draw}", {"kg": 2000.1, "batch_ids": batches[:1]})
    assert call("PUT", f"/draws/{draw}", {"kg": 100_000, "batch_ids": batches}) == shown
    call("DELETE", f"/draws/{draw}/trimmings")


def most_tubs(supplier, ingredient):
    """A gram makes a million tubs, so an untrimmed draw is enough for 10**15 of them."""
    soup = add_soup("thinnest", [ingredient], 1_000_000, 0.001, 101, trim_percent=90)
    for kg in [0] + [100_000] * 19:
        batch = add("/batches", soup_id=soup, made_on=DAY, planned_tubs=1)
        call("PUT", f"/batches/{batch}/tubs", {"tubs": 1})
        receipt = receive(supplier, ingredient, 100_000, 10_000_000)
        draw = add("/draws", receipt_id=receipt, kg=100_000, batch_ids=[batch])
        call("PUT", f"/draws/{draw}/trimmings", {"kg": kg})
    [row] = call("GET", f"/supplier-yields?soup_id={soup}")["items"]
    assert (row["weighed"]["yield_percent"], row["weighed"]["cost_per_tub"]) == (50, 0)
    assert (row["beaten_by"]["cost_per_tub"], row["beaten_by"]["saving"]) == (0, 99_000_000)


# These share one database, and each has a soup of its own, so they may come in any order. But
# `largest` counts the rows of the whole supplier report, so the rest keep to one of its suppliers
# and ingredients. What needs more of those goes in many_rows.py.
with two_servers():
    suppliers = [add("/suppliers", name=name) for name in ["Dale Farm", "Bargain Veg"]]
    ingredients = [add("/ingredients", name=f"ingredient {n}") for n in range(200)]
    race(suppliers[0], ingredients[0])
    race_trimmings(suppliers[0], ingredients[0])
    largest(suppliers, ingredients)
    race_corrections(suppliers[0], ingredients[0])
    most_tubs(suppliers[0], ingredients[0])
    race_total(suppliers[0], ingredients[0])

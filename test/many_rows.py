#!/usr/bin/env python3
"""Asks the built server for reports on very many suppliers, batches and deliveries."""
import os
import subprocess

from harness import add, add_finished_batches, add_soup, call, check_total, receive, two_servers


def most_rivals(ingredient):
    """Each of 500 cheap suppliers is beaten by 500 others, who all tie."""
    soup = add_soup("contested", [ingredient], 100, 100, 1)
    call("PUT", "/settings", {"required_batches": 1})
    for cost, tubs in [(90, 50), (100, 100)]:
        for batch in add_finished_batches(soup, 500, tubs):
            receipt = receive(add("/suppliers", name=f"supplier {batch}"), ingredient, 100, cost)
            add("/draws", receipt_id=receipt, kg=100, batch_ids=[batch])
    rows = call("GET", f"/supplier-yields?soup_id={soup}")["items"]
    named = [row["beaten_by"]["supplier_id"] for row in rows if row["flagged"]]
    assert named == [rows[500]["supplier_id"]] * 500


def most_batches(ingredient):
    """Each should cost $10**12, so together they're more cents than 64 bits hold."""
    soup = add_soup("dearest", [ingredient], 1, 100, 10_000)
    first = add_finished_batches(soup, 100_000, tubs=1_000_000)[0]
    cost = call("GET", f"/batches/{first}/cost")["cost"]
    assert cost["expected"] == 10**12
    check_total(soup, [cost] * 100_000)


def most_loss(supplier, ingredient):
    """100,000 of the dearest deliveries are lost whole. They too go straight to the database."""
    insert = f"""
        insert into receipt (supplier_id, ingredient_id, received_on, kg, cost, found, lost, recorded_by)
        select {supplier}, {ingredient}, '2028-01-01', 100000, 10000000, 0, 100000, 1
        from generate_series(1, 100000)"""
    subprocess.check_call(["psql", "-Xq", "-c", insert, os.environ["DATABASE_URL"]])
    assert call("GET", "/costs/total?from=2028-01-01")["loss_not_charged"] == 10**12


# No answer here depends on the order. `most_rivals` is first because it makes thousands of
# requests, which the others' 100,000 rows could slow.
with two_servers():
    supplier = add("/suppliers", name="Dale Farm")
    ingredient = add("/ingredients", name="carrot")
    most_rivals(ingredient)
    most_batches(ingredient)
    most_loss(supplier, ingredient)

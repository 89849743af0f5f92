#!/usr/bin/env python3
"""Runs the built server on the largest values, and on a merge and an undo that race helpers' orders."""
import http.client
import json
import os
import subprocess
import threading
import time
import unicodedata
from concurrent.futures import ThreadPoolExecutor
from urllib.parse import quote

TOKEN = "the owner's token for this script"
ORDERS = 3000
LISTINGS = 1000
CHOICES = 500
local = threading.local()


def send(method, path, body=None):
    if not hasattr(local, "connection"):
        local.connection = http.client.HTTPConnection("127.0.0.1", int(os.environ["PORT"]))
    headers = {"Authorization": f"Bearer {TOKEN}", "Content-Type": "application/json"}
    local.connection.request(method, path, body and json.dumps(body), headers)
    reply = local.connection.getresponse()
    return reply.status, json.loads(reply.read())


def ok(method, path, body=None):
    status, reply = send(method, path, body)
    assert status in (200, 201), (method, path, status, reply)
    return reply


def add(path, **body):
    return ok("POST", path, body)


def all_pages(path):
    page = ok("GET", path)
    yield from page["items"]
    while page.get("next"):
        page = ok("GET", f"{path}&after={page['next']}")
        yield from page["items"]


def wait_until_up(server):
    for _ in range(600):
        assert server.poll() is None, "the server stopped"
        try:
            return ok("GET", "/products")
        except ConnectionError:
            del local.connection
            time.sleep(0.1)
    raise AssertionError("the server didn't start")


def largest_values():
    name, barcode, million, crore = "श" * 100, "7" * 64, 10**6, 10**7
    product = add("/products", name=name)["id"]
    single = add(f"/products/{product}/packs", pieces=1, is_sealed=True)["id"]
    crate = add(f"/products/{product}/packs", pieces=million, is_sealed=True)["id"]
    entry = add("/entries", name=name, barcode=barcode, printed_price=crore)
    customer, supplier = add("/customers", name=name)["id"], add("/suppliers", name=name)["id"]
    order = dict(customer_id=customer, packs=million, every_days=1)
    order_id = add("/orders", pack_id=entry["pack_id"], **order)["id"]
    add("/listings", supplier_id=supplier, pack_id=entry["pack_id"], packs=million, cost=crore)
    status, refused = send("POST", f"/entries/{entry['id']}/merge", dict(pack_id=single, pieces=million))
    assert (status, refused["code"]) == (409, "too_many_packs")
    shown = ok("GET", f"/entries/{entry['id']}/merge?pack_id={crate}&pieces={million}")
    assert shown["label"] == dict(barcode=barcode, printed_price=crore, selling_price=crore, is_new=True)
    assert shown["listings"][0]["pieces"] == shown["orders"][0]["pieces"] == 10**12
    merged = add(f"/entries/{entry['id']}/merge", pack_id=crate, pieces=million)

    assert [saved["pieces"] for saved in all_pages(f"/orders?pack_id={crate}")] == [10**12]
    ok("PUT", f"/orders/{order_id}", dict(order, pack_id=crate))
    scanned = ok("GET", f"/scan?barcode={barcode}")
    assert scanned["choices"][0]["selling_price"] == crore
    assert scanned["suppliers"][0]["listing"]["pieces"] == 10**12

    assert [listed["name"] for listed in all_pages(f"/merges?barcode={barcode}")] == [name]
    undone = ok("POST", f"/merges/{merged['merge_id']}/undo")
    assert undone["entry"] == entry
    assert undone["orders"][0]["packs"] == undone["listings"][0]["packs"] == million

    for price in crore, 9_999_999.99:
        shown = ok("GET", f"/entries/{entry['id']}/merge?pack_id={crate}&pieces={million}&selling_price={price}")
        merged = add(f"/entries/{entry['id']}/merge", pack_id=crate, pieces=million, selling_price=price)
        [choice] = ok("GET", f"/scan?barcode={barcode}")["choices"]
        assert shown["label"]["selling_price"] == choice["selling_price"] == price
        assert ok("POST", f"/merges/{merged['merge_id']}/undo")["entry"] == entry


def longest_search():
    name = "\u1f82" * 100  # No character comes apart into more than this one's four.
    add("/products", name=name)
    for part in name, unicodedata.normalize("NFD", name):
        assert [found["name"] for found in all_pages(f"/products?name={quote(part)}")] == [name]


def much_reused_barcode():
    for rupees in range(1, CHOICES + 1):
        add("/entries", name="something", barcode="REUSED", printed_price=rupees)
    scanned = ok("GET", "/scan?barcode=REUSED")
    assert scanned["must_choose"]
    assert [choice["printed_price"] for choice in scanned["choices"]] == list(range(1, CHOICES + 1))


def merge_among_orders():
    product = add("/products", name="Shampoo")["id"]
    box = add(f"/products/{product}/packs", pieces=50, is_sealed=False)["id"]
    entry = add("/entries", name="blue shampoo", barcode="890", printed_price=24)
    customer = add("/customers", name="The hostel")["id"]
    supplier = add("/suppliers", name="Mehta")["id"]
    for packs in range(1, LISTINGS + 1):
        add("/listings", supplier_id=supplier, pack_id=entry["pack_id"], packs=packs, cost=packs)
    expected, enough = {}, threading.Event()

    # Each helper keeps taking orders for the entry until it's gone.
    def take_orders():
        try:
            for count in range(1, 10 * ORDERS):
                body = dict(customer_id=customer, pack_id=entry["pack_id"], packs=count, every_days=7)
                status, order = send("POST", "/orders", body)
                if status == 404:
                    return
                assert status == 201, (status, order)
                expected[order["id"]] = count * 12
                if len(expected) >= ORDERS:
                    enough.set()
        finally:
            enough.set()

    with ThreadPoolExecutor(4) as pool:
        helpers = [pool.submit(take_orders) for _ in range(4)]
        enough.wait()
        del local.connection  # It may have been idle for too long.
        shown = ok("GET", f"/entries/{entry['id']}/merge?pack_id={box}&pieces=12")
        started = time.monotonic()
        merged = add(f"/entries/{entry['id']}/merge", pack_id=box, pieces=12)
        print(f"merged {len(merged['orders'])} orders in {time.monotonic() - started:.2f} s")
        for helper in helpers:
            helper.result()

    # Orders that were taken after the preview are merged too.
    merged_orders = {order["id"]: order for order in merged["orders"]}
    assert len(shown["orders"]) >= ORDERS and len(shown["listings"]) == LISTINGS
    assert all(order == merged_orders[order["id"]] for order in shown["orders"])
    assert [dict(lot, pack_id=merged["label"]["pack_id"]) for lot in shown["listings"]] == merged["listings"]

    orders = all_pages(f"/orders?pack_id={box}")
    assert len(expected) >= ORDERS
    assert {order["id"]: order["packs"] * 50 + order["loose_pieces"] for order in orders} == expected
    return merged, box, customer


def undo_among_orders(merged, box, customer):
    taken, busy, is_over = [], threading.Event(), threading.Event()

    # Each helper keeps taking orders for the pack that the merge's orders are on.
    def take_orders():
        try:
            while not is_over.is_set():
                taken.append(add("/orders", customer_id=customer, pack_id=box, packs=1, every_days=7)["id"])
                busy.set()
        finally:
            busy.set()

    with ThreadPoolExecutor(4) as pool:
        helpers = [pool.submit(take_orders) for _ in range(4)]
        try:
            busy.wait()
            started = time.monotonic()
            undone = ok("POST", f"/merges/{merged['merge_id']}/undo")
            print(f"took back {len(undone['orders'])} orders in {time.monotonic() - started:.2f} s")
        finally:
            is_over.set()
        for helper in helpers:
            helper.result()

    for kind in "orders", "listings":
        assert undone[f"left_{kind}"] == []
        assert [(row["id"], row["packs"] * 12) for row in undone[kind]] == [
            (row["id"], row["pieces"]) for row in merged[kind]
        ]
    assert [order["id"] for order in all_pages(f"/orders?pack_id={box}")] == sorted(taken)


with open("server.log", "w") as log:
    server = subprocess.Popen(os.environ["PROGRAM"], env={**os.environ, "OWNER_TOKEN": TOKEN}, stderr=log)
try:
    wait_until_up(server)
    largest_values()
    longest_search()
    much_reused_barcode()
    undo_among_orders(*merge_among_orders())
finally:
    server.terminate()
    server.wait()

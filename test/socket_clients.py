#!/usr/bin/env python3
"""Talks to the built daemon, $PROGRAM, as other programs would: badly, many at once, and at size."""
import json
import os
import socket
from concurrent.futures import ThreadPoolExecutor

from branch import HEADER, Branch, id_in, wait_for

ITEMS = 150_000  # A menu of this size nearly fills a request.
SOUP = {"category": "lunch", "price": 6, "min": 5, "max": 8, "available": True}
SELL_OUT = {"do": "add", "scope": "all", "effect": "sold_out", "when": {"until": "1h"}, "author": "bo"}
SCHEDULE_SOUP = {"do": "publish", "menu": {"soup": SOUP}, "from": "4h", "author": "hq"}


def connect(branch):
    client = socket.socket(socket.AF_UNIX)
    # The whole path may be too long for a socket's address.
    client.connect(os.path.relpath(branch.place / "branch/socket"))
    return client


def send(branch, request):
    line = request if isinstance(request, bytes) else json.dumps(request).encode()
    with connect(branch) as client:
        client.sendall(line + b"\n")
        return json.loads(client.makefile().readline())


def publish(branch, count, options=""):
    rows = (f"dish {n},group {n % 50},10.00,9.00,12.00,yes\n" for n in range(count))
    (branch.place / "menu.csv").write_text(HEADER + "".join(rows))
    return branch.run(f"publish menu.csv {options} --by hq")


def sell_out_at_once(branch, count):
    """Has a client sell out each of the first `count` dishes, and returns the changes' ids."""
    requests = [{**SELL_OUT, "scope": {"item": f"dish {n}"}} for n in range(count)]
    with ThreadPoolExecutor(100) as pool:
        return {id_in(reply["done"]) for reply in pool.map(lambda request: send(branch, request), requests)}


def last_update(branch):
    wait_for(branch.is_up_to_date)
    return json.loads(branch.update_lines()[-1])


def check_bad_clients(branch):
    with connect(branch) as _silent, connect(branch) as unfinished:
        unfinished.sendall(json.dumps(SELL_OUT).encode())
        for request in [
            b"",
            b"\xff{",
            {"do": "dance"},
            b'{"do":"preview","at":"1h","at":"2h"}',
            {**SELL_OUT, "author": " "},
            {**SELL_OUT, "effect": {"percent_off": 101}},
            {**SELL_OUT, "when": {"until": "1h", "huors": "11:00-14:00"}},
            {"do": "publish", "menu": {"soup": {**SOUP, "price": 4}}, "author": "hq"},
            {"do": "withdraw", "author": "hq"},
            {"do": "withdraw", "item": "dish 0", "when": {"until": "1h"}, "author": "hq"},
        ]:
            assert send(branch, request)["refused"].startswith("bad request"), request
    assert send(branch, {"do": "changes"}) == {"done": "no changes"}
    assert id_in(send(branch, SELL_OUT)["done"]) == 1


def check_many_clients(branch):
    assert sell_out_at_once(branch, 200) == set(range(1, 201))
    assert branch.ask("preview").count("unavailable") == 200


def check_largest_menu(branch):
    sell_out_at_once(branch, 200)
    assert "over 16 MiB" in publish(branch, 2 * ITEMS).stderr
    assert publish(branch, ITEMS).returncode == 0
    branch.ask("discount 50% --category 'group 7' --until 1h --by ann")
    wait_for(lambda: len(last_update(branch)["set"]) == ITEMS // 50)
    assert {listing["price"] for listing in last_update(branch)["set"].values()} == {9}
    assert branch.ask("preview").count("\n") == ITEMS + 1
    assert branch.ask("explain").count("raised to the minimum") == ITEMS // 50

    reply = branch.ask("price 11 --category 'group 7' --until 1h --by ann")
    assert reply.count("it overrides: ") == 1

    dropped = [f"  dropped: dish {n}\n" for n in range(1, ITEMS)]
    assert publish(branch, 1).stdout == "hq published a menu of 1 item\n" + "".join(dropped)
    logged = branch.log().splitlines(keepends=True)
    assert [line for line in logged if line.startswith("  dropped: ")] == dropped


def check_largest_scheduled_menu(branch):
    menu_id = max(sell_out_at_once(branch, 200)) + 1
    reply = publish(branch, ITEMS, "--from 2h").stdout
    assert reply.startswith(f"scheduled #{menu_id} menu of {ITEMS:,} items")
    assert branch.ask("preview --at 3h").count("\n") == ITEMS + 1
    reply = branch.ask("discount 50% --all --until 3h --by ann")
    assert reply.count(f"minimum of 9.00, under menu #{menu_id}\n") == ITEMS

    next_id = id_in(reply) + 1
    reply = send(branch, SCHEDULE_SOUP)["done"]
    assert reply.startswith(f"scheduled #{next_id} ") and reply.count("dropped: ") == ITEMS
    assert branch.ask(f"cancel {menu_id} --by hq").startswith(f"hq canceled #{menu_id} ")


def check_withdrawal_from_largest_menu(branch):
    sell_out_at_once(branch, 200)
    assert "done" in send(branch, SCHEDULE_SOUP)
    assert publish(branch, ITEMS).returncode == 0
    reply = send(branch, {"do": "withdraw", "item": "dish 500", "author": "hq"})
    assert reply == {"done": "hq withdrew dish 500"}
    wait_for(branch.is_up_to_date)
    branch.kill_daemon_and_restart()

    update = last_update(branch)
    assert update["whole_menu"] and len(update["set"]) == ITEMS
    assert update["set"]["dish 500"] == {"price": 10, "available": False}
    assert publish(branch, ITEMS).stdout.splitlines()[1] == "  offered again: dish 500"
    wait_for(lambda: last_update(branch)["set"] == {"dish 500": {"price": 10, "available": True}})


for check in [
    check_bad_clients,
    check_many_clients,
    check_largest_menu,
    check_largest_scheduled_menu,
    check_withdrawal_from_largest_menu,
]:
    with Branch() as branch:
        branch.start()
        assert publish(branch, 200).returncode == 0
        check(branch)
        branch.stop()

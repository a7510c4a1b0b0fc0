#!/usr/bin/env python3
"""Talks to the built daemon, $PROGRAM, as other programs would: badly, many at once, and at size."""
import json
import os
import socket
import subprocess
import time
from concurrent.futures import ThreadPoolExecutor

PROGRAM = os.environ["PROGRAM"]
ITEMS = 150_000  # A menu of this size nearly fills a request.
os.environ.update(MENU_DIR="branch", TZ="UTC")


def wait_for(condition):
    deadline = time.monotonic() + 60
    while not condition():
        assert time.monotonic() < deadline, "timed out"
        time.sleep(0.05)


def run(*arguments):
    return subprocess.run([PROGRAM, *arguments], capture_output=True, text=True)


def output_of(*arguments):
    result = run(*arguments)
    assert result.returncode == 0, result.stderr
    return result.stdout


def start_daemon():
    with open("log", "a") as log:
        return subprocess.Popen([PROGRAM, "serve", "--run", "./till"], stderr=log)


def connect():
    client = socket.socket(socket.AF_UNIX)
    client.connect("branch/socket")
    return client


def ask(request):
    line = request if isinstance(request, bytes) else json.dumps(request).encode()
    with connect() as client:
        client.sendall(line + b"\n")
        return json.loads(client.makefile().readline())


def publish(count, *options):
    with open("menu.csv", "w") as file:
        file.write("item,category,price,min,max,available\n")
        file.writelines(f"dish {n},group {n % 50},10.00,9.00,12.00,yes\n" for n in range(count))
    return run("publish", "menu.csv", *options, "--by", "hq")


def last_update():
    wait_for(lambda: "up to date" in output_of("status"))
    with open("update") as file:
        return json.load(file)


def check_bad_clients():
    draft = {"do": "add", "scope": "all", "effect": "sold_out", "when": {"until": "1h"}, "author": "bo"}
    item = {"category": "lunch", "price": 4, "min": 5, "max": 8, "available": True}
    with connect() as _silent, connect() as unfinished:
        unfinished.sendall(json.dumps(draft).encode())
        for request in [
            b"",
            b"\xff{",
            {"do": "dance"},
            b'{"do":"preview","at":"1h","at":"2h"}',
            {**draft, "author": " "},
            {**draft, "effect": {"percent_off": 101}},
            {**draft, "when": {"until": "1h", "huors": "11:00-14:00"}},
            {"do": "publish", "menu": {"soup": item}, "author": "hq"},
            {"do": "withdraw", "author": "hq"},
            {"do": "withdraw", "item": "dish 0", "when": {"until": "1h"}, "author": "hq"},
        ]:
            assert ask(request)["refused"].startswith("bad request"), request
    assert ask({"do": "changes"}) == {"done": "no changes"}


def check_many_clients():
    def sell_out(n):
        scope = {"item": f"dish {n}"}
        return ask({"do": "add", "scope": scope, "effect": "sold_out", "when": {"until": "1h"}, "author": "bo"})

    with ThreadPoolExecutor(100) as pool:
        ids = {reply["done"].split()[1] for reply in pool.map(sell_out, range(200))}
    assert ids == {f"#{n + 1}" for n in range(200)}
    assert output_of("preview").count("unavailable") == 200


def check_largest_menu():
    assert "over 16 MiB" in publish(2 * ITEMS).stderr
    assert publish(ITEMS).returncode == 0
    output_of("discount", "50%", "--category", "group 7", "--until", "1h", "--by", "ann")
    wait_for(lambda: len(last_update()["set"]) == ITEMS // 50)
    assert {listing["price"] for listing in last_update()["set"].values()} == {9}
    assert output_of("preview").count("\n") == ITEMS + 1
    assert output_of("explain").count("raised to the minimum") == ITEMS // 50

    reply = output_of("price", "11", "--category", "group 7", "--until", "1h", "--by", "ann")
    assert reply.count("it overrides: ") == 1

    dropped = [f"  dropped: dish {n}\n" for n in range(1, ITEMS)]
    assert publish(1).stdout == "hq published a menu of 1 item\n" + "".join(dropped)
    with open("log") as file:
        assert [line for line in file if line.startswith("  dropped: ")] == dropped


def check_largest_scheduled_menu():
    assert publish(ITEMS, "--from", "2h").stdout.startswith(f"scheduled #203 menu of {ITEMS:,} items")
    assert output_of("preview", "--at", "3h").count("\n") == ITEMS + 1
    reply = output_of("discount", "50%", "--all", "--until", "3h", "--by", "ann")
    assert reply.count("minimum of 9.00, under menu #203\n") == ITEMS

    item = {"category": "lunch", "price": 6, "min": 5, "max": 8, "available": True}
    reply = ask({"do": "publish", "menu": {"soup": item}, "from": "4h", "author": "hq"})["done"]
    assert reply.startswith("scheduled #205 ") and reply.count("dropped: ") == ITEMS
    assert output_of("cancel", "203", "--by", "hq").startswith("hq canceled #203 ")


def check_withdrawal_from_largest_menu():
    global daemon
    output_of("cancel", "204", "--by", "ann")
    assert publish(ITEMS).returncode == 0
    assert ask({"do": "withdraw", "item": "dish 500", "author": "hq"}) == {"done": "hq withdrew dish 500"}
    wait_for(lambda: "up to date" in output_of("status"))
    daemon.kill()
    daemon.wait()
    daemon = start_daemon()
    wait_for(lambda: run("status").returncode == 0)

    update = last_update()
    assert update["whole_menu"] and len(update["set"]) == ITEMS
    assert update["set"]["dish 500"] == {"price": 10, "available": False}
    assert publish(ITEMS).stdout.splitlines()[1] == "  offered again: dish 500"
    wait_for(lambda: last_update()["set"] == {"dish 500": {"price": 10, "available": True}})


with open("till", "w") as till:
    till.write("#!/bin/sh\ncat > update.new && mv update.new update\n")
os.chmod("till", 0o755)

daemon = start_daemon()
try:
    wait_for(lambda: run("status").returncode == 0)
    assert publish(200).returncode == 0
    check_bad_clients()
    check_many_clients()
    check_largest_menu()
    check_largest_scheduled_menu()
    check_withdrawal_from_largest_menu()
finally:
    daemon.terminate()
    daemon.wait()
assert daemon.returncode == 0

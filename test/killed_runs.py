#!/usr/bin/env python3
"""Kills the built daemon, $PROGRAM, or its child, during a run of the register command."""
import json
import os
import signal
import subprocess
import tempfile
import time
from concurrent.futures import ThreadPoolExecutor
from pathlib import Path

PROGRAM = os.environ["PROGRAM"]
os.environ.update(MENU_DIR="branch", TZ="UTC")

MENU = """item,category,price,min,max,available
soup,lunch,6.50,5.00,8.00,yes
sandwich,lunch,9.00,6.00,11.00,yes
tea,drinks,2.00,2.00,3.00,yes
"""


def wait_for(condition, seconds=40):
    deadline = time.monotonic() + seconds
    while not condition():
        assert time.monotonic() < deadline, "timed out"
        time.sleep(0.05)


class Branch:
    """A daemon in a folder of its own, whose register command runs `slow_run` once."""

    def __init__(self, slow_run):
        self.place = Path(tempfile.mkdtemp(dir=".")).resolve()
        (self.place / "menu.csv").write_text(MENU)
        self.write_script("till", f"if [ -e slow ]; then rm slow; {slow_run}; else cat >> updates; fi")

    def __enter__(self):
        self.start()
        return self

    def __exit__(self, *_):
        self.daemon.terminate()
        self.daemon.wait()

    def write_script(self, name, text):
        # Another thread's child could inherit a file that's open here, and it then couldn't be run.
        script = f"#!/bin/sh\n{text}\n"
        subprocess.run(["sh", "-c", f"cat > {name} && chmod +x {name}"], input=script, text=True, cwd=self.place)

    def run(self, line):
        return subprocess.run([PROGRAM, *line.split()], cwd=self.place, capture_output=True, text=True)

    def ask(self, line):
        result = self.run(line)
        assert result.returncode == 0, result.stderr
        return result.stdout

    def start(self):
        self.daemon = subprocess.Popen([PROGRAM, "serve", "--run", "./till"], cwd=self.place)
        wait_for(lambda: self.run("status").returncode == 0)

    def is_up_to_date(self):
        return self.ask("status") == "the registers are up to date\n"

    def soup(self):
        updates = [json.loads(line)["set"] for line in (self.place / "updates").read_text().splitlines()]
        return [items["soup"] for items in updates if "soup" in items][-1]

    def begin_slow_run(self):
        self.ask("publish menu.csv --by hq")
        wait_for(self.is_up_to_date)
        (self.place / "slow").touch()
        self.ask("price 5 --item soup --until 1h --by ann")
        wait_for(lambda: not (self.place / "slow").exists())
        time.sleep(0.5)

    def kill_child(self):
        pid = self.daemon.pid
        child = Path(f"/proc/{pid}/task/{pid}/children").read_text().split()[-1]
        os.kill(int(child), signal.SIGKILL)

    def kill_both_and_restart(self):
        self.kill_child()
        self.daemon.kill()
        self.daemon.wait()
        self.start()


def check_slow_run(kill):
    with Branch("(sleep 5; cat) | cat >> updates") as branch:
        branch.begin_slow_run()
        kill(branch)
        branch.ask("withdraw soup --by hq")
        time.sleep(10)
        assert branch.soup() == {"price": 5, "available": False}, kill.__name__
        assert branch.is_up_to_date()


with ThreadPoolExecutor() as pool:
    list(pool.map(check_slow_run, [Branch.kill_child, Branch.kill_both_and_restart]))

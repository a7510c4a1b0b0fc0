#!/usr/bin/env python3
"""Kills the built daemon, $PROGRAM, or its child, during a run of the register command."""
import os
import signal
import time
from concurrent.futures import ThreadPoolExecutor
from pathlib import Path

from branch import Branch, wait_for

TIMEOUT = 20

# Each of these holds its update back until the file `go` exists, or for about a minute.
WAITER = """update=$(cat)
touch ready
for _ in $(seq 600); do [ -e go ] && break; sleep 0.1; done
echo "$update" >> updates"""
HOPPER = """touch ready
if [ -e go ] || [ "$2" = 6000 ]; then echo "$1" >> updates; else sleep 0.01; ./hopper "$1" $(($2 + 1)) & fi"""

# The ways in which a run's work can get away from the process that the daemon started.
ESCAPES = [
    "cat | ./waiter",
    "trap '' TERM HUP INT; cat | ./waiter",
    "cat | setsid ./waiter",
    "(cat | setsid -f ./waiter); sleep 60",
    "exec env -i PATH=\"$PATH\" sh -c 'cat | ./waiter'",
    "exec python3 -c \"import subprocess; subprocess.run('./waiter', env={}, start_new_session=True)\"",
    "ulimit -f 1000; cat | ./waiter",
    './hopper "$(cat)" 0; sleep 60',
]


class SlowBranch(Branch):
    """A branch whose daemon is running, and whose register command runs `slow_run` once."""

    def __init__(self, slow_run):
        super().__init__(f"if [ -e slow ]; then rm slow; {slow_run}; else cat >> updates; fi")
        self.write_script("waiter", WAITER)
        self.write_script("hopper", HOPPER)

    def __enter__(self):
        self.start()
        return self

    def __exit__(self, *failure):
        (self.place / "go").touch()
        super().__exit__(*failure)

    def start(self, first=""):
        return super().start(f"--timeout {TIMEOUT}s", first)

    def begin_slow_run(self):
        self.ask("publish menu.csv --by hq")
        wait_for(self.is_up_to_date)
        (self.place / "slow").touch()
        self.ask("price 5 --item soup --until 1h --by ann")
        wait_for(lambda: not (self.place / "slow").exists())
        time.sleep(0.5)

    def kill_child(self):
        pid = self.daemon.pid
        child = Path(f"/proc/{pid}/task/{pid}/children").read_text().split()[-1]
        os.kill(int(child), signal.SIGKILL)

    def kill_both_and_restart(self):
        self.kill_child()
        self.kill_daemon_and_restart()

    def kill_both_and_tidy_up(self):
        self.kill_child()
        self.kill_daemon()
        self.start("rm branch/lock branch/socket;")


def check_slow_run(kill):
    with SlowBranch("(sleep 5; cat) | cat >> updates") as branch:
        branch.begin_slow_run()
        kill(branch)
        branch.ask("withdraw soup --by hq")
        time.sleep(10)
        assert branch.registers_show("soup") == {"price": 5, "available": False}, kill.__name__
        assert branch.is_up_to_date()


def check_escape(kill, escape):
    """However the run got away, updates go on, and once they're up to date they stay so."""
    with SlowBranch(escape) as branch:
        branch.begin_slow_run()
        wait_for((branch.place / "ready").exists)
        kill(branch)
        branch.ask("withdraw soup --by hq")
        wait_for(branch.is_up_to_date, TIMEOUT)
        (branch.place / "go").touch()
        time.sleep(1)
        assert branch.registers_show("soup") == {"price": 5, "available": False}, (kill.__name__, escape)


def check_bystanders(kill):
    """Neither a copied branch's run, nor a process that only resembles a run, is disturbed."""
    with SlowBranch(ESCAPES[0]) as branch, SlowBranch(ESCAPES[0]) as other:
        branch.kill_daemon()
        other.kill_daemon()
        branch.shell(f"cp -a branch '{other.place}'")
        other.start()
        other.begin_slow_run()

        # This one is the daemon's child, in its group, runs the same script and has its lock file open.
        (branch.place / "aside").mkdir()
        branch.start("(cd aside; echo unharmed | ../waiter 3< ../branch/lock) &")
        branch.begin_slow_run()
        kill(branch)
        wait_for(branch.is_up_to_date, TIMEOUT)

        (branch.place / "aside/go").touch()
        (other.place / "go").touch()
        wait_for((branch.place / "aside/updates").exists)
        wait_for(other.is_up_to_date)
        assert "weren't updated" not in (other.place / "log").read_text()


KILLS = [
    SlowBranch.kill_child,
    SlowBranch.kill_both_and_restart,
    SlowBranch.kill_daemon_and_restart,
    SlowBranch.kill_both_and_tidy_up,
]

with ThreadPoolExecutor(8) as pool:
    checks = [pool.submit(check_slow_run, kill) for kill in KILLS[:2]]
    checks += [pool.submit(check_escape, kill, escape) for kill in KILLS for escape in ESCAPES]
    checks += [pool.submit(check_bystanders, kill) for kill in KILLS]

failures = [check for check in checks if check.exception()]
print(f"{len(failures)} of {len(checks)} checks failed")
for check in failures:
    check.result()

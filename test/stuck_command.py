#!/usr/bin/env python3
"""Gives the built daemon, $PROGRAM, a register command that hangs, and then leaves a process behind.

Each time, the command has to be stopped in full, and tried again.
"""
from pathlib import Path

from branch import Branch, wait_for

REGISTERS = """update=$(cat)
if [ -e hang ]; then
  sleep 60 &
  echo $! > helper.new && mv helper.new helper
  wait
fi
if [ -e stray ]; then sleep 60 & fi
echo "$update" >> updates"""


def is_behind(branch, reason):
    status = branch.ask("status")
    return status.startswith("the registers have been behind") and reason in status


with Branch(REGISTERS) as branch:
    branch.open("--timeout 3s")
    branch.shell("touch hang")
    branch.ask("sold-out --item tea --until 1h --by bo")
    wait_for((branch.place / "helper").exists)
    helper = int((branch.place / "helper").read_text())
    wait_for(lambda: is_behind(branch, "timed out"))
    wait_for(lambda: not Path(f"/proc/{helper}").exists())

    branch.shell("touch stray && rm hang")
    wait_for(lambda: is_behind(branch, "left a process running"))

    branch.shell("rm stray")
    wait_for(branch.is_up_to_date)
    branch.wait_for_update("tea", 2.00, available=False)
    branch.stop()

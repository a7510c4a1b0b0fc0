"""What the scripts here share: a branch that runs the built program, $PROGRAM."""
import json
import os
import stat
import subprocess
import tempfile
import time
from pathlib import Path

os.environ.update(MENU_DIR="branch", TZ="UTC")

HEADER = "item,category,price,min,max,available\n"
MENU = f"""{HEADER}soup,lunch,6.50,5.00,8.00,yes
sandwich,lunch,9.00,6.00,11.00,yes
tea,drinks,2.00,2.00,3.00,yes
"""


def wait_for(condition, seconds=40):
    deadline = time.monotonic() + seconds
    while not condition():
        assert time.monotonic() < deadline, "timed out"
        time.sleep(0.05)


def id_in(reply):
    """Returns the id from a reply such as `added #3 ...`."""
    return int(reply.split(maxsplit=2)[1].removeprefix("#"))


class Branch:
    """A new working folder that has menu.csv, and the register command ./registers.

    Use it in a `with`, which ends any daemon that's left. Commands go through the shell, and
    `first` is what that shell does beforehand, such as "umask 077;".
    """

    def __init__(self, registers="cat >> updates"):
        self.place = Path(tempfile.mkdtemp(dir=".")).resolve()
        self.daemons = []
        (self.place / "menu.csv").write_text(MENU)
        (self.place / "log").touch()
        self.write_script("registers", registers)

    def __enter__(self):
        return self

    def __exit__(self, failure, *_):
        for daemon in self.daemons:
            daemon.kill()
            daemon.wait()
        if failure:
            print(f"the log ends with:\n{self.log()[-2000:]}")

    def write_script(self, name, text):
        # Another thread's child could inherit a file that's open here, and it then couldn't be run.
        self.shell(f"cat > {name} && chmod +x {name}", input=f"#!/bin/sh\n{text}\n")

    def shell(self, command, input=""):
        subprocess.run(command, shell=True, cwd=self.place, input=input, text=True, check=True)

    def run(self, arguments, first=""):
        command = f'{first} exec "$PROGRAM" {arguments}'
        return subprocess.run(command, shell=True, cwd=self.place, capture_output=True, text=True)

    def ask(self, arguments, first=""):
        """Runs a command that has to succeed, and returns what it printed."""
        result = self.run(arguments, first)
        assert result.returncode == 0, result.stderr
        return result.stdout

    def start(self, options="", first="", registers="./registers"):
        """Starts a daemon, and waits until it answers in the folder `branch`."""
        command = f'exec 2>> log; {first} exec "$PROGRAM" serve --run {registers} {options}'
        self.daemons.append(subprocess.Popen(command, shell=True, cwd=self.place))
        wait_for(lambda: self.daemon.poll() is not None or self.run("status").returncode == 0)
        assert self.daemon.poll() is None, "the daemon didn't start"
        return self.daemon

    def open(self, options=""):
        """Starts a daemon, publishes menu.csv, and waits until the registers have it."""
        self.start(options)
        self.ask("publish menu.csv --by hq")
        wait_for(self.update_lines)
        assert json.loads(self.update_lines()[0])["whole_menu"]

    @property
    def daemon(self):
        """The daemon that was started last."""
        return self.daemons[-1]

    def stop(self):
        self.daemon.terminate()
        assert self.daemon.wait() == 0

    def kill_daemon(self):
        self.daemon.kill()
        self.daemon.wait()

    def kill_daemon_and_restart(self):
        self.kill_daemon()
        self.start()

    def is_up_to_date(self):
        return self.ask("status") == "the registers are up to date\n"

    def log(self):
        return (self.place / "log").read_text()

    def book(self):
        return (self.place / "branch/book.json").read_bytes()

    def mode_of(self, path):
        return stat.S_IMODE((self.place / path).stat().st_mode)

    def update_lines(self, folder="."):
        """Returns the lines that the register command has finished writing to `updates`."""
        file = self.place / folder / "updates"
        return file.read_text().split("\n")[:-1] if file.exists() else []

    def wait_for_update(self, item, price, available=True):
        """Waits until the last update is one that sets just this item."""
        listing = f'{{"price":{price:.2f},"available":{json.dumps(available)}}}'
        line = f'{{"whole_menu":false,"set":{{"{item}":{listing}}},"remove":[]}}'
        wait_for(lambda: self.update_lines()[-1:] == [line])

    def registers_show(self, item):
        """Returns what the registers were last sent for this item, or None."""
        for line in reversed(self.update_lines()):
            if listing := json.loads(line)["set"].get(item):
                return listing
        return None


def run_checks(*checks):
    """Calls each check with a new branch."""
    for check in checks:
        with Branch() as branch:
            check(branch)

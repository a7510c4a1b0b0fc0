#!/usr/bin/env python3
"""Takes the folder away from a running daemon, $PROGRAM, and starts another in its place."""
import signal
from functools import partial

from branch import MENU, id_in, run_checks, wait_for

LATER_OFFER = "price 5 --item soup --from 3s --until 1h --by ann"


def soup_price(branch):
    return branch.registers_show("soup")["price"]


def start_second(branch):
    """Starts a daemon whose menu doesn't allow the first one's offer."""
    branch.start()
    (branch.place / "menu.csv").write_text(MENU.replace("6.50,5.00", "7.00,7.00"))
    branch.ask("publish menu.csv --by hq")
    wait_for(lambda: soup_price(branch) == 7)


def check_first_daemon_stops(branch, replace):
    branch.open()
    first = branch.daemon
    branch.ask(LATER_OFFER)

    # The first daemon is held still, so that its offer begins only once the second is serving.
    first.send_signal(signal.SIGSTOP)
    branch.shell(replace)
    start_second(branch)
    first.send_signal(signal.SIGCONT)

    # It has to stop by itself, and leave the second one's price on the registers.
    wait_for(lambda: "is no longer this daemon" in branch.log() or soup_price(branch) == 5)
    assert soup_price(branch) == 7, replace
    assert first.wait() == 3
    branch.stop()


def check_first_daemon_saves_nothing(branch):
    """The first daemon can still be reached under its folder's new name."""
    branch.open()
    branch.shell("mv branch old")
    start_second(branch)
    saved = branch.book()
    assert branch.run("price 5 --item soup --until 1h --by ann --dir old").returncode == 3
    assert branch.book() == saved and soup_price(branch) == 7
    for daemon in branch.daemons:
        daemon.terminate()
        daemon.wait()


def check_daemon_carries_on_alone(branch):
    """With nobody in its place, a daemon carries on while its folder or its lock is away."""
    branch.open()
    offer_id = id_in(branch.ask(LATER_OFFER))
    branch.shell("mv branch old")
    wait_for(lambda: soup_price(branch) == 5)
    branch.shell("mv old branch && rm branch/lock")
    assert branch.run("serve --run ./registers").returncode == 3
    branch.ask(f"cancel {offer_id} --by ann")
    wait_for(lambda: soup_price(branch) == 6.5)
    branch.stop()


run_checks(
    partial(check_first_daemon_stops, replace="rm -r branch"),
    partial(check_first_daemon_stops, replace="mv branch old && cp -a old branch"),
    partial(check_first_daemon_stops, replace="rm branch/lock branch/socket"),
    check_first_daemon_saves_nothing,
    check_daemon_carries_on_alone,
)

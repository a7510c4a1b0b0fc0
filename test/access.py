#!/usr/bin/env python3
"""Checks whom the built daemon, $PROGRAM, keeps out: other users, and a second daemon."""
import os

from branch import MENU, id_in, run_checks


def check_file_modes(branch):
    branch.open()
    assert branch.mode_of("branch/socket") == 0o660
    assert branch.mode_of("branch/book.json") == 0o600
    branch.stop()


def check_second_daemon_is_refused(branch):
    branch.open()
    branch.kill_daemon_and_restart()
    assert branch.run("serve --run ./registers").returncode == 3
    branch.stop()


def check_user_who_is_not_head_office(branch):
    branch.open()
    menu_id = id_in(branch.ask("publish menu.csv --from 1h --by hq"))
    branch.kill_daemon()

    # The kernel says who is calling, whatever the request's author is.
    branch.start(f"--head-office-user {os.getuid() + 1}")
    saved = branch.book()
    (branch.place / "menu.csv").write_text(MENU.replace("6.50,5.00", "4.00,1.00"))
    for command in ["publish menu.csv", "publish menu.csv --from 2h", "withdraw soup", f"cancel {menu_id}"]:
        assert "only head office's user" in branch.run(f"{command} --by hq").stderr
    assert branch.book() == saved

    # That user can still add and cancel changes, under the menu and the bounds as they were.
    change_id = id_in(branch.ask("discount 50% --item soup --until 1h --by ann"))
    assert change_id == menu_id + 1
    branch.wait_for_update("soup", 5.00)
    branch.ask(f"cancel {change_id} --by ann")
    branch.wait_for_update("soup", 6.50)
    branch.stop()


run_checks(check_file_modes, check_second_daemon_is_refused, check_user_who_is_not_head_office)

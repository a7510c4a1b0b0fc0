#!/usr/bin/env python3
"""Checks when and how the built daemon, $PROGRAM, makes its folder, and that it runs nothing there."""
from functools import partial

from branch import run_checks, wait_for


def check_wrong_command_line_makes_no_folder(branch):
    result = branch.run("serve --dir new --run ./registers --timeout 0s")
    assert (result.returncode, result.stderr) == (2, "menu: --timeout: has to be above zero (see --help)\n")
    assert not (branch.place / "new").exists()


def check_mode_of_new_folder(branch, umask, mode):
    branch.start("--dir branch", f"unset MENU_DIR; umask {umask};")
    assert branch.mode_of("branch") == mode
    branch.stop()


def check_missing_parent_is_not_made(branch):
    result = branch.run("serve --dir a/b --run ./registers")
    assert (result.returncode, result.stderr) == (3, 'menu: "a/b": no such file or folder\n')
    assert not (branch.place / "a").exists()


def check_command_in_folder_never_runs(branch):
    branch.open()
    branch.stop()
    branch.shell("mv registers branch && rm updates")
    branch.start(registers="branch/registers")
    assert branch.ask("withdraw soup --by hq") == "hq withdrew soup\n"

    wait_for(lambda: "weren't updated" in branch.log().partition("hq withdrew soup")[2])
    status = branch.ask("status")
    assert status.startswith("the registers have been behind since ")
    assert status.endswith('"branch/registers": access is denied\n')
    branch.stop()
    assert not (branch.place / "updates").exists()


run_checks(
    check_wrong_command_line_makes_no_folder,
    partial(check_mode_of_new_folder, umask="022", mode=0o750),
    partial(check_mode_of_new_folder, umask="077", mode=0o700),
    check_missing_parent_is_not_made,
    check_command_in_folder_never_runs,
)

#!/usr/bin/env python3
"""Starts the built daemon, $PROGRAM, under the different names that its folder has."""
from shlex import quote

from branch import run_checks, wait_for


def wait_for_soup(branch, folder):
    """The register command writes its updates in the folder where the daemon was started."""
    wait_for(lambda: any("soup" in line for line in branch.update_lines(folder)))


def check_current_folder(branch):
    inside = "cd branch; unset MENU_DIR;"
    branch.shell("mkdir branch")
    branch.start("--dir .", inside, registers="../registers")
    branch.ask("status --dir .", inside)
    branch.ask("publish ../menu.csv --by hq --dir .", inside)
    wait_for_soup(branch, "branch")
    assert "another daemon is using" in branch.run("serve --dir ../branch --run ../registers", inside).stderr
    branch.stop()

    branch.start("--dir ./", inside, registers="../registers")
    branch.ask("status --dir ./", inside)
    assert "soup      6.50  available" in branch.ask("preview --dir ./", inside)
    branch.stop()


def check_every_name(branch):
    """From anywhere, and by either way of giving it, each name leads to the same book and the same lock."""
    branch.open()
    branch.stop()
    branch.shell("mkdir branch/inner && ln -s branch link")
    whole_path, registers = quote(f"{branch.place}/branch"), quote(f"{branch.place}/registers")
    names_by_folder = {
        ".": [
            whole_path, "branch/", "./branch", "link", "branch/.", "branch/./", "branch//", "link/.",
            "branch/inner/..", f"{whole_path}/.",
        ],
        "branch": [".", "./", "./."],
        "branch/inner": ["..", "../", "../."],
    }

    for folder, names in names_by_folder.items():
        for name in names:
            for option, setting in [(f"--dir {name}", "unset MENU_DIR"), ("", f"export MENU_DIR={name}")]:
                first = f"cd {folder}; {setting};"
                print(first, option)
                branch.shell(f"rm -f {folder}/updates")
                branch.start(option, first, registers)
                wait_for_soup(branch, folder)
                branch.ask(f"sold-out --all --from 1h --until 1h --by bo {option}", first)
                second = branch.run(f"serve --dir {whole_path} --run {registers}", first)
                assert "another daemon is using" in second.stderr
                branch.stop()


run_checks(check_current_folder, check_every_name)

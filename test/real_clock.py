#!/usr/bin/env python3
"""Has the built daemon, $PROGRAM, follow the real clock, while it's running and across a crash."""
import time

from branch import MENU, run_checks, wait_for


def check_discount_ends_at_head_offices_new_price(branch):
    branch.open()
    branch.ask("discount 10% --item soup --from 1s --until 6s --by ann")
    branch.wait_for_update("soup", 5.85)
    (branch.place / "menu.csv").write_text(MENU.replace("6.50", "7.00"))
    branch.ask("publish menu.csv --by hq")
    branch.wait_for_update("soup", 7.00)
    branch.stop()


def check_offer_that_passes_during_downtime_is_skipped(branch):
    branch.open()
    (branch.place / "menu.csv").write_text(MENU.replace("6.50", "7.00"))
    branch.ask("publish menu.csv --by hq")
    branch.ask("sold-out --item tea --until 1h --by bo")
    wait_for(branch.is_up_to_date)
    branch.ask("price 5 --item soup --from 3s --until 1s --by ann")
    branch.kill_daemon()
    (branch.place / "updates").unlink()
    time.sleep(4)

    branch.start()
    wait_for(branch.update_lines)
    assert branch.update_lines() == [
        '{"whole_menu":true,"set":{"soup":{"price":7.00,"available":true},'
        '"sandwich":{"price":9.00,"available":true},"tea":{"price":2.00,"available":false}},"remove":[]}'
    ]
    branch.stop()


def check_scheduled_menu_outlasts_a_crash(branch):
    branch.open()
    (branch.place / "next.csv").write_text(MENU.replace("tea", "coffee"))
    branch.ask("publish next.csv --from 3s --by hq")
    branch.ask("publish menu.csv --from 1h --by hq")
    branch.kill_daemon_and_restart()
    wait_for(lambda: branch.registers_show("coffee"))
    branch.stop()


run_checks(
    check_discount_ends_at_head_offices_new_price,
    check_offer_that_passes_during_downtime_is_skipped,
    check_scheduled_menu_outlasts_a_crash,
)

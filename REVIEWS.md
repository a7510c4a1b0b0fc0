# Reviews

## 2027-01-07, at 73f7333
One bug was found.

### Bug: a run left from a killed daemon puts a recalled item back on sale
**Input.** Start the daemon and publish README.md's menu, with this as the register command:

```sh
#!/bin/sh
if [ -e slow ]; then rm slow; (sleep 5; cat) | cat >> updates; else cat >> updates; fi
```

Once `status` says that the registers are up to date:

1. Run `touch slow`, and then `menu price 5 --item soup --until 1h --by ann`.
2. During that slow run, send SIGKILL to both ids that `pidof` lists for the program's full path, as someone forcing a restart might. They are the daemon and its child `stet-exec`.
3. Start the daemon again at once, and run `menu withdraw soup --by hq`. It's confirmed.
4. Wait ten seconds, and look at `updates` and `menu status`.

**Right answer.** The registers end up with soup unavailable. README.md says that the command has "one run at a time", and NOTES.md's rules 4 and 7 say that the registers end up showing the present menu, and that a branch never sells what's withdrawn.

**What it did,** in three tries of three. The old run went on beside the new daemon's, and finished last:

    {"whole_menu":false,"set":{"soup":{"price":5.00,"available":false}},"remove":[]}
    {"whole_menu":false,"set":{"soup":{"price":5.00,"available":true}},"remove":[]}

No update followed, and `status` said `the registers are up to date`. It doesn't happen when the daemon alone gets SIGKILL, SIGQUIT or SIGTERM.

### For the owner to decide
Each of these was seen, and follows the written rules, but could hurt.

1. **Should a recall get past an update that keeps failing?** With a command that rejects any update naming `pie`, head office published pie, dropped it again, and withdrew soup. The retries still named pie, to remove it, so soup stayed on sale until a restart. `status` said that the registers were behind, but the reply was just `hq withdrew soup`.
2. **May a recall wait?** The ticket wants it within the minute. With a 4-second command already running, it took 8 seconds. Behind 200 silent connections, which anyone who may use the socket can open, `withdraw` took 30. While the folder was moved away, it failed with 3, and nothing was sent.
3. **Should an item that's only on a waiting menu be withdrawable?** `withdraw pie` said `the menu has no item named pie`, with no word of that menu, and pie went on sale when it took over.
4. **Should a waiting menu keep its `no` after the recall is over?** After scheduling, withdrawing soup and publishing it again, soup went off sale when the waiting menu took over, though every file said `yes`. No reply, log line or row of `changes` said that the menu had been altered.
5. **Should `publish --from` refuse a date that's long past?** With the year mistyped, `--from 2026-01-09T06:00` replaced the menu at once, with no id to cancel.
6. **Should `--from 06:00 --until 06:00` wait for 06:00?** Given at 22:09, it began at once, and was set to end at the next 06:00, when its author may have meant it to begin.
7. **Are these older rules still wanted?** A CSV cut between rows takes the missing items off the registers. An item's older `available` keeps it on sale through `sold-out --all`. The reply warns of both. But nobody is told when a new minimum wipes out a running discount, and any caller can sign a cancellation as `hq`.

### Tried, with no bug found
- **Withdrawals:** repeats, discounts ending meanwhile, a branch's `available`, restarts, wrong command lines, odd names such as `--all` and `help`, and a caller who isn't head office.
- **Overlaps:** 4,608 previews matched an independent model, with random changes, scheduled menus and withdrawals, around four changes of the clocks and after a restart.
- **Input:** odd and cut-off CSV and JSON, the largest price, times from year 0 to 9999, and several forms of TZ.
- **Crashes:** twenty clients at once through four SIGKILLs lost none of 394 confirmed withdrawals. A large book still opened after 25 kills around its saves.
- **The register command:** failing, timing out, ignoring SIGTERM and leaving processes behind.
- **Files:** a book.json that's cut, doubled or linked from outside the folder stops the start. A linked folder works, and keeps a second daemon out. A linked or piped CSV works.
- **Size:** with 150,000 items and 5,000 changes, the slowest command was `explain`, at 4.3 seconds. A stalled reader of the log held the daemon up, but lost no line.

Not tried: a real second Unix user, setting the clock, a power cut, and a menu falling due while its cancellation is saved.

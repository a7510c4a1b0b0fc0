# Reviews

## 2027-01-07, at 73f7333
One bug was found.

### Bug: a run left from a killed daemon puts a recalled item back on sale
**Input.** Start the daemon and publish README.md's menu, with this as the register command:

```sh
#!/bin/sh
if [ -e slow ]; then rm slow; (sleep 5; cat) | cat >> updates; else cat >> updates; fi
```

Once `status` says that the registers are up to date:

1. Run `touch slow`, and then `menu price 5 --item soup --until 1h --by ann`.
2. During that slow run, send SIGKILL to both ids that `pidof` lists for the program's full path, as someone forcing a restart might. They are the daemon and its child `stet-exec`.
3. Start the daemon again at once, and run `menu withdraw soup --by hq`. It's confirmed.
4. Wait ten seconds, and look at `updates` and `menu status`.

**Right answer.** The registers end up with soup unavailable. README.md says that the command has "one run at a time", and NOTES.md's rules 4 and 7 say that the registers end up showing the present menu, and that a branch never sells what's withdrawn.

**What it did,** in three tries of three. The old run went on beside the new daemon's, and finished last:

    {"whole_menu":false,"set":{"soup":{"price":5.00,"available":false}},"remove":[]}
    {"whole_menu":false,"set":{"soup":{"price":5.00,"available":true}},"remove":[]}

No update followed, and `status` said `the registers are up to date`. It doesn't happen when the daemon alone gets SIGKILL, SIGQUIT or SIGTERM.

### For the owner to decide
Each of these was seen, and follows the written rules, but could hurt.

1. **Should a recall get past an update that keeps failing?** With a command that rejects any update naming `pie`, head office published pie, dropped it again, and withdrew soup. The retries still named pie, to remove it, so soup stayed on sale until a restart. `status` said that the registers were behind, but the reply was just `hq withdrew soup`.
2. **May a recall wait?** The ticket wants it within the minute. With a 4-second command already running, it took 8 seconds. Behind 200 silent connections, which anyone who may use the socket can open, `withdraw` took 30. While the folder was moved away, it failed with 3, and nothing was sent.
3. **Should an item that's only on a waiting menu be withdrawable?** `withdraw pie` said `the menu has no item named pie`, with no word of that menu, and pie went on sale when it took over.
4. **Should a waiting menu keep its `no` after the recall is over?** After scheduling, withdrawing soup and publishing it again, soup went off sale when the waiting menu took over, though every file said `yes`. No reply, log line or row of `changes` said that the menu had been altered.
5. **Should `publish --from` refuse a date that's long past?** With the year mistyped, `--from 2026-01-09T06:00` replaced the menu at once, with no id to cancel.
6. **Should `--from 06:00 --until 06:00` wait for 06:00?** Given at 22:09, it began at once, and was set to end at the next 06:00, when its author may have meant it to begin.
7. **Are these older rules still wanted?** A CSV cut between rows takes the missing items off the registers. An item's older `available` keeps it on sale through `sold-out --all`. The reply warns of both. But nobody is told when a new minimum wipes out a running discount, and any caller can sign a cancellation as `hq`.

### Tried, with no bug found
- **Withdrawals:** repeats, discounts ending meanwhile, a branch's `available`, restarts, wrong command lines, odd names such as `--all` and `help`, and a caller who isn't head office.
- **Overlaps:** 4,608 previews matched an independent model, with random changes, scheduled menus and withdrawals, around four changes of the clocks and after a restart.
- **Input:** odd and cut-off CSV and JSON, the largest price, times from year 0 to 9999, and several forms of TZ.
- **Crashes:** twenty clients at once through four SIGKILLs lost none of 394 confirmed withdrawals. A large book still opened after 25 kills around its saves.
- **The register command:** failing, timing out, ignoring SIGTERM and leaving processes behind.
- **Files:** a book.json that's cut, doubled or linked from outside the folder stops the start. A linked folder works, and keeps a second daemon out. A linked or piped CSV works.
- **Size:** with 150,000 items and 5,000 changes, the slowest command was `explain`, at 4.3 seconds. A stalled reader of the log held the daemon up, but lost no line.

Not tried: a real second Unix user, setting the clock, a power cut, and a menu falling due while its cancellation is saved.

## 2027-01-07, a second review, at 29c2670
Two bugs were found. The first is another way to the harm in the review above, and the second is minor.

### Bug: a run that's reported as killed goes on, and puts a recalled item back on sale
Unlike the bug above, this needs no restart, and the daemon is never signaled.

**Input.** Start the daemon with the register command above, and publish README.md's menu. Once the registers are up to date:

1. Run `touch slow`, and then `menu price 5 --item soup --until 1h --by ann`.
2. During that slow run, send SIGKILL to the daemon's one child, as someone ending a stuck update might. Its id is in /proc/PID/task/PID/children.
3. Run `menu withdraw soup --by hq`. It's confirmed.
4. Wait ten seconds, and look at `updates` and `menu status`.

**Right answer.** The registers end up with soup unavailable, by NOTES.md's rules 4 and 7. README.md says that there's "one run at a time", and that any process that the command leaves behind is killed.

**What it did,** in three tries of three, with sleeps of 2 and 3 seconds. It logged `the registers weren't updated: the command was killed`, and sent the withdrawal. But the old run was still going, and finished last:

    {"whole_menu":false,"set":{"soup":{"price":5.00,"available":false}},"remove":[]}
    {"whole_menu":false,"set":{"soup":{"price":5.00,"available":true}},"remove":[]}

No update followed, and `status` said `the registers are up to date`. It doesn't happen with SIGTERM to the child, SIGTERM or SIGHUP to both, or SIGKILL or SIGINT to the daemon's process group.

### Bug: the daemon won't start with `.` as its folder
**Input.** With README.md's `registers` script in the current folder:

    mkdir branch && cd branch
    menu serve --dir . --run ../registers

**Right answer.** It starts, as it does there with `--dir "$PWD"` or `--dir ../branch`. README.md says that every command takes the folder from `--dir` or MENU_DIR, and `menu --dir . status` does reach a daemon in the current folder.

**What it did.** It exited with 3, and said `menu: ".": the path or the operation is invalid`. It fails likewise in a folder that already has a book, and with a MENU_DIR of `.`, `./`, `..` or `sub/.`.

### For the owner to decide
Each of these was seen, and breaks no written rule, but could hurt.

1. **Should an edit under a wrong clock lose confirmed ones?** On the simulated machine, soup was sold out for two days, and a menu was due in three. With the clock a year ahead, a change was added and a menu published. Once the clock was put right, the sold-out and the waiting menu were gone, and soup was on sale. No reply named either. Without those edits, both came back.
2. **Should `publish` say when it ends a recall?** After soup was withdrawn, a file with its `yes` was scheduled. The reply didn't mention soup, which went on sale when that menu took over. A plain publish is as quiet, and the ticket itself expects people to pick an old file.
3. **Should anyone be told when a new menu defeats a change?** Respelling the category `lunch` as `Lunch` put a sold-out lunch back on sale, while `changes` still called the sold-out `in force`. An offer of `price 5.95` became a surcharge when head office cut soup from 6.50 to 5.50.
4. **Should a canceled menu ever reach the registers?** NOTES.md allows it. With nine menus of 150,000 items in the book, a menu of three was canceled 0.2 seconds before its time. That was confirmed with no warning, but the registers lost all 150,000 items until the next update.
5. **May the register command be kept in the daemon's folder?** With `--run branch/registers`, the daemon starts and confirms edits, but never runs the command. `status` says `access is denied`, and only the log says to move it. README.md doesn't mention this, or that a missing folder is made only if its parent exists.

### Tried, with no bug found
- **Real updates:** 1,920 random steps, with changes and menus that fell due within seconds, withdrawals, cancellations and restarts. The register command failed 184 times after applying a random part of its update. The registers matched an independent model at all 64 checks.
- **Time:** a window opened by a live jump of the clocks, an offer that came and went under SIGSTOP, and a simulated clock set a year back and ahead, which didn't undo a withdrawal. A misspelled TZ stops the start.
- **`status`:** in 120 tries, polling it behind a slow run never gave `up to date` before the withdrawal had arrived.
- **The register command:** its variables, signals and open files, a name with spaces, calling `menu preview` itself, and being missing, replaced or relinked while the daemon runs.
- **Files:** odd and long folder names, a removed lock or program file, a log on a full device, a save over the file size limit, and a second daemon that came and went in a restored folder.
- **Versions:** a book from 2566030, before scheduled menus, gives the same explanation, and README.md's way back to that version keeps a withdrawal.
- **Input:** spreadsheet habits in the CSV, Persian and emoji names, repeated JSON fields, and thirty ways to write `--until`. Each was read rightly or refused.
- **Load:** 600 edits from up to 300 clients at once were all kept. Memory and open files stayed level over 6,000 edits. Explaining 150,000 items under 30 menu-wide changes took 2.3 GB, and held a withdrawal up for 3 seconds.

Not tried: a real second Unix user or setting the real clock, neither of which this review could do, and a power cut.

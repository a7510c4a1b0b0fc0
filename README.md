# Temporary Menu Changes
A Linux daemon that layers a branch's timed price and availability changes over head office's menu. It sleeps until a change begins or ends or a scheduled menu is due, works the menu out afresh, and sends the differences to a command that updates the registers.

## Try it
Build it with `stet build`, and copy tmp/main into your PATH as `menu`. Then, in an empty folder:

```sh
cat > menu.csv <<'END'
item,category,price,min,max,available
soup,lunch,6.50,5.00,8.00,yes
sandwich,lunch,9.00,6.00,11.00,yes
tea,drinks,2.00,2.00,3.00,yes
END
printf '#!/bin/sh\ncat >> updates\n' > registers && chmod +x registers

export MENU_DIR=branch
menu serve --run ./registers 2> log &
sleep 1

menu publish menu.csv --by "head office"
menu discount 25% --category lunch --hours 11:30-14:00 --days mon-fri --by ann
menu sold-out --item soup --until 06:00 --by bo
menu preview --at 12:00
menu explain soup --at 12:00
menu cancel 2 --by ann
menu status
cat updates
kill $!
```

## Commands
| Command | What it does |
|-|-|
| `serve --run PROGRAM` | Runs the daemon until SIGTERM, SIGINT or SIGHUP, and logs to standard error |
| `publish FILE` | Replaces head office's menu, at once, and names each item that it drops or offers again. The branch's changes stay |
| `publish FILE --from TIME` | Checks the file now, and keeps the menu waiting until that time |
| `withdraw ITEM` | Stops one item's sale at once, until head office publishes a file that offers it again |
| `discount 20%`, `discount 1.50` | Takes that off head office's price |
| `price 5.95` | Charges that price, which has to be within the bounds |
| `sold-out`, `available` | Stops selling, or makes an exception to a wider or older `sold-out` |
| `cancel ID` | Ends a change now, or removes a waiting menu |
| `changes` | Lists the changes that aren't over, and then the waiting menus |
| `preview`, `explain [ITEM]` | Prints the menu, or the reasons for it, for now or `--at TIME` |
| `status` | Says whether the registers are up to date |

Every command takes the daemon's folder from `--dir` or MENU_DIR, and those that change something need `--by NAME`. The exit code is 1 for a refusal, 2 for a wrong command line, such as one that gives an option twice, and 3 for any other failure.

A CSV file that was cut off between rows can't be told from a shorter menu, so it's accepted, and the missing items leave the registers. Check the `dropped:` lines in the reply.

A change has a scope and hours:
- **Its scope** is `--item NAME`, `--category NAME` or `--all`.
- **Its hours** are `--until TIME`, or a weekly window of `--hours 11:30-14:00` and `--days mon-fri`, or both. `--from TIME` delays it. A window with no end repeats until it's canceled.
- **A TIME** is `06:00` (the next one), `2027-03-01T06:00`, `90m` or RFC 3339, in the daemon's time zone. `--until` counts from `--from`. For `--from` and `--at`, the minute that the clocks now show means now, and not tomorrow.

Price and availability are decided separately. For each, the narrowest scope that's in force wins, and then the newest change. The price is then held within head office's present `min` and `max`. The reply to a new change names the changes that beat it, and those that it overrides. NOTES.md has the finer rules.

## Scheduling a menu
Head office can have any number of menus waiting, each for a moment of its own:

    $ menu publish next.csv --from 12:00 --by hq
    scheduled #1 menu of 3 items, from Fri 2027-01-08 12:00 UTC, by hq
      dropped: tea

At its time, a menu replaces the whole of the one before, even one that was published after it was scheduled. So check the `still to come:` lines in the reply to `publish`, and cancel any that's out of date.

`preview` and `explain` go by the menu due at the moment asked about, and a branch can prepare a change for an item that's still to come. A new change is checked against the first menu in its hours on which it covers an item, and its author is warned where a later one would hold its price at a bound.

Every edit saves all the waiting menus. With twenty of 150,000 items each, that takes about half a second. A discount that all of them hold at the minimum gets 3 million warnings, which take 3 seconds and 2 GB.

## Withdrawing an item
For a recall, head office can stop one item's sale without a file:

    $ menu withdraw soup --by hq
    hq withdrew soup

The item can be on the menu in force, or on any that's waiting. While it's withdrawn, it's as if its row said `no` in each of them. The item stays on the menu, and so do the branch's changes, but none of them can make it available. A withdrawal has no hours and no id, so `changes` doesn't list it and `cancel` can't end it.

The reply means that the withdrawal is saved, and not that the registers have it. A slow or failing register command holds it up, so check that `status` then says they're up to date.

A withdrawal ends when a file takes over that offers the item, and that was published or scheduled after the withdrawal. From then on, each menu goes by its own row, even one from before the recall. So a menu that was already waiting doesn't end it, and nor does one that's canceled, leaves the item out or says `no`. Repeating a withdrawal starts it afresh.

An old file can end a recall by mistake, and is still accepted. So check the reply to `publish`, which names each withdrawn item that the file offers:

    $ menu publish menu.csv --by hq
    hq published a menu of 3 items
      offered again: soup

## The register command
It's run with no arguments, one run at a time, and reads one line of JSON:

    {"whole_menu":false,"set":{"soup":{"price":5.00,"available":true}},"remove":["tea"]}

Once the registers have that, it should exit with 0. It should ignore a line that's cut short. The first update after the daemon starts has `"whole_menu":true`, and then any item that isn't in `set` is to be removed. So to refill a new register, restart the daemon.

If the command fails, or runs for longer than `serve --timeout` (30s), it's tried again within 30 seconds, with the values of that moment. Any process that it leaves behind is killed, and that run counts as failed.

A run's processes can outlive it if someone kills the daemon's child. So before its first update, and each one after a failure, the daemon kills whatever is left of earlier runs. If something won't die, as when it belongs to another user, updates go on and are repeated, and `status` says `an earlier run may still be going` until it has ended.

The daemon knows those processes by a mark that every descendant inherits. It sets each run's soft limits on file size and data (`ulimit -f` and `-d`) to a number over 2^61 that stands for its folder, and looks for that in /proc. It leaves a limit alone if it has one itself. These are beyond its reach, so they aren't killed, and `status` doesn't allow for them:
- a process that has changed both limits, as one under sudo may have, or any run of a daemon that was started with both set
- work that the command hands to something that it didn't start, such as a service or another machine
- a process that /proc doesn't show to the daemon, as in another container
- a run that was begun by an earlier version, or by a daemon in another folder, even one that this folder was copied from

If you've killed the child of such a run, end the rest of it yourself, and then restart the daemon.

## The socket
The daemon's folder holds `socket`, `lock` and `book.json`, and nobody else should be able to write in it. Stop the daemon before you move the folder or restore it from a backup. The daemon's user and group may use the socket, if they can enter the folder. The daemon makes a missing folder with mode 750, less its umask. Only head office's user may publish, schedule or cancel a menu, or withdraw an item. That user is the daemon's own unless you pass `serve --head-office-user UID`.

Other programs can send a line of JSON on each connection, and get back a line with `done`, `refused` or `failed`. src/protocol.stet has all the requests. To schedule a menu, give `publish` a `"from"`.

    {"do":"add","scope":{"item":"soup"},"effect":"sold_out","when":{"until":"06:00"},"author":"bo"}
    {"do":"withdraw","item":"soup","author":"hq"}

## Going back to an earlier version
An earlier version may refuse to start, and call book.json damaged, if it doesn't know the field `withdrawals` or `scheduled`, even an empty one. Stop the daemon, and remove that field. Without `withdrawals`, every recalled item is on sale again, so first publish and schedule files that say `no` for those. Without `scheduled`, the scheduled menus are lost, even one that has taken over, so publish again.

## What's proved, and where each proof stops
The numbers are those of the rules in NOTES.md. The *book* is what the daemon saves in book.json: head office's menus and withdrawals, and the branch's changes. An *edit* is a publish (for now or later), a withdrawal, a new change or a cancellation.

These limits apply to all the rules:
- Reading the command line, the CSV, requests, times and hours is only tested. So are the socket's limits, and the wording of replies and of the log, including their warnings.
- Where a rule lists the reasons for refusing an edit, that's proved of the check against the book. That a valid request gets as far as that check, and is then confirmed, is only tested.
- The proofs are about one request at a time. That clients who edit at once take turns is only tested.
- The proofs are about what's handed to the register command. While it's slow or failing, or the daemon is down, the registers can still show an expired offer, an old price or a withdrawn item.
- The proofs don't rule out a panic.

The rules:

1. **Bounds.** Every price that's sent is within the bounds of the menu that was in force when it was worked out. A discount is taken off head office's price, right to the cent, and is then held within the bounds. It never goes above that price, though it can replace a deeper discount.
2. **Where a value comes from.** An item's price and its availability each come from the narrowest, and then the newest, change in force that covers it, or from head office if there's none. A new change has the scope, effect, hours and author that were read from the request. It's refused only if it covers no item, names a price outside the bounds, has no time left, or has a weekly window that never comes round. Its items and price are checked against the first menu between its start and its end on which it covers an item.

   *Only tested:* spotting a window that never comes round, and that a request adds just one change.
3. **Hours.** A change has no effect outside its hours. Each update is worked out from a fresh look at the book and the clock. The daemon never asks to sleep past a menu's time or the start or end of a change, even when summer time begins or ends, or for over 5 seconds at a time.

   *Only tested:* which weekday and time of day a moment is, that a sleep ends on time, and that an edit ends it early.
4. **The registers.** Once there's a menu, an update succeeds only if the command exited with 0, or there was nothing to send. The first update, and each one after a failure, also needs a search just before it to have found nothing left of earlier runs. It's sent whatever that search finds. After an update that succeeds, the registers show exactly the menu that it was worked out for. After a failure, the daemon allows for any part of the update having been applied. The whole menu is sent until it's first accepted, and after that, nothing that the registers are known to have. Apart from the run in progress, the daemon signals a process only if it has just found the mark on it.

   This assumes that the command does as it's told, and that nothing else changes the registers, such as a daemon in another folder or a process that's beyond this one's reach.

   *Only tested:* that the daemon remembers what it sent from one update to the next, that it keeps trying within 30 seconds, that it stops a run that takes too long, that the mark is on every process of a run and on no other, that the search finds and kills them in time, and `status`. A process that won't die is only simulated.
5. **Confirmed edits.** An edit is confirmed only after it's saved in book.json and the daemon is going by it. A daemon that starts from that file has the same book. No edit drops a change that hasn't ended, except the one that it cancels. A book's ids all differ, and no edit frees one for reuse.

   *Only tested:* that the saved file survives a crash or a power cut.
6. **Previews and explanations.** For every item that was asked about, each gives the price and availability that the registers would get at that moment, if nobody edits meanwhile.

   *Only tested:* that both use the same time zone as the updates, and everything else in an explanation, including its reasons.
7. **Head office.** No request alters head office's menu, any that's scheduled or a withdrawal, unless the kernel says that it came from head office's user. No update that's worked out while an item is withdrawn has it as available.

   *Only tested:* the modes of the socket and book.json, and that another user can still add and cancel changes. Those tests run as one user, and name a different one as head office.
8. **Options.** That a repeated option is refused is only tested.
9. **The log.** An edit that takes effect in the running daemon is logged once, even if its save reported a failure. No other edit is logged. So if the daemon stops during a save, that edit may take effect at the next start with no line in the log.
10. **Earlier books.** That an earlier version's book.json opens, and gives the same menu, is only tested.
11. **Which menu.** Updates, previews and explanations go by the menu whose time came last, and never by one that's due after their moment. A published menu applies from its time until the next waiting menu's, and the rest of the future stays as it was. Only a publish or a withdrawal alters the menu in force, and no other request loses a scheduled menu that it doesn't cancel. Head office is refused a scheduled menu only if it's empty, its moment is taken, or no menu is in force yet. An edit's time is read before it's saved.

    *Only tested:* restarts, and the list of waiting menus.
12. **Withdrawals.** A withdrawal makes its item unavailable on every menu that has it, at every moment. It alters nothing else: no price, bound, other item, order of items, change or id. Head office is refused one only if the item is neither on the menu in force nor on a waiting one. Once an item is withdrawn, only a publish, for now or later, can make any menu offer it again. A file that offers the item ends the withdrawal from its own time on, and any other file leaves it to last as long as it would have. Canceling a menu never cuts a withdrawal short. An item that isn't withdrawn goes by its row in the file that's due.

    *Only tested:* restarts, and that a canceled menu leaves the withdrawal to last just as long as if it had never been scheduled.

It's also proved that the daemon checks that its folder is still its own before each save and each update. That the check spots a replaced folder is only tested.

## What's checked at run time
Head office's prices are checked against their own bounds, as they arrive and when they're loaded. The ids, and the order of the scheduled menus, are checked when they're loaded.

## The tests
The whole daemon's updates, previews and explanations, and the overridden changes, held prices, dropped items and ended withdrawals that it reports, are compared with a plain model's. That runs in five time zones, two of which change their clocks, while head office reprices, drops, adds and moves items, at once or in menus that it schedules and cancels, and withdraws items. `--from`, `--until` and `--at` are compared with another model around nine real changes of the clocks. Other tests have several clients act at once, and simulate crashes, power cuts and disk faults during each kind of edit. The scripts in test/ use a real socket, processes and signals, runs that are killed while their work tries to get away, a folder that has many names or is replaced while in use, and a menu of 150,000 items.

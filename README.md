# Temporary Menu Changes
This is a Linux daemon for one branch of a franchise. Head office publishes a menu, with bounds on each price, and the branch makes timed changes to it, such as a lunch discount, or soup that's sold out until morning. Whenever a change begins or ends, the daemon works the menu out afresh, and sends the differences to a command of yours that updates the registers. So nobody has to remember to undo an offer, and an old price never comes back by mistake.

## Try it
Build it with `stet build`, and copy tmp/main into your PATH as `menu`. Then run this in an empty folder. It writes a menu and a stand-in for the register command, and starts the daemon.

```sh
cat > menu.csv <<'END'
item,category,price,min,max,available
soup,lunch,6.50,5.00,8.00,yes
sandwich,lunch,9.00,6.00,11.00,yes
tea,drinks,2.00,2.00,3.00,yes
END
printf '#!/bin/sh\ncat >> updates\n' > registers && chmod +x registers

export MENU_DIR=branch
menu serve --run ./registers 2> log &
sleep 1
```

Now publish the menu, make two changes and ask about them. Only the dates and times will differ for you.

```console
$ menu publish menu.csv --by hq
hq published a menu of 3 items
$ menu discount 25% --category lunch --until 2h --by ann
added #1 25% off category lunch, until Fri 2027-01-08 02:22:47 UTC, by ann
  soup is held at head office's minimum of 5.00
$ menu sold-out --item soup --until 4h --by bo
added #2 soup sold out, until Fri 2027-01-08 04:22:47 UTC, by bo
$ sleep 1; menu status
the registers are up to date
$ menu preview
at Fri 2027-01-08 00:22:47 UTC
soup      5.00  unavailable
sandwich  6.75  available
tea       2.00  available
$ menu preview --at 3h
at Fri 2027-01-08 03:22:47 UTC
soup      6.50  unavailable
sandwich  9.00  available
tea       2.00  available
$ menu explain soup
at Fri 2027-01-08 00:22:47 UTC
soup costs 5.00
  head office asks 6.50, and allows 5.00 to 8.00
  #1 25% off category lunch, until Fri 2027-01-08 02:22:47 UTC, by ann: gives 4.87, which is raised to the minimum
soup is unavailable
  head office offers it
  #2 soup sold out, until Fri 2027-01-08 04:22:47 UTC, by bo: applies
$ menu cancel 2 --by bo
bo canceled #2 soup sold out, until Fri 2027-01-08 04:22:47 UTC, by bo
$ sleep 1; tail -n 1 updates
{"whole_menu":false,"set":{"soup":{"price":5.00,"available":true}},"remove":[]}
```

The file `updates` has a line for each update that the registers were sent. The later examples on this page go on from here, and `kill $!` stops the daemon when you're done.

## Daily use at a branch
| Command | What it does |
|-|-|
| `discount 20%`, `discount 1.50` | Takes that off head office's price |
| `price 5.95` | Charges that price, which has to be within the bounds |
| `sold-out` | Stops selling |
| `available` | Makes an exception to a wider or older `sold-out` |
| `cancel ID` | Ends a change now |
| `changes` | Lists the changes that aren't over, and then head office's waiting menus |
| `preview` | Prints the menu, for now or `--at TIME` |
| `explain [ITEM]` | Gives the reasons for each price and availability, for now or `--at TIME` |
| `status` | Says whether the registers are up to date |

The first four of these add a *change*, which needs a scope and hours:
- **Its scope** is `--item NAME`, `--category NAME` or `--all`.
- **Its hours** are `--until TIME`, or a weekly window such as `--hours 11:30-14:00 --days mon-fri`, or both. `--from TIME` delays it. A window with no end repeats until it's canceled.
- **A TIME** is `06:00` (the next one), `2027-03-01T06:00`, `90m` or RFC 3339, in the daemon's time zone. `--until` counts from `--from`. For `--from` and `--at`, the minute that the clocks now show means now, and not tomorrow.

Where changes overlap, price and availability are decided separately. For each, the narrowest scope that's in force wins, and then the newest change. Discounts don't add up, and the deeper one has no advantage. So 5% off soup replaces 20% off lunch, and an item's `available` beats a later `sold-out --all`. The price is then held within head office's present `min` and `max`. The reply to a new change names the changes that beat it, and those that it overrides. NOTES.md has the finer rules.

Every command takes the daemon's folder from `--dir` or MENU_DIR, and those that change something need `--by NAME`. The exit code is 1 for a refusal, 2 for a wrong command line, such as one that gives an option twice, and 3 for any other failure.

## For head office
| Command | What it does |
|-|-|
| `publish FILE` | Replaces the menu at once. The branch's changes stay |
| `publish FILE --from TIME` | Checks the file now, and keeps the menu waiting until that time |
| `cancel ID` | Removes a waiting menu |
| `withdraw ITEM` | Stops one item's sale at once, until a later file offers it again |

Only head office's Unix user may do these. That's the daemon's own user, unless you pass `serve --head-office-user UID`.

A CSV file that was cut off between rows can't be told from a shorter menu, so it's accepted, and the missing items leave the registers. Check the `dropped:` lines in the reply.

### Scheduling a menu
Any number of menus can be waiting, each for a moment of its own.

```console
$ grep -v tea menu.csv > next.csv
$ menu publish next.csv --from 24h --by hq
scheduled #3 menu of 2 items, from Sat 2027-01-09 00:22:48 UTC, by hq
  dropped: tea
$ menu cancel 3 --by hq
hq canceled #3 menu of 2 items, from Sat 2027-01-09 00:22:48 UTC, by hq
```

At its time, a menu replaces the whole of the one before, even one that was published after it was scheduled. So check the `still to come:` lines in the reply to `publish`, and cancel any that's out of date.

`preview` and `explain` go by the menu due at the moment asked about, and a branch can prepare a change for an item that's still to come. Its author is warned where a later menu would hold its price at a bound.

### Withdrawing an item
For a recall, head office can stop one item's sale without a file.

```console
$ menu withdraw soup --by hq
hq withdrew soup
```

The reply means that the withdrawal is saved, and not that the registers have it. A slow or failing register command holds it up, so check that `status` then says they're up to date.

The item can be on the menu in force, or on any that's waiting. While it's withdrawn, it's as if its row said `no` in each of them. The item stays on the menu, and so do the branch's changes, but none of them can make it available. A withdrawal has no hours and no id, so `changes` doesn't list it and `cancel` can't end it.

A withdrawal ends when a file takes over that offers the item, and that was published or scheduled after the withdrawal. From then on, each menu goes by its own row, even one from before the recall. So a menu that was already waiting doesn't end it, and nor does one that's canceled, leaves the item out or says `no`. Repeating a withdrawal starts it afresh.

An old file can end a recall by mistake, and is still accepted. So check the reply to `publish`, which names each withdrawn item that the file offers.

```console
$ menu publish menu.csv --by hq
hq published a menu of 3 items
  offered again: soup
```

## Setting up the daemon
`menu serve --run PROGRAM` runs the daemon until SIGTERM, SIGINT or SIGHUP, and logs to standard error.

### Its folder
The daemon's folder holds `socket`, `lock` and `book.json`, which is where it saves head office's menus and withdrawals, and the branch's changes. Nobody else should be able to write in that folder. The daemon's user and group may use the socket, if they can enter the folder. Stop the daemon before you move the folder or restore it from a backup.

A missing folder is made only if its parent exists. It gets mode 750, less the umask. So under umask 077, staff and a separate head office user can't connect until you change its mode.

### The register command
PROGRAM is the register command. It can't be kept in the daemon's folder. If it is, the daemon still starts and confirms edits, but never runs it, and `status` says that access is denied.

It's run with no arguments, one run at a time, and reads one line of JSON:

    {"whole_menu":false,"set":{"soup":{"price":5.00,"available":true}},"remove":["tea"]}

Once the registers have that, it should exit with 0. It should ignore a line that's cut short. The first update after the daemon starts has `"whole_menu":true`, and then any item that isn't in `set` is to be removed. So to refill a new register, restart the daemon.

If the command fails, or runs for longer than `serve --timeout` (30s), it's tried again within 30 seconds, with the values of that moment. Any process that it leaves behind is killed, and that run counts as failed.

### Requests from other programs
A program can send a line of JSON on each connection to the socket, and gets back a line with `done`, `refused` or `failed`. src/protocol.stet has all the requests. To schedule a menu, give `publish` a `"from"`.

    {"do":"add","scope":{"item":"soup"},"effect":"sold_out","when":{"until":"06:00"},"author":"bo"}
    {"do":"withdraw","item":"soup","author":"hq"}

## What's proved, and what's only tested
`stet prove --thorough` checks the proofs, which hold for every input. `stet test --thorough --scripts` runs the tests, which try only some. Below, an *edit* is a publish (for now or later), a withdrawal, a new change or a cancellation.

### Where all the proofs stop
- They're about what's handed to the register command. While that's slow or failing, or the daemon is down, the registers can still show an expired offer, an old price or a withdrawn item.
- They're about one request at a time. It's only tested that clients who edit at once take turns.
- Reading the command line, the CSV, requests, times and hours is only tested, and that includes refusing a repeated option. So are the socket's limits, and the wording of replies, warnings and the log.
- The reasons given below for refusing an edit are proved of the check against the saved menus and changes. It's only tested that a valid request gets as far as that check, and is then confirmed.
- They don't rule out a panic, which is a crash on a bug.

### Prices stay within head office's bounds
It's proved that every price that's sent is within the bounds of the menu that was in force when it was worked out. A discount is taken off head office's price, right to the cent, and is then held within the bounds. It never goes above that price, though it can replace a deeper discount.

Head office's own prices are checked against their bounds each time that they arrive or are loaded.

### Each value comes from what still applies
It's proved that an item's price and its availability each come from the narrowest, and then the newest, change in force that covers it, or from head office if there's none. No change makes an item available if head office says `no`.

It's also proved that a new change has the scope, effect, hours and author that were read from the request. Once those are read, it's refused only if it covers no item, names a price outside the bounds or has no time left. It's checked against the first menu between its start and its end on which it covers an item.

It's only tested that a weekly window that never comes round is refused, and that a request adds just one change.

### A change keeps to its hours
It's proved that a change has no effect outside its hours, and that each update is worked out afresh from the menus, the changes and the clock. The daemon never asks to sleep past a menu's time or the start or end of a change, even when summer time begins or ends. Nor does it ask to sleep for over 5 seconds at a time.

It's only tested that a moment gets the right weekday and time of day, that a sleep ends on time, and that an edit ends it early.

### The right menu is in force
It's proved that updates, previews and explanations go by the menu whose time came last, and never by one that's due after their moment. A published menu applies from its time until the next waiting menu's, and the rest of the future stays as it was. Only a publish or a withdrawal alters the menu in force, as of the edit's time, which is read before it's saved. No other request loses a scheduled menu that it doesn't cancel. Head office is refused a scheduled menu only if it's empty, its moment is taken, or no menu is in force yet.

What happens across a restart is only tested, and so is the list of waiting menus. Their order is checked each time that they're loaded.

### A withdrawn item stays off sale
It's proved that no update that's worked out while an item is withdrawn has it as available. A withdrawal applies to every menu that has the item, at every moment. It alters no price, bound, other item, order of items, change or id. Head office is refused one only if the item is neither on the menu in force nor on a waiting one.

It's also proved that only a publish, for now or later, can make any menu offer that item again. A file that offers the item ends the withdrawal from its own time on, and any other file leaves it to last as long as it would have. Canceling a menu never cuts a withdrawal short. An item that isn't withdrawn goes by its row in the file that's due.

It's only tested that a withdrawal outlasts a restart, and that a canceled menu leaves it to last just as long as if that menu had never been scheduled.

### Only head office alters its menus
It's proved that no request alters the menu in force, a waiting menu or a withdrawal, unless the kernel says that it came from head office's user.

It's only tested that the socket and book.json have the right modes, and that another user can still add and cancel changes. Those tests run as one user, and name a different one as head office.

### Previews and explanations match the registers
It's proved that, for every item that was asked about, each gives the price and availability that the registers would get at that moment, if nobody edits meanwhile.

It's only tested that both use the same time zone as the updates. Everything else in an explanation is only tested too, including its reasons.

### The registers get just what they lack
It's proved that after an update succeeds, the registers show exactly the menu that it was worked out for. This assumes that the command does as it's told, and that nothing else changes the registers. Once there's a menu, an update succeeds only if the command exited with 0, or there was nothing to send. After a failure, the daemon allows for any part of the update having been applied. It sends the whole menu until that's first accepted, and from then on, nothing that the registers are known to have.

It's also proved that the first update, and each one after a failure, succeeds only if a search just before it found nothing [left of earlier runs](#what-a-killed-run-leaves-behind). The update is sent whatever that search finds. Apart from the run in progress, the daemon signals a process only if it has just found its own runs' mark on it.

It's only tested that the daemon remembers what it sent from one update to the next, keeps trying within 30 seconds, stops a run that takes too long and gives the right `status`. It's only tested, too, that the mark is on every process of a run and on no other, and that the search finds and kills them in time. A process that won't die is only simulated.

### A confirmed edit is saved and logged
It's proved that an edit is confirmed only after it's saved in book.json and the daemon is going by it. A daemon that starts from that file has the same menus, withdrawals and changes. No edit drops a change that hasn't ended, except the one that it cancels. The ids all differ, and no edit frees one for reuse. They're also checked each time that they're loaded. Before each save and each update, the daemon checks that its folder is still its own.

It's also proved that an edit that takes effect in the running daemon is logged once, even if its save reported a failure, and that no other edit is logged. But if the daemon stops during a save, that edit may take effect at the next start with no line in the log.

It's only tested that the saved file survives a crash or a power cut, that a replaced folder is spotted, and that an earlier version's book.json opens and gives the same menu.

### How it's tested
The whole daemon's updates, previews and explanations are compared with a plain model's, and so are the overridden changes, held prices, dropped items and ended withdrawals that it reports. That runs in five time zones, two of which change their clocks. Meanwhile, head office withdraws items, and reprices, drops, adds and moves them, at once or in menus that it schedules and cancels. `--from`, `--until` and `--at` are compared with another model around nine real changes of the clocks. Other tests have several clients act at once, and simulate crashes, power cuts and disk faults during each kind of edit.

The scripts in test/ need Python 3, and run the built program with a real socket, clock, processes and signals. They kill runs whose work tries to get away, give the folder many names, replace it while it's in use, and publish a menu of 150,000 items.

## Details that few will need
### Very large menus
A menu of 150,000 items nearly fills a request. With just one of that size, an edit takes well under a second. But every edit saves all the waiting menus, and with twenty such menus, book.json is nearly 300 MB. An edit has then taken from 0.4 to 2 seconds in our measurements, and a slower disk would take longer. A discount that all twenty hold at the minimum gets 3 million warnings, which take a few seconds more, and over 2 GB of memory.

An explanation has no limit, and updates wait while it's written. Explaining all of 150,000 items under ten menu-wide changes has taken from 0.8 to 2 seconds, and about 700 MB. That grows with each such change.

### What a killed run leaves behind
The processes of a run of the register command can outlive it, if someone kills the daemon's child. So before its first update, and each one after a failure, the daemon kills whatever is left of earlier runs. If something won't die, as when it belongs to another user, updates go on and are repeated, and `status` says `an earlier run may still be going` until it has ended.

The daemon knows those processes by a mark that every descendant inherits. It sets each run's soft limits on file size and data (`ulimit -f` and `-d`) to a number over 2^61 that stands for its folder, and looks for that in /proc. It leaves a limit alone if it has one itself. These are beyond its reach, so they aren't killed, and `status` doesn't allow for them:
- a process that has changed both limits, as one under sudo may have, or any run of a daemon that was started with both set
- work that the command hands to something that it didn't start, such as a service or another machine
- a process that /proc doesn't show to the daemon, as in another container
- a run that was begun by an earlier version that set no mark, or by a daemon in another folder, even one that this folder was copied from

If you've killed the child of such a run, end the rest of it yourself, and then restart the daemon.

### Going back to an earlier version
An earlier version may refuse to start, and call book.json damaged, if it doesn't know the field `withdrawals` or `scheduled`, even an empty one. Stop the daemon, and remove that field. Without `withdrawals`, every recalled item is on sale again, so first publish and schedule files that say `no` for those. Without `scheduled`, the scheduled menus are lost, even one that has taken over, so publish again.

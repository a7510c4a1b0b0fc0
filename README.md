# Temporary Menu Changes
A Linux daemon that layers a branch's timed price and availability changes over head office's menu. It sleeps until a change begins or ends, works the menu out afresh, and sends the differences to a command that updates the registers.

## Try it
Build it with `stet build`, and copy tmp/main into your PATH as `menu`. Then, in an empty folder:

```sh
cat > menu.csv <<'END'
item,category,price,min,max,available
soup,lunch,6.50,5.00,8.00,yes
sandwich,lunch,9.00,6.00,11.00,yes
tea,drinks,2.00,2.00,3.00,yes
END
printf '#!/bin/sh\ncat >> updates\n' > registers && chmod +x registers

export MENU_DIR=branch
menu serve --run ./registers 2> log &
sleep 1

menu publish menu.csv --by "head office"
menu discount 25% --category lunch --hours 11:30-14:00 --days mon-fri --by ann
menu sold-out --item soup --until 06:00 --by bo
menu preview --at 12:00
menu explain soup --at 12:00
menu cancel 2 --by ann
menu status
cat updates
kill $!
```

## Commands
| Command | What it does |
|-|-|
| `serve --run PROGRAM` | Runs the daemon until SIGTERM, SIGINT or SIGHUP, and logs to standard error |
| `publish FILE` | Replaces head office's menu, at once. The branch's changes stay |
| `discount 20%`, `discount 1.50` | Takes that off head office's price |
| `price 5.95` | Charges that price, which has to be within the bounds |
| `sold-out`, `available` | Stops selling, or makes an exception to a wider or older `sold-out` |
| `cancel ID` | Ends a change now |
| `changes` | Lists the changes that aren't over |
| `preview`, `explain [ITEM]` | Prints the menu, or the reasons for it, for now or `--at TIME` |
| `status` | Says whether the registers are up to date |

Every command takes the daemon's folder from `--dir` or MENU_DIR, and those that change something need `--by NAME`. The exit code is 1 for a refusal, 2 for a wrong command line, and 3 for any other failure.

A change has a scope and hours:
- **Its scope** is `--item NAME`, `--category NAME` or `--all`.
- **Its hours** are `--until TIME`, or a weekly window of `--hours 11:30-14:00` and `--days mon-fri`, or both. `--from TIME` delays it. A window with no end repeats until it's canceled.
- **A TIME** is `06:00` (the next one), `2027-03-01T06:00`, `90m` or RFC 3339, in the daemon's time zone. `--until` counts from `--from`.

Price and availability are decided separately. For each, the narrowest scope that's in force wins, and then the newest change. The price is then held within head office's present `min` and `max`. NOTES.md has the finer rules.

## The register command
It's run with no arguments, one run at a time, and reads one line of JSON:

    {"whole_menu":false,"set":{"soup":{"price":5.00,"available":true}},"remove":["tea"]}

Once the registers have that, it should exit with 0. It should ignore a line that's cut short. The first update after the daemon starts has `"whole_menu":true`, and then any item that isn't in `set` is to be removed. So to refill a new register, restart the daemon.

If the command fails, or runs for longer than `serve --timeout` (30s), it's tried again within 30 seconds, with the values of that moment. Any process that it leaves behind is killed, and that run counts as failed.

## The socket
The daemon's folder holds `socket`, `lock` and `book.json`, and nobody else should be able to write in it. The daemon's user and group may use the socket. Only head office's user may publish, which is the daemon's own unless you pass `serve --head-office-user UID`.

Other programs can send a line of JSON on each connection, and get back a line with `done`, `refused` or `failed`. src/protocol.stet has all the requests.

    {"do":"add","scope":{"item":"soup"},"effect":"sold_out","when":{"until":"06:00"},"author":"bo"}

## What's proved
- Every price that's handed to the register command is within the bounds of the menu that it was worked out from, and no item that head office has withdrawn is sent as available.
- An item's values come from the highest-ranking change that's in force, or from head office if there's none. A change has no effect outside its hours, and a discount is right to the cent and never raises a price.
- No change begins or ends before the boundary that the daemon works out, as long as the offset from UTC stays the same.
- A planned update takes the registers to exactly the wanted menu, whatever part of a failed one they applied, and holds nothing that they're known to have.
- An edit succeeds only after a save has. Publishing, adding and canceling lose no other change that has yet to end.

## What's only tested
The rest is only tested, including reading times and CSV, which changes compete for an item, days of the week and time zones, waking on time, recording how each run of the command ended, what a save holds, previews and explanations, and who may publish. The tests run the whole daemon against a plain model, with several clients at once, and through simulated crashes, power cuts and disk faults. The scripts in test/ use a real socket, processes and signals, and a menu of 150,000 items.

Head office's prices are checked against their own bounds at run time, as they arrive and when they're loaded.

# Notes

## Rules that must always hold

### Prices and availability
- No price on the registers is below the minimum or above the maximum of the menu in force, even by a cent.
- A change takes effect when its hours begin and stops when they end. The value then comes from what still applies and from head office's present menu, never from an old copy. After downtime, an offer that has expired is never sent.
- Unless somebody edits meanwhile, a preview and an explanation give the same items and prices that the registers get at that moment.

### Head office
- Only head office withdraws an item, or changes its prices and bounds, or which menu is in force, now or later.
- Head office's menu is the one whose time came last, where a plain publish's time is when it's made. No menu reaches the registers early, and no restart loses one or brings back an older one.
- A branch never sells what head office has withdrawn. The item stays off sale, across restarts too, until a file that offers it, and that head office published or scheduled afterward, takes over, and no longer. A withdrawal changes no price, and no other item.

### The registers
- The registers end up showing the present menu, even after an update fails or a run is killed, and are sent only what differs.
- `status` never says that they're up to date while an old run could still alter them. An old run holds updates up for no longer than `--timeout`, and no unrelated process is signaled.

### Edits
- An edit that the daemon has confirmed survives a crash or a power cut.
- A newer version opens an existing book.json, and gives the same prices and availability for the same accepted changes.
- While the daemon runs, every edit that takes effect is described in the log, and no other is.
- No option on a command line is silently replaced by another.

## Other rules

### Names and ids
- Names are matched exactly, including their case.
- Anyone who can open the socket may add or cancel any change, and the author's name is taken on trust.
- Changes and scheduled menus take their ids from one series.

### A branch's changes
- A percentage discount rounds the price down to the cent. A discount of 0 exempts an item from a wider discount.
- A change is refused if it could never apply, or names an item or a category that isn't on any menu due from its start (or now, if later) until its end, whatever its weekly window.
- Its reply goes by the first of those menus on which it covers an item, and says where a discount is held at the minimum. The later ones refuse nothing, but the reply ends with each price that they'd hold at a bound, even where another change would win. The author isn't told if head office publishes or schedules other prices afterward.
- The reply has a line for each change that the new one outranks, in order of id. That's one that hasn't ended, decides the same thing and shares an item on the menu with it, even if their hours never overlap.
- A change stays when head office drops its item or cancels the menu that it was prepared for, and applies again if the item returns. A change for a category or the whole menu covers items that are added later.
- Changes that have ended are forgotten when the next is added, and the log is then their only record. So a past moment can't be previewed.

### Head office's menus
- An empty menu is refused, and nothing is sent to the registers before the first menu.
- If `--from` isn't in the future, it's a plain publish, which takes no id.
- The reply to `publish` names each item that it drops from the menu due just before it, in that menu's order. It then names each item that the file offers and that's withdrawn when the command is given, in the file's order, even if a waiting menu would end that withdrawal first. It ends with the waiting menus that are due after it, in order of time.
- A scheduled menu takes over by the clock alone, with no save and no line in the log. It's then no longer listed, and can't be canceled. If its time comes while its cancellation is being saved, the registers get that menu until the save ends.
- Menus that have been replaced stay in book.json until head office next publishes or schedules one. If the clock is set back before then, the menu due at that time returns, and the later ones wait again.

### Withdrawals
- A withdrawal lasts even if the clock is set back, and while no menu has its item, though no menu gains the item. If a scheduled menu has ended one, and then waits again, the withdrawal returns until that menu's time.
- Each withdrawal is saved and logged, even if the item is already withdrawn. One that was saved before book.json had `withdrawals` is a plain `no` in each menu that it had then.

### Times and hours
- Hours include their start and not their end.
- A window that passes midnight belongs to the day on which it opens. Equal times make a window of 24 hours.
- If `--from` and `--until` are both times of day, and the clocks now show a time between them, the change begins at once. Otherwise it waits for `--from`.
- The present minute, written without seconds, means the one that's running, in either showing of a repeated hour. For `--from`, it has to be a time of day, and means that minute's start, from which `--until` counts. For `--at`, it means now, with or without today's date.
- Otherwise, for `--from`, `--until` and `--at`, a time that the clocks skip means the moment of the jump, and a dated time that they repeat means the first. So a change from 02:00 until 03:00 is refused on a night that skips that hour.
- `--hours` goes by what the clocks show, so it applies twice in an hour that's repeated, and not at all in one that's skipped.
- If the clock is set or the machine wakes from sleep, the daemon notices within 5 seconds. It reads the time zone only when it starts.

### The register command
- Neither a boundary nor an edit interrupts the register command, since frequent edits could then keep any run from finishing. So with a slow command, an offer can reach the registers after it has ended, and stay until the next run finishes. Head office's new bounds wait in the same way.
- What's left of a killed run goes on until the next update, which comes at once after an edit or a restart, and otherwise with the retry. It then gets SIGKILL, with no warning, and is waited for up to a second, or half of `--timeout` if that's less.

### The socket, the folder and book.json
- A request may be up to 16 MiB. A client has 10 seconds to send it and 10 to read the reply, and 64 are served at once.
- After a save fails, the client is told only of the failure. If book.json is found to hold the edit, even a publish or a withdrawal that it already held, the edit takes effect, and is logged before the failure. Otherwise the daemon keeps the book that it had, even if the file has gone. An edit that reached the file but wasn't logged, because the daemon stopped or couldn't read it back, takes effect at the next start, unless another save comes first.
- A daemon carries on while its folder is missing, but can't save. Once another socket has taken the place of its own, as when the folder is restored from a copy or a second daemon starts in a new one, it saves nothing more, and exits with 3 in place of its next update. A run of the register command that has begun still finishes, unless the second daemon is in the very same folder, and so kills it as an old run.
- A folder that's given as `sub/.` isn't made, so `sub` has to exist.
- If book.json is damaged, its changes' ids don't rise, an id is repeated or ahead of the count, or its scheduled menus are out of order, the daemon won't start, and leaves the file alone.

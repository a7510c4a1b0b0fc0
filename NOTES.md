# Notes

## Open questions
None.

## Rules that must always hold
1. No price on the registers is below the minimum or above the maximum of the menu in force, even by a cent.
2. When a change ends, the value comes from what still applies and from head office's present menu, never from an old copy.
3. A change takes effect when its hours begin and stops when they end. After downtime, an offer that has expired is never sent.
4. The registers end up showing the present menu, even after an update fails or a run is killed, and are sent only what differs. `status` never says that they're up to date while an old run could still alter them. An old run holds updates up for no longer than `--timeout`, and no unrelated process is signaled.
5. An edit that the daemon has confirmed survives a crash or a power cut.
6. Unless somebody edits meanwhile, a preview and an explanation give the same items and prices that the registers get at that moment.
7. Only head office withdraws an item, or changes its prices and bounds, or which menu is in force, now or later. A branch never sells what head office has withdrawn.
8. No option on a command line is silently replaced by another.
9. While the daemon runs, every edit that takes effect is described in the log, and no other is.
10. A newer version opens an existing book.json, and gives the same prices and availability for the same accepted changes.
11. Head office's menu is the one whose time came last, where a plain publish's time is when it's made. No menu reaches the registers early, and no restart loses one or brings back an older one.
12. A withdrawal changes no price, and no other item. The item stays off sale until a file that offers it, and that head office published or scheduled afterward, takes over, and no longer. That holds across restarts.

## Other rules
- Of two overlapping changes, the narrower wins, and then the newer. Discounts don't add up, and the deeper one has no advantage. So 5% off soup replaces 20% off lunch, and an item's `available` beats a later `sold-out --all`.
- The reply to a new change has a line for each change that it outranks, in order of id. That's one that hasn't ended, decides the same thing and shares an item on the menu with it, even if their hours never overlap.
- A discount that would go below the minimum is held there. The author is told if that's so when the change is added, but not if head office publishes or schedules other prices later.
- A branch's `available` doesn't bring back what head office has withdrawn, since that may be a recall.
- Setting the clock back doesn't undo a withdrawal. If a scheduled menu has ended one, and then waits again, the withdrawal returns until that menu's time.
- A withdrawal lasts even while no menu has its item. No menu gains the item.
- Withdrawing an item that's already withdrawn is saved and logged again.
- A withdrawal that an earlier version saved is a plain `no` in each menu that it had then.
- One Unix user is head office. Anyone who can open the socket may add or cancel any change, and the author's name is taken on trust.
- The reply to `publish` names each item that it drops from the menu due just before it, in that menu's order. It then names each item that the file offers and that's withdrawn when the command is given, in the file's order, even if a waiting menu would end that withdrawal first. It ends with the waiting menus that are due after it, in order of time.
- A menu can be scheduled only once another is in force, and not for the same moment as one that's waiting. If `--from` isn't in the future, it's a plain publish, which takes no id.
- A scheduled menu takes over by the clock alone, with no save and no line in the log. It's then no longer listed, and can't be canceled.
- Menus that have been replaced stay in book.json until head office next publishes or schedules one. If the clock is set back before then, the menu due at that time returns, and the later ones wait again.
- Only head office may cancel a waiting menu. Changes that were prepared for it stay.
- An edit's time is read before it's saved. So if a menu's time comes while its cancellation is being saved, the registers get that menu until the save ends.
- A new change is checked against the first menu on which it covers an item, among those due from its start (or now, if later) until its end, whatever its weekly window. Its reply goes by that menu too. The later ones refuse nothing, but the reply ends with each price that they'd hold at a bound, even where another change would win.
- After downtime, the whole of the present menu is sent once, since the registers may have lost power too.
- Neither a boundary nor an edit interrupts the register command, since frequent edits could then keep any run from finishing. So with a slow command, an offer can reach the registers after it has ended, and stay until the next run finishes. Head office's new bounds and withdrawals wait in the same way.
- What's left of a killed run goes on until the next update, which comes at once after an edit or a restart, and otherwise with the retry. It then gets SIGKILL, with no warning, and is waited for up to a second, or half of `--timeout` if that's less.
- The umask is respected. Under umask 077 the folder that the daemon makes is private, so staff and a separate head office user can't connect until its mode is changed.
- The daemon makes a missing folder only if the one above it exists, and `sub/.` needs `sub`. A register command that's inside the daemon's folder is never run, and `status` says that access is denied.
- An explanation has no limit, and updates wait while it's written. Explaining all of 150,000 items under ten menu-wide changes takes about 2 seconds and 700 MB, and grows with each such change.
- A percentage discount rounds the price down to the cent.
- A discount of 0 exempts an item from a wider discount.
- Changes and scheduled menus take their ids from one series, and a confirmed id is never used again.
- Names are matched exactly, including their case.
- Hours include their start and not their end.
- A window that passes midnight belongs to the day on which it opens. Equal times make a window of 24 hours.
- `--hours` goes by what the clocks show, so it applies twice in an hour that's repeated, and not at all in one that's skipped.
- For `--from`, a time of day without seconds that names the present minute means that minute's start, and `--until` counts from there. For `--at` it means now, with or without today's date. Both hold in either showing of a repeated hour.
- Otherwise, for `--from`, `--until` and `--at`, a time that's skipped means the moment of the jump, and a dated time that's repeated means the first. So a change from 02:00 until 03:00 is refused on a night that skips that hour.
- If `--from` and `--until` are both times of day, and the clocks now show a time between them, the change begins at once. Otherwise it waits for `--from`.
- A change is refused if it could never apply, or names an item or a category that isn't on any menu due during its hours.
- A change stays when head office drops its item, and applies again if the item returns. A change for a category or the whole menu covers items that are added later.
- An empty menu is refused, and nothing is sent to the registers before the first menu.
- Changes that have ended are forgotten when the next is added, and the log is then their only record. So a past moment can't be previewed.
- A preview or an explanation goes by the menu due at the moment asked about.
- If the clock is set or the machine wakes from sleep, the daemon notices within 5 seconds. It reads the time zone only when it starts.
- A request may be up to 16 MiB. A client has 10 seconds to send it and 10 to read the reply, and 64 are served at once.
- After a save fails, the edit takes effect only if book.json is found to hold it. It's then logged as usual, before the failure, and the client is told only of the failure. That includes a publish or a withdrawal that the file already held. Otherwise the daemon keeps the book that it had, even if the file has gone.
- An edit that reached book.json but wasn't logged, because the daemon stopped or couldn't read the file back, takes effect at the next start with no line in the log, unless another save comes first.
- A daemon carries on while its folder is missing, but can't save. Once another socket has taken the place of its own, as when the folder is restored from a copy or a second daemon starts in a new one, it saves nothing more, and exits with 3 in place of its next update. A run of the register command that has begun still finishes, unless the second daemon is in the very same folder, and so kills it as an old run.
- If book.json is damaged, its changes' ids don't rise, an id is repeated or ahead of the count, or its scheduled menus are out of order, the daemon won't start, and leaves the file alone.

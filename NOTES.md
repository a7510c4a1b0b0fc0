# Notes

## Open questions
None.

## Rules that must always hold
1. No price on the registers is below head office's minimum or above its maximum, even by a cent.
2. When a change ends, the value comes from what still applies and from head office's present menu, never from an old copy.
3. A change takes effect when its hours begin and stops when they end. After downtime, an offer that has expired is never sent.
4. The registers end up showing the present menu, even after a failed update, and are sent only what differs.
5. A change that the daemon has confirmed survives a crash or a power cut.
6. A preview and an explanation give the same price that the registers get at that moment.
7. Only head office changes its prices and bounds, and a branch never sells what head office has withdrawn.
8. No option on a command line is silently replaced by another.
9. While the daemon runs, every edit that takes effect is described in the log, and no other is.
10. A newer version opens an existing book.json, and gives the same prices and availability for the same accepted changes.

## Other rules
- Of two overlapping changes, the narrower wins, and then the newer. Discounts don't add up, and the deeper one has no advantage. So 5% off soup replaces 20% off lunch, and an item's `available` beats a later `sold-out --all`.
- The reply to a new change ends with a line for each change that it outranks, in order of id. That's one that hasn't ended, decides the same thing and shares an item on the menu with it, even if their hours never overlap.
- A discount that would go below the minimum is held there. The author is told if that's so when the change is added, but not if head office's prices change later.
- A branch's `available` doesn't bring back what head office has withdrawn, since that may be a recall.
- One Unix user is head office. Anyone who can open the socket may add or cancel any change, and the author's name is taken on trust.
- The reply to `publish` names each item that it drops, in the old menu's order.
- After downtime, the whole of the present menu is sent once, since the registers may have lost power too.
- Neither a boundary nor an edit interrupts the register command, since frequent edits could then keep any run from finishing. So with a slow command, an offer can reach the registers after it has ended, and stay until the next run finishes. Head office's new bounds and withdrawals wait in the same way.
- The umask is respected. Under umask 077 the folder that the daemon makes is private, so staff and a separate head office user can't connect until its mode is changed.
- An explanation has no limit, and updates wait while it's written. Explaining all of 150,000 items under ten menu-wide changes takes about 2 seconds and 700 MB, and grows with each such change.
- A percentage discount rounds the price down to the cent.
- A discount of 0 exempts an item from a wider discount.
- A confirmed change's id is never used again.
- Names are matched exactly, including their case.
- Hours include their start and not their end.
- A window that passes midnight belongs to the day on which it opens. Equal times make a window of 24 hours.
- `--hours` goes by what the clocks show, so it applies twice in an hour that's repeated, and not at all in one that's skipped.
- For `--from`, a time of day without seconds that names the present minute means that minute's start, and `--until` counts from there. For `--at` it means now, with or without today's date. Both hold in either showing of a repeated hour.
- Otherwise, for `--from`, `--until` and `--at`, a time that's skipped means the moment of the jump, and a dated time that's repeated means the first. So a change from 02:00 until 03:00 is refused on a night that skips that hour.
- If `--from` and `--until` are both times of day, and the clocks now show a time between them, the change begins at once. Otherwise it waits for `--from`.
- A change is refused if it could never apply, or names an item or a category that isn't on the menu.
- A change stays when head office drops its item, and applies again if the item returns. A change for a category or the whole menu covers items that are added later.
- An empty menu is refused, and nothing is sent to the registers before the first menu.
- Changes that have ended are forgotten when the next is added, and the log is then their only record. So a past moment can't be previewed.
- A preview assumes that head office's menu stays as it is.
- If the clock is set or the machine wakes from sleep, the daemon notices within 5 seconds. It reads the time zone only when it starts.
- A request may be up to 16 MiB. A client has 10 seconds to send it and 10 to read the reply, and 64 are served at once.
- After a save fails, the edit takes effect only if book.json is found to hold it. It's then logged as usual, before the failure, and the client is told only of the failure. That includes publishing the menu that the file already held. Otherwise the daemon keeps the book that it had, even if the file has gone.
- An edit that reached book.json but wasn't logged, because the daemon stopped or couldn't read the file back, takes effect at the next start with no line in the log, unless another save comes first.
- A daemon carries on while its folder is missing, but can't save. Once another socket has taken the place of its own, as when the folder is restored from a copy or a second daemon starts in a new one, it saves nothing more, and exits with 3 in place of its next update. A run of the register command that has begun still finishes.
- If book.json is damaged, or its changes' ids don't rise, the daemon won't start, and leaves the file alone.

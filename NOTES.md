# Notes

## Open questions
SPEC.md is silent on these. Each says what the program does today.
- **Which of two overlapping changes wins?** The narrower scope, and then the newer change. Discounts don't add up. So an item's own price beats a category's discount even if it's higher, and an item's `available` beats a later `sold-out --all`. Nor does the deeper discount win: 5% off soup replaces 20% off lunch, and soup's price goes up. An author is told if their new change loses, but nobody is told when it beats an older one.
- **What if a discount would go below the minimum?** The price is held at the minimum, so customers get less than the advertised discount. The author is told if that's so when the change is added, but not if head office's prices change later.
- **May a branch sell what head office has withdrawn?** No, since that may be a recall.
- **Is "only the present menu" after downtime all of it, or the differences?** All of it, once, since the registers may have lost power too.
- **Who may do what?** One Unix user is head office. Anyone who can open the socket may add or cancel any change, and the author's name is taken on trust.
- **Should a boundary or an edit interrupt the register command?** It doesn't, since frequent edits could then keep any run from finishing. So with a slow command, an offer can reach the registers after it has ended, and stay until the next run finishes. Head office's new bounds and withdrawals wait in the same way.
- **Should a strict umask keep the daemon's group out?** It does. Under umask 077 the folder that the daemon makes is private, so staff and a separate head office user can't connect until its mode is changed.
- **Should a large explanation be limited?** It isn't, and updates wait while it's written. Explaining all of 150,000 items under ten menu-wide changes takes about 2 seconds and 700 MB, and grows with each such change.

## Rules that must always hold
1. No price on the registers is below head office's minimum or above its maximum, even by a cent.
2. When a change ends, the value comes from what still applies and from head office's present menu, never from an old copy.
3. A change takes effect when its hours begin and stops when they end. After downtime, an offer that has expired is never sent.
4. The registers end up showing the present menu, even after a failed update, and are sent only what differs.
5. A change that the daemon has confirmed survives a crash or a power cut.
6. A preview and an explanation give the same price that the registers get at that moment.
7. Only head office changes its prices and bounds, and a branch never sells what head office has withdrawn.

## Other rules
- A percentage discount rounds the price down to the cent.
- A discount of 0 exempts an item from a wider discount.
- A confirmed change's id is never used again.
- Names are matched exactly, including their case.
- Hours include their start and not their end.
- A window that passes midnight belongs to the day on which it opens. Equal times make a window of 24 hours.
- `--hours` goes by what the clocks show, so it applies twice in an hour that's repeated, and not at all in one that's skipped.
- For `--from`, `--until` and `--at`, a time that's skipped means the moment of the jump, and a dated time that's repeated means the first. So a change from 02:00 until 03:00 is refused on a night that skips that hour.
- If `--from` and `--until` are both times of day, and the clocks now show a time between them, the change begins at once. Otherwise it waits for `--from`.
- A change is refused if it could never apply, or names an item or a category that isn't on the menu.
- A change stays when head office drops its item, and applies again if the item returns. A change for a category or the whole menu covers items that are added later.
- An empty menu is refused, and nothing is sent to the registers before the first menu.
- Changes that have ended are forgotten when the next is added, and the log is then their only record. So a past moment can't be previewed.
- A preview assumes that head office's menu stays as it is.
- If the clock is set or the machine wakes from sleep, the daemon notices within 5 seconds. It reads the time zone only when it starts.
- A request may be up to 16 MiB. A client has 10 seconds to send it and 10 to read the reply, and 64 are served at once.
- After a save fails, the edit takes effect only if book.json is found to hold it. Otherwise the daemon keeps the book that it had, even if the file has gone.
- A daemon carries on while its folder is missing, but can't save. Once another socket has taken the place of its own, as when the folder is restored from a copy or a second daemon starts in a new one, it saves nothing more, and exits with 3 in place of its next update. A run of the register command that has begun still finishes.
- If book.json is damaged, or its changes' ids don't rise, the daemon won't start, and leaves the file alone.

# Notes

## Rules that must always hold
1. No price on the registers is below head office's minimum or above its maximum, even by a cent.
2. When a change ends, the value comes from what still applies and from head office's present menu, never from an old copy.
3. A change takes effect when its hours begin and stops when they end. After downtime, an offer that has expired is never sent.
4. The registers end up showing the present menu, even after a failed update, and are sent only what differs.
5. A change that the daemon has confirmed survives a crash or a power cut.
6. A preview and an explanation give the same price that the registers get at that moment.
7. Only head office changes its prices and bounds, and a branch never sells what head office has withdrawn.

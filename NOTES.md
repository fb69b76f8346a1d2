# Notes

## Open questions
None.

## Rules that must always hold
1. The plan rebuilds every slice whose declared inputs are affected, and no other.
2. I'm never offered a slice before all of its inputs are sound, and none of them has expired.
3. A new correction makes the slices that it affects stale again, even if they're finished or out.
4. A figure that I'm told to trust wasn't built from one that I can't trust.
5. Nothing is offered until I've confirmed the very plan that I saw, or while the rebuild is paused.
6. No slice is out in two batches at once.
7. What the server has answered with OK survives a crash.
8. Until I CLOSE with nothing left to rebuild, any table that I declare is stale wherever a corrected source slice affects it.
9. DONE never makes a slice trusted, or brings it back, if while it was out it was spoiled by a confirmed correction or a new day, one of its inputs expired, it gained a day, or it was restored from expiry. Nor does DONE bring it back if EXPIRE named it or its table was purged.
10. Without `force`, LOADED never removes a slice.
11. A refill never changes any slice's standing.
12. I'm only offered a refill that the remaining rebuild needs and that a plan I confirmed covers, and never one that ends before one of its inputs begins.
13. Nothing in a table expires while it's held.
14. EXPIRE makes no slice expire but those that I name, and they only come back by RESTORE, a rebuild or a refill.
15. A mark only goes when I take it back or confirm it.

## Other rules
README.md gives the rest.

### Dates and days
- The current month has a slice as soon as its first day is loaded.
- A window reads nothing from before its input's first slice.
- Dates that are partly outside a table are refused, and not trimmed. A day given for a monthly table means its month.
- Given a month or a range, a table begins with its first day. LOADED refuses both, with `ERR syntax`.
- A LOADED that needs `force` and lacks it is `ERR dates`. A needless `force` is harmless.
- LOADED can go back at any stage, and needs no CONFIRM for that. It's `ERR dates` if a table would have no slice, and otherwise `ERR used` if it would remove one that's marked or out.

### What's stale
- A source slice is never in a plan. It's untrusted from when it's marked until the plan is confirmed.
- A corrected slice that's marked again shows as `wrong`, and still stops its source from being dropped. UNMARK takes back just the new mark.
- An affected slice is in the plan even if it has itself expired. Rebuilding it brings it back, but restoring it doesn't make it sound.
- We can't know when a new table was built. So rule 8 holds even through finished slices or days that came in trusted, and the plan then needs confirming again.
- In an open rebuild, a new day is stale if it directly reads a slice that has been corrected, spoiled or rebuilt, and that needs confirming too. Between a CLOSE and the next CONFIRM, it's only stale if it reads a stale slice. A day that came in trusted stays so until something that it reads is spoiled.
- A stale day that's taken back and loaded again is new. So between a CLOSE and the next CONFIRM, or if the corrected day was taken back too, it can come in trusted. Only go back over days that really don't exist.

### Confirming and closing
- The plan number changes with every MARK, UNMARK, RESTORE, EXPIRE, LOADED, SOURCE, TABLE, DROP and CLOSE, and with nothing else.
- If a mark is taken back during a rebuild, batches are offered again with no CONFIRM for that mark.
- If a new day, a new table or CLOSE left work to confirm, removing that work by DROP or by going back only spares the CONFIRM if nothing else is left to rebuild.
- Between a CLOSE and the next CONFIRM, NEXT, PAUSE and RESUME are refused. If the correction is remembered and nothing is stale or marked, STATUS says `finished`.
- If only unconfirmed marks make slices stale, CLOSE answers a plain `OK closed` and forgets the earlier correction. The marks stay, and so does all that they spoil.

### Batches
- NEXT takes from the first declared table that has something ready. To get past a batch that keeps failing, name another table, or leave that batch out.
- A batch never times out, and belongs to no connection. Anyone can report it, even during a pause or while planning. Until then, CLOSE is refused, and so is dropping its table.
- When rule 9 will leave a slice stale, TRUST shows that at once, and offering it again needs no CONFIRM of its own. A month that gains a day counts whatever it reads, and a day that's taken back and loaded again counts as gained. Neither going back nor a later HOLD undoes a gained day or a purge.
- A mark that isn't confirmed doesn't stop DONE from refilling a slice, which is stale for as long as the mark spoils it.
- PLAN lists a refill that's out for as long as the rebuild needs it, and one that only a blocked slice reads.
- A refill batch stays out, and can still refill its slices, when nothing needs them any more. STATUS doesn't say `finished` until it's reported.

### Requests
- EXPIRE on a held table is `ERR used`, unless every slice that it names has already expired. Send RELEASE, EXPIRE and HOLD, with no LOADED between them.
- Commands can be in either case, but names and settings are case-sensitive. Blank lines get no reply.
- A connection is closed if its first line isn't a command, if a line is too long, or after an idle hour.

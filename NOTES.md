# Notes

## Open questions
None.

## Rules that must always hold
1. The plan rebuilds every slice whose declared inputs are affected, and no other.
2. I'm never offered a slice before all of its inputs are sound, and none of them has expired.
3. A new correction makes the finished slices that it affects stale again, and a batch that was already out can't make them trusted.
4. A figure that I'm told to trust wasn't built from one that I can't trust.
5. Nothing is offered until I've confirmed the very plan that I saw, or while the rebuild is paused.
6. No slice is out in two batches at once.
7. What the server has answered with OK survives a crash.
8. Until I CLOSE with nothing left to rebuild, any table that I declare is stale wherever a corrected source slice affects it.
9. A batch never makes a slice trusted if one of its inputs expired between NEXT and DONE.
10. Without `force`, LOADED never removes a slice.
11. A refill never changes any slice's standing, and brings a slice back only if all of its inputs stayed sound and unexpired from NEXT to DONE.
12. I'm only offered a refill that the remaining rebuild needs, and that a plan I confirmed covers.
13. Nothing in a table expires while it's held.
14. EXPIRE makes no slice expire but those that I name.
15. A slice that I've expired only comes back by RESTORE, a rebuild or a refill.
16. DONE never makes a slice trusted, or brings it back, if it was restored from expiry or gained a day while it was out.
17. A mark only goes when I take it back or confirm it.
18. I'm never offered a refill of a slice that ends before one of its inputs begins.

## Other rules
- We can't know when a new table was built. So while a rebuild is open or remembered, it's stale wherever the correction affects it, even through finished slices or days that came in trusted. The plan then needs confirming again.
- In an open rebuild, a new day is stale if it directly reads a slice that has been corrected, spoiled or rebuilt, and that needs confirming too. Between a CLOSE and the next CONFIRM, a new day is only stale if it reads a stale slice.
- A day that came in trusted stays so until something that it reads is spoiled.
- Between a CLOSE and the next CONFIRM, NEXT, PAUSE and RESUME are refused. If the correction is remembered and nothing is stale or marked, STATUS says `finished`.
- A correction that was forgotten by an earlier build's CLOSE stays forgotten. Its stale slices still wait for CONFIRM.
- The current month has a slice as soon as its first day is loaded.
- A month that gains a day while it's out for rebuilding is stale at once, whatever it reads, and DONE leaves it so. If it's a refill, it keeps its standing, and DONE leaves it expired. It's offered again once its batch is reported, with no CONFIRM for that alone.
- Taking the day back doesn't undo that, and a day that's taken back and loaded again is gained.
- A window reads nothing from before its input's first slice.
- Dates that are partly outside a table are refused, and not trimmed. A day given for a monthly table means its month.
- Whenever a table that isn't held gains a slice, everything older than its `keep` expires, even if it had been restored, rebuilt or refilled.
- We can't know when a batch's job ran. So if its table is purged while it's out, even for a slice that's taken back or was there before, DONE leaves its expired slices expired. A later HOLD doesn't undo that. If a rebuild's slices are still there, say so with RESTORE after the DONE, but never a refill's.
- A table with no `keep` is never purged, so a new day is no purge for its batches.
- EXPIRE can name a slice that's out. DONE then makes a rebuild's `redone expired`, and leaves a refill's expired. The batch's other slices come back as usual.
- A slice that I've expired is forgotten like any other if its day is taken back or its table is dropped. One that's loaded or declared in its place is new.
- Restoring a stale slice doesn't make it sound.
- A slice that RESTORE brings back while it's out for rebuilding is stale at once, and DONE leaves it so. It's offered again once its batch is reported, with no CONFIRM for that alone.
- Given a month or a range, a table begins with its first day. LOADED refuses both, with `ERR syntax`.
- A LOADED that needs `force` and lacks it is `ERR dates`. A needless `force` is harmless, and none is needed while there are no tables.
- LOADED can go back at any stage. The later slices are forgotten, and are new if they're loaded again. The rest keep their standing and their expiry, and need no CONFIRM for that.
- Going back is `ERR dates` if a table would have no slice, and otherwise `ERR used` if it would remove one that's marked or in a batch that's out.
- If a new day, a new table or CLOSE left work to confirm, removing that work by DROP or by going back only spares the CONFIRM if nothing else is left to rebuild.
- The plan number changes with every MARK, UNMARK, RESTORE, EXPIRE, LOADED, SOURCE, TABLE, DROP and CLOSE. Batches don't change it, since they only make the plan smaller.
- A batch never times out, and belongs to no connection. Anyone can report it, once.
- A slice that's spoiled while it's out isn't offered again until its batch is reported, so an old job can't overwrite a new one.
- A slice is stale as soon as one of its inputs expires while it's out, and DONE leaves it so, even after a RESTORE. It's offered again once its batch is reported and its inputs are back, with no CONFIRM for that alone.
- PLAN lists a refill that's out for as long as the rebuild needs it, and one that only a blocked slice reads.
- A mark that isn't confirmed doesn't stop DONE from refilling a slice, which is stale for as long as the mark spoils it. A new day that spoils the slice does stop it.
- A refill batch stays out, and can still refill its slices, when nothing needs them any more. STATUS doesn't say `finished` until it's reported.
- An earlier build didn't save which plan a finished slice was in. So refilling one that it had already rebuilt waits for CONFIRM.
- A corrected slice that's marked again shows as `wrong`, and still stops its source from being dropped. UNMARK takes back just the new mark.
- NEXT takes from the first declared table that has something ready. To get past a batch that keeps failing, name another table, or leave that batch out.
- Batches can be reported during a pause or while planning. Confirming doesn't end a pause, but CLOSE does.
- CLOSE is refused while a batch is out, and so is dropping that batch's table.
- A line of PLAN or HOLDS lists at most 20 ranges of dates. PLAN's totals count them all, and TRUST shows them all.
- Commands can be in either case, but names and settings are case-sensitive. Blank lines get no reply.
- A connection is closed if its first line isn't a command, if a line is too long, or after an idle hour.

### Settled by the owner
- A source slice is never in a plan. It's untrusted from when it's marked, and confirming the plan says that it has been corrected.
- A correction during a rebuild needs confirming. Its slices are stale at once, and no batch is offered until the new plan is confirmed or the mark is taken back.
- A running total reads its own previous slice, so it's rebuilt one slice at a time. A table that adds up its input from the start each time is declared with a window of `all`.
- An affected slice is in the plan even if it has itself expired. Rebuilding it brings it back.
- An earlier LOADED doesn't bring expired slices back, since the warehouse may really have purged them. After you undo a mistyped day, RESTORE what it made expire.
- Dropping a source mustn't lose its correction, so that's refused until a CLOSE has forgotten it.
- If only unconfirmed marks make slices stale, CLOSE answers a plain `OK closed` and forgets the earlier correction. The marks stay, and so does all that they spoil.
- A stale day that's taken back and loaded again is new. So between a CLOSE and the next CONFIRM, or if the corrected day was taken back too, it can come in trusted. Only go back over days that really don't exist.
- RESTORE is taken to say that the copy is up to date.
- EXPIRE on a held table is `ERR used`, unless every slice that it names has already expired. Send RELEASE, EXPIRE and HOLD, with no LOADED between them.
- DONE doesn't bring back a slice that EXPIRE named while it was out, even one that had already expired, since the job may have run before the rows were deleted.
- An upgrade doesn't change the plan number.
- There's no sign-in, and the server listens only on the loopback address.

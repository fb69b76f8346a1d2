# Reviews
Cases 6, 8, 10, 11 and 13 have since been fixed. The owner has chosen to leave the others as they are.

## 2027-01-08, of 36c4208
**No bug found.**

### What I tried
All of it was on the built server.
- 600 random sessions of 150 steps, against a separate model of README.md and NOTES.md. They used every command that changes something, with 2,600 kills and restarts, and PLAN and TRUST agreed after each step.
- Odd names, numbers and dates, the years 0000 and 9999, bad UTF-8, the longest line, a line cut short, 5,000 requests at once, and an HTTP request.
- 16 analysts racing through one rebuild and repeating each DONE, 100 racing for the 1,000 batches, and 30 stops while four were writing.
- A second server on the same folder, a folder reached by a link, one replaced while in use, and each of its files cut short or removed.
- The quotas with 10,000 separate marks, where the slowest request took 6.5 s, and memory peaked at about 350 MB. With 200 tables of ten years, it took 0.1 s, or 0.3 s with 500 separate marks.

### For the owner to decide
None of these breaks a written rule, but each could hurt. I saw each one. Cases 1 to 7 start with these four requests.

    LOADED 2026-04-10
    SOURCE orders daily 2026-01-01 keep=45
    TABLE stg daily 2026-01-01 orders keep=10 cost=2
    TABLE avg3 daily 2026-01-01 stg:3 cost=5

1. **A hold blocks EXPIRE in the very case that it was added for** (the first question in NOTES.md). After `MARK orders 2026-03-10`, HOLDS asks for `stg`. Send `HOLD stg`, `RESTORE stg 2026-03`, `CONFIRM 6`, `NEXT` and `DONE 1`. If the restore had failed, `EXPIRE stg 2026-03` is `ERR used`. Until RELEASE and another EXPIRE, anyone's NEXT gets `avg3 2026-03-10..2026-03-12`, and DONE makes it `redone`. Should EXPIRE override a hold?
2. **A new day is trusted although its inputs were already gone.** After `EXPIRE stg 2026-04-09..2026-04-10` and `LOADED 2026-04-11`, `TRUST avg3 2026-04-11` says `trusted`, with two of its three days missing. A batch that lost those inputs would be stale. Should the new day be?
3. **A late EXPIRE gives no warning.** Do case 1 without the hold, and send `NEXT` and `DONE 2` before the EXPIRE. The three days stay `redone`, and STATUS says to CLOSE. README.md says to MARK again, but the console doesn't.
4. **A day that's LOADED after CLOSE is trusted, whenever it was built** (a limit in README.md). Mark `orders 2026-04-10`, rebuild and CLOSE. After `LOADED 2026-04-11`, that day of `avg3` is `trusted`, even if it was built from the wrong figures.
5. **PLAN can ask for a RESTORE that's dangerous, and RESTORE is believed** (the other limit). Send `MARK orders 2026-02-27`, `CONFIRM 5`, `NEXT`, `LOADED 2026-04-11` and `DONE 1`. The refill of `stg 2026-02-25` lost its input, so its rows may be wrong. PLAN says `restore stg 2026-02-25`, and RESTORE makes it plain `trusted`. Only README.md says that the rows that are there must be deleted first.
6. **The current month can be `redone` without its newest day.** Send `TABLE rev monthly 2026-01 orders`, `MARK orders 2026-04-02`, `CONFIRM 6`, `NEXT rev`, `LOADED 2026-04-11` and `DONE 1`. April is `redone`, though the job may have read only ten days. Should a new day make a month that's out stale?
7. **A purge undoes a refill that it couldn't have reached.** Send `EXPIRE stg 2026-04-08`, `MARK orders 2026-04-10`, `CONFIRM 6` and `NEXT`. HOLDS says `0 needed`. After `LOADED 2026-04-11`, `DONE 1` says `0 refilled, 1 expired`, though April 8 is well within `keep`. NOTES.md allows that, and it only costs a second job.
8. **A slice can be refilled from nothing.** Declare `orders` from `2026-03-01` instead, and mark that day. PLAN refills `stg 2026-02-27..2026-02-28`, for which `orders` has no slices, and DONE counts them as back. If they once had rows, they should be restored instead.
9. **The store's log has two limits.**
   - If it's cut short after a crash, the server starts without the answered changes that were cut, and only logs that it removed some bytes. After a clean stop, it refuses to start.
   - It can be far larger than the data. With 200 tables of ten years (7 MB), 1,000 LOADEDs with no pause took the folder to 8 GB, and it was still 4 GB after 80 idle seconds. In a run of 365, a restart took it from 5 GB to 8 MB.

## 2027-01-08, a second review, of 6fa7592
**No bug found.** The code is the same as above, so I looked where that review didn't.

### What I tried
All of it was on the built server.
- **Upgrades from four earlier builds:** c685f8f, 83a4075, 31a0983 and c9bb377. Each wrote 100 random sessions and one warehouse at the quotas, and was then stopped or killed. In the random ones, the tables, batches, plan number and standings were kept, apart from a few slices that were out and became stale at startup. After more random requests, following the advice in STATUS always finished the rebuild. At the quotas, an upgrade took 0.6 s.
- **Going back to c9bb377.** It refuses to start if EXPIRE has named a slice that's out for a rebuild, and nothing is lost.
- **500 random sessions against a simulated warehouse,** whose jobs ran at any time between NEXT and DONE. TRUST never called a bad figure good, or a missing slice present. It left out the gaps that the first review listed, and did catch the known fault of 83a4075.
- **Writes that really fail,** at five limits on a file's size. Each gave `ERR down`, queries went on, and no answered change was lost.
- **Crowds of 60 at the quotas, with 1 GB,** sending commands, queries or both. All were answered, and memory peaked at about 620 MB. Sixty NEXTs took 27 s in all. With 10,000 separate days both marked and expired, the slowest request took 5 s.
- A client that stops sending before its slow replies come, and one that's silent for its first 150 s.

### For the owner to decide
Each of these could hurt, and I saw each one. The numbers go on from the list above, and cases 10 to 13 start with the same four requests.

10. **DROP loses a mark that isn't confirmed.** Send `MARK orders 2026-04-05`, drop `avg3`, `stg` and `orders`, and declare `orders` and `stg` again, as you must to change a source's `keep`. April 5 of both is `trusted`, and STATUS says `idle`. NOTES.md says that dropping a source mustn't lose its correction, but that ticket only asked to refuse a source with a `redone` slice. LOADED does refuse to remove a marked day. Should DROP?
11. **RESTORE is accepted for a slice whose rebuild is out,** though not for a refill's. Send `MARK orders 2026-04-05`, `CONFIRM 5`, `NEXT`, `EXPIRE stg 2026-04-05`, `RESTORE stg 2026-04-01..2026-04-10` and `DONE 1`. April 5 is plain `redone`, and NEXT offers `avg3` from it. If the job ran before the deletion, its rows are now the backup's. Should that RESTORE be `ERR used`?
12. **HOLDS looks one slice ahead, but LOADED can go 14 days.** After `MARK orders 2026-02-28` and `HOLD stg`, HOLDS says `0 needed`. Send `CONFIRM 5`, and after a weekend `LOADED 2026-04-13`. `stg 2026-02-26..2026-02-27` can no longer be refilled, and two slices are blocked until a restore.
13. **UNMARK answers OK when it's too late.** After `MARK orders 2026-04-05` and `CONFIRM 5`, `UNMARK orders 2026-04-05` says `OK unmarked`. The day stays `redone`, and four slices stay stale.
14. **One day speaks for a monthly table's whole month** (a rule in NOTES.md). With `SOURCE budget monthly 2026-01`, mark `2026-03-02` and `2026-03-20`, and unmark just the second. March is `trusted`. Likewise, `RESTORE budget 2026-03-02` brings back all of an expired March.
15. **Nothing shows what to restore after the 20th range.** Declare daily tables from January 1, through April 10: the sources `orders` and `rates`, the second with `keep=10`, and `usd`, which reads both. Mark every other day of `orders`, 25 in all. PLAN's `restore rates` line ends `and 5 more ranges`. NOTES.md says that TRUST shows them all, but it only says `2026-01-01..2026-03-31 trusted expired`.
16. **Batch numbers are used again once an older copy of the data folder is put back.** I copied the folder, got `batch 2 stg 2026-04-07`, and put the copy back. `NEXT avg3` was then batch 2 as well, and the first job's `DONE 2` made three days of `avg3` trusted. README.md doesn't warn of that.
17. **Two gaps remain for data from 83a4075** (README.md and NOTES.md name them). If a batch's input was purged and restored before the upgrade, DONE trusts all of its slices. And a table that the old CLOSE left stale is trusted once it's dropped and declared again.

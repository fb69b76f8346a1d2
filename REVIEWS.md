# Reviews

## 2027-01-08, of 36c4208
**No bug found.**

### What I tried
All of it was on the built server.
- 600 random sessions of 150 steps, against a separate model of README.md and NOTES.md. They used every command that changes something, with 2,600 kills and restarts, and PLAN and TRUST agreed after each step.
- Odd names, numbers and dates, the years 0000 and 9999, bad UTF-8, the longest line, a line cut short, 5,000 requests at once, and an HTTP request.
- 16 analysts racing through one rebuild and repeating each DONE, 100 racing for the 1,000 batches, and 30 stops while four were writing.
- A second server on the same folder, a folder reached by a link, one replaced while in use, and each of its files cut short or removed.
- The quotas with 10,000 separate marks, where the slowest request took 6.5 s, and memory peaked at about 350 MB. With 200 tables of ten years, it took 0.1 s, or 0.3 s with 500 separate marks.

### For the owner to decide
None of these breaks a written rule, but each could hurt. I saw each one. Cases 1 to 7 start with these four requests.

    LOADED 2026-04-10
    SOURCE orders daily 2026-01-01 keep=45
    TABLE stg daily 2026-01-01 orders keep=10 cost=2
    TABLE avg3 daily 2026-01-01 stg:3 cost=5

1. **A hold blocks EXPIRE in the very case that it was added for** (the first question in NOTES.md). After `MARK orders 2026-03-10`, HOLDS asks for `stg`. Send `HOLD stg`, `RESTORE stg 2026-03`, `CONFIRM 6`, `NEXT` and `DONE 1`. If the restore had failed, `EXPIRE stg 2026-03` is `ERR used`. Until RELEASE and another EXPIRE, anyone's NEXT gets `avg3 2026-03-10..2026-03-12`, and DONE makes it `redone`. Should EXPIRE override a hold?
2. **A new day is trusted although its inputs were already gone.** After `EXPIRE stg 2026-04-09..2026-04-10` and `LOADED 2026-04-11`, `TRUST avg3 2026-04-11` says `trusted`, with two of its three days missing. A batch that lost those inputs would be stale. Should the new day be?
3. **A late EXPIRE gives no warning.** Do case 1 without the hold, and send `NEXT` and `DONE 2` before the EXPIRE. The three days stay `redone`, and STATUS says to CLOSE. README.md says to MARK again, but the console doesn't.
4. **A day that's LOADED after CLOSE is trusted, whenever it was built** (a limit in README.md). Mark `orders 2026-04-10`, rebuild and CLOSE. After `LOADED 2026-04-11`, that day of `avg3` is `trusted`, even if it was built from the wrong figures.
5. **PLAN can ask for a RESTORE that's dangerous, and RESTORE is believed** (the other limit). Send `MARK orders 2026-02-27`, `CONFIRM 5`, `NEXT`, `LOADED 2026-04-11` and `DONE 1`. The refill of `stg 2026-02-25` lost its input, so its rows may be wrong. PLAN says `restore stg 2026-02-25`, and RESTORE makes it plain `trusted`. Only README.md says that the rows that are there must be deleted first.
6. **The current month can be `redone` without its newest day.** Send `TABLE rev monthly 2026-01 orders`, `MARK orders 2026-04-02`, `CONFIRM 6`, `NEXT rev`, `LOADED 2026-04-11` and `DONE 1`. April is `redone`, though the job may have read only ten days. Should a new day make a month that's out stale?
7. **A purge undoes a refill that it couldn't have reached.** Send `EXPIRE stg 2026-04-08`, `MARK orders 2026-04-10`, `CONFIRM 6` and `NEXT`. HOLDS says `0 needed`. After `LOADED 2026-04-11`, `DONE 1` says `0 refilled, 1 expired`, though April 8 is well within `keep`. NOTES.md allows that, and it only costs a second job.
8. **A slice can be refilled from nothing.** Declare `orders` from `2026-03-01` instead, and mark that day. PLAN refills `stg 2026-02-27..2026-02-28`, for which `orders` has no slices, and DONE counts them as back. If they once had rows, they should be restored instead.
9. **The store's log has two limits.**
   - If it's cut short after a crash, the server starts without the answered changes that were cut, and only logs that it removed some bytes. After a clean stop, it refuses to start.
   - It can be far larger than the data. With 200 tables of ten years (7 MB), 1,000 LOADEDs with no pause took the folder to 8 GB, and it was still 4 GB after 80 idle seconds. In a run of 365, a restart took it from 5 GB to 8 MB.

# Warehouse Backfill Console

A TCP console that shows which daily and monthly tables a data correction spoils, and then guides an analyst through a confirmed, pausable rebuild. It keeps track of the work, and you run the jobs.

    stet build
    tmp/main --port 7000 --data data

Connect with any line client, such as `nc 127.0.0.1 7000`. There's no sign-in, so it listens only on this machine. Everyone who connects shares one warehouse, which is saved in the `--data` folder.

## A session
You type the lines after `>`. Three days of orders were wrong, and another turns up during the rebuild.

    > LOADED 2026-04-10
    OK loaded through 2026-04-10
    > SOURCE orders daily 2026-01-01 keep=45
    OK declared orders
    > TABLE weekly daily 2026-01-01 orders:7 cost=2
    OK declared weekly
    > TABLE revenue monthly 2026-01 orders cost=30
    OK declared revenue
    > TABLE lifetime monthly 2026-01 revenue running
    OK declared lifetime
    > MARK orders 2026-03-02..2026-03-04
    OK marked orders 2026-03-02..2026-03-04
    > PLAN
      marked orders 2026-03-02..2026-03-04
      rebuild weekly 2026-03-02..2026-03-10 (9 slices, cost 18)
      rebuild revenue 2026-03 (1 slice, cost 30)
      rebuild lifetime 2026-03..2026-04 (2 slices, cost 2)
      expired orders 2026-02-24
      restore orders 2026-02-24
      blocked weekly 2026-03-02
    OK plan 6: 12 slices, cost 50, 1 blocked
    > RESTORE orders 2026-02-24
    OK restored orders 2026-02-24
    > CONFIRM 6
    ERR changed that isn't the latest plan, so look at PLAN again
    > PLAN
      marked orders 2026-03-02..2026-03-04
      rebuild weekly 2026-03-02..2026-03-10 (9 slices, cost 18)
      rebuild revenue 2026-03 (1 slice, cost 30)
      rebuild lifetime 2026-03..2026-04 (2 slices, cost 2)
    OK plan 7: 12 slices, cost 50
    > CONFIRM 7
    OK confirmed plan 7
    > NEXT
    OK batch 1 weekly 2026-03-02..2026-03-10 (9 slices, cost 18)
    > DONE 1
    OK batch 1 done: 9 trusted, 0 stale
    > MARK orders 2026-03-09
    OK marked orders 2026-03-09
    > TRUST weekly 2026-03
      2026-03-01 trusted
      2026-03-02..2026-03-08 redone
      2026-03-09..2026-03-15 stale
      2026-03-16..2026-03-31 trusted
    OK untrusted: 7 of 31 slices
    > STATUS
      orders 3 redone, 1 wrong
      weekly 7 redone, 7 stale
      revenue 1 stale
      lifetime 2 stale
    OK planning: 11 slices untrusted; look at the PLAN, and CONFIRM it

## The protocol
A request is one line. A reply is any number of indented lines, and then one that begins with `OK` or with `ERR code` (src/rejection.stet explains the codes). A refused request changes nothing. After `ERR down` the connection closes, and the change may or may not have been saved.

A *slice* is one day of a daily table, or one month of a monthly one. Dates are `2026-03-02`, `2026-03` or `first..last`.

| Request | What it does |
|-|-|
| `LOADED day [force]` | Sets the last day that the warehouse has. Every table has slices through it. Once there's a table, going more than 14 days ahead needs `force`. So does going back, which forgets the later slices, and brings back nothing that has expired. A month that gains a day while it's out for rebuilding is stale at once, and is offered again after its batch is reported. |
| `SOURCE name daily\|monthly since [keep=N]` | Declares a table that has no inputs. |
| `TABLE name daily\|monthly since inputs [settings]` | Declares a table that reads earlier ones. |
| `TABLES`, `DROP table` | Lists the tables, or forgets one that nothing reads. A source can't be dropped while it has a slice that's marked or `redone`. |
| `MARK source dates`, `UNMARK source [dates]` | Says that those dates were wrong, or takes that back before it's confirmed. With no dates, UNMARK names all of the source's slices. It's `ERR used` if it names a `redone` slice and no marked one. |
| `PLAN` | Shows what to `rebuild` and `refill`, and the costs. It then shows the `expired` inputs of what's rebuilt, which of those you have to `restore` because the plan won't bring them back, and what's `blocked` until then. |
| `RESTORE table dates` | Says that you've brought expired slices back. If one of those is out for rebuilding, it's stale at once, since the copy may have overwritten the job's rows. Naming one that hadn't expired changes nothing for its batch. |
| `EXPIRE table dates` | Says that those slices' data is gone, as when a restore failed or you deleted them by hand. They're then expired like any others, in a source or not, with or without a `keep`. It isn't a correction, so what was already built from them stays as it is. Nothing in a held table can expire, so `RELEASE` it first. |
| `HOLD table`, `RELEASE table` | Says that you've switched that table's purge off, or on again. Nothing in it expires while it's held, and nothing comes back. A hold lasts until `RELEASE` or `DROP`, even through `CLOSE`. After `RELEASE`, the table's next new slice purges it as usual. |
| `HOLDS` | Shows the tables that are `held`. Any other is `needed` if a rebuild or a refill reads slices of it, expired or not, that one more slice would leave past its `keep`. |
| `CONFIRM number` | Accepts that plan, and says that the marked sources have been corrected. |
| `NEXT [count] [table]` | Hands out a batch of up to `count` (31) consecutive slices of one table, to rebuild or to refill. |
| `DONE batch`, `FAILED batch` | Reports the outcome. A failed batch's slices are offered again. |
| `BATCHES` | Lists the batches that are out. |
| `PAUSE`, `RESUME` | Stops or restarts the offering of batches. |
| `CLOSE` | Ends the rebuild. Anything that's still stale stays so, and waits for another `CONFIRM`. The correction is then remembered, and makes new tables stale, until another `CLOSE` answers a plain `OK closed`. |
| `TRUST table [dates]` | Shows each slice as `trusted` or `redone`, which you can use, or as `wrong`, `stale` or `rebuilding`, which you can't. Any may also be `expired`. |
| `STATUS`, `HELP` | Shows the progress and what to do next, or the commands. |

Inputs are separated by commas, as in `orders,rates:7`.
- `orders` reads the same period. For a monthly table that reads a daily one, that's the whole month.
- `orders:7` is a rolling window of the reader's last 7 days or months, including its own. `orders:all` goes back to the start.

The settings are `running`, for a running total whose slices also read the one before; `cost=N` for rebuilding one slice (1 by default); and `keep=N`, if only the newest N slices are kept.

The quotas are 500 tables, 16 inputs for each, 20,000 days of history, 1,000 batches out, and 4,096 bytes in a line. With 200 tables of ten years, a request takes up to about 0.1 s. At the quotas, one that has to find refills takes about 1 s, and with thousands of separate marks the slowest take about 9 s and 300 MB. Four queries run at a time and the rest wait their turn, so a crowd needs about 700 MB.

## Refills
An expired slice is *refillable* if it isn't a source's, isn't to be rebuilt, doesn't end before any one of its table's inputs begins, and each slice that it reads is unexpired or refillable. The *refills* are those that a slice to rebuild reads, directly or through other refills. Here `stg` is kept for ten days, and `avg3` reads `stg:3`.

    > MARK orders 2026-03-10
    OK marked orders 2026-03-10
    > PLAN
      marked orders 2026-03-10
      rebuild stg 2026-03-10 (1 slice, cost 2)
      rebuild avg3 2026-03-10..2026-03-12 (3 slices, cost 15)
      refill stg 2026-03-08..2026-03-09,2026-03-11..2026-03-12 (4 slices, cost 8)
      expired stg 2026-03-08..2026-03-12
    OK plan 5: 4 slices, cost 17; 4 to refill, cost 8
    > CONFIRM 5
    OK confirmed plan 5
    > NEXT
    OK batch 1 stg 2026-03-08..2026-03-09 (2 slices, cost 4) refill
    > DONE 1
    OK batch 1 done: 2 refilled, 0 expired

- A batch is all refills or all rebuilds, and the table's earliest ready slice decides which.
- A refill stays `trusted` or `redone`, and spoils nothing. It's expired until DONE, and can't be restored while it's out.
- While PLAN lists a refill that the last confirmed plan had neither to rebuild nor to refill, the plan waits for CONFIRM. That includes a rebuild that an earlier build saved.
- DONE leaves a slice expired if, while it was out, its table was purged, EXPIRE named it, it gained a day, one of its inputs expired, or a confirmed correction spoiled it. **Delete the rows that the job wrote for such a slice, and never RESTORE them,** since they may be wrong. TRUST shows which of the batch's slices are still `expired`.

## Slices that are gone
- If a batch that's out reads a slice that you EXPIRE, DONE leaves its readers stale, or expired if they're refills. They're offered again once that slice is back.
- If the slice is itself out, DONE doesn't bring it back, since the job may have run before the deletion. It's refilled if the plan needs it.
- EXPIRE doesn't undo a DONE. If a reported batch was built from missing rows, MARK the source dates behind it.

## Three limits that you have to know
- **RESTORE is believed.** The copy must be newer than any correction or rebuild of that slice, or its old figures will be trusted.
- **A day that was built before the rebuild ended must be LOADED before CLOSE.** After that, it comes in trusted unless it reads a slice that's still stale.
- **A window or a month that's only partly before its input's start is still refilled,** from the days that the input has. If it once had rows from earlier days, RESTORE it before it's offered. A slice that a correction affects is rebuilt wherever its inputs begin.

## What's proved
The numbers are those of the rules in NOTES.md.

1. **The plan is exact.** Marks spoil a slice exactly when it reads one that's marked or spoiled, where a window reads the slices that share a day with it. The plan rebuilds just those slices and any that were already left to rebuild, with the right count and cost for each table. Its expired inputs are exactly the expired slices that those read.
   - Apart from what marks spoil, a new day or table adds a slice to rebuild only if that's built, however indirectly, from one that has been corrected, spoiled or rebuilt. A new table changes no other table's slices.
   - The plan's refills are exactly those that are defined under Refills, with the right count and cost for each table.
   - After a DROP, each other table has the same slices, which read what they read before.
2. **Inputs come first.** When a batch is handed out, each of its slices is stale or a refill, and all of their inputs are trusted and unexpired.
   - A table that gains a slice loses those that are past its `keep`, unless it's held. A table with no `keep` is never purged.
3. **A correction undoes finished work.** A slice is trusted exactly when it's neither marked nor to be rebuilt. After CONFIRM, just the slices to rebuild are untrusted. Only DONE of its own batch makes one of them trusted again, and not if a confirmed correction spoiled it while it was out. Any batch that's out can be reported, once.
4. **A trusted slice reads only trusted slices,** though they may have expired.
5. **Nothing is offered while a plan waits to be confirmed or the rebuild is paused.** Only the current plan number confirms, and that goes up whenever a request may have given the plan a slice that it had neither to rebuild nor to refill. Work that a new day or table adds, or that CLOSE leaves, waits for CONFIRM. Only RESUME or CLOSE ends a pause.
   - In a rebuild that's confirmed and isn't paused, a batch is handed out whenever a slice is ready, up to the quota.
6. **No slice is in two batches at once,** and the batches have exactly the slices that are out.
7. Surviving a crash is only tested.
8. **A new table is stale wherever a correction affects it,** however indirectly, until that correction is forgotten. Only CLOSE forgets a confirmed one, and only if nothing is stale apart from what unconfirmed marks spoil. A source that has a `redone` slice can't be dropped.
9. **A batch can't make a slice trusted if one of its inputs expired while it was out,** even if that input has been restored.
10. **Only a LOADED with `force` takes slices from a table.** Going back takes none that's marked or out, and leaves the state of the others as it was.
11. **Offering or reporting a refill changes nothing that TRUST shows but `expired`.** DONE brings a slice back only if, since NEXT, none of its inputs has expired, and no confirmed correction or new day has spoiled it. If only an unconfirmed mark spoils it, it can come back, and shows as `stale`. A slice can't be restored while its refill is out.
12. **A refill is only offered if the plan has it at that moment,** and the last confirmed plan had it to rebuild or to refill. The plan waits for CONFIRM while it has any other refill.
13. **Nothing in a held table expires,** even by EXPIRE, and a slice that it gains is no purge for its batches. It stays held until RELEASE or DROP. HOLD and RELEASE change nothing else. In a table that isn't held, the slices that HOLDS calls `needed` are exactly those that the plan reads and one more slice would leave past their `keep`.
14. **EXPIRE makes exactly the named slices expire,** and leaves the same slices marked and to rebuild. Once its table and dates are accepted, it's only refused if the table is held and one of those slices hasn't expired.
15. **An expired slice only comes back by a RESTORE that names it, or by DONE of a batch that has it.** DONE doesn't bring it back if, since NEXT, EXPIRE has named it or its table has been purged.
16. **DONE doesn't make a slice trusted, or bring it back, if it was restored from expiry or gained a day while it was out.** RESTORE changes nothing about a slice that hadn't expired.
17. **Only UNMARK and CONFIRM take a mark away.** After any other request, each marked slice is still there, and still marked. Once its source and dates are accepted, UNMARK is refused exactly when it names a `redone` slice and no marked one.
18. **No refill is planned or offered for a slice that ends before one of its table's inputs begins.**

Several of those rely on the state being valid (`Backfill.is_valid`). That's proved too: a new store is valid, every request keeps it so, what's read back is what was saved, and queries are answered from that.

The server mends an earlier build's data as it starts, so that DONE won't believe a slice that's out with an expired input, one that EXPIRE and then RESTORE named while it was out, or a refill from before its input began. It can't tell if that input has already been restored, if a purged slice was restored while it was out, or if a month has gained a day. Report such a batch as FAILED.

### Where the proofs stop
- They're about the console's record, which is only as true as what it's told. So rule 4 doesn't prove that a figure was built from good rows. See the three limits above. A new day can also come in trusted when a slice that it reads has already expired.
- They're about the operations behind the requests. Getting from a request to its operation, and from there to the saved change and the reply, is mostly only tested.
- They don't rule out a panic, except in the change that DONE or FAILED makes.
- Apart from rule 17, they follow a slice only while it exists. A table that's dropped and declared again is a new one, and so is a day that's taken back and loaded again.
- They take the store's word that its tables hold what was put in them. Validity isn't tested as the server runs, so a data folder that something else wrote could break it.
- The day on which each month starts is shared by the code and the claims. It's tested against the time library for every month.

Whenever the server reads its saved state, it checks that the tables are numbered in order, read only earlier ones, and have the right number of slices.

## What's only tested
- Rule 7: an answered change survives a crash, and any other happens whole or not at all.
- That analysts who race are served one after the other.
- Parsing requests and writing replies, including whether an untrusted slice is called `wrong`, `stale` or `rebuilding`, and the advice in STATUS.
- That each request calls the right operation with its arguments, so that MARK and RESTORE change the slices that you named. That's proved of DONE, FAILED, PAUSE and EXPIRE, and it's proved that nothing but CONFIRM confirms.
- That a table and dates are accepted whenever they exist, and that a command's change is saved.
- When LOADED, SOURCE, TABLE and DROP are refused, apart from rules 8, 10 and 17.
- That an expired input, a RESTORE or a month's new day needs no CONFIRM unless it adds work to the plan, and that an earlier build's data is mended at startup.
- Which of the ready slices NEXT takes, and so which kind of batch comes first.
- A plan's totals, what it says to restore, and what's blocked.

src/model.tests compares random sessions with a slow model. They use every command that changes something, and check PLAN, HOLDS, STATUS, BATCHES and TRUST after each step. src/site.tests checks each batch, and the figures that it makes trusted, against what a simulated warehouse really holds. src/main.tests simulates crashes during each such command, and races between some pairs of them. test/largest.stet runs the built server at its quotas, with 1 GB and up to 60 clients.

## The code
- **calendar**, **catalog** and **lineage** say what each slice reads, and follow that to what a change affects.
- **refills** finds the expired slices that a plan can compute again.
- **warehouse** has the state of each slice, **backfill** has confirmation, pauses and batches, and **plan** adds up the work.
- **protocol** parses a request, and **commands** or **reports** answers it.
- **talk** handles a connection, and **state** saves the data.
- src/proofs has the lemmas that need induction.

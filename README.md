# Warehouse Backfill Console

When some days of source data turn out to be wrong, so is everything that was built from them. This console shows which parts of which daily and monthly tables a correction spoils, and what it will cost to rebuild them. It then hands out the work in a safe order, and tells you which figures you can trust again.

The console only keeps the record, and never touches your warehouse. You run the jobs, and tell it what happened.

## Starting it

    stet build
    tmp/main --port 7000 --data data

Connect with any line client, such as `nc 127.0.0.1 7000`. There's no sign-in, so the server listens only on this machine. Everyone who connects shares one warehouse, which is saved in the `--data` folder.

## A first rebuild
You type the lines after `>`. An example that begins with LOADED needs a server with an empty data folder, and any other carries on from the one before it.

First, give the last day that your warehouse has, and describe its tables. Here `weekly` reads the last seven days of `orders`, `revenue` sums up each month, and `lifetime` is a running total.

    > LOADED 2026-04-10
    OK loaded through 2026-04-10
    > SOURCE orders daily 2026-01-01 keep=45
    OK declared orders
    > TABLE weekly daily 2026-01-01 orders:7 cost=2
    OK declared weekly
    > TABLE revenue monthly 2026-01 orders cost=30
    OK declared revenue
    > TABLE lifetime monthly 2026-01 revenue running
    OK declared lifetime

Mark the dates that were wrong, and look at the plan. It counts *slices*, where a slice is one day of a daily table, or one month of a monthly one.

    > MARK orders 2026-03-02..2026-03-04
    OK marked orders 2026-03-02..2026-03-04
    > PLAN
      marked orders 2026-03-02..2026-03-04
      rebuild weekly 2026-03-02..2026-03-10 (9 slices, cost 18)
      rebuild revenue 2026-03 (1 slice, cost 30)
      rebuild lifetime 2026-03..2026-04 (2 slices, cost 2)
      expired orders 2026-02-24
      restore orders 2026-02-24
      blocked weekly 2026-03-02
    OK plan 6: 12 slices, cost 50, 1 blocked

The orders are only kept for 45 days, so one that `weekly` needs has *expired*. Bring it back from a backup, and say so. Once you've corrected the marked orders too, confirm the latest plan by its number.

    > RESTORE orders 2026-02-24
    OK restored orders 2026-02-24
    > PLAN
      marked orders 2026-03-02..2026-03-04
      rebuild weekly 2026-03-02..2026-03-10 (9 slices, cost 18)
      rebuild revenue 2026-03 (1 slice, cost 30)
      rebuild lifetime 2026-03..2026-04 (2 slices, cost 2)
    OK plan 7: 12 slices, cost 50
    > CONFIRM 7
    OK confirmed plan 7

Ask for a batch, run its job, and report it. A batch is *out* from NEXT until it's reported. You can ask what to trust at any time.

    > NEXT
    OK batch 1 weekly 2026-03-02..2026-03-10 (9 slices, cost 18)
    > DONE 1
    OK batch 1 done: 9 trusted, 0 stale
    > TRUST revenue
      2026-01..2026-02 trusted
      2026-03 stale
      2026-04 trusted
    OK untrusted: 1 of 4 slices

If another wrong day turns up, mark it. What it affects is stale at once, even if you've just rebuilt it, and the new plan needs confirming.

    > MARK orders 2026-03-09
    OK marked orders 2026-03-09
    > STATUS
      orders 3 redone, 1 wrong
      weekly 7 redone, 7 stale
      revenue 1 stale
      lifetime 2 stale
    OK planning: 11 slices untrusted; look at the PLAN, and CONFIRM it
    > PLAN
      marked orders 2026-03-09
      rebuild weekly 2026-03-09..2026-03-15 (7 slices, cost 14)
      rebuild revenue 2026-03 (1 slice, cost 30)
      rebuild lifetime 2026-03..2026-04 (2 slices, cost 2)
    OK plan 8: 10 slices, cost 46
    > CONFIRM 8
    OK confirmed plan 8

Go on until nothing is left, and then close the rebuild.

    > NEXT
    OK batch 2 weekly 2026-03-09..2026-03-15 (7 slices, cost 14)
    > DONE 2
    OK batch 2 done: 7 trusted, 0 stale
    > NEXT
    OK batch 3 revenue 2026-03 (1 slice, cost 30)
    > DONE 3
    OK batch 3 done: 1 trusted, 0 stale
    > NEXT
    OK batch 4 lifetime 2026-03 (1 slice, cost 1)
    > DONE 4
    OK batch 4 done: 1 trusted, 0 stale
    > NEXT
    OK batch 5 lifetime 2026-04 (1 slice, cost 1)
    > DONE 5
    OK batch 5 done: 1 trusted, 0 stale
    > NEXT
    OK nothing is ready; CLOSE the rebuild
    > CLOSE
    OK closed

## Requests
A request is one line. A reply is any number of indented lines, and then one that begins with `OK` or with `ERR code`. The codes are explained in src/rejection.stet. A refused request changes nothing. The exception is `ERR down`, after which the connection closes, and the change may or may not have been saved.

Dates are written as `2026-03-02`, `2026-03` or `first..last`.

| Request | What it does |
|-|-|
| `LOADED day [force]` | Sets the last day that the warehouse has. |
| `SOURCE name daily\|monthly since [keep=N]` | Declares a table that has no inputs. |
| `TABLE name daily\|monthly since inputs [settings]` | Declares a table that reads earlier ones. |
| `TABLES` | Lists the tables. |
| `DROP table` | Forgets a table that nothing reads. |
| `MARK source dates` | Says that those dates were wrong. |
| `UNMARK source [dates]` | Takes back marks that aren't confirmed yet. |
| `PLAN` | Shows the work, its cost and what's in its way. |
| `CONFIRM number` | Accepts that plan, once you've corrected the sources. |
| `NEXT [count] [table]` | Hands out a batch. |
| `DONE batch` | Says that the batch's job succeeded. |
| `FAILED batch` | Gives a batch back, to be offered again. |
| `BATCHES` | Lists the batches that are out. |
| `PAUSE`, `RESUME` | Stops or restarts the offering of batches. |
| `CLOSE` | Ends the rebuild. |
| `RESTORE table dates` | Says that you've brought expired slices back. |
| `EXPIRE table dates` | Says that those slices' data is gone. |
| `HOLD table`, `RELEASE table` | Says that you've switched its purge off, or on again. |
| `HOLDS` | Shows the tables that are held, or need to be. |
| `TRUST table [dates]` | Shows which slices you can use. |
| `STATUS` | Shows the progress, and what to do next. |
| `HELP` | Lists the commands. |

### Tables and days
A table's inputs are separated by commas, as in `orders,rates:7`.
- `orders` reads the same period. For a monthly table that reads a daily one, that's the whole month.
- `orders:7` is a rolling window of the reader's last 7 days or months, including its own.
- `orders:all` goes back to the start. Use it for a table that adds up all of its input each time.

There are three settings.
- `running` makes a running total. Each of its slices also reads the one before, so they're rebuilt one at a time.
- `cost=N` is the cost of rebuilding one slice, which is 1 by default.
- `keep=N` says that only the newest N slices are kept.

Every table has slices through the day that LOADED gave. Once there's a table, going more than 14 days ahead needs `force`, and so does going back. Going back forgets the later slices, but brings back nothing that has expired. So after you undo a mistyped day, RESTORE what it made expire.

A source can't be dropped while it has a slice that's marked or `redone`.

### Plans and batches
UNMARK with no dates names all of the source's slices. It's `ERR used` if it names a `redone` slice and no marked one, since that correction has been confirmed.

Each line of PLAN begins with one of these words.

| Word | The slices that it lists |
|-|-|
| `marked` | They were wrong, and the plan for them isn't confirmed yet. |
| `rebuild` | They're affected, and have to be built again. |
| `refill` | They've expired, and will be computed again as inputs (see Refills). |
| `expired` | They've expired, and a slice to rebuild reads them. |
| `restore` | They're the `expired` ones that only you can bring back. |
| `blocked` | They can't be rebuilt until you've done that. |

A batch has consecutive slices of one table. It has at most 31, unless you give NEXT another count.

TRUST shows each slice as `trusted` or `redone`, which you can use, or as `wrong`, `stale` or `rebuilding`, which you can't. Any of them may also be `expired`.

You can CLOSE before the work is done. Whatever is still stale then stays so, and waits for another CONFIRM. The correction is remembered, and makes new tables stale, until a later CLOSE answers a plain `OK closed`.

### Expired data
Whenever a table that has a `keep` gains a slice, it's *purged*. All but its newest slices then expire, even if they had been restored, rebuilt or refilled. A table with no `keep` is never purged.

If a purge would take something that the rebuild needs, switch it off in your warehouse and send HOLD. Nothing in a held table expires, and the hold brings nothing back. It lasts until RELEASE or DROP, even through CLOSE. After RELEASE, the table's next new slice purges it as usual.

HOLDS lists the tables that are `held`. It calls any other table `needed` if the plan reads slices of it, expired or not, that one more slice would leave past its `keep`.

Send EXPIRE when data is gone for another reason, as when a restore failed or you deleted rows by hand. It works on any table, with or without a `keep`. If the table is held, RELEASE it first. EXPIRE isn't a correction, so what was already built from those slices stays as it is. If a batch that you've reported was built from missing rows, MARK the source dates behind it.

### Refills
An expired slice that the rebuild needs can often be computed again from its own inputs, so that you needn't restore it. That's a *refill*. Here `stg` is only kept for ten days, but the orders that it's built from are still there.

    > LOADED 2026-04-10
    OK loaded through 2026-04-10
    > SOURCE orders daily 2026-01-01 keep=45
    OK declared orders
    > TABLE stg daily 2026-01-01 orders keep=10 cost=2
    OK declared stg
    > TABLE avg3 daily 2026-01-01 stg:3 cost=5
    OK declared avg3
    > MARK orders 2026-03-10
    OK marked orders 2026-03-10
    > PLAN
      marked orders 2026-03-10
      rebuild stg 2026-03-10 (1 slice, cost 2)
      rebuild avg3 2026-03-10..2026-03-12 (3 slices, cost 15)
      refill stg 2026-03-08..2026-03-09,2026-03-11..2026-03-12 (4 slices, cost 8)
      expired stg 2026-03-08..2026-03-12
    OK plan 5: 4 slices, cost 17; 4 to refill, cost 8
    > CONFIRM 5
    OK confirmed plan 5
    > NEXT
    OK batch 1 stg 2026-03-08..2026-03-09 (2 slices, cost 4) refill
    > DONE 1
    OK batch 1 done: 2 refilled, 0 expired

An expired slice can be refilled if all of these are true.
- It isn't a source's, and isn't to be rebuilt anyway.
- It doesn't end before any one of its table's inputs begins.
- Each slice that it reads is still there, or can be refilled too.

The plan refills those that a slice to rebuild reads, directly or through other refills. If it comes to have a refill that the last confirmed plan had neither to rebuild nor to refill, it waits for CONFIRM.

A batch is all refills or all rebuilds, and the table's earliest ready slice decides which. A refill stays `trusted` or `redone`, and spoils nothing. It's expired until DONE.

### If something happens while a batch is out
The console can't know when your job ran, so it assumes the worst. This is how DONE leaves a slice in each case. The batch's other slices are finished as usual.

| While the slice was out | In a rebuild | In a refill |
|-|-|-|
| A confirmed correction or a new day spoiled it. | It's stale. | It's stale, and stays expired. |
| One of its inputs expired, even if that's been restored. | It's stale. | It stays expired. |
| It's a month, and it gained a day. | It's stale. | It stays expired. |
| RESTORE brought it back from expiry. | It's stale. | That RESTORE is refused. |
| EXPIRE named it, even if it had already expired. | It's `redone expired`. | It stays expired. |
| Its table was purged. | It's `redone`, but doesn't come back from expiry. | It stays expired. |

A stale slice is offered again once its batch is reported and its inputs are back. An expired one is refilled if the plan needs it. If a purge left a rebuilt slice expired, but its rows are still there, you can RESTORE it after DONE.

**If DONE leaves a refill expired, delete the rows that its job wrote, and never RESTORE them,** since they may be wrong. TRUST shows which of the batch's slices are still `expired`.

## Limits
### What the console can't see
- **RESTORE is believed.** The copy must be newer than any correction or rebuild of that slice, or its old figures will be trusted.
- **A day that was built before the rebuild ended must be LOADED before CLOSE.** After that, it comes in trusted unless it reads a slice that's still stale.
- **A new day can come in trusted although a slice that it reads has already expired.**
- **A window or a month that's only partly before its input's start is still refilled,** from the days that the input has. If it once had rows from earlier days, RESTORE it before it's offered. A slice that a correction affects is rebuilt wherever its inputs begin.

### What it doesn't show
- **HOLDS looks only one slice ahead, though LOADED can go 14 days.** So it can say `0 needed` on a Friday, and Monday's LOADED can still purge what the plan reads.
- **Nothing lists what to restore beyond a line's 20th range.** A line of PLAN or HOLDS shows 20 ranges of dates, and only says how many more there are. PLAN's totals count them all. Once you've restored those that it shows, PLAN shows the next ones.

### The data folder
- **Batch numbers are used again if you put back an older copy of the folder.** An old job's DONE can then be taken for a new batch's, so stop the jobs that are running first.
- **If the folder's log is cut short after a crash, answered changes are lost.** The server starts without them, and only logs that it removed some bytes. If the log is cut after a clean stop, it refuses to start.
- **The folder can grow far larger than the data.** With 7 MB of data, 1,000 LOADEDs with no pause took it to 8 GB. In a shorter run, a restart took it from 5 GB back to 8 MB.

### Data from an earlier build
The server mends an earlier build's data as it starts. DONE then won't believe a slice that's out with an expired input, one that EXPIRE and then RESTORE named while it was out, or a refill from before its input began.

It can't tell if that input has already been restored, if a purged slice was restored while it was out, or if a month has gained a day. Report such a batch as FAILED.

If the earlier build had no refills, those that its rebuild needs wait for CONFIRM, even of a slice that it had already rebuilt. A correction that its CLOSE forgot stays forgotten, though the slices that it left stale still wait for CONFIRM.

### Size and speed
The quotas are 500 tables, 16 inputs for each, 20,000 days of history, 1,000 batches out, and 4,096 bytes in a line.

With 200 tables of ten years, a request takes up to about 0.1 s. At the quotas, one that has to find refills takes about 1 s, and with thousands of separate marks the slowest take about 9 s and 300 MB. Four queries run at a time and the rest wait their turn, so a crowd needs about 700 MB.

## What's proved
These are proved for every warehouse and every order of operations, within the bounds that follow the list. The numbers are those of the rules in NOTES.md.

1. **The plan has just the work that's needed.** It rebuilds exactly the slices that are built from a marked one, however indirectly, and those that were already left to rebuild. Its refills, its expired inputs, and each table's count and cost are exact too. A new day or table only adds a slice to rebuild if a correction is behind it, and declaring or dropping a table leaves the others' slices alone.
2. **Inputs come first.** When you're handed a batch, everything that it reads is trusted and unexpired.
3. **A correction undoes finished work.** What it affects is untrusted, even if it had been rebuilt. Once you've confirmed it, only DONE of a slice's own batch makes that slice trusted again.
4. **A trusted slice reads only trusted slices,** though they may have expired.
5. **You get no batch while a plan waits for CONFIRM, or during a pause.** Only the latest plan number confirms, and the number changes whenever a request may have added a slice to the plan. Only RESUME or CLOSE ends a pause. In a confirmed rebuild that isn't paused, you get a batch whenever a slice is ready, up to the quota.
6. **No slice is in two batches at once.** Any batch that's out can be reported, once.
7. Surviving a crash is only tested.
8. **A new table is stale wherever a correction affects it,** until the correction is forgotten. Only CLOSE forgets a confirmed one, and only once its work is done. A source that has a `redone` slice can't be dropped.
9. **DONE doesn't believe a job that may have gone wrong.** It doesn't make a slice trusted, or bring it back, if while it was out it was spoiled by a confirmed correction or a new day, lost an input, gained a day or was restored from expiry. Nor does it bring one back if EXPIRE named it or its table was purged.
10. **LOADED only removes slices if you say `force`.** Even then, it removes none that's marked or out, and leaves the rest as they were.
11. **A refill doesn't change what you can trust.** Offering or reporting one changes nothing that TRUST shows but `expired`. A slice can't be restored while its refill is out.
12. **You only get a refill that the plan needs now, and that the last confirmed plan had** to rebuild or to refill. You never get one that ends before one of its table's inputs begins.
13. **Nothing in a held table expires,** and it stays held until RELEASE or DROP. A table that isn't held is purged just as its `keep` says, and HOLDS finds exactly those of its slices that the plan reads and the next purge wouldn't keep.
14. **EXPIRE makes just the slices that you name expire,** and adds nothing to rebuild. An expired slice only comes back if RESTORE names it, or DONE reports a batch that has it.
15. **Only UNMARK and CONFIRM take a mark away.** UNMARK is refused if it names a confirmed correction and no mark.

Several of those rely on the saved state being valid (`Backfill.is_valid`), and that's proved too. A new data folder is valid, every request keeps it so, what's read back is what was saved, and queries are answered from that.

### Where the proofs stop
- They're about the console's record, which is only as true as what it's told. So rule 4 doesn't prove that a figure was built from good rows. See "What the console can't see".
- They're about the operations behind the requests. Getting from a request to its operation, and from there to the saved change and the reply, is mostly only tested.
- They don't rule out a panic, except in the change that DONE or FAILED makes.
- Apart from rule 15, they follow a slice only while it exists. A table that's dropped and declared again is a new one, and so is a day that's taken back and loaded again.
- They take the store's word that its tables hold what was put in them. A data folder that something else wrote could be invalid. The server only checks that its tables are numbered in order, read only earlier ones, and have the right number of slices.
- The code and the claims share the day on which each month starts. That's tested against the time library for every month.

## What's only tested
- An answered change survives a crash, and any other happens whole or not at all (rule 7).
- Analysts who race are served one after the other.
- Requests are parsed and replies are written correctly. That includes the advice in STATUS, and whether an untrusted slice is called `wrong`, `stale` or `rebuilding`.
- Each request calls the right operation, so that MARK and RESTORE change the slices that you named. That's only proved of DONE, FAILED, PAUSE and EXPIRE. It's also proved that nothing but CONFIRM confirms.
- A table and dates are accepted whenever they exist, and a command's change is saved.
- LOADED, SOURCE, TABLE and DROP are refused when they should be, beyond what rules 8, 10 and 15 say.
- An expired input, a RESTORE or a month's new day needs no CONFIRM unless it adds work to the plan.
- An earlier build's data is mended at startup.
- NEXT picks the right ones among the slices that are ready, and so the right kind of batch.
- A plan's totals, what it says to restore and what it calls blocked are right.

## The code
Run `stet test --fix` as you work. A change has to pass `stet prove --thorough`, and then `stet test --thorough --scripts`.

| In src | What it does |
|-|-|
| calendar, catalog, lineage | Say what each slice reads, and follow that to what a change affects. |
| slice | Has one slice's states, and how each event changes them. |
| warehouse, warehouse/ | Applies each operation to all of the slices. |
| backfill, backfill/ | Adds confirmation, pauses and batches. |
| refills, plan | Find the refills, and add up the work. |
| protocol, commands, reports | Parse a request, carry it out and write the reply. |
| main, talk | Start the server, and handle each connection. |
| state, saved_progress | Load and save the data. |
| proofs/ | Has all of the lemmas. |

A spec function or a slow model may look just like the code that it checks. Keep them apart, or one slip would change both.

Most tests are filed by the requests that they're about, as in src/restore.tests, and share the setups in src/console.tests. These ones cover more.
- src/model.tests compares random sessions with a slow model. They use every command that changes something, and check PLAN, HOLDS, STATUS, BATCHES and TRUST after each step.
- src/site.tests checks each batch, and the figures that it makes trusted, against what a simulated warehouse really holds.
- src/main.tests simulates crashes during each command that changes something, and races between some pairs of them.
- src/upgrade.tests starts the server on what earlier builds would have saved.
- src/readme.tests runs the examples on this page.
- test/largest.stet runs the built server at its quotas, with 1 GB and up to 60 clients.

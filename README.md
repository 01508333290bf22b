# Earned Quality Sampling

This library and its small command decide which of a data entry clerk's items get checked, for an
office that can't afford to check them all. Each clerk starts at full checking on each task, and
earns lighter sampling with a run of clean audits. A critical error takes that away, and calls back
the work that went unchecked.

Before you rely on it, read its [limits](#limits) and [what's proved](#whats-proved).

## Running it

The quality lead keeps two CSV files. **The levels file** starts with full checking. Each later
level checks a smaller percent (above 0, with up to two decimals), and needs more clean audits in a
row. This is example/levels.csv:

    level,percent,clean_run
    full,100,0
    reduced,25,2
    light,10,5

**The log** has a line for each finished item and each audit, in the order they happened. This is
how example/log.csv starts:

    event,item,clerk,task,result
    finished,INV-101,Ana,totals,
    finished,INV-102,Ana,totals,
    audited,INV-101,,,clean

An audit of an item in the queue may leave out the clerk and the task. A spot check, which is an
audit of an item that went unchecked, must name its clerk, as in `audited,INV-103,Ana,,clean`.

Build the command, and give it both files and a seed. The seed decides which items are sampled, so
choose one that the clerks can't guess, and use it on every run.

    $ stet build -o tmp/sampling

    $ tmp/sampling levels example/levels.csv example/log.csv --seed cebu
    clerk,task,level,percent,clean_run
    Ana,totals,full,100,0
    Ana,vendors,full,100,0
    Ben,totals,reduced,25,2

    $ tmp/sampling queue example/levels.csv example/log.csv --seed cebu
    item,clerk,task,action
    INV-103,Ana,totals,recheck
    INV-106,Ana,totals,recheck
    INV-108,Ana,vendors,check

The first report gives each clerk's level on each task. The second is the queue, with the oldest
work first. It says `check` for a sampled item and `recheck` for a recalled one. Ana had earned 25%
sampling on totals, until INV-105 came back critical. That recalled INV-103, and also INV-106, which
she keyed while the audit was out.

## What each result does to a clerk

| Result | The clean run | The level | Recalls |
|-|-|-|-|
| `clean` | grows by one, once no earlier item is in the queue | rises when the run reaches the next level's | nothing |
| `minor` | starts again | drops by one | nothing |
| `critical` | starts again | drops to full checking | all unchecked work since the previous clean audit |

A result counts at its item's place in the work, however late it comes. The run carries on through a
promotion, so `light` above takes five clean audits in all. An item is sampled or passed over once,
when it's finished, so a new level applies only to later work.

## Withdrawing an invoice

A queued invoice that's lost or cancelled would hold back its clerk's run for good. Add a line such
as `withdrawn,INV-103,,,` to the end of the log. In example/withdrawal.csv, that releases two clean
audits, which promote Ana at once. INV-106 was sampled before that, so it's still to be checked.

    $ tmp/sampling levels example/levels.csv example/withdrawal.csv --seed cebu
    clerk,task,level,percent,clean_run
    Ana,totals,reduced,25,2

    $ tmp/sampling queue example/levels.csv example/withdrawal.csv --seed cebu
    item,clerk,task,action
    INV-106,Ana,totals,check

Any finished item may be withdrawn, even at full checking. It's never in the queue again, and a
recall passes over it. The withdrawal neither adds to the run nor ends it.

## Changing the plan

To change the levels or the seed from now on, give the levels file a `plan` column, and if you like
a `seed` column. The rows with exactly the same plan name are that plan's levels. The first row's
plan is in force at the start. This is example/plans.csv:

    plan,level,percent,clean_run,seed
    jan,full,100,0,
    jan,light,10,2,
    feb,full,100,0,mactan
    feb,light,20,4,

A plan's seed is on its first row, and a plan with none uses `--seed`.

Then add a line such as `adopted,feb,,totals,` to the end of the log. That puts `feb` in force for
every clerk on totals. With no task, as in `adopted,feb,,,`, it's for every task.

    $ tmp/sampling levels example/plans.csv example/change.csv --seed cebu
    clerk,task,level,percent,clean_run,plan
    Ana,totals,full,100,2,feb
    Ana,vendors,full,100,0,jan

    $ tmp/sampling queue example/plans.csv example/change.csv --seed cebu
    item,clerk,task,action
    INV-104,Ana,totals,check
    INV-105,Ana,vendors,check

Ana's two clean audits had earned light sampling under `jan`, which passed over INV-103, and that
stands. But a clerk's level is what all their audits earn under the plan now in force. `feb` needs
four, so she's back at full checking.

## Limits

Nothing is saved between runs. Each one replays the whole log, so some edits change the past.

- **Editing a plan that's been used, or changing `--seed`, rewrites the past.** So does putting
  another plan on the first row. Past items are sampled afresh, and queued ones can drop out
  unaudited, with no warning. Add a new plan below the old ones instead.
- **Correcting a result can drop queued items too.** An item has one audit, so a wrong result is
  corrected by editing its line, as is a wrong withdrawal or adoption. Compare the queue before and
  after. If an audited item has become unchecked, its audit needs the clerk's name, as the spot
  checks in an older log may.

Some mistakes in the files aren't caught.

- **A mistyped id can pass** if it lands on a queued or withdrawn item or on one of the same
  clerk's, or if it's on a withdrawal. Ids are compared exactly, so `a1` isn't `A1`.
- **A misspelled name, such as `Anna` or `Nino`, is a new clerk** or task. A critical error under
  that name neither demotes the real clerk nor recalls their work. Only a slip of capitals, white
  space or invisible characters is refused. Capitals are compared letter by letter, so `WEISS` and
  `Weiß` are two clerks, as are `İpek` and `ipek`. So is `Niño` with its `ñ` saved as one character
  and as two.
- **`-do-` is a clerk,** and so is a mark that Unicode counts as a letter, such as `々`.
- **A file that's cut short in its last cell may be accepted,** so that `light,10,200` is read as
  `light,10,2`.
- **A heading such as `sede` is ignored,** and its plans then use `--seed`.
- **Where `-CN12` and `'-CN12` are both ids, one that's copied from the queue can mean the other,**
  since the queue prints the first as `'-CN12`.

Some rules may surprise you.

- **A late error may cost no level,** since the clean audits of later items can undo its drop at
  once. If it was holding those audits back, its return may even promote the clerk. A late minor
  error may also cost several levels, if it splits a run.
- **A withdrawal doesn't cancel an audit,** whichever comes first. A clean result adds to the run,
  and a recall goes back no further than that. An error still costs the clerk, and a critical one
  still recalls their other work.
- **A plan with no seed uses `--seed`,** and not the seed of the plan before it. So if `--seed` has
  leaked, give every later plan a seed.
- **A cell can't span lines,** even in a column that's ignored. So a note of two lines is refused,
  and so is a ditto mark (`"`). To put a `"` in a cell, quote the cell and double the mark, as in
  `"12"" pipe"`.
- **A spreadsheet may turn the id 000123 into 123,** or round a long one. Import the queue's `item`
  column as text.
- **The library doesn't have the log's rules on names and spot checks.** To an `Office`, "Ana" and
  "ana" are two clerks.

## Finer points

**Names.** A clerk and a task each need a letter or a digit, of any script. A finished line is
refused if its clerk or its task differs from an earlier one only in capitals, white space or
invisible characters, as `NIÑO` does from `Niño`, and `AnaCruz` from `Ana Cruz`.

**Marks.** A report puts a `'` before what a spreadsheet would run as a formula. An audit or a
withdrawal may give its id, clerk and task with or without those marks. If a finished item has
exactly the id on the line, that's the one meant.

**Adding a `plan` column.** Give all the present rows the same plan name. Clear any `seed` column,
and rename any other heading with that word, since they're ignored only while there's no `plan`
column.

**Sampling.** An item is sampled if the first 8 bytes of the SHA-256 of `SEED:ITEM`, as a big-endian
number modulo 10,000, are below 100 times its level's percent. No report or message shows a seed.

**Speed.** A million items take a few seconds, however late their audits come, and with fifty
adoptions too.

**Exit codes.** The command exits with 1 for a mistake in a file, and names the line. It exits with
2 for a wrong command line or a file that it can't read as UTF-8, and with 3 if a report couldn't be
written in full. If the reader of a pipe goes away, as `| head` does, it exits quietly with 141.

NOTES.md has the remaining rules.

## The library

Add it to your project with `stet add DIR cebu/sampling`, where DIR is this folder. sampling.stet
lists what you can import. It uses no files and no clock.

```stet
import cebu/sampling { Assignment, Ladder, Level, Office, Plan }

test "a clean audit earns lighter checking" {
  full = Level { name: "full", percent: 100, clean_run: 0 }
  light = Level { name: "light", percent: 10, clean_run: 1 }
  var office = Office(Ladder([full, light]), "cebu")
  office.finish("INV-101", Assignment { clerk: "Ana", task: "totals" })
  expect office.queue()[0].item == "INV-101"

  office.audit("INV-101", :clean)
  expect office.levels()[0].level.name == "light"

  // Leave out the task to adopt a plan for every task.
  office.adopt(Plan { name: "strict", ladder: Ladder([full]), seed: "mactan" }, "totals")
  expect office.levels()[0].level.name == "full"
  expect office.plan_for("totals").name == "strict"

  // A withdrawn item has this status unless it has an audit.
  office.finish("INV-102", Assignment { clerk: "Ana", task: "totals" })
  office.withdraw("INV-102")
  expect office.queue().is_empty() and office.status("INV-102") == :withdrawn
}
```

`Office.starting_with(plan)` makes an office whose first plan has a name too.

## What's proved

The proofs take the claims of Stet's own libraries, such as its CSV parser, as given. They cover the
calls that return, and say nothing of memory. Some indexes, sums and `require` lines are checked as
the program runs, and it isn't proved that none of those checks can fail.

These hold for every sequence of events that the library's `Office` accepts. src/rules.stet states
the rules.

- A clerk's level and run are those that the table above gives for their items, in the order the
  work was done, under the plan now in force. Nobody is on a lighter level without the clean audits
  that it needs, all after their last critical error and before their oldest item in the queue.
- An item in the queue holds back the clean audits after it, but not an error. An error never leaves
  a clerk on a lighter level than a clean audit of that item would have.
- A critical error recalls every unchecked item since that clerk's previous clean audit on the task,
  except those that are withdrawn. No audit changes any other item, and no result is ever wiped out.
- The queue has exactly the items that were sampled or recalled and haven't been audited or
  withdrawn, once each and oldest first. The levels have one row for each clerk on each of their
  tasks, sorted by clerk and then by task.
- Whether an item is sampled depends only on its id, and on the seed and the clerk's level when it's
  finished. At full checking, every item is.
- A withdrawn item is never in the queue again, and no other item enters or leaves it for that. A
  withdrawal never puts a clerk on a stricter level or shortens their run. Withdrawing an item
  again, or after its audit, changes nothing.
- Adopting a plan changes neither the queue nor whether any finished item was sampled. It's in force
  for just the task that it names, or else for every task.
- A finished item, an audit or a withdrawal changes nothing for another clerk or another task.
- An event is refused only for a blank name, an item that's finished or audited twice, an audit or a
  withdrawal of an unfinished item, or an adoption for a task that has no finished item. It then
  changes nothing. Levels are accepted exactly when they follow the rules above and each has a name
  of its own.
- However long the log is, an audit takes no more than a fixed number of steps, plus a fixed number
  for each item that it recalls.

The command's parts are proved one at a time.

- If a log is accepted, each row after the header that isn't blank was read as exactly one event, in
  order and from the right columns, and an office accepted it. An unchecked item gets a result only
  from a line that names its clerk. No two clerks, and no two tasks, differ only in capitals
  (compared letter by letter), white space or invisible characters.
- If a levels file is accepted, its plans have exactly as many levels in all as it has rows after
  the header that aren't blank. With no `plan` column it's one plan, which uses `--seed`.
- No cell of a report would run as a formula. Without its `'` marks, a report reads back as its
  header and exactly the office's rows, in order.
- The log is replayed once, with the plans from the levels file. The command exits with 0 only after
  the whole report was written, and with 3 exactly when writing it failed, unless a closed pipe
  ended it first.

## What's only tested

- It's only tested that the command's parts all work on the same office, so that the report you
  asked for reflects every line of the log.
- The sampling formula is tested on known answers and drawn seeds, and for how evenly it selects.
- Tests show that good files are accepted, with their columns in any order. They also check each
  level's values, which plan it's in, and the plans' order and seeds.
- Tests cover the refusal of a wrong clerk or task, a name with no letter or digit, a mark that the
  queue wouldn't print, a carriage return in a cell, a blank plan, another seed on a later row and a
  misspelled `seed` heading.
- The command line, the messages and their line numbers, and the exit codes 1, 2 and 141 are only
  tested. So are how a percent is spelled, when a report has a `plan` column, and that nothing shows
  a seed.
- The library is compared with a slow, separate model on drawn events. Scripts run the built command
  on a million items, on one clerk's long history, and with output that can't be written. Running
  times are only tested.

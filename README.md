# Earned Quality Sampling

A library, and a small command, that decide which of a data entry clerk's items get checked. Each
clerk starts at full checking on each task, and earns lighter sampling with a run of clean audits.
A critical error takes that away, and calls back the work that went unchecked.

## The command

Build it with `stet build -o tmp/sampling`, and give it the levels, the log and a seed:

    $ tmp/sampling levels example/levels.csv example/log.csv --seed cebu
    clerk,task,level,percent,clean_run
    Ana,totals,full,100,0
    Ana,vendors,full,100,0
    Ben,totals,reduced,25,2

    $ tmp/sampling queue example/levels.csv example/log.csv --seed cebu
    item,clerk,task,action
    INV-103,Ana,totals,recheck
    INV-106,Ana,totals,recheck
    INV-108,Ana,vendors,check

Ana had earned 25% sampling on totals, until INV-105 came back critical. That recalled INV-103, and
also INV-106, which she keyed while the audit was out. The queue lists the oldest work first. Its
action is `check` for a sampled item and `recheck` for a recalled one.

To open the queue in a spreadsheet, import its `item` column as text. An id is written as it is, and
a spreadsheet may otherwise turn 000123 into 123, or round a long one.

The queue puts a `'` before what a spreadsheet would run as a formula, so it prints `-CN12` as
`'-CN12`. An audit or a withdrawal may give its id, clerk and task either way. If an item that's
already finished has exactly the id on the line, that's the one meant. So **where `-CN12` and
`'-CN12` are both ids, a copied one can mean the other.**

**The levels** are a CSV file. The first is full checking. Each later one checks a smaller percent
(above 0, with up to two decimals), and needs more clean audits in a row.

    level,percent,clean_run
    full,100,0
    reduced,25,2
    light,10,5

**The log** is a CSV file with a line for each event, in the order they happened. An audit of an
item that's queued or withdrawn may leave out the clerk and the task.

    event,item,clerk,task,result
    finished,INV-101,Ana,totals,
    audited,INV-101,,,clean

**A spot check must name its clerk,** as in `audited,INV-103,Ana,,clean`. That's any audit of an
item that's unchecked at that line, and without the name it's refused, since its id may be mistyped.
An older log may need those names added. **A mistyped id can still pass** if it lands on a queued or
withdrawn item or on one of the same clerk's, or if it's on a withdrawal.

Spell each clerk and each task the same way throughout. A finished line is refused if its clerk
differs from the clerk of an earlier one only in capitals, white space or invisible characters
(Unicode's White_Space and Default_Ignorable_Code_Point), and likewise for its task. So `NIÑO`
clashes with `Niño`, and `AnaCruz` with `Ana Cruz`. The message names both lines. **Any other
misspelling, such as `Anna` or `Nino`, is still a new clerk** or task, and a critical error under
that name neither demotes the real clerk nor recalls their work. Item ids are compared exactly, so
`a1` isn't `A1`.

Capitals are compared letter by letter, so `WEISS` and `Weiß` are two clerks, and so are `İpek` and
`ipek`. An `ñ` that's saved as two characters, n and a tilde, isn't the usual `ñ` either. So `Niño`
saved both ways is two clerks who look alike.

A clerk and a task each need a letter or a digit, of any script, so a curly ditto mark (`”`) is
refused. **`-do-` is still a clerk,** and so is a mark that Unicode counts as a letter, such as `々`.

| Result | The clean run | The level | Recalls |
|-|-|-|-|
| `clean` | grows by one, once no earlier item is in the queue | rises when the run reaches the next level's | nothing |
| `minor` | starts again | drops by one | nothing |
| `critical` | starts again | drops to full checking | all unchecked work since the previous clean audit |

The run carries on through a promotion, so above, `light` takes five clean audits in all. A result
counts at its item's place in the work, so clean audits of later items can undo a late error's drop
at once.

**In either file,** a cell can't span lines, even in a column that's ignored. So a note of two lines
is refused, and so is a ditto mark (`"`), which would otherwise swallow the lines after it. To put a
`"` in a cell, quote the cell and double the mark, as in `"12"" pipe"`. **A file that's cut short in
its last cell may be accepted,** so that `light,10,200` is read as `light,10,2`.

**The seed** decides the samples. An item is selected if the first 8 bytes of the SHA-256 of
`SEED:ITEM`, as a big-endian number modulo 10,000, are below 100 times its level's percent. Choose a
seed that the clerks can't guess.

Each run replays the whole log, so to change the levels or the seed, adopt a new plan, as below. A
million items take a few seconds, however late their audits come, and with fifty adoptions too.

An item has one audit, so a wrong result is corrected by editing its line. **Correcting a result can
drop queued items** with no warning, since the later work is then sampled and recalled afresh.
Compare the queue before and after.

It exits with 1 for a mistake in a file, and names the line; with 2 for a wrong command line or a
file that it can't read as UTF-8; and with 3 if a report couldn't be written in full. If the reader
of a pipe goes away, as `| head` does, it exits quietly with 141.

## Withdrawing an invoice

A queued invoice that's lost or cancelled would hold back its clerk's run for good. Add a
`withdrawn` line to the end of the log, as example/withdrawal.csv does:

    event,item,clerk,task,result
    finished,INV-103,Ana,totals,
    finished,INV-104,Ana,totals,
    finished,INV-105,Ana,totals,
    finished,INV-106,Ana,totals,
    audited,INV-104,,,clean
    audited,INV-105,,,clean
    withdrawn,INV-103,,,

INV-103 leaves the queue, and the two clean audits that it held back promote Ana at once. INV-106
was selected before that, so it's still to be checked.

    $ tmp/sampling levels example/levels.csv example/withdrawal.csv --seed cebu
    clerk,task,level,percent,clean_run
    Ana,totals,reduced,25,2

    $ tmp/sampling queue example/levels.csv example/withdrawal.csv --seed cebu
    item,clerk,task,action
    INV-106,Ana,totals,check

Any finished item may be withdrawn, queued or not, and even at full checking. It's never in the
queue again, and a recall passes over it. The withdrawal neither adds to the run nor ends it, and a
second one changes nothing. The id stays taken, and the clerk keeps their row in the levels.

**A withdrawal doesn't cancel an audit.** The item's result counts as usual, whether it comes before
the withdrawal or after. A clean one adds to the run, and a recall goes back no further than that.
An error still costs the clerk, and a critical one still recalls their other work.

The line may leave out the clerk and the task. It's refused if it gives others than the item's own,
if it has a result, or if no earlier line finished that item.

## Changing the plan

Give the levels file a `plan` column, and if you like a `seed` column. The rows with the same plan
name, spelled exactly, are that plan's levels in order, and needn't be adjacent. Every plan has to
follow the rules above. The first row's plan is in force for every task at the start.

    plan,level,percent,clean_run,seed
    jan,full,100,0,
    jan,light,10,2,
    feb,full,100,0,mactan
    feb,light,20,4,

A plan's seed is on its first row, and its other rows leave it blank or repeat it. A plan with none
uses `--seed`, and not the seed of the plan before it. So if `--seed` has leaked, give every later
plan a seed. No report or message shows one.

If the file has a `plan` column and no `seed` column, a heading that contains "seed" in any
capitals, such as `New Seed`, is refused. **A heading such as `sede` is still ignored,** and its
plans then use `--seed`.

To change plans, add an `adopted` line to the end of the log, with the plan in the `item` column:

    finished,INV-103,Ana,totals,
    adopted,feb,,totals,
    finished,INV-104,Ana,totals,

That puts `feb` in force for every clerk on totals. The task has to be spelled exactly as on an
earlier finished line. With no task, as in `adopted,feb,,,`, it's for every task, including those
that had their own plan and those not yet seen. You may return to an earlier plan.

    $ tmp/sampling levels example/plans.csv example/change.csv --seed cebu
    clerk,task,level,percent,clean_run,plan
    Ana,totals,full,100,2,feb
    Ana,vendors,full,100,0,jan

    $ tmp/sampling queue example/plans.csv example/change.csv --seed cebu
    item,clerk,task,action
    INV-104,Ana,totals,check
    INV-105,Ana,vendors,check

Ana's two clean audits had earned light sampling under `jan`, which passed over INV-103, and that
stands. But a clerk's level is what all their audits earn under the plan now in force. `feb` needs
four, so she's back at full checking with the same run, and INV-104 is checked. An audit that was
out still holds back a run, and a recall reaches across adoptions.

**Editing a plan that's been used, or changing `--seed`, still rewrites the past.** So does putting
another plan on the first row. Past items are then sampled afresh, and queued ones can drop out
unaudited, with no warning. Add a new plan below the old ones instead. If your file has no `plan`
column yet, add one and give all the present rows the same name. Clear any `seed` column that it
has, and rename any other heading with that word, since they're ignored only while there's no `plan`
column.

## The library

Add it to your project with `stet add DIR cebu/sampling`, where DIR is this folder. sampling.stet
lists what you can import. It uses no files and no clock.

```stet
import cebu/sampling { Assignment, Ladder, Level, Office }

test "a clean audit earns lighter checking" {
  ladder = Ladder([
    Level { name: "full", percent: 100, clean_run: 0 },
    Level { name: "light", percent: 10, clean_run: 1 },
  ])
  var office = Office(ladder, "cebu")
  office.finish("INV-101", Assignment { clerk: "Ana", task: "totals" })
  expect office.queue()[0].item == "INV-101"

  office.audit("INV-101", :clean)
  expect office.levels()[0].level.name == "light"
}
```

To change the levels or the seed from then on, adopt a `Plan` for one task, or leave out the task to
adopt it for all. `Office.starting_with(plan)` makes an office whose first plan has a name too.

```stet
full = Level { name: "full", percent: 100, clean_run: 0 }
strict = Plan { name: "strict", ladder: Ladder([full]), seed: "mactan" }
office.adopt(strict, "totals")
expect office.levels()[0].level.name == "full"
expect office.plan_for("totals").name == "strict"
```

To withdraw an item, give its id. Its status is then `:withdrawn`, unless it has an audit.

```stet
office.finish("INV-102", Assignment { clerk: "Ana", task: "totals" })
office.withdraw("INV-102")
expect office.queue().is_empty() and office.status("INV-102") == :withdrawn
```

The CSV files belong to the command: src/levels_file.stet and src/log_file.stet read them, and
src/report.stet writes the two reports. The rules on names and spot
checks are the log's alone. An `Office` compares names exactly, so to it "Ana" and "ana" are two
clerks.

## What's proved

The proofs take the claims of Stet's own libraries, such as its CSV parser and writer, as given.
They cover the calls that return, and say nothing of memory.

**The office.** These hold for every sequence of events that an `Office` accepts. src/rules.stet
states the rules.

- A clerk's level and run are those that the table above gives for their items, taken in the order
  the work was done, under the plan now in force for the task. The run is exactly the clean audits
  after their last error and before their oldest item in the queue, whatever the plan.
- Adopting a plan changes neither the queue nor whether any finished item was selected. It puts the
  plan in force for just the task that it names, or else for every task. No other event changes a
  task's plan.
- A withdrawn item is never in the queue again, and withdrawing it puts no other item in and takes
  no other out. Withdrawing it again, or after its audit, changes nothing.
- Until it's audited, a withdrawn item counts toward the level and the run just as an unchecked one
  does. A withdrawal never puts a clerk on a stricter level or shortens their run, and it changes
  neither unless the item was in the queue. No event wipes out an audit's result.
- An item in the queue holds back the clean audits after it, but not an error.
- A clerk on a lighter level has at least as many clean audits as the plan in force needs for it,
  all after their last critical error and before their oldest item in the queue.
- An error never leaves a clerk on a lighter level than a clean audit of that item would have. But
  it does take the item out of the queue, so the clean audits that it held back may promote them.
- A critical error recalls every unchecked item since that clerk's previous clean audit on the task,
  except those that are withdrawn. No audit changes any other item.
- No item is in the queue twice. The queue has exactly the items that were sampled or recalled and
  haven't been audited or withdrawn, oldest first.
- The levels have one row for each clerk on each of their tasks, sorted by clerk and then by task.
- Whether an item is sampled depends only on its id, and on the seed and the clerk's level at the
  time it's finished. At full checking, every item is. The formula itself is only tested.
- A finished item, an audit or a withdrawal changes nothing for another clerk or another task. A
  refused event changes nothing.
- An event is refused only for a blank name, an item that's finished or audited twice, an audit or a
  withdrawal of an item that isn't finished, or an adoption for a task that has no finished item. A
  list of levels is accepted exactly when it follows the rules above and each level has a name of
  its own. Which message a refusal gets is only tested.
- However long the log is, recording an audit takes no more than a fixed number of steps, plus a
  fixed number for each item that it recalls. Running times are only tested.

The rest is about the command. Its parts are proved one at a time. **That they all work on the same
office, so that a report reflects every line of the log, is only tested.**

**The log.** If a log is accepted, each line after the header, apart from blank rows, was read as
exactly one event, in order and from the right columns, and an office accepted that event. An audit
or a withdrawal is of the item with exactly the id on its line, or if there's none, with that id
less its `'` marks. An unchecked item gets a result only from a line that names its clerk, with or
without such marks. Each adoption is of a plan that was read, with exactly the name on its line. No
two of the log's clerks, and no two of its tasks, differ only in capitals (compared letter by
letter), white space or invisible characters. That a good log is accepted is only tested, and so is
that the marks have to be just those that the queue prints.

**The levels file.** If it's accepted, its plans have exactly as many levels in all as it has lines
after the header that aren't blank rows. With no `plan` column it's one plan, which uses `--seed`.
That each level has its line's values and is in the right plan, and a named plan's seed, are only
tested.

**The reports.** No cell would run as a formula, since a `'` is added where one could. Without those
marks, each report reads back as its header and exactly the office's rows, in order. How a percent
is spelled, and that the `plan` column is there just when the levels file has one, are only tested.

**The command.** The plans are read from the levels file with the seed that was given, the office
starts with the first, and the log is replayed once with those plans. The command exits with 0 only
after the whole report was written, and with 3 exactly when writing it failed, unless a closed pipe
ended it first. That a good run succeeds, how the command line is read and that you get the report
you asked for are only tested.

## What's only tested

- The sampling formula, against known answers and on drawn seeds and ids, and how evenly it selects.
- The values that are read from the levels file, the order of its plans, and the refusal of a blank
  plan, of another seed on a later row or of a misspelled `seed` heading.
- That no report or message shows a seed, and that files with no plans, and logs with no
  withdrawals, get the reports they used to.
- The refusal of a carriage return in a cell, and of an audit or a withdrawal that names the wrong
  clerk or task.
- The refusal of a clerk or a task with no letter and no digit.
- That good files are accepted, on drawn logs and levels with their columns in any order.
- The messages and their line numbers, and the exit codes 1, 2 and 141.

Besides the proofs, the library is compared with a slow, separate model on drawn events. Scripts run
the built program on a million items, also with fifty adoptions, with half of them withdrawn and
with the whole queue copied into the log, on one clerk's long history, and with output that can't be
written or is cut short.

## What's checked at run time

Indexes, sums and a few `require` lines are checked as the program runs, wherever the compiler
doesn't prove them. It isn't proved that none of those checks can fail.

NOTES.md lists any open question about the spec, and the finer rules.

# Reviews

## 2027-01-07, of 62d431c: no bug found

### What I tried
- 3,000 random pairs of files through the built program, against a model written for this review.
  They mixed late audits, recalls, withdrawals, adoptions and seeds, with shuffled columns, quoted
  cells, CR LF, byte-order marks and blank rows. Both reports agreed every time.
- Withdrawals by hand: twice, of a recalled item, before and after each kind of result, and each
  refusal. Through the library too, with a copied office.
- Odd numbers, names, ids that look like formulas, and command lines. Files that were empty,
  doubled, swapped, cut short, not UTF-8, or reached through a link or a slow pipe. A report fed
  back in as the log, and output that was full or closed.
- Size: ten million items (1 GB) took 14 s. A million took 1.4 s with 10,000 levels, and 7 s with
  1,000 adoptions. The slowest was 20 s, for a million items with 250,000 pairs of clerk and task
  and 5,000 adoptions for one task each, against 1.3 s without the adoptions.

### For the owner to decide
None of these breaks a stated rule, but each could hurt someone, and each exits with 0 and no
warning. The levels are `full,100,0` and `light,10,2`, and the seed is `cebu`. In 1 to 3, Ana has
earned `light` with clean audits of A1 and A2, and then finishes A3, A4 and A5, none of them sampled.

1. **A withdrawn item's clean audit shields earlier work** (NOTES.md, question 2). A4 is withdrawn
   and comes back clean, and then A5 is critical. A3 isn't recalled, and the queue is empty. The
   ticket says both that a recall "carries on beyond" a withdrawn item and that a clean result
   "counts as usual".
2. **An error in a withdrawn item still counts** (NOTES.md, question 1). A4 is withdrawn and comes
   back critical. Ana drops to `full`, and A3 and A5 are recalled, though the ticket says that the
   item "doesn't count against its clerk".
3. **A name that looks the same can be another clerk.** If A4's line has a no-break space after
   `Ana`, as pasted text may, its critical error leaves the real Ana on `light` and recalls nothing.
   The only sign is a second Ana in the levels. `Niño` saved in two ways splits likewise. Should
   these be refused, as other capitals are?
4. **A mistyped seed drops queued items.** After clean audits of A1 and A3, A9 is queued. With
   `--seed Cebu`, or a space after `cebu`, the queue is empty. If `--seed` is given twice, that's
   accepted too. Should the seed be recorded in a file and checked?
5. **A late critical error may cost nothing.** A0, A1 and A2 are finished. A1 and A2 come back
   clean, and then A0 critical. That very line promotes Ana to `light`, and her next items, A3 and
   A4, go unchecked.
6. **No report shows a withdrawal.** At full checking, A1 and A3 are withdrawn and A2 and A4 are
   clean. Ana's row is the same as for two items that were both clean. So whoever writes the log
   can withdraw doubtful invoices unseen. Should the lead get a count for each clerk?
7. **A log cut short inside its last cell can name another item.** With `item` as the last column,
   `withdrawn,,,,INV-103` cut to `withdrawn,,,,INV-10` takes INV-10 out of the queue, if there is
   one. With the columns in README.md's order, the cuts that I tried were refused.

## 2027-01-07, of b34b522: no bug found

This review looked where the one above didn't. Its seven points still stand.

### What I tried
- Long histories: 150 random logs, with up to 5,561 items for one clerk on one task, against a model
  written for this review. They had late audits, recalls, withdrawals and three plans of up to seven
  levels, with ids and seeds that were long or not ASCII. Both reports agreed every time.
- 15,000 pairs of files with stray quotes, control characters, huge numbers or missing bytes. None
  caused a panic or showed a seed, and no refusal printed a report. Nor did any wrong command line
  that I tried show a seed.
- 1,432 pairs of a capital and its small letter, from all of Unicode. Each clash was refused.
- What a spreadsheet may save: UTF-16, Windows-1252, semicolons, `sep=`, `10%` and lone CRs. Each was
  refused, as were two logs joined together and a line appended with no line break before it.
- A log replaced again and again while it was read. Each run gave one version's whole report, or
  exited with 2 and said that the file had changed.
- The library, added to another project with `stet add`, as README.md says.
- Odd shapes, each under 5 s: a million clerks (also with fifty adoptions), 16,384 columns, a cell of
  17 MB, and a million critical errors in reverse order. A million items with a new seed every day
  for ten years took 1 s. With other levels every day it took 41 s, but that's 3,650 adoptions, and
  the ticket asked for fifty.

### For the owner to decide
None of these breaks a stated rule, but each exits with 0 and no warning. As above, the levels are
`full,100,0` and `light,10,2`, the seed is `cebu`, and Ana starts with clean audits of A1 and A2.

8. **A mistyped id on a clean audit can cancel a recall.** Ana finishes A3, A4 and A5, none of them
   sampled, and Ben's B4 is queued. His result is typed as `audited,A4,,,clean`, which counts as a
   spot check. Then A5 is critical, and nothing is recalled, where A3 and A4 would have been. With
   `Ben` on the line, it's refused. Should an audit of an item that isn't queued have to name its
   clerk?
9. **A misspelled `seed` heading keeps a leaked seed in use.** `feb` has the same levels and the seed
   `mactan`, but the heading is `new seed`, or `seed` with a no-break space after it. After
   `adopted,feb,,,` Ana finishes B1 and B21. The column is ignored, so `cebu` selects B21, where
   `mactan` selects B1. The levels report says `feb` either way. Should it say whether a plan has a
   seed of its own?
10. **A curly ditto mark is a clerk.** A word processor or a phone may turn `"` into `”`. Ana
    finishes A3, and then `finished,A4,”,totals,` comes back critical. She stays on `light`, A3 isn't
    recalled, and the levels gain a clerk called `”`. `〃` and `''` are taken as clerks too. Should
    a name need a letter or a digit?
11. **Correcting a result drops queued items** (NOTES.md names this gap, and README.md doesn't). A2
    is logged as `minor` by mistake, so A3, A4 and A5 are all queued. Once that line is corrected to
    `clean`, the queue is empty, and none of them was audited. A second audit is refused, so there's
    no other way to correct it. Should there be a line for a correction?
12. **A levels file cut short in its last cell is accepted,** with the columns in README.md's order.
    `light,10,200` cut to `light,10,2` promotes Ana 198 audits early, and A3, A4 and A5 drop out of
    the queue. As in point 7, the only sign is that the last line has no line break.

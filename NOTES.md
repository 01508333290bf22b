# Notes

## Open questions about the spec
None.

## Rules that must always hold
1. A clerk is on a lighter level only with the clean audits that the plan in force requires for it.
   They count once they've returned, in the order the work was done. An audit that's still out
   holds back every clean one after it, unless its item is withdrawn.
2. An error counts as soon as it's reported, even while earlier audits are still out.
3. A critical error recalls every unchecked item since that clerk's previous clean audit on the
   task, except those that are withdrawn, and nothing else.
4. No item is in the queue twice. As the log grows, an item leaves the queue only by its own audit
   or withdrawal. A withdrawn item is never in it again, and a withdrawal puts no other item in.
5. At full checking, no item goes unchecked unless it's withdrawn.
6. What a clerk does on one task changes nothing for another task or another clerk.
7. The same levels, seed and log always select the same items.
8. Adopting a plan never changes the queue, or whether an item already finished was selected.
9. If a file is accepted, each line after its header that isn't a blank row counted as exactly one
   event or one level.
10. An accepted log never has two clerks, or two tasks, that differ only in capitals, white space or
    invisible characters.
11. An unchecked item never gets a result from a line that doesn't name its clerk.

## Other rules
These are the ones that neither SPEC.md nor README.md gives.

### Audits and recalls
- A recall starts after the nearest earlier item, in work order, whose clean audit has already
  returned. It runs to the clerk's latest item on the task, even past a later clean audit, and it
  stands even if a clean audit that would have shortened it returns afterward.
- An item that's already in the queue when a recall covers it keeps its place and its action.
- The audit of a recalled or an unchecked item counts like any other.
- An item's id is unique across all clerks and tasks.

### Withdrawals
- A withdrawn item's id stays taken, and its clerk keeps their row in the levels.
- A withdrawal, and an audit of a withdrawn item, may leave out the clerk and the task. A withdrawal
  is refused if it has a result.

### Plans
- A plan's rows are its levels in order, and needn't be adjacent. Each plan has to follow the rules
  for levels.
- An adoption has to spell its plan exactly, and its task as on an earlier finished line. It may
  return to an earlier plan. An audit that was out still holds back a run, and a recall reaches
  across adoptions.
- An adoption counts a clerk's past errors again too, so each minor one costs a level of the plan
  that's now in force.
- Adopting a plan for every task ends each task's own plan, even if the other tasks already had it.
  It also covers the tasks that haven't been seen yet.
- A levels file with no `plan` column has no plan to adopt, so every `adopted` line is refused.
- A plan's later rows leave the seed blank or repeat the first row's. If that has none, any seed on
  them is refused, even `--seed`'s own.
- If the levels file has a `plan` column and no `seed` column, a heading that contains "seed" in any
  capitals, such as `New Seed`, is refused.

### Names and marks
- White space and invisible characters are Unicode's White_Space and Default_Ignorable_Code_Point,
  and capitals are compared by its simple case folding. The refusal of a clash names both lines.
- A name's letters and digits are Unicode's letters and decimal digits, so "½", "①" and "Ⅳ" alone
  are refused. An invisible character is never a letter, though Unicode counts the Hangul fillers.
- An audit or a withdrawal that names a clerk or a task has to spell it exactly as its item's
  finished line does, or as the queue prints it. Each cell may be either. A `'` that the queue
  wouldn't add, as in `'-12`, is part of the id or the name. A name is only compared with the item's
  own, so `'-Ana` names `-Ana` even if another clerk is spelled exactly so.
- A report also puts a `'` before a formula that's inside a cell, after a comma, a semicolon, a tab
  or a line break.

### Reading the files
- A file's columns may come in any order, and their headings in any case. Other columns and blank
  rows are ignored. A row is blank only if all its cells are, so one with just a note is refused.
- The spaces and tabs around a cell are dropped before it's compared with anything. That goes for a
  plan's seed too, though `--seed` keeps its spaces.
- A cell that holds a line feed or a carriage return is refused at the line where it starts, even in
  the header or a row that's otherwise blank. A quote that's still open at the end of the file gets
  the same message.
- If several plans break the rules for levels, the refusal is for the one that starts first. If a
  finished line's clerk and task are both wrong, it names the clerk.

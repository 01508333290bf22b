# Notes

## Open questions about the spec
1. **Where does a recall end?** The spec only says where it starts. Here it runs to the clerk's
   latest item on the task, so it covers the work that was done while the audit was out, even past
   a later clean audit. It starts after the nearest earlier item, in work order, whose clean audit
   has already returned.
2. **Does a late error count when the work was done, or when its audit returns?** Here it's when
   the work was done, so clean audits of later work still count. If a clerk's first item comes back
   critical after the next 40 were all audited clean, the clerk ends up with a run of 40, and may be
   promoted by the very audit that reports the error. So a late critical error may leave a clerk on
   the lightest level, and a late minor one may cost no level, or several if it splits a run. The
   alternative is to demote on the day that the error is reported, and start the run from there.
3. **Are there errors short of critical?** The spec doesn't name any. Here there's one kind, minor,
   which ends the run, costs one level and recalls nothing.
4. **Is the log in the order that things happened?** It's taken to be, since the spec gives it no
   times. The order of its finished items is the order in which the work was done.
5. **Should a change to the past be noticed?** Nothing is kept between runs. So another seed (even
   "Cebu" for "cebu"), other levels or a result that's corrected in the log decide afresh which past
   items were sampled, and queued items can drop out unaudited, with no warning. The alternative is
   to record each selection in the log.
6. **Can an item be withdrawn?** Here it can't. A queued invoice that's lost or voided holds back
   its clerk's run until someone logs a result for it.
7. **Is the queue opened in a spreadsheet?** An id such as 000123, or one of 12 digits or more, is
   written as it is, and a spreadsheet may change it. Marking it with `'` would stop that, but the
   log takes an id only without the mark.

## Rules that must always hold
1. A clerk earns lighter checking only through clean audits that have returned, counted in the
   order the work was done. An audit that's still out holds back every clean one after it.
2. An error counts as soon as it's reported, even while earlier audits are still out.
3. A critical error recalls every unchecked item since that clerk's previous clean audit on the
   task, and nothing else.
4. No item is in the queue twice, and as the log grows, none leaves it without an audit.
5. At full checking, no item goes unchecked.
6. What a clerk does on one task changes nothing for another task or another clerk.
7. The same levels, seed and log always select the same items.
8. If a file is accepted, each line after its header that isn't a blank row counted as exactly one
   event or one level.
9. An accepted log never has two clerks, or two tasks, that differ only in capitals.

## Other rules
- An item is selected or passed over once, when it's finished, at the level that its clerk has
  then. A later change of level doesn't revisit it, and only a recall does.
- A recalled item holds back a run just as a sampled one does, and its audit counts like any other.
- An item that's already in the queue when a recall covers it keeps its place and its action.
- A recall stands even if a clean audit that would have shortened it returns afterward.
- An audit of an item that wasn't in the queue, such as a spot check or a customer's complaint, is
  accepted and counts like any other.
- An item has one audit. A second is refused, so a wrong result is corrected in the log itself.
- An item's id is unique across all clerks and tasks, and finishing it again is refused.
- In a file, the spaces and tabs around a cell are dropped before it's compared with anything.
- Capitals are compared letter by letter, by Unicode's simple case folding. So "WEISS" doesn't clash
  with "Weiß", nor "İpek" with "ipek", nor an "ñ" that's saved as one character with one that's
  saved as two. If a line's clerk and task both clash, the refusal names the clerk.
- An audit that names a clerk or a task has to spell it exactly as its item's finished line does.
- A file's columns may come in any order, and their headings in any case. Other columns and blank
  rows are ignored. A row is blank only if all its cells are, so one with just a note is refused.
- A cell that holds a line feed or a carriage return is refused at the line where it starts, even in
  an ignored column, the header or a row that's otherwise blank. A quote that's still open at the
  end of the file gets the same message.
- In the command's output, a cell that a spreadsheet would run as a formula starts with an added
  `'`. So does a formula inside a cell, after a comma, a semicolon, a tab or a line break.

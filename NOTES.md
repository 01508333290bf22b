# Notes

## Open questions about the spec
None.

## Rules that must always hold
1. A clerk earns lighter checking only through clean audits that have returned, counted in the
   order the work was done. An audit that's still out holds back every clean one after it, unless
   its item is withdrawn.
2. An error counts as soon as it's reported, even while earlier audits are still out.
3. A critical error recalls every unchecked item since that clerk's previous clean audit on the
   task, except those that are withdrawn, and nothing else.
4. No item is in the queue twice, and as the log grows, none leaves it without an audit or its own
   withdrawal.
5. At full checking, no item goes unchecked unless it's withdrawn.
6. What a clerk does on one task changes nothing for another task or another clerk.
7. The same levels, seed and log always select the same items.
8. If a file is accepted, each line after its header that isn't a blank row counted as exactly one
   event or one level.
9. An accepted log never has two clerks, or two tasks, that differ only in capitals, white space or
   invisible characters.
10. Adopting a plan never changes the queue, or whether an item already finished was selected.
11. No clerk is on a level without the returned clean audits that the plan in force requires for it.
12. Accepted files with no `plan` column and no `adopted` line get the same reports as they did
    before there were plans.
13. A withdrawn item is never in the queue again.
14. Withdrawing an item puts no other item into the queue, and takes no other out.
15. Accepted logs with no `withdrawn` line get the same reports as they did before there were
    withdrawals.
16. An unchecked item never gets a result from a line that doesn't name its clerk.

## Other rules
- A recall starts after the nearest earlier item, in work order, whose clean audit has already
  returned. It runs to the clerk's latest item on the task, even past a later clean audit.
- A late error counts where the work was done, so the clean audits of later work still count. Its
  audit may even release a promotion that they earned. So a late critical error may leave a clerk on
  the lightest level, and a late minor one may cost no level, or several if it splits a run.
- The one error short of critical is `minor`. It ends the run, costs one level and recalls nothing.
- The order of the log's lines is the order of the events, and the order of its finished items is
  the order in which the work was done.
- Nothing is kept between runs. So another `--seed`, an edit to a plan that's been used, or a
  result, an adoption or a withdrawal that's corrected in the log decides afresh which past items
  were sampled, and queued items can drop out with no warning. An audit with no clerk is then
  refused if its item has become unchecked.
- Withdrawing an item that's already audited is accepted and changes nothing, so its result and any
  recall that it caused stand. In the library, an item's status is `withdrawn` only while it has no
  audit.
- An error in a withdrawn item still counts, whether it's reported before the withdrawal or after,
  and a withdrawn item's clean audit still stops a recall.
- A withdrawal can't be undone by a later line, so a wrong one is corrected in the log itself.
- An item is selected or passed over once, when it's finished, by the plan and the level that its
  clerk has then. A later change of either doesn't revisit it, and only a recall does.
- An adoption counts a clerk's past errors again too, so each minor one costs a level of the plan
  that's now in force.
- Adopting a plan for every task ends each task's own plan, even if the other tasks already had it.
- Plan names that differ only in capitals are two plans. A levels file with no `plan` column has no
  plan to adopt, so every `adopted` line is refused.
- If a plan's first row has no seed, any seed on its later rows is refused, even `--seed`'s own.
- If several plans break the rules for levels, the refusal is for the one that starts first.
- A recalled item holds back a run just as a sampled one does, and its audit counts like any other.
- An item that's already in the queue when a recall covers it keeps its place and its action.
- A recall stands even if a clean audit that would have shortened it returns afterward.
- An audit of an unchecked item, such as a spot check or a customer's complaint, counts like any
  other. Only the log has to name its clerk, and `Office.audit` doesn't ask for one.
- An item has one audit, withdrawn or not. A second is refused, so a wrong result is corrected in
  the log itself.
- An item's id is unique across all clerks and tasks, and finishing it again is refused.
- In a file, the spaces and tabs around a cell are dropped before it's compared with anything. That
  goes for a plan's seed too, though `--seed` keeps its spaces.
- Capitals are compared letter by letter, by Unicode's simple case folding. So "WEISS" doesn't clash
  with "Weiß", nor "İpek" with "ipek", and an "ñ" that's saved as two characters isn't the usual
  one.
- A name's letters and digits are Unicode's letters and decimal digits, so "½", "①" and "Ⅳ" alone
  are refused. An invisible character is never a letter, though Unicode counts the Hangul fillers.
- If a finished line's clerk and task are both wrong, the refusal names the clerk.
- An audit or a withdrawal that names a clerk or a task has to spell it exactly as its item's
  finished line does, or as the queue prints it. Each cell may be either. A `'` that the queue
  wouldn't add, as in `'-12`, is part of the id or the name. A name is only compared with the item's
  own, so `'-Ana` names `-Ana` even if another clerk is spelled exactly so.
- A file's columns may come in any order, and their headings in any case. Other columns and blank
  rows are ignored. A row is blank only if all its cells are, so one with just a note is refused.
- A cell that holds a line feed or a carriage return is refused at the line where it starts, even in
  an ignored column, the header or a row that's otherwise blank. A quote that's still open at the
  end of the file gets the same message.
- An id such as 000123 is written as it is, with no mark to stop a spreadsheet from changing it.
- In the command's output, a cell that a spreadsheet would run as a formula starts with an added
  `'`. So does a formula inside a cell, after a comma, a semicolon, a tab or a line break.

// Reads the quality lead's log, and tells an office of each event in it.
import csv
import ./names { Names, clash }
import ./office { Assignment, Office, Refusal }
import ./plan { Plan }
import ./report
import ./sheet { Sheet }
import ./status { Verdict }

type Event = finished | audited | adopted | withdrawn

data Columns { event: Size, item: Size, clerk: Size, task: Size, result: Size }
data Row { event: Event, item: Str, clerk: Str, task: Str, result: Verdict? }

spec fn events_told() -> Int {
  Office.finish.calls.size
    + Office.audit.calls.size
    + Office.adopt.calls.size
    + Office.withdraw.calls.size
}

// Whether the log's event with this index, counting from 0, has this value under this heading.
spec fn event_has(log: Str, index: Int, heading: Str, value: Str) -> Bool {
  rows = sheet.rows_of(log)
  0 <= index < rows.size - 1 and sheet.has_cell(rows[0], rows[index + 1], heading, value)
}

// Whether that event has this value, as it is or with the marks that keep it from being a formula.
spec fn event_gives(log: Str, index: Int, heading: Str, value: Str) -> Bool {
  any cell: Text {
    event_has(log, index, heading, cell) and (cell == value or csv.unescape_formula(cell) == value)
  }
}

// Whether that event gives this item's id, and isn't exactly the id of another.
spec fn event_means(log: Str, index: Int, office: Office, item: Str) -> Bool {
  any cell: Text {
    event_has(log, index, "item", cell)
      and (cell == item or (office.status(cell) is none and csv.unescape_formula(cell) == item))
  }
}

// Tells the office of each event in the log. It fails with an InvalidLine at the first line that's
// refused, and the ones before it stay applied.
pub fn replay(edit office: Office, plans: [Plan], log: Str) {
  // No line is lost: the office accepts an event for each one after the header that isn't blank.
  claim if succeeds { events_told() == sheet.rows_of(log).size - 1 }
  claim if succeeds {
    Office.finish never failed
      and Office.audit never failed
      and Office.adopt never failed
      and Office.withdraw never failed
  }

  // The events come in the order of the rows, and each says what its row does.
  claim before Office.finish(_, item, assignment) {
    event_has(log, events_told(), "event", "finished")
      and event_has(log, events_told(), "item", item)
      and event_has(log, events_told(), "clerk", assignment.clerk)
      and event_has(log, events_told(), "task", assignment.task)
      and event_has(log, events_told(), "result", "")
  }

  claim before Office.audit(current, item, verdict) {
    event_has(log, events_told(), "event", "audited")
      and event_means(log, events_told(), current, item)
      and event_has(log, events_told(), "result", verdict.name)
  }

  // An unchecked item never gets a result from a line that doesn't name its clerk.
  claim before Office.audit(current, item, _) {
    if current.status(item) == :unchecked {
      current.assignment(item) is some(keyed)
        and event_gives(log, events_told(), "clerk", keyed.clerk)
    }
  }

  claim before Office.adopt(_, plan, task) {
    event_has(log, events_told(), "event", "adopted")
      and event_has(log, events_told(), "item", plan.name)
      and event_has(log, events_told(), "clerk", "")
      and event_has(log, events_told(), "task", task else "")
      and event_has(log, events_told(), "result", "")
      and plans.has(plan)
      and plan.name != ""
      and task != ""
  }

  claim before Office.withdraw(current, item) {
    event_has(log, events_told(), "event", "withdrawn")
      and event_means(log, events_told(), current, item)
      and event_has(log, events_told(), "result", "")
  }

  // No slip of capitals, white space or invisible characters splits a clerk or a task in two.
  claim before Office.finish(_, _, assignment) {
    every Office.finish(_, _, earlier) returned _ {
      not clash(assignment.clerk, earlier.clerk) and not clash(assignment.task, earlier.task)
    }
  }

  var rows = Sheet(log), names = Names()
  columns = find_columns(rows)
  while rows.next() {
    invariant events_told() < sheet.rows_of(log).size
    invariant rows.rows_left() == sheet.rows_of(log)[events_told() + 1..]
    invariant every Office.finish(_, _, earlier) returned _ { names.has(earlier) }

    row = read_row(rows, columns)

    // The claim on spot checks says that some cell names the clerk. This shows the prover which.
    prove event_has(log, events_told(), "clerk", row.clerk)

    {
      match row.event {
        :finished => finish(edit office, edit names, rows, row)
        :audited => audit(edit office, rows, row)
        :adopted => adopt(edit office, plans, rows, row)
        :withdrawn => withdraw(edit office, rows, row)
      }
    } catch Refusal(refusal) {
      fail rows.mistake(refusal.message)
    }
  }
}

fn find_columns(rows: Sheet) -> Columns {
  Columns {
    event: rows.column("event"),
    item: rows.column("item"),
    clerk: rows.column("clerk"),
    task: rows.column("task"),
    result: rows.column("result"),
  }
}

fn read_row(rows: Sheet, columns: Columns) -> Row {
  event = Event.from_name(rows.cell(columns.event)) else fail rows.bad_cell(
    "event",
    "one of the allowed values (finished, audited, adopted, withdrawn)",
  )

  result = Verdict.from_name(rows.cell(columns.result))
  if result is none and rows.cell(columns.result) != "" {
    fail rows.bad_cell("result", "one of the allowed values (clean, minor, critical)")
  }

  Row {
    event,
    item: rows.cell(columns.item),
    clerk: rows.cell(columns.clerk),
    task: rows.cell(columns.task),
    result,
  }
}

fn finish(edit office: Office, edit names: Names, rows: Sheet, row: Row) {
  if row.result is not none {
    fail rows.mistake("a result goes on an audited line of its own")
  }

  assignment = Assignment { clerk: row.clerk, task: row.task }
  names.add(rows, assignment)
  office.finish(row.item, assignment)
}

fn audit(edit office: Office, rows: Sheet, row: Row) {
  verdict = row.result else fail rows.mistake("an audit needs a result")
  copied = copied_id(office, row.item)
  item: Str = copied else row.item
  check_assignment(office, item, rows, row)

  // Most mistyped ids land on an unchecked item, where a clean result would stop a recall.
  if row.clerk == "" and office.status(item) == :unchecked {
    fail rows.mistake("this item isn't in the queue, and a spot check must name its clerk")
  }

  office.audit(item, verdict)
}

fn adopt(edit office: Office, plans: [Plan], rows: Sheet, row: Row) {
  if row.clerk != "" or row.result is not none {
    fail rows.mistake("an adoption can't have a clerk or a result")
  }

  plan = plans.first_where(plan => plan.has_name() and plan.name == row.item)
    else fail rows.mistake("the levels file has no such plan")
  office.adopt(plan, if row.task == "" { none } else { row.task })
}

fn withdraw(edit office: Office, rows: Sheet, row: Row) {
  if row.result is not none { fail rows.mistake("a withdrawal can't have a result") }

  copied = copied_id(office, row.item)
  item: Str = copied else row.item
  check_assignment(office, item, rows, row)
  office.withdraw(item)
}

// The id that an audit or a withdrawal means, if it was copied from the queue with a mark added.
fn copied_id(office: Office, cell: Str) -> Text? {
  if office.status(cell) is none { report.unmarked(cell) } else { none }
}

// Refuses a row that names another clerk or task than the item's own. That suggests a mistyped id,
// which would charge an error to the wrong clerk, or take the wrong item out of the queue.
fn check_assignment(office: Office, item: Str, rows: Sheet, row: Row) {
  keyed = office.assignment(item) else return
  if not agrees(row.clerk, keyed.clerk) or not agrees(row.task, keyed.task) {
    fail rows.mistake("this item was finished by another clerk or on another task")
  }
}

// A clerk or a task may be left out, or given as it was finished or as the queue prints it.
fn agrees(cell: Str, name: Str) -> Bool {
  cell == "" or cell == name or report.unmarked(cell) == name
}

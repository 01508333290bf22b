// Writes an office's levels and its queue as CSV.
import csv
import ./ladder { Percent }
import ./office { ClerkLevel, Office, QueueEntry }

const levels_header: List<Text> = ["clerk", "task", "level", "percent", "clean_run"]
const queue_header: List<Text> = ["item", "clerk", "task", "action"]

// Whether `text` reads back as exactly these rows, and has nothing that would run as a formula.
spec fn shows(text: Str, rows: [List<Text>]) -> Bool {
  csv.is_written_table(text, rows, ',', true) and csv.is_formula_free(text)
}

spec fn levels_table(office: Office, rows: [ClerkLevel]) -> List<List<Text>> {
  [levels_header + if office.general_plan.name == "" { [] } else { ["plan"] }]
    + rows.map(row => levels_row(office, row))
}

spec fn levels_row(office: Office, row: ClerkLevel) -> List<Text> {
  plan = office.plan_for(row.assignment.task).name
  [
    row.assignment.clerk,
    row.assignment.task,
    row.level.name,
    percent_text(row.level.percent),
    "{row.clean_run}",
  ] + if office.general_plan.name == "" { [] } else { [plan] }
}

spec fn queue_table(entries: [QueueEntry]) -> List<List<Text>> {
  [queue_header] + entries.map(entry => [
    entry.item,
    entry.assignment.clerk,
    entry.assignment.task,
    entry.action.name,
  ])
}

pub fn levels(office: Office) -> Text {
  claim shows(result, levels_table(office, office.levels()))

  shows_plan = office.general_plan.has_name()
  var table = Table(if shows_plan { levels_header + ["plan"] } else { levels_header })
  var cells = List<Text>()  // reused, to save an allocation for each row
  rows = office.levels()
  for index, row in rows {
    invariant table.rows == levels_table(office, rows[..index])

    cells.clear()
    cells.push(row.assignment.clerk)
    cells.push(row.assignment.task)
    cells.push(row.level.name)
    cells.push(percent_text(row.level.percent))
    cells.push("{row.clean_run}")
    if shows_plan { cells.push(office.plan_for(row.assignment.task).name) }
    table.add_row(cells)
  }

  table.into_text()
}

pub fn queue(office: Office) -> Text {
  claim shows(result, queue_table(office.queue()))

  var table = Table(queue_header)
  entries = office.queue()
  for index, entry in entries {
    invariant table.rows == queue_table(entries[..index])

    table.add_row([entry.item, entry.assignment.clerk, entry.assignment.task, entry.action.name])
  }

  table.into_text()
}

// If this cell is how a report prints a value that it marks with a ', returns that value.
pub fn unmarked(cell: Str) -> Text? {
  claim if result is some(value) { value == csv.unescape_formula(cell) }

  value = csv.unescape_formula(cell)
  if value == cell { return none }

  // That also drops marks that no report would add, as in '-12, so print the value to compare.
  printed = csv.rows(Table([value]).into_text(), ',') catch _ { panic("a report is valid CSV") }
  if printed[0][0] == cell { value } else { none }
}

fn percent_text(percent: Percent) -> Text { percent.text().without_trailing_zeros() }

type Table { writer: csv.Writer, rows: ProofOnly<List<List<Text>>> }
  claim @writer.escapes_formulas() and @writer.separator_byte() == ','
  claim csv.is_written_table(@writer.pending_text(), @rows, ',', true)

// Ids come from invoices, so a spreadsheet mustn't run one as a formula.
fn Table.new(header: [Text]) -> Table {
  proved require header.size > 0
  claim result.rows == [header]

  var table = Table { writer: csv.Writer.for_people(',', line_ending: :lf), rows: proof_only([]) }
  table.add_row(header)
  table
}

fn Table.add_row(edit self, cells: [Text]) {
  proved require cells.size > 0
  claim @rows == old @rows + [cells]

  spec before = @writer.pending_text()
  @writer.write_row(cells)
  @rows = proof_only(@rows + [cells])
  proof csv.written_table_grows(@writer.pending_text(), before, @rows, @rows.size - 1, @writer)
}

fn Table.into_text(take self) -> Text {
  claim shows(result, (old self).rows)

  var writer = take @writer
  writer.take_text()
}

// Reads the quality lead's two CSV files: the levels and the log.
import csv
import ./ladder { Ladder, Level }
import ./office { Assignment, Office }
import ./status { Verdict }

pub data InvalidLine { line: Int, reason: Text }

InvalidLine is Shown {
  fn text(self) -> Text { "line {@line}: {@reason}" }
}

data LevelRow { level: Text, percent: ladder.Percent, clean_run: Int }
LevelRow is csv.Csv

type Event = finished | audited

data LogRow { event: Event, item: Text, clerk: Text, task: Text, result: Verdict? }
LogRow is csv.Csv

pub fn read_ladder(text: Str) -> Ladder {
  var levels = List<Level>(), lines = List<Int>()
  each_row<LevelRow>(text, (line, row) => {
    levels.push(Level { name: row.level, percent: row.percent, clean_run: row.clean_run })
    lines.push(line)
  })

  if levels.is_empty() {
    fail InvalidLine { line: 1, reason: "no level follows the header" }
  }

  Ladder(levels) catch invalid {
    fail InvalidLine { line: lines[invalid.index], reason: invalid.flaw.message }
  }
}

// Tells the office of each event in the log. If a line is refused, the ones before it stay applied.
pub fn replay(edit office: Office, log: Str) {
  each_row<LogRow>(log, (line, row) => {
    if find_mistake(office, row) is some(reason) { fail InvalidLine { line, reason } }
    apply(edit office, row) catch refusal { fail InvalidLine { line, reason: refusal.message } }
  })
}

fn find_mistake(office: Office, row: LogRow) -> Str? {
  match (row.event, row.result) {
    (:finished, none) => none
    (:finished, some(_)) => "a result goes on an audited line of its own"
    (:audited, none) => "an audit needs a result"
    (:audited, some(_)) => {
      // A mismatch suggests a mistyped id, which would charge the error to the wrong clerk.
      keyed = try office.assignment(row.item)
      agrees =
        (row.clerk == "" or row.clerk == keyed.clerk) and (row.task == "" or row.task == keyed.task)
      if agrees { none } else { "this item was finished by another clerk or on another task" }
    }
  }
}

fn apply(edit office: Office, row: LogRow) {
  if row.result is some(verdict) {
    office.audit(row.item, verdict)
  } else {
    office.finish(row.item, Assignment { clerk: row.clerk, task: row.task })
  }
}

fn each_row<Row: csv.Csv + Owned>(text: Str, handle: fn(Int, Row) fails InvalidLine) {
  {
    var reader = csv.named_reader(text, ',')
    reader.rename_columns(name => name.trim().lower_ascii())

    // Without this, a file that lacks its header could lose its only line and pass as empty.
    for name in csv.column_names<Row>() {
      if not reader.names.has(name) {
        fail InvalidLine { line: 1, reason: "the header has no column called {name}" }
      }
    }

    while reader.next() {
      // A spreadsheet saves a cleared row as a line of commas.
      if reader.row.all(cell => cell.is_blank()) { continue }
      handle(reader.line, reader.decode<Row>(csv.RecordOptions { trim_cells: true }))
    }
  } catch failure {
    fail match failure {
      InvalidLine(invalid) => invalid
      csv.ParseError(e) => InvalidLine { line: e.line, reason: "{e.kind.message()}" }
      csv.RecordError(e) => InvalidLine { line: e.line, reason: cell_problem(e) }
    }
  }
}

fn cell_problem(e: csv.RecordError) -> Text {
  if e.hint == "" { "{e.column}: {e.message}" } else { "{e.column}: {e.message} ({e.hint})" }
}

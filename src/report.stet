// Writes an office's levels and its queue as CSV.
import csv
import ./office { Office }

pub fn levels(office: Office) -> Text {
  var sheet = new_sheet(["clerk", "task", "level", "percent", "clean_run"])
  for row in office.levels() {
    sheet.write_row([
      row.assignment.clerk,
      row.assignment.task,
      row.level.name,
      row.level.percent.text().without_trailing_zeros(),
      "{row.clean_run}",
    ])
  }

  sheet.take_text()
}

pub fn queue(office: Office) -> Text {
  var sheet = new_sheet(["item", "clerk", "task", "action"])
  for entry in office.queue() {
    sheet.write_row([entry.item, entry.assignment.clerk, entry.assignment.task, entry.action.name])
  }

  sheet.take_text()
}

// Ids come from invoices, so a spreadsheet mustn't run one as a formula.
fn new_sheet(header: [Text]) -> csv.Writer {
  var sheet = csv.Writer.for_people(',', line_ending: :lf)
  sheet.write_row(header)
  sheet
}

// Copies cells from the printed queue into the log, as an auditor would.
import csv
import ./ladder { Ladder, Level }
import ./log_file
import ./office { Assignment, Office }
import ./pieces { Piece, text_of }
import ./report

// A log's cell can't span lines.
type Pieces = List<Piece> where it.size <= 3 and not it.has(:newline)

fn cell_of(drawn: Pieces) -> Text { text_of(drawn, "2").trim_start() }

fn office_with(items: [Text], assignment: Assignment) -> Office {
  var office = Office(Ladder([Level { name: "full", percent: 100, clean_run: 0 }]), "seed")
  for item in items { office.finish(item, assignment) }
  office
}

fn printed_rows(office: Office) -> List<List<Text>> { csv.rows(report.queue(office), ',')[1..] }

type Event = audited | withdrawn

// Replays one line with this id, clerk and task, and returns whether it was accepted.
fn accepts(edit office: Office, event: Event, cells: [Text]) -> Bool {
  var log = "event,result,item,clerk,task\n"
  csv.add_exact_row(
    edit log,
    [event.name, if event is :audited { "clean" } else { "" }] + cells,
    ',',
  )
  log_file.replay(edit office, [], log) catch _ { return false }
  true
}

// A cell is typed as it was finished or as it's printed, perhaps with a ' too many.
data Typing { is_copied: Bool, adds_mark: Bool }

test "a line counts for an item exactly if each cell is as finished or as the queue prints it" (
  drawn: [Pieces; 3],
  typings: [Typing; 3],
  event: Event,
) {
  finished = drawn.map(cell_of)
  var office = office_with([finished[0]], Assignment { clerk: finished[1], task: finished[2] })
  printed = printed_rows(office)[0]

  var typed = List<Text>(), is_good = true
  for column, typing in typings {
    cell = if typing.is_copied { printed[column] } else { finished[column] }
    typed.push(if typing.adds_mark { "'{cell}" } else { cell })
    is_good = is_good and (typed[column] == finished[column] or typed[column] == printed[column])
  }

  expect accepts(edit office, event, typed) == is_good
  expect office.queue().is_empty() == is_good
}

test "a copied id takes just its own item out of the queue, unless another has exactly that id" (
  drawn: List<Pieces>,
  event: Event,
) {
  items = Set.of(drawn.map(cell_of)).keys()
  start = office_with(items, Assignment { clerk: "-Ana", task: "+VAT" })
  for index, row in printed_rows(start) {
    meant = if items.has(row[0]) { row[0] } else { items[index] }
    var office = copy start
    expect accepts(edit office, event, row[..3])
    expect office.queue().map(entry => entry.item) == items.filter(item => item != meant)
  }
}

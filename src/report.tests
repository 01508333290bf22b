import ./ladder { Ladder, Level }
import ./office { Assignment }
import ./pieces { Piece, text_of }
import ./plan { Plan }

type Pieces = List<Piece> where it.size <= 4

data Work { item: Pieces, clerk: Pieces, task: Pieces, is_audited: Bool }

fn office_after(works: [Work], level_name: Pieces) -> Office {
  levels: List<Level> = [
    Level { name: "full", percent: 100, clean_run: 0 },
    Level { name: text_of(level_name, "x"), percent: 0.05, clean_run: 1 },
  ]
  var office = Office(Ladder(levels), "seed")
  for index, work in works {
    item = text_of(work.item, "x{index}")
    office.finish(item, Assignment {
      clerk: text_of(work.clerk, "x"),
      task: text_of(work.task, "x"),
    })

    if work.is_audited { office.audit(item, :clean) }
  }

  office
}

// The rows after the header, without the marks that keep a cell from running as a formula.
fn read_back(report: Str) -> List<List<Text>> {
  rows = csv.rows(report, ',')
  for row in rows {
    for cell in row { expect cell[0] is not '=' | '+' | '-' | '@' }
  }

  rows[1..].map(row => row.map(cell => csv.unescape_formula(cell)))
}

test "the queue's report reads back as the queue" (works: List<Work>) {
  office = office_after(works, [])
  rows = read_back(queue(office))
  expect rows.size == office.queue().size
  for index, entry in office.queue() {
    expect rows[index] == [entry.item, entry.assignment.clerk, entry.assignment.task, "check"]
  }
}

test "the levels' report reads back as the levels" (works: List<Work>, level_name: Pieces) {
  office = office_after(works, level_name)
  rows = read_back(levels(office))
  expect rows.size == office.levels().size
  for index, row in office.levels() {
    percent = if row.level.name == "full" { "100" } else { "0.05" }
    expect rows[index]
      == [row.assignment.clerk, row.assignment.task, row.level.name, percent, "{row.clean_run}"]
  }
}

test "with named plans, each row of the levels ends with its task's" (
  works: List<Work>,
  general: Pieces,
  own: Pieces,
) {
  var office = office_after(works, [])
  plan = Plan { ..office.general_plan.value, name: text_of(general, "x") }
  office.adopt(plan)
  own_task = works.first().map(work => text_of(work.task, "x"))
  if own_task is some(task) { office.adopt(Plan { ..plan, name: text_of(own, "y") }, task) }

  expect levels(office).starts_with("clerk,task,level,percent,clean_run,plan\n")
  expected = read_back(levels(office_after(works, [])))
    .map(row => row + [if row[1] == own_task { text_of(own, "y") } else { plan.name }])
  expect read_back(levels(office)) == expected
}

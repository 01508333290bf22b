// Writes drawn events to a log in a drawn layout, and checks that reading it has the same effect as
// telling an office of each event directly.
import ./drawn_csv { Layout, Name }
import ./ladder { Ladder, Level }
import ./log_file
import ./office { Assignment, Office }
import ./plan { Plan }
import ./status { Verdict }

type Column = event | item | clerk | task | result | note

data Row {
  event: Text = "",
  item: Text = "",
  clerk: Text = "",
  task: Text = "",
  result: Text = "",
  note: Text = "",
}

fn Row.cell(self, column: Column) -> Text {
  match column {
    :event => @event
    :item => @item
    :clerk => @clerk
    :task => @task
    :result => @result
    :note => @note
  }
}

fn Layout.line_by(self, cell_in: fn(Column) -> Text) -> Text {
  @line(Column.all.filter(column => @has_note or column != :note).map(column => cell_in(column)))
}

fn Layout.row(self, row: Row) -> Text { @line_by(column => row.cell(column)) }

fn Layout.log(self, rows: [Text]) -> Text {
  header = @line_by(column => if @has_capitals { column.name.upper_ascii() } else { column.name })
  @file([header] + rows)
}

// A ditto mark may be a plan's name, a note or part of an id, but not a clerk or a task.
type ClerkOrTask = Name where it != :ditto

// An audit's number picks one of the items that haven't been audited.
data Audit { number: u8, verdict: Verdict, names_clerk: Bool, names_task: Bool }

// A withdrawal's number picks any of the items.
data Withdrawal { number: u8, names_clerk: Bool, names_task: Bool }

type Line =
  | finished(clerk: ClerkOrTask, task: ClerkOrTask, note: Name?)
  | audited(Audit)
  | withdrawn(Withdrawal)
  | adopted(plan: Name, task: ClerkOrTask?)
  | cleared
  | empty

fn plan_named(name: Name) -> Plan {
  levels: List<Level> = [
    Level { name: "full", percent: 100, clean_run: 0 },
    Level { name: "light", percent: 30, clean_run: 1 + Int(name) % 3 },
  ]
  Plan { name: name.value, ladder: Ladder(levels), seed: "seed of {name.name}" }
}

const plans: List<Plan> = Name.all.map(plan_named)

fn new_office() -> Office { Office.starting_with(plan_named(:plain)) }

// The rows written so far, and an office that was told of the same events.
type Log { layout: Layout, office: Office, rows: List<Text> = [], items: List<Text> = [] }

fn Log.add_row(edit self, row: Row) { @rows.push(@layout.row(row)) }

// No Name has an accented capital.
fn is_slip(name: Str, other: Str) -> Bool { name != other and name.equals_no_case_ascii(other) }

// Leaves out a line with a slip of capitals, which no good log has.
fn Log.add_finished(edit self, assignment: Assignment, note: Str) {
  for row in @office.levels() {
    if is_slip(assignment.clerk, row.assignment.clerk) { return }
    if is_slip(assignment.task, row.assignment.task) { return }
  }

  item = "{Name.all[@items.size % Name.all.size].value} {@items.size / Name.all.size}"
  @office.finish(item, assignment)
  @items.push(item)
  @add_row(Row { event: "finished", item, clerk: assignment.clerk, task: assignment.task, note })
}

fn Log.add_audited(edit self, audit: Audit) {
  candidates = @items.filter(item => @office.status(item) is not some(:audited(_)))
  if candidates.is_empty() { return }

  item = candidates[Int(audit.number) % candidates.size]
  assignment = copy @office.assignment(item) else panic("it was finished")
  is_spot_check = @office.status(item) == :unchecked
  @office.audit(item, audit.verdict)
  @add_row(Row {
    event: "audited",
    item,
    clerk: if audit.names_clerk or is_spot_check { assignment.clerk } else { "" },
    task: if audit.names_task { assignment.task } else { "" },
    result: audit.verdict.name,
  })
}

fn Log.add_withdrawn(edit self, withdrawal: Withdrawal) {
  if @items.is_empty() { return }

  item = @items[Int(withdrawal.number) % @items.size]
  assignment = copy @office.assignment(item) else panic("it was finished")
  @office.withdraw(item)
  @add_row(Row {
    event: "withdrawn",
    item,
    clerk: if withdrawal.names_clerk { assignment.clerk } else { "" },
    task: if withdrawal.names_task { assignment.task } else { "" },
  })
}

// Leaves out a line for a task that nobody has worked on, which a good log doesn't have.
fn Log.add_adopted(edit self, plan: Name, task: Str?) {
  if task is not none and not @office.levels().any(row => row.assignment.task == task) { return }

  @office.adopt(plan_named(plan), task)
  @add_row(Row { event: "adopted", item: plan.value, task: task else "" })
}

fn write_log(layout: Layout, lines: [Line]) -> Log {
  var log = Log { layout, office: new_office() }
  for line in lines {
    match line {
      :finished(clerk, task, note) =>
        log.add_finished(Assignment { clerk: clerk.value, task: task.value }, note?.value else "")
      :audited(audit) => log.add_audited(audit)
      :withdrawn(withdrawal) => log.add_withdrawn(withdrawal)
      :adopted(plan, task) => log.add_adopted(plan, task?.value)
      :cleared => log.add_row(Row {})
      :empty => log.rows.push("")
    }
  }

  log
}

fn Log.expect_same_as(self, office: Office) {
  for item in @items {
    expect office.status(item) == @office.status(item)
    expect office.assignment(item) == @office.assignment(item)
  }

  for task in Name.all {
    expect office.plan_for(task.value) == @office.plan_for(task.value)
  }

  expect office.levels() == @office.levels()
  expect office.queue() == @office.queue()
}

fn Log.expect_to_read_back(self) {
  var office = new_office()
  log_file.replay(edit office, plans, @layout.log(@rows))
  @expect_same_as(office)
}

test "each line of a drawn log reaches the office" (layout: Layout, lines: List<Line>) {
  write_log(layout, lines).expect_to_read_back()
}

test "no line is lost, whichever column comes first or last" (layout: Layout) {
  lines: List<Line> = [
    :finished(:plain, :plain, none),
    :finished(:plain, :plain, none),
    :cleared,
    :audited(Audit { number: 0, verdict: :critical, names_clerk: false, names_task: false }),
  ]

  var ends = Set<(Column, Column)>(), shuffled = Layout { ..layout, has_note: true }
  while ends.size < 6 * 5 {
    shuffled.shuffle = shuffled.shuffle +% 1
    columns = shuffled.in_order(Column.all)
    if ends.has((columns[0], columns[5])) { continue }

    ends.add((columns[0], columns[5]))
    write_log(shuffled, lines).expect_to_read_back()
  }
}

test "a row with one cell filled is refused at its line, and the lines before it stay applied" (
  layout: Layout,
  lines: List<Line>,
  filled: Column,
  name: Name,
) {
  log = write_log(Layout { ..layout, has_note: layout.has_note or filled == :note }, lines)
  stray_row = log.layout.line_by(column => if column == filled { name.value } else { "" })
  stray_line = 2 + log.rows.size

  var office = new_office()
  log_file.replay(edit office, plans, log.layout.log(log.rows + [stray_row])) catch invalid {
    expect invalid.line == stray_line
    log.expect_same_as(office)
    return
  }

  panic("the row was skipped")
}

test "an audit with no clerk is refused if its item is unchecked, and only then" (
  layout: Layout,
  lines: List<Line>,
  verdict: Verdict,
  names_task: Bool,
) {
  // This promotes a clerk, and some of her next items go unchecked.
  work: Line = :finished(:plain, :plain, none)
  clean = Audit { number: 0, verdict: :clean, names_clerk: false, names_task: false }
  log = write_log(layout, [work, :audited(clean), work, work, work] + lines)

  for item in log.items {
    status = log.office.status(item)
    if status is some(:audited(_)) { continue }

    task = if names_task { log.office.assignment(item)?.task else "" } else { "" }
    row = layout.row(Row { event: "audited", item, task, result: verdict.name })
    var office = new_office(), refused_line: Int? = none
    log_file.replay(edit office, plans, layout.log(log.rows + [row])) catch invalid {
      refused_line = invalid.line
      log.expect_same_as(office)
    }

    expect refused_line == if status == :unchecked { 2 + log.rows.size } else { none }
  }
}

table LineBreak | text: Str {
  lf            | "\n"
  cr            | "\r"
  crlf          | "\r\n"
}

type RowKind = header | event | blank

// What a good row of this kind has in this column.
fn RowKind.value(self, column: Column) -> Text {
  match self {
    :header => column.name
    :event => Row { event: "finished", item: "x", clerk: "x", task: "x", note: "x" }.cell(column)
    :blank => ""
  }
}

test "a line break in any cell of any row is refused at the line where the cell starts" (
  drawn_layout: Layout,
  lines: List<Line>,
  kind: RowKind,
  broken: Column,
  line_break: LineBreak,
) {
  layout = Layout { ..drawn_layout, has_note: drawn_layout.has_note or broken == :note }
  rows = write_log(layout, lines).rows
  row = layout.line_by(
    column => kind.value(column) + if column == broken { "{line_break.text} " } else { "" }
  )
  (text, line) = if kind is :header {
    (([row] + rows).join("\n"), 1)
  } else {
    (layout.log(rows + [row]), 2 + rows.size)
  }

  var office = new_office()
  log_file.replay(edit office, plans, text) catch invalid {
    expect invalid.line == line and invalid.reason.contains("a cell can't span lines")
    return
  }

  panic("the line break was accepted")
}

// Two spellings clash if they have the same number.
table Spelling    | value: Str       | number: Int {
  title           | "Niño"           | 1
  lower           | "niño"           | 1
  upper           | "NIÑO"           | 1
  upper_accent    | "NiÑo"           | 1
  inner_space     | "Ni ño"          | 1
  no_break_space  | "Niño\u{a0}"     | 1
  soft_hyphen     | "NI\u{ad}ÑO"     | 1
  no_accent       | "Nino"           | 2
  direction_mark  | "\u{200e}Ni\tno" | 2
  separate_accent | "Nin\u{303}o"    | 3
  hyphen          | "Ni-ño"          | 4
  greek           | "Νίκος"          | 5
  greek_upper     | "ΝΊΚΟΣ"          | 5
  sharp_s         | "Weiß"           | 6
  double_s        | "WEISS"          | 7
}

// The refusal that's due if the last of these spellings clashes. The first is on line 2.
fn clash_in(column: Str, spellings: [Spelling]) -> Text? {
  latest = try spellings.last()
  first = try spellings.find_where(other => other != latest and other.number == latest.number)
  "line {spellings.size + 1}: the {column} differs only in capitals, white space or invisible "
    + "characters from the one on line {first + 2}"
}

test "a log is refused at its first clash of spellings, and only for one" (
  layout: Layout,
  works: List<(Spelling, Spelling)>,
) {
  var rows = List<Text>(), clerks = List<Spelling>(), tasks = List<Spelling>()
  var expected: Text? = none
  for index, (clerk, task) in works {
    row = Row { event: "finished", item: "{index}", clerk: clerk.value, task: task.value }
    rows.push(layout.row(row))
    clerks.push(clerk)
    tasks.push(task)
    expected = expected else clash_in("clerk", clerks) else clash_in("task", tasks)
  }

  var office = new_office()
  log_file.replay(edit office, plans, layout.log(rows)) catch invalid {
    expect expected == invalid.text()
    return
  }

  expect expected is none
}

table Glyph        | value: Str | is_letter_or_digit: Bool {
  curly_ditto      | "”"        | false
  straight_ditto   | `"`        | false
  cjk_ditto        | "\u{3003}" | false
  apostrophe       | "'"        | false
  dash             | "-"        | false
  arrow            | "↑"        | false
  emoji            | "👆"       | false
  fraction         | "½"        | false
  space            | " "        | false
  no_break_space   | "\u{a0}"   | false
  lone_accent      | "\u{303}"  | false
  invisible_filler | "\u{3164}" | false
  latin            | "ñ"        | true
  han              | "李"       | true
  baybayin         | "ᜀ"        | true
  digit            | "7"        | true
  arabic_digit     | "٧"        | true
}

type Glyphs = List<Glyph> where it.size <= 3

test "a finished line is refused exactly if its clerk or its task has no letter and no digit" (
  layout: Layout,
  clerk: Glyphs,
  task: Glyphs,
) {
  row = layout.row(Row {
    event: "finished",
    item: "”",
    clerk: clerk.map(glyph => glyph.value).join(""),
    task: task.map(glyph => glyph.value).join(""),
    note: "”",
  })

  faulty = [("clerk", clerk), ("task", task)].first_where(
    ((_, name)) => not name.any(glyph => glyph.is_letter_or_digit)
  )

  var office = new_office()
  log_file.replay(edit office, plans, layout.log([row])) catch invalid {
    expect faulty is some((column, _)) and invalid.text().starts_with("line 2: {column}: ")
    expect invalid.reason.ends_with("must be a name with a letter or a digit")
    return
  }

  expect faulty is none
}

// Reads the quality lead's levels file, as one or more plans.
import ./draw { Seed }
import ./ladder { Ladder, Level, Percent }
import ./plan { Plan }
import ./sheet { InvalidLine, Sheet }

type Whole = Decimal(0)  // A spreadsheet may save 2 as 2.0, which isn't an Int's text.

data Columns { level: Size, percent: Size, clean_run: Size, plan: PlanColumns? }

// Only a file with a plan column can give seeds.
data PlanColumns { name: Size, seed: Size? }

// What a row says of the plan that it belongs to.
data PlanCells { name: Str = "", seed: Str = "" }

// The rows of one plan. `seed` is the first one's, and may be blank.
data Draft { seed: Text, levels: List<Level> = [], lines: List<Int> = [] }

// The plans come in the order of their first rows.
pub fn read_plans(text: Str, default_seed: Seed) -> List<Plan> {
  claim if succeeds { result.size > 0 }

  // No line is lost: there's a level for each one after the header that isn't blank.
  claim if succeeds {
    result.sum(plan => plan.ladder.levels.size) == sheet.rows_of(text).size - 1
  }

  // A file with no plan column is one plan, with no name and with the seed that was given.
  claim if succeeds and not sheet.has_heading(sheet.rows_of(text)[0], "plan") {
    result.size == 1 and result[0].name == "" and result[0].seed == default_seed
  }

  var rows = Sheet(text)
  columns = find_columns(rows)
  drafts = read_drafts(edit rows, columns)
  if drafts.is_empty() {
    fail InvalidLine { line: rows.header_line, reason: "no level follows the header" }
  }

  build_plans(drafts, default_seed)
}

fn find_columns(rows: Sheet) -> Columns {
  Columns {
    level: rows.column("level"),
    percent: rows.column("percent"),
    clean_run: rows.column("clean_run"),
    plan: find_plan_columns(rows),
  }
}

fn find_plan_columns(rows: Sheet) -> PlanColumns? {
  name = try rows.optional_column("plan")
  PlanColumns { name, seed: find_seed_column(rows) }
}

// If a column of seeds were ignored for its heading, its plans would quietly use the default seed.
fn find_seed_column(rows: Sheet) -> Size? {
  if rows.optional_column("seed") is some(column) { return column }

  // The message doesn't quote the heading, which may have a seed in it.
  column = try rows.header.find_where(heading => heading.contains("seed"))
  fail InvalidLine {
    line: rows.header_line,
    reason: "the heading of column {column + 1} must be just seed",
  }
}

// Whether there's no more than one draft, with neither a name nor a seed.
spec fn are_unnamed(drafts: Map<Text, Draft>) -> Bool {
  drafts.size <= 1 and every name, draft in drafts { name == "" and draft.seed == "" }
}

// Groups the rows by the names of their plans.
fn read_drafts(edit rows: Sheet, columns: Columns) -> Map<Text, Draft> {
  var drafts = Map<Text, Draft>()
  while rows.next() {
    invariant drafts.values().sum(draft => draft.levels.size) + rows.rows_left().size
      == (old rows).rows_left().size
    invariant if columns.plan is none { are_unnamed(drafts) }

    plan = read_plan_cells(rows, columns)
    edit draft = drafts.get_or_insert_by(plan.name, () => Draft { seed: plan.seed })
    if not plan.seed.is_blank() and plan.seed != draft.seed {
      fail rows.bad_cell("seed", "blank, or the same as on the plan's first row")
    }

    draft.levels.push(read_level(rows, columns))
    draft.lines.push(rows.line)
  }

  drafts
}

fn read_plan_cells(rows: Sheet, columns: Columns) -> PlanCells {
  plan = columns.plan else return PlanCells {}
  name = rows.cell(plan.name)
  if name.is_blank() { fail rows.mistake("a level needs a plan") }

  PlanCells { name, seed: if plan.seed is some(column) { rows.cell(column) } else { "" } }
}

fn read_level(rows: Sheet, columns: Columns) -> Level {
  percent = read_number<Percent>(rows.cell(columns.percent))
    else fail rows.bad_cell("percent", "a number with at most 2 decimal places")
  clean_run = read_number<Whole>(rows.cell(columns.clean_run))?.units
    else fail rows.bad_cell("clean_run", "a whole number")
  Level { name: rows.cell(columns.level), percent, clean_run }
}

// `read` alone would also take an exponent, as in 1e1.
fn read_number<D: Decimal>(cell: Str) -> D? {
  if cell.has('e') or cell.has('E') { none } else { D.read(cell) }
}

fn build_plans(drafts: Map<Text, Draft>, default_seed: Seed) -> List<Plan> {
  var plans = List<Plan>()
  for index in 0..drafts.size {
    invariant plans.size == index
    invariant plans.sum(plan => plan.ladder.levels.size)
      == drafts.values()[..index].sum(draft => draft.levels.size)
    invariant if are_unnamed(drafts) {
      every plan in plans { plan.name == "" and plan.seed == default_seed }
    }

    plans.push(drafts.value_at(index).plan(drafts.key_at(index), default_seed))
  }

  plans
}

fn Draft.plan(self, name: Str, default_seed: Seed) -> Plan {
  ladder = Ladder(@levels) catch invalid {
    fail InvalidLine { line: @lines[invalid.index], reason: invalid.flaw.message }
  }

  Plan { name, ladder, seed: if @seed.is_blank() { default_seed } else { @seed } }
}

// Reads the quality lead's levels file, as one or more plans.
import ./draw { Seed }
import ./ladder { Ladder, Level, Percent }
import ./plan { Plan }
import ./sheet { InvalidLine, Sheet }

type Whole = Decimal(0)  // A spreadsheet may save 2 as 2.0, which isn't an Int's text.

// The rows of one plan. `seed` is the first one's, and may be blank.
data Draft { seed: Text, levels: List<Level> = [], lines: List<Int> = [] }

// The plans come in the order of their first rows. A file with no plan column has one, with no
// name.
pub fn read_plans(text: Str, default_seed: Seed) -> List<Plan> {
  claim if succeeds { result.size > 0 }

  // No line is lost: there's a level for each one after the header that isn't blank.
  claim if succeeds {
    result.sum(plan => plan.ladder.levels.size) == sheet.rows_of(text).size - 1
  }

  // A file with no plan column is one plan, with no name and with the seed that was given.
  claim if succeeds and not sheet.has_heading(sheet.rows_of(text)[0], "plan") {
    result.size == 1 and result[0].name == "" and result[0].seed == default_seed
  }

  var rows = Sheet(text), drafts = Map<Text, Draft>()
  name_column = rows.column("level")
  percent_column = rows.column("percent")
  run_column = rows.column("clean_run")
  plan_column = rows.optional_column("plan")
  seed_column = if plan_column is none { none } else { find_seed_column(rows) }
  while rows.next() {
    invariant drafts.values().sum(draft => draft.levels.size) + rows.rows_left().size
      == sheet.rows_of(text).size - 1
    invariant if plan_column is none {
      drafts.size <= 1 and every name, draft in drafts { name == "" and draft.seed == "" }
    }

    plan = if plan_column is some(column) { rows.cell(column) } else { "" }
    if plan_column is not none and plan.is_blank() { fail rows.mistake("a level needs a plan") }

    seed = if seed_column is some(column) { rows.cell(column) } else { "" }
    edit draft = drafts.get_or_insert_by(plan, () => Draft { seed })
    if not seed.is_blank() and seed != draft.seed {
      fail rows.bad_cell("seed", "blank, or the same as on the plan's first row")
    }

    percent = read_number<Percent>(rows.cell(percent_column))
      else fail rows.bad_cell("percent", "a number with at most 2 decimal places")
    clean_run = read_number<Whole>(rows.cell(run_column))?.units
      else fail rows.bad_cell("clean_run", "a whole number")
    draft.levels.push(Level { name: rows.cell(name_column), percent, clean_run })
    draft.lines.push(rows.line)
  }

  if drafts.is_empty() {
    fail InvalidLine { line: rows.header_line, reason: "no level follows the header" }
  }

  var plans = List<Plan>()
  for index in 0..drafts.size {
    invariant plans.size == index
    invariant plans.sum(plan => plan.ladder.levels.size)
      == drafts.values()[..index].sum(draft => draft.levels.size)
    invariant if plan_column is none {
      every plan in plans { plan.name == "" and plan.seed == default_seed }
    }

    plans.push(drafts.value_at(index).plan(drafts.key_at(index), default_seed))
  }

  plans
}

// If a column of seeds were ignored for its heading, its plans would quietly use the default seed.
fn find_seed_column(rows: Sheet) -> Size? {
  if rows.optional_column("seed") is some(column) { return column }

  // The message doesn't quote the heading, which may have a seed in it.
  column = try rows.header.find_where(heading => heading.contains("seed"))
  fail InvalidLine {
    line: rows.header_line,
    reason: "the heading of column {column + 1} must be just seed",
  }
}

fn Draft.plan(self, name: Str, default_seed: Seed) -> Plan {
  ladder = Ladder(@levels) catch invalid {
    fail InvalidLine { line: @lines[invalid.index], reason: invalid.flaw.message }
  }

  Plan { name, ladder, seed: if @seed.is_blank() { default_seed } else { @seed } }
}

// `read` alone would also take an exponent, as in 1e1.
fn read_number<D: Decimal>(cell: Str) -> D? {
  if cell.has('e') or cell.has('E') { none } else { D.read(cell) }
}

// Writes drawn levels and plans to a levels file in a drawn layout, and checks what's read back.
import random
import ./drawn_csv { Layout, Name }
import ./ladder { Ladder, Level, Percent }
import ./levels_file
import ./plan { Plan }

fn file_of(layout: Layout, rows: [List<Text>]) -> Text {
  layout.file(rows.map(row => layout.line(row)))
}

// Each step down the ladder takes this much more than the least that it could.
data Gap { hundredths: u8, clean_audits: u16 }
type Gaps = List<Gap> where it.size <= 20

fn levels_with(gaps: Gaps) -> List<Level> {
  var levels: List<Level> = [Level { name: "full", percent: 100, clean_run: 0 }]
  for index, gap in gaps {
    levels.push(Level {
      name: "{Name.all[index % Name.all.size].value} {index}",
      percent: Percent.units(levels[index].percent.units - 1 - gap.hundredths),
      clean_run: levels[index].clean_run + 1 + gap.clean_audits,
    })
  }

  levels
}

test "each line of drawn levels reaches the ladder" (layout: Layout, gaps: Gaps) {
  levels = levels_with(gaps)
  var rows: List<List<Text>> = [["Level", "percent", "CLEAN_RUN", "note"]]
  for level in levels {
    rows.push([level.name, "{level.percent}", "{level.clean_run}", ""])
    rows.push(["", "", "", ""])
  }

  expect levels_file.read_plans(file_of(layout, rows), "seed")
    == [Plan { ladder: Ladder(levels), seed: "seed" }]
}

data DrawnPlan { gaps: Gaps, seed: Name?, repeats_seed: Bool }
type DrawnPlans = List<DrawnPlan> where 1 <= it.size <= 7

test "each line of drawn plans reaches its plan, however they're interleaved" (
  layout: Layout,
  drawn: DrawnPlans,
) {
  var turns = List<Int>(), rng = random.new(layout.shuffle)
  for index, plan in drawn { turns.grow_by(plan.gaps.size + 1, index) }
  rng.shuffle(edit turns)

  var rows: List<List<Text>> = [["PLAN", "level", "percent", "clean_run", "Seed"]]
  var expected = List<Plan>()
  for turn, index in turns {
    name = Name.all[index].value
    seed = drawn[index].seed?.value
    levels = levels_with(drawn[index].gaps)
    rung = turns[..turn].count(earlier => earlier == index)
    if rung == 0 {
      expected.push(Plan { name, ladder: Ladder(levels), seed: seed else "seed" })
    }

    level = levels[rung]
    seed_cell = if rung == 0 or drawn[index].repeats_seed { seed else "" } else { "" }
    rows.push([name, level.name, "{level.percent}", "{level.clean_run}", seed_cell])
  }

  expect levels_file.read_plans(file_of(layout, rows), "seed") == expected
}

// What someone may type before or after the word in a heading.
table Affix      | value: Str {
  nothing        | ""
  space          | " "
  no_break_space | "\u{a0}"
  plural         | "s"
  word           | " new "
  underscore     | "_2"
}

data SeedHeading { before: Affix, capitals: [Bool; 4], after: Affix }

fn SeedHeading.value(self) -> Text {
  var word = ""
  for index, is_capital in @capitals {
    letter = "seed"[index..index + 1]
    word.add(if is_capital { letter.upper_ascii() } else { letter })
  }

  "{@before.value}{word}{@after.value}"
}

test "a plan's seed is never passed over for the way that its heading is typed" (
  layout: Layout,
  heading: SeedHeading,
  has_plan: Bool,
  has_seed: Bool,
) {
  is_just_seed = [heading.before, heading.after].all(affix => affix is :nothing | :space)
  var columns: List<(Text, Text)> = [
    ("level", "full"),
    ("percent", "100"),
    ("clean_run", "0"),
    (heading.value(), "mactan"),
  ]
  if has_plan { columns.push(("plan", "feb")) }
  if has_seed and not is_just_seed { columns.push(("seed", "bohol")) }

  // The header follows an empty line, and so is line 2.
  rows = [[], columns.map(column => column.0), columns.map(column => column.1)]
  parsed = levels_file.read_plans(file_of(layout, rows), "leaked") catch invalid {
    expect has_plan and not has_seed and not is_just_seed
    expect layout.in_order(columns).find_where(column => column.1 == "mactan") is some(index)
      and invalid.text() == "line 2: the heading of column {index + 1} must be just seed"
    return
  }

  expected = if not has_plan {
    "leaked"
  } else if has_seed and not is_just_seed {
    "bohol"
  } else {
    "mactan"
  }

  expect parsed[0].seed == expected
}

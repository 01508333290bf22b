const levels_header = "level,percent,clean_run\n"
const plans_header = "plan,level,percent,clean_run,seed\n"

// The levels of a file that has one plan.
fn read_ladder(text: Str) -> Ladder {
  plans = read_plans(text, "cebu")
  expect plans.size == 1
  plans[0].ladder
}

fn levels_problem(text: Str) -> Text {
  _ = read_plans(text, "cebu") catch invalid { return invalid.text() }
  "none"
}

test "levels are read in order" {
  expect read_ladder("{levels_header}full,100,0\nlight,2.5,40\n").levels == [
    Level { name: "full", percent: 100, clean_run: 0 },
    Level { name: "light", percent: 2.5, clean_run: 40 },
  ]
}

test "a number may have zeros after its point, but is never rounded" {
  expect read_ladder("{levels_header}full,100.000,0.0\nlight,.50,2.00\n").levels[1]
    == Level { name: "light", percent: 0.5, clean_run: 2 }
  expect levels_problem("{levels_header}full,100,0\nlight,10,{each("2.5", "2e0")}\n")
    == "line 3: clean_run: must be a whole number"
}

test "a mistake in the levels is reported with its line" {
  expect levels_problem("") == "line 1: the header has no column called level"
  expect levels_problem(levels_header) == "line 1: no level follows the header"
  expect levels_problem("{levels_header}full,100,0\n\nlight,100,5\n")
    == "line 4: a level must check a smaller percent than the one before it"
  expect levels_problem("{levels_header}full,100,0\nlight,{each("2.555", "1e1", "1E1", "10%")},5\n")
    == "line 3: percent: must be a number with at most 2 decimal places"
  expect levels_problem("{levels_header}full,100,\n")
    == "line 2: clean_run: is empty, but must be a whole number"
  expect levels_problem("{levels_header}full,100,99999999999999999999\n")
    == "line 2: clean_run: must be a whole number"
}

fn plans_summary(text: Str) -> Text {
  summaries = read_plans(text, "cebu").map(
    plan => "{plan.name} ({plan.seed}): {plan.ladder.levels.map(level => level.name).join(" ")}"
  )
  summaries.join("; ")
}

test "a plan's rows needn't be adjacent, and its name is spelled exactly" {
  rows = "jan,full,100,0,\nJan,full,100,0,\nJan,half,50,9,\n jan ,light,10,2,\nJan,light,5,10,\n"
  expect plans_summary("{plans_header}{rows}")
    == "jan (cebu): full light; Jan (cebu): full half light"
}

test "a plan's seed is on its first row, or else is the one that was given" {
  rows =
    "a,full,100,0, mactan\nb,full,100,0,{each("", "\u{a0}")}\na,light,10,2,{each("", "mactan")}\n"
  expect plans_summary("{plans_header}{rows}") == "a (mactan): full light; b (cebu): full"
  expect plans_summary("level,percent,clean_run,Plan\nfull,100,0,a\n") == "a (cebu): full"
}

test "without a plan column, seed columns are ignored" {
  expect plans_summary("seed,seed,{levels_header}a,b,full,100,0\nc,d,light,10,2\n")
    == " (cebu): full light"
}

test "another seed on a plan's later row is refused, and isn't shown" {
  rows = "a,full,100,0,{each("", "mactan")}\nb,full,100,0,bohol\n"
  expect levels_problem("{plans_header}{rows}a,light,10,2,{each("Mactan", "bohol", "cebu")}\n")
    == "line 4: seed: must be blank, or the same as on the plan's first row"
}

test "a mistake in any plan is reported with its line" {
  start = "{plans_header}jan,full,100,0,\nfeb,full,100,0,\njan,light,10,2,\n"
  expect levels_problem("{start}{each("", " ", "\u{a0}")},rare,5,9,\n")
    == "line 5: a level needs a plan"
  expect levels_problem("{start}feb,full,10,2,\n") == "line 5: two levels have the same name"
  expect levels_problem("{start}mar,rare,5,9,\n")
    == "line 5: the first level must check 100 percent and need a clean run of 0"
  expect levels_problem("{start}feb,half,50,1,\njan,half,50,3,\n")
    == "line 6: a level must check a smaller percent than the one before it"
  expect levels_problem(plans_header) == "line 1: no level follows the header"
  expect levels_problem("{each("Plan", "Seed")},{plans_header}a,a,full,100,0,a\n")
    == "line 1: two columns have the same name"
}

test "a blank row is ignored, whatever its width and wherever it is" {
  blank = each(" \t", ",", ",,,,", ", ,,,,,,", `""`)
  expect levels_problem("{blank}\n{levels_header}{blank}\nfull,100,0\n{blank}") == "none"
}

test "a mistake in a header that follows blank rows is reported with its own line" {
  expect levels_problem("\n\n{levels_header}") == "line 3: no level follows the header"
}

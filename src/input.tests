const levels_header = "level,percent,clean_run\n"
const plans_header = "plan,level,percent,clean_run,seed\n"
const log_header = "event,item,clerk,task,result\n"

// The levels of a file that has one plan.
fn read_ladder(text: Str) -> Ladder {
  plans = read_plans(text, "cebu")
  expect plans.size == 1
  plans[0].ladder
}

fn office_after(log: Str) -> Office {
  var office = Office(read_ladder("{levels_header}full,100,0\nlight,2.5,1\n"), "cebu")
  replay(edit office, read_plans("{plans_header}feb,full,100,0,\n", "cebu"), log)
  office
}

fn levels_problem(text: Str) -> Text {
  _ = read_plans(text, "cebu") catch invalid { return invalid.text() }
  "none"
}

fn log_problem(text: Str) -> Text {
  _ = office_after(text) catch invalid { return invalid.text() }
  "none"
}

test "levels are read in order" {
  expect read_ladder("{levels_header}full,100,0\nlight,2.5,40\n").levels == [
    Level { name: "full", percent: 100, clean_run: 0 },
    Level { name: "light", percent: 2.5, clean_run: 40 },
  ]
}

test "a number may have zeros after its point, but is never rounded" {
  expect read_ladder("{levels_header}full,100.000,0.0\nlight,.50,2.00\n").levels[1]
    == Level { name: "light", percent: 0.5, clean_run: 2 }
  expect levels_problem("{levels_header}full,100,0\nlight,10,{each("2.5", "2e0")}\n")
    == "line 3: clean_run: must be a whole number"
}

test "a mistake in the levels is reported with its line" {
  expect levels_problem("") == "line 1: the header has no column called level"
  expect levels_problem(levels_header) == "line 1: no level follows the header"
  expect levels_problem("{levels_header}full,100,0\n\nlight,100,5\n")
    == "line 4: a level must check a smaller percent than the one before it"
  expect levels_problem("{levels_header}full,100,0\nlight,{each("2.555", "1e1", "1E1", "10%")},5\n")
    == "line 3: percent: must be a number with at most 2 decimal places"
  expect levels_problem("{levels_header}full,100,\n")
    == "line 2: clean_run: is empty, but must be a whole number"
  expect levels_problem("{levels_header}full,100,99999999999999999999\n")
    == "line 2: clean_run: must be a whole number"
}

fn plans_summary(text: Str) -> Text {
  summaries = read_plans(text, "cebu").map(
    plan => "{plan.name} ({plan.seed}): {plan.ladder.levels.map(level => level.name).join(" ")}"
  )
  summaries.join("; ")
}

test "a plan's rows needn't be adjacent, and its name is spelled exactly" {
  rows = "jan,full,100,0,\nJan,full,100,0,\nJan,half,50,9,\n jan ,light,10,2,\nJan,light,5,10,\n"
  expect plans_summary("{plans_header}{rows}")
    == "jan (cebu): full light; Jan (cebu): full half light"
}

test "a plan's seed is on its first row, or else is the one that was given" {
  rows =
    "a,full,100,0, mactan\nb,full,100,0,{each("", "\u{a0}")}\na,light,10,2,{each("", "mactan")}\n"
  expect plans_summary("{plans_header}{rows}") == "a (mactan): full light; b (cebu): full"
  expect plans_summary("level,percent,clean_run,Plan\nfull,100,0,a\n") == "a (cebu): full"
}

test "without a plan column, seed columns are ignored" {
  expect plans_summary("seed,seed,{levels_header}a,b,full,100,0\nc,d,light,10,2\n")
    == " (cebu): full light"
}

test "another seed on a plan's later row is refused, and isn't shown" {
  rows = "a,full,100,0,{each("", "mactan")}\nb,full,100,0,bohol\n"
  expect levels_problem("{plans_header}{rows}a,light,10,2,{each("Mactan", "bohol", "cebu")}\n")
    == "line 4: seed: must be blank, or the same as on the plan's first row"
}

test "a mistake in any plan is reported with its line" {
  start = "{plans_header}jan,full,100,0,\nfeb,full,100,0,\njan,light,10,2,\n"
  expect levels_problem("{start}{each("", " ", "\u{a0}")},rare,5,9,\n")
    == "line 5: a level needs a plan"
  expect levels_problem("{start}feb,full,10,2,\n") == "line 5: two levels have the same name"
  expect levels_problem("{start}mar,rare,5,9,\n")
    == "line 5: the first level must check 100 percent and need a clean run of 0"
  expect levels_problem("{start}feb,half,50,1,\njan,half,50,3,\n")
    == "line 6: a level must check a smaller percent than the one before it"
  expect levels_problem(plans_header) == "line 1: no level follows the header"
  expect levels_problem("{each("Plan", "Seed")},{plans_header}a,a,full,100,0,a\n")
    == "line 1: two columns have the same name"
}

test "a log may be saved by a spreadsheet, with its columns in any order" {
  office = office_after(
    "\u{feff}Item, Event,Note,Task,Clerk,Result\r\n"
      + "a ,finished,rush,totals,\"Peña, Ana\",\r\n"
      + ",,,,,\r\n"
      + "b,finished,,totals,\"Peña, Ana\", \r\n"
      + " a,audited,,,, clean\r\n"
  )
  expect office.status("a") == :audited(:clean)
  expect office.status("b") == :queued(:check)
  expect office.assignment("b") == Assignment { clerk: "Peña, Ana", task: "totals" }
}

test "a log needs its header" {
  expect log_problem(log_header) == "none"
  expect log_problem(each("", "finished,a,Ana,totals,\n"))
    == "line 1: the header has no column called event"
  expect log_problem("event,item,clerk,task,result,Result\nfinished,a,b,c,,\n")
    == "line 1: two columns have the same name"
}

test "a blank row is ignored, whatever its width and wherever it is" {
  blank = each(" \t", ",", ",,,,", ", ,,,,,,", `""`)
  office = office_after("{blank}\n{log_header}{blank}\nfinished,a,Ana,totals,\n{blank}")
  expect office.status("a") == :queued(:check)
  expect levels_problem("{blank}\n{levels_header}{blank}\nfull,100,0\n{blank}") == "none"
}

test "other columns are ignored, even if they have the same name" {
  office = office_after("note,note,Note,,,{log_header}1,2,3,4,5,finished,a,Ana,totals,\n")
  expect office.assignment("a") == Assignment { clerk: "Ana", task: "totals" }
}

test "a mistake in a header that follows blank rows is reported with its own line" {
  expect log_problem("\n\nevent,item\n") == "line 3: the header has no column called clerk"
  expect levels_problem("\n\n{levels_header}") == "line 3: no level follows the header"
}

fn third_line_problem(line: Str) -> Text {
  log_problem("{log_header}finished,a,Ana,totals,\n{line}\n")
}

test "an audit may name the clerk and the task, if they're the item's own" {
  expect third_line_problem(each("audited,a,Ana,totals,minor", "audited,a,Ana,,minor")) == "none"
  expect third_line_problem(each("audited,a,Ben,,minor", "audited,a,Ana,vendors,minor"))
    == "line 3: this item was finished by another clerk or on another task"
}

test "an audit's item, clerk and task have to match in case" {
  expect third_line_problem("audited,A,,,minor") == "line 3: this item hasn't been finished"
  expect third_line_problem(each("audited,a,ana,,minor", "audited,a,,Totals,minor"))
    == "line 3: this item was finished by another clerk or on another task"
}

test "a mistake in the log is reported with its line" {
  expect third_line_problem("finished,a,Ben,totals,")
    == "line 3: this item has already been finished"
  expect third_line_problem("finished,,Ana,totals,")
    == "line 3: a finished item needs an id, a clerk and a task"
  expect third_line_problem("finished,b,,totals,")
    == "line 3: clerk: is empty, but must be a name with a letter or a digit"
  expect third_line_problem("finished,b,Ana,totals,critical")
    == "line 3: a result goes on an audited line of its own"
  expect third_line_problem("audited,a,,,") == "line 3: an audit needs a result"
  expect third_line_problem("audited,b,,,clean") == "line 3: this item hasn't been finished"
  expect third_line_problem("audited,a,,,clean\naudited,a,,,critical")
    == "line 4: this item has already been audited"
  expect third_line_problem("audited,a,,,bad")
    == "line 3: result: must be one of the allowed values (clean, minor, critical)"
  expect third_line_problem("Finished,b,Ana,totals,")
    == "line 3: event: must be one of the allowed values (finished, audited, adopted, withdrawn)"
  expect third_line_problem(",b,Ana,totals,")
    == "line 3: event: is empty, but must be one of the allowed values (finished, audited, adopted, withdrawn)"
  expect third_line_problem(each("audited,a", "audited,a,,,clean,", "finished,b,Uy, Ben,totals,"))
    == "line 3: a row has a different number of cells than the header"
  expect third_line_problem(`finished,5" disk,Ana,totals,`)
    == "line 3: an unquoted cell contains a quote"
}

test "a mistake in an adoption is reported with its line" {
  expect third_line_problem(each("adopted,feb,,,", "adopted, feb ,, totals ,")) == "none"
  expect third_line_problem(
    each("adopted,feb,Ana,totals,", "adopted,feb,Ana,,", "adopted,feb,,,clean")
  ) == "line 3: an adoption can't have a clerk or a result"
  expect third_line_problem("adopted,{each("Feb", "a", "full", "")},,,")
    == "line 3: the levels file has no such plan"
  expect third_line_problem("adopted,feb,,{each("Totals", "dates")},\nfinished,b,Ana,dates,")
    == "line 3: no item has been finished on this task"
}

test "a withdrawal may name the clerk and the task, if they're the item's own" {
  line = "withdrawn, a ,{each("", "Ana")},{each("", "totals")},"
  expect office_after("{log_header}finished,a,Ana,totals,\n{line}\n").status("a") == :withdrawn
  expect third_line_problem("withdrawn,a,{each("Ben,", "ana,totals", ",Totals", "Ana,vendors")},")
    == "line 3: this item was finished by another clerk or on another task"
}

test "a mistake in a withdrawal is reported with its line" {
  expect third_line_problem("withdrawn,a,,,{each(Verdict.all).name}")
    == "line 3: a withdrawal can't have a result"
  expect third_line_problem("withdrawn,a,,,lost")
    == "line 3: result: must be one of the allowed values (clean, minor, critical)"
  expect third_line_problem("withdrawn,{each("b", "A", "")},{each(",", "Ana,totals")},")
    == "line 3: this item hasn't been finished"
}

test "a withdrawal that would change nothing is still refused for a mistake" {
  earlier = each("withdrawn,a,,,", "audited,a,,,clean")
  expect third_line_problem("{earlier}\nwithdrawn,a,,,") == "none"
  expect third_line_problem("{earlier}\nwithdrawn,a,Ben,,")
    == "line 4: this item was finished by another clerk or on another task"
}

test "a mark is dropped only if the queue would print it" {
  start = "finished,-12,Ana,totals,\nfinished,-CN12,Ana,totals,"
  expect third_line_problem("{start}\naudited,{each("'-12", "'a", "''-CN12")},,,clean")
    == "line 5: this item hasn't been finished"
}

test "a finished line and an adoption keep their marks" {
  office = office_after("{log_header}finished,-A,-Ana,+VAT,\nfinished,'-A,'-Ana,'+VAT,\n")
  expect office.assignment("'-A") == Assignment { clerk: "'-Ana", task: "'+VAT" }
  expect third_line_problem("finished,b,Ana,+VAT,\nadopted,feb,,'+VAT,")
    == "line 4: no item has been finished on this task"
}

test "a copied id means its item only until another is finished with exactly that id" {
  start = "finished,-A,Ana,totals,\naudited,'-A,,,clean\nfinished,'-A,Ben,totals,"
  expect third_line_problem("{start}\naudited,'-A,Ben,,clean") == "none"
  expect third_line_problem("{start}\nwithdrawn,'-A,Ana,,")
    == "line 6: this item was finished by another clerk or on another task"
}

test "a spot check under a marked id has to name its clerk too" {
  start = "audited,a,,,clean\nfinished,-A,Ana,totals,"
  expect third_line_problem("{start}\naudited,'-A,Ana,,clean") == "none"
  expect third_line_problem("{start}\naudited,'-A,,,clean")
    == "line 5: this item isn't in the queue, and a spot check must name its clerk"
}

test "a plan's name isn't an item's id" {
  expect third_line_problem("adopted,feb,,,\naudited,feb,,,clean")
    == "line 4: this item hasn't been finished"
  expect third_line_problem(
    "adopted,feb,,,\nfinished,feb,Ana,totals,\nadopted,feb,,,\naudited,feb,,,clean"
  ) == "none"
}

test "a CR is refused unless it's part of a line ending" {
  line = each("finished,a,\"A\rna\",totals,\n", "\r\r\n", "finished,a,Ana,totals,\r")
  rule = `a cell can't span lines, and a stray " may be the cause`
  expect log_problem("{log_header}{line}") == "line 2: a CR isn't followed by an LF: {rule}"
}

test "a byte-order mark is dropped only at the start of the file" {
  expect third_line_problem("\u{feff}finished,b,Ana,totals,")
    == "line 3: event: must be one of the allowed values (finished, audited, adopted, withdrawn)"
}

test "a damaged log is read or refused, and never causes a panic" (position: u8, byte: u8?) {
  var log = concat([log_header, "finished,a,\"Ana\",totals,\naudited,a,Ana,,critical\n"])
  index = Int(position) % log.size
  if byte is some(damage) { log[index] = damage } else { log.truncate(index) }
  _ = log_problem(log.utf8_lossy())
}

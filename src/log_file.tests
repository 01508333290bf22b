import ./ladder { Ladder, Level }

const log_header = "event,item,clerk,task,result\n"

const full = Level { name: "full", percent: 100, clean_run: 0 }
const light_after_one = Ladder([full, Level { name: "light", percent: 2.5, clean_run: 1 }])
const feb = Plan { name: "feb", ladder: Ladder([full]), seed: "cebu" }

fn office_after(log: Str) -> Office {
  var office = Office(light_after_one, "cebu")
  replay(edit office, [feb], log)
  office
}

fn log_problem(text: Str) -> Text {
  _ = office_after(text) catch invalid { return invalid.text() }
  "none"
}

test "a log may be saved by a spreadsheet, with its columns in any order" {
  office = office_after(
    "\u{feff}Item, Event,Note,Task,Clerk,Result\r\n"
      + "a ,finished,rush,totals,\"Peña, Ana\",\r\n"
      + ",,,,,\r\n"
      + "b,finished,,totals,\"Peña, Ana\", \r\n"
      + " a,audited,,,, clean\r\n"
  )
  expect office.status("a") == :audited(:clean)
  expect office.status("b") == :queued(:check)
  expect office.assignment("b") == Assignment { clerk: "Peña, Ana", task: "totals" }
}

test "a log needs its header" {
  expect log_problem(log_header) == "none"
  expect log_problem(each("", "finished,a,Ana,totals,\n"))
    == "line 1: the header has no column called event"
  expect log_problem("event,item,clerk,task,result,Result\nfinished,a,b,c,,\n")
    == "line 1: two columns have the same name"
}

test "a blank row is ignored, whatever its width and wherever it is" {
  blank = each(" \t", ",", ",,,,", ", ,,,,,,", `""`)
  office = office_after("{blank}\n{log_header}{blank}\nfinished,a,Ana,totals,\n{blank}")
  expect office.status("a") == :queued(:check)
}

test "other columns are ignored, even if they have the same name" {
  office = office_after("note,note,Note,,,{log_header}1,2,3,4,5,finished,a,Ana,totals,\n")
  expect office.assignment("a") == Assignment { clerk: "Ana", task: "totals" }
}

test "a mistake in a header that follows blank rows is reported with its own line" {
  expect log_problem("\n\nevent,item\n") == "line 3: the header has no column called clerk"
}

fn third_line_problem(line: Str) -> Text {
  log_problem("{log_header}finished,a,Ana,totals,\n{line}\n")
}

test "an audit may name the clerk and the task, if they're the item's own" {
  expect third_line_problem(each("audited,a,Ana,totals,minor", "audited,a,Ana,,minor")) == "none"
  expect third_line_problem(each("audited,a,Ben,,minor", "audited,a,Ana,vendors,minor"))
    == "line 3: this item was finished by another clerk or on another task"
}

test "an audit's item, clerk and task have to match in case" {
  expect third_line_problem("audited,A,,,minor") == "line 3: this item hasn't been finished"
  expect third_line_problem(each("audited,a,ana,,minor", "audited,a,,Totals,minor"))
    == "line 3: this item was finished by another clerk or on another task"
}

test "a mistake in the log is reported with its line" {
  expect third_line_problem("finished,a,Ben,totals,")
    == "line 3: this item has already been finished"
  expect third_line_problem("finished,,Ana,totals,")
    == "line 3: a finished item needs an id, a clerk and a task"
  expect third_line_problem("finished,b,,totals,")
    == "line 3: clerk: is empty, but must be a name with a letter or a digit"
  expect third_line_problem("finished,b,Ana,totals,critical")
    == "line 3: a result goes on an audited line of its own"
  expect third_line_problem("audited,a,,,") == "line 3: an audit needs a result"
  expect third_line_problem("audited,b,,,clean") == "line 3: this item hasn't been finished"
  expect third_line_problem("audited,a,,,clean\naudited,a,,,critical")
    == "line 4: this item has already been audited"
  expect third_line_problem("audited,a,,,bad")
    == "line 3: result: must be one of the allowed values (clean, minor, critical)"
  expect third_line_problem("Finished,b,Ana,totals,")
    == "line 3: event: must be one of the allowed values (finished, audited, adopted, withdrawn)"
  expect third_line_problem(",b,Ana,totals,")
    == "line 3: event: is empty, but must be one of the allowed values (finished, audited, adopted, withdrawn)"
  expect third_line_problem(each("audited,a", "audited,a,,,clean,", "finished,b,Uy, Ben,totals,"))
    == "line 3: a row has a different number of cells than the header"
  expect third_line_problem(`finished,5" disk,Ana,totals,`)
    == "line 3: an unquoted cell contains a quote"
}

test "a mistake in an adoption is reported with its line" {
  expect third_line_problem(each("adopted,feb,,,", "adopted, feb ,, totals ,")) == "none"
  expect third_line_problem(
    each("adopted,feb,Ana,totals,", "adopted,feb,Ana,,", "adopted,feb,,,clean")
  ) == "line 3: an adoption can't have a clerk or a result"
  expect third_line_problem("adopted,{each("Feb", "a", "full", "")},,,")
    == "line 3: the levels file has no such plan"
  expect third_line_problem("adopted,feb,,{each("Totals", "dates")},\nfinished,b,Ana,dates,")
    == "line 3: no item has been finished on this task"
}

test "a withdrawal may name the clerk and the task, if they're the item's own" {
  line = "withdrawn, a ,{each("", "Ana")},{each("", "totals")},"
  expect office_after("{log_header}finished,a,Ana,totals,\n{line}\n").status("a") == :withdrawn
  expect third_line_problem("withdrawn,a,{each("Ben,", "ana,totals", ",Totals", "Ana,vendors")},")
    == "line 3: this item was finished by another clerk or on another task"
}

test "a mistake in a withdrawal is reported with its line" {
  expect third_line_problem("withdrawn,a,,,{each(Verdict.all).name}")
    == "line 3: a withdrawal can't have a result"
  expect third_line_problem("withdrawn,a,,,lost")
    == "line 3: result: must be one of the allowed values (clean, minor, critical)"
  expect third_line_problem("withdrawn,{each("b", "A", "")},{each(",", "Ana,totals")},")
    == "line 3: this item hasn't been finished"
}

test "a withdrawal that would change nothing is still refused for a mistake" {
  earlier = each("withdrawn,a,,,", "audited,a,,,clean")
  expect third_line_problem("{earlier}\nwithdrawn,a,,,") == "none"
  expect third_line_problem("{earlier}\nwithdrawn,a,Ben,,")
    == "line 4: this item was finished by another clerk or on another task"
}

test "a mark is dropped only if the queue would print it" {
  start = "finished,-12,Ana,totals,\nfinished,-CN12,Ana,totals,"
  expect third_line_problem("{start}\naudited,{each("'-12", "'a", "''-CN12")},,,clean")
    == "line 5: this item hasn't been finished"
}

test "a finished line and an adoption keep their marks" {
  office = office_after("{log_header}finished,-A,-Ana,+VAT,\nfinished,'-A,'-Ana,'+VAT,\n")
  expect office.assignment("'-A") == Assignment { clerk: "'-Ana", task: "'+VAT" }
  expect third_line_problem("finished,b,Ana,+VAT,\nadopted,feb,,'+VAT,")
    == "line 4: no item has been finished on this task"
}

test "a copied id means its item only until another is finished with exactly that id" {
  start = "finished,-A,Ana,totals,\naudited,'-A,,,clean\nfinished,'-A,Ben,totals,"
  expect third_line_problem("{start}\naudited,'-A,Ben,,clean") == "none"
  expect third_line_problem("{start}\nwithdrawn,'-A,Ana,,")
    == "line 6: this item was finished by another clerk or on another task"
}

test "a spot check under a marked id has to name its clerk too" {
  start = "audited,a,,,clean\nfinished,-A,Ana,totals,"
  expect third_line_problem("{start}\naudited,'-A,Ana,,clean") == "none"
  expect third_line_problem("{start}\naudited,'-A,,,clean")
    == "line 5: this item isn't in the queue, and a spot check must name its clerk"
}

test "a plan's name isn't an item's id" {
  expect third_line_problem("adopted,feb,,,\naudited,feb,,,clean")
    == "line 4: this item hasn't been finished"
  expect third_line_problem(
    "adopted,feb,,,\nfinished,feb,Ana,totals,\nadopted,feb,,,\naudited,feb,,,clean"
  ) == "none"
}

test "a CR is refused unless it's part of a line ending" {
  line = each("finished,a,\"A\rna\",totals,\n", "\r\r\n", "finished,a,Ana,totals,\r")
  rule = `a cell can't span lines, and a stray " may be the cause`
  expect log_problem("{log_header}{line}") == "line 2: a CR isn't followed by an LF: {rule}"
}

test "a byte-order mark is dropped only at the start of the file" {
  expect third_line_problem("\u{feff}finished,b,Ana,totals,")
    == "line 3: event: must be one of the allowed values (finished, audited, adopted, withdrawn)"
}

test "a damaged log is read or refused, and never causes a panic" (position: u8, byte: u8?) {
  var log = concat([log_header, "finished,a,\"Ana\",totals,\naudited,a,Ana,,critical\n"])
  index = Int(position) % log.size
  if byte is some(damage) { log[index] = damage } else { log.truncate(index) }
  _ = log_problem(log.utf8_lossy())
}

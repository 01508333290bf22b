const ana_totals = Assignment { clerk: "Ana", task: "totals" }
const ana_vendors = Assignment { clerk: "Ana", task: "vendors" }
const ben_totals = Assignment { clerk: "Ben", task: "totals" }

// With this seed, "half" passes over the items a, b, c, g and k, and selects d, e and f.
fn new_office() -> Office {
  levels: List<Level> = [
    Level { name: "full", percent: 100, clean_run: 0 },
    Level { name: "half", percent: 50, clean_run: 1 },
  ]
  Office(Ladder(levels), "cebu")
}

fn Office.promote(edit self, assignment: Assignment) {
  item = "first of {assignment.clerk}'s {assignment.task}"
  @finish(item, assignment)
  @audit(item, :clean)
}

fn Office.queue_summary(self) -> Text {
  @queue().map(entry => "{entry.action} {entry.item}").join(", ")
}

fn Office.levels_summary(self) -> Text {
  @levels().map(row => "{row.assignment.clerk} {row.assignment.task} {row.level.name}").join(", ")
}

test "an office with no work has no levels and no queue" {
  expect new_office().levels() == []
  expect new_office().queue() == []
}

test "an item stays in the queue until it's audited" {
  var office = new_office()
  office.finish("a", ana_totals)
  expect office.queue() == [QueueEntry { item: "a", assignment: ana_totals, action: :check }]
  office.audit("a", each(Verdict.all))
  expect office.queue() == []
}

test "levels are kept for each clerk on each task" {
  var office = new_office()
  office.finish("a", ben_totals)
  office.finish("b", ana_vendors)
  office.promote(ana_totals)
  office.finish("c", ana_totals)
  expect office.levels_summary() == "Ana totals half, Ana vendors full, Ben totals full"
  expect office.queue_summary() == "check a, check b"
}

test "a recall takes only that clerk's items on that task, and queues none twice" {
  var office = new_office()
  for assignment in [ana_totals, ana_vendors, ben_totals] { office.promote(assignment) }
  office.finish("a", ana_totals)
  office.finish("b", ana_vendors)
  office.finish("c", ben_totals)
  office.finish("f", ben_totals)
  for item in ["d", "e", "g"] { office.finish(item, ana_totals) }
  expect office.queue_summary() == "check f, check d, check e"

  office.audit("e", :critical)
  expect office.queue_summary() == "recheck a, check f, check d, recheck g"
  expect office.levels_summary() == "Ana totals full, Ana vendors half, Ben totals half"

  office.audit("d", :critical)
  expect office.queue_summary() == "recheck a, check f, recheck g"
}

test "a refused event changes nothing" {
  var office = new_office()
  office.finish("a", ana_totals)
  office.finish("b", ana_totals)
  office.audit("a", :clean)
  before = (office.levels(), office.queue())

  expect office.finish("b", ben_totals) fails :already_finished
  expect office.finish(" ", ben_totals) fails :blank_name
  expect office.finish("c", Assignment { clerk: "", task: "totals" }) fails :blank_name
  expect office.finish("c", Assignment { clerk: "Ben", task: "" }) fails :blank_name
  expect office.audit("c", :critical) fails :not_finished
  expect office.audit("a", :critical) fails :already_audited
  expect office.withdraw(each("c", "B", "")) fails :not_finished
  expect (office.levels(), office.queue()) == before
  expect office.status("a") == :audited(:clean)
  expect office.status("c") is none
}

test "a withdrawal takes only its own item out of the queue, even at full checking" {
  var office = new_office()
  for item in ["a", "b", "c"] { office.finish(item, ana_totals) }
  office.finish("d", ben_totals)
  office.withdraw("b")
  office.withdraw("d")
  expect office.queue_summary() == "check a, check c"
  expect office.levels_summary() == "Ana totals full, Ben totals full"
}

test "a withdrawn item keeps its id, and may still have one audit" {
  var office = new_office()
  office.finish("a", ana_totals)
  office.withdraw("a")
  expect office.finish("a", each(ana_totals, ben_totals)) fails :already_finished
  expect office.status("a") == :withdrawn

  verdict = each(Verdict.all)
  office.audit("a", verdict)
  office.withdraw("a")
  expect office.audit("a", :clean) fails :already_audited
  expect office.status("a") == :audited(verdict) and office.queue() == []
}

test "withdrawing an item with a critical error undoes neither the demotion nor the recall" {
  var office = new_office()
  office.promote(ana_totals)
  for item in ["a", "d"] { office.finish(item, ana_totals) }
  office.audit("d", :critical)
  office.withdraw("d")
  expect office.levels_summary() == "Ana totals full" and office.queue_summary() == "recheck a"
}

// Its lighter level selects every item that these tests finish.
fn plan_named(name: Str, clean_run: Int) -> Plan {
  levels: List<Level> = [
    Level { name: "full", percent: 100, clean_run: 0 },
    Level { name: "most", percent: 99, clean_run },
  ]
  Plan { name, ladder: Ladder(levels), seed: "cebu" }
}

test "a plan for one task covers its clerks, present and future, and no other task" {
  var office = new_office()
  office.promote(ana_totals)
  office.promote(ana_vendors)
  office.adopt(plan_named("feb", 1), "totals")
  office.promote(ben_totals)
  expect office.levels_summary() == "Ana totals most, Ana vendors half, Ben totals most"
  expect office.plan_for("totals").name == "feb" and office.plan_for("dates").name == ""
}

test "a plan for every task covers those with their own, and those not yet seen" {
  var office = new_office()
  office.promote(ana_totals)
  office.adopt(plan_named("feb", 1))
  office.adopt(plan_named("strict", 2), "totals")
  office.promote(ana_vendors)
  expect office.levels_summary() == "Ana totals full, Ana vendors most"

  office.adopt(plan_named("feb", 1))
  office.promote(ben_totals)
  expect office.levels_summary() == "Ana totals most, Ana vendors most, Ben totals most"
}

test "a plan selects only the items that are finished while it's in force" {
  var office = new_office()
  office.promote(ana_totals)
  for item in ["a", "d"] { office.finish(item, ana_totals) }
  office.adopt(plan_named("feb", 1))
  office.finish("b", ana_totals)
  office.adopt(new_office().plan_for("totals"))
  office.finish("c", ana_totals)
  expect office.queue_summary() == "check d, check b"
}

test "a plan for a task that nobody has worked on is refused, and changes nothing" {
  var office = new_office()
  office.promote(ana_totals)
  task = each("vendors", "Totals", "totals ", "Ana", "")
  expect office.adopt(plan_named("feb", 1), task) fails :unknown_task
  expect office.levels_summary() == "Ana totals half" and office.plan_for(task).name == ""
}

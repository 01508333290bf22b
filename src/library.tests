// Imports the library by its name, and so sees only what another project would.
import sampling { Assignment, InvalidLevel, Ladder, Level, Office, Plan, Refusal }

test "a clean audit earns lighter checking, as the README shows" {
  ladder = Ladder([
    Level { name: "full", percent: 100, clean_run: 0 },
    Level { name: "light", percent: 10, clean_run: 1 },
  ])
  var office = Office(ladder, "cebu")
  office.finish("INV-101", Assignment { clerk: "Ana", task: "totals" })
  expect office.queue()[0].item == "INV-101"

  office.audit("INV-101", :clean)
  expect office.levels()[0].level.name == "light"
}

test "a caller can adopt other levels and another seed, as the README shows" {
  full = Level { name: "full", percent: 100, clean_run: 0 }
  var office = Office(Ladder([full, Level { name: "light", percent: 10, clean_run: 1 }]), "cebu")
  office.finish("INV-101", Assignment { clerk: "Ana", task: "totals" })
  office.audit("INV-101", :clean)

  strict = Plan { name: "strict", ladder: Ladder([full]), seed: "mactan" }
  office.adopt(strict, "totals")
  expect office.levels()[0].level.name == "full"
  expect office.plan_for("totals").name == "strict"
}

test "a caller can withdraw an item, as the README shows" {
  var office = Office(Ladder([Level { name: "full", percent: 100, clean_run: 0 }]), "cebu")
  office.finish("INV-102", Assignment { clerk: "Ana", task: "totals" })
  office.withdraw("INV-102")
  expect office.queue().is_empty() and office.status("INV-102") == :withdrawn
}

test "a caller's names are compared exactly, even if they differ only in capitals" {
  var office = Office(Ladder([Level { name: "full", percent: 100, clean_run: 0 }]), "cebu")
  office.finish("a", Assignment { clerk: "Ana", task: "totals" })
  office.finish("b", Assignment { clerk: "ana", task: "totals" })
  office.finish("c", Assignment { clerk: "Ana", task: "Totals" })
  expect office.levels().size == 3
}

test "a caller can tell why the levels or an event were refused" {
  expect Ladder([]) fails InvalidLevel { index: 0, flaw: :no_full_checking }

  var office = Office(Ladder([Level { name: "full", percent: 100, clean_run: 0 }]), "cebu")
  expect office.audit("INV-101", :clean) fails Refusal.not_finished
}

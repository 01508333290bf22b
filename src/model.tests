// Compares an Office, after every event, with a slow model that keeps one flat list of items and
// works everything out afresh. The model calls none of the library's code. The library is imported
// by its name, so all that's compared here is within another project's reach.
import random
import sampling { Action, Assignment, ClerkLevel, Ladder, Level, Office, Plan, QueueEntry, Verdict }
import sha256

const full = Level { name: "full", percent: 100, clean_run: 0 }

const usual_levels: List<Level> = [
  full,
  Level { name: "most", percent: 60, clean_run: 1 },
  Level { name: "some", percent: 40, clean_run: 2 },
  Level { name: "few", percent: 20.5, clean_run: 5 },
]

// These have two of the same names, in other places.
const strict_levels: List<Level> = [
  full,
  Level { name: "few", percent: 70, clean_run: 3 },
  Level { name: "most", percent: 30, clean_run: 8 },
]

table PlanName | seed: Str {
  usual        | "seed"
  reseeded     | "other"
  strict       | "seed"
  everything   | "third"
}

fn PlanName.levels(self) -> List<Level> {
  match self {
    :usual | :reseeded => usual_levels
    :strict => strict_levels
    :everything => [full]
  }
}

fn PlanName.plan(self) -> Plan { Plan { name: @name, ladder: Ladder(@levels()), seed: @seed } }

type Task = totals | vendors | dates  // Nobody ever works on dates.
data Adoption { plan: PlanName, task: Task? }

// These are in the order that an Office lists them.
const assignments: List<Assignment> = [
  Assignment { clerk: "Ana", task: "totals" },
  Assignment { clerk: "Ana", task: "vendors" },
  Assignment { clerk: "Ben", task: "totals" },
]

data Item {
  id: Text,
  assignment: Assignment,
  asked: Action?,
  verdict: Verdict? = none,
  is_withdrawn: Bool = false,
}

fn Item.is_waiting(self) -> Bool {
  @asked is not none and @verdict is none and not @is_withdrawn
}

type Model { items: List<Item> = [], adoptions: List<Adoption> = [] }

fn Model.plan(self, task: Str) -> PlanName {
  latest = @adoptions.last_where(adoption => adoption.task is none or adoption.task?.name == task)
  latest?.plan else :usual
}

fn Model.level(self, assignment: Assignment) -> ClerkLevel {
  levels = @plan(assignment.task).levels()
  var rung = 0, clean_run = 0, is_held = false
  for item in @items.filter(item => item.assignment == assignment) {
    if item.is_waiting() { is_held = true }
    match (item.verdict else continue) {
      :clean => if not is_held {
        clean_run += 1
        rung = max(rung, levels.count(level => level.clean_run <= clean_run) - 1)
      }
      :minor => {
        rung = max(rung - 1, 0)
        clean_run = 0
      }
      :critical => {
        rung = 0
        clean_run = 0
      }
    }
  }

  ClerkLevel { assignment, level: levels[rung], clean_run }
}

fn Model.levels(self) -> List<ClerkLevel> {
  assignments.filter(a => @items.any(item => item.assignment == a)).map(a => @level(a))
}

fn Model.queue(self) -> List<QueueEntry> {
  @items.filter(item => item.is_waiting()).map(item => QueueEntry {
    item: item.id,
    assignment: item.assignment,
    action: item.asked else panic("it's waiting"),
  })
}

fn Model.finish(edit self, id: Str, assignment: Assignment) {
  var ticket = 0
  seed = @plan(assignment.task).seed
  for byte in sha256.sha256("{seed}:{id}")[..8] { ticket = (ticket * 256 + byte) % 10_000 }
  is_selected = ticket < @level(assignment).level.percent.units
  @items.push(Item { id, assignment, asked: if is_selected { :check } else { none } })
}

fn Model.audit(edit self, audited: Int, verdict: Verdict) {
  @items[audited].verdict = verdict
  if verdict is not :critical { return }

  assignment = @items[audited].assignment
  for index in reverse 0..@items.size {
    edit item = @items[index]
    if item.assignment != assignment { continue }
    if index < audited and item.verdict == :clean { break }
    if item.is_withdrawn { continue }
    if item.asked is none and item.verdict is none { item.asked = :recheck }
  }
}

type AssignmentIndex = Int where 0 <= it < 3

// An audit's or a withdrawal's number picks one of the items that it could apply to.
type Step =
  | finish(AssignmentIndex)
  | audit_queued(u16, Verdict)
  | audit_any(u16, Verdict)
  | withdraw_queued(u16)
  | withdraw_any(u16)
  | adopt(Adoption)

fn Model.pick(self, number: u16, is_candidate: fn(Item) -> Bool) -> Int? {
  var candidates = List<Int>()
  for index, item in @items {
    if is_candidate(item) { candidates.push(index) }
  }

  if candidates.is_empty() { none } else { candidates[Int(number) % candidates.size] }
}

// Returns the model as the steps leave it.
fn compare(steps: [Step]) -> Model {
  var office = Office.starting_with(PlanName.usual.plan()), model = Model {}
  for count, step in steps {
    match step {
      :finish(index) => {
        office.finish("INV-{count}", assignments[index])
        model.finish("INV-{count}", assignments[index])
      }
      :audit_queued(number, verdict) | :audit_any(number, verdict) => {
        index = model.pick(number, item => if step is :audit_any(_, _) {
          item.verdict is none
        } else {
          item.is_waiting()
        }) else continue

        office.audit(model.items[index].id, verdict)
        model.audit(index, verdict)
      }
      :withdraw_queued(number) | :withdraw_any(number) => {
        index =
          model.pick(number, item => step is :withdraw_any(_) or item.is_waiting()) else continue
        office.withdraw(model.items[index].id)
        model.items[index].is_withdrawn = true
      }
      :adopt(adoption) => {
        task = adoption.task?.name
        if task is none or model.items.any(item => item.assignment.task == task) {
          office.adopt(adoption.plan.plan(), task)
          model.adoptions.push(adoption)
        } else {
          expect office.adopt(adoption.plan.plan(), task) fails :unknown_task
        }
      }
    }

    expect office.levels() == model.levels()
    expect office.queue() == model.queue()
    for task in Task.all {
      expect office.plan_for(task.name).name == model.plan(task.name).name
    }
  }

  model
}

test "an office agrees with the model" (steps: List<Step>) { _ = compare(steps) }

fn draw_adoption(edit rng: random.Rng) -> Step {
  plan = PlanName.all[rng.below(PlanName.all.size)]
  :adopt(Adoption { plan, task: Task.all.get(rng.below(Task.all.size + 1)) })
}

fn draw_withdrawal(edit rng: random.Rng) -> Step {
  number = u16(rng.below(1000))
  if rng.below(2) == 0 { :withdraw_queued(number) } else { :withdraw_any(number) }
}

// Generated steps are mostly errors, so they seldom reach the light levels or a recall.
test "an office agrees with the model over long shifts of mostly clean work" {
  var rng = random.new(2027), recalled = 0, at_lightest = 0
  has_adoptions = each(false, true)
  has_withdrawals = each(false, true)
  for _ in 0..40 {
    var steps = List<Step>()
    for _ in 0..250 {
      verdict: Verdict = match rng.below(16) {
        0 => :critical
        1 => :minor
        else => :clean
      }

      number = u16(rng.below(1000))
      steps.push(match rng.below(20) {
        0 => :audit_any(number, verdict)
        1..=8 => :audit_queued(number, verdict)
        else => :finish(rng.below(3))
      })

      if has_adoptions and rng.below(20) == 0 { steps.push(draw_adoption(edit rng)) }
      if has_withdrawals and rng.below(10) == 0 { steps.push(draw_withdrawal(edit rng)) }
    }

    model = compare(steps)
    recalled += model.items.count(item => item.asked == :recheck)
    at_lightest += model.levels().count(row => row.level.name == "few")
  }

  expect recalled >= 100 and at_lightest >= 10
}

// The shifts above are too short to need more than a few nodes of a tally.
test "an office agrees with the model when audits reach far back in one clerk's history" {
  var rng = random.new(each(0..4)), steps = List<Step>()
  has_adoptions = each(false, true)
  has_withdrawals = each(false, true)
  for _ in 0..300 { steps.append([:finish(0), :audit_queued(0, :clean)]) }
  for _ in 0..200 {
    verdict: Verdict = match rng.below(40) {
      0 => :critical
      1..=3 => :minor
      else => :clean
    }

    steps.append([:audit_any(u16(rng.below(1000)), verdict), :finish(0)])
    for _ in 0..rng.below(4) { steps.push(:audit_queued(u16(rng.below(1000)), :clean)) }
    if has_adoptions and rng.below(10) == 0 { steps.push(draw_adoption(edit rng)) }
    if has_withdrawals and rng.below(4) == 0 { steps.push(draw_withdrawal(edit rng)) }
  }

  expect compare(steps).items.count(item => item.asked == :recheck) > 16
}

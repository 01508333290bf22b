// The library's front door. Tell an Office of each finished item, audit, withdrawal and change of
// plan as it happens, and ask it at any time for the clerks' levels and the queue.
import cost
import ./draw { Seed, draw }
import ./ladder { Ladder, Level }
import ./plan { Plan }
import ./rules
import ./status { Action, Status, Verdict }
import ./track { Track, unchecked_count }

// A clerk has a separate level for each task.
pub data Assignment { clerk: Text, task: Text }

pub data ClerkLevel { assignment: Assignment, level: Level, clean_run: Size }
pub data QueueEntry { item: Text, assignment: Assignment, action: Action }

pub table Refusal  | message: Str {
  blank_name       | "a finished item needs an id, a clerk and a task"
  already_finished | "this item has already been finished"
  not_finished     | "this item hasn't been finished"
  already_audited  | "this item has already been audited"
  unknown_task     | "no item has been finished on this task"
}

Refusal is Shown {
  fn text(self) -> Text { @message }
}

// Where an item's status is kept: the position of its track in `tracks`, and its own in that track.
data Place { track: Size, position: Size }

// Nothing is removed from `tracks` or `places`, so positions stay valid and `places` stays in work
// order.
pub type Office {
  pub readonly general_plan: Frozen<Plan>,  // in force for each task that has none of its own
  task_plans: Map<Text, Frozen<Plan>> = Map(),
  tracks: Map<Assignment, Track> = Map(),
  places: Map<Text, Place> = Map(),
}
  claim every assignment, track in @tracks {
    track.plan == (@task_plans.get(assignment.task) else @general_plan)
  }

  claim every _, place in @places {
    place.track < @tracks.size and place.position < @tracks.value_at(place.track).statuses.size
  }

  // No two items share a status.
  claim every item, place in @places {
    every other, other_place in @places { item == other or place != other_place }
  }

  // Whatever happens next, an item that's withdrawn or audited is never in the queue again, and no
  // result is ever wiped out.
  claim every method {
    every item: Text {
      match (old self).status(item) {
        some(:withdrawn) => @status(item) is some(:withdrawn | :audited(_))
        some(:audited(verdict)) => @status(item) == :audited(verdict)
        else => true
      }
    }
  }

// The statuses of a clerk's items on a task, in the order they were done.
spec fn Office.history(self, assignment: Assignment) -> [Status] {
  if @tracks.get(assignment) is some(track) { track.statuses } else { [] }
}

// How many items, of any clerk, were finished before this one.
spec fn Office.work_order(self, item: Str) -> Int { @places.position(item) else -1 }

// What all of a clerk's items on a task earn under the plan that's now in force for it.
spec fn Office.earned(self, assignment: Assignment) -> rules.Earned {
  rules.earned(@plan_for(assignment.task).ladder.levels, @history(assignment))
}

spec fn Office.earned_level(self, assignment: Assignment) -> Level {
  @plan_for(assignment.task).ladder.levels[@earned(assignment).rung]
}

spec fn Office.has_task(self, task: Str) -> Bool {
  any assignment, _ in @tracks { assignment.task == task }
}

// Whether a critical error in the item `faulty` recalls the item `other`.
spec fn Office.recalls(self, faulty: Str, other: Str) -> Bool {
  @places.get(faulty) is some(faulty_place)
    and @places.get(other) is some(other_place)
    and @assignment(faulty) is some(assignment)
    and @assignment(other) == assignment
    and rules.is_recalled(@history(assignment), faulty_place.position, other_place.position)
}

pub fn Office.new(take ladder: Ladder, take seed: Seed) -> Office {
  claim every task: Text {
    result.plan_for(task).ladder == old ladder and result.plan_for(task).seed == old seed
  }

  claim result.tracks.is_empty() and result.places.is_empty()

  Office.starting_with(Plan { ladder, seed })
}

pub fn Office.starting_with(take plan: Plan) -> Office {
  claim every task: Text { result.plan_for(task) == old plan }
  claim result.tracks.is_empty() and result.places.is_empty()

  Office { general_plan: Frozen.of(plan) }
}

// Records a finished item, and queues it if it's selected.
pub fn Office.finish(edit self, item: Str, assignment: Assignment) fails Refusal {
  spec before = old self
  spec has_blank = item.is_blank() or assignment.clerk.is_blank() or assignment.task.is_blank()
  claim fails == (has_blank or before.status(item) is not none)
  claim if fails { identical(self, before) }
  claim every task: Text { @plan_for(task) == before.plan_for(task) }

  // The item goes at the end of its clerk's work, and only its draw and their level select it.
  claim if succeeds {
    seed = before.plan_for(assignment.task).seed
    is_selected = draw(seed, item) < before.earned_level(assignment).percent
    status: Status = if is_selected { :queued(:check) } else { :unchecked }
    @status(item) == status
      and @assignment(item) == assignment
      and @places[item].position == before.history(assignment).size
      and @history(assignment) == before.history(assignment) + [status]
  }

  claim if succeeds {
    @work_order(item) == before.places.size and @places.size == before.places.size + 1
  }

  // At full checking, no item goes unchecked.
  claim if succeeds and before.earned_level(assignment).percent == 100 {
    @status(item) == :queued(:check)
  }

  claim every other: Text {
    other == item or @work_order(other) == before.work_order(other)
  }

  claim every other: Text { other == item or @status(other) == before.status(other) }
  claim every other: Text {
    other == item or @places.get(other) == before.places.get(other)
  }

  claim every other: Text {
    other == item or @assignment(other) == before.assignment(other)
  }

  claim every other: Assignment {
    other == assignment or @history(other) == before.history(other)
  }

  if item.is_blank() or assignment.clerk.is_blank() or assignment.task.is_blank() {
    fail Refusal.blank_name
  }

  if @places.has(item) { fail Refusal.already_finished }

  if not @tracks.has(assignment) { @tracks[assignment] = Track(@shared_plan(assignment.task)) }
  index = @tracks.position(assignment) else panic("the track was just added")
  edit track = @tracks.value_at(index)
  @places[item] = Place { track: index, position: track.statuses.size }
  track.finish(draw(track.plan.seed, item))
}

// Records an audit's result, however late it is, and whether or not the item was in the queue.
pub fn Office.audit(edit self, item: Str, verdict: Verdict) fails Refusal {
  spec before = old self
  claim fails == (before.status(item) is none | some(:audited(_)))
  claim if fails { identical(self, before) }
  claim identical(self, Office { ..before, tracks: @tracks })
  claim if succeeds { @status(item) == :audited(verdict) }

  // The only other items that change are those that a critical error recalls.
  claim if succeeds {
    every other: Text {
      if other != item {
        is_recalled = verdict is :critical and before.recalls(item, other)
        @status(other) == if is_recalled { :queued(:recheck) } else { before.status(other) }
      }
    }
  }

  // Whatever a recall covers, no other item leaves the queue, and no result is overwritten.
  claim every other: Text {
    other == item or before.status(other) == :unchecked or @status(other) == before.status(other)
  }

  claim every other: Text { @assignment(other) == before.assignment(other) }
  claim every assignment: Assignment {
    @history(assignment).size == before.history(assignment).size
  }

  claim every other: Assignment {
    before.assignment(item) == other or @history(other) == before.history(other)
  }

  // However long the log is, only the items that an audit recalls add to its work.
  claim if before.assignment(item) is some(assignment) {
    recalled = unchecked_count(before.history(assignment)) - unchecked_count(@history(assignment))
    cost.steps() <= 7500 * (3 + recalled) + item.size
  }

  place = @places.get(item) else fail Refusal.not_finished
  if @status_at(place) is :audited(_) { fail Refusal.already_audited }

  @tracks.value_at(place.track).audit(place.position, verdict)
}

// Records that a finished item was lost or cancelled. It leaves the queue for good, and holds back
// its clerk's run no longer. Its audit counts as usual, whether that comes before this or after.
pub fn Office.withdraw(edit self, item: Str) fails Refusal {
  spec before = old self
  spec was_audited = before.status(item) is some(:audited(_))
  claim fails == (before.status(item) is none)
  claim if fails { identical(self, before) }
  claim identical(self, Office { ..before, tracks: @tracks })
  claim if succeeds {
    @status(item) == if was_audited { before.status(item) } else { :withdrawn }
  }

  // No other item enters the queue or leaves it, and none is sampled again.
  claim every other: Text { other == item or @status(other) == before.status(other) }
  claim every other: Text { @assignment(other) == before.assignment(other) }

  // Every clerk keeps their row, and only the item's own can change.
  claim every assignment: Assignment { @tracks.has(assignment) == before.tracks.has(assignment) }
  claim every assignment: Assignment {
    @history(assignment).size == before.history(assignment).size
  }

  claim every other: Assignment {
    before.assignment(item) == other or @history(other) == before.history(other)
  }

  // Withdrawing an item again, or one that's audited, changes nothing.
  claim if was_audited or before.status(item) == :withdrawn {
    every assignment: Assignment { @history(assignment) == before.history(assignment) }
  }

  place = @places.get(item) else fail Refusal.not_finished
  @tracks.value_at(place.track).withdraw(place.position)
}

// Puts a plan in force from now on, for one task that has a finished item, or else for every task.
// The levels of its clerks are worked out again, so this takes longer as their work grows.
pub fn Office.adopt(edit self, take plan: Plan, task: Str? = none) fails Refusal {
  spec before = old self
  claim fails == (task is some(name) and not before.has_task(name))
  claim if fails { identical(self, before) }
  claim if succeeds {
    every other: Text {
      @plan_for(other)
        == if task is none or task == other { old plan } else { before.plan_for(other) }
    }
  }

  // The past isn't rewritten: no item enters the queue, leaves it or changes its place in it, since
  // by `queue`'s own claims these three decide all that it returns.
  claim every item: Text { @status(item) == before.status(item) }
  claim every item: Text { @assignment(item) == before.assignment(item) }
  claim every item: Text { @work_order(item) == before.work_order(item) }

  // Every audit, returned or still out, counts toward the level under the new plan.
  claim every assignment: Assignment { @history(assignment) == before.history(assignment) }

  adopted = Frozen.of(plan)
  if task is some(name) {
    if not @tracks.any((assignment, _) => assignment.task == name) { fail Refusal.unknown_task }
    @task_plans[name] = adopted
  } else {
    @task_plans.clear()
    @general_plan = adopted
  }

  adopt_in_tracks(edit @tracks, adopted, task)
}

fn adopt_in_tracks(edit tracks: Map<Assignment, Track>, plan: Frozen<Plan>, task: Str?) {
  spec before = old tracks
  claim tracks.size == before.size
  claim every at in 0..tracks.size {
    is_covered = task is none or task == before.key_at(at).task
    tracks.key_at(at) == before.key_at(at)
      and tracks.value_at(at).statuses == before.value_at(at).statuses
      and tracks.value_at(at).plan == if is_covered { plan } else { before.value_at(at).plan }
  }

  for index in 0..tracks.size {
    invariant tracks.size == before.size

    if task is none or task == tracks.key_at(index).task { tracks.value_at(index).adopt(plan) }
  }
}

// The plan that's in force for this task, whether or not anyone has worked on it.
pub fn Office.plan_for(self, task: Str) -> read Plan { @shared_plan(task).value }

fn Office.shared_plan(self, task: Str) -> read Frozen<Plan> {
  @task_plans.get(task) else @general_plan
}

// Returns none for an item that hasn't been finished.
pub fn Office.status(self, item: Str) -> Status? {
  // The other claims rely on this: it's the status that counts toward the clerk's level.
  claim (result is not none) == @places.has(item)
  claim if result is some(status) {
    @assignment(item) is some(assignment) and status == @history(assignment)[@places[item].position]
  }

  @status_at(try @places.get(item))
}

// Who finished this item, and on which task.
pub fn Office.assignment(self, item: Str) -> read Assignment? {
  @tracks.key_at((try @places.get(item)).track)
}

fn Office.status_at(self, place: Place) -> Status {
  @tracks.value_at(place.track).statuses[place.position]
}

// Each clerk's level on each task that they've worked on, sorted by clerk and then by task.
pub fn Office.levels(self) -> List<ClerkLevel> {
  claim result.size == @tracks.size
  claim every assignment, _ in @tracks {
    any row in result { row.assignment == assignment }
  }

  claim every row in result {
    row.level == @earned_level(row.assignment)
      and row.clean_run == @earned(row.assignment).clean_run
  }

  // It's sorted, and no clerk has two rows for a task.
  claim every later in 1..result.size {
    first = result[later - 1].assignment
    second = result[later].assignment
    first.clerk < second.clerk or (first.clerk == second.clerk and first.task < second.task)
  }

  var levels = @tracks.map((assignment, track) => ClerkLevel {
    assignment,
    level: track.level(),
    clean_run: track.clean_run(),
  })

  levels.sort_by(row => (row.assignment.clerk[..], row.assignment.task[..]))
  levels
}

// The items to check or recheck. The oldest work comes first, since it holds back the clean runs.
pub fn Office.queue(self) -> List<QueueEntry> {
  // No item is in the queue twice.
  claim every later in 0..result.size {
    every earlier in 0..later { result[earlier].item != result[later].item }
  }

  // The queue has all the items that are waiting for an audit, and no others.
  claim every item: Text {
    if @status(item) is some(:queued(_)) {
      any entry in result { entry.item == item }
    }
  }

  claim every entry in result {
    @status(entry.item) == :queued(entry.action) and @assignment(entry.item) == entry.assignment
  }

  claim every later in 1..result.size {
    @work_order(result[later - 1].item) < @work_order(result[later].item)
  }

  @places.filter_map((item, place) => {
    :queued(action) = @status_at(place) else return none
    QueueEntry { item, assignment: @tracks.key_at(place.track), action }
  })
}

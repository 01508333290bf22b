// One clerk's work on one task, in the order it was done, and the level that it has earned.
import ./draw { Draw }
import ./ladder { Ladder, Level }

pub type Verdict = clean | minor | critical

// Why an item is in the queue.
pub type Action = check | recheck

pub type Status = unchecked | queued(Action) | audited(Verdict)

// `rung` is the index of the clerk's level in the ladder, so 0 is full checking.
data Standing { rung: Size = 0, clean_run: Size = 0 }

// The items before the first queued one are "settled". A clean run stops there, but an error
// further on counts at once. The last two fields save going through all the items at each event.
pub type Track {
  pub readonly ladder: Ladder,
  pub readonly statuses: List<Status> = [],
  standings: List<Standing> = [Standing {}],  // the standing after 0, 1, 2… settled items
  unsettled_drop: Int = 0,                    // the rungs that errors in the other items cost
}

pub fn Track.new(take ladder: Ladder) -> Track { Track { ladder } }

pub fn Track.level(self) -> read Level { @ladder.levels[@standing().rung] }

pub fn Track.clean_run(self) -> Size { @standing().clean_run }

fn Track.standing(self) -> Standing { @standings[@settled_count()].dropped(@unsettled_drop) }

fn Track.settled_count(self) -> Int { @standings.size - 1 }

// Adds a finished item. It's queued if its draw is below the percent that the clerk's level checks.
pub fn Track.finish(edit self, draw: Draw) {
  @statuses.push(if draw < @level().percent { :queued(:check) } else { :unchecked })
  @settle()
}

// Records the result for the item at this position, whether or not it was queued.
pub fn Track.audit(edit self, position: Size, verdict: Verdict) {
  require position < @statuses.size and @statuses[position] is not :audited(_)

  @unsettle_from(position)
  @statuses[position] = :audited(verdict)
  @unsettled_drop += rungs_lost(@ladder, :audited(verdict))
  if verdict is :critical { @recall_from(@recall_start(position)) }
  @settle()
}

// The position just after the last clean audit that comes before this item.
fn Track.recall_start(self, position: Size) -> Size {
  previous_clean = @statuses[..position].find_last_where(status => status is :audited(:clean))
  (previous_clean else -1) + 1
}

// A recall runs to the latest item, since the clerk kept working while the audit was out.
fn Track.recall_from(edit self, start: Size) {
  @unsettle_from(start)
  for edit status in @statuses[start..] {
    if status is :unchecked { status = :queued(:recheck) }
  }
}

// Counts items toward the standing until it comes to a queued one.
fn Track.settle(edit self) {
  while @statuses.get(@settled_count()) is some(status) and status is not :queued(_) {
    @standings.push(@standings[@settled_count()].after(@ladder, status))
    @unsettled_drop -= rungs_lost(@ladder, status)
  }
}

// Undoes `settle` for the items from `position` on, so that they can be changed.
fn Track.unsettle_from(edit self, position: Size) {
  while @settled_count() > position {
    _ = @standings.pop()
    @unsettled_drop += rungs_lost(@ladder, @statuses[@settled_count()])
  }
}

fn rungs_lost(ladder: Ladder, status: Status) -> Size {
  match status {
    :audited(:critical) => ladder.levels.size
    :audited(:minor) => 1
    :audited(:clean) | :queued(_) | :unchecked => 0
  }
}

fn Standing.after(self, ladder: Ladder, status: Status) -> Standing {
  if status is not :audited(:clean) { return @dropped(rungs_lost(ladder, status)) }

  clean_run = @clean_run + 1
  is_promoted = ladder.levels.get(@rung + 1) is some(next) and clean_run >= next.clean_run
  Standing { rung: if is_promoted { @rung + 1 } else { @rung }, clean_run }
}

// An error ends the run, even if the clerk has no rung left to lose.
fn Standing.dropped(self, rungs: Int) -> Standing {
  if rungs == 0 { self } else { Standing { rung: max(@rung - rungs, 0), clean_run: 0 } }
}

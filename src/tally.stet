// Keeps a track's level and clean run up to date without going through all its items at each event.
import ./ladder { Ladder }
import ./status { Status }

// `rung` is the index of the clerk's level in the ladder, so 0 is full checking.
pub data Standing { rung: Size = 0, clean_run: Size = 0 }

// The items before the first queued one are "settled". A clean run stops there, but an error
// further on counts at once.
pub type Tally {
  standings: List<Standing> = [Standing {}],  // the standing after 0, 1, 2… settled items
  unsettled_drop: Int = 0,                    // the rungs that errors in the other items cost
}

pub fn Tally.new() -> Tally { Tally {} }

pub fn Tally.standing(self) -> Standing { @standings[@settled_count()].dropped(@unsettled_drop) }

fn Tally.settled_count(self) -> Int { @standings.size - 1 }

// Counts items toward the standing until it comes to a queued one.
pub fn Tally.settle(edit self, ladder: Ladder, statuses: [Status]) {
  while statuses.get(@settled_count()) is some(status) and status is not :queued(_) {
    @standings.push(@standings[@settled_count()].after(ladder, status))
    @unsettled_drop -= rungs_lost(ladder, status)
  }
}

// Undoes `settle` for the items from `position` on, so that they can be changed.
pub fn Tally.unsettle_from(edit self, ladder: Ladder, statuses: [Status], position: Size) {
  while @settled_count() > position {
    _ = @standings.pop()
    @unsettled_drop += rungs_lost(ladder, statuses[@settled_count()])
  }
}

// Charges the error, if any, that an audit found in an unsettled item.
pub fn Tally.charge(edit self, ladder: Ladder, status: Status) {
  @unsettled_drop += rungs_lost(ladder, status)
}

fn rungs_lost(ladder: Ladder, status: Status) -> Size {
  match status {
    :audited(:critical) => ladder.levels.size
    :audited(:minor) => 1
    :audited(:clean) | :queued(_) | :unchecked => 0
  }
}

fn Standing.after(self, ladder: Ladder, status: Status) -> Standing {
  if status is not :audited(:clean) { return @dropped(rungs_lost(ladder, status)) }

  clean_run = @clean_run + 1
  is_promoted = ladder.levels.get(@rung + 1) is some(next) and clean_run >= next.clean_run
  Standing { rung: if is_promoted { @rung + 1 } else { @rung }, clean_run }
}

// An error ends the run, even if the clerk has no rung left to lose.
fn Standing.dropped(self, rungs: Int) -> Standing {
  if rungs == 0 { self } else { Standing { rung: max(@rung - rungs, 0), clean_run: 0 } }
}

// Keeps a track's level and clean run up to date without going through all its items at each event.
import ./ladder { Ladder }
import ./rules
import ./status { Status }

// `rung` is the index of the clerk's level in the ladder, so 0 is full checking.
pub data Standing { rung: Size = 0, clean_run: Size = 0 }

// The items before the first queued one are "settled". A clean run stops there, but an error
// further on counts at once.
pub type Tally {
  standings: List<Standing> = [Standing {}],  // the standing after 0, 1, 2… settled items
  unsettled_drop: Int = 0,                    // the rungs that errors in the other items cost
}

pub spec fn Standing.is_earned_by(self, ladder: Ladder, statuses: [Status]) -> Bool {
  earned = rules.earned(ladder.levels, statuses)
  @rung == earned.rung and @clean_run == earned.clean_run
}

pub spec fn Tally.settled(self) -> Int { @standings.size - 1 }

// Whether the standings are right for the settled items, however many of them there are so far.
pub spec fn Tally.has_standings_for(self, ladder: Ladder, statuses: [Status]) -> Bool {
  0 <= @settled() <= statuses.size
    and rules.none_queued(statuses[..@settled()])
    and every count in 0..@standings.size {
      @standings[count].is_earned_by(ladder, statuses[..count])
    }
}

pub spec fn Tally.matches(self, ladder: Ladder, statuses: [Status]) -> Bool {
  @has_standings_for(ladder, statuses)
    and @unsettled_drop == statuses[@settled()..].sum(status => rungs_lost(ladder, status))
}

pub spec fn Tally.is_current(self, ladder: Ladder, statuses: [Status]) -> Bool {
  @matches(ladder, statuses) and (@settled() == statuses.size or statuses[@settled()] is :queued(_))
}

pub fn Tally.new() -> Tally { Tally {} }

pub fn Tally.standing(self) -> Standing { @standings[@settled_count()].dropped(@unsettled_drop) }

fn Tally.settled_count(self) -> Int { @standings.size - 1 }

// Counts items toward the standing until it comes to a queued one.
pub fn Tally.settle(edit self, ladder: Ladder, statuses: [Status]) {
  proved require @matches(ladder, statuses)
  claim @is_current(ladder, statuses)

  while statuses.get(@settled_count()) is some(status) and status is not :queued(_) {
    invariant @matches(ladder, statuses)

    @standings.push(@standings[@settled_count()].after(ladder, status))
    @unsettled_drop -= rungs_lost(ladder, status)
  }
}

// Undoes `settle` for the items from `position` on, so that they can be changed.
pub fn Tally.unsettle_from(edit self, ladder: Ladder, statuses: [Status], position: Size) {
  proved require @matches(ladder, statuses)
  claim @matches(ladder, statuses) and @settled() <= position

  while @settled_count() > position {
    _ = @standings.pop()
    @unsettled_drop += rungs_lost(ladder, statuses[@settled_count()])
  }
}

// Charges the error, if any, that an audit found in an unsettled item.
pub fn Tally.charge(edit self, ladder: Ladder, status: Status) {
  @unsettled_drop += rungs_lost(ladder, status)
}

// Past a queued item only errors count, so they can be added up in any order.
pub proof fn standing_is_earned(tally: Tally, ladder: Ladder, statuses: [Status]) {
  require tally.is_current(ladder, statuses)
  claim tally.standing().is_earned_by(ladder, statuses)

  only_errors_count(ladder, statuses, tally.settled(), statuses.size)
}

proof fn only_errors_count(ladder: Ladder, statuses: [Status], gap: Int, end: Int) {
  require 0 <= gap <= end <= statuses.size and (gap == end or statuses[gap] is :queued(_))

  spec drop = statuses[gap..end].sum(status => rungs_lost(ladder, status))
  spec before = rules.earned(ladder.levels, statuses[..gap])
  spec after = rules.earned(ladder.levels, statuses[..end])
  claim after.rung == max(before.rung - drop, 0)
  claim after.clean_run == if drop == 0 { before.clean_run } else { 0 }

  if gap < end { only_errors_count(ladder, statuses, gap, end - 1) }
}

fn rungs_lost(ladder: Ladder, status: Status) -> Size {
  match status {
    :audited(:critical) => ladder.levels.size
    :audited(:minor) => 1
    :audited(:clean) | :queued(_) | :unchecked => 0
  }
}

fn Standing.after(self, ladder: Ladder, status: Status) -> Standing {
  if status is not :audited(:clean) { return @dropped(rungs_lost(ladder, status)) }

  clean_run = @clean_run + 1
  is_promoted = ladder.levels.get(@rung + 1) is some(next) and clean_run >= next.clean_run
  Standing { rung: if is_promoted { @rung + 1 } else { @rung }, clean_run }
}

// An error ends the run, even if the clerk has no rung left to lose.
fn Standing.dropped(self, rungs: Int) -> Standing {
  if rungs == 0 { self } else { Standing { rung: max(@rung - rungs, 0), clean_run: 0 } }
}

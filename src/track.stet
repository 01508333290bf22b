// One clerk's work on one task, in the order it was done, and the level that it has earned.
import cost
import ./draw { Draw }
import ./ladder { Ladder, Level }
import ./rules
import ./status { Status, Verdict }
import ./tally { Tally }

pub type Track { pub readonly ladder: Ladder, pub readonly statuses: List<Status>, tally: Tally }
  claim @tally.is_current(@ladder, @statuses)

pub fn Track.new(take ladder: Ladder) -> Track { Track { ladder, statuses: [], tally: Tally() } }

pub fn Track.level(self) -> read Level {
  claim result == @ladder.levels[rules.earned(@ladder.levels, @statuses).rung]

  proof tally.standing_is_earned(@tally, @ladder, @statuses)
  @ladder.levels[@tally.standing().rung]
}

pub fn Track.clean_run(self) -> Size {
  claim result == rules.earned(@ladder.levels, @statuses).clean_run

  proof tally.standing_is_earned(@tally, @ladder, @statuses)
  @tally.standing().clean_run
}

// Adds a finished item. It's queued if its draw is below the percent that the clerk's level checks.
pub fn Track.finish(edit self, draw: Draw) {
  spec levels = (old @ladder).levels
  spec rung = rules.earned(levels, old @statuses).rung
  spec is_selected = draw < levels[rung].percent
  claim @ladder == old @ladder
  claim @statuses == old @statuses + [if is_selected { :queued(:check) } else { :unchecked }]

  // At full checking, no item goes unchecked.
  claim if rung == 0 { @statuses.last() == :queued(:check) }

  // A long history doesn't slow it down.
  claim cost.steps() <= 7500

  @statuses.push(if draw < @level().percent { :queued(:check) } else { :unchecked })
  @tally.settle(@ladder, @statuses)
}

pub spec fn unchecked_count(statuses: [Status]) -> Int { statuses.count_of(:unchecked) }

// Records the result for the item at this position, whether or not it was queued.
pub fn Track.audit(edit self, position: Size, verdict: Verdict) {
  require position < @statuses.size and @statuses[position] is not :audited(_)

  claim @ladder == old @ladder and @statuses.size == (old @statuses).size
  claim @statuses[position] == :audited(verdict)

  // A critical error recalls exactly the items that the rule names, and nothing else changes.
  claim every other in 0..@statuses.size {
    if other != position {
      if verdict is :critical and rules.is_recalled(old @statuses, position, other) {
        @statuses[other] == :queued(:recheck)
      } else {
        @statuses[other] == (old @statuses)[other]
      }
    }
  }

  // After a critical error, every item that's left unchecked has a clean audit between it and that
  // error to vouch for it.
  claim if verdict is :critical {
    every other in 0..@statuses.size {
      if @statuses[other] is :unchecked {
        any between in other..position { @statuses[between] is :audited(:clean) }
      }
    }
  }

  // However long the clerk's history is, only the items that an audit recalls add to its work.
  claim cost.steps() <= 7500 * (2 + unchecked_count(old @statuses) - unchecked_count(@statuses))

  first_changed = if verdict is :critical { recall_start(@statuses, position) } else { position }
  @tally.unsettle_from(@ladder, @statuses, first_changed)
  @statuses[position] = :audited(verdict)
  @tally.charge(@ladder, :audited(verdict))
  if verdict is :critical { recall_from(edit @statuses, first_changed) }
  @tally.settle(@ladder, @statuses)
}

// The position just after the last clean audit that comes before this item.
fn recall_start(statuses: [Status], position: Size) -> Size {
  previous_clean = statuses[..position].find_last_where(status => status is :audited(:clean))
  (previous_clean else -1) + 1
}

// A recall runs to the latest item, since the clerk kept working while the audit was out.
fn recall_from(edit statuses: [Status], start: Size) {
  for edit status in statuses[start..] {
    if status is :unchecked { status = :queued(:recheck) }
  }
}

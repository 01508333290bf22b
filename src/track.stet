// One clerk's work on one task, in the order it was done, and the level that it has earned.
import cost
import ./draw { Draw }
import ./ladder { Level }
import ./plan { Plan }
import ./rules
import ./status { Status, Verdict }
import ./tally { Tally }

// Tracks share their plan, so that adopting one doesn't copy its levels for each of them.
pub type Track {
  pub readonly plan: Frozen<Plan>,
  pub readonly statuses: List<Status>,
  tally: Tally,
}
  claim @tally.matches(@plan.ladder, @statuses)

pub fn Track.new(take plan: Frozen<Plan>) -> Track { Track { plan, statuses: [], tally: Tally() } }

pub fn Track.level(self) -> read Level {
  claim result == @plan.ladder.levels[rules.earned(@plan.ladder.levels, @statuses).rung]

  @plan.ladder.levels[@tally.summary.standing.rung]
}

pub fn Track.clean_run(self) -> Size {
  claim result == rules.earned(@plan.ladder.levels, @statuses).clean_run

  @tally.summary.standing.clean_run
}

// Adds a finished item. It's queued if its draw is below the percent that the clerk's level checks.
pub fn Track.finish(edit self, draw: Draw) {
  spec levels = (old @plan).ladder.levels
  spec rung = rules.earned(levels, old @statuses).rung
  spec is_selected = draw < levels[rung].percent
  claim @plan == old @plan
  claim @statuses == old @statuses + [if is_selected { :queued(:check) } else { :unchecked }]

  // At full checking, no item goes unchecked.
  claim if rung == 0 { @statuses.last() == :queued(:check) }

  // A long history doesn't slow it down.
  claim cost.steps() <= 7500

  @statuses.push(if draw < @level().percent { :queued(:check) } else { :unchecked })
  @tally.count_newest(@plan.ladder, @statuses)
}

// Works out the clerk's level again, from their first item, by another plan's levels.
pub fn Track.adopt(edit self, take plan: Frozen<Plan>) {
  claim @plan == old plan and @statuses == old @statuses

  if plan.ladder != @plan.ladder {
    @tally.recount(plan.ladder, @statuses, proof_only(@plan.ladder))
  }

  @plan = plan
}

// Takes the item at this position out of the queue, and out of any later recall. If it's already
// audited, its result stands.
pub fn Track.withdraw(edit self, position: Size) {
  require position < @statuses.size

  spec was = (old @statuses)[position]
  claim @plan == old @plan
  claim @statuses
    == (old @statuses).with_item_at(position, if was is :audited(_) { was } else { :withdrawn })

  // It never costs the clerk anything, and gains them nothing unless the item was in the queue.
  spec levels = (old @plan).ladder.levels
  spec before = rules.earned(levels, old @statuses)
  claim rules.earned(levels, @statuses).rung >= before.rung
      and rules.earned(levels, @statuses).clean_run >= before.clean_run by {
    rules.worse_work_never_earns_more(levels, old @statuses, @statuses)
  }

  claim if was is not :queued(_) { rules.earned(levels, @statuses) == before }

  if @statuses[position] is :audited(_) { return }

  @tally.set(@plan.ladder, edit @statuses, position, :withdrawn)
}

pub spec fn unchecked_count(statuses: [Status]) -> Int { statuses.count_of(:unchecked) }

// Records the result for the item at this position, whether or not it was queued.
pub fn Track.audit(edit self, position: Size, verdict: Verdict) {
  require position < @statuses.size and @statuses[position] is not :audited(_)

  claim @plan == old @plan and @statuses.size == (old @statuses).size
  claim @statuses[position] == :audited(verdict)

  // A critical error recalls exactly the items that the rule names, and nothing else changes.
  claim every other in 0..@statuses.size {
    if other != position {
      if verdict is :critical and rules.is_recalled(old @statuses, position, other) {
        @statuses[other] == :queued(:recheck)
      } else {
        @statuses[other] == (old @statuses)[other]
      }
    }
  }

  // After a critical error, every item that's left unchecked has a clean audit between it and that
  // error to vouch for it.
  claim if verdict is :critical {
    every other in 0..@statuses.size {
      if @statuses[other] is :unchecked {
        any between in other..position { @statuses[between] is :audited(:clean) }
      }
    }
  }

  // However long the clerk's history is, only the items that an audit recalls add to its work.
  claim cost.steps() <= 7500 * (2 + unchecked_count(old @statuses) - unchecked_count(@statuses))

  @tally.set(@plan.ladder, edit @statuses, position, :audited(verdict))
  if verdict is not :critical { return }

  // A recall runs to the latest item, since the clerk kept working while the audit was out.
  previous_clean = @tally.last_clean_before(@plan.ladder, @statuses, position) else -1
  spec audited = @statuses
  while @tally.summary.last_unchecked is some(latest) and latest > previous_clean {
    decreases unchecked_count(@statuses)
    invariant @plan == old @plan and @statuses.size == audited.size
    invariant @tally.matches(@plan.ladder, @statuses)
    invariant every at in 0..audited.size {
      @statuses[at] == audited[at]
        or (at > previous_clean
          and audited[at] is :unchecked
          and @statuses[at] == :queued(:recheck))
    }

    @tally.set(@plan.ladder, edit @statuses, latest, :queued(:recheck))
  }
}

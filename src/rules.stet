// The rules for one clerk on one task, stated for proofs. Nothing here runs, and it shares no
// function with the code that's proved to follow it.
import ./ladder { Ladder, Level }
import ./status { Status }

pub spec data Earned { rung: Int, clean_run: Int }

pub spec fn none_queued(statuses: [Status]) -> Bool {
  every status in statuses { status is not :queued(_) }
}

// The level and the clean run that these items have earned, taken in the order they were done.
pub spec fn earned(levels: [Level], statuses: [Status]) -> Earned {
  claim 0 <= result.rung < max(levels.size, 1) and result.clean_run >= 0

  latest = statuses.last() else return Earned { rung: 0, clean_run: 0 }
  earlier = statuses[..statuses.size - 1]
  before = earned(levels, earlier)
  match latest {
    :audited(:critical) => Earned { rung: 0, clean_run: 0 }
    :audited(:minor) => Earned { rung: max(before.rung - 1, 0), clean_run: 0 }
    :audited(:clean) if none_queued(earlier) => {
      next = before.rung + 1
      clean_run = before.clean_run + 1
      reaches_next = next < levels.size and clean_run >= levels[next].clean_run
      Earned { rung: if reaches_next { next } else { before.rung }, clean_run }
    }
    :audited(:clean) | :queued(_) | :unchecked | :withdrawn => before
  }
}

// Whether a critical error in the item at `faulty` recalls the item at `other`. No clean audit lies
// between them if `other` is the later one, so all later unchecked work is recalled.
pub spec fn is_recalled(statuses: [Status], faulty: Int, other: Int) -> Bool {
  require 0 <= faulty < statuses.size and 0 <= other < statuses.size

  statuses[other] is :unchecked
    and every between in other + 1..faulty { statuses[between] is not :audited(:clean) }
}

// Nobody is on lighter checking without the evidence for it. Take the work after any critical error
// (or from the start) and before any audit that's still out (or to the end). It holds as many clean
// audits as the clerk's level needs, and as many as the run that they're credited with.
pub proof fn trust_needs_evidence(ladder: Ladder, statuses: [Status], start: Int, end: Int) {
  require 0 <= start <= statuses.size and 0 <= end <= statuses.size
  require start == 0 or statuses[start - 1] is :audited(:critical)
  require end == statuses.size or statuses[end] is :queued(_)

  spec standing = earned(ladder.levels, statuses)
  spec evidence = statuses[start..max(start, end)].count(status => status is :audited(:clean))
  claim evidence >= ladder.levels[standing.rung].clean_run
  claim evidence >= standing.clean_run

  last = statuses.size - 1
  if start <= last {
    trust_needs_evidence(ladder, statuses[..last], start, min(end, last))
  }
}

// Nobody is held back without cause: a run that's long enough for a level has reached it.
pub proof fn a_long_enough_run_promotes(ladder: Ladder, statuses: [Status]) {
  spec standing = earned(ladder.levels, statuses)
  claim if ladder.levels.get(standing.rung + 1) is some(next) {
    standing.clean_run < next.clean_run
  }

  if statuses.size > 0 {
    a_long_enough_run_promotes(ladder, statuses[..statuses.size - 1])
  }
}

// A run is exactly the clean audits after the last error and before the oldest audit that's out.
pub proof fn a_run_counts_returned_audits(
  levels: [Level],
  statuses: [Status],
  start: Int,
  end: Int,
) {
  require 0 <= start <= statuses.size and 0 <= end <= statuses.size
  require start == 0 or statuses[start - 1] is :audited(:minor) | :audited(:critical)
  require every at in start..statuses.size {
    statuses[at] is not :audited(:minor) | :audited(:critical)
  }

  require none_queued(statuses[..end]) and (end == statuses.size or statuses[end] is :queued(_))

  claim earned(levels, statuses).clean_run
    == statuses[start..max(start, end)].count(status => status is :audited(:clean))

  last = statuses.size - 1
  if start <= last {
    a_run_counts_returned_audits(levels, statuses[..last], start, min(end, last))
  }
}

// A change of plan neither adds to a clerk's run nor takes from it.
pub proof fn a_run_is_the_same_under_any_plan(
  levels: [Level],
  others: [Level],
  statuses: [Status],
) {
  claim earned(levels, statuses).clean_run == earned(others, statuses).clean_run

  if statuses.size > 0 {
    a_run_is_the_same_under_any_plan(levels, others, statuses[..statuses.size - 1])
  }
}

// A slow audit shields nobody. While the item at `gap` is still out, a minor error in the later one
// at `faulty` costs a level and the run at once. trust_needs_evidence covers a critical one.
pub proof fn an_error_never_waits(
  levels: [Level],
  before: [Status],
  after: [Status],
  gap: Int,
  faulty: Int,
) {
  require 0 <= gap < faulty < before.size and after.size == before.size
  require before[gap] is :queued(_)
  require before[faulty] is not :audited(_) and after[faulty] is :audited(:minor)
  require every at in 0..before.size { at == faulty or after[at] == before[at] }

  claim earned(levels, after).rung == max(earned(levels, before).rung - 1, 0)
  claim earned(levels, after).clean_run == 0

  last = before.size - 1
  if faulty < last {
    an_error_never_waits(levels, before[..last], after[..last], gap, faulty)
  }
}

// Whether an item with the status `worse` reflects no better on its clerk than one with `better`.
// An error isn't always worse than an audit that's still out, since it releases the clean audits
// behind it. A withdrawn item is neither better nor worse than an unchecked one.
spec fn is_no_better(worse: Status, better: Status) -> Bool {
  worse == better
    or better is :audited(:clean)
    or (worse is not :audited(_) and better is :unchecked | :withdrawn)
    or (worse is :audited(:critical) and better is :audited(:minor))
}

// A mistake never pays, and a clean audit never costs. However many results are made worse, and
// however many items are recalled, the clerk's level is no lighter and their run is no longer.
pub proof fn worse_work_never_earns_more(levels: [Level], worse: [Status], better: [Status]) {
  require worse.size == better.size
  require every at in 0..worse.size { is_no_better(worse[at], better[at]) }

  claim earned(levels, worse).rung <= earned(levels, better).rung
  claim earned(levels, worse).clean_run <= earned(levels, better).clean_run

  last = worse.size - 1
  if last >= 0 {
    worse_work_never_earns_more(levels, worse[..last], better[..last])
  }
}

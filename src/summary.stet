// What a stretch of one clerk's items comes to. The summaries of two stretches are enough to work
// out the summary of both, so a late audit needn't go through the other items again.
import cost
import ./ladder { Ladder }
import ./rules
import ./status { Status }

// `rung` is the index of the clerk's level in the ladder, so 0 is full checking.
pub data Standing { rung: Size = 0, clean_run: Size = 0 }

pub data Summary {
  size: Size = 0,
  standing: Standing = Standing {},  // what the items earn if no work comes before them
  opening_run: Size = 0,             // the clean audits before the first error or queued item
  rungs_lost: Size = 0,              // what all the errors cost
  has_queued: Bool = false,
  last_clean: Size? = none,
  last_unchecked: Size? = none,
}

pub spec fn Summary.describes(self, ladder: Ladder, statuses: [Status]) -> Bool {
  earned = rules.earned(ladder.levels, statuses)
  @size == statuses.size
    and @standing.rung == earned.rung
    and @standing.clean_run == earned.clean_run
    and @opening_run == opening_run(ladder, statuses)
    and @rungs_lost == total_lost(ladder, statuses)
    and @has_queued == not rules.none_queued(statuses)
    and is_last(@last_clean, statuses, :audited(:clean))
    and is_last(@last_unchecked, statuses, :unchecked)
}

// Whether `found` is the position of the last item that has this status, or none if no item does.
pub spec fn is_last(found: Size?, statuses: [Status], wanted: Status) -> Bool {
  (if found is some(at) { at < statuses.size and statuses[at] == wanted })
    and every later in (found else -1) + 1..statuses.size { statuses[later] != wanted }
}

spec fn total_lost(ladder: Ladder, statuses: [Status]) -> Int {
  claim result >= 0

  statuses.sum(status => rungs_lost(ladder, status))
}

spec fn opening_run(ladder: Ladder, statuses: [Status]) -> Int {
  claim result >= 0

  latest = statuses.last() else return 0
  earlier = statuses[..statuses.size - 1]
  is_open = rules.none_queued(earlier) and total_lost(ladder, earlier) == 0
  opening_run(ladder, earlier) + if is_open and latest is :audited(:clean) { 1 } else { 0 }
}

pub fn Summary.of(ladder: Ladder, statuses: [Status]) -> Summary {
  claim result.describes(ladder, statuses)
  claim cost.steps() <= 150 * statuses.size

  var summary = Summary {}
  for at, status in statuses {
    invariant summary.describes(ladder, statuses[..at])

    item = Summary.of_item(ladder, status)
    summary = summary.followed_by(ladder, item, proof_only(statuses[..at + 1]))
  }

  summary
}

fn Summary.of_item(ladder: Ladder, status: Status) -> Summary {
  claim result.describes(ladder, [status])

  item = Summary { size: 1, rungs_lost: rungs_lost(ladder, status) }
  match status {
    :unchecked => Summary { ..item, last_unchecked: 0 }
    :queued(_) => Summary { ..item, has_queued: true }
    :audited(:minor) | :audited(:critical) | :withdrawn => item
    :audited(:clean) => Summary {
      ..item,
      standing: Standing { rung: rung_for(ladder, 1), clean_run: 1 },
      opening_run: 1,
      last_clean: 0,
    }
  }
}

// `statuses` are the items of both stretches.
pub fn Summary.followed_by(
  self,
  ladder: Ladder,
  later: Summary,
  statuses: ProofOnly<[Status]>,
) -> Summary {
  proved require @size <= statuses.size
  proved require @describes(ladder, statuses[..@size])
  proved require later.describes(ladder, statuses[@size..])
  claim result.describes(ladder, statuses)

  proof stretches_add_up(ladder, statuses, @size, statuses.size)
  is_open = not @has_queued and @rungs_lost == 0
  Summary {
    size: @size + later.size,
    standing: @standing_after(ladder, later),
    opening_run: if is_open { @opening_run + later.opening_run } else { @opening_run },
    rungs_lost: @rungs_lost + later.rungs_lost,
    has_queued: @has_queued or later.has_queued,
    last_clean: if later.last_clean is some(at) { @size + at } else { @last_clean },
    last_unchecked: if later.last_unchecked is some(at) { @size + at } else { @last_unchecked },
  }
}

fn Summary.standing_after(self, ladder: Ladder, later: Summary) -> Standing {
  // Past a queued item only errors count.
  if @has_queued {
    clean_run = if later.rungs_lost == 0 { @standing.clean_run } else { 0 }
    return Standing { rung: max(@standing.rung - later.rungs_lost, 0), clean_run }
  }

  clean_run = @standing.clean_run + later.opening_run
  rung = max(@standing.rung, rung_for(ladder, clean_run))
  if later.rungs_lost == 0 { return Standing { rung, clean_run } }

  // The clerk keeps what the errors leave of that rung, or else what the later items earn alone.
  Standing { ..later.standing, rung: max(rung - later.rungs_lost, later.standing.rung) }
}

// The highest rung that a run of this length reaches.
fn rung_for(ladder: Ladder, clean_run: Size) -> Size {
  claim result == reached(ladder, clean_run)

  ladder.levels.partition_point(level => level.clean_run <= clean_run) - 1
}

fn rungs_lost(ladder: Ladder, status: Status) -> Size {
  match status {
    :audited(:critical) => ladder.levels.size
    :audited(:minor) => 1
    :audited(:clean) | :queued(_) | :unchecked | :withdrawn => 0
  }
}

// The rung that a run of this length has climbed to, one audit at a time.
spec fn reached(ladder: Ladder, clean_run: Int) -> Int {
  claim 0 <= result < ladder.levels.size
  claim every rung in 1..ladder.levels.size {
    (rung <= result) == (ladder.levels[rung].clean_run <= clean_run)
  }

  if clean_run <= 0 { return 0 }

  rung = reached(ladder, clean_run - 1)
  is_promoted = ladder.levels.get(rung + 1) is some(next) and next.clean_run <= clean_run
  if is_promoted { rung + 1 } else { rung }
}

// What the items before `end` earn follows from what those on each side of `split` earn alone.
proof fn stretches_add_up(ladder: Ladder, statuses: [Status], split: Int, end: Int) {
  require 0 <= split <= end <= statuses.size

  spec first = rules.earned(ladder.levels, statuses[..split])
  spec second = rules.earned(ladder.levels, statuses[split..end])
  spec both = rules.earned(ladder.levels, statuses[..end])
  spec is_held = not rules.none_queued(statuses[..split])
  spec opening = if is_held { 0 } else { opening_run(ladder, statuses[split..end]) }
  spec lost = total_lost(ladder, statuses[split..end])
  spec peak = max(first.rung, reached(ladder, first.clean_run + opening))
  claim both.clean_run
    == if lost == 0 { first.clean_run + opening } else if is_held { 0 } else { second.clean_run }
  claim both.rung == max(peak - lost, if is_held { 0 } else { second.rung })
  claim if lost == 0 {
    second.clean_run == opening_run(ladder, statuses[split..end])
      and second.rung == reached(ladder, second.clean_run)
  }

  claim opening_run(ladder, statuses[..end])
    == opening_run(ladder, statuses[..split])
      + if total_lost(ladder, statuses[..split]) == 0 { opening } else { 0 }

  if split < end {
    stretches_add_up(ladder, statuses, split, end - 1)
    rules.a_long_enough_run_promotes(ladder, statuses[..end - 1])
  }
}

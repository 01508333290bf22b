// The sampling levels that the quality lead supplies, from full checking to the lightest.

pub type Percent = Decimal(2)

pub data Level {
  name: Text,
  percent: Percent,  // the share of items that are checked
  clean_run: Int,    // how many clean audits in a row it takes to reach this level
}

pub table Flaw     | message: Str {
  no_full_checking | "the first level must check 100 percent and need a clean run of 0"
  not_lighter      | "a level must check a smaller percent than the one before it"
  checks_nothing   | "a level must check more than 0 percent"
  not_longer       | "a level must need a longer clean run than the one before it"
  blank_name       | "a level needs a name"
  repeated_name    | "two levels have the same name"
}

// `index` is the position in the list of the first level that's wrong, or missing.
pub data InvalidLevel { index: Size, flaw: Flaw }

InvalidLevel is Shown {
  fn text(self) -> Text { "level {@index + 1}: {@flaw.message}" }
}

// Levels that have been validated. A level's index in `levels` is its rung.
pub type Ladder { pub readonly levels: List<Level> } where levels.size > 0
  claim @levels[0].percent == 100 and @levels[0].clean_run == 0
  claim every rung in 1..@levels.size {
    0 < @levels[rung].percent < @levels[rung - 1].percent
      and @levels[rung].clean_run > @levels[rung - 1].clean_run
      and @levels[rung].clean_run > 0
  }

// Full checking comes first. Each level has a name of its own, checks something, and is lighter and
// takes a longer run than the one before it.
spec fn is_valid(levels: [Level]) -> Bool {
  levels.size > 0
    and levels[0].percent == 100
    and levels[0].clean_run == 0
    and (every level in levels { not level.name.is_blank() and level.percent > 0 })
    and every later in 1..levels.size {
      levels[later].percent < levels[later - 1].percent
        and levels[later].clean_run > levels[later - 1].clean_run
        and every earlier in 0..later { levels[earlier].name != levels[later].name }
    }
}

pub fn Ladder.new(take levels: List<Level>) -> Ladder fails InvalidLevel {
  claim succeeds == is_valid(old levels)
  claim if succeeds { result.levels == old levels }

  if levels.is_empty() { fail InvalidLevel { index: 0, flaw: :no_full_checking } }
  for index, level in levels {
    if find_flaw(level, levels[..index]) is some(flaw) { fail InvalidLevel { index, flaw } }
  }

  Ladder { levels }
}

fn find_flaw(level: Level, earlier: [Level]) -> Flaw? {
  if level.name.is_blank() { return :blank_name }
  if earlier.any(other => other.name == level.name) { return :repeated_name }

  // With nothing audited, an error could never bring a clerk back down.
  if level.percent <= 0 { return :checks_nothing }

  if earlier.last() is some(previous) {
    if level.percent >= previous.percent { return :not_lighter }
    if level.clean_run <= previous.clean_run { return :not_longer }
  } else if level.percent != 100 or level.clean_run != 0 {
    return :no_full_checking
  }

  none
}

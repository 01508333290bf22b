const full = Level { name: "full", percent: 100, clean_run: 0 }
const half = Level { name: "half", percent: 50, clean_run: 2 }

test "full checking may stand alone, or be followed by lighter levels" {
  light = Level { name: "light", percent: 0.01, clean_run: 3 }
  expect Ladder([full]).levels == [full]
  expect Ladder([full, half, light]).levels == [full, half, light]
}

test "the first level is full checking" {
  expect Ladder([]) fails InvalidLevel { index: 0, flaw: :no_full_checking }

  first = each(
    Level { ..full, percent: 99.99 },
    Level { ..full, percent: 100.01 },
    Level { ..full, clean_run: 1 },
    Level { ..full, clean_run: -1 },
  )
  expect Ladder([first, half]) fails InvalidLevel { index: 0, flaw: :no_full_checking }
}

fn flaw_after_half(take name: Text, percent: Percent, clean_run: Int) -> Flaw? {
  _ = Ladder([full, half, Level { name, percent, clean_run }]) catch invalid {
    expect invalid.index == 2
    return invalid.flaw
  }

  none
}

test "each later level is lighter and takes a longer run" {
  expect flaw_after_half("light", 49.99, 3) is none
  expect flaw_after_half("light", 50, 3) == :not_lighter
  expect flaw_after_half("light", 0, 3) == :checks_nothing
  expect flaw_after_half("light", -5, 3) == :checks_nothing
  expect flaw_after_half("light", 10, 2) == :not_longer
}

test "each level has a name of its own" {
  expect flaw_after_half(" ", 10, 3) == :blank_name
  expect flaw_after_half("full", 10, 3) == :repeated_name
}

test "a refusal counts the levels from 1" {
  expect "{InvalidLevel { index: 1, flaw: :blank_name }}" == "level 2: a level needs a name"
}

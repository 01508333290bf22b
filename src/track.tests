import ./ladder { Ladder }

fn plan_of(take levels: List<Level>) -> Frozen<Plan> {
  Frozen.of(Plan { ladder: Ladder(levels), seed: "cebu" })
}

fn new_track() -> Track {
  Track(plan_of([
    Level { name: "full", percent: 100, clean_run: 0 },
    Level { name: "half", percent: 50, clean_run: 2 },
    Level { name: "light", percent: 10, clean_run: 4 },
  ]))
}

// Finishes an item for each letter. Every level selects an `s`, and only full checking selects a
// `-`. A `c`, `m` or `x` is selected, and at once audited as clean, minor or critical. A `w` is
// selected, and at once withdrawn.
fn Track.work(edit self, letters: Str) {
  for letter in letters.chars {
    @finish(if letter == '-' { 99.99 } else { 0 })
    position = @statuses.size - 1
    if letter == 'c' { @audit(position, :clean) }
    if letter == 'm' { @audit(position, :minor) }
    if letter == 'x' { @audit(position, :critical) }
    if letter == 'w' { @withdraw(position) }
  }
}

fn track_after(letters: Str) -> Track {
  var track = new_track()
  track.work(letters)
  track
}

fn Track.summary(self) -> Text { "{@level().name} {@clean_run()}" }

test "a clerk starts at full checking, where even the highest draw is selected" {
  expect new_track().summary() == "full 0"
  expect track_after("-").statuses == [:queued(:check)]
}

test "a draw is selected only if it's below the level's percent" {
  var track = track_after("cc")
  track.finish(49.99)
  track.finish(50)
  expect track.statuses[2..] == [:queued(:check), :unchecked]
}

test "a clerk is promoted when the run reaches a level's length" {
  expect track_after("c").summary() == "full 1"
  expect track_after("cc").summary() == "half 2"
  expect track_after("ccc").summary() == "half 3"
  expect track_after("cccc").summary() == "light 4"
  expect track_after("ccccc").summary() == "light 5"
}

test "an unchecked item neither adds to a run nor ends it" {
  expect track_after("cc---").summary() == "half 2"
  expect track_after("cc-c-c").summary() == "light 4"
}

test "a minor error costs one level, which takes its whole run to earn again" {
  expect track_after("cm").summary() == "full 0"
  expect track_after("ccccm").summary() == "half 0"
  expect track_after("ccccmm").summary() == "full 0"
  expect track_after("ccccmccc").summary() == "half 3"
  expect track_after("ccccmcccc").summary() == "light 4"
}

test "a critical error sends a clerk back to full checking" {
  expect track_after("ccccx").summary() == "full 0"
  expect track_after("ccccxcc").summary() == "half 2"
}

test "an audit that's still out holds back the clean ones after it" {
  var track = track_after("cscc")
  expect track.summary() == "full 1"
  track.audit(1, :clean)
  expect track.summary() == "light 4"
}

test "an error counts at once, even behind an audit that's still out" {
  expect track_after("ccccsm").summary() == "half 0"
  expect track_after("ccccsmcccc").summary() == "half 0"
  expect track_after("ccccsx").summary() == "full 0"
}

test "an error that has already counted isn't charged again when the gap before it is filled" {
  var track = track_after("ccccsm")
  track.audit(4, :clean)
  expect track.summary() == "half 0"
}

test "a late error takes its place in the order of the work" {
  var track = track_after("cscc")
  track.audit(1, each(:minor, :critical))
  expect track.summary() == "half 2"
}

test "an audit that nobody asked for counts like any other" {
  var praised = track_after("cc-c"), faulted = track_after("cc-cc")
  praised.audit(2, :clean)
  faulted.audit(2, :minor)
  expect praised.summary() == "light 4"
  expect faulted.summary() == "half 2"
}

// Shows the items in the letters that `work` takes, with `r` for one that was recalled.
fn Track.letters(self) -> Text { @statuses.map(letter_of).join("") }

table letter_of(status: Status) -> Str {
  :unchecked          => "-"
  :queued(:check)     => "s"
  :queued(:recheck)   => "r"
  :audited(:clean)    => "c"
  :audited(:minor)    => "m"
  :audited(:critical) => "x"
  :withdrawn          => "w"
}

test "a critical error recalls the unchecked items since the previous clean audit" {
  expect track_after("cc--c--x").letters() == "cc--crrx"
  expect track_after("cc--cx").letters() == "cc--cx"
  expect track_after("x").letters() == "x"
}

test "a minor error recalls nothing, and doesn't stop a recall" {
  expect track_after("cccc-m-").letters() == "cccc-m-"
  expect track_after("cccc-m-x").letters() == "ccccrmrx"
}

test "a recall passes an audit that's still out, and stands if that comes back clean" {
  var track = track_after("cc-s-x")
  expect track.letters() == "ccrsrx"
  track.audit(3, :clean)
  expect track.letters() == "ccrcrx"
}

test "a late critical error also recalls what was done while its audit was out" {
  var track = track_after("cc-c-s-c-")
  track.audit(5, :critical)
  expect track.letters() == "cc-crxrcr"
  expect track.summary() == "full 0"
}

test "a critical error in an unchecked item recalls the ones around it" {
  var track = track_after("cc-c---")
  track.audit(5, :critical)
  expect track.letters() == "cc-crxr"
}

test "a second critical error can reach further back, and leaves the first recall as it is" {
  var track = track_after("cc-s-c-x")
  expect track.letters() == "cc-s-crx"
  track.audit(3, :critical)
  expect track.letters() == "ccrxrcrx"
}

test "a clerk stays at full checking until the recalled items are audited" {
  var track = track_after("cc-xcc")
  expect track.summary() == "full 0"
  track.audit(2, :clean)
  expect track.summary() == "half 2"
}

// Adopts a plan whose lighter levels, "first", "second" and so on, take these runs.
fn Track.adopt_runs(edit self, runs: [Int]) {
  var levels: List<Level> = [Level { name: "full", percent: 100, clean_run: 0 }]
  for index, clean_run in runs {
    name = ["first", "second", "third"][index]
    levels.push(Level { name, percent: levels[index].percent - 10, clean_run })
  }

  @adopt(plan_of(levels))
}

fn summary_under(runs: [Int], letters: Str) -> Text {
  var track = track_after(letters)
  track.adopt_runs(runs)
  expect track.statuses == track_after(letters).statuses
  track.summary()
}

test "another plan may promote or demote a clerk at once, and leaves their run as it is" {
  expect summary_under([1, 2, 3], "ccc-") == "third 3"
  expect summary_under([3], "ccc-") == "first 3"
  expect summary_under([4], "ccc-") == "full 3"
  expect summary_under([], "ccc-") == "full 3"
}

test "past errors cost the levels of the plan that's now in force" {
  expect summary_under([1, 2, 3], "ccccm") == "second 0"
  expect summary_under([4], "ccccm") == "full 0"
  expect summary_under([1, 2, 3], "ccccx") == "full 0"
}

test "an audit that was out at an adoption still holds back the run, and then counts" {
  var track = track_after("c".repeat(20) + "s" + "c".repeat(50))
  track.adopt_runs([20, 21, 71])
  expect track.summary() == "first 20"
  track.audit(20, :clean)
  expect track.summary() == "third 71"
}

test "a recall reaches across adoptions" {
  var track = track_after("cc-")
  track.adopt_runs([1])
  track.work("-")
  track.adopt_runs([])
  track.work("-x")
  expect track.letters() == "ccrrsx"
}

test "a withdrawal releases the clean audits that its item held back, up to the next that's out" {
  var track = track_after("csccsc")
  track.withdraw(1)
  expect track.letters() == "cwccsc" and track.summary() == "half 3"
  track.withdraw(4)
  expect track.summary() == "light 4"
}

test "a withdrawn item neither adds to a run nor ends it" {
  expect track_after("www").summary() == "full 0"
  expect track_after("cwcwwc").summary() == "half 3"
}

test "an unchecked or a recalled item can be withdrawn too, and twice is the same as once" {
  var track = track_after("cc--xcc")
  track.withdraw(2)
  track.withdraw(2)
  expect track.letters() == "ccwrxcc" and track.summary() == "full 0"
  track.withdraw(3)
  track.work("--")
  track.withdraw(7)
  expect track.letters() == "ccwwxccw-" and track.summary() == "half 2"
}

test "a recall passes over a withdrawn item, and carries on beyond it" {
  var track = track_after("cc-w-s-w-")
  track.audit(5, :critical)
  expect track.letters() == "ccrwrxrwr"
}

test "a result counts as usual, whether it comes before its item's withdrawal or after" {
  (verdict, letters, summary) = each(
    (Verdict.clean, "cccc-c-", "light 5"),
    (Verdict.minor, "cccc-m-", "half 0"),
    (Verdict.critical, "ccccrxr", "full 0"),
  )
  var track = track_after("cccc-s-")
  if each(false, true) { track.withdraw(5) }
  track.audit(5, verdict)
  if each(false, true) { track.withdraw(5) }
  expect track.letters() == letters and track.summary() == summary
}

test "a withdrawn item's clean audit stops a recall, as any other does" {
  var track = track_after("cc-w-")
  track.audit(3, :clean)
  track.work("x")
  expect track.letters() == "cc-crx"
}

test "a withdrawn item holds nothing back under another plan either" {
  expect summary_under([1, 2, 3], "cwcwc") == "third 3"
}

fn new_track() -> Track {
  Track(Ladder([
    Level { name: "full", percent: 100, clean_run: 0 },
    Level { name: "half", percent: 50, clean_run: 2 },
    Level { name: "light", percent: 10, clean_run: 4 },
  ]))
}

// Finishes an item for each letter. Every level selects an `s`, and only full checking selects a
// `-`. A `c`, `m` or `x` is selected, and at once audited as clean, minor or critical.
fn Track.work(edit self, letters: Str) {
  for letter in letters.chars {
    @finish(if letter == '-' { 99.99 } else { 0 })
    position = @statuses.size - 1
    if letter == 'c' { @audit(position, :clean) }
    if letter == 'm' { @audit(position, :minor) }
    if letter == 'x' { @audit(position, :critical) }
  }
}

fn track_after(letters: Str) -> Track {
  var track = new_track()
  track.work(letters)
  track
}

fn Track.summary(self) -> Text { "{@level().name} {@clean_run()}" }

test "a clerk starts at full checking, where even the highest draw is selected" {
  expect new_track().summary() == "full 0"
  expect track_after("-").statuses == [:queued(:check)]
}

test "a draw is selected only if it's below the level's percent" {
  var track = track_after("cc")
  track.finish(49.99)
  track.finish(50)
  expect track.statuses[2..] == [:queued(:check), :unchecked]
}

test "a clerk is promoted when the run reaches a level's length" {
  expect track_after("c").summary() == "full 1"
  expect track_after("cc").summary() == "half 2"
  expect track_after("ccc").summary() == "half 3"
  expect track_after("cccc").summary() == "light 4"
  expect track_after("ccccc").summary() == "light 5"
}

test "an unchecked item neither adds to a run nor ends it" {
  expect track_after("cc---").summary() == "half 2"
  expect track_after("cc-c-c").summary() == "light 4"
}

test "a minor error costs one level, which takes its whole run to earn again" {
  expect track_after("cm").summary() == "full 0"
  expect track_after("ccccm").summary() == "half 0"
  expect track_after("ccccmm").summary() == "full 0"
  expect track_after("ccccmccc").summary() == "half 3"
  expect track_after("ccccmcccc").summary() == "light 4"
}

test "a critical error sends a clerk back to full checking" {
  expect track_after("ccccx").summary() == "full 0"
  expect track_after("ccccxcc").summary() == "half 2"
}

test "an audit that's still out holds back the clean ones after it" {
  var track = track_after("cscc")
  expect track.summary() == "full 1"
  track.audit(1, :clean)
  expect track.summary() == "light 4"
}

test "an error counts at once, even behind an audit that's still out" {
  expect track_after("ccccsm").summary() == "half 0"
  expect track_after("ccccsmcccc").summary() == "half 0"
  expect track_after("ccccsx").summary() == "full 0"
}

test "an error that has already counted isn't charged again when the gap before it is filled" {
  var track = track_after("ccccsm")
  track.audit(4, :clean)
  expect track.summary() == "half 0"
}

test "a late error takes its place in the order of the work" {
  var track = track_after("cscc")
  track.audit(1, each(:minor, :critical))
  expect track.summary() == "half 2"
}

test "an audit that nobody asked for counts like any other" {
  var praised = track_after("cc-c"), faulted = track_after("cc-cc")
  praised.audit(2, :clean)
  faulted.audit(2, :minor)
  expect praised.summary() == "light 4"
  expect faulted.summary() == "half 2"
}

// These tests run the real main on a simulated machine. The helpers that several groups share come
// first, and then the tests, in a group for each rule.
import sha256
import shlex
import server/scenarios { CommandResult, run_command, start_command }

with scenarios

// Plays a scene on a machine that has these two files, as levels.csv and log.csv.
fn with_files(levels: [u8], log: [u8], scene: fn()) {
  scenarios.run(main, autostart: false, files: [("levels.csv", levels), ("log.csv", log)], scene)
}

fn run_report(command: Str, levels: [u8], log: [u8], option: Str = "--seed cebu") -> CommandResult {
  var outcome = CommandResult {}
  with_files(levels, log, () => {
    outcome = run_command("{command} levels.csv log.csv {option}")
  })

  outcome
}

fn printed(lines: [Str]) -> CommandResult { CommandResult { stdout: file_of(lines) } }

fn refused(message: Str) -> CommandResult {
  CommandResult { exit_code: 1, stderr: "sampling: {message}\n" }
}

fn file_of(lines: [Str]) -> Text { lines.join("\n") + "\n" }

fn log_of(lines: [Str]) -> Text { file_of(["event,item,clerk,task,result"] + lines) }

const reduced_after_one = "level,percent,clean_run\nfull,100,0\nreduced,12.5,1\n"
const light_after_two = "level,percent,clean_run\nfull,100,0\nlight,10,2\n"

// Two plans. jan has the levels of light_after_two, and feb's light level has these numbers.
fn jan_and_feb(percent: Int, clean_run: Int) -> Text {
  """
    plan,level,percent,clean_run
    jan,full,100,0
    jan,light,10,2
    feb,full,100,0
    feb,light,{percent},{clean_run}

    """
}

// Adds a last column to a file. The first cell is its heading.
fn with_column(file: Str, cells: [Str]) -> Text {
  var text = ""
  for index, line in file.lines() { text.add("{line},{cells[index]}\n") }
  text
}

// Ana earns light with two clean audits, on lines 2 to 5, and these lines follow.
fn log_after_promotion(lines: [Str]) -> Text {
  promotion: List<Str> = [
    "finished,A1,Ana,totals,",
    "audited,A1,,,clean",
    "finished,A2,Ana,totals,",
    "audited,A2,,,clean",
  ]
  log_of(promotion + lines)
}

// A log with a note column, in which these lines follow Ana's promotion.
fn noted_log_of(lines: [Str]) -> Text {
  with_column(log_after_promotion([]), ["note", "", "", "", ""]) + file_of(lines)
}

// With the seed "cebu", "reduced" selects the item e, and passes over b and c.
const short_log = """
  event,item,clerk,task,result
  finished,a,Ana,totals,
  audited,a,,,clean
  finished,b,Ana,totals,
  finished,d,"Uy, Ben",totals,
  finished,e,Ana,totals,
  finished,c,Ana,totals,

  """

// ---- The README's examples ----

const example_levels: [u8] = embed "../example/levels.csv"
const example_log: [u8] = embed "../example/log.csv"

test "the README's example prints what the README shows" {
  expect run_report("levels", example_levels, example_log) == printed([
    "clerk,task,level,percent,clean_run",
    "Ana,totals,full,100,0",
    "Ana,vendors,full,100,0",
    "Ben,totals,reduced,25,2",
  ])
  expect run_report("queue", example_levels, example_log) == printed([
    "item,clerk,task,action",
    "INV-103,Ana,totals,recheck",
    "INV-106,Ana,totals,recheck",
    "INV-108,Ana,vendors,check",
  ])
}

const example_withdrawal: [u8] = embed "../example/withdrawal.csv"

test "the README's withdrawal prints what the README shows" {
  expect run_report("levels", example_levels, example_withdrawal)
    == printed(["clerk,task,level,percent,clean_run", "Ana,totals,reduced,25,2"])
  expect run_report("queue", example_levels, example_withdrawal)
    == printed(["item,clerk,task,action", "INV-106,Ana,totals,check"])
}

const example_plans: [u8] = embed "../example/plans.csv"
const example_change: [u8] = embed "../example/change.csv"

test "the README's change of plan prints what the README shows" {
  expect run_report("levels", example_plans, example_change) == printed([
    "clerk,task,level,percent,clean_run,plan",
    "Ana,totals,full,100,2,feb",
    "Ana,vendors,full,100,0,jan",
  ])
  expect run_report("queue", example_plans, example_change) == printed([
    "item,clerk,task,action",
    "INV-104,Ana,totals,check",
    "INV-105,Ana,vendors,check",
  ])
}

// ---- Results and recalls ----

test "the levels and the queue, before and after a late critical error" {
  expect run_report("levels", reduced_after_one, short_log) == printed([
    "clerk,task,level,percent,clean_run",
    "Ana,totals,reduced,12.5,1",
    `"Uy, Ben",totals,full,100,0`,
  ])
  expect run_report("queue", reduced_after_one, short_log)
    == printed(["item,clerk,task,action", `d,"Uy, Ben",totals,check`, "e,Ana,totals,check"])

  log = "{short_log}audited,e,,,critical\n"
  expect run_report("levels", reduced_after_one, log) == printed([
    "clerk,task,level,percent,clean_run",
    "Ana,totals,full,100,0",
    `"Uy, Ben",totals,full,100,0`,
  ])
  expect run_report("queue", reduced_after_one, log) == printed([
    "item,clerk,task,action",
    "b,Ana,totals,recheck",
    `d,"Uy, Ben",totals,check`,
    "c,Ana,totals,recheck",
  ])
}

test "a minor error costs one level, and a late critical one may cost none" {
  levels = file_of(["level,percent,clean_run", "full,100.00,0", "reduced,12.50,1", "light,.05,3.0"])
  log = log_of([
    "finished,B1,Ben,totals,",
    "finished,B2,Ben,totals,",
    "finished,B3,Ben,totals,",
    "finished,B4,Ben,totals,",
    "audited,B1,,,clean",
    "audited,B2,,,clean",
    "audited,B3,,,clean",
    "audited,B4,,,minor",
    "finished,A1,Ana,totals,",
    "finished,A2,Ana,totals,",
    "finished,A3,Ana,totals,",
    "finished,A4,Ana,totals,",
    "audited,A2,,,clean",
    "audited,A3,,,clean",
    "audited,A4,,,clean",
    "audited,A1,,,critical",
  ])
  expect run_report("levels", levels, log) == printed([
    "clerk,task,level,percent,clean_run",
    "Ana,totals,light,0.05,3",
    "Ben,totals,reduced,12.5,0",
  ])
}

test "a recall starts after the nearest earlier clean audit, and runs past a later one" {
  log = log_after_promotion([
    "finished,A3,Ana,totals,",
    "finished,A4,Ana,totals,",
    "audited,A4,Ana,,clean",
    "finished,A5,Ana,totals,",
    "finished,A9,Ana,totals,",
    "finished,B1,Ana,vendors,",
    "finished,A6,Ana,totals,",
    "finished,A7,Ana,totals,",
    "finished,A8,Ana,totals,",
    "finished,A12,Ana,totals,",
    "audited,A8,Ana,,clean",
    "audited,A6,Ana,,critical",
  ])
  expect run_report("queue", light_after_two, log) == printed([
    "item,clerk,task,action",
    "A5,Ana,totals,recheck",
    "A9,Ana,totals,check",
    "B1,Ana,vendors,check",
    "A7,Ana,totals,recheck",
    "A12,Ana,totals,recheck",
  ])
}

// ---- The seed ----

// Promotes Ana, has her finish the items 1 to 40, and lists those in the queue.
fn sampled_with(seed: Str, levels: Str = reduced_after_one) -> Text {
  var log = log_of(["finished,a,Ana,totals,", "audited,a,,,clean"])
  for item in 1..=40 { log.add("finished,{item},Ana,totals,\n") }

  outcome = run_report("queue", levels, log, shlex.join(["--seed={seed}"]))
  expect outcome.exit_code == 0
  outcome.stdout.lines()[1..].map(line => line.trim_suffix(",Ana,totals,check")).join(" ")
}

// These were worked out with another implementation of SHA-256.
test "the seed decides the sample, down to its case and its spaces" {
  expect sampled_with("cebu") == "2 6 10 12 24 34"
  expect sampled_with("mactan") == "4 23 26"
  expect sampled_with("Cebu") == "1 5 31 36"
  expect sampled_with(" cebu ") == "3 10 14 20 26 29 34 39"
  expect sampled_with("Niño 2027") == "10 33"
}

// A command line can't hold a NUL.
type SeedArgument = Text where not it.is_blank() and not it.has(0)

test "any seed selects the items that the README's formula gives" (seed: SeedArgument) {
  var selected = List<Text>()
  for item in 1..=40 {
    var ticket = 0
    for byte in sha256.sha256("{seed}:{item}")[..8] { ticket = (ticket * 256 + byte) % 10_000 }
    if ticket < 1250 { selected.push("{item}") }
  }

  expect sampled_with(seed) == selected.join(" ")
}

test "the seed also decides the levels, since a sampled item holds back a run" {
  log = """
    event,item,clerk,task,result
    finished,a,Ana,totals,
    audited,a,,,clean
    finished,4,Ana,totals,
    finished,b,Ana,totals,
    audited,b,Ana,,clean
    """
  expect run_report("levels", reduced_after_one, log, "--seed cebu")
    == printed(["clerk,task,level,percent,clean_run", "Ana,totals,reduced,12.5,2"])
  expect run_report("levels", reduced_after_one, log, "--seed mactan")
    == printed(["clerk,task,level,percent,clean_run", "Ana,totals,reduced,12.5,1"])
}

// ---- Spot checks ----

const spot_check_rule = "this item isn't in the queue, and a spot check must name its clerk"

test "a result for Ben's B4 that's typed as A4 can't cancel Ana's recall" {
  log = log_after_promotion([
    "finished,A3,Ana,totals,",
    "finished,A4,Ana,totals,",
    "finished,A5,Ana,totals,",
    "finished,B4,Ben,totals,",
    "audited,A4,,{each("", "totals")},{each("clean", "minor", "critical")}",
    "audited,A5,Ana,,critical",
  ])
  expect run_report(each("levels", "queue"), light_after_two, log)
    == refused("log.csv: line 10: {spot_check_rule}")
}

test "a spot check with no clerk is refused, whatever a later line does to its item" {
  later = each("withdrawn,A3,,,", "audited,A4,Ana,,critical", "finished,A5,Ana,totals,")
  log = log_after_promotion([
    "finished,A3,Ana,totals,",
    "finished,A4,Ana,totals,",
    "audited,A3,,,{each("clean", "critical")}",
    later,
  ])
  expect run_report("queue", light_after_two, log) == refused("log.csv: line 8: {spot_check_rule}")
}

test "an audit needn't name the clerk of an item that's recalled or withdrawn" {
  log = noted_log_of([
    "finished,A3,Ana,totals,,",
    "finished,A4,Ana,totals,,",
    "finished,A5,Ana,totals,,",
    "finished,A6,Ana,totals,,",
    `finished,A7,Ana,totals,,""""`,
    "finished,A8,Ana,totals,,",
    "withdrawn,A4,,,,",
    `audited,A6,Ana,,critical,"wrong total, 12"" pipe"`,
    "withdrawn,A5,,,,",
    "audited,A5,,,clean,",
    "audited,A8,,,minor,",
  ])
  expect run_report("queue", light_after_two, log.replace("\n", "\r\n"))
    == printed(["item,clerk,task,action", "A3,Ana,totals,recheck", "A7,Ana,totals,recheck"])
}

test "a second audit that names another clerk is refused for the clerk" {
  log = log_of([
    "finished,A1,Ana,totals,",
    "audited,A1,,,clean",
    "audited,A1,Ben,,minor",
  ])
  expect run_report("queue", light_after_two, log)
    == refused("log.csv: line 4: this item was finished by another clerk or on another task")
}

// ---- Withdrawals ----

test "a withdrawal releases the clean audits that it held back" {
  log = log_of([
    "finished,A1,Ana,totals,",
    "finished,A2,Ana,totals,",
    "finished,A3,Ana,totals,",
    "audited,A2,,,clean",
    "audited,A3,,,clean",
    "withdrawn,A1,,,",
  ])
  expect run_report("levels", light_after_two, log)
    == printed(["clerk,task,level,percent,clean_run", "Ana,totals,light,10,2"])
}

test "a promotion by a withdrawal applies only to the items that are finished after it" {
  log = log_of([
    "finished,A1,Ana,totals,",
    "finished,A2,Ana,totals,",
    "finished,A3,Ana,totals,",
    "finished,A4,Ana,totals,",
    "audited,A2,,,clean",
    "audited,A3,,,clean",
    "withdrawn,A1,,,",
    "finished,A5,Ana,totals,",
    "finished,A9,Ana,totals,",
  ])
  expect run_report("queue", light_after_two, log)
    == printed(["item,clerk,task,action", "A4,Ana,totals,check", "A9,Ana,totals,check"])
}

test "a withdrawal leaves the run and the clerk's row alone, even if it's repeated" {
  log = log_of([
    "finished,A1,Ana,totals,",
    "audited,A1,,,clean",
    "finished,A2,Ana,totals,",
    "withdrawn,A2,Ana,totals,",
    "withdrawn,A2,,,",
    "finished,A3,Ana,totals,",
    "audited,A3,,,clean",
    "finished,B1,Ben,vendors,",
    "withdrawn,B1,Ben,,",
  ])
  expect run_report("levels", light_after_two, log) == printed([
    "clerk,task,level,percent,clean_run", "Ana,totals,light,10,2", "Ben,vendors,full,100,0",
  ])
}

test "a recall passes over a withdrawn item, and a recalled item can be withdrawn" {
  log = log_after_promotion([
    "finished,A3,Ana,totals,",
    "finished,A4,Ana,totals,",
    "finished,A5,Ana,totals,",
    "finished,A6,Ana,totals,",
    "finished,A7,Ana,totals,",
    "withdrawn,A4,,,",
    "audited,A6,Ana,,critical",
    "withdrawn,A5,,,",
  ])
  expect run_report("queue", light_after_two, log)
    == printed(["item,clerk,task,action", "A3,Ana,totals,recheck", "A7,Ana,totals,recheck"])
}

test "a withdrawn item's clean audit counts whenever it comes, and across an adoption" {
  plans = jan_and_feb(percent: 20, clean_run: 3)
  log = log_of([
    "finished,A1,Ana,totals,",
    "finished,A2,Ana,totals,",
    "finished,A3,Ana,totals,",
    "finished,A4,Ana,totals,",
    "audited,A1,,,clean",
    "withdrawn,A1,,,",
    "withdrawn,A2,,,",
    "withdrawn,A3,,,",
    "adopted,feb,,,",
    "audited,A4,,,clean",
    "audited,A2,,,clean",
  ])
  expect run_report("levels", plans, log)
    == printed(["clerk,task,level,percent,clean_run,plan", "Ana,totals,light,20,3,feb"])
}

test "a critical error in a withdrawn item still demotes its clerk, and recalls their other work" {
  withdrawal = "withdrawn,A4,,,"
  (earlier, later) =
    each((withdrawal, "audited,A4,,,critical"), ("audited,A4,Ana,,critical", withdrawal))
  log = log_after_promotion(["finished,A3,Ana,totals,", "finished,A4,Ana,totals,", earlier, later])
  expect run_report("levels", light_after_two, log)
    == printed(["clerk,task,level,percent,clean_run", "Ana,totals,full,100,0"])
  expect run_report("queue", light_after_two, log)
    == printed(["item,clerk,task,action", "A3,Ana,totals,recheck"])
}

test "after a critical error in a withdrawn item, its clerk's next item is checked" {
  log = log_after_promotion([
    "finished,A3,Ana,totals,",
    "finished,A4,Ana,totals,",
    "withdrawn,A4,,,",
    "audited,A4,,,critical",
    "finished,A6,Ana,totals,",
  ])
  expect run_report("queue", light_after_two, log)
    == printed(["item,clerk,task,action", "A3,Ana,totals,recheck", "A6,Ana,totals,check"])
}

test "a withdrawal of an item that no earlier line finished is refused" {
  log = log_of([
    "finished,A1,Ana,totals,",
    "withdrawn,A2,,,",
    "finished,A2,Ana,totals,",
  ])
  expect run_report("queue", light_after_two, log)
    == refused("log.csv: line 3: this item hasn't been finished")
}

test "a withdrawn item's id stays taken" {
  log = log_of([
    "finished,A1,Ana,totals,",
    "withdrawn,A1,,,",
    "finished,A1,Ana,totals,",
  ])
  expect run_report("queue", light_after_two, log)
    == refused("log.csv: line 4: this item has already been finished")
}

test "a withdrawal that names another clerk is refused" {
  log = log_of([
    "finished,A1,Ana,totals,",
    "finished,B1,Ben,totals,",
    "withdrawn,B1,Ben,,",
    "withdrawn,A1,Ben,,",
  ])
  expect run_report("queue", light_after_two, log)
    == refused("log.csv: line 5: this item was finished by another clerk or on another task")
}

test "a withdrawal that has a result is refused" {
  log = log_of(["finished,A1,Ana,totals,", "withdrawn,A1,,,clean"])
  expect run_report(each("levels", "queue"), light_after_two, log)
    == refused("log.csv: line 3: a withdrawal can't have a result")
}

// ---- Adopting a plan ----

test "a higher percent applies only to the items that are finished after it's adopted" {
  plans = jan_and_feb(percent: 20, clean_run: 2)
  log = log_of([
    "finished,A1,Ana,totals,",
    "audited,A1,,,clean",
    "finished,A3,Ana,totals,",
    "audited,A3,,,clean",
    "finished,A5,Ana,totals,",
    "adopted,feb,,,",
    "finished,A12,Ana,totals,",
    "finished,A4,Ana,totals,",
  ])
  expect run_report("queue", plans, log) == printed([
    "item,clerk,task,action",
    "A12,Ana,totals,check",
  ])
}

test "a plan for one task sets its clerks' levels by their audits, and not by the levels' names" {
  plans = file_of([
    "plan,level,percent,clean_run",
    "usual,full,100,0",
    "strict,full,100,0",
    "strict,reduced,50,2",
    "usual,light,10,2",
    "strict,light,20,4",
  ])
  log = log_after_promotion([
    "finished,A3,Ana,totals,",
    "audited,A3,Ana,,clean",
    "finished,A4,Ana,vendors,",
    "audited,A4,,,clean",
    "finished,A5,Ana,vendors,",
    "audited,A5,,,clean",
    "adopted,strict,,totals,",
    "finished,B1,Ben,totals,",
  ])
  expect run_report("levels", plans, log) == printed([
    "clerk,task,level,percent,clean_run,plan",
    "Ana,totals,reduced,50,3,strict",
    "Ana,vendors,light,10,2,usual",
    "Ben,totals,full,100,0,strict",
  ])
}

test "a plan for every task replaces a task's own, and covers a task not yet seen" {
  plans = file_of([
    "plan,level,percent,clean_run",
    "slow,full,100,0",
    "slow,light,10,5",
    "all,full,100,0",
    "quick,full,100,0",
    "quick,reduced,50,1",
    "quick,light,10,3",
  ])
  log = log_of([
    "finished,A1,Ana,totals,",
    "audited,A1,,,clean",
    "finished,A2,Ana,totals,",
    "audited,A2,,,clean",
    "finished,A3,Ana,totals,",
    "audited,A3,,,clean",
    "finished,A4,Ana,totals,",
    "audited,A4,,,minor",
    "finished,B1,Ben,vendors,",
    "finished,B2,Ben,vendors,",
    "audited,B2,,,clean",
    "adopted,all,,vendors,",
    "adopted,quick,,,",
    "finished,B3,Ben,dates,",
    "audited,B3,,,clean",
  ])
  expect run_report("levels", plans, log) == printed([
    "clerk,task,level,percent,clean_run,plan",
    "Ana,totals,reduced,50,0,quick",
    "Ben,dates,reduced,50,1,quick",
    "Ben,vendors,full,100,0,quick",
  ])
}

test "a recall reaches back across an adoption" {
  plans = jan_and_feb(percent: 10, clean_run: 5)
  log = log_of([
    "finished,A1,Ana,totals,",
    "audited,A1,,,clean",
    "finished,A3,Ana,totals,",
    "audited,A3,,,clean",
    "finished,A4,Ana,totals,",
    "finished,A5,Ana,totals,",
    "adopted,feb,,totals,",
    "finished,A6,Ana,totals,",
    "finished,A7,Ana,totals,",
    "audited,A6,,,critical",
  ])
  expect run_report("queue", plans, log) == printed([
    "item,clerk,task,action",
    "A4,Ana,totals,recheck",
    "A5,Ana,totals,recheck",
    "A7,Ana,totals,check",
  ])
}

test "an adoption for a task that no finished line has is refused" {
  plans = jan_and_feb(percent: 20, clean_run: 2)
  log = log_of([
    "finished,A1,Ana,totals,",
    "audited,A1,,,clean",
    "adopted,feb,,total,",
  ])
  expect run_report("levels", plans, log)
    == refused("log.csv: line 4: no item has been finished on this task")
}

test "an adoption has to spell its plan exactly" {
  plans = jan_and_feb(percent: 20, clean_run: 2)
  log = log_of([
    "finished,A1,Ana,totals,",
    "adopted,Feb,,,",
  ])
  expect run_report("queue", plans, log)
    == refused("log.csv: line 3: the levels file has no such plan")
}

test "a levels file with no plan column has no plan to adopt" {
  log = log_of(["adopted,{each("", "jan", "full")},,,"])
  expect run_report("queue", light_after_two, log)
    == refused("log.csv: line 2: the levels file has no such plan")
}

test "the one plan of a file with no plan column can't be adopted by its blank name" {
  log = log_of(["finished,A1,Ana,totals,", "adopted,,,,"])
  expect run_report("levels", light_after_two, log)
    == refused("log.csv: line 3: the levels file has no such plan")
}

// ---- Plans and their seeds ----

test "the levels report has a plan column exactly when the levels file does, even with no rows" {
  plans = file_of(["plan,level,percent,clean_run,seed", "jan,full,100,0,mactan"])
  levels = file_of(["level,percent,clean_run,seed", "full,100,0,mactan"])
  log = log_of([]) + each("", "\n")
  expect run_report("levels", plans, log) == printed(["clerk,task,level,percent,clean_run,plan"])
  expect run_report("levels", levels, log) == printed(["clerk,task,level,percent,clean_run"])
}

test "of two plans that break the rules for levels, the one that starts first is refused" {
  plans = file_of([
    "plan,level,percent,clean_run",
    "jan,full,100,0",
    "feb,full,100,0",
    "feb,light,0,2",
    "jan,light,10,0",
  ])
  log = log_of(["finished,A1,Ana,totals,"])
  expect run_report("levels", plans, log)
    == refused("levels.csv: line 5: a level must need a longer clean run than the one before it")
}

test "a plan's seed applies while it's in force, and an earlier plan can come back" {
  plans = with_column(jan_and_feb(percent: 5, clean_run: 2), ["seed", "", "", "mactan", ""])
  log = log_of([
    "finished,A1,Ana,totals,",
    "audited,A1,,,clean",
    "finished,A3,Ana,totals,",
    "audited,A3,,,clean",
    "finished,A9,Ana,totals,",
    "adopted,feb,,,",
    "finished,A6,Ana,totals,",
    "finished,A2,Ana,totals,",
    "adopted,jan,,,",
    "finished,A12,Ana,totals,",
    "finished,B9,Ana,totals,",
  ])
  expect run_report("queue", plans, log) == printed([
    "item,clerk,task,action",
    "A9,Ana,totals,check",
    "A6,Ana,totals,check",
    "B9,Ana,totals,check",
  ])
}

test "the first plan's seed replaces --seed, but not in a file with no plan column" {
  levels = with_column(reduced_after_one, ["seed", "mactan", ""])
  expect sampled_with("cebu", with_column(levels, ["plan", "jan", "jan"])) == "4 23 26"
  expect sampled_with("cebu", with_column(levels, ["note", "jan", "jan"])) == "2 6 10 12 24 34"
}

test "a seed that's only on a plan's later row is refused, and isn't shown" {
  plans = with_column(jan_and_feb(percent: 20, clean_run: 4), ["seed", "", "", "", "mactan"])
  log = log_of(["finished,A1,Ana,totals,"])
  expect run_report("queue", plans, log)
    == refused("levels.csv: line 5: seed: must be blank, or the same as on the plan's first row")
}

test "a misspelled seed heading can't keep a leaked seed in use" {
  plans = with_column(jan_and_feb(percent: 10, clean_run: 2), ["seed", "", "", "mactan", ""])
  log = log_after_promotion([
    "adopted,feb,,,",
    "finished,B1,Ana,totals,",
    "finished,B21,Ana,totals,",
  ])
  expect run_report("queue", plans, log)
    == printed(["item,clerk,task,action", "B1,Ana,totals,check"])
  expect run_report("queue", plans.replace("seed", each("new seed", "New Seed")), log)
    == refused("levels.csv: line 1: the heading of column 5 must be just seed")
}

// ---- The names of clerks and tasks ----

const clash = "differs only in capitals, white space or invisible characters"

test "a clerk that differs only in capitals is refused, with both lines" {
  log = log_after_promotion([
    "finished,A3,Ana,totals,",
    "finished,A4,ana,totals,",
    "audited,A4,,,critical",
  ])
  expect run_report(each("levels", "queue"), light_after_two, log)
    == refused("log.csv: line 7: the clerk {clash} from the one on line 2")
}

test "a task that differs only in capitals is refused, whoever did the earlier one" {
  log = log_of([
    "finished,A1,Ana,vendors,",
    "finished,A2,Ana,totals,",
    "finished,A3,Ana,totals,",
    "finished,B1,Ben, Totals ,",
  ])
  expect run_report("queue", light_after_two, log)
    == refused("log.csv: line 5: the task {clash} from the one on line 3")
}

test "accented letters have capitals too, and a clerk clashes on any task" {
  log = log_of([
    "finished,A1,Niño,totals,",
    "finished,A2,Ben,totals,",
    "finished,A3,NIÑO,vendors,",
  ])
  expect run_report("levels", light_after_two, log)
    == refused("log.csv: line 4: the clerk {clash} from the one on line 2")
}

test "accents tell clerks apart, capitals tell items apart, and a clerk isn't a task" {
  log = log_of([
    "finished,A1,Niño,totals,",
    "finished,a1,Nino,totals,",
    "finished,A2,Totals,totals,",
    "audited,a1,,,clean",
  ])
  expect run_report("levels", light_after_two, log) == printed([
    "clerk,task,level,percent,clean_run",
    "Nino,totals,full,100,1",
    "Niño,totals,full,100,0",
    "Totals,totals,full,100,0",
  ])
}

test "a no-break space after Ana doesn't make another clerk, who would take her error" {
  log = log_after_promotion([
    "finished,A3,Ana,totals,",
    "finished,A4,Ana\u{a0},totals,",
    "audited,A4,,,critical",
  ])
  expect run_report(each("levels", "queue"), light_after_two, log)
    == refused("log.csv: line 7: the clerk {clash} from the one on line 2")
}

test "white space and invisible characters don't tell clerks or tasks apart, anywhere in a name" {
  name = each("AnaCruz", "Ana  Cruz", "ana\tcruz", "\u{200e}Ana Cruz", "A\u{ad}na Cruz\u{fe0f}")
  as_clerk = log_of(["finished,A1,Ana Cruz,totals,", "finished,A2,{name},totals,"])
  expect run_report("levels", light_after_two, as_clerk)
    == refused("log.csv: line 3: the clerk {clash} from the one on line 2")

  as_task = log_of(["finished,A1,Ben,{name},", "finished,A2,Ben,Ana Cruz,"])
  expect run_report("levels", light_after_two, as_task)
    == refused("log.csv: line 3: the task {clash} from the one on line 2")
}

test "a curly ditto mark isn't a clerk or a task" {
  (column, cells) = each(("clerk", "”,totals"), ("task", "Ana,”"))
  log = log_after_promotion([
    "finished,A3,Ana,totals,",
    "finished,A4,{cells},",
    "audited,A4,,,critical",
  ])
  expect run_report(each("levels", "queue"), light_after_two, log)
    == refused("log.csv: line 7: {column}: must be a name with a letter or a digit")
}

test "a finished line's clerk is refused before its task and its id" {
  log = log_of(["finished,A1,Ana,totals,", "finished,A1,ana,”,"])
  expect run_report("queue", light_after_two, log)
    == refused("log.csv: line 3: the clerk {clash} from the one on line 2")
}

// ---- The marks that keep a cell from running as a formula ----

test "an id can't run as a spreadsheet formula" {
  expect run_report("queue", reduced_after_one, log_of(["finished,=1+1,Ana,totals,"]))
    == printed(["item,clerk,task,action", `"'=1+1","Ana","totals","check"`])
}

test "an audit or a withdrawal may give its id, clerk and task as the queue prints them" {
  log = log_of([
    "finished,-CN12,Ana,+VAT,",
    "finished,=A,Ana,+VAT,",
    "finished,A3,Ana,totals,",
    each(`audited,"'-CN12","Ana","'+VAT",clean`, "audited,'-CN12,,,clean"),
    "withdrawn,'=A,,+VAT,",
  ])
  expect run_report("queue", light_after_two, log)
    == printed(["item,clerk,task,action", "A3,Ana,totals,check"])
}

test "an id means the item that has exactly that id, even if the queue prints another so" {
  plans = file_of([
    "plan,level,percent,clean_run,seed,seed changed on",
    "jan,full,100,0,mactan,4 Jan",
    "jan,light,10,2,,",
  ])
  log = log_of([
    "finished,-CN12,Ana Cruz,totals,",
    "finished,'-CN12,李,7,",
    "finished,A3,Ana Cruz,totals,",
    "audited,'-CN12,,,clean",
  ])
  expect run_report("levels", plans, log) == printed([
    "clerk,task,level,percent,clean_run,plan",
    "Ana Cruz,totals,full,100,0,jan",
    "李,7,full,100,1,jan",
  ])
}

// ---- Columns, quotes and line breaks ----

test "both files may be saved by a spreadsheet, with their columns in any order" {
  levels = file_of(["Seed,Clean_Run,LEVEL,percent", "mactan,0,full,100", ",,,", ",2,light,10"])
  log = file_of([
    "\u{feff}Result,Task,Clerk,Item,Event",
    ",totals,Ana,A1,finished",
    " clean ,,,A1,audited",
    ",,,,",
    "",
    ",totals, Ana ,A2,finished",
    "clean,,,A2,audited",
    ",totals,Ana,B1,finished",
    ",totals,Ana,B21,finished",
    `,totals,"Uy, Ben",000123,finished`,
  ])
  expect run_report("queue", levels, log)
    == printed(["item,clerk,task,action", "B21,Ana,totals,check", `000123,"Uy, Ben",totals,check`])
}

const one_line_rule = `a cell can't span lines, and a stray " may be the cause`

// The last three lines are A4, a critical audit of A3, and A5, with these notes.
fn log_with_notes(on_a4: Str, on_audit: Str, on_a5: Str) -> Text {
  noted_log_of([
    "finished,A3,Ana,totals,,rush job",
    "finished,A4,Ana,totals,,{on_a4}",
    "audited,A3,Ana,,critical,{on_audit}",
    "finished,A5,Ana,totals,,{on_a5}",
  ])
}

test "ditto marks in the log are refused at the first, whatever follows it" {
  log = log_with_notes(`"`, each("wrong total", `"wrong, again"`), each(`"`, ""))
  expect run_report(each("queue", "levels"), light_after_two, log)
    == refused("log.csv: line 7: a quote isn't closed: {one_line_rule}")
}

test "ditto marks in the levels are refused" {
  levels =
    file_of(["level,percent,clean_run,note", "full,100,0,agreed", `reduced,50,1,"`, `light,10,2,"`])
  expect run_report("levels", levels, short_log)
    == refused("levels.csv: line 3: a quote isn't closed: {one_line_rule}")
}

test "a name of two lines is refused where it starts, with CRLF line endings too" {
  log = "event,item,clerk,task,result,note\r\nfinished,A1,Ana,totals,,\r\n\r\n"
    + "finished,A2,\"Ana\r\nCruz\",totals,,\r\n"
  expect run_report("queue", reduced_after_one, log)
    == refused("log.csv: line 4: a quote isn't closed: {one_line_rule}")
}

test "quoted cells within one line are read, with either line ending" {
  log = log_with_notes(`""""`, `"wrong total, 12"" pipe"`, `""""`)
  expect run_report("queue", light_after_two, log.replace("\n", each("\n", "\r\n")))
    == printed(["item,clerk,task,action", "A4,Ana,totals,recheck", "A5,Ana,totals,check"])
}

// ---- Exit codes ----

test "a mistake in a file exits with 1, and nothing is printed" {
  log = "{short_log}audited,z,,,critical\n"
  expect run_report("queue", reduced_after_one, log)
    == refused("log.csv: line 8: this item hasn't been finished")
  expect run_report("levels", "{reduced_after_one}never,0,9\n", log)
    == refused("levels.csv: line 4: a level must check more than 0 percent")
}

test "a wrong command line or a file that can't be read exits with 2" {
  with_files(reduced_after_one, short_log, () => {
    expect run_command("queue levels.csv log.csv").exit_code == 2
    expect run_command("queue levels.csv log.csv --seed=").exit_code == 2
    expect run_command("queue levels.csv log.csv --seed=' '").exit_code == 2
    expect run_command("queue levels.csv x --seed cebu")
      == CommandResult { exit_code: 2, stderr: "sampling: x: no such file or folder\n" }
  })
}

// Read as if it were UTF-8, Windows' "Peña" would be another clerk.
test "a file that isn't UTF-8 exits with 2" {
  saved = concat(["Pe", [0xf1], "a"])
  expect run_report("queue", saved, short_log)
    == CommandResult { exit_code: 2, stderr: "sampling: levels.csv: it isn't UTF-8 text\n" }
  expect run_report("queue", reduced_after_one, saved)
    == CommandResult { exit_code: 2, stderr: "sampling: log.csv: it isn't UTF-8 text\n" }
}

test "a reader that goes away ends the tool with 141" {
  with_files(reduced_after_one, short_log, () => {
    process = start_command("queue levels.csv log.csv --seed cebu")
    process.close_output()
    expect process.wait_for_exit(1m) == 141
  })
}

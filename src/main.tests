// These tests run the real main on a simulated machine.
import sha256
import shlex
import server/scenarios { CommandResult, run_command, start_command, write_file }

with scenarios

const levels = "level,percent,clean_run\nfull,100,0\nreduced,12.5,1\n"

// With the seed "cebu", "reduced" selects the item e, and passes over b and c.
const log = """
  event,item,clerk,task,result
  finished,a,Ana,totals,
  audited,a,,,clean
  finished,b,Ana,totals,
  finished,d,"Uy, Ben",totals,
  finished,e,Ana,totals,
  finished,c,Ana,totals,

  """

fn with_tool(scene: fn()) {
  scenarios.run(main, autostart: false, files: [("levels.csv", levels), ("log.csv", log)], scene)
}

fn run_report(command: Str) -> CommandResult {
  run_command("{command} levels.csv log.csv --seed cebu")
}

fn printed(lines: [Str]) -> CommandResult { CommandResult { stdout: lines.join("\n") + "\n" } }

const example_levels: [u8] = embed "../example/levels.csv"
const example_log: [u8] = embed "../example/log.csv"

test "the README's example prints what the README shows" {
  with_tool(() => {
    write_file("levels.csv", example_levels)
    write_file("log.csv", example_log)
    expect run_report("levels") == printed([
      "clerk,task,level,percent,clean_run",
      "Ana,totals,full,100,0",
      "Ana,vendors,full,100,0",
      "Ben,totals,reduced,25,2",
    ])
    expect run_report("queue") == printed([
      "item,clerk,task,action",
      "INV-103,Ana,totals,recheck",
      "INV-106,Ana,totals,recheck",
      "INV-108,Ana,vendors,check",
    ])
  })
}

const example_plans: [u8] = embed "../example/plans.csv"
const example_change: [u8] = embed "../example/change.csv"

test "the README's change of plan prints what the README shows" {
  with_tool(() => {
    write_file("levels.csv", example_plans)
    write_file("log.csv", example_change)
    expect run_report("levels") == printed([
      "clerk,task,level,percent,clean_run,plan",
      "Ana,totals,full,100,2,feb",
      "Ana,vendors,full,100,0,jan",
    ])
    expect run_report("queue") == printed([
      "item,clerk,task,action",
      "INV-104,Ana,totals,check",
      "INV-105,Ana,vendors,check",
    ])
  })
}

const example_withdrawal: [u8] = embed "../example/withdrawal.csv"

test "the README's withdrawal prints what the README shows" {
  with_tool(() => {
    write_file("levels.csv", example_levels)
    write_file("log.csv", example_withdrawal)
    expect run_report("levels")
      == printed(["clerk,task,level,percent,clean_run", "Ana,totals,reduced,25,2"])
    expect run_report("queue") == printed(["item,clerk,task,action", "INV-106,Ana,totals,check"])
  })
}

test "the levels and the queue, before and after a late critical error" {
  with_tool(() => {
    expect run_report("levels") == printed([
      "clerk,task,level,percent,clean_run",
      "Ana,totals,reduced,12.5,1",
      `"Uy, Ben",totals,full,100,0`,
    ])
    expect run_report("queue")
      == printed(["item,clerk,task,action", `d,"Uy, Ben",totals,check`, "e,Ana,totals,check"])

    write_file("log.csv", "{log}audited,e,,,critical\n")
    expect run_report("levels") == printed([
      "clerk,task,level,percent,clean_run",
      "Ana,totals,full,100,0",
      `"Uy, Ben",totals,full,100,0`,
    ])
    expect run_report("queue") == printed([
      "item,clerk,task,action",
      "b,Ana,totals,recheck",
      `d,"Uy, Ben",totals,check`,
      "c,Ana,totals,recheck",
    ])
  })
}

// Promotes Ana to 12.5 percent, has her finish the items 1 to 40, and lists those in the queue.
fn sampled_with(seed: Str) -> Text {
  var text = "event,item,clerk,task,result\nfinished,a,Ana,totals,\naudited,a,,,clean\n"
  for item in 1..=40 { text.add("finished,{item},Ana,totals,\n") }
  write_file("log.csv", text)

  outcome = run_command(shlex.join(["queue", "levels.csv", "log.csv", "--seed={seed}"]))
  expect outcome.exit_code == 0
  outcome.stdout.lines()[1..].map(line => line.trim_suffix(",Ana,totals,check")).join(" ")
}

// These were worked out with another implementation of SHA-256.
test "the seed decides the sample, down to its case and its spaces" {
  with_tool(() => {
    expect sampled_with("cebu") == "2 6 10 12 24 34"
    expect sampled_with("mactan") == "4 23 26"
    expect sampled_with("Cebu") == "1 5 31 36"
    expect sampled_with(" cebu ") == "3 10 14 20 26 29 34 39"
    expect sampled_with("Niño 2027") == "10 33"
  })
}

// A command line can't hold a NUL.
type SeedArgument = Text where not it.is_blank() and not it.has(0)

test "any seed selects the items that the README's formula gives" (seed: SeedArgument) {
  var selected = List<Text>()
  for item in 1..=40 {
    var ticket = 0
    for byte in sha256.sha256("{seed}:{item}")[..8] { ticket = (ticket * 256 + byte) % 10_000 }
    if ticket < 1250 { selected.push("{item}") }
  }

  with_tool(() => { expect sampled_with(seed) == selected.join(" ") })
}

test "the seed also decides the levels, since a sampled item holds back a run" {
  with_tool(() => {
    write_file(
      "log.csv",
      """
        event,item,clerk,task,result
        finished,a,Ana,totals,
        audited,a,,,clean
        finished,4,Ana,totals,
        finished,b,Ana,totals,
        audited,b,Ana,,clean
        """,
    )
    header = "clerk,task,level,percent,clean_run"
    expect run_command("levels levels.csv log.csv --seed cebu")
      == printed([header, "Ana,totals,reduced,12.5,2"])
    expect run_command("levels levels.csv log.csv --seed mactan")
      == printed([header, "Ana,totals,reduced,12.5,1"])
  })
}

test "an id can't run as a spreadsheet formula" {
  with_tool(() => {
    write_file("log.csv", "event,item,clerk,task,result\nfinished,=1+1,Ana,totals,\n")
    expect run_report("queue")
      == printed(["item,clerk,task,action", `"'=1+1","Ana","totals","check"`])
  })
}

test "a mistake in a file exits with 1, and nothing is printed" {
  with_tool(() => {
    write_file("log.csv", "{log}audited,z,,,critical\n")
    expect run_report("queue") == CommandResult {
      exit_code: 1,
      stderr: "sampling: log.csv: line 8: this item hasn't been finished\n",
    }

    write_file("levels.csv", "{levels}never,0,9\n")
    expect run_report("levels") == CommandResult {
      exit_code: 1,
      stderr: "sampling: levels.csv: line 4: a level must check more than 0 percent\n",
    }
  })
}

const two_levels = "level,percent,clean_run\nfull,100,0\nlight,10,2\n"

fn refused(message: Str) -> CommandResult {
  CommandResult { exit_code: 1, stderr: "sampling: {message}\n" }
}

const one_line_rule = `a cell can't span lines, and a stray " may be the cause`

// The last three lines are A4, a critical audit of A3, and A5, with these notes.
fn log_with_notes(on_a4: Str, on_audit: Str, on_a5: Str) -> Text {
  """
    event,item,clerk,task,result,note
    finished,A1,Ana,totals,,
    audited,A1,,,clean,
    finished,A2,Ana,totals,,
    audited,A2,,,clean,
    finished,A3,Ana,totals,,rush job
    finished,A4,Ana,totals,,{on_a4}
    audited,A3,Ana,,critical,{on_audit}
    finished,A5,Ana,totals,,{on_a5}

    """
}

test "ditto marks in the log are refused at the first, whatever follows it" {
  with_tool(() => {
    write_file("levels.csv", two_levels)
    write_file("log.csv", log_with_notes(`"`, each("wrong total", `"wrong, again"`), each(`"`, "")))
    expect run_report(each("queue", "levels"))
      == refused("log.csv: line 7: a quote isn't closed: {one_line_rule}")
  })
}

test "ditto marks in the levels are refused" {
  with_tool(() => {
    write_file(
      "levels.csv",
      """
        level,percent,clean_run,note
        full,100,0,agreed
        reduced,50,1,"
        light,10,2,"

        """,
    )
    expect run_report("levels")
      == refused("levels.csv: line 3: a quote isn't closed: {one_line_rule}")
  })
}

test "a name of two lines is refused where it starts, with CRLF line endings too" {
  with_tool(() => {
    write_file(
      "log.csv",
      "event,item,clerk,task,result,note\r\nfinished,A1,Ana,totals,,\r\n\r\n"
        + "finished,A2,\"Ana\r\nCruz\",totals,,\r\n",
    )
    expect run_report("queue") == refused("log.csv: line 4: a quote isn't closed: {one_line_rule}")
  })
}

test "quoted cells within one line are read, with either line ending" {
  with_tool(() => {
    text = log_with_notes(`""""`, `"wrong total, 12"" pipe"`, `""""`)
    write_file("levels.csv", two_levels)
    write_file("log.csv", text.replace("\n", each("\n", "\r\n")))
    expect run_report("queue")
      == printed(["item,clerk,task,action", "A4,Ana,totals,recheck", "A5,Ana,totals,check"])
  })
}

// Runs a report on a log of these lines.
fn run_on_log(command: Str, lines: [Str]) -> CommandResult {
  write_file("levels.csv", two_levels)
  write_file("log.csv", "event,item,clerk,task,result\n{lines.join("\n")}\n")
  run_report(command)
}

const clash = "differs only in capitals, white space or invisible characters"

test "a clerk that differs only in capitals is refused, with both lines" {
  with_tool(() => {
    expect run_on_log(each("levels", "queue"), [
      "finished,A1,Ana,totals,",
      "audited,A1,,,clean",
      "finished,A2,Ana,totals,",
      "audited,A2,,,clean",
      "finished,A3,Ana,totals,",
      "finished,A4,ana,totals,",
      "audited,A4,,,critical",
    ]) == refused("log.csv: line 7: the clerk {clash} from the one on line 2")
  })
}

test "a task that differs only in capitals is refused, whoever did the earlier one" {
  with_tool(() => {
    expect run_on_log("queue", [
      "finished,A1,Ana,vendors,",
      "finished,A2,Ana,totals,",
      "finished,A3,Ana,totals,",
      "finished,B1,Ben, Totals ,",
    ]) == refused("log.csv: line 5: the task {clash} from the one on line 3")
  })
}

test "accented letters have capitals too, and a clerk clashes on any task" {
  with_tool(() => {
    expect run_on_log("levels", [
      "finished,A1,Niño,totals,",
      "finished,A2,Ben,totals,",
      "finished,A3,NIÑO,vendors,",
    ]) == refused("log.csv: line 4: the clerk {clash} from the one on line 2")
  })
}

test "accents tell clerks apart, capitals tell items apart, and a clerk isn't a task" {
  with_tool(() => {
    expect run_on_log("levels", [
      "finished,A1,Niño,totals,",
      "finished,a1,Nino,totals,",
      "finished,A2,Totals,totals,",
      "audited,a1,,,clean",
    ])
      == printed([
        "clerk,task,level,percent,clean_run",
        "Nino,totals,full,100,1",
        "Niño,totals,full,100,0",
        "Totals,totals,full,100,0",
      ])
  })
}

fn write_plans_and_log(plans: [Str], lines: [Str]) {
  write_file("levels.csv", "{plans.join("\n")}\n")
  write_file("log.csv", "event,item,clerk,task,result\n{lines.join("\n")}\n")
}

test "a higher percent applies only to the items that are finished after it's adopted" {
  plans = [
    "plan,level,percent,clean_run",
    "jan,full,100,0",
    "jan,light,10,2",
    "feb,full,100,0",
    "feb,light,20,2",
  ]
  with_tool(() => {
    write_plans_and_log(plans, [
      "finished,A1,Ana,totals,",
      "audited,A1,,,clean",
      "finished,A3,Ana,totals,",
      "audited,A3,,,clean",
      "finished,A5,Ana,totals,",
      "adopted,feb,,,",
      "finished,A12,Ana,totals,",
      "finished,A4,Ana,totals,",
    ])
    expect run_report("queue") == printed([
      "item,clerk,task,action",
      "A12,Ana,totals,check",
    ])
  })
}

test "a plan's seed applies while it's in force, and an earlier plan can come back" {
  plans = [
    "plan,level,percent,clean_run,seed",
    "jan,full,100,0,",
    "jan,light,10,2,",
    "feb,full,100,0,mactan",
    "feb,light,5,2,",
  ]
  with_tool(() => {
    write_plans_and_log(plans, [
      "finished,A1,Ana,totals,",
      "audited,A1,,,clean",
      "finished,A3,Ana,totals,",
      "audited,A3,,,clean",
      "finished,A9,Ana,totals,",
      "adopted,feb,,,",
      "finished,A6,Ana,totals,",
      "finished,A2,Ana,totals,",
      "adopted,jan,,,",
      "finished,A12,Ana,totals,",
      "finished,B9,Ana,totals,",
    ])
    expect run_report("queue") == printed([
      "item,clerk,task,action",
      "A9,Ana,totals,check",
      "A6,Ana,totals,check",
      "B9,Ana,totals,check",
    ])
  })
}

test "a plan for one task sets its clerks' levels by their audits, and not by the levels' names" {
  plans = [
    "plan,level,percent,clean_run",
    "usual,full,100,0",
    "strict,full,100,0",
    "strict,reduced,50,2",
    "usual,light,10,2",
    "strict,light,20,4",
  ]
  with_tool(() => {
    write_plans_and_log(plans, [
      "finished,A1,Ana,totals,",
      "audited,A1,,,clean",
      "finished,A2,Ana,totals,",
      "audited,A2,,,clean",
      "finished,A3,Ana,totals,",
      "audited,A3,Ana,,clean",
      "finished,A4,Ana,vendors,",
      "audited,A4,,,clean",
      "finished,A5,Ana,vendors,",
      "audited,A5,,,clean",
      "adopted,strict,,totals,",
      "finished,B1,Ben,totals,",
    ])
    expect run_report("levels") == printed([
      "clerk,task,level,percent,clean_run,plan",
      "Ana,totals,reduced,50,3,strict",
      "Ana,vendors,light,10,2,usual",
      "Ben,totals,full,100,0,strict",
    ])
  })
}

test "a plan for every task replaces a task's own, and covers a task not yet seen" {
  plans = [
    "plan,level,percent,clean_run",
    "slow,full,100,0",
    "slow,light,10,5",
    "all,full,100,0",
    "quick,full,100,0",
    "quick,reduced,50,1",
    "quick,light,10,3",
  ]
  with_tool(() => {
    write_plans_and_log(plans, [
      "finished,A1,Ana,totals,",
      "audited,A1,,,clean",
      "finished,A2,Ana,totals,",
      "audited,A2,,,clean",
      "finished,A3,Ana,totals,",
      "audited,A3,,,clean",
      "finished,A4,Ana,totals,",
      "audited,A4,,,minor",
      "finished,B1,Ben,vendors,",
      "finished,B2,Ben,vendors,",
      "audited,B2,,,clean",
      "adopted,all,,vendors,",
      "adopted,quick,,,",
      "finished,B3,Ben,dates,",
      "audited,B3,,,clean",
    ])
    expect run_report("levels") == printed([
      "clerk,task,level,percent,clean_run,plan",
      "Ana,totals,reduced,50,0,quick",
      "Ben,dates,reduced,50,1,quick",
      "Ben,vendors,full,100,0,quick",
    ])
  })
}

test "a recall reaches back across an adoption" {
  plans = [
    "plan,level,percent,clean_run",
    "jan,full,100,0",
    "jan,light,10,2",
    "feb,full,100,0",
    "feb,light,10,5",
  ]
  with_tool(() => {
    write_plans_and_log(plans, [
      "finished,A1,Ana,totals,",
      "audited,A1,,,clean",
      "finished,A3,Ana,totals,",
      "audited,A3,,,clean",
      "finished,A4,Ana,totals,",
      "finished,A5,Ana,totals,",
      "adopted,feb,,totals,",
      "finished,A6,Ana,totals,",
      "finished,A7,Ana,totals,",
      "audited,A6,,,critical",
    ])
    expect run_report("queue") == printed([
      "item,clerk,task,action",
      "A4,Ana,totals,recheck",
      "A5,Ana,totals,recheck",
      "A7,Ana,totals,check",
    ])
  })
}

test "an adoption for a task that no finished line has is refused" {
  plans = [
    "plan,level,percent,clean_run",
    "jan,full,100,0",
    "jan,light,10,2",
    "feb,full,100,0",
    "feb,light,20,2",
  ]
  with_tool(() => {
    write_plans_and_log(plans, [
      "finished,A1,Ana,totals,",
      "audited,A1,,,clean",
      "adopted,feb,,total,",
    ])
    expect run_report("levels")
      == refused("log.csv: line 4: no item has been finished on this task")
  })
}

test "an adoption has to spell its plan exactly" {
  plans = [
    "plan,level,percent,clean_run",
    "jan,full,100,0",
    "jan,light,10,2",
    "feb,full,100,0",
    "feb,light,20,2",
  ]
  with_tool(() => {
    write_plans_and_log(plans, [
      "finished,A1,Ana,totals,",
      "adopted,Feb,,,",
    ])
    expect run_report("queue") == refused("log.csv: line 3: the levels file has no such plan")
  })
}

test "a seed that's only on a plan's later row is refused, and isn't shown" {
  plans = [
    "plan,level,percent,clean_run,seed",
    "jan,full,100,0,",
    "jan,light,10,2,",
    "feb,full,100,0,",
    "feb,light,20,4,mactan",
  ]
  with_tool(() => {
    write_plans_and_log(plans, ["finished,A1,Ana,totals,"])
    expect run_report("queue")
      == refused("levels.csv: line 5: seed: must be blank, or the same as on the plan's first row")
  })
}

test "the levels report has a plan column exactly when the levels file does, even with no rows" {
  with_tool(() => {
    write_plans_and_log(["plan,level,percent,clean_run,seed", "jan,full,100,0,mactan"], [])
    expect run_report("levels") == printed(["clerk,task,level,percent,clean_run,plan"])
    write_plans_and_log(["level,percent,clean_run,seed", "full,100,0,mactan"], [])
    expect run_report("levels") == printed(["clerk,task,level,percent,clean_run"])
  })
}

test "the first plan's seed replaces --seed, but not in a file with no plan column" {
  with_tool(() => {
    rows = "level,percent,clean_run,seed\nfull,100,0,mactan,jan\nreduced,12.5,1,,jan\n"
    write_file("levels.csv", rows.replace("seed", "seed,plan"))
    expect sampled_with("cebu") == "4 23 26"
    write_file("levels.csv", rows.replace("seed", "seed,note"))
    expect sampled_with("cebu") == "2 6 10 12 24 34"
  })
}

test "a levels file with no plan column has no plan to adopt" {
  with_tool(() => {
    expect run_on_log("queue", ["adopted,{each("", "jan", "full")},,,"])
      == refused("log.csv: line 2: the levels file has no such plan")
  })
}

test "a withdrawal releases the clean audits that it held back" {
  with_tool(() => {
    expect run_on_log("levels", [
      "finished,A1,Ana,totals,",
      "finished,A2,Ana,totals,",
      "finished,A3,Ana,totals,",
      "audited,A2,,,clean",
      "audited,A3,,,clean",
      "withdrawn,A1,,,",
    ]) == printed(["clerk,task,level,percent,clean_run", "Ana,totals,light,10,2"])
  })
}

test "a promotion by a withdrawal applies only to the items that are finished after it" {
  with_tool(() => {
    expect run_on_log("queue", [
      "finished,A1,Ana,totals,",
      "finished,A2,Ana,totals,",
      "finished,A3,Ana,totals,",
      "finished,A4,Ana,totals,",
      "audited,A2,,,clean",
      "audited,A3,,,clean",
      "withdrawn,A1,,,",
      "finished,A5,Ana,totals,",
      "finished,A9,Ana,totals,",
    ]) == printed(["item,clerk,task,action", "A4,Ana,totals,check", "A9,Ana,totals,check"])
  })
}

test "a recall passes over a withdrawn item, and a recalled item can be withdrawn" {
  with_tool(() => {
    expect run_on_log("queue", [
      "finished,A1,Ana,totals,",
      "audited,A1,,,clean",
      "finished,A2,Ana,totals,",
      "audited,A2,,,clean",
      "finished,A3,Ana,totals,",
      "finished,A4,Ana,totals,",
      "finished,A5,Ana,totals,",
      "finished,A6,Ana,totals,",
      "finished,A7,Ana,totals,",
      "withdrawn,A4,,,",
      "audited,A6,Ana,,critical",
      "withdrawn,A5,,,",
    ]) == printed(["item,clerk,task,action", "A3,Ana,totals,recheck", "A7,Ana,totals,recheck"])
  })
}

test "a withdrawal leaves the run and the clerk's row alone, even if it's repeated" {
  with_tool(() => {
    expect run_on_log("levels", [
      "finished,A1,Ana,totals,",
      "audited,A1,,,clean",
      "finished,A2,Ana,totals,",
      "withdrawn,A2,Ana,totals,",
      "withdrawn,A2,,,",
      "finished,A3,Ana,totals,",
      "audited,A3,,,clean",
      "finished,B1,Ben,vendors,",
      "withdrawn,B1,Ben,,",
    ])
      == printed([
        "clerk,task,level,percent,clean_run", "Ana,totals,light,10,2", "Ben,vendors,full,100,0",
      ])
  })
}

test "a withdrawn item's clean audit counts whenever it comes, and across an adoption" {
  plans = [
    "plan,level,percent,clean_run",
    "jan,full,100,0",
    "jan,light,10,2",
    "feb,full,100,0",
    "feb,light,20,3",
  ]
  with_tool(() => {
    write_plans_and_log(plans, [
      "finished,A1,Ana,totals,",
      "finished,A2,Ana,totals,",
      "finished,A3,Ana,totals,",
      "finished,A4,Ana,totals,",
      "audited,A1,,,clean",
      "withdrawn,A1,,,",
      "withdrawn,A2,,,",
      "withdrawn,A3,,,",
      "adopted,feb,,,",
      "audited,A4,,,clean",
      "audited,A2,,,clean",
    ])
    expect run_report("levels")
      == printed(["clerk,task,level,percent,clean_run,plan", "Ana,totals,light,20,3,feb"])
  })
}

test "a withdrawal of an item that no earlier line finished is refused" {
  with_tool(() => {
    expect run_on_log("queue", [
      "finished,A1,Ana,totals,",
      "withdrawn,A2,,,",
      "finished,A2,Ana,totals,",
    ]) == refused("log.csv: line 3: this item hasn't been finished")
  })
}

test "a withdrawn item's id stays taken" {
  with_tool(() => {
    expect run_on_log("queue", [
      "finished,A1,Ana,totals,",
      "withdrawn,A1,,,",
      "finished,A1,Ana,totals,",
    ]) == refused("log.csv: line 4: this item has already been finished")
  })
}

test "a withdrawal that names another clerk is refused" {
  with_tool(() => {
    expect run_on_log("queue", [
      "finished,A1,Ana,totals,",
      "finished,B1,Ben,totals,",
      "withdrawn,B1,Ben,,",
      "withdrawn,A1,Ben,,",
    ]) == refused("log.csv: line 5: this item was finished by another clerk or on another task")
  })
}

test "a withdrawal that has a result is refused" {
  with_tool(() => {
    expect run_on_log(each("levels", "queue"), ["finished,A1,Ana,totals,", "withdrawn,A1,,,clean"])
      == refused("log.csv: line 3: a withdrawal can't have a result")
  })
}

test "a critical error in a withdrawn item still demotes its clerk, and recalls their other work" {
  withdrawal = "withdrawn,A4,,,"
  (earlier, later) =
    each((withdrawal, "audited,A4,,,critical"), ("audited,A4,Ana,,critical", withdrawal))
  lines = [
    "finished,A1,Ana,totals,",
    "audited,A1,,,clean",
    "finished,A2,Ana,totals,",
    "audited,A2,,,clean",
    "finished,A3,Ana,totals,",
    "finished,A4,Ana,totals,",
    earlier,
    later,
  ]
  with_tool(() => {
    expect run_on_log("levels", lines)
      == printed(["clerk,task,level,percent,clean_run", "Ana,totals,full,100,0"])
    expect run_on_log("queue", lines)
      == printed(["item,clerk,task,action", "A3,Ana,totals,recheck"])
  })
}

// Ana has earned light after these, which are lines 2 to 5.
const ana_earns_light: List<Str> = [
  "finished,A1,Ana,totals,",
  "audited,A1,,,clean",
  "finished,A2,Ana,totals,",
  "audited,A2,,,clean",
]

fn run_after_promotion(command: Str, lines: [Str]) -> CommandResult {
  run_on_log(command, ana_earns_light + lines)
}

const spot_check_rule = "this item isn't in the queue, and a spot check must name its clerk"

test "a result for Ben's B4 that's typed as A4 can't cancel Ana's recall" {
  with_tool(() => {
    expect run_after_promotion(each("levels", "queue"), [
      "finished,A3,Ana,totals,",
      "finished,A4,Ana,totals,",
      "finished,A5,Ana,totals,",
      "finished,B4,Ben,totals,",
      "audited,A4,,{each("", "totals")},{each("clean", "minor", "critical")}",
      "audited,A5,Ana,,critical",
    ]) == refused("log.csv: line 10: {spot_check_rule}")
  })
}

test "a spot check with no clerk is refused, whatever a later line does to its item" {
  with_tool(() => {
    later = each("withdrawn,A3,,,", "audited,A4,Ana,,critical", "finished,A5,Ana,totals,")
    expect run_after_promotion("queue", [
      "finished,A3,Ana,totals,",
      "finished,A4,Ana,totals,",
      "audited,A3,,,{each("clean", "critical")}",
      later,
    ]) == refused("log.csv: line 8: {spot_check_rule}")
  })
}

test "an audit needn't name the clerk of an item that's recalled or withdrawn" {
  lines = [
    "event,item,clerk,task,result,note",
    "finished,A1,Ana,totals,,",
    "audited,A1,,,clean,",
    "finished,A2,Ana,totals,,",
    "audited,A2,,,clean,",
    "finished,A3,Ana,totals,,",
    "finished,A4,Ana,totals,,",
    "finished,A5,Ana,totals,,",
    "finished,A6,Ana,totals,,",
    `finished,A7,Ana,totals,,""""`,
    "finished,A8,Ana,totals,,",
    "withdrawn,A4,,,,",
    `audited,A6,Ana,,critical,"wrong total, 12"" pipe"`,
    "withdrawn,A5,,,,",
    "audited,A5,,,clean,",
    "audited,A8,,,minor,",
  ]
  with_tool(() => {
    write_file("levels.csv", two_levels)
    write_file("log.csv", "{lines.join("\r\n")}\r\n")
    expect run_report("queue")
      == printed(["item,clerk,task,action", "A3,Ana,totals,recheck", "A7,Ana,totals,recheck"])
  })
}

test "a no-break space after Ana doesn't make another clerk, who would take her error" {
  with_tool(() => {
    expect run_after_promotion(each("levels", "queue"), [
      "finished,A3,Ana,totals,",
      "finished,A4,Ana\u{a0},totals,",
      "audited,A4,,,critical",
    ]) == refused("log.csv: line 7: the clerk {clash} from the one on line 2")
  })
}

test "white space and invisible characters don't tell clerks or tasks apart, anywhere in a name" {
  name = each("AnaCruz", "Ana  Cruz", "ana\tcruz", "\u{200e}Ana Cruz", "A\u{ad}na Cruz\u{fe0f}")
  with_tool(() => {
    expect run_on_log("levels", ["finished,A1,Ana Cruz,totals,", "finished,A2,{name},totals,"])
      == refused("log.csv: line 3: the clerk {clash} from the one on line 2")
    expect run_on_log("levels", ["finished,A1,Ben,{name},", "finished,A2,Ben,Ana Cruz,"])
      == refused("log.csv: line 3: the task {clash} from the one on line 2")
  })
}

test "a curly ditto mark isn't a clerk or a task" {
  (column, cells) = each(("clerk", "”,totals"), ("task", "Ana,”"))
  with_tool(() => {
    expect run_after_promotion(each("levels", "queue"), [
      "finished,A3,Ana,totals,",
      "finished,A4,{cells},",
      "audited,A4,,,critical",
    ]) == refused("log.csv: line 7: {column}: must be a name with a letter or a digit")
  })
}

test "a misspelled seed heading can't keep a leaked seed in use" {
  rows = ["jan,full,100,0,", "jan,light,10,2,", "feb,full,100,0,mactan", "feb,light,10,2,"]
  lines =
    ana_earns_light + ["adopted,feb,,,", "finished,B1,Ana,totals,", "finished,B21,Ana,totals,"]
  with_tool(() => {
    write_plans_and_log(["plan,level,percent,clean_run,seed"] + rows, lines)
    expect run_report("queue") == printed(["item,clerk,task,action", "B1,Ana,totals,check"])

    write_plans_and_log(
      ["plan,level,percent,clean_run,{each("new seed", "New Seed")}"] + rows,
      lines,
    )
    expect run_report("queue")
      == refused("levels.csv: line 1: the heading of column 5 must be just seed")
  })
}

test "an audit or a withdrawal may give its id, clerk and task as the queue prints them" {
  with_tool(() => {
    expect run_on_log("queue", [
      "finished,-CN12,Ana,+VAT,",
      "finished,=A,Ana,+VAT,",
      "finished,A3,Ana,totals,",
      each(`audited,"'-CN12","Ana","'+VAT",clean`, "audited,'-CN12,,,clean"),
      "withdrawn,'=A,,+VAT,",
    ]) == printed(["item,clerk,task,action", "A3,Ana,totals,check"])
  })
}

test "an id means the item that has exactly that id, even if the queue prints another so" {
  plans = [
    "plan,level,percent,clean_run,seed,seed changed on",
    "jan,full,100,0,mactan,4 Jan",
    "jan,light,10,2,,",
  ]
  with_tool(() => {
    write_plans_and_log(plans, [
      "finished,-CN12,Ana Cruz,totals,",
      "finished,'-CN12,李,7,",
      "finished,A3,Ana Cruz,totals,",
      "audited,'-CN12,,,clean",
    ])
    expect run_report("levels") == printed([
      "clerk,task,level,percent,clean_run,plan",
      "Ana Cruz,totals,full,100,0,jan",
      "李,7,full,100,1,jan",
    ])
  })
}

test "a wrong command line or a file that can't be read exits with 2" {
  with_tool(() => {
    expect run_command("queue levels.csv log.csv").exit_code == 2
    expect run_command("queue levels.csv log.csv --seed=").exit_code == 2
    expect run_command("queue levels.csv log.csv --seed=' '").exit_code == 2
    expect run_command("queue levels.csv x --seed cebu")
      == CommandResult { exit_code: 2, stderr: "sampling: x: no such file or folder\n" }
  })
}

// Read as if it were UTF-8, Windows' "Peña" would be another clerk.
test "a file that isn't UTF-8 exits with 2" {
  with_tool(() => {
    file = each("levels.csv", "log.csv")
    write_file(file, concat(["Pe", [0xf1], "a"]))
    expect run_report("queue")
      == CommandResult { exit_code: 2, stderr: "sampling: {file}: it isn't UTF-8 text\n" }
  })
}

test "a reader that goes away ends the tool with 141" {
  with_tool(() => {
    process = start_command("queue levels.csv log.csv --seed cebu")
    process.close_output()
    expect process.wait_for_exit(1m) == 141
  })
}

test "a recall starts after the nearest earlier clean audit, and runs past a later one" {
  with_tool(() => {
    expect run_after_promotion("queue", [
      "finished,A3,Ana,totals,",
      "finished,A4,Ana,totals,",
      "audited,A4,Ana,,clean",
      "finished,A5,Ana,totals,",
      "finished,A9,Ana,totals,",
      "finished,B1,Ana,vendors,",
      "finished,A6,Ana,totals,",
      "finished,A7,Ana,totals,",
      "finished,A8,Ana,totals,",
      "finished,A12,Ana,totals,",
      "audited,A8,Ana,,clean",
      "audited,A6,Ana,,critical",
    ])
      == printed([
        "item,clerk,task,action",
        "A5,Ana,totals,recheck",
        "A9,Ana,totals,check",
        "B1,Ana,vendors,check",
        "A7,Ana,totals,recheck",
        "A12,Ana,totals,recheck",
      ])
  })
}

test "a minor error costs one level, and a late critical one may cost none" {
  plans = ["level,percent,clean_run", "full,100.00,0", "reduced,12.50,1", "light,.05,3.0"]
  with_tool(() => {
    write_plans_and_log(plans, [
      "finished,B1,Ben,totals,",
      "finished,B2,Ben,totals,",
      "finished,B3,Ben,totals,",
      "finished,B4,Ben,totals,",
      "audited,B1,,,clean",
      "audited,B2,,,clean",
      "audited,B3,,,clean",
      "audited,B4,,,minor",
      "finished,A1,Ana,totals,",
      "finished,A2,Ana,totals,",
      "finished,A3,Ana,totals,",
      "finished,A4,Ana,totals,",
      "audited,A2,,,clean",
      "audited,A3,,,clean",
      "audited,A4,,,clean",
      "audited,A1,,,critical",
    ])
    expect run_report("levels") == printed([
      "clerk,task,level,percent,clean_run",
      "Ana,totals,light,0.05,3",
      "Ben,totals,reduced,12.5,0",
    ])
  })
}

test "both files may be saved by a spreadsheet, with their columns in any order" {
  lines = [
    "\u{feff}Result,Task,Clerk,Item,Event",
    ",totals,Ana,A1,finished",
    " clean ,,,A1,audited",
    ",,,,",
    "",
    ",totals, Ana ,A2,finished",
    "clean,,,A2,audited",
    ",totals,Ana,B1,finished",
    ",totals,Ana,B21,finished",
    `,totals,"Uy, Ben",000123,finished`,
  ]
  with_tool(() => {
    write_file("levels.csv", "Seed,Clean_Run,LEVEL,percent\nmactan,0,full,100\n,,,\n,2,light,10\n")
    write_file("log.csv", "{lines.join("\n")}\n")
    expect run_report("queue") == printed([
      "item,clerk,task,action",
      "B21,Ana,totals,check",
      `000123,"Uy, Ben",totals,check`,
    ])
  })
}

test "after a critical error in a withdrawn item, its clerk's next item is checked" {
  with_tool(() => {
    expect run_after_promotion("queue", [
      "finished,A3,Ana,totals,",
      "finished,A4,Ana,totals,",
      "withdrawn,A4,,,",
      "audited,A4,,,critical",
      "finished,A6,Ana,totals,",
    ]) == printed(["item,clerk,task,action", "A3,Ana,totals,recheck", "A6,Ana,totals,check"])
  })
}

test "the one plan of a file with no plan column can't be adopted by its blank name" {
  with_tool(() => {
    expect run_on_log("levels", ["finished,A1,Ana,totals,", "adopted,,,,"])
      == refused("log.csv: line 3: the levels file has no such plan")
  })
}

test "a finished line's clerk is refused before its task and its id" {
  with_tool(() => {
    expect run_on_log("queue", ["finished,A1,Ana,totals,", "finished,A1,ana,”,"])
      == refused("log.csv: line 3: the clerk {clash} from the one on line 2")
  })
}

test "a second audit that names another clerk is refused for the clerk" {
  with_tool(() => {
    expect run_on_log("queue", [
      "finished,A1,Ana,totals,",
      "audited,A1,,,clean",
      "audited,A1,Ben,,minor",
    ]) == refused("log.csv: line 4: this item was finished by another clerk or on another task")
  })
}

test "of two plans that break the rules for levels, the one that starts first is refused" {
  plans = [
    "plan,level,percent,clean_run",
    "jan,full,100,0",
    "feb,full,100,0",
    "feb,light,0,2",
    "jan,light,10,0",
  ]
  with_tool(() => {
    write_plans_and_log(plans, ["finished,A1,Ana,totals,"])
    expect run_report("levels")
      == refused("levels.csv: line 5: a level must need a longer clean run than the one before it")
  })
}

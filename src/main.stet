// sampling levels|queue LEVELS LOG --seed SEED
//
// Replays the log from its start, and prints the clerks' levels or the queue as they stand at its
// end. Nothing is saved between runs.
import cli
import io
import system
import ./draw { Seed }
import ./levels_file
import ./log_file
import ./office { Office }
import ./report
import ./sheet { InvalidLine }

type Command =
  | levels(Inputs)  // print each clerk's level on each task
  | queue(Inputs)   // print the items to check or recheck, oldest first

data Inputs {
  // a CSV file with the columns level, percent, clean_run and maybe plan and seed
  levels: cli.File,
  log: cli.File,  // a CSV file with the columns event, item, clerk, task and result
  seed: Seed,     // decides the samples of a plan with no seed; use the same one on every run
}

Command is cli.Cli
Inputs is cli.Cli { levels as "LEVELS", log as "LOG", seed as "--seed SEED" }

data InvalidFile { path: Text, problem: InvalidLine }

spec fn was_read(file: cli.File, contents: Str) -> Bool {
  any io.read_text(path, _) returned text { path == file.path() and text == contents }
}

fn load(inputs: Inputs) -> Office {
  // The office gets the seed and the two files that the command line names.
  claim before levels_file.read_plans(text, seed) {
    was_read(inputs.levels, text) and seed == inputs.seed
  }

  claim before Office.starting_with(plan) {
    any levels_file.read_plans(_, _) returned parsed { parsed.first() == plan }
  }

  claim before log_file.replay(_, plans, log) {
    was_read(inputs.log, log)
      and any levels_file.read_plans(_, _) returned parsed { parsed == plans }
  }

  claim if succeeds {
    log_file.replay.calls.size == 1 and log_file.replay never failed
  }

  levels = io.read_text(inputs.levels.path())
  plans = levels_file.read_plans(levels, inputs.seed) catch problem {
    fail InvalidFile { path: "{inputs.levels.path()}", problem }
  }

  log = io.read_text(inputs.log.path())
  var office = Office.starting_with(plans[0])
  log_file.replay(edit office, plans, log) catch problem {
    fail InvalidFile { path: "{inputs.log.path()}", problem }
  }

  office
}

fn run(command: Command) -> Text {
  match command {
    :levels(inputs) => report.levels(load(inputs))
    :queue(inputs) => report.queue(load(inputs))
  }
}

// Prints the message on standard error, with any control characters escaped, and returns the code.
fn report_error(exit_code: u8, message: Str) -> u8 {
  io.report(exit_code, "sampling: {system.unquoted_line(message)}")
}

// Fails if any of the report was lost.
fn print_report(output: Str) {
  claim if succeeds { io.printed() == output.bytes }
  claim if succeeds { Stdout.flush returned :done }

  io.with_stdout(add => add(output))
}

fn main() -> u8 {
  // It exits with 0 only once the whole report is written, and with 3 if that failed.
  claim if result == 0 {
    any run(_) returned output { print_report(output) returned _ }
  }

  claim (result == 3) == (print_report failed _)

  command = cli.read<Command>("sampling") catch e { return cli.report(e) }
  output = run(command) catch failure {
    return match failure {
      InvalidFile(file) => report_error(1, "{file.path}: {file.problem}")
      io.Error(e) => report_error(2, e.unquoted())
    }
  }

  print_report(output) catch e {
    return report_error(3, "the output is incomplete: {e.text()}")
  }

  0
}

import cli
import io
import system
import ./script
import ./season { Plan }

// Simulates rangers' handhelds that share patrol notes and trim their logs.
type Command =
  | season(Plan)                 // play a random season, and show the logs' sizes
  | run(script: cli.FileOrDash)  // follow a script of notes, contacts and crashes

Command is cli.Cli

fn complain(message: Str) -> u8 { io.report(2, "patrol: {system.unquoted_line(message)}") }

fn main() -> u8 {
  command = cli.read<Command>("patrol") catch e { return cli.report(e) }
  output = match command {
    :season(plan) => if plan.script { season.as_script(plan) } else { season.report(plan) }
    :run(file) => {
      input = io.reader_or_stdin(file.path()).read_all() catch e { return complain("{e}") }
      text = input.utf8() else return complain("the script isn't UTF-8")
      script.run(text) catch bad { return complain("line {bad.number}: {bad.problem}") }
    }
  }

  io.with_stdout(add => add(output)) catch e { return io.report(3, "patrol: output was lost: {e}") }
  0
}

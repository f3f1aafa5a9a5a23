// The stamp command. This is the only module that reads files or prints.
import cli
import io
import system
import ./reports
import ./versions

// Translates release versions into the stamps that installers and stores accept.
type Command =
  | explain(version: Text)  // show a version's parts

Command is cli.Cli

table Outcome | exit_code: u8 {
  done        | 0
  unusable    | 2
}

fn explain(text: Str) -> Outcome {
  io.write_stdout(reports.explain_version(versions.parse(text)))
  :done
}

fn run(command: Command) -> Outcome {
  match command {
    :explain(version) => explain(version)
  }
}

fn complain(message: Str) { Log.line("stamp: {system.unquoted_line(message)}") }

fn main() -> u8 {
  command = cli.read<Command>("stamp") catch e { return cli.report(e) }
  outcome = run(command) catch e {
    complain("{e}")
    Outcome.unusable
  }

  outcome.exit_code
}

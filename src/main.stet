// The stamp command. This is the only module that reads files or prints.
import cli
import io
import system
import ./bumps
import ./reports
import ./versions { StageName }

// Translates release versions into the stamps that installers and stores accept.
type Command =
  | explain(version: Text)                              // show a version's parts
  | bump(step: bumps.Step, version: Text, BumpOptions)  // print the next version

data BumpOptions {
  stage: StageName?,  // make it a prerelease in this stage
}

Command is cli.Cli
BumpOptions is cli.Cli { stage as "--stage NAME" }

table Outcome | exit_code: u8 {
  done        | 0
  refused     | 1
  unusable    | 2
}

fn explain(text: Str) -> Outcome {
  io.write_stdout(reports.explain_version(versions.parse(text)))
  :done
}

fn bump(step: bumps.Step, text: Str, options: BumpOptions) -> Outcome {
  version = versions.parse(text)
  next = bumps.bump(version, step, options.stage) catch refusal {
    complain("can't bump {version}: {refusal.message}")
    return :refused
  }

  Console.print("{next}")
  :done
}

fn run(command: Command) -> Outcome {
  match command {
    :explain(version) => explain(version)
    :bump(step, version, options) => bump(step, version, options)
  }
}

fn complain(message: Str) { Log.line("stamp: {system.unquoted_line(message)}") }

fn main() -> u8 {
  command = cli.read<Command>("stamp") catch e { return cli.report(e) }
  outcome = run(command) catch e {
    complain("{e}")
    Outcome.unusable
  }

  outcome.exit_code
}

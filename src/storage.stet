// Reads the targets and the history. What's wrong with either is reported with its file's name.
import cli
import io
import ./history { Release }
import ./lines { BadLine }
import ./targets { Roster }
import ./templates

// Stops the command, which then exits with 2.
pub data BadInput { message: Text }

pub BadInput is Shown {
  fn text(self) -> Text { @message }
}

fn in_file(name: Str, problem: BadLine) -> BadInput {
  BadInput { message: "{name}:{problem.line_number}: {problem.message}" }
}

pub fn read_targets(file: cli.File) -> Roster {
  text = io.read_text(file.path())
  known = templates.parse(text) catch e { fail in_file(file.text(), e) }
  if known.active.is_empty() {
    what = if known.retired.is_empty() { "no targets" } else { "only retired targets" }
    fail BadInput { message: "{file.text()} has {what}" }
  }

  known
}

pub fn read_history(file: cli.FileOrDash, known: Roster) -> List<Release> {
  parse_history(file, io.reader_or_stdin(file.path()).read_all(), known)
}

pub fn parse_history(file: cli.FileOrDash, contents: [u8], known: Roster) -> List<Release> {
  history.parse(contents, known) catch e { fail in_file(file.text(), e) }
}

// A save's last step, syncing the folder, can fail once the new history is in place. Undoing it
// could lose the work of a run that has had its turn since, so that failure says what happened
// instead.
pub fn failure_to_update(path: Path, written: List<u8>?, error: io.Error) -> BadInput {
  if written is some(contents) and (io.read(path).starts_with(contents) catch _ { false }) {
    BadInput { message: "the history has changed, but may not have reached the disk: {error}" }
  } else {
    BadInput { message: "{error}" }
  }
}

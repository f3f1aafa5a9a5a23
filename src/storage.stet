// Reads the targets and the history, and saves a changed history.
import cli
import io
import ./history { HistoryLine }
import ./lines { BadLine }
import ./marks { Mark }
import ./targets { Roster }
import ./templates

// Stops the command, which then exits with 2.
pub data BadInput { message: Text }

pub BadInput is Shown {
  fn text(self) -> Text { @message }
}

fn in_file(name: Str, problem: BadLine) -> BadInput {
  BadInput { message: "{name}:{problem.line_number}: {problem.message}" }
}

pub fn read_targets(file: cli.File) -> Roster {
  text = io.read_text(file.path())
  known = templates.parse(text) catch e { fail in_file(file.text(), e) }
  if known.active.is_empty() {
    what = if known.retired.is_empty() { "no targets" } else { "only retired targets" }
    fail BadInput { message: "{file.text()} has {what}" }
  }

  known
}

pub fn read_history(file: cli.FileOrDash, known: Roster) -> List<HistoryLine> {
  parse_history(file, io.reader_or_stdin(file.path()).read_all(), known)
}

pub fn parse_history(file: cli.FileOrDash, contents: [u8], known: Roster) -> List<HistoryLine> {
  history.parse(contents, known) catch e { fail in_file(file.text(), e) }
}

// What's to be saved in place of a history, and what's to be printed once it has been.
pub data Revision { contents: List<u8>, to_print: List<Mark> = [] }

// Runs take turns at this, so no other changes the file between `revise` and the save. `revise`
// gets none if the file is missing. It has to be pure, or the claim wouldn't cover it.
pub fn update_history<E>(
  path: Path,
  revise: pure fn([u8]?) -> Revision fails E uses nothing,
) -> List<Mark> {
  var written: List<u8>? = none, to_print = List<Mark>()
  io.update(path, found => {
    claim if succeeds { revise(found) == Revision { contents: result, to_print } }

    revision = revise(found)
    is_unchanged = found is some(kept) and revision.contents == kept
    written = if is_unchanged { none } else { revision.contents }
    to_print = revision.to_print
    revision.contents
  }) catch io.Error(error) {
    fail failure_to_update(path, written, error)
  }

  to_print
}

// Changes a file in place. For -, it changes standard input, and prints that.
pub fn rewrite_history<E>(
  file: cli.FileOrDash,
  change: pure fn([u8]) -> List<u8> fails E uses nothing,
) {
  if file.path() is some(path) {
    _ = update_history(path, found => Revision {
      contents: change(found else fail io.error(path, :missing)),
    })
  } else {
    io.write_stdout(change(io.read_stdin()))
  }
}

// A save's last step, syncing the folder, can fail once the new history is in place. Undoing it
// could lose the work of a run that has had its turn since, so that failure says what happened
// instead.
fn failure_to_update(path: Path, written: List<u8>?, error: io.Error) -> BadInput {
  if written is some(contents) and (io.read(path).starts_with(contents) catch _ { false }) {
    BadInput { message: "the history has changed, but may not have reached the disk: {error}" }
  } else {
    BadInput { message: "{error}" }
  }
}

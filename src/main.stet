// The stamp command. This is the only module that uses files or prints.
import cli
import io
import system
import ./approval
import ./audits
import ./bumps
import ./decoding
import ./freezing
import ./history { Release }
import ./lines { BadLine }
import ./marks { Mark, Refused }
import ./reports
import ./room
import ./stamps
import ./targets { Roster, Target }
import ./templates
import ./versions { StageName }

// Any other way to print would choose its own exit code for lost output.
claim never uses Stdout except [io.write_stdout, cli.read, cli.report]

// Only these commands write, and only by an update, which takes its turn and replaces the whole
// file.
claim never uses files except [files.read, io.update]
claim never uses io.update except [record, freeze]

// An empty history is what a failed command in a pipe leaves. So it's never audited or searched for
// a stamp, and it's used for an approval exactly when the command line has --first.
claim before audits.audit(_, past) { not past.is_empty() }
claim before decoding.shipped_with(_, _, past) { not past.is_empty() }

claim before approval.approve(_, _, past) {
  any cli.read<Command> returned command {
    command is :approve(_, _, options) | :record(_, _, options) and options.first == past.is_empty()
  }
}

// Any other freeze leaves every answer as it was.
claim before freezing.mark_unshipped(_, _, _) {
  any cli.read<Command> returned command { command is :freeze(_, options) and options.unshipped }
}

// Translates release versions into the stamps that installers and stores accept.
type Command =
  | explain(version: Text, ExplainOptions)  // show a version's parts
  // print the next version, where STEP is major, minor, patch, pre or final
  | bump(step: bumps.Step, version: Text, BumpOptions)
  | translate(version: Text, TargetOptions)           // print a version's stamps
  | decode(target: Text, stamp: Text, DecodeOptions)  // print the versions that have a stamp
  // print a new version's stamps, if they keep their order against a history
  | approve(version: Text, history: cli.FileOrDash, ApproveOptions)
  // approve a new version, and add its stamps to the history
  | record(version: Text, history: cli.FileOrDash, ApproveOptions)
  // add today's stamps to each line of a history that lacks them
  | freeze(history: cli.FileOrDash, FreezeOptions)
  // report a history's collisions and reversed pairs, and the room left in each field
  | audit(history: cli.FileOrDash, TargetOptions)

data ExplainOptions {
  targets: cli.File?,  // also show how each of these targets stamps it
}

data TargetOptions {
  targets: cli.File,  // the file of templates
  only: Text?,        // use just this target
}

data ApproveOptions {
  targets: cli.File,  // the file of templates
  only: Text?,        // use just this target
  first: Bool,        // this is the first release, so the history has to be empty
}

data FreezeOptions {
  targets: cli.File,  // the file of templates
  only: Text?,        // use just this target
  unshipped: Bool,    // add NAME=- instead, as for a new target that they never shipped to
} where only is not none or not unshipped, "--unshipped needs --only, to name the target"

data DecodeOptions {
  targets: cli.File,         // the file of templates
  history: cli.FileOrDash?,  // print just the releases in it that shipped with the stamp
}

data BumpOptions {
  stage: StageName?,  // make it a prerelease in this stage
}

Command is cli.Cli
ExplainOptions is cli.Cli { targets as "-t --targets FILE" }
TargetOptions is cli.Cli { targets as "-t --targets FILE", only as "--only NAME" }
ApproveOptions is cli.Cli { targets as "-t --targets FILE", only as "--only NAME" }
FreezeOptions is cli.Cli { targets as "-t --targets FILE", only as "--only NAME" }
DecodeOptions is cli.Cli { targets as "-t --targets FILE", history as "--history FILE" }
BumpOptions is cli.Cli { stage as "--stage NAME" }

table Outcome | exit_code: u8 {
  done        | 0
  refused     | 1
  unusable    | 2
}

type BadInput { message: Text }

BadInput is Shown {
  fn text(self) -> Text { @message }
}

fn in_file(name: Str, problem: BadLine) -> BadInput {
  BadInput { message: "{name}:{problem.line_number}: {problem.message}" }
}

fn read_targets(file: cli.File) -> Roster {
  text = io.read_text(file.path())
  known = templates.parse(text) catch e { fail in_file(file.text(), e) }
  if known.active.is_empty() {
    what = if known.retired.is_empty() { "no targets" } else { "only retired targets" }
    fail BadInput { message: "{file.text()} has {what}" }
  }

  known
}

fn read_history(file: cli.FileOrDash, known: Roster) -> List<Release> {
  parse_history(file, io.reader_or_stdin(file.path()).read_all(), known)
}

fn parse_history(file: cli.FileOrDash, contents: [u8], known: Roster) -> List<Release> {
  history.parse(contents, known) catch e { fail in_file(file.text(), e) }
}

// A save's last step, syncing the folder, can fail once the new history is in place. Undoing it
// could lose the work of a run that has had its turn since, so that failure says what happened
// instead.
fn failure_to_update(path: Path, written: List<u8>?, error: io.Error) -> BadInput {
  if written is some(contents) and (io.read(path).starts_with(contents) catch _ { false }) {
    BadInput { message: "the history has changed, but may not have reached the disk: {error}" }
  } else {
    BadInput { message: "{error}" }
  }
}

fn choose(known: Roster, only: Text?) -> List<Target> {
  claim if only is none { succeeds and identical(result, known.active) }
  claim if succeeds and only is some(wanted) {
    result is [target] and target.name == wanted and known.active.has(target)
  }

  name = only else return known.active
  [find_target(known, name)]
}

fn find_target(known: Roster, name: Str) -> Target {
  if known.retired.has(name) { fail BadInput { message: "the target '{name}' is retired" } }
  known.active.first_where(target => target.name == name)
    else fail BadInput { message: "no target is named '{name}'" }
}

fn print_marks(found: [Mark], is_bare: Bool) {
  io.write_stdout(
    found.map(mark => if is_bare { "{mark.bare_text()}\n" } else { "{mark}\n" }).join("")
  )
}

fn refuse(refused: Refused) -> Outcome {
  for reason in refused.reasons { complain(reason) }
  :refused
}

const batch_bytes = 64 * 1024

// This stands in for io.with_stdout, which ends the program if its pipe is closed.
fn print_in_batches(fill: fn(fn([u8]) fails io.Error) fails io.Error) {
  var batch = List<u8>()
  fill(bytes => {
    batch.extend(bytes)
    if batch.size >= batch_bytes {
      io.write_stdout(batch)
      batch.clear()
    }
  })

  io.write_stdout(batch)
}

fn explain(text: Str, options: ExplainOptions) -> Outcome {
  version = versions.parse(text)
  var sections: List<Text> = [reports.explain_version(version)]
  if options.targets is some(file) {
    sections += read_targets(file).active.map(target => reports.explain_stamp(target, version))
  }

  io.write_stdout(sections.join("\n"))
  :done
}

fn bump(step: bumps.Step, text: Str, options: BumpOptions) -> Outcome {
  version = versions.parse(text)
  next = bumps.bump(version, step, options.stage) catch refusal {
    complain("can't bump {version}: {refusal.message}")
    return :refused
  }

  io.write_stdout("{next}\n")
  :done
}

fn translate(text: Str, options: TargetOptions) -> Outcome {
  version = versions.parse(text)
  chosen = choose(read_targets(options.targets), options.only)
  found = marks.collect(
    chosen,
    version,
    target => stamps.translate(target, version),
  ) catch refused {
    return refuse(refused)
  }

  print_marks(found, is_bare: options.only is not none)
  :done
}

fn decode(name: Str, text: Str, options: DecodeOptions) -> Outcome {
  known = read_targets(options.targets)
  target = find_target(known, name)
  stamp = stamps.parse(target, text)
  file = options.history else return print_decoded(
    decoding.decode(target, stamp),
    "{name}: no version has the stamp {text}",
  )

  releases = read_history(file, known)
  check_not_empty(releases)
  shipped = decoding.shipped_with(target, stamp, releases)
  print_decoded(shipped, "{name}: no release in the history shipped as {text}")
}

fn print_decoded<T: Shown>(found: [T], if_none: Str) -> Outcome {
  if found.is_empty() {
    complain(if_none)
    return :refused
  }

  io.write_stdout(found.map(version => "{version}\n").join(""))
  :done
}

fn approve(text: Str, file: cli.FileOrDash, options: ApproveOptions) -> Outcome {
  // Each chosen target is asked about the given version and the whole history.
  claim before approval.approve_all(asked_of, asked, past) {
    versions.parse(text) == asked
      and last choose returned all_chosen
      and identical(all_chosen, asked_of)
      and last read_history returned all
      and identical(all, past)
  }

  claim before io.write_stdout(_) { last approval.approve_all returned _ }
  claim approval.approve_all.calls.size <= 1
  claim if succeeds { (result == :done) == (approval.approve_all returned _) }

  version = versions.parse(text)
  known = read_targets(options.targets)
  chosen = choose(known, options.only)
  releases = read_history(file, known)
  check_first(options, releases)
  approved = approval.approve_all(chosen, version, releases) catch refused {
    return refuse(refused)
  }

  print_marks(approved, is_bare: options.only is not none)
  :done
}

fn check_first(options: ApproveOptions, releases: [Release]) {
  if releases.is_empty() and not options.first {
    fail BadInput { message: "the history has no releases, so pass --first if this is the first" }
  }

  if options.first and not releases.is_empty() {
    fail BadInput { message: "the history already has releases, so leave out --first" }
  }
}

fn record(text: Str, file: cli.FileOrDash, options: ApproveOptions) -> Outcome {
  claim before approval.approve_all(asked_of, asked, _) {
    versions.parse(text) == asked and last choose returned all and identical(all, asked_of)
  }

  claim before io.write_stdout(_) { io.update returned _ }
  claim if succeeds { (result == :done) == (io.update returned _) }

  version = versions.parse(text)
  known = read_targets(options.targets)
  chosen = choose(known, options.only)
  path = file.path() else fail BadInput { message: "record needs a file to add to, and not -" }

  // The approval is inside the update, so that no other run can record between it and the save.
  var approved = List<Mark>(), written: List<u8>? = none
  io.update(path, found => {
    // Nothing is saved unless it's approved against all that the file has now, which is kept.
    claim if succeeds {
      history.parse(found else [], known) returns past
        and approval.approve_all(chosen, version, past) returns new
        and approved == new
        and result == history.with_release(found else [], version, known, new)
    }

    claim if succeeds and found is some(kept) { result.starts_with(kept) }

    if found is none and not options.first { fail io.error(path, :missing) }
    contents = found else []
    releases = parse_history(file, contents, known)
    check_first(options, releases)
    approved = approval.approve_all(chosen, version, releases)
    extended = history.with_release(contents, version, known, approved)
    written = extended
    extended
  }) catch e {
    match e {
      Refused(refused) => return refuse(refused)
      BadInput(problem) => fail problem
      io.Error(error) => fail failure_to_update(path, written, error)
    }
  }

  print_marks(approved, is_bare: options.only is not none) catch e {
    fail BadInput { message: "{version} is recorded, but its stamps weren't printed: {e}" }
  }

  :done
}

fn freeze(file: cli.FileOrDash, options: FreezeOptions) -> Outcome {
  known = read_targets(options.targets)
  chosen = choose(known, options.only)
  path = file.path() else {
    frozen = frozen_history(
      file,
      io.read_stdin(),
      known,
      chosen,
      options.unshipped,
    ) catch Refused(refused) {
      return refuse(refused)
    }

    io.write_stdout(frozen)
    return :done
  }

  var written: List<u8>? = none
  io.update(path, found => {
    contents = found else fail io.error(path, :missing)
    frozen = frozen_history(file, contents, known, chosen, options.unshipped)
    written = if frozen == contents { none } else { frozen }
    frozen
  }) catch e {
    match e {
      Refused(refused) => return refuse(refused)
      BadInput(problem) => fail problem
      io.Error(error) => fail failure_to_update(path, written, error)
    }
  }

  :done
}

fn frozen_history(
  file: cli.FileOrDash,
  contents: [u8],
  known: Roster,
  chosen: [Target],
  is_unshipped: Bool,
) -> List<u8> {
  releases = parse_history(file, contents, known)
  check_not_empty(releases)
  if is_unshipped { return freezing.mark_unshipped(contents, releases, chosen) }
  freezing.freeze(contents, releases, chosen)
}

fn check_not_empty(releases: [Release]) {
  if releases.is_empty() { fail BadInput { message: "the history has no releases" } }
}

fn audit(file: cli.FileOrDash, options: TargetOptions) -> Outcome {
  // Each chosen target is audited against the whole history.
  claim before audits.audit(_, past) { last read_history returned all and identical(all, past) }
  claim if succeeds {
    last choose returned all and every target in all { audits.audit(target, _) returned _ }
  }

  claim if succeeds {
    (result == :done) == every audits.audit returned found { found.is_clean() }
  }

  known = read_targets(options.targets)
  chosen = choose(known, options.only)
  releases = read_history(file, known)
  check_not_empty(releases)

  var outcome = Outcome.done
  print_in_batches(write => {
    for at, target in chosen {
      if at > 0 { write("\n") }
      findings = audits.audit(target, releases)
      if not findings.is_clean() { outcome = :refused }
      reports.write_audit(target, findings, write)
      write(reports.room_table(room.measure(target, releases)))
    }
  })

  outcome
}

fn run(command: Command) -> Outcome {
  match command {
    :explain(version, options) => explain(version, options)
    :bump(step, version, options) => bump(step, version, options)
    :translate(version, options) => translate(version, options)
    :decode(target, stamp, options) => decode(target, stamp, options)
    :approve(version, file, options) => approve(version, file, options)
    :record(version, file, options) => record(version, file, options)
    :freeze(file, options) => freeze(file, options)
    :audit(file, options) => audit(file, options)
  }
}

fn complain(message: Str) { Log.line("stamp: {system.unquoted_line(message)}") }

fn run_command_line() -> u8 {
  command = cli.read<Command>("stamp", reject_repeats: true, prints_help: false) catch e {
    if e.reason != :help { return cli.report(e) }
    io.write_stdout(e.help.map(line => "{line}\n").join(""))
    return Outcome.done.exit_code
  }

  run(command).exit_code
}

fn main() -> u8 {
  run_command_line() catch e {
    complain("{e}")
    Outcome.unusable.exit_code
  }
}

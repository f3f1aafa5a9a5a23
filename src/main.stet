// The stamp command. Each subcommand reads its input, asks other modules, and prints the answer.
import cli
import io
import ./approval
import ./audits
import ./bumps
import ./choosing { choose, find_target }
import ./command_line {
  ApproveOptions, BumpOptions, Command, DecodeOptions, ExplainOptions, FreezeOptions, TargetOptions,
}
import ./decoding
import ./freezing
import ./history { HistoryLine }
import ./marks { Mark, Refused }
import ./output { complain, print_in_batches, print_marks }
import ./reports
import ./room
import ./stamps
import ./storage {
  BadInput, Revision, parse_history, read_history, read_targets, rewrite_history, update_history,
}
import ./targets { Roster, Target }
import ./tracing
import ./versions

// Any other way to print would choose its own exit code for lost output.
claim never uses Stdout except [io.write_stdout, cli.read, cli.report]

// Only these commands write, and only by an update, which takes its turn and replaces the whole
// file.
claim never uses files except [files.read, io.update]
claim never uses io.update except [record, freeze]

// An empty history is what a failed command in a pipe leaves. So it's never audited or searched for
// a stamp, and it's used for an approval exactly when the command line has --first.
claim before audits.audit(_, past) { not past.is_empty() }
claim before tracing.shipped_with(_, _, past) { not past.is_empty() }

claim before approval.approve(_, _, past) {
  any cli.read<Command> returned command {
    command is :approve(_, _, options) | :record(_, _, options) and options.first == past.is_empty()
  }
}

// Any other freeze leaves every answer as it was.
claim before freezing.mark_unshipped(_, _, _) {
  any cli.read<Command> returned command { command is :freeze(_, options) and options.unshipped }
}

table Outcome | exit_code: u8 {
  done        | 0
  refused     | 1
  unusable    | 2
}

fn refuse(refused: Refused) -> Outcome {
  for reason in refused.reasons { complain(reason) }
  :refused
}

fn explain(text: Str, options: ExplainOptions) -> Outcome {
  version = versions.parse(text)
  var sections: List<Text> = [reports.explain_version(version)]
  if options.targets is some(file) {
    sections += read_targets(file).active.map(target => reports.explain_stamp(target, version))
  }

  io.write_stdout(sections.join("\n"))
  :done
}

fn bump(step: bumps.Step, text: Str, options: BumpOptions) -> Outcome {
  version = versions.parse(text)
  next = bumps.bump(version, step, options.stage) catch refusal {
    complain("can't bump {version}: {refusal.message}")
    return :refused
  }

  io.write_stdout("{next}\n")
  :done
}

fn translate(text: Str, options: TargetOptions) -> Outcome {
  version = versions.parse(text)
  chosen = choose(read_targets(options.targets), options.only)
  found = marks.collect(
    chosen,
    version,
    target => stamps.translate(target, version),
  ) catch refused {
    return refuse(refused)
  }

  print_marks(found, is_bare: options.only is not none)
  :done
}

fn decode(name: Str, text: Str, options: DecodeOptions) -> Outcome {
  known = read_targets(options.targets)
  target = find_target(known, name)
  stamp = stamps.parse(target, text)
  if options.history is some(file) {
    past = read_history(file, known)
    check_not_empty(past)
    shipped = tracing.shipped_with(target, stamp, past)
    print_decoded(shipped, if_none: "{name}: no release in the history shipped as {text}")
  } else {
    patterns = decoding.decode(target, stamp)
    print_decoded(patterns, if_none: "{name}: no version has the stamp {text}")
  }
}

fn print_decoded<T: Shown>(found: [T], if_none: Str) -> Outcome {
  if found.is_empty() {
    complain(if_none)
    return :refused
  }

  io.write_stdout(found.map(version => "{version}\n").join(""))
  :done
}

fn approve(text: Str, file: cli.FileOrDash, options: ApproveOptions) -> Outcome {
  // Each chosen target is asked about the given version and the whole history.
  claim before approval.approve_all(asked_of, asked, past) {
    versions.parse(text) == asked
      and last choose returned all_chosen
      and identical(all_chosen, asked_of)
      and last read_history returned all
      and identical(all, past)
  }

  claim before io.write_stdout(_) { last approval.approve_all returned _ }
  claim approval.approve_all.calls.size <= 1
  claim if succeeds { (result == :done) == (approval.approve_all returned _) }

  version = versions.parse(text)
  known = read_targets(options.targets)
  chosen = choose(known, options.only)
  past = read_history(file, known)
  check_first(options, past)
  approved = approval.approve_all(chosen, version, past) catch refused { return refuse(refused) }

  print_marks(approved, is_bare: options.only is not none)
  :done
}

fn check_first(options: ApproveOptions, past: [HistoryLine]) {
  if past.is_empty() and not options.first {
    fail BadInput { message: "the history has no releases, so pass --first if this is the first" }
  }

  if options.first and not past.is_empty() {
    fail BadInput { message: "the history already has releases, so leave out --first" }
  }
}

fn record(text: Str, file: cli.FileOrDash, options: ApproveOptions) -> Outcome {
  claim before approval.approve_all(asked_of, asked, _) {
    versions.parse(text) == asked and last choose returned all and identical(all, asked_of)
  }

  claim before io.write_stdout(_) { io.update returned _ }
  claim if succeeds { (result == :done) == (io.update returned _) }

  version = versions.parse(text)
  known = read_targets(options.targets)
  chosen = choose(known, options.only)
  path = file.path() else fail BadInput { message: "record needs a file to add to, and not -" }

  // The approval is inside the update, so that no other run can record between it and the save.
  approved = update_history(path, found => {
    // Nothing is saved unless it's approved against all that the file has now, which is kept.
    claim if succeeds {
      history.parse(found else [], known) returns past
        and approval.approve_all(chosen, version, past) returns new
        and result.to_print == new
        and result.contents == history.with_release(found else [], version, known, new)
    }

    claim if succeeds and found is some(kept) { result.contents.starts_with(kept) }

    if found is none and not options.first { fail io.error(path, :missing) }
    contents = found else []
    past = parse_history(file, contents, known)
    check_first(options, past)
    added = approval.approve_all(chosen, version, past)
    Revision { contents: history.with_release(contents, version, known, added), to_print: added }
  }) catch Refused(refused) {
    return refuse(refused)
  }

  print_marks(approved, is_bare: options.only is not none) catch e {
    fail BadInput { message: "{version} is recorded, but its stamps weren't printed: {e}" }
  }

  :done
}

fn freeze(file: cli.FileOrDash, options: FreezeOptions) -> Outcome {
  known = read_targets(options.targets)
  chosen = choose(known, options.only)
  rewrite_history(file, contents => {
    past = parse_history(file, contents, known)
    check_not_empty(past)
    if options.unshipped {
      freezing.mark_unshipped(contents, past, chosen)
    } else {
      freezing.freeze(contents, past, chosen)
    }
  }) catch Refused(refused) {
    return refuse(refused)
  }

  :done
}

fn check_not_empty(past: [HistoryLine]) {
  if past.is_empty() { fail BadInput { message: "the history has no releases" } }
}

fn audit(file: cli.FileOrDash, options: TargetOptions) -> Outcome {
  // Each chosen target is audited against the whole history.
  claim before audits.audit(_, past) { last read_history returned all and identical(all, past) }
  claim if succeeds {
    last choose returned all and every target in all { audits.audit(target, _) returned _ }
  }

  claim if succeeds {
    (result == :done) == every audits.audit returned found { found.is_clean() }
  }

  known = read_targets(options.targets)
  chosen = choose(known, options.only)
  past = read_history(file, known)
  check_not_empty(past)

  var outcome = Outcome.done
  print_in_batches(write => {
    for at, target in chosen {
      if at > 0 { write("\n") }
      findings = audits.audit(target, past)
      if not findings.is_clean() { outcome = :refused }
      reports.write_audit(target, findings, write)
      write(reports.room_table(room.measure(target, past)))
    }
  })

  outcome
}

fn run(command: Command) -> Outcome {
  match command {
    :explain(version, options) => explain(version, options)
    :bump(step, version, options) => bump(step, version, options)
    :translate(version, options) => translate(version, options)
    :decode(target, stamp, options) => decode(target, stamp, options)
    :approve(version, file, options) => approve(version, file, options)
    :record(version, file, options) => record(version, file, options)
    :freeze(file, options) => freeze(file, options)
    :audit(file, options) => audit(file, options)
  }
}

fn run_command_line() -> u8 {
  command = cli.read<Command>("stamp", reject_repeats: true, prints_help: false) catch e {
    if e.reason != :help { return cli.report(e) }
    io.write_stdout(e.help.map(line => "{line}\n").join(""))
    return Outcome.done.exit_code
  }

  run(command).exit_code
}

pub fn main() -> u8 {
  run_command_line() catch e {
    complain("{e}")
    Outcome.unusable.exit_code
  }
}

// Compares the commands with src/model.tests, on generated templates and histories.
import server/scenarios { CommandResult, read_file, run_command, write_file }
import ../history
import ../model { World, dotted, target_names }
import ../samples { Bit, SmallVersion }
import ../stamps
import ../templates
import ./machine { ios_target, unusable, with_files }

fn in_world(world: World, scene: fn()) {
  with_files(world.targets_file(), world.history_file(), scene)
}

// Runs a command for both of a world's targets and for each alone. A stamp is none if it's refused.
fn expect_stamps(command: Str, expected: [List<Int>?], skips: [Bool]) {
  var all = ""
  for at, name in target_names {
    alone = run_command("{command} -t targets --only {name}")
    if expected[at] is some(stamp) {
      expect (alone.exit_code, alone.stdout) == (0, "{dotted(stamp)}\n")
      all += "{name}={dotted(stamp)}\n"
    } else {
      expect (alone.exit_code, alone.stdout) == (1, "") and alone.stderr.contains("stamp: {name}: ")
      if skips[at] { all += "{name}=-\n" }
    }
  }

  together = run_command("{command} -t targets")
  if [0, 1].any(at => expected[at] is none and not skips[at]) or not skips.has(false) {
    expect (together.exit_code, together.stdout) == (1, "")
  } else {
    expect (together.exit_code, together.stdout) == (0, all)
  }
}

// What each command that doesn't write says of one target.
fn answers_for(world: World, at: Int, new: SmallVersion) -> List<CommandResult> {
  name = target_names[at]
  var questions: List<Text> = [
    "translate {new.written()} --only {name}",
    "approve {new.written()} history --only {name}",
    "audit history --only {name}",
  ]
  if world.targets[at].stamp(new) is some(stamp) {
    questions.push("decode {name} {dotted(stamp)} --history history")
  }

  questions.map(question => run_command("{question} -t targets"))
}

test "translate and approve agree with the model" (world: World, new: SmallVersion) with scenarios {
  in_world(world, () => {
    skips = world.targets.map(target => target.skips(new))
    translated = world.targets.map(target => target.stamp(new))
    expect_stamps("translate {new.written()}", translated, skips)
    approved = [0, 1].map(at => world.approved_stamp(at, new))
    expect_stamps("approve {new.written()} history{world.first_flag()}", approved, skips)
  })
}

test "record answers as approve does, and its line reads back as just those stamps" (
  world: World,
  new: SmallVersion,
  only: Bit?,
) with scenarios {
  in_world(world, () => {
    var arguments = "{new.written()} history -t targets{world.first_flag()}"
    if only is some(at) { arguments += " --only {target_names[at]}" }
    approved = run_command("approve {arguments}")
    expect run_command("record {arguments}") == approved

    saved = read_file("history") else panic("expected a history")
    if approved.exit_code != 0 {
      expect saved == world.history_file()
      return
    }

    known = templates.parse(world.targets_file())
    parsed = history.parse(saved, known)
    expect saved.starts_with(world.history_file()) and parsed.size == world.lines.size + 1

    added = parsed[world.lines.size]
    expect added.version == new.version()
    for at, target in known.active {
      if (only else at) == at and world.approved_stamp(at, new) is some(numbers) {
        expect added.standing(target) == :known(:shipped(stamps.Stamp { numbers }))
      } else {
        expect added.standing(target) == :known(:not_shipped)
      }
    }
  })
}

test "freezing agrees with the model, and changes no answer" (
  world: World,
  new: SmallVersion,
  only: Bit?,
) with scenarios {
  in_world(world, () => {
    questions: List<Text> = [
      "audit history -t targets",
      "approve {new.written()} history -t targets --only first",
      "approve {new.written()} history -t targets --only second",
    ]
    answers = questions.map(question => run_command(question))

    var command = "freeze history -t targets"
    if only is some(at) { command += " --only {target_names[at]}" }
    expected = world.frozen_file(only)
    exit_code = if world.lines.is_empty() { 2 } else if expected is none { 1 } else { 0 }
    for _ in 0..2 {
      frozen = run_command(command)
      expect (frozen.exit_code, frozen.stdout) == (exit_code, "")
      expect read_file("history") == (expected else world.history_file())
    }

    expect questions.map(question => run_command(question)) == answers
  })
}

test "after --unshipped, a target has had just the releases that are recorded for it" (
  world: World,
  new: SmallVersion,
  at: Bit,
) with scenarios {
  in_world(world, () => {
    for _ in 0..2 {
      marked = run_command("freeze history -t targets --only {target_names[at]} --unshipped")
      expect (marked.exit_code, marked.stdout) == (if world.lines.is_empty() { 2 } else { 0 }, "")
      expect read_file("history") == world.unshipped_file(at)
    }

    skips = world.targets.map(target => target.skips(new))
    approved = [0, 1].map(asked => world.with_unshipped(at).approved_stamp(asked, new))
    expect_stamps("approve {new.written()} history{world.first_flag()}", approved, skips)
  })
}

test "adding or retiring a target changes no answer for another, and loses no history" (
  world: World,
  new: SmallVersion,
  at: Bit,
) with scenarios {
  (name, other) = (target_names[at], target_names[1 - at])
  past = world.history_file()
  freeze_one = "freeze - -t targets --only {name}"
  in_world(world, () => {
    answers = answers_for(world, at, new)
    frozen = run_command(freeze_one, input: past)
    retired = "{other} retired\n{world.targets[at].line(name)}"
    added = "{ios_target}\n{world.targets_file()}"
    for changed in [retired, added] {
      write_file("targets", changed)
      expect answers_for(world, at, new) == answers
      expect run_command(freeze_one, input: past) == frozen
    }

    _ = run_command("freeze history -t targets --only ios --unshipped")
    expect answers_for(world, at, new) == answers
    expect read_file("history")?.replace(" ios=-", "") == past
  })
}

test "no command prints or writes anything for a retired target" (
  world: World,
  new: SmallVersion,
  at: Bit,
) with scenarios {
  // It's renamed, since messages use "first" as a plain word.
  past = world.history_file().replace(target_names[1 - at], "gone")
  in_world(world, () => {
    write_file("history", past)
    write_file("targets", "{world.targets[at].line(target_names[at])}gone retired")
    expect run_command("translate {new.written()} -t targets").exit_code != 2
    for command in [
      "explain {new.written()}",
      "translate {new.written()}",
      "audit history",
      "approve {new.written()} history",
      "record {new.written()} history",
      "freeze history",
    ] {
      ran = run_command("{command} -t targets")
      expect not ran.stdout.contains("gone") and not ran.stderr.contains("gone")
    }

    saved = read_file("history") else panic("expected a history")
    expect saved.words().filter(word => word.starts_with("gone"))
      == past.words().filter(word => word.starts_with("gone"))
  })
}

test "decode names every release that shipped with a stamp, and no other" (
  world: World,
  other: SmallVersion,
  at: Bit,
) with scenarios {
  // These are the stamps that shipped, and those that the template gives, shipped or not.
  listed = world.lines.map(line => line.version) + [other]
  asked = world.shipped_to(at).filter_map(past => past.stamp)
    + listed.filter_map(version => world.targets[at].stamp(version))
  in_world(world, () => {
    for stamp in Set.of(asked) {
      decoded =
        run_command("decode {target_names[at]} {dotted(stamp)} -t targets --history history")
      expected = world.shipped_as(at, stamp)
      exit_code = if world.lines.is_empty() { 2 } else if expected.is_empty() { 1 } else { 0 }
      expect (decoded.exit_code, decoded.stdout.lines().map(line => "{line}"))
        == (exit_code, expected)
    }
  })
}

test "audit agrees with the model" (world: World) with scenarios {
  in_world(world, () => {
    audited = run_command("audit history -t targets")
    if world.lines.is_empty() {
      expect audited == unusable("the history has no releases")
      return
    }

    is_clean = [0, 1].all(at => world.faults(at).is_empty() and world.blocked_line(at) is none)
    expect audited.exit_code == if is_clean { 0 } else { 1 }

    sections = audited.stdout.split_text("\n\n").list()
    expect sections.size == 2
    for at, section in sections {
      faults = world.faults(at)
      counts = [
        world.release_count(at).with_noun("release", "releases"),
        faults.count(fault => fault.starts_with("collision")).with_noun("collision", "collisions"),
        faults
          .count(fault => fault.starts_with("reversed"))
          .with_noun("reversed pair", "reversed pairs"),
        "{faults.count(fault => fault.starts_with("refused"))} refused",
      ]
      var rows = section.cut_text("  field").0.lines()
      if world.blocked_line(at) is some(line) { expect rows.pop() == "  {line}" }
      expect rows[0] == "{target_names[at]}: {counts.join(", ")}"
      expect rows[1..].map(row => "{row.trim().cut_text(", as ").0}").sorted() == faults
    }
  })
}

test "repeating lines later in a history never changes its audit" (world: World, picks: List<u8>)
    with scenarios {
  in_world(world, () => {
    past = world.history_file()
    entries = past.lines()
    repeats = if entries.is_empty() {
      ""
    } else {
      picks.map(pick => entries[pick % entries.size]).join("\n")
    }

    expect run_command("audit - -t targets", input: past + repeats)
      == run_command("audit history -t targets")
  })
}

test "an audit's room agrees with the model" (world: World) with scenarios {
  in_world(world, () => {
    for at, name in target_names {
      report = run_command("audit history -t targets --only {name}").stdout
      if world.lines.is_empty() {
        expect report == ""
        continue
      }

      rows = (report.cut_text("set by\n").1 else panic("expected a table")).lines()
      expected = world.room_rows(at)
      expect rows.size == expected.size
      for i, row in rows {
        expect "{row.words().list().join(" ")} ".starts_with("{expected[i]} ")
      }
    }
  })
}

// Targets that skip prereleases, that are added or that are retired, across the commands.
import server/scenarios { CommandResult, read_file, run_command, write_file }
import ./machine { ios_target, printed, refused, t_target, unusable, with_examples }

test "a target that skips a prerelease raises no objection, unless all of them skip it"
    with scenarios {
  with_examples(() => {
    write_file("past", "4.2.0-rc.3 windows=- android=- store=9.0.0.0\n256.0.0 windows=- android=-")
    for command in ["translate 4.2.0-rc.3 -t with_store", "approve 4.2.0-rc.3 past -t with_store"] {
      expect run_command(command) == printed("windows=4.2.0.3003\nandroid=40200303\nstore=-")
      expect run_command("{command} --only store")
        == refused(["store: skips prereleases, so 4.2.0-rc.3 has no stamp"])
    }

    expect run_command("translate 256.0.0-rc.1 -t with_store")
      == refused(["android: major 256 is above its field's limit of 209"])
    expect run_command("explain 4.2.0-x.y.z -t with_store").stdout
      .ends_with("\n\nstore: skips prereleases\n")
  })
}

test "skipping passes over no final release, and no recorded stamp" with scenarios {
  with_examples(() => {
    expect run_command("explain 4.2.0+b-1 -t with_store").stdout.contains("\nstore: 4.2.0.0\n")

    command = "approve 4.2.0 - -t with_store --only store"
    expect run_command(command, input: "4.2.0-rc.1") == printed("4.2.0.0")
    expect run_command(command, input: "4.2.0-rc.1 store=4.2.0.0")
      == refused(["store: 4.2.0.0 isn't above 4.2.0.0, from the earlier 4.2.0-rc.1"])
    expect run_command(command, input: "4.2.0+b-1")
      == refused(["store: 4.2.0+b-1 has already shipped, as 4.2.0.0"])
  })
}

test "an old release can be recorded on a new target, once it's marked unshipped" with scenarios {
  with_examples(() => {
    write_file("targets", t_target)
    expect run_command("record 1.0.0 past -t targets --first") == printed("t=10000")
    expect run_command("record 1.1.0 past -t targets") == printed("t=10100")

    write_file("targets", "{t_target}\n{ios_target}")
    expect run_command("freeze past -t targets --only ios --unshipped") == CommandResult {}
    expect run_command("record 1.1.0 past -t targets --only ios") == printed("1.1.0")
    expect run_command("freeze past -t targets") == CommandResult {}
    expect read_file("past") == "1.0.0 t=10000 ios=-\n1.1.0 t=10100 ios=-\n1.1.0 t=- ios=1.1.0\n"
  })
}

test "what a history says of a retired target is kept and ignored" with scenarios {
  value = each("1.0", "-", "", "v=1/é")
  past = "0.9.0 gone=-\n1.0.0 t=10000 gone={value}\n"
  with_examples(() => {
    write_file("targets", "gone retired  # since 1.0.0\n{t_target}")
    write_file("past", past)
    expect run_command("approve 1.1.0 past -t targets --only t") == printed("10100")
    expect run_command("record 1.1.0 past -t targets") == printed("t=10100")
    expect run_command("freeze past -t targets") == CommandResult {}
    expect read_file("past") == "0.9.0 gone=- t=900\n1.0.0 t=10000 gone={value}\n1.1.0 t=10100\n"
  })
}

test "a retired target can't be chosen, or be all that there is" with scenarios {
  with_examples(() => {
    write_file("targets", "gone retired\n{t_target}")
    write_file("none", "gone retired\nold retired")
    write_file("past", "1.0.0 gone=1")
    for command in [
      "translate 1.1.0 --only gone",
      "approve 1.1.0 past --only gone",
      "record 1.1.0 past --only gone",
      "freeze past --only gone",
      "freeze past --only gone --unshipped",
      "audit past --only gone",
      "decode gone 1",
      "decode gone 1 --history past",
    ] {
      expect run_command("{command} -t targets") == unusable("the target 'gone' is retired")
    }

    expect run_command("{each("explain 1.1.0", "translate 1.1.0", "audit past")} -t none")
      == unusable("none has only retired targets")
    expect read_file("past") == "1.0.0 gone=1"
  })
}

test "an unknown name in a history stops the command, and suggests retiring it" with scenarios {
  with_examples(() => {
    write_file("targets", "old retired\n{t_target}")
    expect run_command("approve 1.1.0 - -t targets", input: "1.0.0 t=10000 gone=1.0\n") == unusable(
      "-:1: no target is named 'gone', so if it was dropped, add 'gone retired' to the targets"
    )
  })
}

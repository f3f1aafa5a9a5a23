// Examples of each command.
import server/scenarios { CommandResult, read_file, read_file_bytes, run_command, write_file }
import ./end_to_end/machine { ios_target, printed, refused, t_target, unusable, with_examples }

test "a template that could pass its max stops even a version that wouldn't" with scenarios {
  with_examples(() => {
    write_file("targets", `android {major:0..210}{minor:7d} max=2100000000`)
    expect run_command("translate 1.0.0 -t targets") == unusable(
      "targets:1: a number can reach 2109999999, above max=2100000000, so narrow a field"
    )
  })
}

test "targets that can't be used are reported" with scenarios {
  with_examples(() => {
    write_file("empty", "# Nothing yet\n")
    write_file("bad", "\nios\n")
    expect run_command("translate 1.0.0 -t empty") == unusable("empty has no targets")
    expect run_command("translate 1.0.0 -t bad") == unusable("bad:2: ios needs a template")
    expect run_command("translate 1.0.0 -t gone") == unusable(`"gone": no such file or folder`)
    expect run_command("translate 1.0.0 -t targets --only ios")
      == unusable("no target is named 'ios'")
  })
}

test "approve prints the stamps only if every target's keeps its order" with scenarios {
  with_examples(() => {
    expect run_command("approve 4.2.0-rc.3 history -t targets")
      == printed("windows=4.2.0.3003\nandroid=40200303")
    expect run_command("approve 4.1.1 - -t targets", input: "v4.1.0 android=40101950")
      == refused(["android: 40101900 isn't above 40101950, from the earlier 4.1.0"])
    expect run_command("approve 4.1.1 - -t targets --only windows", input: "4.1.0 android=40101950")
      == printed("4.1.1.9000")
  })
}

test "an option that's given twice is refused, so that no target is passed over" with scenarios {
  with_examples(() => {
    past = "4.1.0 android=40101950"
    expect run_command("approve 4.1.1 - -t targets --only android --only windows", input: past)
      == unusable("--only was given twice (see --help)")

    write_file("more", `store {major:3d}`)
    expect run_command("translate 210.0.0 --targets targets --targets more")
      == unusable("--targets was given twice (see --help)")
  })
}

test "approve stops at a damaged history" with scenarios {
  with_examples(() => {
    expect run_command("approve 1.0.0 - -t targets", input: "0.9.0\nnightly")
      == unusable("-:2: 'nightly' isn't a version: it has to start with three numbers, as in 4.2.0")
  })
}

test "approve and audit stop at a history with no entries" with scenarios {
  with_examples(() => {
    for past in ["", "# no tags\n", "\u{feff} \r\n\n"] {
      expect run_command("approve 2.0.0 - -t targets", input: past)
        == unusable("the history has no releases, so pass --first if this is the first")
      expect run_command("audit - -t targets", input: past)
        == unusable("the history has no releases")
    }
  })
}

test "--first accepts an empty history, and no other" with scenarios {
  with_examples(() => {
    write_file("new", "# Nothing has shipped yet.\n\n")
    expect run_command("approve 1.0.0 new -t targets --first")
      == printed("windows=1.0.0.9000\nandroid=10000900")
    expect run_command("audit new -t targets --first")
      == unusable("unknown option --first (see --help)")

    command = "approve 2.0.0 - -t targets --only android"
    expect run_command(command, input: "1.0.0 android=-\n") == printed("20000900")
    expect run_command("{command} --first", input: "1.0.0 android=-\n")
      == unusable("the history already has releases, so leave out --first")
  })
}

test "a comment doesn't hide the releases after a carriage return" with scenarios {
  with_examples(() => {
    expect run_command("approve 2.0.0 - -t targets --only android", input: "1.0.0 # first\r2.0.0\r")
      == refused(["android: 2.0.0 has already shipped, as 20000900"])
  })
}

test "a target that skips a prerelease raises no objection, unless all of them skip it"
    with scenarios {
  with_examples(() => {
    write_file("past", "4.2.0-rc.3 windows=- android=- store=9.0.0.0\n256.0.0 windows=- android=-")
    for command in ["translate 4.2.0-rc.3 -t with_store", "approve 4.2.0-rc.3 past -t with_store"] {
      expect run_command(command) == printed("windows=4.2.0.3003\nandroid=40200303\nstore=-")
      expect run_command("{command} --only store")
        == refused(["store: skips prereleases, so 4.2.0-rc.3 has no stamp"])
    }

    expect run_command("translate 256.0.0-rc.1 -t with_store")
      == refused(["android: major 256 is above its field's limit of 209"])
    expect run_command("explain 4.2.0-x.y.z -t with_store").stdout
      .ends_with("\n\nstore: skips prereleases\n")
  })
}

test "skipping passes over no final release, and no recorded stamp" with scenarios {
  with_examples(() => {
    expect run_command("explain 4.2.0+b-1 -t with_store").stdout.contains("\nstore: 4.2.0.0\n")

    command = "approve 4.2.0 - -t with_store --only store"
    expect run_command(command, input: "4.2.0-rc.1") == printed("4.2.0.0")
    expect run_command(command, input: "4.2.0-rc.1 store=4.2.0.0")
      == refused(["store: 4.2.0.0 isn't above 4.2.0.0, from the earlier 4.2.0-rc.1"])
    expect run_command(command, input: "4.2.0+b-1")
      == refused(["store: 4.2.0+b-1 has already shipped, as 4.2.0.0"])
  })
}

test "record adds a line for each approval, with every target" with scenarios {
  with_examples(() => {
    past = "4.1.0\n4.2.0-beta.1 store=4.1.900.0\n4.2.0-rc.2  # no line end"
    write_file("past", past)
    expect run_command("record v4.2.0-rc.3+b7 past -t with_store")
      == printed("windows=4.2.0.3003\nandroid=40200303\nstore=-")
    expect run_command("record 4.2.0-rc.3+b8 past -t with_store") == refused([
      "windows: 4.2.0-rc.3+b7 has already shipped, as 4.2.0.3003",
      "android: 4.2.0-rc.3+b7 has already shipped, as 40200303",
    ])
    expect run_command("record 4.2.0 past -t with_store --only android") == printed("40200900")
    expect read_file("past") == """
      {past}
      4.2.0-rc.3+b7 windows=4.2.0.3003 android=40200303 store=-
      4.2.0 windows=- android=40200900 store=-

      """
    expect run_command("audit past -t with_store") == printed("""
      windows: 4 releases, 0 collisions, 0 reversed pairs, 0 refused
        field   limit  highest     left  set by
        major   65535        4    65531  4.1.0
        minor   65535        2    65533  4.2.0-beta.1
        patch   65535        0    65535
        stage       9        9  6 ranks
        number    999        3      996  4.2.0-rc.3+b7

      android: 5 releases, 0 collisions, 0 reversed pairs, 0 refused
        field   limit  highest     left  set by
        major     209        4      205  4.1.0
        minor      99        2       97  4.2.0-beta.1
        patch      99        0       99
        stage       9        9  6 ranks
        number     99        3       96  4.2.0-rc.3+b7

      store: 2 releases, 0 collisions, 0 reversed pairs, 0 refused
        field  limit  highest   left  set by
        major    255        4    251  4.1.0
        minor    255        2    253  4.2.0-beta.1
        patch  65535        0  65535
      """)
    expect run_command("record 4.2.0 past -t with_store --only store") == printed("4.2.0.0")
  })
}

test "record creates a history only with --first, and only on approval" with scenarios {
  with_examples(() => {
    expect run_command("record 1.0.0 new -t with_store")
      == unusable(`"new": no such file or folder`)
    expect run_command("approve 1.0.0 new -t with_store --first")
      == unusable(`"new": no such file or folder`)
    expect run_command("record 1.100.0 new -t with_store --first")
      == refused(["android: minor 100 is above its field's limit of 99"])
    expect read_file("new") is none

    expect run_command("record 1.0.0 new -t with_store --first")
      == printed("windows=1.0.0.9000\nandroid=10000900\nstore=1.0.0.0")
    expect read_file("new") == "1.0.0 windows=1.0.0.9000 android=10000900 store=1.0.0.0\n"
  })
}

// This is "1.0.0 # БЕЗ БАГОВ…" in Windows-1251. Its last two bytes are also U+0085 in UTF-8.
const cyrillic_line: List<u8> =
  concat(["1.0.0 # ", [0xc1, 0xc5, 0xc7, ' ', 0xc1, 0xc0, 0xc3, 0xce, 0xc2, 0x85]])

test "record doesn't write into a comment that ends with the bytes of U+0085" with scenarios {
  with_examples(() => {
    write_file("targets", t_target)
    write_file("past", cyrillic_line)
    expect run_command("record 1.1.0 past -t targets") == printed("t=10100")
    expect read_file_bytes("past") == concat([cyrillic_line, "\n1.1.0 t=10100\n"])
  })
}

test "a bad line that may be the rest of a comment says to save the file as UTF-8" with scenarios {
  with_examples(() => {
    write_file("past", each(concat([cyrillic_line, " ok"]), concat(["1.0.0 # done\u{85} ok\n"])))
    command = each(
      "approve 1.1.0 past",
      "record 1.1.0 past",
      "freeze past",
      "audit past",
      "decode android 1 --history past",
    )
    expect run_command("{command} -t targets") == unusable(
      "past:2: 'ok' isn't a version: it has to start with three numbers, as in 4.2.0 "
        + "(this line follows U+0085, so if it's part of a comment, save the file as UTF-8)"
    )
  })
}

test "record leaves alone a history that it can't use" with scenarios {
  with_examples(() => {
    for (past, flag) in [("# None yet", ""), ("1.0.0", " --first"), ("1.0.0\nnightly", "")] {
      write_file("past", past)
      recorded = run_command("record 2.0.0 past -t with_store{flag}")
      expect recorded.exit_code == 2 and read_file("past") == past
      expect recorded == run_command("approve 2.0.0 past -t with_store{flag}")
      expect run_command("record 2.0.0 - -t with_store{flag}", input: past)
        == unusable("record needs a file to add to, and not -")
    }
  })
}

test "freeze rewrites a file, or prints what's piped in" with scenarios {
  past = "# shipped\r\nv3.9.0   android=0390  windows=-\r\n\r\n4.1.0-rc\n4.1.0-rc.0#again\n"
    + "  4.1.0+b2 android=40101950  # by hand\n4.1.1"
  frozen = "# shipped\r\nv3.9.0   android=0390  windows=- store=3.9.0.0\r\n\r\n"
    + "4.1.0-rc windows=4.1.0.3000 android=40100300 store=-\n"
    + "4.1.0-rc.0 windows=4.1.0.3000 android=40100300 store=-#again\n"
    + "  4.1.0+b2 android=40101950 windows=4.1.0.9000 store=4.1.0.0  # by hand\n"
    + "4.1.1 windows=4.1.1.9000 android=40101900 store=4.1.1.0"
  with_examples(() => {
    expect run_command("freeze - -t with_store", input: past) == CommandResult { stdout: frozen }
    write_file("past", past)
    expect run_command("freeze past -t with_store") == CommandResult {}
      and read_file("past") == frozen
  })
}

test "freeze needs a stamp for each chosen target, and for no other" with scenarios {
  with_examples(() => {
    past = "4.0.0\n4.0.100\n4.1.0\n"
    write_file("past", past)
    for source in ["past", "-"] {
      expect run_command("freeze {source} -t with_store", input: past)
        == refused(["android: can't freeze 4.0.100, as patch 100 is above its field's limit of 99"])
    }

    expect read_file("past") == past
    expect run_command("freeze past -t with_store --only store") == CommandResult {}
    expect read_file("past")
      == "4.0.0 store=4.0.0.0\n4.0.100 store=4.0.100.0\n4.1.0 store=4.1.0.0\n"
  })
}

test "freeze leaves alone a history that it can't use" with scenarios {
  with_examples(() => {
    expect run_command("freeze gone -t with_store") == unusable(`"gone": no such file or folder`)
    expect read_file("gone") is none
    expect run_command("freeze - -t with_store") == unusable("the history has no releases")
    for (past, message) in [
      ("# None yet\n", "the history has no releases"),
      (
        "4.0.0\n4.0.100\n4.1.0 ios=1",
        "past:3: no target is named 'ios', so if it was dropped, add 'ios retired' to the targets",
      ),
    ] {
      write_file("past", past)
      expect run_command("freeze past -t with_store") == unusable(message)
        and read_file("past") == past
    }
  })
}

test "an old release can be recorded on a new target, once it's marked unshipped" with scenarios {
  with_examples(() => {
    write_file("targets", t_target)
    expect run_command("record 1.0.0 past -t targets --first") == printed("t=10000")
    expect run_command("record 1.1.0 past -t targets") == printed("t=10100")

    write_file("targets", "{t_target}\n{ios_target}")
    expect run_command("freeze past -t targets --only ios --unshipped") == CommandResult {}
    expect run_command("record 1.1.0 past -t targets --only ios") == printed("1.1.0")
    expect run_command("freeze past -t targets") == CommandResult {}
    expect read_file("past") == "1.0.0 t=10000 ios=-\n1.1.0 t=10100 ios=-\n1.1.0 t=- ios=1.1.0\n"
  })
}

test "--unshipped marks each entry that doesn't mention the target, even one that it would refuse"
    with scenarios {
  past = "v1.0.0  # first\r\n1.0.100 t=10099\n1.1.0 t=10100\n1.2.0 ios=1.2.0"
  marked = "v1.0.0 ios=-  # first\r\n1.0.100 t=10099 ios=-\n1.1.0 t=10100 ios=-\n1.2.0 ios=1.2.0"
  with_examples(() => {
    write_file("targets", "{t_target}\n{ios_target}")
    expect run_command("freeze - -t targets --only ios --unshipped", input: past)
      == CommandResult { stdout: marked }

    write_file("past", past)
    expect run_command("freeze {each("past", "-")} -t targets --unshipped", input: past)
      == unusable("--unshipped needs --only, to name the target (see --help)")
    expect read_file("past") == past
  })
}

test "what a history says of a retired target is kept and ignored" with scenarios {
  value = each("1.0", "-", "", "v=1/é")
  past = "0.9.0 gone=-\n1.0.0 t=10000 gone={value}\n"
  with_examples(() => {
    write_file("targets", "gone retired  # since 1.0.0\n{t_target}")
    write_file("past", past)
    expect run_command("approve 1.1.0 past -t targets --only t") == printed("10100")
    expect run_command("record 1.1.0 past -t targets") == printed("t=10100")
    expect run_command("freeze past -t targets") == CommandResult {}
    expect read_file("past") == "0.9.0 gone=- t=900\n1.0.0 t=10000 gone={value}\n1.1.0 t=10100\n"
  })
}

test "a retired target can't be chosen, or be all that there is" with scenarios {
  with_examples(() => {
    write_file("targets", "gone retired\n{t_target}")
    write_file("none", "gone retired\nold retired")
    write_file("past", "1.0.0 gone=1")
    for command in [
      "translate 1.1.0 --only gone",
      "approve 1.1.0 past --only gone",
      "record 1.1.0 past --only gone",
      "freeze past --only gone",
      "freeze past --only gone --unshipped",
      "audit past --only gone",
      "decode gone 1",
      "decode gone 1 --history past",
    ] {
      expect run_command("{command} -t targets") == unusable("the target 'gone' is retired")
    }

    expect run_command("{each("explain 1.1.0", "translate 1.1.0", "audit past")} -t none")
      == unusable("none has only retired targets")
    expect read_file("past") == "1.0.0 gone=1"
  })
}

test "an unknown name in a history stops the command, and suggests retiring it" with scenarios {
  with_examples(() => {
    write_file("targets", "old retired\n{t_target}")
    expect run_command("approve 1.1.0 - -t targets", input: "1.0.0 t=10000 gone=1.0\n") == unusable(
      "-:1: no target is named 'gone', so if it was dropped, add 'gone retired' to the targets"
    )
  })
}

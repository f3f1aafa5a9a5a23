// Examples of audit.
import server/scenarios { CommandResult, run_command, write_file }
import ./machine { faulted, printed, refused, t_target, with_examples }

fn audit_for(name: Str, past: Str) -> CommandResult {
  run_command("audit - -t targets --only {name}", input: past)
}

test "audit reports collisions, reversed pairs and room" with scenarios {
  report = """
    windows: 7 releases, 1 collision, 0 reversed pairs, 0 refused
      collision: 4.1.0-rc and 4.1.0-rc.0 are both 4.1.0.3000
      field   limit  highest     left  set by
      major   65535        4    65531  4.0.0
      minor   65535        2    65533  4.2.0-beta.12
      patch   65535        1    65534  4.1.1
      stage       9        9  6 ranks
      number    999       12      987  4.2.0-beta.12

    android: 8 releases, 1 collision, 1 reversed pair, 0 refused
      collision: 4.1.0-rc and 4.1.0-rc.0 are both 40100300
      reversed: 4.1.0 is before 4.1.1, but 40101950 is above 40101900
      field   limit  highest     left  set by
      major     209        4      205  4.0.0
      minor      99        9       90  3.9.0
      patch      99        1       98  4.1.1
      stage       9        9  6 ranks
      number     99       12       87  4.2.0-beta.12
    """
  with_examples(() => {
    expect run_command("audit history -t targets")
      == CommandResult { exit_code: 1, stdout: "{report}\n" }
  })
}

test "audit passes a sound history, and fails one with a release that has no stamp" with scenarios {
  with_examples(() => {
    expect run_command("audit - -t targets", input: "2.0.0\n1.0.0+a\n1.0.0+b").exit_code == 0

    overflowed = run_command("audit - -t targets", input: "1.100.0")
    expect overflowed.exit_code == 1
    expect overflowed.stdout.contains("100  over by 1  1.100.0")
    expect overflowed.stdout.contains("refused: 1.100.0, as minor 100 is above its field's limit")
  })
}

test "audit orders stages by their spelling, whatever their ranks" with scenarios {
  template = `{major:1d}.{minor:1d}.{patch:1d}.{stage:1d}{number:1d}`
  with_examples(() => {
    write_file("targets", "t {template} dev=0 alpha=1 final=3")
    expect run_command("audit - -t targets", input: "1.0.0-dev.1\n1.0.0-alpha.1\n1.0.0\n")
      == faulted("""
        t: 3 releases, 0 collisions, 1 reversed pair, 0 refused
          reversed: 1.0.0-alpha.1 is before 1.0.0-dev.1, but 1.0.0.11 is above 1.0.0.1
          field   limit  highest    left  set by
          major       9        1       8  1.0.0-dev.1
          minor       9        0       9
          patch       9        0       9
          stage       9        3  1 rank
          number      9        1       8  1.0.0-dev.1
        """)
  })
}

test "audit fails if a recorded stamp blocks the next version" with scenarios {
  with_examples(() => {
    past = "4.1.1 android=2024070101\n4.1.0 android=2024061501\n5.0.0 android=-\n"
    expect audit_for("android", past) == faulted("""
      android: 2 releases, 0 collisions, 0 reversed pairs, 0 refused
        blocked: the next version, 4.1.2, would be 40102900, which isn't above 2024070101, recorded for 4.1.1
        field   limit  highest     left  set by
        major     209        4      205  4.1.1
        minor      99        1       98  4.1.1
        patch      99        1       98  4.1.1
        stage       9        9  6 ranks
        number     99        0       99
      """)
  })
}

test "audit looks to the next minor if the template refuses the next patch" with scenarios {
  with_examples(() => {
    expect audit_for("android", "4.1.99 android=2024070101\n") == faulted("""
      android: 1 release, 0 collisions, 0 reversed pairs, 0 refused
        blocked: the next version, 4.2.0, would be 40200900, which isn't above 2024070101, recorded for 4.1.99
        field   limit  highest     left  set by
        major     209        4      205  4.1.99
        minor      99        1       98  4.1.99
        patch      99       99        0  4.1.99
        stage       9        9  6 ranks
        number     99        0       99
      """)
  })
}

test "audit fails if no later version fits the template" with scenarios {
  with_examples(() => {
    write_file("targets", t_target)
    expect audit_for("t", "2027.1.0+b2 t=20270100\n2028.0.0 t=-\n") == faulted("""
      t: 1 release, 0 collisions, 0 reversed pairs, 0 refused
        blocked: no version after 2027.1.0 fits the template
        field  limit  highest          left  set by
        major     99     2027  over by 1928  2027.1.0+b2
        minor     99        1            98  2027.1.0+b2
        patch     99        0            99
      """)
    expect audit_for("t", "99.99.99").exit_code == 1
    expect audit_for("t", each("99.99.98", "2027.1.0 t=-")).exit_code == 0
  })
}

test "a later version fits if it has a stamp, even one that couldn't be approved" with scenarios {
  with_examples(() => {
    write_file("targets", `t {major:2d}{minor:2d}`)
    expect run_command("audit - -t targets", input: "99.99.0\n") == printed("""
      t: 1 release, 0 collisions, 0 reversed pairs, 0 refused
        field  limit  highest  left  set by
        major     99       99     0  99.99.0
        minor     99       99     0  99.99.0
      """)
    expect run_command("approve 99.99.1 - -t targets", input: "99.99.0\n")
      == refused(["t: 9999 isn't above 9999, from the earlier 99.99.0"])
  })
}

test "audit refuses a recorded stamp above the max, in the history's order" with scenarios {
  with_examples(() => {
    past = "1.1.0 windows=1.1.0.65536\n1.0.0-dev.1\n1.0.0 windows=1.0.0.65535\n1.2.0\n"
    expect audit_for("windows", past) == faulted("""
      windows: 4 releases, 0 collisions, 0 reversed pairs, 2 refused
        refused: 1.1.0, as its recorded stamp 1.1.0.65536 is above the max of 65535
        refused: 1.0.0-dev.1, as the stage dev has no rank
        field   limit  highest     left  set by
        major   65535        1    65534  1.1.0
        minor   65535        2    65533  1.2.0
        patch   65535        0    65535
        stage       9        9  6 ranks
        number    999        1      998  1.0.0-dev.1
      """)
  })
}

test "a stamp above the max is still compared with the others" with scenarios {
  with_examples(() => {
    past = "1.0.0 android=9100000000\n1.1.0\n"
    expect audit_for("android", past).stdout.cut_text("\n  field").0 == """
      android: 2 releases, 0 collisions, 1 reversed pair, 1 refused
        reversed: 1.0.0 is before 1.1.0, but 9100000000 is above 10100900
        refused: 1.0.0, as its recorded stamp 9100000000 is above the max of 2100000000
        blocked: the next version, 1.1.1, would be 10101900, which isn't above 9100000000, recorded for 1.0.0
      """
    expect run_command("approve 2.0.0 - -t targets", input: past)
      == refused(["android: 20000900 isn't above 9100000000, from the earlier 1.0.0"])
    expect run_command("approve 0.9.0 - -t targets --only android", input: past)
      == printed("900900")
  })
}

test "audit counts releases, and reports the lines that share a stamp once" with scenarios {
  past = """
    4.1.0-rc.0+b
    4.1.0-rc
    v4.1.0-rc.0
    4.1.0-rc.0+a android=40100300
    4.1.0-rc.1
    4.1.0-rc.1+again android=40100900
    """
  with_examples(() => {
    expect audit_for("android", "4.1.0-rc\n4.1.0-rc.0\n4.1.0-rc.0").stdout.lines()[0]
      == "android: 2 releases, 1 collision, 0 reversed pairs, 0 refused"
    expect audit_for("android", past) == faulted("""
      android: 3 releases, 1 collision, 0 reversed pairs, 0 refused
        collision: 4.1.0-rc and 4.1.0-rc.0+b are both 40100300
        blocked: the next version, 4.1.0, would be 40100900, which isn't above 40100900, recorded for 4.1.0-rc.1+again
        field   limit  highest     left  set by
        major     209        4      205  4.1.0-rc.0+b
        minor      99        1       98  4.1.0-rc.0+b
        patch      99        0       99
        stage       9        9  6 ranks
        number     99        1       98  4.1.0-rc.1
      """)
  })
}

test "a rebuild with another stamp is the same release, and no fault" with scenarios {
  with_examples(() => {
    expect audit_for("android", "4.0.0\n4.1.0+a\n4.1.0+b android=40100901\n") == printed("""
      android: 2 releases, 0 collisions, 0 reversed pairs, 0 refused
        field   limit  highest     left  set by
        major     209        4      205  4.0.0
        minor      99        1       98  4.1.0+a
        patch      99        0       99
        stage       9        9  6 ranks
        number     99        0       99
      """)
  })
}

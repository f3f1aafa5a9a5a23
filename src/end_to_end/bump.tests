// Examples of bump.
import server/scenarios { run_command }
import ./machine { printed, refused, with_examples }

test "bump prints the next version" with scenarios {
  with_examples(() => {
    expect run_command("bump pre 4.2.0-rc.3") == printed("4.2.0-rc.4")
    expect run_command("bump minor 4.2.0 --stage beta") == printed("4.3.0-beta.1")
    expect run_command("bump minor 4.2.7-rc.3+b1 --stage beta") == printed("4.3.0-beta.1")
    expect run_command("bump pre 4.2.0-rc.3 --stage beta")
      == refused(["can't bump 4.2.0-rc.3: that stage sorts before the one that it's in"])
    expect run_command("bump minor 4.2.0 --stage 7").exit_code == 2
    expect run_command("bump minor 4.2.0 --stage rc.1").exit_code == 2
  })
}

test "bump keeps a joined prerelease's style" with scenarios {
  with_examples(() => {
    expect run_command("bump pre v4.2.0-rc3+b7") == printed("4.2.0-rc4")
    expect run_command("bump pre 4.2.0-rc07 --stage rc") == printed("4.2.0-rc08")
    expect run_command("bump pre 4.2.0-beta19") == printed("4.2.0-beta20")
    expect run_command("bump pre 4.2.0-beta12 --stage rc") == printed("4.2.0-rc1")
    expect run_command("bump minor 4.1.0 --stage rc1") == printed("4.2.0-rc1")
    expect run_command("bump pre 4.2.0-rc3.1") == printed("4.2.0-rc3.2")
    expect run_command("bump pre 4.2.0-rc-3") == printed("4.2.0-rc-3.1")
    expect run_command("bump pre 4.2.0-rc9223372036854775807")
      == refused(["can't bump 4.2.0-rc9223372036854775807: the number can't go any higher"])
    expect run_command("bump pre 4.2.0-rc9") == refused([
      "can't bump 4.2.0-rc9: one more digit would make it sort earlier, as rc10 does before rc9",
    ])
  })
}

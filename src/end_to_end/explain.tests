// Examples of explain.
import server/scenarios { run_command, write_file }
import ./machine { printed, store_target, unusable, with_examples }

test "explain shows a version's parts" with scenarios {
  with_examples(() => {
    expect run_command("explain v4.2.0")
      == printed("4.2.0 is a final release\n  major  4\n  minor  2\n  patch  0")
    expect run_command("explain 4.2.0-rc.3+b7") == printed("""
      4.2.0-rc.3+b7 is a prerelease
        major       4
        minor       2
        patch       0
        prerelease  rc.3  sorts before 4.2.0
        build       b7    never affects order
      """)
    expect run_command("explain 4.02.0")
      == unusable("'4.02.0' isn't a version: a number can't have a leading zero")
  })
}

test "explain shows how each target stamps a version, or why it can't" with scenarios {
  with_examples(() => {
    expect run_command("explain 4.100.0 -t targets") == printed("""
      4.100.0 is a final release
        major  4
        minor  100
        patch  0

      windows: 4.100.0.9000
        field   value  limit  part of
        major       4  65535        4
        minor     100  65535      100
        patch       0  65535        0
        stage       9      9     9000
        number      0    999     9000

      android: refused, as minor 100 is above its field's limit of 99
      """)
  })
}

test "explain says which targets skip or refuse a prerelease, and leaves out a retired one"
    with scenarios {
  android = `android {major:0..209}{minor:2d}{patch:2d}{stage:1d}{number:2d} rc=3 final=9`
  plain = `plain {major:2d}.{minor:2d}`
  with_examples(() => {
    write_file("targets", [android, "gone retired", store_target, plain].join("\n"))
    expect run_command("explain v4.2.0-rc.3+b7 -t targets") == printed("""
      4.2.0-rc.3+b7 is a prerelease
        major       4
        minor       2
        patch       0
        prerelease  rc.3  sorts before 4.2.0
        build       b7    never affects order

      android: 40200303
        field   value  limit   part of
        major       4    209  40200303
        minor       2     99  40200303
        patch       0     99  40200303
        stage       3      9  40200303
        number      3     99  40200303

      store: skips prereleases

      plain: refused, as this target takes only final releases
      """)
  })
}

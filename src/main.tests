// These tests run the real main on a simulated machine.
import server/scenarios { CommandResult, run_command }

fn with_tool(scene: fn()) { scenarios.run(main, autostart: false, scene) }

fn printed(lines: Str) -> CommandResult { CommandResult { stdout: "{lines}\n" } }

fn refused(messages: [Str]) -> CommandResult {
  CommandResult { exit_code: 1, stderr: messages.map(message => "stamp: {message}\n").join("") }
}

fn unusable(message: Str) -> CommandResult {
  CommandResult { exit_code: 2, stderr: "stamp: {message}\n" }
}

test "explain shows a version's parts" with scenarios {
  with_tool(() => {
    expect run_command("explain v4.2.0")
      == printed("4.2.0 is a final release\n  major  4\n  minor  2\n  patch  0")
    expect run_command("explain 4.2.0-rc.3+b7") == printed("""
      4.2.0-rc.3+b7 is a prerelease
        major       4
        minor       2
        patch       0
        prerelease  rc.3  sorts before 4.2.0
        build       b7    never affects order
      """)
    expect run_command("explain 4.02.0")
      == unusable("'4.02.0' isn't a version: a number can't have a leading zero")
  })
}

test "bump prints the next version" with scenarios {
  with_tool(() => {
    expect run_command("bump pre 4.2.0-rc.3") == printed("4.2.0-rc.4")
    expect run_command("bump minor 4.2.0 --stage beta") == printed("4.3.0-beta.1")
    expect run_command("bump pre 4.2.0-rc.3 --stage beta")
      == refused(["can't bump 4.2.0-rc.3: that stage sorts before the one that it's in"])
    expect run_command("bump minor 4.2.0 --stage 7").exit_code == 2
    expect run_command("bump minor 4.2.0 --stage rc.1").exit_code == 2
  })
}

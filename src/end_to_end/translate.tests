// Examples of translate.
import server/scenarios { run_command, write_file }
import ./machine { printed, refused, with_examples }

test "translate prints every target's stamp, or none" with scenarios {
  with_examples(() => {
    expect run_command("translate 4.2.0-rc.3 -t targets")
      == printed("windows=4.2.0.3003\nandroid=40200303")
    expect run_command("translate 4.100.0 -t targets --only windows") == printed("4.100.0.9000")
    expect run_command("translate 4.100.0 -t targets")
      == refused(["android: minor 100 is above its field's limit of 99"])
    expect run_command("translate 4.2.0-rc.1.2 -t targets --only android")
      == refused(["android: a prerelease has to be a stage with at most one number, as in rc.3"])
  })
}

test "translate packs bits, ranges and fixed digits" with scenarios {
  targets = [
    `bits {major:8b}{minor:8b}{patch:8b}`,
    `fixed 1{major:2d}.{minor:1d}05`,
    `mixed 1{major:8b}`,
    `months {major:1d}{minor:0..11}`,
  ]
  with_examples(() => {
    write_file("targets", targets.join("\n"))
    expect run_command("translate 4.2.1+b9 -t targets")
      == printed("bits=262657\nfixed=104.205\nmixed=260\nmonths=50")
  })
}

test "a target ranks each joined word as a stage of its own" with scenarios {
  template = `{major:0..209}{minor:2d}{patch:2d}{stage:1d}{number:2d}`
  with_examples(() => {
    write_file("joined", "android {template} rc1=1 rc2=2 rc3=3 final=9")
    expect run_command("translate 4.2.0-rc3 -t joined") == printed("android=40200300")
    expect run_command("translate 4.2.0-rc4 -t joined")
      == refused(["android: the stage rc4 has no rank"])
    expect run_command("translate 4.2.0-rc3 -t targets --only android")
      == refused(["android: the stage rc3 has no rank"])
  })
}

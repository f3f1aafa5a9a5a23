// Examples of decode, with and without a history.
import server/scenarios { CommandResult, run_command, write_file }
import ./machine { printed, refused, unusable, with_examples }

fn decode_in(past: Str, stamp: Str) -> CommandResult {
  run_command("decode android {stamp} -t targets --history -", input: past)
}

test "decode prints the versions that have a stamp" with scenarios {
  with_examples(() => {
    expect run_command("decode android 40200303 -t targets") == printed("4.2.0-rc.3")
    expect run_command("decode windows 4.2.0.3000 -t targets") == printed("4.2.0-rc\n4.2.0-rc.0")
    expect run_command("decode android 40200503 -t targets")
      == refused(["android: no version has the stamp 40200503"])
    expect run_command("decode windows 4.2.0 -t targets") == unusable(
      "'4.2.0' isn't a stamp for windows, which takes 4 dotted whole numbers below 2^63"
    )
  })
}

test "decode prints every stage that shares a rank" with scenarios {
  with_examples(() => {
    write_file("shared", `t {major:1d}{stage:1d} a=1 b=1 c=2 final=3`)
    expect run_command("decode t 41 -t shared") == printed("4.x.x-a\n4.x.x-a.x\n4.x.x-b\n4.x.x-b.x")

    write_file("shared", `t {major:1d}.{minor:1d}{stage:1d}{number:1d} a=1 b=1 final=2`)
    expect run_command("decode t 4.210 -t shared")
      == printed("4.2.x-a\n4.2.x-a.0\n4.2.x-b\n4.2.x-b.0")
  })
}

test "with a history, decode names the releases that shipped with the stamp" with scenarios {
  with_examples(() => {
    expect run_command("decode android 390 -t targets") == printed("0.0.0-rc.90")
    expect run_command("decode android 390 -t targets --history history") == printed("3.9.0")
    expect decode_in("3.9.0 android=0390\n4.0.0\n", each("390", "00390")) == printed("3.9.0")

    past = "4.1.0-rc+a android=-\nv4.1.0-rc.0+b\n4.0.0 android=40100300\n"
      + "4.1.0-rc.0\n4.1.0-rc.1\n4.1.0-rc+c\n"
    expect decode_in(past, "40100300") == printed("4.1.0-rc.0+b\n4.0.0\n4.1.0-rc+c")
    expect decode_in("4.0.0\n4.1.0 android=40101950\n", "40100900")
      == refused(["android: no release in the history shipped as 40100900"])
  })
}

test "decode stops at a history that's missing, empty or damaged" with scenarios {
  with_examples(() => {
    expect run_command("decode android 390 -t targets --history gone")
      == unusable(`"gone": no such file or folder`)
    expect decode_in("# no tags\n", "390") == unusable("the history has no releases")
    expect decode_in("3.9.0 android=390\nnightly", "390")
      == unusable("-:2: 'nightly' isn't a version: it has to start with three numbers, as in 4.2.0")
  })
}

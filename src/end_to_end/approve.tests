// Examples of approve.
import server/scenarios { run_command, write_file }
import ./machine { printed, refused, unusable, with_examples }

test "approve prints the stamps only if every target's keeps its order" with scenarios {
  with_examples(() => {
    expect run_command("approve 4.2.0-rc.3 history -t targets")
      == printed("windows=4.2.0.3003\nandroid=40200303")
    expect run_command("approve 4.1.1 - -t targets", input: "v4.1.0 android=40101950")
      == refused(["android: 40101900 isn't above 40101950, from the earlier 4.1.0"])
    expect run_command("approve 4.1.1 - -t targets --only windows", input: "4.1.0 android=40101950")
      == printed("4.1.1.9000")
  })
}

test "approve stops at a damaged history" with scenarios {
  with_examples(() => {
    expect run_command("approve 1.0.0 - -t targets", input: "0.9.0\nnightly")
      == unusable("-:2: 'nightly' isn't a version: it has to start with three numbers, as in 4.2.0")
  })
}

test "--first accepts an empty history, and no other" with scenarios {
  with_examples(() => {
    write_file("new", "# Nothing has shipped yet.\n\n")
    expect run_command("approve 1.0.0 new -t targets --first")
      == printed("windows=1.0.0.9000\nandroid=10000900")
    expect run_command("audit new -t targets --first")
      == unusable("unknown option --first (see --help)")

    command = "approve 2.0.0 - -t targets --only android"
    expect run_command(command, input: "1.0.0 android=-\n") == printed("20000900")
    expect run_command("{command} --first", input: "1.0.0 android=-\n")
      == unusable("the history already has releases, so leave out --first")
  })
}

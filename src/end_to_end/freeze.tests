// Examples of freeze.
import server/scenarios { CommandResult, read_file, run_command, write_file }
import ./machine { ios_target, refused, t_target, unusable, with_examples }

test "freeze rewrites a file, or prints what's piped in" with scenarios {
  past = "# shipped\r\nv3.9.0   android=0390  windows=-\r\n\r\n4.1.0-rc\n4.1.0-rc.0#again\n"
    + "  4.1.0+b2 android=40101950  # by hand\n4.1.1"
  frozen = "# shipped\r\nv3.9.0   android=0390  windows=- store=3.9.0.0\r\n\r\n"
    + "4.1.0-rc windows=4.1.0.3000 android=40100300 store=-\n"
    + "4.1.0-rc.0 windows=4.1.0.3000 android=40100300 store=-#again\n"
    + "  4.1.0+b2 android=40101950 windows=4.1.0.9000 store=4.1.0.0  # by hand\n"
    + "4.1.1 windows=4.1.1.9000 android=40101900 store=4.1.1.0"
  with_examples(() => {
    expect run_command("freeze - -t with_store", input: past) == CommandResult { stdout: frozen }
    write_file("past", past)
    expect run_command("freeze past -t with_store") == CommandResult {}
      and read_file("past") == frozen
  })
}

test "freeze needs a stamp for each chosen target, and for no other" with scenarios {
  with_examples(() => {
    past = "4.0.0\n4.0.100\n4.1.0\n"
    write_file("past", past)
    for source in ["past", "-"] {
      expect run_command("freeze {source} -t with_store", input: past)
        == refused(["android: can't freeze 4.0.100, as patch 100 is above its field's limit of 99"])
    }

    expect read_file("past") == past
    expect run_command("freeze past -t with_store --only store") == CommandResult {}
    expect read_file("past")
      == "4.0.0 store=4.0.0.0\n4.0.100 store=4.0.100.0\n4.1.0 store=4.1.0.0\n"
  })
}

test "freeze leaves alone a history that it can't use" with scenarios {
  with_examples(() => {
    expect run_command("freeze gone -t with_store") == unusable(`"gone": no such file or folder`)
    expect read_file("gone") is none
    expect run_command("freeze - -t with_store") == unusable("the history has no releases")
    for (past, message) in [
      ("# None yet\n", "the history has no releases"),
      (
        "4.0.0\n4.0.100\n4.1.0 ios=1",
        "past:3: no target is named 'ios', so if it was dropped, add 'ios retired' to the targets",
      ),
    ] {
      write_file("past", past)
      expect run_command("freeze past -t with_store") == unusable(message)
        and read_file("past") == past
    }
  })
}

test "--unshipped marks each entry that doesn't mention the target, even one that it would refuse"
    with scenarios {
  past = "v1.0.0  # first\r\n1.0.100 t=10099\n1.1.0 t=10100\n1.2.0 ios=1.2.0"
  marked = "v1.0.0 ios=-  # first\r\n1.0.100 t=10099 ios=-\n1.1.0 t=10100 ios=-\n1.2.0 ios=1.2.0"
  with_examples(() => {
    write_file("targets", "{t_target}\n{ios_target}")
    expect run_command("freeze - -t targets --only ios --unshipped", input: past)
      == CommandResult { stdout: marked }

    write_file("past", past)
    expect run_command("freeze {each("past", "-")} -t targets --unshipped", input: past)
      == unusable("--unshipped needs --only, to name the target (see --help)")
    expect read_file("past") == past
  })
}

// Examples of record.
import server/scenarios { read_file, run_command, write_file }
import ./machine { printed, refused, unusable, with_examples }

test "record adds a line for each approval, with every target" with scenarios {
  with_examples(() => {
    past = "4.1.0\n4.2.0-beta.1 store=4.1.900.0\n4.2.0-rc.2  # no line end"
    write_file("past", past)
    expect run_command("record v4.2.0-rc.3+b7 past -t with_store")
      == printed("windows=4.2.0.3003\nandroid=40200303\nstore=-")
    expect run_command("record 4.2.0-rc.3+b8 past -t with_store") == refused([
      "windows: 4.2.0-rc.3+b7 has already shipped, as 4.2.0.3003",
      "android: 4.2.0-rc.3+b7 has already shipped, as 40200303",
    ])
    expect run_command("record 4.2.0 past -t with_store --only android") == printed("40200900")
    expect read_file("past") == """
      {past}
      4.2.0-rc.3+b7 windows=4.2.0.3003 android=40200303 store=-
      4.2.0 windows=- android=40200900 store=-

      """
    expect run_command("audit past -t with_store") == printed("""
      windows: 4 releases, 0 collisions, 0 reversed pairs, 0 refused
        field   limit  highest     left  set by
        major   65535        4    65531  4.1.0
        minor   65535        2    65533  4.2.0-beta.1
        patch   65535        0    65535
        stage       9        9  6 ranks
        number    999        3      996  4.2.0-rc.3+b7

      android: 5 releases, 0 collisions, 0 reversed pairs, 0 refused
        field   limit  highest     left  set by
        major     209        4      205  4.1.0
        minor      99        2       97  4.2.0-beta.1
        patch      99        0       99
        stage       9        9  6 ranks
        number     99        3       96  4.2.0-rc.3+b7

      store: 2 releases, 0 collisions, 0 reversed pairs, 0 refused
        field  limit  highest   left  set by
        major    255        4    251  4.1.0
        minor    255        2    253  4.2.0-beta.1
        patch  65535        0  65535
      """)
    expect run_command("record 4.2.0 past -t with_store --only store") == printed("4.2.0.0")
  })
}

test "record creates a history only with --first, and only on approval" with scenarios {
  with_examples(() => {
    expect run_command("record 1.0.0 new -t with_store")
      == unusable(`"new": no such file or folder`)
    expect run_command("approve 1.0.0 new -t with_store --first")
      == unusable(`"new": no such file or folder`)
    expect run_command("record 1.100.0 new -t with_store --first")
      == refused(["android: minor 100 is above its field's limit of 99"])
    expect read_file("new") is none

    expect run_command("record 1.0.0 new -t with_store --first")
      == printed("windows=1.0.0.9000\nandroid=10000900\nstore=1.0.0.0")
    expect read_file("new") == "1.0.0 windows=1.0.0.9000 android=10000900 store=1.0.0.0\n"
  })
}

test "record leaves alone a history that it can't use" with scenarios {
  with_examples(() => {
    for (past, flag) in [("# None yet", ""), ("1.0.0", " --first"), ("1.0.0\nnightly", "")] {
      write_file("past", past)
      recorded = run_command("record 2.0.0 past -t with_store{flag}")
      expect recorded.exit_code == 2 and read_file("past") == past
      expect recorded == run_command("approve 2.0.0 past -t with_store{flag}")
      expect run_command("record 2.0.0 - -t with_store{flag}", input: past)
        == unusable("record needs a file to add to, and not -")
    }
  })
}

// Options and files that are unusable or easily misread, across the commands.
import server/scenarios { read_file_bytes, run_command, write_file }
import ./machine { printed, refused, t_target, unusable, with_examples }

// This is "1.0.0 # БЕЗ БАГОВ…" in Windows-1251. Its last two bytes are also U+0085 in UTF-8.
const cyrillic_line: List<u8> =
  concat(["1.0.0 # ", [0xc1, 0xc5, 0xc7, ' ', 0xc1, 0xc0, 0xc3, 0xce, 0xc2, 0x85]])

test "an option that's given twice is refused, so that no target is passed over" with scenarios {
  with_examples(() => {
    past = "4.1.0 android=40101950"
    expect run_command("approve 4.1.1 - -t targets --only android --only windows", input: past)
      == unusable("--only was given twice (see --help)")

    write_file("more", `store {major:3d}`)
    expect run_command("translate 210.0.0 --targets targets --targets more")
      == unusable("--targets was given twice (see --help)")
  })
}

test "targets that can't be used are reported" with scenarios {
  with_examples(() => {
    write_file("empty", "# Nothing yet\n")
    write_file("bad", "\nios\n")
    expect run_command("translate 1.0.0 -t empty") == unusable("empty has no targets")
    expect run_command("translate 1.0.0 -t bad") == unusable("bad:2: ios needs a template")
    expect run_command("translate 1.0.0 -t gone") == unusable(`"gone": no such file or folder`)
    expect run_command("translate 1.0.0 -t targets --only ios")
      == unusable("no target is named 'ios'")
  })
}

test "a template that could pass its max stops even a version that wouldn't" with scenarios {
  with_examples(() => {
    write_file("targets", `android {major:0..210}{minor:7d} max=2100000000`)
    expect run_command("translate 1.0.0 -t targets") == unusable(
      "targets:1: a number can reach 2109999999, above max=2100000000, so narrow a field"
    )
  })
}

test "approve and audit stop at a history with no entries" with scenarios {
  with_examples(() => {
    for past in ["", "# no tags\n", "\u{feff} \r\n\n"] {
      expect run_command("approve 2.0.0 - -t targets", input: past)
        == unusable("the history has no releases, so pass --first if this is the first")
      expect run_command("audit - -t targets", input: past)
        == unusable("the history has no releases")
    }
  })
}

test "a comment doesn't hide the releases after a carriage return" with scenarios {
  with_examples(() => {
    expect run_command("approve 2.0.0 - -t targets --only android", input: "1.0.0 # first\r2.0.0\r")
      == refused(["android: 2.0.0 has already shipped, as 20000900"])
  })
}

test "record doesn't write into a comment that ends with the bytes of U+0085" with scenarios {
  with_examples(() => {
    write_file("targets", t_target)
    write_file("past", cyrillic_line)
    expect run_command("record 1.1.0 past -t targets") == printed("t=10100")
    expect read_file_bytes("past") == concat([cyrillic_line, "\n1.1.0 t=10100\n"])
  })
}

test "a bad line that may be the rest of a comment says to save the file as UTF-8" with scenarios {
  with_examples(() => {
    write_file("past", each(concat([cyrillic_line, " ok"]), concat(["1.0.0 # done\u{85} ok\n"])))
    command = each(
      "approve 1.1.0 past",
      "record 1.1.0 past",
      "freeze past",
      "audit past",
      "decode android 1 --history past",
    )
    expect run_command("{command} -t targets") == unusable(
      "past:2: 'ok' isn't a version: it has to start with three numbers, as in 4.2.0 "
        + "(this line follows U+0085, so if it's part of a comment, save the file as UTF-8)"
    )
  })
}

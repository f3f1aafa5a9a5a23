table Filler | text: Str {
  blank      | ""
  spaces     | " \t"
  comment    | "# skipped a=1"
  two_marks  | "  ## skipped # too"
}

table Tail | text: Str {
  plain    | ""
  comment  | "#1 # a=2"
}

// Unicode's newlines and separators, at which an editor may start a new line.
table LineEnd         | text: Str {
  lf                  | "\n"
  cr_lf               | "\r\n"
  cr                  | "\r"
  next_line           | "\u{85}"
  line_separator      | "\u{2028}"
  paragraph_separator | "\u{2029}"
}

test "every entry is read, whatever comments, blank lines and line ends are around it" (
  layout: List<((Filler, LineEnd)?, Tail, LineEnd)>,
) {
  var text = "", expected = List<Text>(), found = List<Text>()
  for at, (filler, tail, end) in layout {
    if filler is some((skipped, its_end)) { text += "{skipped.text}{its_end.text}" }
    text += "entry{at}\ta=1  b=2{tail.text}{end.text}"
    expected.push("entry{at}: a=1, b=2")
  }

  each_entry(text + "last", (name, words) => found.push("{name}: {words.join(", ")}"))
  expect found == expected + ["last: "]
}

test "a bad entry's line number counts each line end once" {
  end = each(LineEnd.all).text
  text = "# first{end}{end}third"
  expect each_entry(text, (name, _) => fail bad_entry(name)) fails BadLine { line_number: 3, .. }
}

table Filler | text: Str {
  nothing    | ""
  blank      | "\n"
  spaces     | " \t\r\n"
  comment    | "# skipped a=1\n"
  two_marks  | "  ## skipped # too\r\n"
}

table Tail | text: Str {
  plain    | "\n"
  windows  | "\r\n"
  comment  | "#1 # a=2\n"
}

test "every entry is read, whatever comments and blank lines are around it" (
  layout: List<(Filler, Tail)>,
) {
  var text = "", expected = List<Text>(), found = List<Text>()
  for at, (filler, tail) in layout {
    text += "{filler.text}entry{at}\ta=1  b=2{tail.text}"
    expected.push("entry{at}: a=1, b=2")
  }

  each_entry(text + "last", (name, words) => found.push("{name}: {words.join(", ")}"))
  expect found == expected + ["last: "]
}

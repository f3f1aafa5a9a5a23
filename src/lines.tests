import ./samples { LineEnd }

table Filler | text: Str {
  blank      | ""
  spaces     | " \t"
  comment    | "# skipped a=1"
  two_marks  | "  ## skipped # too"
}

table Tail | text: Str {
  plain    | ""
  comment  | "#1 # a=2"
}

test "every entry is read, whatever comments, blank lines and line ends are around it" (
  layout: List<((Filler, LineEnd)?, Tail, LineEnd)>,
) {
  var text = "", expected = List<Text>(), found = List<Text>()
  for at, (filler, tail, end) in layout {
    if filler is some((skipped, its_end)) { text += "{skipped.text}{its_end.text}" }
    text += "entry{at}\ta=1  b=2{tail.text}{end.text}"
    expected.push("entry{at}: a=1, b=2")
  }

  each_entry(text + "last", entry => found.push("{entry.first}: {entry.rest.join(", ")}"))
  expect found == expected + ["last: "]
}

test "a bad entry's line number counts each line end once" {
  end = each(LineEnd.all).text
  text = "# first{end}{end}third"
  expect each_entry(text, entry => fail bad_entry(entry.first)) fails BadLine { line_number: 3, .. }
}

test "an entry's end counts the file's own bytes, even if they aren't UTF-8" {
  // In Latin-1, 0x85 is no line end. The comment stops partway through a U+2028.
  file = concat(["\u{feff}a \t#", [0xe9, 0x85, 'x', 0xe2, 0x80], "\u{85} b c=1#\r\nd"])
  var ends = List<Size>()
  each_entry(file, entry => ends.push(entry.end))
  expect ends == [4, 20, 24]
}

test "a new line ends in CR LF only if the last line end is that, and so does an unfinished one" {
  (first, last) = (each(LineEnd.all), each(LineEnd.all))
  end = if last == :cr_lf { "\r\n" } else { "\n" }
  file = "a{first.text}b{last.text}"
  added = if last is :lf | :cr_lf | :cr { "" } else { "\n" }
  expect with_line(file, "new").utf8() == "{file}{added}new{end}"

  unfinished = file + each("c", "# c", " ")
  expect with_line(unfinished, "new").utf8() == "{unfinished}{end}new{end}"
}

test "a new line ends in LF if the file has no line end" {
  expect with_line("", "new").utf8() == "new\n"
  expect with_line("\u{feff}", "new").utf8() == "\u{feff}new\n"
  expect with_line(['#', 0x85], "new") == concat([['#', 0x85], "\nnew\n"])
}

fn first_words(file: [u8]) -> List<Text> {
  var words = List<Text>()
  each_entry(file, entry => words.push(entry.first))
  words
}

// Converts a file to UTF-8 from an encoding in which every byte above ASCII is a letter.
fn converted(file: [u8]) -> List<u8> {
  file.flat_map(byte => if byte < 0x80 { [byte] } else { concat(["ж"]) })
}

type Piece = comment_mark | space | end(LineEnd) | byte(u8)

test "a new line is an entry of its own, whichever encoding the file turns out to be in" (
  pieces: List<Piece>,
) {
  file = pieces.flat_map(piece => match piece {
    :comment_mark => concat(["#"])
    :space => concat([" "])
    :end(end) => concat([end.text])
    :byte(byte) => [byte]
  })

  extended = with_line(file, "new")
  expect first_words(extended) == first_words(file) + ["new"]
  expect first_words(converted(extended)) == first_words(converted(file)) + ["new"]
}

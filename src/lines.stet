// What the program's files have in common: an entry on each line, made of words, and # comments.

// What's wrong with one entry.
pub data BadEntry { message: Text }

pub data BadLine { line_number: Int, message: Text }

pub fn bad_entry(message: Str) -> BadEntry { BadEntry { message } }

// `end` is the position in the file just after the entry's last word. `doubtful_end_before` is the
// line end just before the entry, if its bytes could be part of a comment in another encoding.
pub data Entry { first: Str, rest: [Str], end: Size, doubtful_end_before: Char? }

// This works on bytes, since a comment may be in any encoding.
pub fn each_entry(file: [u8], read: fn(Entry) fails BadEntry) {
  var line_number = 0, doubtful_end: Char? = none
  each_line(file, line => {
    line_number += 1
    doubtful_end_before = replace(edit doubtful_end, line.doubtful_end())
    bytes = line.text.cut('#').0.trim_end()
    text = bytes.utf8_lossy()
    words = text.words().list()
    if words.is_empty() { return }
    entry = Entry {
      first: words[0],
      rest: words[1..],
      end: line.start + bytes.size,
      doubtful_end_before,
    }

    read(entry) catch e { fail BadLine { line_number, message: e.message } }
  })
}

// The new line ends in CR LF if the file's last line end is that.
pub fn with_line(file: [u8], text: Str) -> List<u8> {
  var uses_cr_lf = false, needs_ending = false
  each_line(file, line => {
    needs_ending = line.ending.is_empty() or line.doubtful_end() is not none
    if not line.ending.is_empty() { uses_cr_lf = line.ending == "\r\n".bytes }
  })

  ending = if uses_cr_lf { "\r\n" } else { "\n" }
  concat([file, if needs_ending { ending } else { "" }, text, ending])
}

// `ending` is empty if the line is unfinished.
data Line { start: Size, text: [u8], ending: [u8] }

// A line end that isn't ASCII is doubtful, since its bytes may be plain text in another encoding.
fn Line.doubtful_end(self) -> Char? {
  if @ending.is_ascii() { return none }
  @ending.decode_char(0)?.0
}

const byte_order_mark = "\u{feff}"

fn each_line<E>(file: [u8], read: fn(Line) fails E) {
  var start = if file.starts_with(byte_order_mark) { byte_order_mark.size } else { 0 }
  while start < file.size {
    var end = start
    while end < file.size and line_end_size(file[end..]) == 0 { end += 1 }

    next = end + line_end_size(file[end..])
    read(Line { start, text: file[start..end], ending: file[end..next] })
    start = next
  }
}

// A comment has to stop wherever an editor may show a new line, or it would hide the next entries.
fn line_end_size(rest: [u8]) -> Size {
  match rest {
    ['\r', '\n', ..] => 2
    ['\r' | '\n', ..] => 1
    [0xc2, 0x85, ..] => 2               // U+0085
    [0xe2, 0x80, 0xa8 | 0xa9, ..] => 3  // U+2028 and U+2029
    else => 0
  }
}

// Reads words of the form NAME=VALUE.
pub fn parse_settings(words: [Str]) -> Map<Text, Text> {
  var settings = Map<Text, Text>()
  for word in words {
    (name, some(value)) = word.cut('=') else fail bad_entry("expected NAME=VALUE, not '{word}'")
    if settings.has(name) { fail bad_entry("{name} is given twice") }
    settings[name] = value
  }

  settings
}

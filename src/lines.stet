// What the program's files have in common: an entry on each line, made of words, and # comments.

// What's wrong with one entry.
pub data BadEntry { message: Text }

pub data BadLine { line_number: Int, message: Text }

pub fn bad_entry(message: Str) -> BadEntry { BadEntry { message } }

// Passes `read` the first word of each entry, and the words after it.
pub fn each_entry(text: Str, read: fn(Str, [Str]) fails BadEntry) {
  unified = with_line_feeds(text)
  for index, line in unified.lines() {
    words = line.cut('#').0.words().list()
    if words.is_empty() { continue }
    read(words[0], words[1..]) catch e {
      fail BadLine { line_number: index + 1, message: e.message }
    }
  }
}

// A comment has to stop wherever an editor may show a new line, or it would hide the next entries.
fn with_line_feeds(text: Str) -> Text {
  var unified = text.replace("\r\n", "\n")
  for line_end in ["\r", "\u{85}", "\u{2028}", "\u{2029}"] {
    unified = unified.replace(line_end, "\n")
  }

  unified
}

// Reads words of the form NAME=VALUE.
pub fn parse_settings(words: [Str]) -> Map<Text, Text> {
  var settings = Map<Text, Text>()
  for word in words {
    (name, some(value)) = word.cut('=') else fail bad_entry("expected NAME=VALUE, not '{word}'")
    if settings.has(name) { fail bad_entry("{name} is given twice") }
    settings[name] = value
  }

  settings
}

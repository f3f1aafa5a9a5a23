import ./samples { LineEnd }
import ./templates

const two_targets = `a {major:1d}{minor:1d}` + "\n" + `b {minor:1d}.{patch:1d} prereleases=skip`

fn frozen(file: [u8]) -> List<u8> {
  known = templates.parse(two_targets)
  freeze(file, history.parse(file, known), known.active)
}

table Entry  | text: Str        | added: Str {
  blank      | ""               | ""
  bare       | "1.2.3"          | " a=12 b=2.3"
  indented   | " \tv1.2.3+b"    | " a=12 b=2.3"
  has_second | "1.2.3\tb=07.0"  | " a=12"
  prerelease | "1.2.3-rc  a=-"  | " b=-"
  complete   | "1.99.3 b=- a=5" | ""
}

const tails: List<List<u8>> = [
  [],
  [' ', '\t', 12],
  ['#'],
  [' ', '#', 0xe9, 0x85, ' '],
  ['#', 0xe2, 0x80],
]

test "freezing adds after each entry's last word, and keeps every other byte" (
  has_byte_order_mark: Bool,
  layout: List<(Entry, u8, LineEnd)>,
) {
  var file = concat([if has_byte_order_mark { "\u{feff}" } else { "" }])
  var expected = copy file
  for at, (entry, tail_choice, line_end) in layout {
    tail = tails[tail_choice % tails.size]
    end: Str = if at + 1 < layout.size { line_end.text } else { "" }
    file += concat([entry.text, tail, end])
    expected += concat([entry.text, entry.added, tail, end])
  }

  expect frozen(file) == expected
  expect frozen(expected) == expected
}

test "the refusal is for the first line that lacks a stamp, and its first such target" {
  expect frozen("1.0.0\n1.0.10\n0.10.0") fails Refused {
    reasons: ["b: can't freeze 1.0.10, as patch 10 is above its field's limit of 9"],
  }

  expect frozen("0.10.0 a=1 b=1.0\n0.10.0") fails Refused {
    reasons: ["a: can't freeze 0.10.0, as minor 10 is above its field's limit of 9"],
  }
}

// Reads a targets file, in which each line has a name, and then either a template with any ranks
// and settings, or the word retired:
//
//     android  {major:0..209}{minor:2d}{patch:2d}{stage:1d}{number:2d}  rc=3 final=9 max=2100000000
//     symbian  retired
import ./fields { Field, Limit, Source }
import ./lines { bad_entry }
import ./targets { Ranks, Roster, Target }
import ./versions { StageName }

const decimal_digits = ascii_set("0123456789")

pub fn parse(text: Str) -> Roster {
  var found = Roster {}
  lines.each_entry(text, entry => {
    name = entry.first
    if not name.bytes.all(c => c.is_letter() or c.is_digit() or c is '-' | '_' | '.') {
      fail bad_entry("a target's name may only have ASCII letters, digits, - _ and .")
    }

    if found.retired.has(name) or found.active.any(target => target.name == name) {
      fail bad_entry("{name} is defined twice")
    }

    match entry.rest {
      ["retired"] => _ = found.retired.add(name)
      ["retired", ..] => fail bad_entry("nothing may come after retired")
      else => found.active.push(parse_target(name, entry.rest))
    }
  })

  found
}

fn parse_target(name: Str, words: [Str]) -> Target {
  template = words.first() else fail bad_entry("{name} needs a template")
  layout = split_numbers(template).map(parse_fields)

  var ranks = Ranks {}, max: Int? = none, skips_prereleases = false
  for key, text in lines.parse_settings(words[1..]) {
    // With a number, this is the rank of a stage named prereleases.
    if key == "prereleases" and text == "skip" {
      skips_prereleases = true
      continue
    }

    value = text.parse_digits(10) else fail bad_entry("{key} needs a whole number, not '{text}'")
    match key {
      "max" => max = value
      "final" => ranks.final = value
      else => {
        stage = StageName.of(key) else fail bad_entry("'{key}' can't be a stage's name")
        ranks.stages[stage] = value
      }
    }
  }

  Target(name, layout, ranks, max, skips_prereleases) catch flaw { fail bad_entry("{flaw}") }
}

// Splits a template at its dots, apart from those in a field's range.
fn split_numbers(template: Str) -> List<Str> {
  var numbers = List<Str>(), start = 0, is_in_field = false
  for at, c in template.bytes {
    if c is '{' | '}' { is_in_field = c == '{' }
    if c == '.' and not is_in_field {
      numbers.push(template[start..at])
      start = at + 1
    }
  }

  numbers.push(template[start..])
  numbers
}

fn parse_fields(text: Str) -> List<Field> {
  if text.is_empty() {
    fail bad_entry("a template needs a field on each side of a dot")
  }

  var group = List<Field>(), rest = text
  while not rest.is_empty() {
    if rest.strip_prefix(`{`) is some(opened) {
      (inside, some(after)) = opened.cut('}') else fail bad_entry("'{rest}' has no closing brace")
      group.push(parse_field(inside))
      rest = after
    } else {
      end = rest.skip(0, decimal_digits)
      if end == 0 { fail bad_entry("expected a field or digits at '{rest}'") }
      group.push(
        parse_fixed(rest[..end]) else fail bad_entry("'{rest[..end]}' has too many digits")
      )
      rest = rest[end..]
    }
  }

  group
}

fn parse_field(text: Str) -> Field {
  (name, width) = text.cut(':')
  source = source_named(name)
    else fail bad_entry("a field is major, minor, patch, stage or number, not '{name}'")
  if width is some(given) and parse_width(given) is some(limit) { return Field { source, limit } }
  fail bad_entry("{name} needs a width: 1d to 18d, 1b to 62b, or a range such as 0..209")
}

table source_named(name: Str) -> Source? {
  "major"  => :major
  "minor"  => :minor
  "patch"  => :patch
  "stage"  => :stage
  "number" => :number
  else     => none
}

fn parse_width(text: Str) -> Limit? {
  if text.strip_prefix("0..") is some(limit) { return Limit.of(try limit.parse_digits(10)) }
  if text.strip_suffix("d") is some(count) { return limit_of(10, try count.parse_digits(10)) }
  if text.strip_suffix("b") is some(count) { return limit_of(2, try count.parse_digits(10)) }
  none
}

fn parse_fixed(digits: Str) -> Field? {
  Field { source: :fixed(try digits.parse_digits(10)), limit: try limit_of(10, digits.size) }
}

fn limit_of(base: Int, digit_count: Int) -> Limit? {
  if digit_count < 1 { return none }
  Limit.of((try base.checked_pow(digit_count)) - 1)
}

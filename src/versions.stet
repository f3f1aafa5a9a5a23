// Semantic versions and their order, as Semantic Versioning 2.0.0 defines them.
import ./grammar
import ./precedence

pub type Natural = Int where it >= 0

// One of the dotted parts of a prerelease. A number has an empty word, so the order of the fields
// puts numbers first, by value, and then words, by their ASCII spelling.
pub data Identifier { word: Text = "", number: Natural = 0 } where word.is_empty() or number == 0

Identifier is Ordered

pub fn Identifier.is_number(self) -> Bool { @word.is_empty() }

pub Identifier is Shown {
  fn text(self) -> Text {
    if @is_number() { "{@number}" } else { @word }
  }
}

// The word that a prerelease starts with, such as rc.
pub type StageName = Text
  where is_identifier(it) and not is_digits(it), "has to be one word, such as rc"

pub data Version {
  major: Natural,
  minor: Natural,
  patch: Natural,
  prerelease: List<Identifier> = [],
  build: Text = "",
}

pub fn Version.is_final(self) -> Bool { @prerelease.is_empty() }

pub fn Version.final_release(self) -> Version {
  Version { major: @major, minor: @minor, patch: @patch }
}

// Versions that differ at most in build metadata are one release.
pub fn Version.without_build(self) -> Version { Version { ..self, build: "" } }

// Splits a prerelease such as rc.3, or rc, whose number is 0. It's none for any other shape.
pub fn Version.stage_and_number(self) -> (Str, Natural)? {
  match @prerelease {
    [stage] if not stage.is_number() => (stage.word[..], 0)
    [stage, count] if not stage.is_number() and count.is_number() => (stage.word[..], count.number)
    else => none
  }
}

pub fn Version.is_before(self, other: Version) -> Bool {
  claim result == precedence.precedes(self, other)

  core = (@major, @minor, @patch, @is_final())
  other_core = (other.major, other.minor, other.patch, other.is_final())
  core < other_core or (core == other_core and @prerelease < other.prerelease)
}

// For claims, this goes by the order alone. The code that they check compares `without_build`.
pub spec fn are_one_release(a: Version, b: Version) -> Bool {
  not a.is_before(b) and not b.is_before(a)
}

// No versions go round in a circle, and two tie only if nothing but their build metadata differs.
pub proof fn order_is_total(a: Version, b: Version, c: Version) {
  claim not (a.is_before(b) and b.is_before(a))
  claim if a.is_before(b) and b.is_before(c) { a.is_before(c) }
  claim (not a.is_before(b) and not b.is_before(a)) == (Version { ..a, build: b.build } == b)
}

pub proof fn prerelease_is_before_its_final(prerelease: Version, final: Version) {
  require prerelease.major == final.major, prerelease.minor == final.minor
  require prerelease.patch == final.patch
  require prerelease.prerelease.size > 0, final.prerelease.size == 0

  claim prerelease.is_before(final) and not final.is_before(prerelease)
}

pub proof fn build_never_affects_order(version: Version, build: Text, other: Version) {
  claim Version { ..version, build }.is_before(other) == version.is_before(other)
  claim other.is_before(Version { ..version, build }) == other.is_before(version)
}

pub fn Version.prerelease_text(self) -> Text { @prerelease.map(part => "{part}").join(".") }

pub Version is Shown {
  fn text(self) -> Text {
    var text = "{@major}.{@minor}.{@patch}"
    if not @is_final() { text += "-{@prerelease_text()}" }
    if not @build.is_empty() { text += "+{@build}" }
    text
  }
}

pub table Flaw      | message: Str {
  not_three_numbers | "it has to start with three numbers, as in 4.2.0"
  leading_zero      | "a number can't have a leading zero"
  huge_number       | "a number is above 9223372036854775807"
  bad_identifier    | "each part after - or + needs one or more ASCII letters, digits or hyphens"
}

pub data InvalidVersion { given: Text, flaw: Flaw }

pub InvalidVersion is Shown {
  fn text(self) -> Text { "'{@given}' isn't a version: {@flaw.message}" }
}

// Accepts a leading v, as release tags often have one.
pub fn parse(text: Str) -> Version {
  claim succeeds == grammar.is_version(text.trim_prefix("v"))
  claim if succeeds { grammar.spells(text.trim_prefix("v"), result) }

  parse_bare(text.trim_prefix("v")) catch flaw { fail InvalidVersion { given: text, flaw } }
}

fn parse_bare(text: Str) -> Version {
  claim succeeds == grammar.is_version(text)
  claim if succeeds { grammar.spells(text, result) }

  (ordered_part, build) = text.cut('+')
  (core, prerelease) = ordered_part.cut('-')
  [major, minor, patch] = core.split('.').list() else fail Flaw.not_three_numbers
  if not [major, minor, patch].all(is_digits) { fail Flaw.not_three_numbers }

  var version = Version {
    major: parse_number(major),
    minor: parse_number(minor),
    patch: parse_number(patch),
  }

  if prerelease is some(parts) { version.prerelease = parts.split('.').map(parse_identifier) }
  if build is some(parts) {
    if not parts.split('.').all(is_identifier) { fail Flaw.bad_identifier }
    version.build = parts
  }

  version
}

fn parse_identifier(text: Str) -> Identifier {
  claim succeeds == grammar.is_prerelease_identifier(text)
  claim if succeeds { grammar.spells_identifier(text, result) }

  if not is_identifier(text) { fail Flaw.bad_identifier }
  if is_digits(text) {
    Identifier { number: parse_number(text) }
  } else {
    Identifier { word: text }
  }
}

fn parse_number(digits: Str) -> Natural {
  claim succeeds == grammar.is_number(digits)
  claim if succeeds { digits.bytes == decimal(result) }

  proof one_decimal(digits)
  if digits.size > 1 and digits.starts_with("0") { fail Flaw.leading_zero }
  digits.parse_digits(10) else fail Flaw.huge_number
}

pub fn is_digits(text: Str) -> Bool { not text.is_empty() and text.bytes.all(c => c.is_digit()) }

fn is_identifier(text: Str) -> Bool {
  not text.is_empty() and text.bytes.all(c => c.is_digit() or c.is_letter() or c == '-')
}

// How Semantic Versioning 2.0.0 writes a version. It's only for claims, and it mustn't share code
// with the parser, which is proved against it.
import ./versions { Identifier, Version }

// The standard's grammar, with this program's limit on numbers.
pub spec fn is_version(text: [u8]) -> Bool {
  (ordered_part, build) = text.cut('+')
  (core, prerelease) = ordered_part.cut('-')
  core.parts('.').size == 3
    and every part in core.parts('.') { is_number(part) }
    and every part in dotted(prerelease) { is_prerelease_identifier(part) }
    and every part in dotted(build) { is_identifier(part) }
}

// True if each of the version's parts is what the text has in that place.
pub spec fn spells(text: [u8], version: Version) -> Bool {
  (ordered_part, build) = text.cut('+')
  (core, prerelease) = ordered_part.cut('-')
  written = dotted(prerelease)
  core.parts('.') == [decimal(version.major), decimal(version.minor), decimal(version.patch)]
    and version.prerelease.size == written.size
    and every i in 0..written.size { spells_identifier(written[i], version.prerelease[i]) }
    and version.build.bytes == (build else [])
}

// Digits alone are always a number, and anything else is a word.
pub spec fn spells_identifier(text: [u8], identifier: Identifier) -> Bool {
  if is_digits(text) {
    identifier.word == "" and text == decimal(identifier.number)
  } else {
    text == identifier.word.bytes
  }
}

pub spec fn is_prerelease_identifier(text: [u8]) -> Bool {
  if is_digits(text) { is_number(text) } else { is_identifier(text) }
}

pub spec fn is_number(text: [u8]) -> Bool {
  is_digits(text) and (text.size == 1 or text[0] != '0') and value_of_digits(text, 10) < 1 << 63
}

spec fn is_digits(text: [u8]) -> Bool {
  text.size > 0 and every c in text { '0' <= c <= '9' }
}

spec fn is_identifier(text: [u8]) -> Bool {
  text.size > 0 and every c in text { c is '0'..='9' | 'A'..='Z' | 'a'..='z' | '-' }
}

spec fn dotted(section: [u8]?) -> List<List<u8>> {
  if section is some(text) { text.parts('.') } else { [] }
}

pub proof fn version_prints_as_it_was_written(text: Str, version: Version) {
  require is_version(text), spells(text, version)

  claim "{version}" == text

  (ordered_part, build) = text.cut('+')
  (core, prerelease) = ordered_part.cut('-')
  prove core == "{version.major}.{version.minor}.{version.patch}"
  prove version.is_final() == (prerelease is none)
  prove version.build.is_empty() == (build is none)
  if prerelease is some(dotted) {
    prerelease_prints_as_it_was_written(dotted, version)
    prove ordered_part == core + "-" + dotted
  }

  if build is some(b) { prove text == ordered_part + "+" + b }
}

proof fn prerelease_prints_as_it_was_written(text: [u8], version: Version) {
  require version.prerelease.size == text.parts('.').size
  require every i, part in text.parts('.') { spells_identifier(part, version.prerelease[i]) }

  require every part in text.parts('.') { part.size > 0 }

  claim version.prerelease_text() == text

  parts_rejoin(text, text.parts('.'), ".")
  prove every i, part in text.parts('.') { "{version.prerelease[i]}" == part }
}

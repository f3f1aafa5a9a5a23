// Section 11 of Semantic Versioning 2.0.0, clause by clause. It's only for claims, and it mustn't
// share code with Version.is_before, which is proved against it.
import ./versions { Identifier, Version }

pub spec fn precedes(a: Version, b: Version) -> Bool {
  // 11.2: The first difference in major, minor and patch decides.
  if a.major != b.major { return a.major < b.major }
  if a.minor != b.minor { return a.minor < b.minor }
  if a.patch != b.patch { return a.patch < b.patch }

  // 11.3: A prerelease is below the normal version.
  if a.prerelease.size == 0 { return false }
  if b.prerelease.size == 0 { return true }

  prerelease_precedes(a.prerelease, b.prerelease)
}

// 11.4: The first identifier that differs decides. If none does, the shorter prerelease is lower.
spec fn prerelease_precedes(a: [Identifier], b: [Identifier]) -> Bool {
  if a.size == 0 or b.size == 0 { return a.size < b.size }
  if a[0] != b[0] { return identifier_precedes(a[0], b[0]) }
  prerelease_precedes(a[1..], b[1..])
}

// 11.4.1 to 11.4.3: Numbers compare by value, words in ASCII order, and a number is below a word.
spec fn identifier_precedes(a: Identifier, b: Identifier) -> Bool {
  match (a.word == "", b.word == "") {
    (true, true) => a.number < b.number
    (false, false) => a.word.bytes < b.word.bytes
    (true, false) => true
    (false, true) => false
  }
}

// Works out the version that comes next.
part proofs/bumps

import ./joined { Joined, after_letters, all_digits, is_joined, leading_letters }
import ./versions { Identifier, Natural, StageName, Version }

pub type Step = major | minor | patch | pre | final

pub table BumpRefusal | message: Str {
  already_final       | "it's already final, so bump its major, minor or patch"
  earlier_stage       | "that stage sorts before the one that it's in"
  final_with_stage    | "a final release has no stage"
  huge_number         | "the number can't go any higher"
  all_nines           | "one more digit would make it sort earlier, as rc10 does before rc9"
}

// True if there's a later version that this step asks for.
spec fn can_bump(version: Version, step: Step, stage: StageName?) -> Bool {
  match step {
    :major => version.major < Int.max_value()
    :minor => version.minor < Int.max_value()
    :patch => version.patch < Int.max_value()
    :final => version.prerelease.size > 0 and stage is none
    :pre => version.prerelease.size > 0 and can_advance(version.prerelease, stage)
  }
}

spec fn can_advance(current: [Identifier], stage: StageName?) -> Bool {
  if current is [only] and is_joined(only.word) { return can_advance_joined(only.word, stage) }
  if stage is some(name) and name != current[0].word { return current[0].word < name }
  current[current.size - 1].number < Int.max_value()
}

spec fn can_advance_joined(word: Str, stage: StageName?) -> Bool {
  if stage is some(name) and name != word and name != leading_letters(word) { return word < name }
  can_count_up(after_letters(word))
}

spec fn can_count_up(digits: [u8]) -> Bool {
  value_of_digits(digits, 10) < Int.max_value() and any digit in digits { digit != '9' }
}

spec fn is_next(next: Version, version: Version, step: Step, stage: StageName?) -> Bool {
  Version { major, minor, patch, .. } = version
  match step {
    :major => has_numbers(next, major + 1, 0, 0) and starts(next.prerelease, stage)
    :minor => has_numbers(next, major, minor + 1, 0) and starts(next.prerelease, stage)
    :patch => has_numbers(next, major, minor, patch + 1) and starts(next.prerelease, stage)
    :final => has_numbers(next, major, minor, patch) and next.prerelease.size == 0
    :pre =>
      has_numbers(next, major, minor, patch) and follows(next.prerelease, version.prerelease, stage)
  }
}

spec fn has_numbers(version: Version, major: Int, minor: Int, patch: Int) -> Bool {
  version.major == major and version.minor == minor and version.patch == patch
}

// True if this is the stage's first prerelease, or with no stage, a final release.
spec fn starts(prerelease: [Identifier], stage: StageName?) -> Bool {
  name = stage else return prerelease.size == 0
  if is_joined(name) { return prerelease is [only] and only.word == name }
  prerelease is [first, count] and first.word == name and count.number == 1
}

// A new stage starts again. Otherwise a number at the end goes up by one, or a 1 is added.
spec fn follows(next: [Identifier], current: [Identifier], stage: StageName?) -> Bool {
  if current is [only] and is_joined(only.word) { return follows_joined(next, only.word, stage) }
  last = current.last() else return false
  if stage is some(name) and name != current[0].word { return starts(next, stage) }
  kept = if last.word == "" { current.size - 1 } else { current.size }
  next.size == kept + 1 and next[..kept] == current[..kept] and next[kept].number == last.number + 1
}

// A new stage of letters is joined to a 1. Otherwise the number goes up by one, in as many digits.
spec fn follows_joined(next: [Identifier], word: Str, stage: StageName?) -> Bool {
  if stage is some(name) and name != word and name != leading_letters(word) {
    if name != leading_letters(name) { return starts(next, stage) }
    return next is [first] and first.word.bytes == name.bytes + ['1']
  }

  next is [only]
    and is_joined(only.word)
    and only.word.size == word.size
    and leading_letters(only.word) == leading_letters(word)
    and value_of_digits(after_letters(only.word), 10)
      == value_of_digits(after_letters(word), 10) + 1
}

// With a stage, the result is a prerelease in that stage. Build metadata is dropped.
pub fn bump(version: Version, step: Step, stage: StageName?) -> Version {
  claim if succeeds { version.is_before(result) and result.build == "" }
  claim succeeds == can_bump(version, step, stage)
  claim if succeeds { is_next(result, version, step, stage) }
  claim if succeeds and step == :pre { result.final_release() == version.final_release() }

  Version { major, minor, patch, .. } = version
  prerelease: List<Identifier> = if stage is some(name) { start_of(name) } else { [] }
  match step {
    :major => Version { major: successor(major), minor: 0, patch: 0, prerelease }
    :minor => Version { major, minor: successor(minor), patch: 0, prerelease }
    :patch => Version { major, minor, patch: successor(patch), prerelease }
    :pre | :final if version.is_final() => fail BumpRefusal.already_final
    :pre => Version { major, minor, patch, prerelease: next_prerelease(version.prerelease, stage) }
    :final if stage is not none => fail BumpRefusal.final_with_stage
    :final => version.final_release()
  }
}

fn next_prerelease(current: List<Identifier>, stage: StageName?) -> List<Identifier> {
  require not current.is_empty()
  claim if succeeds { current < result and follows(result, current, stage) }
  claim succeeds == can_advance(current, stage)

  if current is [only] and joined.split(only.word) is some(parts) {
    return next_joined(only.word, parts, stage)
  }

  if stage is some(name) and name != current[0].word {
    if name < current[0].word { fail BumpRefusal.earlier_stage }
    return start_of(name)
  }

  var next = copy current
  last = next.size - 1
  if next[last].is_number() {
    next[last] = Identifier { number: successor(next[last].number) }
  } else {
    next.push(Identifier { number: 1 })
  }

  next
}

fn next_joined(word: Str, parts: Joined, stage: StageName?) -> List<Identifier> {
  proved require is_joined(word)
  proved require parts.letters == leading_letters(word) and parts.digits == after_letters(word)
  claim if succeeds { result is [first, ..] and word < first.word }
  claim if succeeds { follows_joined(result, word, stage) }
  claim succeeds == can_advance_joined(word, stage)

  if stage is some(name) and name != word and name != parts.letters {
    if name < word { fail BumpRefusal.earlier_stage }
    if name.bytes.all(c => c.is_letter()) { return [Identifier { word: "{name}1" }] }
    return start_of(name)
  }

  digits = next_digits(parts.digits)
  proof with_other_digits(word, digits)
  [Identifier { word: parts.letters + digits }]
}

// Words sort by their spelling, so a higher number is only later if it has no more digits.
fn next_digits(digits: Str) -> Text {
  proved require digits.size > 0 and all_digits(digits)
  claim succeeds == can_count_up(digits)
  claim if succeeds { all_digits(result) and result.size == digits.size }
  claim if succeeds {
    value_of_digits(result, 10) == value_of_digits(digits, 10) + 1
  }

  number = digits.parse_digits(10) else fail BumpRefusal.huge_number
  if digits.bytes.all(digit => digit == '9') { fail BumpRefusal.all_nines }
  next = successor(number)
  proof next_fits_the_width(digits)
  proof number_reads_back(next, digits.size)
  next.zero_pad(digits.size)
}

fn start_of(stage: StageName) -> List<Identifier> {
  if joined.split(stage) is not none { return [Identifier { word: stage }] }
  [Identifier { word: stage }, Identifier { number: 1 }]
}

fn successor(number: Natural) -> Natural { number.checked_add(1) else fail BumpRefusal.huge_number }

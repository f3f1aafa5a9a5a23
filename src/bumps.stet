// Works out the version that comes next.
import ./versions { Identifier, Natural, StageName, Version }

pub type Step = major | minor | patch | pre | final

pub table Refusal  | message: Str {
  already_final    | "it's already final, so bump its major, minor or patch"
  earlier_stage    | "that stage sorts before the one that it's in"
  final_with_stage | "a final release has no stage"
  huge_number      | "the number can't go any higher"
}

// With a stage, the result is a prerelease in that stage. Build metadata is dropped.
pub fn bump(version: Version, step: Step, stage: StageName?) -> Version {
  claim if succeeds { version.is_before(result) and result.build == "" }

  Version { major, minor, patch, .. } = version
  prerelease: List<Identifier> = if stage is some(name) { start_of(name) } else { [] }
  match step {
    :major => Version { major: successor(major), minor: 0, patch: 0, prerelease }
    :minor => Version { major, minor: successor(minor), patch: 0, prerelease }
    :patch => Version { major, minor, patch: successor(patch), prerelease }
    :pre | :final if version.is_final() => fail Refusal.already_final
    :pre => Version { major, minor, patch, prerelease: next_prerelease(version.prerelease, stage) }
    :final if stage is not none => fail Refusal.final_with_stage
    :final => version.final_release()
  }
}

fn next_prerelease(current: List<Identifier>, stage: StageName?) -> List<Identifier> {
  require not current.is_empty()
  claim if succeeds { current < result }

  if stage is some(name) and name != current[0].word {
    if name < current[0].word { fail Refusal.earlier_stage }
    return start_of(name)
  }

  var next = copy current
  last = next.size - 1
  if next[last].is_number() {
    next[last] = Identifier { number: successor(next[last].number) }
  } else {
    next.push(Identifier { number: 1 })
  }

  next
}

fn start_of(stage: StageName) -> List<Identifier> {
  [Identifier { word: stage }, Identifier { number: 1 }]
}

fn successor(number: Natural) -> Natural { number.checked_add(1) else fail Refusal.huge_number }

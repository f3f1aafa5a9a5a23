// Translates versions into stamps.
import ./fields { Field, Values }
import ./targets { Target, is_about_prerelease }
import ./versions { Version }

// Platforms compare stamps by their numbers, from left to right.
pub data Stamp { numbers: List<Int> }

Stamp is Ordered

pub Stamp is Shown {
  fn text(self) -> Text { @numbers.map(number => "{number}").join(".") }
}

pub data InvalidStamp { given: Text, target: Text, number_count: Int }

pub InvalidStamp is Shown {
  fn text(self) -> Text {
    count = @number_count.with_noun("whole number", "dotted whole numbers")
    "'{@given}' isn't a stamp for {@target}, which takes {count} below 2^63"
  }
}

// Checks only the stamp's shape, since one in a history may come from an earlier template.
pub fn parse(target: Target, text: Str) -> Stamp {
  invalid = InvalidStamp { given: text, target: target.name, number_count: target.layout.size }
  numbers = text.split('.').map(digits => digits.parse_digits(10) else fail invalid)
  if numbers.size != target.layout.size { fail invalid }
  Stamp { numbers }
}

pub type StampRefusal =
  | too_large(field: Field, value: Int)
  | no_prereleases
  | odd_prerelease
  | unranked(stage: Text)

pub StampRefusal is Shown {
  fn text(self) -> Text {
    match self {
      :too_large(field, value) =>
        "{field.source} {value} is above its field's limit of {field.limit}"
      :no_prereleases => "this target takes only final releases"
      :odd_prerelease => "a prerelease has to be a stage with at most one number, as in rc.3"
      :unranked(stage) => "the stage {stage} has no rank"
    }
  }
}

// True if the stamp is these values, each within its field's limit.
pub spec fn encodes(stamp: Stamp, target: Target, values: Values) -> Bool {
  stamp.numbers.size == target.layout.size and every i in 0..target.layout.size {
    fields.all_fit(target.layout[i], values)
      and stamp.numbers[i] == fields.number_of(target.layout[i], values)
  }
}

// True of a final release, and of a prerelease that's a ranked stage with at most one number.
spec fn can_express(target: Target, version: Version) -> Bool {
  match version.prerelease {
    [] => true
    [word] => word.word != "" and target.stage_ranks.has(word.word)
    [word, count] => word.word != "" and target.stage_ranks.has(word.word) and count.word == ""
    else => false
  }
}

pub fn translate(target: Target, version: Version) -> Stamp {
  claim never panics
  claim if succeeds and target.max is some(allowed) {
    every number in result.numbers { 0 <= number <= allowed }
  }

  claim if succeeds { encodes(result, target, values_of(target, version)) }
  claim succeeds
    == (can_express(target, version)
      and every group in target.layout { fields.all_fit(group, values_of(target, version)) })

  values = values_of(target, version)
  for at, group in target.layout {
    // Without this, the search for a proof only just succeeds.
    invariant every i in 0..at { fields.all_fit(target.layout[i], values) }

    for field in group {
      if not field.fits(values) { fail StampRefusal.too_large(field, values.get(field.source)) }
    }
  }

  Stamp { numbers: target.layout.map(group => fields.pack(group, values)) }
}

pub fn values_of(target: Target, version: Version) -> Values {
  claim if succeeds {
    result.get(:major) == version.major
      and result.get(:minor) == version.minor
      and result.get(:patch) == version.patch
  }

  claim succeeds == can_express(target, version)
  claim if succeeds {
    match version.prerelease {
      [] => result.get(:stage) == target.final_rank and result.get(:number) == 0
      [word] => target.stage_ranks.get(word.word) == result.get(:stage) and result.get(:number) == 0
      [word, count] => target.stage_ranks.get(word.word) == result.get(:stage)
        and result.get(:number) == count.number
      else => false
    }
  }

  Version { major, minor, patch, .. } = version
  if version.is_final() {
    return Values { major, minor, patch, stage: target.final_rank, number: 0 }
  }

  if target.stage_ranks.is_empty() { fail StampRefusal.no_prereleases }

  (stage, number) = version.stage_and_number() else fail StampRefusal.odd_prerelease
  rank = target.stage_ranks.get(stage) else fail StampRefusal.unranked(stage)
  Values { major, minor, patch, stage: rank, number }
}

pub proof fn build_never_changes_a_stamp(target: Target, version: Version, build: Text) {
  claim if translate(target, version) returns stamp {
    translate(target, Version { ..version, build }) == stamp
  }
}

// A team that has shipped a prerelease is never left unable to stamp its final release.
pub proof fn stamped_prerelease_has_a_stamped_final(target: Target, version: Version) {
  claim if translate(target, version) succeeds {
    translate(target, version.final_release()) succeeds
  }
}

pub proof fn prerelease_is_stamped_below_its_final(target: Target, version: Version) {
  require version.prerelease.size > 0

  claim if translate(target, version) returns early
      and translate(target, version.final_release()) returns final {
    early < final
  }

  if translate(target, version) returns early
      and translate(target, version.final_release()) returns final {
    if values_of(target, version) returns low
        and values_of(target, version.final_release()) returns high {
      stage_decides(target, early, low, final, high)
    }
  }
}

proof fn stage_decides(target: Target, early: Stamp, low: Values, final: Stamp, high: Values) {
  require targets.has_leading_stage(target.layout)
  require encodes(early, target, low), encodes(final, target, high)
  require low.major == high.major, low.minor == high.minor, low.patch == high.patch
  require low.stage < high.stage

  claim early < final

  if target.layout.find_where(group => group.any(is_about_prerelease)) is some(number_at)
      and target.layout[number_at].find_where(is_about_prerelease) is some(at) {
    fields.first_difference_decides(target.layout[number_at], low, high, at)

    // The numbers to the left of the stage's tie, so that one decides.
    prove every i in 0..number_at { early.numbers[i] == final.numbers[i] } by {
      fields.same_values_tie(target.layout[i], low, high)
    }
  }
}

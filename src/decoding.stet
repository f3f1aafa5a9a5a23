// Turns a stamp back into the versions that it can stand for.
part proofs/decoding

import ./fields { Field, Source, Values }
import ./stamps { Stamp }
import ./targets { Target }
import ./versions { Natural, StageName, Version }

// The versions that have these parts. A number is none if the template leaves it out, and may then
// be anything.
pub data Pattern { major: Natural?, minor: Natural?, patch: Natural?, ending: Ending }

pub type Ending = final | bare(StageName) | numbered(StageName, Natural?)

pub Pattern is Shown {
  fn text(self) -> Text {
    core = "{spell(@major)}.{spell(@minor)}.{spell(@patch)}"
    match @ending {
      :final => core
      :bare(stage) => "{core}-{stage}"
      :numbered(stage, number) => "{core}-{stage}.{spell(number)}"
    }
  }
}

fn spell(number: Natural?) -> Text {
  if number is some(known) { "{known}" } else { "x" }
}

spec fn covers(pattern: Pattern, version: Version) -> Bool {
  allows(pattern.major, version.major)
    and allows(pattern.minor, version.minor)
    and allows(pattern.patch, version.patch)
    and has_ending(version, pattern.ending)
}

spec fn has_ending(version: Version, ending: Ending) -> Bool {
  match ending {
    :final => version.prerelease.size == 0
    :bare(stage) => version.prerelease is [first] and first.word == stage
    :numbered(stage, number) => version.prerelease is [first, count]
      and first.word == stage
      and count.word == ""
      and allows(number, count.number)
  }
}

spec fn allows(known: Natural?, number: Int) -> Bool { known is none or known == number }

// Lists every version that the target gives this stamp. There may be several, since stages can
// share a rank, and rc is stamped as rc.0 is.
pub fn decode(target: Target, stamp: Stamp) -> List<Pattern> {
  require stamp.numbers.size == target.layout.size

  // Every version that has this stamp is listed.
  claim every version: Version {
    if stamps.translate(target, version) returns own and own == stamp {
      any pattern in result { covers(pattern, version) }
    }
  }

  // Every version that's listed has this stamp, whatever stands for an x.
  claim every version: Version {
    every pattern in result {
      if covers(pattern, version) { stamps.translate(target, version) == stamp }
    }
  }

  values = read_fields(target, stamp) else return []
  (major, minor, patch) = (values.get(:major), values.get(:minor), values.get(:patch))
  endings(target, values.get(:stage), values.get(:number))
    .map(ending => Pattern { major, minor, patch, ending })
}

fn endings(target: Target, stage_field: Natural?, number: Natural?) -> List<Ending> {
  proved require stage_field is not none or (target.stage_ranks.is_empty() and number is none)
  claim every version: Version {
    ends_with(target, version, stage_field, number)
      == any ending in result { has_ending(version, ending) }
  }

  may_lack_number = number is none | some(0)
  rank = stage_field else return [:final]
  if rank == target.final_rank and may_lack_number { return [:final] }

  var found = List<Ending>()
  for stage, stage_rank in target.stage_ranks {
    invariant every ending in found { is_ending_for(target, ending, rank, number) }
    invariant every name, other_rank in target.stage_ranks {
      if other_rank == rank and not _rest.has(name) {
        found.has(:numbered(name, number)) and (found.has(:bare(name)) or not may_lack_number)
      }
    }

    if stage_rank != rank { continue }
    if may_lack_number { found.push(:bare(stage)) }
    found.push(:numbered(stage, number))
  }

  found
}

// Returns none if a number is too large for its fields, or has the wrong fixed digits.
fn read_fields(target: Target, stamp: Stamp) -> Map<Source, Natural>? {
  require stamp.numbers.size == target.layout.size
  claim every original: Values {
    stamps.encodes(stamp, target, original) == (result is some(found) and agrees(found, original))
  }

  claim if result is some(found) {
    every source: Source { found.has(source) == has_field(target.layout, source) }
      and has_fixed_digits(found)
  }

  var values = Map<Source, Natural>()
  for number_at, group in target.layout {
    invariant every source: Source {
      values.has(source) == comes_before(target.layout, source, number_at, 0)
    }

    invariant has_fixed_digits(values)
    invariant every original: Values {
      agrees(values, original) == encodes_first(number_at, stamp, target, original)
    }

    unpacked = try fields.unpack(group, stamp.numbers[number_at])
    for at, field in group {
      invariant every source: Source {
        values.has(source) == comes_before(target.layout, source, number_at, at)
      }

      invariant has_fixed_digits(values)
      invariant every original: Values {
        agrees(values, original)
          == (encodes_first(number_at, stamp, target, original)
            and every i in 0..at { unpacked[i] == original.get(group[i].source) })
      }

      if field.source is :fixed(digits) and unpacked[at] != digits { return none }
      spec before = values
      prove not values.has(field.source) or values.get(field.source) == unpacked[at]
      values[field.source] = unpacked[at]
      prove every original: Values {
        agrees(values, original)
          == (agrees(before, original) and original.get(field.source) == unpacked[at])
      }
    }
  }

  values
}

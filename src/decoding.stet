// Turns a stamp back into the versions that it can stand for.
import ./fields { Source }
import ./stamps { Stamp }
import ./targets { Target }
import ./versions { Natural, StageName }

// The versions that have these parts. A number is none if the template leaves it out, and may then
// be anything.
pub data Pattern { major: Natural?, minor: Natural?, patch: Natural?, ending: Ending }

pub type Ending = final | bare(StageName) | numbered(StageName, Natural?)

pub Pattern is Shown {
  fn text(self) -> Text {
    core = "{spell(@major)}.{spell(@minor)}.{spell(@patch)}"
    match @ending {
      :final => core
      :bare(stage) => "{core}-{stage}"
      :numbered(stage, number) => "{core}-{stage}.{spell(number)}"
    }
  }
}

fn spell(number: Natural?) -> Text {
  if number is some(known) { "{known}" } else { "x" }
}

// Lists every version that the target gives this stamp. There may be several, since stages can
// share a rank, and rc is stamped as rc.0 is.
pub fn decode(target: Target, stamp: Stamp) -> List<Pattern> {
  require stamp.numbers.size == target.layout.size

  values = read_fields(target, stamp) else return []
  (major, minor, patch) = (values.get(:major), values.get(:minor), values.get(:patch))
  endings(target, values.get(:stage), values.get(:number))
    .map(ending => Pattern { major, minor, patch, ending })
}

fn endings(target: Target, stage_field: Natural?, number: Natural?) -> List<Ending> {
  may_lack_number = number is none | some(0)
  rank = stage_field else return [:final]
  if rank == target.final_rank and may_lack_number { return [:final] }

  var found = List<Ending>()
  for stage, stage_rank in target.stage_ranks {
    if stage_rank != rank { continue }
    if may_lack_number { found.push(:bare(stage)) }
    found.push(:numbered(stage, number))
  }

  found
}

// Returns none if a number is too large for its fields, or has the wrong fixed digits.
fn read_fields(target: Target, stamp: Stamp) -> Map<Source, Natural>? {
  var values = Map<Source, Natural>()
  for number_at, group in target.layout {
    unpacked = try fields.unpack(group, stamp.numbers[number_at])
    for at, field in group {
      if field.source is :fixed(digits) and unpacked[at] != digits { return none }
      values[field.source] = unpacked[at]
    }
  }

  values
}

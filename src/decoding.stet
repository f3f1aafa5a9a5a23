// Turns a stamp back into the versions that it can stand for.
import ./fields { Source }
import ./stamps { Stamp }
import ./targets { Target }

// Lists every version that the target gives this stamp, with an x for each number that its template
// leaves out. There may be several, since stages can share a rank, and rc is stamped as rc.0 is.
pub fn decode(target: Target, stamp: Stamp) -> List<Text> {
  require stamp.numbers.size == target.layout.size

  values = read_fields(target, stamp) else return []
  core = "{spell(values, :major)}.{spell(values, :minor)}.{spell(values, :patch)}"
  number = spell(values, :number)
  may_lack_number = number is "0" | "x"
  rank = values.get(:stage) else return [core]
  if rank == target.final_rank and may_lack_number { return [core] }

  var found = List<Text>()
  for stage, stage_rank in target.stage_ranks {
    if stage_rank != rank { continue }
    if may_lack_number { found.push("{core}-{stage}") }
    found.push("{core}-{stage}.{number}")
  }

  found
}

// Returns none if a number is too large for its fields, or has the wrong fixed digits.
fn read_fields(target: Target, stamp: Stamp) -> Map<Source, Int>? {
  var values = Map<Source, Int>()
  for number_at, group in target.layout {
    unpacked = try fields.unpack(group, stamp.numbers[number_at])
    for at, field in group {
      if field.source is :fixed(digits) and unpacked[at] != digits { return none }
      values[field.source] = unpacked[at]
    }
  }

  values
}

fn spell(values: Map<Source, Int>, source: Source) -> Text {
  if values.get(source) is some(value) { "{value}" } else { "x" }
}

// Measures how much of each field a history has used up.
import ./fields { Field, Source }
import ./history { HistoryLine }
import ./targets { Target }
import ./versions { Natural, Version }

// `left` is negative if the field has been outgrown. `set_by` is a release with the highest value.
pub data Room { field: Field, highest: Int, left: Int, set_by: Version? = none }

pub fn measure(target: Target, past: [HistoryLine]) -> List<Room> {
  counted = past.filter(line => line.has_shipped(target))
  target.layout.flat_map(group => group).filter_map(field => room_in(field, target, counted))
}

fn room_in(field: Field, target: Target, past: [HistoryLine]) -> Room? {
  match field.source {
    :major | :minor | :patch | :number => room_above_highest(field, past)
    :stage => room_for_stages(field, target)
    :fixed(_) => none
  }
}

fn room_above_highest(field: Field, past: [HistoryLine]) -> Room {
  var highest = 0, set_by: Version? = none
  for line in past {
    if count_in(line.version, field.source) is some(value) and value > highest {
      highest = value
      set_by = line.version
    }
  }

  Room { field, highest, left: field.limit - highest, set_by }
}

// Releases don't use up the stage field. Its room is the ranks below final that no stage has.
fn room_for_stages(field: Field, target: Target) -> Room {
  ranks_in_use = Set.of(target.stage_ranks.values())
  Room { field, highest: target.final_rank, left: target.final_rank - ranks_in_use.size }
}

// This reads the version itself, so that one which the target refuses still counts.
fn count_in(version: Version, source: Source) -> Natural? {
  match source {
    :major => version.major
    :minor => version.minor
    :patch => version.patch
    :number => version.stage_and_number().map(((_, number)) => number)
    :stage | :fixed(_) => none
  }
}

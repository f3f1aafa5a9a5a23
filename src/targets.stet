// A target is an installer or a store, with the form of stamp that it accepts.
part proofs/targets

import ./fields { Field, Source }
import ./versions { Natural, StageName, Version }

pub data Ranks { stages: Map<StageName, Natural> = Map(), final: Natural? = none }

pub type Target {
  pub readonly name: Text,
  // The fields of each of the stamp's dotted numbers, most significant first.
  pub readonly layout: List<List<Field>>,
  // With no stage field, there are no stage ranks, and the final rank is unused.
  pub readonly stage_ranks: Map<StageName, Natural> = Map(),
  pub readonly final_rank: Natural = 0,
  // The largest number that the platform accepts.
  pub readonly max: Int?,
  pub readonly skips_prereleases: Bool = false,
}
  claim every group in @layout { fields.ceiling_of(group) <= Int.max_value() }
  claim if @max is some(allowed) {
    every group in @layout { fields.ceiling_of(group) <= allowed }
  }
  claim every _, rank in @stage_ranks { rank < @final_rank }
  claim has_leading_stage(@layout)
    or (@stage_ranks.is_empty() and not @layout.any(group => group.any(is_about_prerelease)))
  claim if @skips_prereleases { not has_leading_stage(@layout) }
  claim has_no_repeats(@layout)
  claim every group in @layout {
    every field in group {
      if field.source == :stage { @final_rank <= field.limit }
    }
  }

// All that a targets file has. A retired target is only a name that a history may still mention.
pub data Roster { active: List<Target> = [], retired: Set<Text> = Set() }

pub fn Target.skips(self, version: Version) -> Bool {
  claim result == (@skips_prereleases and version.prerelease.size > 0)

  @skips_prereleases and not version.is_final()
}

// True if no two fields get their value from the same part of a version.
pub spec fn has_no_repeats(layout: [List<Field>]) -> Bool {
  every i, group in layout {
    every j, other_group in layout {
      every at, field in group {
        every other_at, other in other_group {
          if field.source == other.source and field.source is not :fixed(_) {
            i == j and at == other_at
          }
        }
      }
    }
  }
}

// True if there's a stage field, with no number field before it.
pub spec fn has_leading_stage(layout: [List<Field>]) -> Bool {
  layout.find_where(group => group.any(is_about_prerelease)) is some(number_at)
    and layout[number_at].find_where(is_about_prerelease) is some(at)
    and layout[number_at][at].source == :stage
}

pub type Flaw =
  | repeated_field(Source)
  | number_without_stage
  | too_wide
  | above_max(largest: Int, max: Int)
  | ranks_without_stage
  | skip_with_stage
  | no_final_rank
  | final_rank_too_large(limit: Int)
  | not_below_final(stage: Text)

pub Flaw is Shown {
  fn text(self) -> Text {
    match self {
      :repeated_field(source) => "the {source} field appears twice"
      :number_without_stage => "a number field needs a stage field before it"
      :too_wide => "the fields of one number can add up to more than {Int.max_value()}"
      :above_max(largest, max) => "a number can reach {largest}, above max={max}, so narrow a field"
      :ranks_without_stage => "ranks need a stage field"
      :skip_with_stage => "prereleases=skip is only for a target with no stage field"
      :no_final_rank => "a stage field needs a rank for final, as in final=9"
      :final_rank_too_large(limit) => "final's rank doesn't fit its field, which goes up to {limit}"
      :not_below_final(stage) => "{stage} has to rank below final"
    }
  }
}

// `max` is checked against the whole template, so that every value within a field's limit can be
// used.
pub fn Target.new(
  name: Str,
  take layout: List<List<Field>>,
  take ranks: Ranks,
  max: Int?,
  skips_prereleases: Bool,
) -> Target {
  claim if succeeds {
    result.name == name and result.layout == layout and result.max == max
  }

  claim if succeeds {
    result.stage_ranks == ranks.stages and result.final_rank == (ranks.final else 0)
  }

  claim if succeeds { result.skips_prereleases == skips_prereleases }

  all_fields = layout.flat_map(group => group)
  for source in [Source.major, :minor, :patch, :stage, :number] {
    if all_fields.count(field => field.source == source) > 1 { fail Flaw.repeated_field(source) }
  }

  proof counted_once_is_not_repeated(layout)
  for group in layout {
    largest = fields.largest_number(group) else fail Flaw.too_wide
    if max is some(allowed) and largest > allowed { fail Flaw.above_max(largest, allowed) }
  }

  stage = first_prerelease_field(layout) else {
    if ranks != Ranks {} { fail Flaw.ranks_without_stage }
    return Target { name, layout, max, skips_prereleases }
  }

  // If the number came first, rc.1 would outweigh its final release, whose number is 0.
  if stage.source != :stage { fail Flaw.number_without_stage }
  if skips_prereleases { fail Flaw.skip_with_stage }

  final_rank = ranks.final else fail Flaw.no_final_rank
  if final_rank > stage.limit { fail Flaw.final_rank_too_large(stage.limit) }
  for stage_name, rank in ranks.stages {
    if rank >= final_rank { fail Flaw.not_below_final(stage_name) }
  }

  Target { name, layout, stage_ranks: ranks.stages, final_rank, max }
}

fn first_prerelease_field(layout: [List<Field>]) -> Field? {
  group = try layout.first_where(fields_of_number => fields_of_number.any(is_about_prerelease))
  group.first_where(is_about_prerelease)
}

pub fn is_about_prerelease(field: Field) -> Bool { field.source is :stage | :number }

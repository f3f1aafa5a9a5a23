// Shows that the patterns made from a stamp's fields cover just the versions with those fields.
part of decoding

spec fn has_field(layout: [List<Field>], source: Source) -> Bool {
  any group in layout {
    any field in group { field.source == source }
  }
}

spec fn agrees(found: Map<Source, Natural>, values: Values) -> Bool {
  every source, value in found { values.get(source) == value }
}

// True if the version's prerelease has this rank and number, where the template has them.
spec fn ends_with(target: Target, version: Version, rank: Natural?, number: Natural?) -> Bool {
  stamps.values_of(target, version) returns values
    and allows(rank, values.stage)
    and allows(number, values.number)
}

spec fn is_ending_for(target: Target, ending: Ending, rank: Natural, number: Natural?) -> Bool {
  match ending {
    :final => false
    :bare(stage) => target.stage_ranks.get(stage) == rank and allows(number, 0)
    :numbered(stage, count) => target.stage_ranks.get(stage) == rank and count == number
  }
}

// True if the source has a field to the left of layout[number_at][at].
spec fn comes_before(layout: [List<Field>], source: Source, number_at: Int, at: Int) -> Bool {
  any i, group in layout {
    any k, field in group {
      field.source == source and (i < number_at or (i == number_at and k < at))
    }
  }
}

spec fn has_fixed_digits(found: Map<Source, Natural>) -> Bool {
  every source, value in found {
    if source is :fixed(digits) { value == digits }
  }
}

// True if the stamp's first `count` numbers are made of these values.
spec fn encodes_first(count: Int, stamp: Stamp, target: Target, values: Values) -> Bool {
  0 <= count <= min(stamp.numbers.size, target.layout.size) and every i in 0..count {
    fields.all_fit(target.layout[i], values)
      and stamp.numbers[i] == fields.number_of(target.layout[i], values)
  }
}

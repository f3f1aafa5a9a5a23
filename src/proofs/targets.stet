// Shows that counting each source's fields, as Target.new does, rules out a repeated field.
part of targets

spec fn count_in(layout: [List<Field>], source: Source) -> Int {
  layout.flat_map(group => group).count(field => field.source == source)
}

proof fn counted_once_is_not_repeated(layout: [List<Field>]) {
  require every source in [Source.major, :minor, :patch, :stage, :number] {
    count_in(layout, source) <= 1
  }

  claim has_no_repeats(layout)

  prove every i, group in layout {
    every j, other_group in layout {
      every at, field in group {
        every other_at, other in other_group {
          if field.source == other.source and (i != j or at != other_at) {
            count_in(layout, field.source) >= 2
          }
        }
      }
    }
  } by {
    if i == j {
      twice_in_one_number(group, field.source, min(at, other_at), max(at, other_at))
      once_in_a_number(layout, field.source, i)
    } else {
      once_in_two_numbers(layout, field.source, min(i, j), max(i, j))
    }
  }
}

proof fn twice_in_one_number(group: [Field], source: Source, first: Int, second: Int) {
  require 0 <= first < second < group.size
  require group[first].source == source, group[second].source == source

  claim group.count(field => field.source == source) >= 2
}

proof fn once_in_a_number(layout: [List<Field>], source: Source, at: Int) {
  require 0 <= at < layout.size

  claim count_in(layout, source) >= layout[at].count(field => field.source == source)
}

proof fn once_in_two_numbers(layout: [List<Field>], source: Source, first: Int, second: Int) {
  require 0 <= first < second < layout.size

  claim count_in(layout, source)
    >= layout[first].count(field => field.source == source)
      + layout[second].count(field => field.source == source)
}

// This includes the examples in section 11 of Semantic Versioning 2.0.0.
const ascending: List<Text> = [
  "0.9.9", "1.0.0-0", "1.0.0-2", "1.0.0-10", "1.0.0--", "1.0.0-1a", "1.0.0-RC.9", "1.0.0-alpha",
  "1.0.0-alpha.0", "1.0.0-alpha.1", "1.0.0-alpha.beta", "1.0.0-beta", "1.0.0-beta.2",
  "1.0.0-beta.11", "1.0.0-rc.1", "1.0.0-rc10", "1.0.0-rc2", "1.0.0", "1.0.1-alpha", "1.9.0",
  "1.10.0", "2.0.0", "2.1.0", "2.1.1", "9223372036854775807.0.0",
]

test "versions sort as the standard says, whatever their build metadata" {
  for i, first in ascending {
    for j, second in ascending {
      expect parse(first).is_before(parse(second)) == (i < j)
      expect parse("{first}+1").is_before(parse("{second}+2")) == (i < j)
    }
  }
}

// In ascending order. Comparing them as text, ignoring case or reading digits within a word as a
// number would each give another order.
const ascending_identifiers: List<Text> = [
  "0", "9", "10", "9223372036854775807", "-", "-1", "00a", "10a", "9a", "B", "a", "a10", "a9",
]

type IdentifierPlace = Int where 0 <= it < 13
type PrereleasePlaces = List<IdentifierPlace> where it.size <= 3

fn prerelease_at(places: [IdentifierPlace]) -> Version {
  parse("1.0.0-" + places.map(place => ascending_identifiers[place]).join("."))
}

test "written prereleases sort by their first difference, however far in it is" (
  common: PrereleasePlaces,
  first_tail: PrereleasePlaces,
  second_tail: PrereleasePlaces,
) {
  for i, _ in ascending_identifiers {
    first = prerelease_at(common + [i] + first_tail)
    expect first.is_before(prerelease_at(common + [i] + first_tail + [0]))
    for j, _ in ascending_identifiers {
      if i != j {
        expect first.is_before(prerelease_at(common + [j] + second_tail)) == (i < j)
      }
    }
  }
}

test "a version prints as it was written" {
  build = each("", "+001", "+exp.sha-5114f85")
  for text in ascending { expect "{parse(text + build)}" == text + build }
}

expect parse("v1.2.3") == parse("1.2.3")
expect parse("1.2.3+a-rc.1").is_final()

test "a malformed version is refused, with the reason" {
  for text in ["", "1.2", "1.2.3.4", "1..3", "-1.2.3", "1.2.x", " 1.2.3", "vv1.2.3"] {
    expect parse(text) fails InvalidVersion { flaw: :not_three_numbers, .. }
  }

  for text in ["01.2.3", "1.2.00", "1.2.3-rc.01"] {
    expect parse(text) fails InvalidVersion { flaw: :leading_zero, .. }
  }

  for text in ["9223372036854775808.0.0", "1.2.3-rc.9223372036854775808"] {
    expect parse(text) fails InvalidVersion { flaw: :huge_number, .. }
  }

  for text in ["1.2.3-", "1.2.3+", "1.2.3-rc..1", "1.2.3-rc_1", "1.2.3+a+b", "1.2.3-é"] {
    expect parse(text) fails InvalidVersion { flaw: :bad_identifier, .. }
  }
}

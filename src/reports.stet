// The text that the longer commands print.
import unicode
import ./stamps
import ./targets { Target }
import ./versions { Version }

pub fn explain_version(version: Version) -> Text {
  var rows: List<List<Text>> = [
    ["major", "{version.major}"],
    ["minor", "{version.minor}"],
    ["patch", "{version.patch}"],
  ]
  if not version.is_final() {
    rows.push(["prerelease", version.prerelease_text(), "sorts before {version.final_release()}"])
  }

  if not version.build.is_empty() { rows.push(["build", version.build, "never affects order"]) }

  kind = if version.is_final() { "a final release" } else { "a prerelease" }
  "{version} is {kind}\n" + indented_table(rows, [])
}

pub fn explain_stamp(target: Target, version: Version) -> Text {
  stamp_with_fields(target, version) catch refusal { "{target.name}: refused, as {refusal}\n" }
}

fn stamp_with_fields(target: Target, version: Version) -> Text {
  stamp = stamps.translate(target, version)
  values = stamps.values_of(target, version)
  var rows: List<List<Text>> = [["field", "value", "limit", "part of"]]
  for at, group in target.layout {
    for field in group {
      value = values.get(field.source)
      rows.push(["{field.source}", "{value}", "{field.limit}", "{stamp.numbers[at]}"])
    }
  }

  "{target.name}: {stamp}\n" + indented_table(rows, [:left, :right, :right, :right])
}

fn indented_table(rows: [List<Text>], alignments: [unicode.Align]) -> Text {
  unicode.format_table(rows, alignments).lines().map(line => "  {line}\n").join("")
}

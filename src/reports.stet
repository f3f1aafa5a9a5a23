// The text that the longer commands print.
import unicode
import ./versions { Version }

pub fn explain_version(version: Version) -> Text {
  var rows: List<List<Text>> = [
    ["major", "{version.major}"],
    ["minor", "{version.minor}"],
    ["patch", "{version.patch}"],
  ]
  if not version.is_final() {
    rows.push(["prerelease", version.prerelease_text(), "sorts before {version.final_release()}"])
  }

  if not version.build.is_empty() { rows.push(["build", version.build, "never affects order"]) }

  kind = if version.is_final() { "a final release" } else { "a prerelease" }
  "{version} is {kind}\n" + indented_table(rows, [])
}

fn indented_table(rows: [List<Text>], alignments: [unicode.Align]) -> Text {
  unicode.format_table(rows, alignments).lines().map(line => "  {line}\n").join("")
}

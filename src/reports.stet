// The text that the longer commands print.
import unicode
import ./audits { Audit, Conflict }
import ./blocking { Blockage }
import ./fields { Source }
import ./room { Room }
import ./stamps
import ./targets { Target }
import ./versions { Version }

pub fn explain_version(version: Version) -> Text {
  var rows: List<List<Text>> = [
    ["major", "{version.major}"],
    ["minor", "{version.minor}"],
    ["patch", "{version.patch}"],
  ]
  if not version.is_final() {
    rows.push(["prerelease", version.prerelease_text(), "sorts before {version.final_release()}"])
  }

  if not version.build.is_empty() { rows.push(["build", version.build, "never affects order"]) }

  kind = if version.is_final() { "a final release" } else { "a prerelease" }
  "{version} is {kind}\n" + indented_table(rows, [])
}

pub fn explain_stamp(target: Target, version: Version) -> Text {
  if target.skips(version) { return "{target.name}: skips prereleases\n" }
  stamp_with_fields(target, version) catch refusal { "{target.name}: refused, as {refusal}\n" }
}

fn stamp_with_fields(target: Target, version: Version) -> Text {
  stamp = stamps.translate(target, version)
  values = stamps.values_of(target, version)
  var rows: List<List<Text>> = [["field", "value", "limit", "part of"]]
  for at, group in target.layout {
    for field in group {
      value = values.get(field.source)
      rows.push(["{field.source}", "{value}", "{field.limit}", "{stamp.numbers[at]}"])
    }
  }

  "{target.name}: {stamp}\n" + indented_table(rows, [:left, :right, :right, :right])
}

// Passes on a line at a time, since a bad template can put millions of pairs out of order.
pub fn write_audit<E>(target: Target, audit: Audit, write: fn([u8]) fails E) {
  collisions = audit.conflicts.count(conflict => audit.is_collision(conflict))
  counts = [
    audit.release_count.with_noun("release", "releases"),
    collisions.with_noun("collision", "collisions"),
    (audit.conflicts.size - collisions).with_noun("reversed pair", "reversed pairs"),
    "{audit.refused.size.with_commas()} refused",
  ]
  write("{target.name}: {counts.join(", ")}\n")
  for conflict in audit.conflicts { write("  {describe_conflict(audit, conflict)}\n") }
  for release in audit.refused { write("  refused: {release.version}, as {release.reason}\n") }

  if audit.blockage is some(blockage) { write("  {describe_blockage(blockage)}\n") }
}

fn describe_blockage(blockage: Blockage) -> Text {
  match blockage {
    :nothing_fits(after) => "blocked: no version after {after} fits the template"
    :not_above(next, recorded) =>
      "blocked: the next version, {next.version}, would be {next.stamp}, "
        + "which isn't above {recorded.stamp}, recorded for {recorded.version}"
  }
}

fn describe_conflict(audit: Audit, conflict: Conflict) -> Text {
  earlier = audit.shipments[conflict.earlier]
  later = audit.shipments[conflict.later]
  if audit.is_collision(conflict) {
    "collision: {earlier.version} and {later.version} are both {later.stamp}"
  } else {
    "reversed: {earlier.version} is before {later.version}, but {earlier.stamp} is above {later.stamp}"
  }
}

pub fn room_table(rooms: [Room]) -> Text {
  var rows: List<List<Text>> = [["field", "limit", "highest", "left", "set by"]]
  for Room { field, highest, left, set_by } in rooms {
    var row: List<Text> = [
      "{field.source}",
      "{field.limit}",
      "{highest}",
      describe_left(field.source, left),
    ]
    if set_by is some(version) { row.push("{version}") }
    rows.push(row)
  }

  indented_table(rows, [:left, :right, :right, :right])
}

fn describe_left(source: Source, left: Int) -> Text {
  if source == :stage { return left.with_noun("rank", "ranks") }
  if left < 0 { "over by {-left}" } else { "{left}" }
}

fn indented_table(rows: [List<Text>], alignments: [unicode.Align]) -> Text {
  unicode.format_table(rows, alignments).lines().map(line => "  {line}\n").join("")
}

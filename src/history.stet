// A release history, in which each line has a version, and may say what it shipped as:
//
//     4.1.0  android=40100  windows=-
import ./lines { BadEntry, Entry, bad_entry }
import ./marks { Mark }
import ./stamps { Refusal, Stamp }
import ./targets { Roster, Target }
import ./versions { Version }

// What's known of one release on one target.
pub type Standing = shipped(Stamp) | not_shipped | unknown(Refusal)

pub data Shipment { version: Version, stamp: Stamp }

// `recorded` is keyed by the target's name. `end` is where the entry's last word ends in its file.
pub data Release { version: Version, recorded: Map<Text, Standing> = Map(), end: Size = 0 }

// What was recorded wins over the template, which may have changed since.
pub fn Release.standing(self, target: Target) -> Standing {
  claim if @recorded.get(target.name) is some(recorded) {
    result == recorded
  } else if target.skips_prereleases and @version.prerelease.size > 0 {
    result == :not_shipped
  } else if stamps.translate(target, @version) returns translated {
    result == :shipped(translated)
  } else {
    result is :unknown(_)
  }

  if @recorded.get(target.name) is some(standing) { return standing }
  if target.skips(@version) { return :not_shipped }
  stamp = stamps.translate(target, @version) catch refusal { return :unknown(refusal) }
  :shipped(stamp)
}

pub fn Release.has_shipped(self, target: Target) -> Bool {
  claim result == (@standing(target) is not :not_shipped)

  standing = @recorded.get(target.name) else return not target.skips(@version)
  standing is not :not_shipped
}

// True if two histories differ at most in which of the target's stamps are written down.
pub spec fn have_same_standings(a: [Release], b: [Release], target: Target) -> Bool {
  a.size == b.size and every at in 0..a.size {
    a[at].version == b[at].version and a[at].standing(target) == b[at].standing(target)
  }
}

pub fn parse(file: [u8], known: Roster) -> List<Release> {
  var releases = List<Release>()
  lines.each_entry(file, entry => {
    release = parse_release(entry, known) catch e { fail with_encoding_hint(e, entry) }
    releases.push(release)
  })

  releases
}

fn with_encoding_hint(problem: BadEntry, entry: Entry) -> BadEntry {
  line_end = entry.follows else return problem
  name = "U+{Int(line_end).hex(4).upper_ascii()}"
  hint = "this line follows {name}, so if it's part of a comment, save the file as UTF-8"
  bad_entry("{problem.message} ({hint})")
}

fn parse_release(entry: Entry, known: Roster) -> Release {
  version = versions.parse(entry.first) catch e { fail bad_entry("{e}") }
  var recorded = Map<Text, Standing>()
  for name, stamp in lines.parse_settings(entry.rest) {
    if known.retired.has(name) { continue }
    target = known.active.first_where(each => each.name == name) else fail bad_entry(
      "no target is named '{name}', so if it was dropped, add '{name} retired' to the targets"
    )
    recorded[name] = parse_standing(target, stamp)
  }

  Release { version, recorded, end: entry.end }
}

fn parse_standing(target: Target, text: Str) -> Standing {
  if text == "-" { return :not_shipped }
  stamp = stamps.parse(target, text) catch e { fail bad_entry("{e}") }
  :shipped(stamp)
}

// The line names every active target, since one that's left out would be taken to have the release.
pub fn with_release(file: [u8], version: Version, known: Roster, approved: [Mark]) -> List<u8> {
  var line = "{version}"
  for target in known.active {
    mark = approved.first_where(each => each.name == target.name)
      else Mark { name: target.name, stamp: none }
    line += " {mark}"
  }

  lines.with_line(file, line)
}

// A release history, in which each line has a version, and may say what it shipped as:
//
//     4.1.0  android=40100  windows=-
import ./lines { BadEntry, Entry, bad_entry }
import ./marks { Delivery, Mark }
import ./stamps { Stamp, StampRefusal }
import ./targets { Roster, Target }
import ./versions { Version }

// What a line is taken to mean for one target. It's unknown if the line records nothing for the
// target, and the template refuses its version.
pub type Standing = known(Delivery) | unknown(StampRefusal)

// A version that has shipped, with the stamp that it had.
pub data Shipment { version: Version, stamp: Stamp }

// A release may be on several lines, as when it's rebuilt, or recorded for one target at a time.
// `recorded` is keyed by the target's name. `end` is where the line's last word ends in its file.
pub data HistoryLine { version: Version, recorded: Map<Text, Delivery> = Map(), end: Size = 0 }

// What was recorded wins over the template, which may have changed since.
pub fn HistoryLine.standing(self, target: Target) -> Standing {
  claim if @recorded.get(target.name) is some(recorded) {
    result == :known(recorded)
  } else if target.skips_prereleases and @version.prerelease.size > 0 {
    result == :known(:not_shipped)
  } else if stamps.translate(target, @version) returns translated {
    result == :known(:shipped(translated))
  } else {
    result is :unknown(_)
  }

  if @recorded.get(target.name) is some(delivery) { return :known(delivery) }
  if target.skips(@version) { return :known(:not_shipped) }
  stamp = stamps.translate(target, @version) catch refusal { return :unknown(refusal) }
  :known(:shipped(stamp))
}

// This doesn't call `standing`, which would work out a stamp that isn't needed.
pub fn HistoryLine.has_shipped(self, target: Target) -> Bool {
  claim result == (@standing(target) is not :known(:not_shipped))

  delivery = @recorded.get(target.name) else return not target.skips(@version)
  delivery is not :not_shipped
}

// True if two histories differ at most in which of the target's stamps are written down.
pub spec fn have_same_standings(a: [HistoryLine], b: [HistoryLine], target: Target) -> Bool {
  a.size == b.size and every at in 0..a.size {
    a[at].version == b[at].version and a[at].standing(target) == b[at].standing(target)
  }
}

pub fn parse(file: [u8], known: Roster) -> List<HistoryLine> {
  var past = List<HistoryLine>()
  lines.each_entry(file, entry => {
    line = parse_line(entry, known) catch e { fail with_encoding_hint(e, entry) }
    past.push(line)
  })

  past
}

fn with_encoding_hint(problem: BadEntry, entry: Entry) -> BadEntry {
  line_end = entry.doubtful_end_before else return problem
  name = "U+{Int(line_end).hex(4).upper_ascii()}"
  hint = "this line follows {name}, so if it's part of a comment, save the file as UTF-8"
  bad_entry("{problem.message} ({hint})")
}

fn parse_line(entry: Entry, known: Roster) -> HistoryLine {
  version = versions.parse(entry.first) catch e { fail bad_entry("{e}") }
  var recorded = Map<Text, Delivery>()
  for name, value in lines.parse_settings(entry.rest) {
    if known.retired.has(name) { continue }
    target = known.active.first_where(each => each.name == name) else fail bad_entry(
      "no target is named '{name}', so if it was dropped, add '{name} retired' to the targets"
    )
    recorded[name] = marks.parse_delivery(target, value) catch e { fail bad_entry("{e}") }
  }

  HistoryLine { version, recorded, end: entry.end }
}

// The line names every active target, since one that's left out would be taken to have the release.
pub fn with_release(file: [u8], version: Version, known: Roster, approved: [Mark]) -> List<u8> {
  var line = "{version}"
  for target in known.active {
    mark = approved.first_where(each => each.name == target.name) else marks.never_shipped(target)
    line += " {mark}"
  }

  lines.with_line(file, line)
}

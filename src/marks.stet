// What a version gets from several targets at once.
import ./stamps { Stamp }
import ./targets { Target }
import ./versions { Version }

// The stamp is none if the version doesn't go to the target.
pub data Mark { name: Text, stamp: Stamp? }

// This is both what's printed and what a history holds.
pub Mark is Shown {
  fn text(self) -> Text { "{@name}={@bare_text()}" }
}

pub fn Mark.bare_text(self) -> Text {
  if @stamp is some(stamp) { "{stamp}" } else { "-" }
}

// Each reason starts with the name of its target.
pub data Refused { reasons: List<Text> }

// Gives no marks if any target objects, so that a script can't ship half of a release.
pub fn collect<E: Shown>(
  chosen: [Target],
  version: Version,
  stamp_for: fn(Target) -> Stamp fails E,
) -> List<Mark> {
  if chosen.all(target => target.skips(version)) {
    fail Refused {
      reasons: chosen.map(target => "{target.name}: skips prereleases, so {version} has no stamp"),
    }
  }

  var found = List<Mark>(), reasons = List<Text>()
  for target in chosen {
    if target.skips(version) {
      found.push(Mark { name: target.name, stamp: none })
      continue
    }

    stamp = stamp_for(target) catch reason {
      reasons.push("{target.name}: {reason}")
      continue
    }

    found.push(Mark { name: target.name, stamp })
  }

  if not reasons.is_empty() { fail Refused { reasons } }
  found
}

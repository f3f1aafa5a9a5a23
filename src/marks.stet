// What a history line, or a command's answer, says that a version gets from each target.
import ./stamps { Stamp }
import ./targets { Target }
import ./versions { Version }

// Whether a version goes to a target, and with which stamp.
pub type Delivery = shipped(Stamp) | not_shipped

pub Delivery is Shown {
  fn text(self) -> Text {
    match self {
      :shipped(stamp) => "{stamp}"
      :not_shipped => "-"
    }
  }
}

pub fn parse_delivery(target: Target, text: Str) -> Delivery {
  if text == "-" { :not_shipped } else { :shipped(stamps.parse(target, text)) }
}

// A delivery with its target's name, as in android=40100.
pub data Mark { name: Text, delivery: Delivery }

pub Mark is Shown {
  fn text(self) -> Text { "{@name}={@delivery}" }
}

pub fn never_shipped(target: Target) -> Mark { Mark { name: target.name, delivery: :not_shipped } }

// Why a command won't give or write any marks. Each reason starts with the name of its target.
pub data Refused { reasons: List<Text> }

// Gives no marks if any target objects, so that a script can't ship half of a release.
pub fn collect<E: Shown>(
  chosen: [Target],
  version: Version,
  stamp_for: fn(Target) -> Stamp fails E,
) -> List<Mark> {
  if chosen.all(target => target.skips(version)) {
    fail Refused {
      reasons: chosen.map(target => "{target.name}: skips prereleases, so {version} has no stamp"),
    }
  }

  var found = List<Mark>(), reasons = List<Text>()
  for target in chosen {
    if target.skips(version) {
      found.push(never_shipped(target))
      continue
    }

    stamp = stamp_for(target) catch reason {
      reasons.push("{target.name}: {reason}")
      continue
    }

    found.push(Mark { name: target.name, delivery: :shipped(stamp) })
  }

  if not reasons.is_empty() { fail Refused { reasons } }
  found
}

// Decides whether a new version's stamp may ship.
import ./history { HistoryLine, Standing }
import ./marks { Mark }
import ./stamps { Stamp, StampRefusal }
import ./targets { Target }
import ./versions { Version }

pub type Objection =
  | untranslatable(StampRefusal)
  | unknown_stamp(release: Version, StampRefusal)
  | already_shipped(release: Version, shipped: Stamp)
  | not_above(stamp: Stamp, release: Version, shipped: Stamp)
  | not_below(stamp: Stamp, release: Version, shipped: Stamp)

pub Objection is Shown {
  fn text(self) -> Text {
    match self {
      :untranslatable(refusal) => "{refusal}"
      :unknown_stamp(release, refusal) =>
        "the history has to record {release}'s stamp, as {refusal}"
      :already_shipped(release, shipped) => "{release} has already shipped, as {shipped}"
      :not_above(stamp, release, shipped) =>
        "{stamp} isn't above {shipped}, from the earlier {release}"
      :not_below(stamp, release, shipped) =>
        "{stamp} isn't below {shipped}, from the later {release}"
    }
  }
}

// True if the two stamps differ, and are in the same order as their versions.
spec fn keeps_order(version: Version, stamp: Stamp, other: Version, standing: Standing) -> Bool {
  match standing {
    :known(:shipped(shipped)) => stamp != shipped
      and (stamp < shipped) == version.is_before(other)
      and (shipped < stamp) == other.is_before(version)
    :known(:not_shipped) => true
    :unknown(_) => false
  }
}

// The version needn't be the latest, so that an old line of releases can still get fixes.
pub fn approve(target: Target, version: Version, past: [HistoryLine]) -> Stamp {
  claim if succeeds { result == stamps.translate(target, version) }
  claim if stamps.translate(target, version) returns new {
    succeeds == every line in past {
      keeps_order(version, new, line.version, line.standing(target))
    }
  }

  stamp = stamps.translate(target, version) catch refusal { fail Objection.untranslatable(refusal) }
  for line in past {
    if objection_from(line, target, version, stamp) is some(objection) { fail objection }
  }

  stamp
}

pub fn approve_all(chosen: [Target], version: Version, past: [HistoryLine]) -> List<Mark> {
  claim succeeds
    == (any target in chosen { not target.skips(version) } and every target in chosen {
      target.skips(version) or approve(target, version, past) succeeds
    })

  claim if succeeds {
    result.size == chosen.size and every at, target in chosen {
      result[at].name == target.name
        and if target.skips(version) {
          result[at].delivery == :not_shipped
        } else {
          result[at].delivery == :shipped(approve(target, version, past))
        }
    }
  }

  // A final release is never skipped.
  claim if succeeds and version.prerelease.size == 0 {
    every mark in result { mark.delivery is :shipped(_) }
  }

  marks.collect(chosen, version, target => approve(target, version, past))
}

fn objection_from(line: HistoryLine, target: Target, version: Version, stamp: Stamp) -> Objection? {
  other = line.version
  match line.standing(target) {
    :known(:not_shipped) => none
    :unknown(refusal) => :unknown_stamp(other, refusal)
    :known(:shipped(shipped)) if other.is_before(version) => {
      if shipped < stamp { none } else { :not_above(stamp, other, shipped) }
    }
    :known(:shipped(shipped)) if version.is_before(other) => {
      if stamp < shipped { none } else { :not_below(stamp, other, shipped) }
    }
    :known(:shipped(shipped)) => :already_shipped(other, shipped)
  }
}

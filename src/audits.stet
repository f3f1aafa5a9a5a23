// Finds the releases in a history whose stamps are out of order.
part audits/rules, audits/repeats, audits/conflicts, proofs/audits

import ./blocking { Blockage }
import ./history { HistoryLine, Shipment, Standing }
import ./stamps { Stamp, StampRefusal }
import ./targets { Target }
import ./versions { Version, are_one_release }

pub data RefusedRelease { version: Version, reason: Reason }
pub type Reason = unstamped(StampRefusal) | above_max(stamp: Stamp, max: Int)

pub Reason is Shown {
  fn text(self) -> Text {
    match self {
      :unstamped(refusal) => "{refusal}"
      :above_max(stamp, max) => "its recorded stamp {stamp} is above the max of {max}"
    }
  }
}

// Two shipments, by position, of which the later version doesn't have the higher stamp.
pub data Conflict { earlier: Size, later: Size }

pub data Audit {
  release_count: Size,
  shipments: List<Shipment>,
  conflicts: List<Conflict>,
  refused: List<RefusedRelease>,
  blockage: Blockage?,
}

pub fn Audit.is_clean(self) -> Bool {
  @conflicts.is_empty() and @refused.is_empty() and @blockage is none
}

// Any other conflict is a reversed pair.
pub fn Audit.is_collision(self, conflict: Conflict) -> Bool {
  @shipments[conflict.earlier].stamp == @shipments[conflict.later].stamp
}

pub fn audit(target: Target, past: [HistoryLine]) -> Audit {
  claim result.is_clean() == (is_faultless(past, target) and not blocking.is_blocked(past, target))
  claim result.blockage == blocking.find(target, past)

  // It never passes a stamp that the platform wouldn't take, wherever that came from.
  claim if result.is_clean() and target.max is some(allowed) {
    every line in past {
      if line.standing(target) is :known(:shipped(stamp)) {
        every number in stamp.numbers { number <= allowed }
      }
    }
  }

  // Nor does it pass a target that has had a release, and can't stamp any later version.
  claim every line in past {
    if result.is_clean() and line.has_shipped(target) {
      any later: Version {
        line.version.is_before(later) and stamps.translate(target, later) succeeds
      }
    }
  }

  // Each of a release's stamps, and each reason to refuse it, is listed once, from its first line.
  claim has_first_of_each(result.shipments, shipments_in(past, target))
  claim result.refused == without_repeats(refused_in(past, target))

  claim are_all_real(result.conflicts, result.shipments)
  claim misses_none(result.conflicts, result.shipments, result.shipments.size)
  claim has_no_repeats(result.conflicts)

  var shipments = List<Shipment>(), refused = List<RefusedRelease>()
  for at, line in past {
    invariant shipments == shipments_in(past[..at], target)
    invariant refused == refused_in(past[..at], target)

    standing = line.standing(target)
    if standing is :known(:shipped(stamp)) {
      shipments.push(Shipment { version: line.version, stamp })
    }

    if reason_to_refuse(standing, target) is some(reason) {
      refused.push(RefusedRelease { version: line.version, reason })
    }
  }

  shipments = first_shipments(shipments)
  refused = first_refusals(refused)
  conflicts = find_conflicts(shipments)
  proof no_conflicts_means_in_order(conflicts, shipments)
  proof faults_are_in_the_lists(past, target, shipments)
  release_count = count_releases(shipments, refused)
  Audit { release_count, shipments, conflicts, refused, blockage: blocking.find(target, past) }
}

fn reason_to_refuse(standing: Standing, target: Target) -> Reason? {
  claim match standing {
    :known(:not_shipped) => result is none
    :unknown(refusal) => result == :unstamped(refusal)
    :known(:shipped(stamp)) => (result is none) == is_within_max(stamp, target)
  }

  match standing {
    :known(:not_shipped) => none
    :unknown(refusal) => :unstamped(refusal)
    :known(:shipped(stamp)) => {
      max = try target.max
      if stamp.numbers.any(number => number > max) { :above_max(stamp, max) } else { none }
    }
  }
}

// A release may be in both lists. Its shipments are side by side.
fn count_releases(shipments: [Shipment], refused: [RefusedRelease]) -> Size {
  counted = Set.of(refused.map(release => release.version.without_build()))
  by_release = shipments.chunks_by(shipment => shipment.version.without_build())
  counted.size + by_release.count(builds => not counted.has(builds[0].version.without_build()))
}

// Finds the releases in a history whose stamps are out of order.
import ./history { Release }
import ./stamps { Refusal, Stamp }
import ./targets { Target }
import ./versions { Version }

pub data Shipment { version: Version, stamp: Stamp }
pub data Unstamped { version: Version, refusal: Refusal }

// Two shipments, by position, of which the later version doesn't have the higher stamp.
pub data Conflict { earlier: Size, later: Size }

pub data Audit { shipments: List<Shipment>, conflicts: List<Conflict>, unstamped: List<Unstamped> }

pub fn Audit.is_clean(self) -> Bool { @conflicts.is_empty() and @unstamped.is_empty() }

// Any other conflict is a reversed pair.
pub fn Audit.is_collision(self, conflict: Conflict) -> Bool {
  @shipments[conflict.earlier].stamp == @shipments[conflict.later].stamp
}

pub fn audit(target: Target, releases: [Release]) -> Audit {
  var shipments = List<Shipment>(), unstamped = List<Unstamped>()
  for release in releases {
    match release.standing(target) {
      :shipped(stamp) => shipments.push(Shipment { version: release.version, stamp })
      :unknown(refusal) => unstamped.push(Unstamped { version: release.version, refusal })
      :not_shipped => {}
    }
  }

  shipments.sort_with((a, b) => a.version.is_before(b.version))
  conflicts = find_conflicts(shipments)
  Audit { shipments, conflicts, unstamped }
}

// This is an insertion sort by stamp, of shipments that are in order of version. Each one passes
// just those that it conflicts with, so a long history doesn't need every pair compared.
fn find_conflicts(shipments: [Shipment]) -> List<Conflict> {
  var conflicts = List<Conflict>(), by_stamp = List<Size>()
  for later, shipment in shipments {
    var place = by_stamp.size
    while place > 0 and shipments[by_stamp[place - 1]].stamp >= shipment.stamp {
      place -= 1
      earlier = by_stamp[place]
      if shipments[earlier].version.is_before(shipment.version) {
        conflicts.push(Conflict { earlier, later })
      }
    }

    by_stamp.insert(place, later)
  }

  conflicts
}

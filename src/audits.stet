// Finds the releases in a history whose stamps are out of order.
part proofs/audits

import ./blocking { Blockage }
import ./history { HistoryLine, Shipment, Standing }
import ./stamps { StampRefusal, Stamp }
import ./targets { Target }
import ./versions { Version }

pub data RefusedRelease { version: Version, reason: Reason }
pub type Reason = unstamped(StampRefusal) | above_max(stamp: Stamp, max: Int)

pub Reason is Shown {
  fn text(self) -> Text {
    match self {
      :unstamped(refusal) => "{refusal}"
      :above_max(stamp, max) => "its recorded stamp {stamp} is above the max of {max}"
    }
  }
}

// Two shipments, by position, of which the later version doesn't have the higher stamp.
pub data Conflict { earlier: Size, later: Size }

pub data Audit {
  release_count: Size,
  shipments: List<Shipment>,
  conflicts: List<Conflict>,
  refused: List<RefusedRelease>,
  blockage: Blockage?,
}

pub fn Audit.is_clean(self) -> Bool {
  @conflicts.is_empty() and @refused.is_empty() and @blockage is none
}

// Any other conflict is a reversed pair.
pub fn Audit.is_collision(self, conflict: Conflict) -> Bool {
  @shipments[conflict.earlier].stamp == @shipments[conflict.later].stamp
}

spec fn is_conflict(shipments: [Shipment], earlier: Int, later: Int) -> Bool {
  0 <= earlier < shipments.size
    and 0 <= later < shipments.size
    and shipments[earlier].version.is_before(shipments[later].version)
    and not shipments[earlier].stamp < shipments[later].stamp
}

spec fn is_listed(conflicts: [Conflict], earlier: Int, later: Int) -> Bool {
  any conflict in conflicts { conflict.earlier == earlier and conflict.later == later }
}

spec fn are_all_real(conflicts: [Conflict], shipments: [Shipment]) -> Bool {
  every conflict in conflicts { is_conflict(shipments, conflict.earlier, conflict.later) }
}

// True if every conflict is listed whose later shipment is among the first `count`.
spec fn misses_none(conflicts: [Conflict], shipments: [Shipment], count: Int) -> Bool {
  every later in 0..count {
    every earlier in 0..shipments.size {
      if is_conflict(shipments, earlier, later) { is_listed(conflicts, earlier, later) }
    }
  }
}

spec fn has_no_repeats(conflicts: [Conflict]) -> Bool {
  every j in 0..conflicts.size {
    every i in 0..j { conflicts[i] != conflicts[j] }
  }
}

spec fn shipments_in(past: [HistoryLine], target: Target) -> List<Shipment> {
  past.filter_map(line => match line.standing(target) {
    :known(:shipped(stamp)) => some(Shipment { version: line.version, stamp })
    :known(:not_shipped) | :unknown(_) => none
  })
}

spec fn refused_in(past: [HistoryLine], target: Target) -> List<RefusedRelease> {
  past.filter_map(
    line => reason_to_refuse(line.standing(target), target)
      .map(reason => RefusedRelease { version: line.version, reason })
  )
}

// Lines with the same key are reported once.
fn shipment_key(shipment: Shipment) -> (Version, Stamp) {
  (shipment.version.without_build(), shipment.stamp)
}

fn refusal_key(refused: RefusedRelease) -> (Version, Stamp?) {
  stamp: Stamp? = if refused.reason is :above_max(recorded, _) { recorded } else { none }
  (refused.version.without_build(), stamp)
}

// The claims use those keys too, so this says separately which lines share one.
pub proof fn only_repeats_share_a_key(target: Target, a: HistoryLine, b: HistoryLine) {
  claim every one in shipments_in([a], target) {
    every other in shipments_in([b], target) {
      (shipment_key(one) == shipment_key(other)) == are_repeats(a, b, target)
    }
  }

  claim every one in refused_in([a], target) {
    every other in refused_in([b], target) {
      (refusal_key(one) == refusal_key(other)) == are_repeats(a, b, target)
    }
  }
}

// True of two lines of one release that have the same stamp, or none.
spec fn are_repeats(a: HistoryLine, b: HistoryLine, target: Target) -> Bool {
  if a.version.is_before(b.version) or b.version.is_before(a.version) { return false }
  match (a.standing(target), b.standing(target)) {
    (:known(:shipped(stamp)), :known(:shipped(other))) => stamp == other
    (:unknown(_), :unknown(_)) => true
    else => false
  }
}

spec fn has_first_of_each(kept: [Shipment], all: [Shipment]) -> Bool {
  kept.all_distinct(shipment_key)
    and every shipment in all {
      any first in kept { shipment_key(first) == shipment_key(shipment) }
    }
    and every first in kept {
      all.first_where(shipment => shipment_key(shipment) == shipment_key(first)) == first
    }
}

spec fn without_repeats(all: [RefusedRelease]) -> List<RefusedRelease> {
  claim (result.size == 0) == (all.size == 0)

  last = all.last() else return []
  earlier = all[..all.size - 1]
  is_repeat = any other in earlier { refusal_key(other) == refusal_key(last) }
  if is_repeat { without_repeats(earlier) } else { without_repeats(earlier) + [last] }
}

spec fn is_within_max(stamp: Stamp, target: Target) -> Bool {
  if target.max is some(allowed) {
    every number in stamp.numbers { number <= allowed }
  }
}

// True if every release that shipped has a known stamp within the max, and a later version always
// has a higher one.
spec fn is_faultless(past: [HistoryLine], target: Target) -> Bool {
  every line in past { reason_to_refuse(line.standing(target), target) is none }
    and every a in past {
      every b in past {
        if a.standing(target) is :known(:shipped(low))
            and b.standing(target) is :known(:shipped(high))
            and a.version.is_before(b.version) {
          low < high
        }
      }
    }
}

pub fn audit(target: Target, past: [HistoryLine]) -> Audit {
  claim result.is_clean() == (is_faultless(past, target) and not blocking.is_blocked(past, target))
  claim result.blockage == blocking.find(target, past)

  // It never passes a stamp that the platform wouldn't take, wherever that came from.
  claim if result.is_clean() and target.max is some(allowed) {
    every line in past {
      if line.standing(target) is :known(:shipped(stamp)) {
        every number in stamp.numbers { number <= allowed }
      }
    }
  }

  // Nor does it pass a target that has had a release, and can't stamp any later version.
  claim every line in past {
    if result.is_clean() and line.has_shipped(target) {
      any later: Version {
        line.version.is_before(later) and stamps.translate(target, later) succeeds
      }
    }
  }

  // Each of a release's stamps, and each reason to refuse it, is listed once, from its first line.
  claim has_first_of_each(result.shipments, shipments_in(past, target))
  claim result.refused == without_repeats(refused_in(past, target))

  claim are_all_real(result.conflicts, result.shipments)
  claim misses_none(result.conflicts, result.shipments, result.shipments.size)
  claim has_no_repeats(result.conflicts)

  var shipments = List<Shipment>(), refused = List<RefusedRelease>()
  for at, line in past {
    invariant shipments == shipments_in(past[..at], target)
    invariant refused == refused_in(past[..at], target)

    standing = line.standing(target)
    if standing is :known(:shipped(stamp)) {
      shipments.push(Shipment { version: line.version, stamp })
    }

    if reason_to_refuse(standing, target) is some(reason) {
      refused.push(RefusedRelease { version: line.version, reason })
    }
  }

  shipments = first_shipments(shipments)
  refused = first_refusals(refused)
  conflicts = find_conflicts(shipments)
  proof no_conflicts_means_in_order(conflicts, shipments)
  proof faults_are_in_the_lists(past, target, shipments)
  release_count = count_releases(shipments, refused)
  Audit { release_count, shipments, conflicts, refused, blockage: blocking.find(target, past) }
}

fn reason_to_refuse(standing: Standing, target: Target) -> Reason? {
  claim match standing {
    :known(:not_shipped) => result is none
    :unknown(refusal) => result == :unstamped(refusal)
    :known(:shipped(stamp)) => (result is none) == is_within_max(stamp, target)
  }

  match standing {
    :known(:not_shipped) => none
    :unknown(refusal) => :unstamped(refusal)
    :known(:shipped(stamp)) => {
      max = try target.max
      if stamp.numbers.any(number => number > max) { :above_max(stamp, max) } else { none }
    }
  }
}

// The sort is stable, so the first line of each kind is the one that's kept.
fn first_shipments(take all: List<Shipment>) -> List<Shipment> {
  claim result.sorted(sorts_before)
  claim has_first_of_each(result, old all)

  proof shipments_can_be_sorted(all)
  all.sort_with(sorts_before)
  proof sorting_keeps_the_firsts(all, old all)
  proof dedup_keeps_the_firsts(all)
  all.dedup_by(shipment_key)
  all
}

fn first_refusals(all: [RefusedRelease]) -> List<RefusedRelease> {
  claim result == without_repeats(all)

  var firsts = List<RefusedRelease>(), seen = Set<(Version, Stamp?)>()
  for at, refused in all {
    invariant every key: (Version, Stamp?) {
      seen.has(key) == any other in all[..at] { refusal_key(other) == key }
    }

    if seen.add(refusal_key(refused)) { firsts.push(refused) }
  }

  firsts
}

// A release may be in both lists. Its shipments are side by side.
fn count_releases(shipments: [Shipment], refused: [RefusedRelease]) -> Size {
  counted = Set.of(refused.map(release => release.version.without_build()))
  by_release = shipments.chunks_by(shipment => shipment.version.without_build())
  counted.size + by_release.count(builds => not counted.has(builds[0].version.without_build()))
}

fn sorts_before(a: Shipment, b: Shipment) -> Bool {
  a.version.is_before(b.version) or (a.stamp < b.stamp and not b.version.is_before(a.version))
}

// `by_stamp` has the positions of the earlier versions' shipments, in order of stamp. A shipment's
// conflicts are all at its end, so a long history doesn't need every pair compared.
fn find_conflicts(shipments: [Shipment]) -> List<Conflict> {
  proved require shipments.sorted((a, b) => a.version.is_before(b.version))
  claim are_all_real(result, shipments) and misses_none(result, shipments, shipments.size)
  claim has_no_repeats(result)

  var conflicts = List<Conflict>(), by_stamp = List<Size>()
  for later, shipment in shipments {
    // by_stamp stays sorted, and never holds this version or a later one.
    invariant by_stamp.size <= later and is_stamp_order(by_stamp, shipments)
    invariant every j in later..shipments.size {
      every i in 0..by_stamp.size { shipments[i].version.is_before(shipments[j].version) }
    }

    invariant are_all_real(conflicts, shipments) and misses_none(conflicts, shipments, later)
    invariant has_no_repeats(conflicts) and every conflict in conflicts { conflict.later < later }

    while shipments[by_stamp.size].version.is_before(shipment.version) {
      invariant by_stamp.size <= later and is_stamp_order(by_stamp, shipments)
      invariant every i in 0..by_stamp.size { shipments[i].version.is_before(shipment.version) }

      insert_next(edit by_stamp, shipments)
    }

    var place = by_stamp.size
    while place > 0 and shipments[by_stamp[place - 1]].stamp >= shipment.stamp {
      invariant are_all_real(conflicts, shipments) and misses_none(conflicts, shipments, later)
      invariant every i in place..by_stamp.size { is_listed(conflicts, by_stamp[i], later) }
      invariant every i in 0..place { not is_listed(conflicts, by_stamp[i], later) }

      place -= 1
      conflicts.push(Conflict { earlier: by_stamp[place], later })
    }
  }

  conflicts
}

// True if these are the positions of the first shipments, each once, in order of stamp.
spec fn is_stamp_order(positions: [Size], shipments: [Shipment]) -> Bool {
  positions.size <= shipments.size
    and every position in positions { position < positions.size }
    and every position in 0..positions.size {
      any listed in positions { listed == position }
    }
    and every j in 0..positions.size {
      every i in 0..j {
        positions[i] != positions[j]
          and shipments[positions[i]].stamp <= shipments[positions[j]].stamp
      }
    }
}

// Since rebuilds come in order of stamp, the next shipment passes just those that it's reversed
// with.
fn insert_next(edit by_stamp: List<Size>, shipments: [Shipment]) {
  proved require by_stamp.size < shipments.size, is_stamp_order(by_stamp, shipments)
  claim by_stamp.size == old by_stamp.size + 1 and is_stamp_order(by_stamp, shipments)

  next = by_stamp.size
  var place = next
  while place > 0 and shipments[by_stamp[place - 1]].stamp > shipments[next].stamp { place -= 1 }

  by_stamp.insert(place, next)
}

// What an audit has to find. These are only for claims, and mustn't be merged with the code that's
// proved against them.
part of audits

spec fn is_within_max(stamp: Stamp, target: Target) -> Bool {
  if target.max is some(allowed) {
    every number in stamp.numbers { number <= allowed }
  }
}

// True if every release that shipped has a known stamp within the max, and a later version always
// has a higher one.
spec fn is_faultless(past: [HistoryLine], target: Target) -> Bool {
  every line in past { reason_to_refuse(line.standing(target), target) is none }
    and every a in past {
      every b in past {
        if a.standing(target) is :known(:shipped(low))
            and b.standing(target) is :known(:shipped(high))
            and a.version.is_before(b.version) {
          low < high
        }
      }
    }
}

spec fn shipments_in(past: [HistoryLine], target: Target) -> List<Shipment> {
  past.filter_map(line => match line.standing(target) {
    :known(:shipped(stamp)) => some(Shipment { version: line.version, stamp })
    :known(:not_shipped) | :unknown(_) => none
  })
}

spec fn refused_in(past: [HistoryLine], target: Target) -> List<RefusedRelease> {
  past.filter_map(
    line => reason_to_refuse(line.standing(target), target)
      .map(reason => RefusedRelease { version: line.version, reason })
  )
}

// True of two lines of one release that have the same stamp, or none.
spec fn are_repeats(a: HistoryLine, b: HistoryLine, target: Target) -> Bool {
  if not are_one_release(a.version, b.version) { return false }
  match (a.standing(target), b.standing(target)) {
    (:known(:shipped(stamp)), :known(:shipped(other))) => stamp == other
    (:unknown(_), :unknown(_)) => true
    else => false
  }
}

spec fn has_first_of_each(kept: [Shipment], all: [Shipment]) -> Bool {
  kept.all_distinct(shipment_key)
    and every shipment in all {
      any first in kept { shipment_key(first) == shipment_key(shipment) }
    }
    and every first in kept {
      all.first_where(shipment => shipment_key(shipment) == shipment_key(first)) == first
    }
}

spec fn without_repeats(all: [RefusedRelease]) -> List<RefusedRelease> {
  claim (result.size == 0) == (all.size == 0)

  last = all.last() else return []
  earlier = all[..all.size - 1]
  is_repeat = any other in earlier { refusal_key(other) == refusal_key(last) }
  if is_repeat { without_repeats(earlier) } else { without_repeats(earlier) + [last] }
}

spec fn is_conflict(shipments: [Shipment], earlier: Int, later: Int) -> Bool {
  0 <= earlier < shipments.size
    and 0 <= later < shipments.size
    and shipments[earlier].version.is_before(shipments[later].version)
    and not shipments[earlier].stamp < shipments[later].stamp
}

spec fn is_listed(conflicts: [Conflict], earlier: Int, later: Int) -> Bool {
  any conflict in conflicts { conflict.earlier == earlier and conflict.later == later }
}

spec fn are_all_real(conflicts: [Conflict], shipments: [Shipment]) -> Bool {
  every conflict in conflicts { is_conflict(shipments, conflict.earlier, conflict.later) }
}

// True if every conflict is listed whose later shipment is among the first `count`.
spec fn misses_none(conflicts: [Conflict], shipments: [Shipment], count: Int) -> Bool {
  every later in 0..count {
    every earlier in 0..shipments.size {
      if is_conflict(shipments, earlier, later) { is_listed(conflicts, earlier, later) }
    }
  }
}

spec fn has_no_repeats(conflicts: [Conflict]) -> Bool {
  every j in 0..conflicts.size {
    every i in 0..j { conflicts[i] != conflicts[j] }
  }
}

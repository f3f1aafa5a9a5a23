// Finds every pair of shipments whose stamps tie or are reversed.
part of audits

// `by_stamp` has the positions of the earlier versions' shipments, in order of stamp. A shipment's
// conflicts are all at its end, so a long history doesn't need every pair compared.
fn find_conflicts(shipments: [Shipment]) -> List<Conflict> {
  proved require shipments.sorted((a, b) => a.version.is_before(b.version))
  claim are_all_real(result, shipments) and misses_none(result, shipments, shipments.size)
  claim has_no_repeats(result)

  var conflicts = List<Conflict>(), by_stamp = List<Size>()
  for later, shipment in shipments {
    // by_stamp stays sorted, and never holds this version or a later one.
    invariant by_stamp.size <= later and is_stamp_order(by_stamp, shipments)
    invariant every j in later..shipments.size {
      every i in 0..by_stamp.size { shipments[i].version.is_before(shipments[j].version) }
    }

    invariant are_all_real(conflicts, shipments) and misses_none(conflicts, shipments, later)
    invariant has_no_repeats(conflicts) and every conflict in conflicts { conflict.later < later }

    while shipments[by_stamp.size].version.is_before(shipment.version) {
      invariant by_stamp.size <= later and is_stamp_order(by_stamp, shipments)
      invariant every i in 0..by_stamp.size { shipments[i].version.is_before(shipment.version) }

      insert_next(edit by_stamp, shipments)
    }

    var place = by_stamp.size
    while place > 0 and shipments[by_stamp[place - 1]].stamp >= shipment.stamp {
      invariant are_all_real(conflicts, shipments) and misses_none(conflicts, shipments, later)
      invariant every i in place..by_stamp.size { is_listed(conflicts, by_stamp[i], later) }
      invariant every i in 0..place { not is_listed(conflicts, by_stamp[i], later) }

      place -= 1
      conflicts.push(Conflict { earlier: by_stamp[place], later })
    }
  }

  conflicts
}

// True if these are the positions of the first shipments, each once, in order of stamp.
spec fn is_stamp_order(positions: [Size], shipments: [Shipment]) -> Bool {
  positions.size <= shipments.size
    and every position in positions { position < positions.size }
    and every position in 0..positions.size {
      any listed in positions { listed == position }
    }
    and every j in 0..positions.size {
      every i in 0..j {
        positions[i] != positions[j]
          and shipments[positions[i]].stamp <= shipments[positions[j]].stamp
      }
    }
}

// Since rebuilds come in order of stamp, the next shipment passes just those that it's reversed
// with.
fn insert_next(edit by_stamp: List<Size>, shipments: [Shipment]) {
  proved require by_stamp.size < shipments.size, is_stamp_order(by_stamp, shipments)
  claim by_stamp.size == old by_stamp.size + 1 and is_stamp_order(by_stamp, shipments)

  next = by_stamp.size
  var place = next
  while place > 0 and shipments[by_stamp[place - 1]].stamp > shipments[next].stamp { place -= 1 }

  by_stamp.insert(place, next)
}

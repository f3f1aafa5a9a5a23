// Carries what an audit says of its own lists over to the history that they came from.
part of audits

spec fn are_in_order(shipments: [Shipment]) -> Bool {
  every a in shipments {
    every b in shipments {
      if a.version.is_before(b.version) { a.stamp < b.stamp }
    }
  }
}

proof fn no_conflicts_means_in_order(conflicts: [Conflict], shipments: [Shipment]) {
  require are_all_real(conflicts, shipments), misses_none(conflicts, shipments, shipments.size)

  claim (conflicts.size == 0) == are_in_order(shipments)
}

proof fn faults_are_in_the_lists(past: [HistoryLine], target: Target, shipments: [Shipment]) {
  require has_first_of_each(shipments, shipments_in(past, target))

  claim is_faultless(past, target)
    == (refused_in(past, target).size == 0 and are_in_order(shipments))

  prove (refused_in(past, target).size == 0)
    == every line in past { reason_to_refuse(line.standing(target), target) is none }
}

proof fn shipments_can_be_sorted(shipments: [Shipment]) {
  claim is_strict_weak_order(shipments, sorts_before)
}

proof fn sorting_keeps_the_firsts(sorted: [Shipment], all: [Shipment]) {
  require keeps_ties(sorted, all, sorts_before)

  claim every one in sorted {
    sorted.first_where(other => shipment_key(other) == shipment_key(one))
      == all.first_where(other => shipment_key(other) == shipment_key(one))
  }
}

proof fn dedup_keeps_the_firsts(sorted: [Shipment]) {
  require sorted.sorted(sorts_before)

  claim has_first_of_each(sorted.deduped_by(shipment_key), sorted)

  if sorted.size > 1 {
    last = sorted.size - 1
    dedup_keeps_the_firsts(sorted[..last])

    // Shipments with the same key are side by side.
    prove every i in 0..last {
      if shipment_key(sorted[i]) == shipment_key(sorted[last]) {
        shipment_key(sorted[last - 1]) == shipment_key(sorted[last])
      }
    }
  }
}

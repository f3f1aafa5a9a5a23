// Drops the lines that repeat an earlier one, so that each fault is reported once.
part of audits

// Lines with the same key are reported once.
fn shipment_key(shipment: Shipment) -> (Version, Stamp) {
  (shipment.version.without_build(), shipment.stamp)
}

fn refusal_key(refused: RefusedRelease) -> (Version, Stamp?) {
  stamp: Stamp? = if refused.reason is :above_max(recorded, _) { recorded } else { none }
  (refused.version.without_build(), stamp)
}

// The claims use these keys too, so this says separately which lines share one.
pub proof fn only_repeats_share_a_key(target: Target, a: HistoryLine, b: HistoryLine) {
  claim every one in shipments_in([a], target) {
    every other in shipments_in([b], target) {
      (shipment_key(one) == shipment_key(other)) == are_repeats(a, b, target)
    }
  }

  claim every one in refused_in([a], target) {
    every other in refused_in([b], target) {
      (refusal_key(one) == refusal_key(other)) == are_repeats(a, b, target)
    }
  }
}

// The search for conflicts needs the shipments sorted, and that leaves repeats side by side. The
// sort is stable, so the first line of each kind is the one that's kept.
fn first_shipments(take all: List<Shipment>) -> List<Shipment> {
  claim result.sorted(sorts_before)
  claim has_first_of_each(result, old all)

  proof shipments_can_be_sorted(all)
  all.sort_with(sorts_before)
  proof sorting_keeps_the_firsts(all, old all)
  proof dedup_keeps_the_firsts(all)
  all.dedup_by(shipment_key)
  all
}

fn sorts_before(a: Shipment, b: Shipment) -> Bool {
  a.version.is_before(b.version) or (a.stamp < b.stamp and not b.version.is_before(a.version))
}

// Refusals are reported in the history's order, so they can't be sorted, and need a set instead.
fn first_refusals(all: [RefusedRelease]) -> List<RefusedRelease> {
  claim result == without_repeats(all)

  var firsts = List<RefusedRelease>(), seen = Set<(Version, Stamp?)>()
  for at, refused in all {
    invariant every key: (Version, Stamp?) {
      seen.has(key) == any other in all[..at] { refusal_key(other) == key }
    }

    if seen.add(refusal_key(refused)) { firsts.push(refused) }
  }

  firsts
}

// Finds what would keep the next version from shipping.
import ./approval
import ./bumps
import ./history { HistoryLine, Shipment }
import ./stamps { Stamp }
import ./targets { Target }
import ./versions { Version }

// A version that could ship next, with the stamp that the template would give it.
pub data Candidate { version: Version, stamp: Stamp }

pub type Blockage = nothing_fits(after: Version) | not_above(next: Candidate, recorded: Shipment)

pub spec fn is_blocked(past: [HistoryLine], target: Target) -> Bool {
  latest = latest_version(past, target) else return false
  next = next_candidate(latest, target) else return true
  any line in past {
    custom_stamp(line, target) is some(stamp) and next.stamp <= stamp
  }
}

pub fn find(target: Target, past: [HistoryLine]) -> Blockage? {
  claim (result is not none) == is_blocked(past, target)
  claim if result is some(:not_above(next, recorded)) {
    latest_version(past, target) is some(latest)
      and next == next_candidate(latest, target)
      and recorded == highest_custom(past, target)
  }

  claim if result is some(:nothing_fits(after)) {
    latest_version(past, target) is some(latest) and after == latest.without_build()
  }

  // It's never a false alarm.
  claim if result is some(:not_above(next, _)) {
    approval.approve(target, next.version, past) fails
  }

  claim if result is some(:nothing_fits(after)) {
    every later: Version {
      if after.is_before(later) { stamps.translate(target, later) fails }
    }
  }

  latest = try latest_version(past, target)
  next = next_candidate(latest, target) else return :nothing_fits(latest.without_build())
  recorded = try highest_custom(past, target)
  if recorded.stamp < next.stamp { none } else { :not_above(next, recorded) }
}

// Only the first version that has a stamp counts, even if a later one would be blocked.
fn next_candidate(latest: Version, target: Target) -> Candidate? {
  claim result
    == (bumped(latest, if latest.prerelease.size == 0 { :patch } else { :final }, target)
      else bumped(latest, :minor, target)
      else bumped(latest, :major, target))

  bumped(latest, if latest.is_final() { :patch } else { :final }, target)
    else bumped(latest, :minor, target)
    else bumped(latest, :major, target)
}

fn latest_version(past: [HistoryLine], target: Target) -> Version? {
  claim if result is some(found) {
    any line in past { line.has_shipped(target) and line.version == found }
  }

  claim every line in past {
    if line.has_shipped(target) { result is some(found) and not found.is_before(line.version) }
  }

  var latest: Version? = none
  for at, line in past {
    invariant every seen in past[..at] {
      if seen.has_shipped(target) { latest is some(found) and not found.is_before(seen.version) }
    }

    if latest is some(version) and not version.is_before(line.version) { continue }
    if line.has_shipped(target) { latest = line.version }
  }

  latest
}

// Returns none if the number can't grow, or the template refuses the version.
fn bumped(latest: Version, step: bumps.Step, target: Target) -> Candidate? {
  claim if bumps.bump(latest, step, none) returns next
      and stamps.translate(target, next) returns new {
    result is some(found) and found.version == next and found.stamp == new
  } else {
    result is none
  }

  version = bumps.bump(latest, step, none) catch _ { return none }
  stamp = stamps.translate(target, version) catch _ { return none }
  Candidate { version, stamp }
}

fn highest_custom(past: [HistoryLine], target: Target) -> Shipment? {
  claim if result is some(found) {
    any line in past {
      line.version == found.version and custom_stamp(line, target) == found.stamp
    }
  }

  claim every line in past {
    if custom_stamp(line, target) is some(stamp) { result is some(found) and stamp <= found.stamp }
  }

  var highest: Shipment? = none
  for at, line in past {
    invariant every seen in past[..at] {
      if custom_stamp(seen, target) is some(custom) {
        highest is some(found) and custom <= found.stamp
      }
    }

    stamp = custom_stamp(line, target) else continue
    if highest is some(found) and stamp <= found.stamp { continue }
    highest = Shipment { version: line.version, stamp }
  }

  highest
}

// The recorded stamp, unless the template gives the release that one anyway.
fn custom_stamp(line: HistoryLine, target: Target) -> Stamp? {
  claim if line.standing(target) is :known(:shipped(shipped))
      and not (stamps.translate(target, line.version) returns given and given == shipped) {
    result == shipped
  } else {
    result is none
  }

  some(:shipped(stamp)) = line.recorded.get(target.name) else return none
  usual = stamps.translate(target, line.version) catch _ { return stamp }
  if stamp == usual { none } else { stamp }
}

// custom_stamp looks at what a line records, but recording the stamp that it was taken to have
// anyway neither blocks nor unblocks the next version. The proofs about freezing rely on this.
pub proof fn same_standings_block_alike(a: [HistoryLine], b: [HistoryLine], target: Target) {
  require history.have_same_standings(a, b, target)

  claim is_blocked(a, target) == is_blocked(b, target)

  if latest_version(a, target) is some(one) and latest_version(b, target) is some(other) {
    prove not one.is_before(other) and not other.is_before(one)
    versions.order_is_total(one, other, other)
  }
}

// Writes into a history the stamps that its releases are taken to have, so that a later change of
// template can't alter them.
import ./history { Release }
import ./marks { Mark, Refused }
import ./targets { Target }

// `releases` have to be the ones that were read from `file`.
pub fn freeze(file: [u8], releases: [Release], chosen: [Target]) -> List<u8> {
  var frozen = List<u8>(), copied = 0
  for release in releases {
    frozen.extend(file[copied..release.end])
    copied = release.end
    for mark in missing_marks(release, chosen) { frozen.extend(" {mark}") }
  }

  frozen.extend(file[copied..])
  frozen
}

fn missing_marks(release: Release, chosen: [Target]) -> List<Mark> {
  var missing = List<Mark>()
  for target in chosen {
    if not release.recorded.has(target.name) { missing.push(mark_for(release, target)) }
  }

  missing
}

fn mark_for(release: Release, target: Target) -> Mark {
  match release.standing(target) {
    :shipped(stamp) => Mark { name: target.name, stamp }
    :not_shipped => Mark { name: target.name, stamp: none }
    :unknown(refusal) => fail Refused {
      reasons: ["{target.name}: can't freeze {release.version}, as {refusal}"],
    }
  }
}

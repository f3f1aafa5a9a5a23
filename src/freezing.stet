// Writes into a history the stamps that its releases are taken to have, so that a later change of
// template can't alter them, or else that they never shipped to a target.
import ./approval
import ./audits
import ./blocking
import ./history { Release }
import ./marks { Mark, Refused }
import ./targets { Target }
import ./versions { Version }

pub fn freeze(file: [u8], releases: [Release], chosen: [Target]) -> List<u8> {
  with_marks(file, releases, release => missing_marks(release, chosen))
}

// The template isn't asked, so no release is refused.
pub fn mark_unshipped(file: [u8], releases: [Release], chosen: [Target]) -> List<u8> {
  with_marks(file, releases, release => unshipped_marks(release, chosen))
}

// `releases` have to be the ones that were read from `file`.
fn with_marks<E>(
  file: [u8],
  releases: [Release],
  marks_for: fn(Release) -> List<Mark> fails E,
) -> List<u8> {
  var frozen = List<u8>(), copied = 0
  for release in releases {
    frozen.extend(file[copied..release.end])
    copied = release.end
    for mark in marks_for(release) { frozen.extend(" {mark}") }
  }

  frozen.extend(file[copied..])
  frozen
}

fn missing_marks(release: Release, chosen: [Target]) -> List<Mark> {
  claim succeeds == every target in chosen {
    release.recorded.has(target.name) or release.standing(target) is not :unknown(_)
  }

  claim if succeeds {
    every mark in result {
      not release.recorded.has(mark.name) and any target in chosen {
        target.name == mark.name and release.standing(target) == :known(mark.delivery)
      }
    }
  }

  claim if succeeds {
    every target in chosen {
      release.recorded.has(target.name) or any mark in result { mark.name == target.name }
    }
  }

  var missing = List<Mark>()
  for target in chosen {
    if not release.recorded.has(target.name) { missing.push(mark_for(release, target)) }
  }

  missing
}

fn mark_for(release: Release, target: Target) -> Mark {
  match release.standing(target) {
    :known(delivery) => Mark { name: target.name, delivery }
    :unknown(refusal) => fail Refused {
      reasons: ["{target.name}: can't freeze {release.version}, as {refusal}"],
    }
  }
}

fn unshipped_marks(release: Release, chosen: [Target]) -> List<Mark> {
  chosen.filter(target => not release.recorded.has(target.name)).map(marks.never_shipped)
}

// True if `frozen` is the release with these marks added. That a frozen line is read in this way is
// only tested.
spec fn has_gained(frozen: Release, release: Release, added: [Mark]) -> Bool {
  frozen.version == release.version and every name: Text {
    if added.first_where(mark => mark.name == name) is some(new) {
      frozen.recorded.get(name) == new.delivery
    } else {
      frozen.recorded.get(name) == release.recorded.get(name)
    }
  }
}

pub proof fn freezing_keeps_every_standing(
  release: Release,
  frozen: Release,
  chosen: [Target],
  target: Target,
) {
  require every other in chosen {
    if other.name == target.name { identical(other, target) }
  }

  claim if missing_marks(release, chosen) returns added and has_gained(frozen, release, added) {
    frozen.standing(target) == release.standing(target)
  }
}

pub proof fn freezing_again_adds_nothing(release: Release, frozen: Release, chosen: [Target]) {
  claim if missing_marks(release, chosen) returns added and has_gained(frozen, release, added) {
    missing_marks(frozen, chosen) returns again and again.size == 0
  }
}

// No recorded stamp is lost, and no other target is affected.
pub proof fn marking_unshipped_changes_only_what_was_assumed(
  release: Release,
  marked: Release,
  chosen: Target,
  target: Target,
) {
  claim if has_gained(marked, release, unshipped_marks(release, [chosen])) {
    if target.name == chosen.name and not release.recorded.has(target.name) {
      marked.standing(target) == :known(:not_shipped)
    } else {
      marked.standing(target) == release.standing(target)
    }
  }
}

// So it makes no difference whether a stamp is recorded, or comes from the template.
pub proof fn only_standings_decide(
  releases: [Release],
  frozen: [Release],
  target: Target,
  version: Version,
) {
  require history.have_same_standings(releases, frozen, target)

  claim (approval.approve(target, version, frozen) succeeds)
    == (approval.approve(target, version, releases) succeeds)
  claim audits.audit(target, frozen).is_clean() == audits.audit(target, releases).is_clean()

  blocking.only_standings_decide(releases, frozen, target)
}

// Writes into a history the stamps that its releases are taken to have, so that a later change of
// template can't alter them, or else that they never shipped to a target.
import ./approval
import ./audits
import ./blocking
import ./history { HistoryLine }
import ./marks { Mark, Refused }
import ./targets { Target }
import ./versions { Version }

pub fn freeze(file: [u8], past: [HistoryLine], chosen: [Target]) -> List<u8> {
  with_marks(file, past, line => missing_marks(line, chosen))
}

// The template isn't asked, so no release is refused.
pub fn mark_unshipped(file: [u8], past: [HistoryLine], chosen: [Target]) -> List<u8> {
  with_marks(file, past, line => unshipped_marks(line, chosen))
}

// `past` has to be the lines that were read from `file`.
fn with_marks<E>(
  file: [u8],
  past: [HistoryLine],
  marks_for: fn(HistoryLine) -> List<Mark> fails E,
) -> List<u8> {
  var frozen = List<u8>(), copied = 0
  for line in past {
    frozen.extend(file[copied..line.end])
    copied = line.end
    for mark in marks_for(line) { frozen.extend(" {mark}") }
  }

  frozen.extend(file[copied..])
  frozen
}

fn missing_marks(line: HistoryLine, chosen: [Target]) -> List<Mark> {
  claim succeeds == every target in chosen {
    line.recorded.has(target.name) or line.standing(target) is not :unknown(_)
  }

  claim if succeeds {
    every mark in result {
      not line.recorded.has(mark.name) and any target in chosen {
        target.name == mark.name and line.standing(target) == :known(mark.delivery)
      }
    }
  }

  claim if succeeds {
    every target in chosen {
      line.recorded.has(target.name) or any mark in result { mark.name == target.name }
    }
  }

  var missing = List<Mark>()
  for target in chosen {
    if not line.recorded.has(target.name) { missing.push(mark_for(line, target)) }
  }

  missing
}

fn mark_for(line: HistoryLine, target: Target) -> Mark {
  match line.standing(target) {
    :known(delivery) => Mark { name: target.name, delivery }
    :unknown(refusal) => fail Refused {
      reasons: ["{target.name}: can't freeze {line.version}, as {refusal}"],
    }
  }
}

fn unshipped_marks(line: HistoryLine, chosen: [Target]) -> List<Mark> {
  chosen.filter(target => not line.recorded.has(target.name)).map(marks.never_shipped)
}

// True if `frozen` is the line with these marks added. That a frozen line is read in this way is
// only tested.
spec fn has_gained(frozen: HistoryLine, line: HistoryLine, added: [Mark]) -> Bool {
  frozen.version == line.version and every name: Text {
    if added.first_where(mark => mark.name == name) is some(new) {
      frozen.recorded.get(name) == new.delivery
    } else {
      frozen.recorded.get(name) == line.recorded.get(name)
    }
  }
}

pub proof fn freezing_keeps_every_standing(
  line: HistoryLine,
  frozen: HistoryLine,
  chosen: [Target],
  target: Target,
) {
  require every other in chosen {
    if other.name == target.name { identical(other, target) }
  }

  claim if missing_marks(line, chosen) returns added and has_gained(frozen, line, added) {
    frozen.standing(target) == line.standing(target)
  }
}

pub proof fn freezing_again_adds_nothing(line: HistoryLine, frozen: HistoryLine, chosen: [Target]) {
  claim if missing_marks(line, chosen) returns added and has_gained(frozen, line, added) {
    missing_marks(frozen, chosen) returns again and again.size == 0
  }
}

// No recorded stamp is lost, and no other target is affected.
pub proof fn marking_unshipped_changes_only_what_was_assumed(
  line: HistoryLine,
  marked: HistoryLine,
  chosen: Target,
  target: Target,
) {
  claim if has_gained(marked, line, unshipped_marks(line, [chosen])) {
    if target.name == chosen.name and not line.recorded.has(target.name) {
      marked.standing(target) == :known(:not_shipped)
    } else {
      marked.standing(target) == line.standing(target)
    }
  }
}

// So it makes no difference whether a stamp is recorded, or comes from the template.
pub proof fn same_standings_give_the_same_answers(
  past: [HistoryLine],
  frozen: [HistoryLine],
  target: Target,
  version: Version,
) {
  require history.have_same_standings(past, frozen, target)

  claim (approval.approve(target, version, frozen) succeeds)
    == (approval.approve(target, version, past) succeeds)
  claim audits.audit(target, frozen).is_clean() == audits.audit(target, past).is_clean()

  blocking.same_standings_block_alike(past, frozen, target)
}

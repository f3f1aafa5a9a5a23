import ./approval
import ./samples { SmallVersion, Template }

test "an audit finds what comparing every pair does" (
  template: Template,
  smalls: List<SmallVersion>,
) {
  target = samples.target(template.text)
  releases = smalls.map(small => Release { version: small.version() })
  numbers = releases.map(release => stamps.translate(target, release.version).numbers)
  var expected = List<Text>()
  for i, a in releases {
    for j, b in releases {
      if smalls[i].position() < smalls[j].position() and numbers[i] >= numbers[j] {
        expected.push("{a.version} {b.version} {numbers[i] == numbers[j]}")
      }
    }
  }

  found = audit(target, releases)
  reported = found.conflicts.map(conflict => {
    (a, b) = (found.shipments[conflict.earlier], found.shipments[conflict.later])
    "{a.version} {b.version} {found.is_collision(conflict)}"
  })

  expect reported.sorted() == expected.sorted()
}

test "each line of a history is audited by itself, even a rebuild" {
  target = samples.target(samples.one_digit_each)
  rebuilds = "1.0.0+a t=5\n1.0.0+b t=7\n"
  expect audit(target, history.parse(rebuilds + "1.0.1 t=8", [target])).is_clean()
  for (stamp, count) in [(7, 1), (6, 1), (5, 2), (4, 2)] {
    expect audit(target, history.parse(rebuilds + "1.0.1 t={stamp}", [target])).conflicts.size
      == count
  }
}

test "a new version is approved exactly when the audit would stay clean" (
  template: Template,
  smalls: List<SmallVersion>,
) {
  target = samples.target(template.text)
  var releases = List<Release>(), taken = Set<(Int, Int, Int, Int)>()
  for small in smalls {
    release = Release { version: small.version() }
    is_approved = {
      _ = approval.approve(target, release.version, releases)
      true
    } catch _ {
      false
    }

    stays_clean = audit(target, releases + [release]).is_clean()
    expect is_approved == (stays_clean and not taken.has(small.position()))
    if is_approved {
      releases.push(release)
      taken.add(small.position())
    }
  }
}

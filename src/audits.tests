import ./approval
import ./samples { SmallVersion, Template }

test "an audit finds what comparing every pair does" (
  template: Template,
  smalls: List<SmallVersion>,
) {
  target = samples.target(template.text)
  past = smalls.map(small => HistoryLine { version: small.version() })
  firsts = smalls.group_by(small => small.position()).values().map(builds => builds[0])
  numbers = firsts.map(small => stamps.translate(target, small.version()).numbers)
  var expected = List<Text>()
  for i, a in firsts {
    for j, b in firsts {
      if a.position() < b.position() and numbers[i] >= numbers[j] {
        expected.push("{a.written()} {b.written()} {numbers[i] == numbers[j]}")
      }
    }
  }

  found = audit(target, past)
  reported = found.conflicts.map(conflict => {
    (a, b) = (found.shipments[conflict.earlier], found.shipments[conflict.later])
    "{a.version} {b.version} {found.is_collision(conflict)}"
  })

  expect reported.sorted() == expected.sorted()
}

test "each of a release's stamps is checked against the other releases" {
  target = samples.target(samples.one_digit_each)
  rebuilds = "1.0.0+a t=5\n1.0.0+b t=7\n"
  expect audit(target, samples.parse_history(rebuilds + "1.0.1 t=8", target)).is_clean()
  for (stamp, count) in [(7, 1), (6, 1), (5, 2), (4, 2)] {
    expect audit(target, samples.parse_history(rebuilds + "1.0.1 t={stamp}", target)).conflicts.size
      == count
  }
}

test "a release is refused once for having no stamp, and once for each stamp above the max" {
  target = samples.target("{samples.one_digit_each} max=99999")
  past = """
    1.10.0+a t=-
    1.10.0+b t=100001
    1.10.0+c
    1.10.0+d t=100000
    1.10.0+e t=100001
    1.10.0+f t=5
    1.10.0
    """
  found = audit(target, samples.parse_history(past, target))
  expect found.release_count == 1
  expect found.refused.map(refused => refused.version.build) == ["b", "c", "d"]
}

test "a new version is approved exactly when the audit would stay clean" (
  template: Template,
  smalls: List<SmallVersion>,
) {
  target = samples.target(template.text)
  var past = List<HistoryLine>(), taken = Set<(Int, Int, Int, Int)>()
  for small in smalls {
    line = HistoryLine { version: small.version() }
    is_approved = {
      _ = approval.approve(target, line.version, past)
      true
    } catch _ {
      false
    }

    stays_clean = audit(target, past + [line]).is_clean()
    expect is_approved == (stays_clean and not taken.has(small.position()))
    if is_approved {
      past.push(line)
      taken.add(small.position())
    }
  }
}

import ./samples { Template, one_digit_each }

fn verdict(version: Str, past: Str, template: Str = one_digit_each) -> Text {
  target = samples.target(template)
  parsed = samples.parse_history(past, target)
  candidate = versions.parse(version)
  stamp = approve(target, candidate, parsed) catch objection { return "{objection}" }
  "approved {stamp}"
}

test "a stamp in its proper place is approved, even between two releases" {
  expect verdict("1.0.0", "") == "approved 10090"
  expect verdict("2.0.0", "1.0.0\n2.0.0-rc.1") == "approved 20090"
  expect verdict("1.0.1", "2.0.0\n1.0.0") == "approved 10190"
}

test "a stamp that ties with or passes any release's is refused" {
  expect verdict("1.0.0-rc.0", "1.0.0-rc") == "10030 isn't above 10030, from the earlier 1.0.0-rc"
  expect verdict("1.0.0-rc", "1.0.0-rc.0") == "10030 isn't below 10030, from the later 1.0.0-rc.0"
  expect verdict("3.0.0", "0.1.0\n1.0.0 t=99999\n2.0.0")
    == "30090 isn't above 99999, from the earlier 1.0.0"
  expect verdict("1.0.0-alpha.1", "1.0.0-dev.1", Template.dev_first.text)
    == "1.0.0.11 isn't below 1.0.0.1, from the later 1.0.0-dev.1"
}

test "a version ships to a target only once, whatever its build metadata" {
  expect verdict("1.0.0+b", "1.0.0+a") == "1.0.0+a has already shipped, as 10090"
  expect verdict("1.0.0+b", "1.0.0+a t=-") == "approved 10090"
}

test "a release whose stamp is unknown blocks approval" {
  expect verdict("2.0.0", "1.10.0")
    == "the history has to record 1.10.0's stamp, as minor 10 is above its field's limit of 9"
  expect verdict("2.0.0", each("1.10.0 t=-", "1.10.0 t=19999")) == "approved 20090"
}

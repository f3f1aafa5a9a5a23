import ./samples { Template, one_digit_each }

fn blockage(past: Str, template: Str = one_digit_each) -> Text? {
  target = samples.target(template)
  match try find(target, samples.parse_history(past, target)) {
    :nothing_fits(after) => "nothing after {after}"
    :not_above(next, recorded) =>
      "{next.version} as {next.stamp}, by {recorded.version} as {recorded.stamp}"
  }
}

test "the next version is blocked unless its stamp is above the recorded one" {
  expect blockage("1.0.0+a t=10189") is none
  expect blockage("1.0.0+a t=10190") == "1.0.1 as 10190, by 1.0.0+a as 10190"
  expect blockage("1.0.0-rc.1+a t=10090") == "1.0.0 as 10090, by 1.0.0-rc.1+a as 10090"
}

test "the latest release needn't be last or have a stamp, but has to have shipped" {
  expect blockage("2.0.0-beta.1\n3.0.0 t=-\n1.0.0 t=25000") == "2.0.0 as 20090, by 1.0.0 as 25000"
  expect blockage("3.0.0 t=-\n3.0.0+b\n1.0.0 t=25000") is none
  expect blockage("1.0.0 t=-") is none
}

test "the highest recorded stamp is named, and on a tie the first line's" {
  expect blockage("1.0.0 t=50000\n1.2.0 t=60000\n1.1.0 t=60000\n1.3.0 t=60000")
    == "1.3.1 as 13190, by 1.2.0 as 60000"
}

test "a stamp that the template gives its own release blocks nothing" {
  expect blockage(each("1.0.0", "1.0.0 t=1.9.0"), Template.lossy.text) is none
  expect blockage("1.0.0 t=1.9.0\n0.10.0 t=1.9.0", Template.lossy.text)
    == "1.0.1 as 1.9.0, by 0.10.0 as 1.9.0"
}

test "the next minor, and then the next major, stands in for a version that's refused" {
  expect blockage("1.0.9 t=99999") == "1.1.0 as 11090, by 1.0.9 as 99999"
  expect blockage("1.0.10-rc t=99999") == "1.1.0 as 11090, by 1.0.10-rc as 99999"
  expect blockage("1.9.9 t=99999") == "2.0.0 as 20090, by 1.9.9 as 99999"
  expect blockage("1.10.0-rc t=99999") == "2.0.0 as 20090, by 1.10.0-rc as 99999"
  expect blockage("9.9.9 t=99999") == "nothing after 9.9.9"
}

test "they also stand in for a number that can't grow" {
  top = Int.max_value()
  expect blockage("1.0.{top}-rc t=5", `{major:1d}`) == "1.0.{top} as 1, by 1.0.{top}-rc as 5"
  expect blockage("1.0.{top} t=5", `{major:1d}`) == "1.1.0 as 1, by 1.0.{top} as 5"
  expect blockage("1.{top}.{top} t=5", `{major:1d}`) == "2.0.0 as 2, by 1.{top}.{top} as 5"
  expect blockage("{top}.{top}.{top} t=5", "1") == "nothing after {top}.{top}.{top}"
}

test "a target that nothing fits is blocked, whether or not a stamp is recorded" {
  expect blockage("9.9.9+b\n1.0.0") == "nothing after 9.9.9"
  expect blockage("10.0.0-rc.1+b") == "nothing after 10.0.0-rc.1"
  expect blockage(each("9.9.9-rc.1", "9.9.9 t=-\n1.0.0")) is none
}

test "only the first version that has a stamp decides" {
  template = `{minor:1d}{major:1d}{patch:1d}`
  expect blockage("1.0.9 t=109", template) is none  // 1.1.0 is 110, though 2.0.0 is only 20.
  expect blockage("1.0.9 t=110", template) == "1.1.0 as 110, by 1.0.9 as 110"
}

test "a prerelease that was stamped by hand can block its final on a target with no stages" {
  expect blockage("0.0.0-dev.1 t=1.1\n0.0.0-dev.1", `{major:1d}{minor:1d}{patch:1d}.07`)
    == "0.0.0 as 0.7, by 0.0.0-dev.1 as 1.1"
}

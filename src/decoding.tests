import ./samples { SmallVersion, Template, one_digit_each }

fn decoded(template: Str, stamp: Str) -> Text {
  target = samples.target(template)
  spelled(target, stamps.parse(target, stamp)).join(" ")
}

fn spelled(target: Target, stamp: Stamp) -> List<Text> {
  decode(target, stamp).map(pattern => "{pattern}")
}

test "a stamp decodes to each version that has it" {
  expect decoded(one_digit_each, "42033") == "4.2.0-rc.3"
  expect decoded(one_digit_each, "190") == "0.0.1"
  expect decoded(one_digit_each, "42030") == "4.2.0-rc 4.2.0-rc.0"
  expect decoded(`{major:1d}.{stage:1d}{number:1d} a=1 b=1 final=2`, "4.17")
    == "4.x.x-a.7 4.x.x-b.7"
  expect decoded(Template.lossy.text, "4.23.0") == "4.2.x-rc 4.2.x-rc.x"
  expect decoded(`{major:8b}.{minor:8b}.{patch:16b}`, "4.2.0") == "4.2.0"
}

test "a stamp that no version has decodes to nothing" {
  // These have too many digits, an unused rank, and a final release with a number.
  expect decoded(one_digit_each, each("142033", "42053", "42091")) == ""
  expect decoded(Template.lossy.text, "4.23.1") == ""
}

test "decoding gives back the version" (template: Template, small: SmallVersion) {
  target = samples.target(template.text)
  var expected = "{versions.Version { ..small.version(), build: "" }}"
  if template == :lossy {
    stage = if small.version().is_final() { "" } else { small.suffix.text.cut('.').0 + ".x" }
    expected = "{small.major}.{small.minor}.x{stage}"
  }

  expect spelled(target, stamps.translate(target, small.version())).has(expected)
}

test "over all of a small target's stamps, each version is decoded once, from its own stamp" {
  target = samples.target(
    `1{major:1b}{minor:0..2}.{patch:1b}{stage:0..4}{number:0..2} a=1 b=1 c=2 final=4`
  )
  var count = 0
  for first in 0..20 {
    for second in 0..40 {
      stamp = Stamp { numbers: [first, second] }
      for version in spelled(target, stamp) {
        expect stamps.translate(target, versions.parse(version)) == stamp
        count += 1
      }
    }
  }

  // Each of 12 final releases has 3 stages, which can be bare or have one of 3 numbers.
  expect count == 12 * (1 + 3 * 4)
}

import ./samples { SmallVersion, Template, one_digit_each }

fn stamp(template: Str, version: Str) -> Text {
  "{translate(samples.target(template), versions.parse(version))}"
}

test "fields are packed by their widths" {
  expect stamp(one_digit_each, "4.2.0-rc.3+b7") == "42033"
  expect stamp(one_digit_each, "4.2.0-rc") == "42030"
  expect stamp(one_digit_each, "0.2.0") == "2090"
  expect stamp(`{major:8b}{minor:8b}{patch:8b}`, "4.2.1") == "{0x040201}"
  expect stamp(`{major:1d}{minor:0..11}`, "4.2.1") == "50"
  expect stamp(`1{major:2d}.{minor:1d}05.0`, "4.2.1") == "104.205.0"
  expect stamp(`{major:15b}{minor:16b}{patch:32b}`, "32767.65535.4294967295") == "{Int.max_value()}"
}

test "a value may reach its field's limit, and not pass it" {
  expect stamp(one_digit_each, "9.9.9-rc.9") == "99939"
  version = each("10.0.0", "0.10.0", "0.0.10", "0.0.0-rc.10")
  expect stamp(one_digit_each, version) fails StampRefusal.too_large(_, 10)
}

test "a prerelease that the target can't express is refused" {
  expect stamp(`{major:1d}.{minor:1d}.{patch:1d}`, "1.0.0-rc.1") fails StampRefusal.no_prereleases
  for stage in ["beta.1", "RC.1", "rc1", "final"] {
    expect stamp(one_digit_each, "1.0.0-{stage}") fails StampRefusal.unranked(_)
  }

  for prerelease in ["1", "1.rc", "rc.x", "rc.1.2"] {
    expect stamp(one_digit_each, "1.0.0-{prerelease}") fails StampRefusal.odd_prerelease
  }
}

test "a prerelease's stamp is below its final release's" (template: Template, small: SmallVersion) {
  target = samples.target(template.text)
  version = small.version()
  is_below = translate(target, version) < translate(target, version.final_release())
  expect is_below == not version.is_final()
}

test "a stage field with no ranked stages takes only final releases" {
  expect stamp(`{major:1d}{stage:1d} final=9`, "4.0.0") == "49"
  expect stamp(`{major:1d}{stage:1d} final=9`, "4.0.0-rc") fails StampRefusal.no_prereleases
}

test "a stamp has to have its target's count of whole numbers" {
  target = samples.target(`{major:1d}.{minor:1d}`)
  expect parse(target, "04.200") == Stamp { numbers: [4, 200] }
  for text in ["", "4", "4.", "4.2.0", "4.-2", "4.x", "4.9223372036854775808"] {
    expect parse(target, text) fails InvalidStamp { .. }
  }
}

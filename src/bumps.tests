fn bumped(version: Str, step: Step, stage: StageName? = none) -> Text {
  "{bump(versions.parse(version), step, stage)}"
}

test "a bump resets the numbers below it, and drops build metadata" {
  version = each("4.2.7", "4.2.7+b1", "4.2.7-rc.3")
  expect bumped(version, :major) == "5.0.0"
  expect bumped(version, :minor) == "4.3.0"
  expect bumped(version, :patch) == "4.2.8"
  expect bumped(version, :minor, "alpha") == "4.3.0-alpha.1"
}

test "a prerelease moves to its next number, a later stage or its final release" {
  expect bumped("4.2.0-rc.9", :pre) == "4.2.0-rc.10"
  expect bumped("4.2.0-rc.9", :pre, "rc") == "4.2.0-rc.10"
  expect bumped("4.2.0-rc", :pre) == "4.2.0-rc.1"
  expect bumped("4.2.0-7", :pre) == "4.2.0-8"
  expect bumped("4.2.0-rc.1.fix", :pre) == "4.2.0-rc.1.fix.1"
  expect bumped("4.2.0-beta.5", :pre, "rc") == "4.2.0-rc.1"
  expect bumped("4.2.0-7", :pre, "alpha") == "4.2.0-alpha.1"
  expect bumped("4.2.0-rc.3+b1", :final) == "4.2.0"
}

test "a bump that can't go forward is refused" {
  expect bumped("4.2.0", each(Step.pre, Step.final)) fails BumpRefusal.already_final
  expect bumped("4.2.0", :pre, "rc") fails BumpRefusal.already_final
  expect bumped("4.2.0-rc.1", :pre, "beta") fails BumpRefusal.earlier_stage
  expect bumped("4.2.0-rc.1", :final, "rc") fails BumpRefusal.final_with_stage
  expect bumped("4.2.9223372036854775807", :patch) fails BumpRefusal.huge_number
  expect bumped("4.2.0-rc.9223372036854775807", :pre) fails BumpRefusal.huge_number
}

test "a new stage that's joined is used as it stands" {
  expect bumped("4.1.0", :major, "rc01") == "5.0.0-rc01"
  expect bumped("4.1.0", :minor, "rc1") == "4.2.0-rc1"
  expect bumped("4.1.0-rc3", :patch, "rc3") == "4.1.1-rc3"
  expect bumped("4.1.0", :patch, "rc9223372036854775808") == "4.1.1-rc9223372036854775808"

  current = each("7", "beta.2", "beta12", "rc", "rc.7", "rc3", "rc3.1")
  expect bumped("4.2.0-{current}", :pre, "rc5") == "4.2.0-rc5"
}

test "a joined stage never takes a prerelease back" {
  expect bumped("4.2.0-rc3.1", :pre, "rc3") == "4.2.0-rc3.2"
  expect bumped(
    "4.2.0-rc3",
    :pre,
    each("beta4", "rc2", "rc03", "rc10", "RC4"),
  ) fails BumpRefusal.earlier_stage
}

test "a joined prerelease counts up in its own width, whether or not its stage is named" {
  (current, next) = each(
    ("rc0", "rc1"),
    ("rc3", "rc4"),
    ("rc07", "rc08"),
    ("rc09", "rc10"),
    ("rc0099", "rc0100"),
    ("rc989", "rc990"),
    ("rc0000000000000000000000009", "rc0000000000000000000000010"),
    ("rc9223372036854775806", "rc9223372036854775807"),
  )

  expect bumped("4.2.0-{current}+b7", :pre) == "4.2.0-{next}"
  expect bumped("4.2.0-{current}", :pre, StageName.of(each("rc", current))) == "4.2.0-{next}"
}

test "a joined number isn't bumped to one that sorts before it" {
  (current, next) = each(("rc9", "rc10"), ("beta99", "beta100"))
  expect versions.parse("4.2.0-{next}").is_before(versions.parse("4.2.0-{current}"))
  expect bumped("4.2.0-{current}", :pre) fails BumpRefusal.all_nines
  expect bumped("4.2.0-rc9", :pre, each("rc", "rc9")) fails BumpRefusal.all_nines
  expect bumped("4.2.0-rc9", :pre, "rc90") == "4.2.0-rc90"
}

test "a joined number isn't bumped to 2^63 or more" {
  number = each("9223372036854775807", "09223372036854775807", "9223372036854775808")
  expect bumped("4.2.0-rc{number}", :pre) fails BumpRefusal.huge_number
}

test "from a joined prerelease, pre joins a new stage that's all letters to a 1" {
  current = each("beta12", "beta07", "beta9", "r5", "RC3", "beta9223372036854775808")
  expect bumped("4.2.0-{current}", :pre, "rc") == "4.2.0-rc1"
  expect bumped("4.2.0-{current}", :pre, "rc-x") == "4.2.0-rc-x.1"
  expect bumped("4.2.0-{current}", :minor, "rc") == "4.3.0-rc.1"
  expect bumped("4.2.0-rc3", :pre, each("beta", "r", "RC")) fails BumpRefusal.earlier_stage
}

test "a prerelease that only looks joined keeps to dots" {
  word = each("rc-3", "rc3a", "3rc4", "beta.rc3", "rc3.fix2")
  expect bumped("4.2.0-{word}", :pre) == "4.2.0-{word}.1"
  expect bumped("4.2.0-beta3.1", :pre, "rc") == "4.2.0-rc.1"
  expect bumped("4.2.0-rc3.1", :pre, "rc") fails BumpRefusal.earlier_stage
}

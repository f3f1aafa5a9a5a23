test "a joined word is ASCII letters followed by digits, and nothing else" {
  expect split("rc3") == Joined { letters: "rc", digits: "3" }
  expect split("Beta012") == Joined { letters: "Beta", digits: "012" }
  expect split(each("", "rc", "3", "3rc", "rc-3", "-3", "rc3a", "r2c3", "rc3-", "é3", "rc٣"))
    is none
}

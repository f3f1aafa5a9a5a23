import ./samples { one_digit_each }

test "a release's stamp is the recorded one, or else the template's" {
  target = samples.target(one_digit_each)
  releases = parse("# Ours\nv1.0.0\n\n1.10.0 t=7\n1.2.0 t=-\n1.3.0-beta.1", [target])
  expect releases.map(release => "{release.standing(target)}")
    == ["shipped(10090)", "shipped(7)", "not_shipped", "unknown(the stage beta has no rank)"]
}

test "a line that can't be read is never passed over" {
  line = each("nightly", "1.0.0 typo=7", "1.0.0 t=1.2", "1.0.0 t=", "1.0.0 t=1 t=2", "1.0.0 1.0.1")
  expect parse("0.9.0\n{line}", [samples.target(one_digit_each)]) fails lines.BadLine {
    line_number: 2,
    ..,
  }
}

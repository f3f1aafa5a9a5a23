import ./samples { LineEnd, one_digit_each }
import ./templates

test "a release's stamp is the recorded one, or else the template's" {
  target = samples.target(one_digit_each)
  parsed = samples.parse_history("# Ours\nv1.0.0\n\n1.10.0 t=7\n1.2.0 t=-\n1.3.0-beta.1", target)
  expect parsed.map(line => "{line.standing(target)}")
    == ["known(10090)", "known(7)", "known(-)", "unknown(the stage beta has no rank)"]
}

test "a line that can't be read is never passed over" {
  line = each("nightly", "1.0.0 typo=7", "1.0.0 t=1.2", "1.0.0 t=", "1.0.0 t=1 t=2", "1.0.0 1.0.1")
  expect samples.parse_history(
    "0.9.0\n{line}",
    samples.target(one_digit_each),
  ) fails lines.BadLine { line_number: 2, .. }
}

test "a bad line's message names the line end before it, just if that could be part of a comment" {
  (earlier, last) = (each(LineEnd.all), each(LineEnd.all))
  bad = each("ok", "1.0.0 t=x", "1.0.0 typo=7", "1.0.0 t")
  file = "0.9.0{earlier.text}# note{last.text}{bad}{earlier.text}"
  _ = samples.parse_history(file, samples.target(one_digit_each)) catch e {
    expect e.line_number == 3 and e.message.contains(last.hint)
    expect e.message.count("U+") == if last.hint == "" { 0 } else { 1 }
    expect e.message.contains("save the file as UTF-8") == (last.hint != "")
    return
  }

  panic("expected a bad line")
}

test "a retired target may have any value, but only one on a line" {
  known = templates.parse("gone retired\nt {one_digit_each}")
  [line] = parse("1.0.0 gone={each("1.0", "-", "", "=x")} t=7", known) else panic("expected one")
  expect line.recorded.keys() == ["t"]
  expect parse(each("1.0.0 gone", "1.0.0 gone=1 gone=1"), known) fails lines.BadLine { .. }
}

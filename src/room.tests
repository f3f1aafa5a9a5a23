import ./samples { Template, one_digit_each }

fn left(past: Str, template: Str = one_digit_each) -> List<Int> {
  target = samples.target(template)
  measure(target, samples.parse_history(past, target)).map(room => room.left)
}

test "a field's room is what's above the highest value that any release has" {
  expect left("") == [9, 9, 9, 6, 9]
  expect left("1.9.0\n2.0.3-rc.4\n2.0.3") == [7, 0, 6, 6, 5]
}

test "a refused release counts, and one that didn't ship doesn't" {
  expect left("1.12.0-beta.10") == [8, -3, 9, 6, -1]
  expect left("1.12.0-beta.10 t=-") == left("")
}

test "a shared rank is used once, and fixed digits aren't listed" {
  expect left("", Template.shared_rank.text) == [9, 9, 9, 0, 9]
  expect left("", `1{major:2d}.0`) == [99]
}

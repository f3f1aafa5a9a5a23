fn complaint(text: Str) -> Text {
  _ = parse(text) catch e { return "{e.line_number}: {e.message}" }
  "accepted"
}

test "a template has widths in digits, bits and ranges, and fixed digits" {
  line = `t {major:8b}.07{minor:0..64}{stage:1d}.0 beta=1 rc=2 final=9`
  [target] =
    parse("\u{feff}# Ours\r\n\r\n{line}  # note\r\n").active else panic("expected one target")
  expect target.name == "t"
  expect target.layout.map(group => group.map(field => "{field.source} {field.limit}").join(", "))
    == ["major 255", "fixed(7) 99, minor 64, stage 9", "fixed(0) 9"]
  expect target.stage_ranks.keys() == ["beta", "rc"] and target.stage_ranks.values() == [1, 2]
  expect target.final_rank == 9
}

test "a template may reach its maximum, and not pass it" {
  expect complaint(`t {major:0..209}{minor:7d} max=2099999999`) == "accepted"
  expect complaint(`t {major:0..210}{minor:7d} max=2100000000`)
    == "1: a number can reach 2109999999, above max=2100000000, so narrow a field"
  expect complaint(`t 1{major:2d}.{minor:7b} max=199`) == "accepted"
  expect complaint(`t {major:62b}{minor:1b}`) == "accepted"
  expect complaint(`t {major:62b}{minor:2b}`).contains("can add up to more than")
}

test "the maximum is kept as written, and limits each of the dotted numbers" {
  template = each(`{major:2d}.{minor:1d}.0`, `0.{major:2d}.{minor:1d}`, `0.{major:1d}.9{minor:1d}`)
  expect parse("t {template}").active[0].max is none
  expect parse("t {template} max=99").active[0].max == 99
  for max in [0, 98] {
    expect complaint("t {template} max={max}").contains("above max={max},")
  }

  expect parse(`t {stage:2d} max=99 rc=1 final=2`).active[0].max == 99
  expect complaint(`t {stage:2d} max=98 rc=1 final=2`).contains("can reach 99")
}

test "a template that could put a prerelease after its final release is refused" {
  expect complaint(`t {stage:1d} rc=9 final=9`) == "1: rc has to rank below final"
  expect complaint(`t {stage:1d} rc=1 final=0`) == "1: rc has to rank below final"
  expect complaint(each(`t {number:1d}.{stage:1d} final=9`, `t {number:1d}`))
    == "1: a number field needs a stage field before it"
}

test "only prereleases=skip makes a target skip prereleases" {
  expect parse(`t {major:1d} prereleases=skip max=9`).active[0].skips_prereleases
  expect not parse(`t {major:1d}`).active[0].skips_prereleases

  ranked = parse(`t {stage:1d} prereleases=1 final=9`).active[0]
  expect not ranked.skips_prereleases and ranked.stage_ranks.keys() == ["prereleases"]
}

test "a target may be retired, and no name may come twice" {
  found = parse("gone retired  # in 2020\nretired 1\nold\tretired")
  expect found.active.map(target => target.name) == ["retired"]
  expect found.retired.keys() == ["gone", "old"]
  expect complaint("t {each("retired", "1")}\nt {each("retired", "1")}") == "2: t is defined twice"
}

test "a malformed line is refused, with the reason" {
  expect complaint("t 1\n\nt 2") == "3: t is defined twice"
  for (line, reason) in [
    (`t`, "needs a template"),
    (`{major:1d}`, "a target's name"),
    (`a=b retired`, "a target's name"),
    (`t retired max=9`, "nothing may come after retired"),
    (`t {major:1d} retired`, "expected NAME=VALUE"),
    (`t Retired`, "expected a field or digits"),
    (`t {major:1d}.`, "each side of a dot"),
    (`t {major:1d`, "no closing brace"),
    (`t {major:1d}é`, "expected a field or digits at 'é'"),
    (`t 1000000000000000000`, "too many digits"),
    (`t {build:2d}`, "not 'build'"),
    (`t {major:1d}.{major:1d}`, "major field appears twice"),
    (`t {major:1d} rc=1`, "ranks need a stage field"),
    (`t {stage:1d} rc=1`, "needs a rank for final"),
    (`t {stage:1d} final=10`, "doesn't fit its field"),
    (`t {stage:1d} final=9 rc`, "expected NAME=VALUE"),
    (`t {stage:1d} final=9 rc=-1`, "needs a whole number"),
    (`t {stage:1d} final=9 rc=1 rc=2`, "rc is given twice"),
    (`t {stage:1d} final=9 7=1`, "can't be a stage's name"),
    (`t {stage:1d} final=9 prereleases=skip`, "only for a target with no stage field"),
    (`t {major:1d} prereleases=Skip`, "not 'Skip'"),
  ] {
    expect complaint(line).contains(reason)
  }

  for width in ["", ":", ":2", ":0d", ":19d", ":63b", ":1..5", ":0..", ":99999999999d"] {
    expect complaint(`t {major` + width + `}`).contains("major needs a width")
  }
}

test "a damaged line is read or refused, and never crashes the parser" (
  position: u16,
  inserted: Char?,
) {
  var chars =
    `t {major:8b}.07{minor:0..64}{stage:1d}{number:2d} rc=2 final=9 max=999999`.char_list()
  at = Int(position) % chars.size
  if inserted is some(c) { chars.insert(at, c) } else { _ = chars.remove(at) }
  verdict = complaint(chars.map(c => "{c}").join(""))
  expect verdict == "accepted" or verdict.starts_with("1: ") or verdict.starts_with("2: ")
}

// Targets, versions and line ends that several modules' tests share.
import ./history { HistoryLine }
import ./targets { Roster, Target }
import ./templates
import ./versions { Version }

pub fn target(template: Str) -> Target { templates.parse("t {template}").active[0] }

// Reads a history that mentions no other target.
pub fn parse_history(past: Str, only: Target) -> List<HistoryLine> {
  history.parse(past, Roster { active: [only] })
}

// Stamps 4.2.0-rc.3 as 42033.
pub const one_digit_each =
  `{major:1d}{minor:1d}{patch:1d}{stage:1d}{number:1d} alpha=1 dev=2 rc=3 final=9`

// All but the first two lose or reverse some of the order.
pub table Template | text: Str {
  packed           | one_digit_each
  dotted           | `1{major:1b}.{minor:2b}{patch:0..2}.{stage:2b}.{number:2d} alpha=0 dev=1 rc=2 final=3`
  dev_first        | `{major:1d}.{minor:1d}.{patch:1d}.{stage:1d}{number:1d} dev=0 alpha=1 rc=2 final=3`
  shared_rank      | `{major:1d}{minor:1d}{patch:1d}{stage:1b}{number:1d} alpha=0 dev=0 rc=0 final=1`
  lossy            | `{major:1d}.{minor:1d}{stage:1d}.0 alpha=1 dev=2 rc=3 final=9`
  shuffled         | `{minor:1d}{stage:1d}.{major:1d}{number:1d}{patch:1d} alpha=1 dev=2 rc=3 final=9`
}

// Unicode's newlines and separators, at which an editor may start a new line. `hint` is what a
// message calls one that could be part of a comment in another encoding.
pub table LineEnd     | text: Str  | hint: Str {
  lf                  | "\n"       | ""
  cr_lf               | "\r\n"     | ""
  cr                  | "\r"       | ""
  next_line           | "\u{85}"   | "U+0085"
  line_separator      | "\u{2028}" | "U+2028"
  paragraph_separator | "\u{2029}" | "U+2029"
}

pub table Suffix | text: Str {
  final          | ""
  rebuilt        | "+b2"
  alpha          | "-alpha.1"
  dev            | "-dev.1"
  bare           | "-rc"
  zero           | "-rc.0"
  rc             | "-rc.2"
}

pub type Bit = Int where 0 <= it <= 1

// A version that fits every Template. There are few, so generated ones are often close or equal.
pub data SmallVersion { major: Bit, minor: Bit, patch: Bit, suffix: Suffix }

pub fn SmallVersion.written(self) -> Text { "{@major}.{@minor}.{@patch}{@suffix.text}" }

pub fn SmallVersion.version(self) -> Version { versions.parse(@written()) }

// A small version's place in the proper order, worked out without the code's comparison.
pub fn SmallVersion.position(self) -> (Int, Int, Int, Int) {
  step = match @suffix {
    :alpha => 0
    :dev => 1
    :bare => 2
    :zero => 3
    :rc => 4
    :final | :rebuilt => 5
  }

  (@major, @minor, @patch, step)
}

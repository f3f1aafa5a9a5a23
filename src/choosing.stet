// Picks the targets that a command is about.
import ./targets { Roster, Target }

pub type Unavailable = retired(name: Text) | unknown(name: Text)

pub Unavailable is Shown {
  fn text(self) -> Text {
    match self {
      :retired(name) => "the target '{name}' is retired"
      :unknown(name) => "no target is named '{name}'"
    }
  }
}

pub fn choose(known: Roster, only: Text?) -> List<Target> {
  claim if only is none { succeeds and identical(result, known.active) }
  claim if succeeds and only is some(wanted) {
    result is [target] and target.name == wanted and known.active.has(target)
  }

  name = only else return known.active
  [find_target(known, name)]
}

pub fn find_target(known: Roster, name: Str) -> Target {
  if known.retired.has(name) { fail Unavailable.retired(name) }
  known.active.first_where(target => target.name == name) else fail Unavailable.unknown(name)
}

// A plain model of targets and histories, written from README.md. It writes the files that the
// command reads, and works out the answers with none of the command's code.
import ./samples { Bit, SmallVersion }

pub table Width | text: Str | size: Int {
  digit         | "1d"      | 10
  two_bits      | "2b"      | 4
  range         | "0..2"    | 3
  bit           | "1b"      | 2
  only_zero     | "0..0"    | 1
}

pub type Part = major | minor | patch | stage | number | seven
pub type Small = Int where 0 <= it <= 3

// How a template has one Part. Those with the same place stay in their usual order.
pub data Slot { place: Small, width: Width, follows_dot: Bool, is_kept: Bool }

pub data Target { slots: [Slot; 6], ranks: [Small; 3], has_max: Bool, wants_skip: Bool }

const stages: List<Text> = ["alpha", "dev", "rc"]

fn Target.slot(self, part: Part) -> Slot { @slots[Int(part)] }

// A template needs a field, and can't have a number before its stage.
fn Target.parts(self) -> List<Part> {
  var parts = List<Part>()
  for part in Part.all.sorted_by(each => @slot(each).place) {
    is_kept = @slot(part).is_kept or @slot(part).place == 0
    if is_kept and (part != :number or parts.has(:stage)) { parts.push(part) }
  }

  if parts.is_empty() { [:major] } else { parts }
}

fn Target.has_skip(self) -> Bool { @wants_skip and not @parts().has(:stage) }

pub fn Target.skips(self, version: SmallVersion) -> Bool {
  @has_skip() and version.suffix is not :final | :rebuilt
}

fn Target.final_rank(self) -> Int { min(@slot(:stage).width.size - 1, 3) }

fn Target.rank(self, stage: Str) -> Int? {
  rank = @ranks[try stages.find_where(name => name == stage)]
  if @parts().has(:stage) and rank < @final_rank() { rank } else { none }
}

// The largest number that the template can make, which is the lowest max that it may have.
fn Target.ceiling(self) -> Int {
  limits = Part.all.map(part => if part == :seven { 7 } else { @slot(part).width.size - 1 })
  @pack(limits)?.max() else panic("expected the limits to fit")
}

pub fn Target.line(self, name: Str) -> Text {
  var line = "{name} "
  for at, part in @parts() {
    if at > 0 and @slot(part).follows_dot { line += "." }
    line += if part == :seven { "07" } else { "\{{part}:{@slot(part).width.text}}" }
  }

  if @has_max { line += " max={@ceiling()}" }
  if @has_skip() { line += " prereleases=skip" }
  if @parts().has(:stage) { line += " final={@final_rank()}" }
  for stage in stages {
    if @rank(stage) is some(rank) { line += " {stage}={rank}" }
  }

  line + "\n"
}

// Returns none if the target refuses the version.
pub fn Target.stamp(self, version: SmallVersion) -> List<Int>? {
  (rank, number) = match version.suffix {
    :final | :rebuilt => (@final_rank(), 0)
    :alpha => (try @rank("alpha"), 1)
    :dev => (try @rank("dev"), 1)
    :bare | :zero => (try @rank("rc"), 0)
    :rc => (try @rank("rc"), 2)
  }

  @pack([version.major, version.minor, version.patch, rank, number, 7])
}

// Takes a value for each Part.
fn Target.pack(self, values: [Int]) -> List<Int>? {
  var numbers = List<Int>()
  for part in @parts() {
    size = if part == :seven { 100 } else { @slot(part).width.size }
    if values[Int(part)] >= size { return none }
    so_far = if @slot(part).follows_dot { 0 } else { numbers.pop() else 0 }
    numbers.push(so_far * size + values[Int(part)])
  }

  numbers
}

pub fn dotted(numbers: [Int]) -> Text { numbers.map(number => "{number}").join(".") }

// What a line of the history says about one target. A stamp that's made by hand has the same value
// in each of its numbers. A high one has one number at the target's ceiling, or just over it.
pub type Record = nothing | skipped | by_hand(Small) | high(place: Small, over: Bit)

pub data Line { version: SmallVersion, records: [Record; 2] }

pub data World { targets: [Target; 2], lines: List<Line> } where lines.size <= 8

// A release that shipped to a target. Its stamp is none if it's unknown.
pub data Shipped { version: SmallVersion, stamp: List<Int>? }

pub const target_names: List<Text> = ["first", "second"]

fn Target.stamp_by_hand(self, value: Int) -> List<Int> {
  List.filled(1 + @parts()[1..].count(part => @slot(part).follows_dot), value)
}

fn Target.high_stamp(self, place: Small, over: Bit) -> List<Int> {
  var numbers = @stamp_by_hand(0)
  numbers[place % numbers.size] = @ceiling() + over
  numbers
}

pub fn World.targets_file(self) -> Text {
  @targets[0].line(target_names[0]) + @targets[1].line(target_names[1])
}

pub fn World.history_file(self) -> Text {
  var text = ""
  for line in @lines {
    text += line.version.written()
    for at, name in target_names {
      text += match line.records[at] {
        :nothing => ""
        :skipped => " {name}=-"
        :by_hand(value) => " {name}={dotted(@targets[at].stamp_by_hand(value))}"
        :high(place, over) => " {name}={dotted(@targets[at].high_stamp(place, over))}"
      }
    }

    text += "\n"
  }

  text
}

// What has to be added to a command for it to approve anything against this history.
pub fn World.first_flag(self) -> Text {
  if @lines.is_empty() { " --first" } else { "" }
}

// Returns none if a stamp that's needed is refused.
pub fn World.frozen_file(self, only: Bit?) -> Text? {
  var text = ""
  for index, written in @history_file().lines() {
    line = @lines[index]
    text += written
    for at, name in target_names {
      if (only else at) != at or line.records[at] != :nothing { continue }
      if @targets[at].skips(line.version) {
        text += " {name}=-"
      } else {
        text += " {name}={dotted(try @targets[at].stamp(line.version))}"
      }
    }

    text += "\n"
  }

  text
}

// The history once each entry that doesn't mention the target has been marked as unshipped.
pub fn World.unshipped_file(self, at: Int) -> Text {
  var text = ""
  for index, written in @history_file().lines() {
    is_mentioned = @lines[index].records[at] != :nothing
    text += if is_mentioned { "{written}\n" } else { "{written} {target_names[at]}=-\n" }
  }

  text
}

// The same world, in which the target has had only the releases that have a stamp recorded for it.
pub fn World.with_unshipped(self, at: Int) -> World {
  var marked = @lines
  for edit line in marked {
    if line.records[at] == :nothing { line.records[at] = :skipped }
  }

  World { targets: @targets, lines: marked }
}

pub fn World.shipped_to(self, at: Int) -> List<Shipped> {
  @lines.filter_map(line => match line.records[at] {
    :nothing if @targets[at].skips(line.version) => none
    :nothing => some(Shipped { version: line.version, stamp: @targets[at].stamp(line.version) })
    :skipped => none
    :by_hand(value) =>
      some(Shipped { version: line.version, stamp: @targets[at].stamp_by_hand(value) })
    :high(place, over) =>
      some(Shipped { version: line.version, stamp: @targets[at].high_stamp(place, over) })
  })
}

pub fn World.approved_stamp(self, at: Int, version: SmallVersion) -> List<Int>? {
  stamp = try @targets[at].stamp(version)
  for past in @shipped_to(at) {
    shipped = try past.stamp
    is_above = past.version.position() < version.position() and shipped < stamp
    is_below = past.version.position() > version.position() and shipped > stamp
    if not is_above and not is_below { return none }
  }

  stamp
}

// Each release that shipped with the stamp, as the first such line spells it.
pub fn World.shipped_as(self, at: Int, stamp: List<Int>) -> List<Text> {
  @reported(at).filter(past => past.stamp == stamp).map(past => past.version.written())
}

pub fn World.release_count(self, at: Int) -> Int {
  Set.of(@shipped_to(at).map(past => past.version.position())).size
}

// Of a release's lines that have the same stamp, or none, an audit reports the first.
fn World.reported(self, at: Int) -> List<Shipped> {
  var kept = List<Shipped>()
  for past in @shipped_to(at) {
    place = past.version.position()
    if not kept.any(first => first.version.position() == place and first.stamp == past.stamp) {
      kept.push(past)
    }
  }

  kept
}

// The lines that an audit prints for its faults, sorted, and without the reasons for refusals.
pub fn World.faults(self, at: Int) -> List<Text> {
  var faults = List<Text>()
  for a in @reported(at) {
    low = a.stamp else {
      faults.push("refused: {a.version.written()}")
      continue
    }

    if @targets[at].has_max and low.any(number => number > @targets[at].ceiling()) {
      faults.push("refused: {a.version.written()}")
    }

    for b in @reported(at) {
      high = b.stamp else continue
      if a.version.position() >= b.version.position() { continue }
      (earlier, later) = (a.version.written(), b.version.written())
      if low == high {
        faults.push("collision: {earlier} and {later} are both {dotted(low)}")
      }

      if low > high {
        faults.push(
          "reversed: {earlier} is before {later}, but {dotted(low)} is above {dotted(high)}"
        )
      }
    }
  }

  faults.sorted()
}

// The line that an audit prints if nothing more fits, or a recorded stamp is in the way.
pub fn World.blocked_line(self, at: Int) -> Text? {
  target = @targets[at]
  shipped = @shipped_to(at)
  latest = (try shipped.max_by(past => past.version.position())).version
  patch = latest.patch + if latest.suffix is :final | :rebuilt { 1 } else { 0 }
  candidates = [
    [latest.major, latest.minor, patch],
    [latest.major, latest.minor + 1, 0],
    [latest.major + 1, 0, 0],
  ]
  stamped = candidates.filter_map(core => {
    some((core, try target.pack([core[0], core[1], core[2], target.final_rank(), 0, 7])))
  })

  (next, stamp) = stamped.first()
    else return "blocked: no version after {latest.written().cut('+').0} fits the template"

  var line: Text? = none, highest = List<Int>()
  for past in shipped {
    recorded = past.stamp else continue
    if past.stamp != target.stamp(past.version) and recorded >= stamp and recorded > highest {
      highest = recorded
      line = "blocked: the next version, {dotted(next)}, "
        + "would be {dotted(stamp)}, which isn't above {dotted(recorded)}, "
        + "recorded for {past.version.written()}"
    }
  }

  line
}

// How each row of an audit's table starts: its field, limit, highest value and room.
pub fn World.room_rows(self, at: Int) -> List<Text> {
  target = @targets[at]
  target.parts().filter(part => part != :seven).map(part => {
    limit = target.slot(part).width.size - 1
    if part == :stage {
      free = List
        .filled_by(target.final_rank(), rank => rank)
        .count(rank => stages.all(stage => target.rank(stage) != rank))
      return "stage {limit} {target.final_rank()} {free}"
    }

    highest = @shipped_to(at).map(past => value_in(past.version, part)).max() else 0
    left = if highest > limit { "over by {highest - limit}" } else { "{limit - highest}" }
    "{part} {limit} {highest} {left}"
  })
}

fn value_in(version: SmallVersion, part: Part) -> Int {
  match part {
    :major => version.major
    :minor => version.minor
    :patch => version.patch
    :number => if version.suffix == :rc {
      2
    } else if version.suffix is :alpha | :dev {
      1
    } else {
      0
    }
    :stage | :seven => panic("releases don't use up this field")
  }
}

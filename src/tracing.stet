// Searches a history for the releases that shipped with a stamp.
import ./history { HistoryLine, Standing }
import ./stamps { Stamp }
import ./targets { Target }
import ./versions { Version, are_one_release }

// Each release comes in the order and spelling of its first line that has the stamp.
pub fn shipped_with(target: Target, stamp: Stamp, past: [HistoryLine]) -> List<Version> {
  // Every release that shipped with the stamp is named, and no other.
  claim every line in past {
    if line.standing(target) == :known(:shipped(stamp)) {
      any named in result { are_one_release(named, line.version) }
    }
  }

  claim every named in result {
    any line in past {
      line.version == named and line.standing(target) == :known(:shipped(stamp))
    }
  }

  // None is named twice.
  claim every j in 0..result.size {
    every i in 0..j { not are_one_release(result[i], result[j]) }
  }

  wanted = Standing.known(:shipped(stamp))
  var found = List<Version>(), seen = Set<Version>()
  for at, line in past {
    invariant every earlier in past[..at] {
      if earlier.standing(target) == wanted { seen.has(earlier.version.without_build()) }
    }

    invariant every key: Version {
      seen.has(key) == any named in found { named.without_build() == key }
    }

    if line.standing(target) != wanted { continue }
    if seen.add(line.version.without_build()) { found.push(line.version) }
  }

  found
}

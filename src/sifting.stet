// Picks out the scores that disagree too much to be believed, one at a time.
import ./collection { Collection, Entry }
import ./disagreement { Disagreement }
import ./scale { Scale }

pub const reason = "sifted"

const most_sifted = 20
const most_surprise = 4.0  // In standard errors, as is the tie's margin.
const tie_margin = 1e-6

// Why a score that's beyond the limit was left in use.
pub table Stop | sentence: Str {
  too_many     | "Sifting stopped after 20 scores."
  tie          | "Sifting stopped at a tie."
}

pub data Sifted { lines: Set<Size> = Set(), stop: Stop? = none }

type Step = remove(worst: Disagreement, runner_up: Disagreement?) | finish(Stop?)

// A score that's the only link to a machine is never judged, so the group stays in one piece.
pub fn sift(take scale: Scale) -> Sifted {
  var lines = Set<Size>(), count = 0
  loop {
    match next_step(disagreement.all(scale), count) {
      :finish(stop) => return Sifted { lines, stop }
      :remove(worst, runner_up) => {
        var group = copy scale.group
        removed = remove_with_copies(edit group, worst)
        scale = Scale(group, scale.reference)

        // Two scores that only check each other tie exactly, but if they're wild enough, rounding
        // can put them further apart than the margin.
        if runner_up is some(other) and not can_still_check(scale, other) {
          return Sifted { lines, stop: :tie }
        }

        lines.extend(removed)
        count += 1
      }
    }
  }
}

// `count` is how many have been sifted so far, not counting copies.
fn next_step(found: [Disagreement], count: Int) -> Step {
  // Only a score that's beyond 4 and clearly the worst is sifted, and never a 21st.
  claim if are_finite(found) and result is :remove(worst, _) {
    count < 20 and worst.surprise > 4.0 and stands_out(worst, found)
  }

  // Sifting ends without a word just when no score is beyond 4.
  claim if are_finite(found) {
    (result is :finish(none)) == every one in found { one.surprise <= 4.0 }
  }

  claim if result is :finish(some(stop)) { (stop is :too_many) == (count >= 20) }
  claim if are_finite(found) and result is :finish(some(:tie)) {
    any worst in found, other in found {
      (every one in found { one.surprise <= worst.surprise })
        and other.line != worst.line
        and worst.surprise - other.surprise <= 1e-6
    }
  }

  worst = found.max_by(one => one.surprise) else return :finish(none)
  if worst.surprise <= most_surprise { return :finish(none) }
  if count >= most_sifted { return :finish(:too_many) }

  runner_up = found.filter(one => one.line != worst.line).max_by(one => one.surprise)
  if runner_up is some(other) and worst.surprise - other.surprise <= tie_margin {
    return :finish(:tie)
  }

  :remove(worst, runner_up)
}

spec fn are_finite(found: [Disagreement]) -> Bool {
  every one in found { one.surprise.is_finite() }
}

spec fn stands_out(worst: Disagreement, found: [Disagreement]) -> Bool {
  (any one in found { identical(one, worst) }) and every other in found {
    other.line == worst.line or worst.surprise - other.surprise > 1e-6
  }
}

fn can_still_check(scale: Scale, found: Disagreement) -> Bool {
  disagreement.can_check(scale, scale.group.entries[find_entry(scale.group, found)])
}

// Returns the lines of the runs that it removes.
fn remove_with_copies(edit group: Collection, worst: Disagreement) -> List<Size> {
  at = find_entry(group, worst)
  entry = group.entries.remove(at)
  log = entry.runs.first_where(run => run.line == worst.line)?.log else panic("it's in this entry")
  kept = entry.runs.filter(run => run.log != log)
  if not kept.is_empty() { group.entries.insert(at, Entry { ..entry, runs: kept }) }
  entry.runs.filter(run => run.log == log).map(run => run.line)
}

fn find_entry(group: Collection, found: Disagreement) -> Size {
  group.entries.find_where(
    entry => entry.machine == found.machine and entry.benchmark == found.benchmark
  ) else panic("it was found in this group")
}

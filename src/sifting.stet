// Picks out the scores that disagree too much to be believed, one at a time.
import ./collection { Collection, Entry }
import ./disagreement { Disagreement }
import ./scale { Scale }

pub const reason = "sifted"

const most_sifted = 20
const most_surprise = 4.0  // In standard errors, as is the tie's margin.
const tie_margin = 1e-6

// Why a score that's beyond the limit was left in use.
pub table Stop | sentence: Str {
  too_many     | "Sifting stopped after 20 scores."
  tie          | "Sifting stopped at a tie."
}

pub data Sifted { lines: Set<Size> = Set(), stop: Stop? = none }

type Step = remove(Disagreement) | finish(Stop?)

// A score that's the only link to a machine is never judged, so the group stays in one piece.
pub fn sift(take scale: Scale) -> Sifted {
  var lines = Set<Size>(), count = 0
  loop {
    match next_step(disagreement.all(scale), count) {
      :finish(stop) => return Sifted { lines, stop }
      :remove(worst) => {
        var group = copy scale.group
        lines.extend(remove_with_copies(edit group, worst))
        scale = Scale(group, scale.reference)
        count += 1
      }
    }
  }
}

// `count` is how many have been sifted so far, not counting copies.
fn next_step(found: [Disagreement], count: Int) -> Step {
  top = found.find_max_by(one => one.surprise) else return :finish(none)
  worst = found[top]
  if worst.surprise <= most_surprise { return :finish(none) }
  if count >= most_sifted { return :finish(:too_many) }

  for at, other in found {
    if at != top and worst.surprise - other.surprise <= tie_margin { return :finish(:tie) }
  }

  :remove(worst)
}

// Returns the lines of the runs that it removes.
fn remove_with_copies(edit group: Collection, worst: Disagreement) -> List<Size> {
  at = group.entries.find_where(entry => entry.runs.any(run => run.line == worst.line))
    else panic("it was found in this group")
  entry = group.entries.remove(at)
  log = entry.runs.first_where(run => run.line == worst.line)?.log else panic("it's in this entry")
  kept = entry.runs.filter(run => run.log != log)
  if not kept.is_empty() { group.entries.insert(at, Entry { ..entry, runs: kept }) }
  entry.runs.filter(run => run.log == log).map(run => run.line)
}

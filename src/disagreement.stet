// Finds the scores that are furthest from what all the other scores predict.
import ./collection { Entry, Run }
import ./scale { Scale, scatter_of }
import ./wording

const most_listed = 5

// A miss of up to 1% could be the rounding of a published score. The little extra keeps the fit's
// own rounding from deciding about a miss of exactly 1%, such as 101 against 100.
const least_miss = F64(1.01).ln() + 1e-7

// An entry whose leverage is this near to 1 is the only link between two parts of the network.
const only_link_tolerance = 1e-7

pub data Disagreement {
  machine: Size,
  benchmark: Size,
  line: Size,
  miss: F64,      // The logarithm of how much faster the score is than a fit without it predicts.
  surprise: F64,  // The size of that miss, in that fit's standard errors.
}

// Returns every score that's more than 1% off, with one for each set of copies.
pub fn all(scale: Scale) -> List<Disagreement> {
  var judged = scale.group.entries.flat_map(entry => judge(scale, entry))
  judged.retain(found => is_notable(found.miss))
  judged
}

// The order is by surprise, since a large miss means little where the prediction was loose.
pub fn worst(scale: Scale) -> List<Disagreement> {
  var listed = all(scale)

  // The scores round a lone loop are equally surprising, and rounding keeps those in order.
  listed.sort_by(found => -found.surprise.round_to(6))
  listed.truncate(most_listed)
  listed
}

pub fn is_notable(miss: F64) -> Bool { miss.abs() >= least_miss }

pub fn Disagreement.describe(self) -> Text {
  "{wording.faster_or_slower(@miss)} than the other scores predict"
}

pub fn can_check(scale: Scale, entry: Entry) -> Bool {
  not is_unchecked(entry, scale.leverage(entry))
}

fn is_unchecked(entry: Entry, leverage: F64) -> Bool {
  1.0 - leverage < only_link_tolerance and entry.runs.all(run => run.log == entry.runs[0].log)
}

// Judges each of an entry's runs, along with any copies of it, which mustn't vouch for it. An
// entry's leverage is how far its fitted value follows it, which gives the fit without those runs
// with no need to solve again.
fn judge(scale: Scale, entry: Entry) -> List<Disagreement> {
  (mean, fitted, leverage) = (entry.mean_log(), scale.fitted(entry), scale.leverage(entry))
  (misfit, slack, spread) = (mean - fitted, 1.0 - leverage, entry.spread())
  distinct = entry.runs.chunks_by(run => run.log)
  if is_unchecked(entry, leverage) { return [] }

  distinct.map(copies => {
    run = copies[0]
    (miss, variance, scatter) = if distinct.size == 1 {
      squares = scale.squares - misfit.powi(2) / slack
      (misfit / slack, 1.0 / slack, scatter_of(squares, scale.cross_checks - 1))
    } else {
      (shift_in_mean, shift_in_spread) = shifts_without(copies, entry, mean, spread)
      squares =
        scale.squares + shift_in_mean * (2.0 * misfit + slack * shift_in_mean) + shift_in_spread
      predicted = fitted + leverage * shift_in_mean
      (run.log - predicted, 1.0 + leverage, scatter_of(squares, scale.cross_checks))
    }

    Disagreement {
      machine: entry.machine,
      benchmark: entry.benchmark,
      line: run.line,
      miss,
      surprise: miss.abs() / (scatter * variance.sqrt()),
    }
  })
}

// How an entry's mean and spread change when these copies are left out. Subtracting most of the
// runs would magnify the rounding, so then the rest are added up afresh. That's at most once an
// entry.
fn shifts_without(copies: [Run], entry: Entry, mean: F64, spread: F64) -> (F64, F64) {
  others = entry.runs.size - copies.size
  if copies.size > others {
    rest = Entry { ..entry, runs: entry.runs.filter(run => run.log != copies[0].log) }
    return (rest.mean_log() - mean, rest.spread() - spread)
  }

  (distance, odds) = (mean - copies[0].log, F64(copies.size) / F64(others))
  (distance * odds, (spread - distance.powi(2)) * odds - (distance * odds).powi(2))
}

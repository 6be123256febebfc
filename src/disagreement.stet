// Finds the scores that are furthest from what all the other scores predict.
import ./collection { Entry }
import ./scale { Scale, scatter_of }
import ./wording

const most_listed = 5

// A miss of up to 1% could be the rounding of a published score. The little extra keeps the fit's
// own rounding from deciding about a miss of exactly 1%, such as 101 against 100.
const least_miss = F64(1.01).ln() + 1e-7

// An entry whose leverage is this near to 1 is the only link between two parts of the network.
const only_link_tolerance = 1e-7

pub data Disagreement {
  machine: Size,
  benchmark: Size,
  line: Size,
  miss: F64,      // The logarithm of how much faster the score is than a fit without it predicts.
  surprise: F64,  // The size of that miss, in that fit's standard errors.
}

// The order is by surprise, since a large miss means little where the prediction was loose.
pub fn worst(scale: Scale) -> List<Disagreement> {
  var all = scale.group.entries.flat_map(entry => judge(scale, entry))
  all.retain(found => found.miss.abs() >= least_miss)

  // The scores round a lone loop are equally surprising, and rounding keeps those in order.
  all.sort_by(found => -found.surprise.round_to(6))
  all.truncate(most_listed)
  all
}

pub fn Disagreement.describe(self) -> Text {
  direction = if @miss > 0.0 { "faster" } else { "slower" }
  "{wording.times(@miss.abs())} {direction} than the other scores predict"
}

// Judges each of an entry's runs, along with any copies of it, which mustn't vouch for it. An
// entry's leverage is how far its fitted value follows it, which gives the fit without those runs
// with no need to solve again.
fn judge(scale: Scale, entry: Entry) -> List<Disagreement> {
  (mean, fitted, leverage) = (entry.mean_log(), scale.fitted(entry), scale.leverage(entry))
  (misfit, slack) = (mean - fitted, 1.0 - leverage)
  distinct = entry.runs.chunks_by(run => run.log)
  if distinct.size == 1 and slack < only_link_tolerance { return [] }  // Nothing can check it.

  distinct.map(copies => {
    (run, others) = (copies[0], entry.runs.size - copies.size)
    (miss, variance, scatter) = if others == 0 {
      squares = scale.squares - misfit.powi(2) / slack
      (misfit / slack, 1.0 / slack, scatter_of(squares, scale.cross_checks - 1))
    } else {
      shift_in_mean = (mean - run.log) * F64(copies.size) / F64(others)
      squares = scale.squares + shift_in_mean * (2.0 * misfit + slack * shift_in_mean)
      predicted = fitted + leverage * shift_in_mean
      (run.log - predicted, 1.0 + leverage, scatter_of(squares, scale.cross_checks))
    }

    Disagreement {
      machine: entry.machine,
      benchmark: entry.benchmark,
      line: run.line,
      miss,
      surprise: miss.abs() / (scatter * variance.sqrt()),
    }
  })
}

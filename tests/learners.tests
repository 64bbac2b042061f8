// Learners and options that tests start from, and a check of what one has learned.
import random
import routes { Learner, Options, TripCount }
import ./networks { readme_network }
import ./sender { report_failures }

pub const no_revisits = Options { keeps_exploring: false }

// On README.md's network, with just enough totals to estimate every path.
pub fn taught(options: Options = no_revisits) -> Learner {
  var learner = readme_network().learner(options)
  learner.report(["north", "old"], 40.0)
  learner.report(["south", "old"], 34.0)
  learner.report(["north", "new"], 30.0)
  learner
}

// The same, with only `new` resting. `south` has one strike.
pub fn with_new_resting(options: Options = no_revisits) -> Learner {
  var learner = taught(options)
  report_failures(edit learner, ["south", "new"], 2)
  expect learner.resting_steps().is_empty()

  learner.report(["south", "old"], 34.0)
  learner.report_failure(["south", "new"])
  expect learner.resting_steps() == ["new"]

  // The step that's resting explains these, so `south` gets no strike.
  report_failures(edit learner, ["south", "new"], 3)
  expect learner.resting_steps() == ["new"]
  learner
}

// The limits are small, so that a short run reaches them.
pub fn random_options(edit rng: random.Rng, batch_size: TripCount?) -> Options {
  Options {
    min_trips: rng.between(1, 4),
    keeps_exploring: rng.chance(0.5),
    strikes_to_rest: rng.between(1, 3),
    longest_wait: rng.between(1, 9),
    batch_size,
  }
}

// Whether a path has this estimate, to within rounding.
pub fn has_estimate(learner: Learner, path: [Text], total: F64, evidence: F64) -> Bool {
  learner.estimate(path) is some(estimate)
    and estimate.total.is_near(total, 1e-9)
    and estimate.evidence.is_near(evidence, 1e-9)
}

// Helpers that several files of tests share.

import calibrator { Fit, Problem }

// What a retrain or a refit says when it fails, or none if it succeeds.
pub fn problem_of(call: fn() -> Fit fails Problem) -> Text? {
  _ = call() catch problem { return "{problem}" }
  none
}

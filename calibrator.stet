// Turns a model's raw scores into probabilities, when the true outcomes arrive late.

pub module

import ./isotonic

pub type Score = isotonic.Score
pub type Probability = isotonic.Probability
pub type Outcome = isotonic.Outcome
pub type Curve = isotonic.Curve
pub type Step = isotonic.Step

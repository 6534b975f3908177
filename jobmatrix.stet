// Writes a list of jobs as short matrices of axes, exclusions and additions that expand to exactly
// those jobs.

pub module

import ./model/matrix

pub type Value = matrix.Value
pub type Settings = matrix.Settings
pub type Matrix = matrix.Matrix

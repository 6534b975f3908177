// Writes a list of jobs as short matrices of axes, exclusions and additions that expand to exactly
// those jobs.

pub module

import ./model/matrix
import ./model/yaml

pub type Value = matrix.Value
pub type Settings = matrix.Settings
pub type Matrix = matrix.Matrix

// Returns one matrix as a YAML document, whose only key is "matrix".
export fn to_yaml(one: Matrix) -> Text { yaml.document(one) }

// How far a repair has got. `tone` is the class that colors its badge.
pub table Stage    | label: Str         | tone: Literal | is_open: Bool {
  needs_trial      | "Needs a trial"    | "neutral"     | true
  trial_differs    | "Trial differs"    | "warning"     | true
  needs_approval   | "Needs approval"   | "hue-1"       | true
  approved         | "Approved"         | "hue-4"       | true
  running          | "Running"          | "hue-3"       | true
  mismatch         | "Mismatch"         | "danger"      | true
  needs_correcting | "Needs correcting" | "warning"     | true
  explained        | "Explained"        | "success"     | false
  corrected        | "Corrected"        | "success"     | false
  done             | "Done"             | "success"     | false
  withdrawn        | "Withdrawn"        | "neutral"     | false
}

// How far a repair has got. `tone` is the class that colors its badge.
pub table Stage  | label: Str       | tone: Literal {
  needs_trial    | "Needs a trial"  | "neutral"
  trial_differs  | "Trial differs"  | "warning"
  needs_approval | "Needs approval" | "hue-1"
  approved       | "Approved"       | "hue-2"
  running        | "Running"        | "hue-3"
  mismatch       | "Mismatch"       | "danger"
  explained      | "Explained"      | "success"
  done           | "Done"           | "success"
  withdrawn      | "Withdrawn"      | "neutral"
}

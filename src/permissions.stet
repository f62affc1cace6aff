// Who may take each step of a repair, and when. The page asks this too, so it offers just what the
// server would allow.
import ./repair { Repair }

pub type Step = revise | record_trial

// Returns why this person can't take the step now, or none if they can.
pub fn refusal(user_id: Str, _rank: Int, repair: Repair, step: Step) -> Str? {
  wrong_person(step, is_author: repair.author_id == user_id)
}

// The first row that matches wins.
table wrong_person(step: Step, is_author: Bool) -> Str? {
  :revise       | false => "Only its author can edit a repair."
  :record_trial | true  => "Someone other than its author has to try a repair."
  _             | _     => none
}

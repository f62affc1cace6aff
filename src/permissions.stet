// Who may take each step of a repair, and when. The page asks this too, so it offers just what the
// server would allow.
import ../share/stages { Stage }
import ./repair { Repair }
import ./roles { Role }

pub type Step = revise | record_trial | approve | take_back_approval

// Returns why this person can't take the step now, or none if they can.
pub fn refusal(user_id: Str, rank: Int, repair: Repair, step: Step) -> Str? {
  is_author = repair.author_id == user_id
  wrong_person(step, is_author, is_lead: rank >= Role.lead.rank())
    else wrong_time(step, repair.stage())
}

// In both tables, the first row that matches wins.
table wrong_person(step: Step, is_author: Bool, is_lead: Bool) -> Str? {
  :revise             | false | _     => "Only its author can edit a repair."
  :record_trial       | true  | _     => "Someone other than its author has to try a repair."
  :approve            | _     | false => "Only a lead can approve a repair."
  :approve            | true  | _     => "Another lead has to approve your own repair."
  :take_back_approval | _     | false => "Only a lead can take back an approval."
  _                   | _     | _     => none
}

table wrong_time(step: Step, stage: Stage) -> Str? {
  :approve                  | :needs_trial   => "This version hasn't been tried yet."
  :approve                  | :trial_differs => "The trial's counts aren't the expected ones."
  :approve or :record_trial | :approved      => "It has already been approved."
  :take_back_approval       | :approved      => none
  :take_back_approval       | _              => "It isn't approved."
  _                         | _              => none
}

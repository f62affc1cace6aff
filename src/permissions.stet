// Who may take each step of a repair, and when. The page asks this too, so it offers just what the
// server would allow.
import ../share/counts
import ../share/stages { Stage }
import ./repair { Hold, Repair }
import ./roles { Role }

pub type Step =
  | revise
  | record_trial
  | approve
  | take_back_approval
  | start_run
  | call_off_run
  | record_run
  | explain
  | withdraw
  | comment

// Returns why this person can't take the step now, or none if they can. `holds` are those on the
// repair's tables.
pub fn refusal(user_id: Str, rank: Int, repair: Repair, holds: [Hold], step: Step) -> Text? {
  // The saved rules would all hold if every step were refused, so this claims when one is allowed.
  claim if step is :approve {
    (result is none)
      == (rank >= Role.lead.rank()
        and user_id != repair.author_id
        and holds.is_empty()
        and awaits_approval(repair))
  }

  // Nothing keeps the author from saying what a run really did, not even a hold.
  claim if step is :record_run
      and user_id == repair.author_id
      and repair.start is not none
      and repair.run is none
      and repair.withdrawal is none {
    result is none
  }

  // No table is stuck on hold because an author has left, since any lead can explain it.
  claim if step is :explain and rank >= Role.lead.rank() and not repair.unexplained().is_empty() {
    result is none
  }

  (is_author, is_lead) = (repair.author_id == user_id, rank >= Role.lead.rank())
  if wrong_person(step, is_author, is_lead) is some(reason) { return reason }
  if wrong_time(step, repair.stage()) is some(reason) { return reason }
  if step is :approve | :start_run and holds.first() is some(hold) {
    return "{hold.table} is on hold until the mismatch in repair #{hold.number} is explained."
  }

  none
}

spec fn awaits_approval(repair: Repair) -> Bool {
  repair.approval is none
    and repair.start is none
    and repair.run is none
    and repair.withdrawal is none
    and repair.trial is some(trial)
    and trial.by != repair.author_id
    and counts.agree(repair.plan.expected, trial.counts)
}

// In both tables, the first row that matches wins.
table wrong_person(step: Step, is_author: Bool, is_lead: Bool) -> Str? {
  :revise                      | false | _     => "Only its author can edit a repair."
  :record_trial                | true  | _     => "Someone other than its author has to try a repair."
  :approve                     | _     | false => "Only a lead can approve a repair."
  :approve                     | true  | _     => "Another lead has to approve your own repair."
  :take_back_approval          | _     | false => "Only a lead can take back an approval."
  :start_run                   | false | _     => "Only its author can start a repair's run."
  :call_off_run or :record_run | false | false => "Only its author or a lead can do that."
  :explain or :withdraw        | false | false => "Only its author or a lead can do that."
  _                            | _     | _     => none
}

table wrong_time(step: Step, stage: Stage) -> Str? {
  :comment                          | _                                => none
  _                                 | :withdrawn                       => "It has been withdrawn."
  :explain                          | :mismatch                        => none
  :explain                          | _                                => "It has no mismatch left to explain."
  _                                 | :mismatch or :explained or :done => "It has already been run."
  :call_off_run or :record_run      | :running                         => none
  :call_off_run or :record_run      | _                                => "Its run hasn't been started."
  _                                 | :running                         => "Its run has already started."
  :start_run or :take_back_approval | :approved                        => none
  :start_run or :take_back_approval | _                                => "It isn't approved."
  :approve or :record_trial         | :approved                        => "It has already been approved."
  :approve                          | :needs_trial                     => "This version hasn't been tried yet."
  :approve                          | :trial_differs                   => "The trial's counts aren't the expected ones."
  _                                 | _                                => none
}

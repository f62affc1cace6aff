// Who may take each step of a repair, and when. The page asks this too, so it offers just what the
// server would allow.
import server/members { Member }
import ../share/counts { TableName }
import ../share/stages { Stage }
import ./repair { Obstacles, Repair }
import ./roles { Role }

pub type Step =
  | revise
  | record_trial
  | approve
  | take_back_approval
  | start_run
  | call_off_run
  | record_run
  | explain
  | decide   // Accept an explanation, or send it back.
  | correct  // Write up a correction of it.
  | hand_over
  | withdraw
  | comment

// ## Why a step is refused

// Returns why this person can't take the step now, or none if they can. If there are several
// reasons, the order of the tests picks the message: who they are, then the repair's stage, then
// whether there's anything to act on, and last the other repairs. So nobody is told to wait for a
// hold when they couldn't take the step anyway.
pub fn refusal(user_id: Str, rank: Int, repair: Repair, obstacles: Obstacles, step: Step) -> Text? {
  // The saved rules would all hold if every step were refused, so this claims when one is allowed.
  claim (result is none) == is_allowed(user_id, rank, repair, standing_of(obstacles), step)

  // Nothing keeps the author from saying what a run really did, not even a hold.
  claim if step is :record_run
      and user_id == repair.author_id
      and repair.start is not none
      and repair.run is none
      and repair.withdrawal is none {
    result is none
  }

  // A mismatch can be explained even if its author has left.
  claim if step is :explain and rank >= Role.lead.rank() and not repair.unexplained().is_empty() {
    result is none
  }

  refusal_by_itself(user_id, rank, repair, step) else refusal_by_others(obstacles, step)
}

// The reasons that lie in the repair itself.
pub fn refusal_by_itself(user_id: Str, rank: Int, repair: Repair, step: Step) -> Text? {
  (is_author, is_lead) = (repair.author_id == user_id, rank >= Role.lead.rank())
  if wrong_person(step, is_author, is_lead, repair.was_written_by(user_id)) is some(reason) {
    return reason
  }

  if wrong_time(step, repair.stage(), repair.trial is not none) is some(reason) { return reason }
  match step {
    :correct if repair.uncorrected().is_empty() => "None of its tables awaits a correction."
    :decide if not has_any_to_decide(user_id, repair) =>
      "No explanation by someone else is waiting."
    else => none
  }
}

// Other repairs stop only these steps. For the rest, `refusal_by_itself` is the whole answer.
pub fn Step.waits_for_others(self) -> Bool { self is :approve | :start_run }

fn refusal_by_others(obstacles: Obstacles, step: Step) -> Text? {
  if not step.waits_for_others() { return none }
  if obstacles.holds.first() is some(hold) {
    return match hold.awaits {
      :explanation =>
        "{hold.table} is on hold until the mismatch in repair #{hold.number} is explained."
      :correction => "{hold.table} is on hold, and awaits a correction of repair #{hold.number}."
    }
  }

  if obstacles.unawaited_by is some(original) {
    return "Repair #{original} awaits no correction in any table that this one lists."
  }

  // It can be approved meanwhile, in case that run is called off.
  if step is :start_run and obstacles.running_correction is some(other) {
    return "Repair #{other}, another correction of the same repair, is running."
  }

  none
}

// In both tables, the first row that matches wins.
table wrong_person(step: Step, is_author: Bool, is_lead: Bool, is_writer: Bool) -> Str? {
  :revise                              | false | _     | _    => "Only its author can edit a repair."
  :record_trial                        | true  | _     | _    => "Someone other than its author has to try a repair."
  :approve                             | _     | false | _    => "Only a lead can approve a repair."
  :approve                             | true  | _     | _    => "Another lead has to approve your own repair."
  :take_back_approval                  | _     | false | _    => "Only a lead can take back an approval."
  :hand_over                           | _     | false | _    => "Only a lead can hand a repair over."
  :start_run                           | false | _     | _    => "Only its author can start a repair's run."
  :call_off_run or :record_run         | false | false | _    => "Only its author or a lead can do that."
  :explain or :withdraw                | false | false | _    => "Only its author or a lead can do that."
  :decide                              | _     | false | _    => "Only a lead can decide on an explanation."
  :decide                              | true  | _     | _    => "Another lead has to decide, since it's your own repair."
  :record_trial or :approve or :decide | _     | _     | true => "You wrote a version of this repair, so someone else has to do that."
  _                                    | _     | _     | _    => none
}

table wrong_time(step: Step, stage: Stage, has_trial: Bool) -> Str? {
  :comment or :correct              | _                                 | _     => none
  _                                 | :withdrawn                        | _     => "It has been withdrawn."
  :explain or :decide               | :mismatch or :needs_correcting    | _     => none
  :explain or :decide               | _                                 | _     => "It has no mismatch left to explain."
  _                                 | :mismatch or :needs_correcting    | _     => "It has already been run."
  _                                 | :explained or :corrected or :done | _     => "It has already been run."
  :call_off_run or :record_run      | :running                          | _     => none
  :call_off_run or :record_run      | _                                 | _     => "Its run hasn't been started."
  _                                 | :running                          | _     => "Its run has already started."
  :start_run or :take_back_approval | :approved                         | _     => none
  :start_run or :take_back_approval | _                                 | _     => "It isn't approved."
  :approve or :record_trial         | :approved                         | _     => "It has already been approved."
  :approve                          | :needs_trial                      | false => "This version hasn't been tried yet."
  :approve                          | :needs_trial                      | true  => "Its latest trial is by its author, so someone else has to try it."
  :approve                          | :trial_differs                    | _     => "The trial's counts aren't the expected ones."
  _                                 | _                                 | _     => none
}

fn has_any_to_decide(user_id: Str, repair: Repair) -> Bool {
  repair.run is some(run)
    and run.offers.any((table, _) => is_theirs_to_decide(user_id, repair, table))
}

// Someone who may take the step `:decide` may take it on just these tables.
pub fn is_theirs_to_decide(user_id: Str, repair: Repair, table: TableName) -> Bool {
  repair.waiting_on(table) is some(offer) and offer.by != user_id
}

// Returns why the repair can't be handed to this account, or none if it can.
pub fn refusal_to_receive(member: Member?, repair: Repair) -> Text? {
  claim (result is none) == may_receive(member, repair)

  absent = "Pick someone who has joined and isn't disabled."
  person = member else return absent
  if person.invited or person.disabled { return absent }
  if person.id == repair.author_id { return "They already have this repair." }

  // The approval would stand, and the repair would then run on its author's own word.
  approval = try repair.approval
  advice = "so it can't be theirs. Pick someone else, or take back the approval."
  if approval.by == person.id { return "They approved it, {advice}" }
  if repair.trial?.by == person.id { return "They tried it, {advice}" }
  none
}

// ## When a step is allowed
// The code above is proved to agree with these, so they're kept apart from it.

pub spec fn may_receive(member: Member?, repair: Repair) -> Bool {
  member is some(it)
    and not (it.invited or it.disabled or it.id == repair.author_id)
    and (repair.approval is none or (repair.approval?.by != it.id and repair.trial?.by != it.id))
}

// How a repair stands with the others. The last two are only ever true of a correction.
pub spec data Standing { is_held: Bool, is_unawaited: Bool, has_running_rival: Bool }

pub spec fn standing_of(obstacles: Obstacles) -> Standing {
  Standing {
    is_held: not obstacles.holds.is_empty(),
    is_unawaited: obstacles.unawaited_by is not none,
    has_running_rival: obstacles.running_correction is not none,
  }
}

// NOTES.md's table and rules, in terms of what's saved and not of a repair's stage.
pub spec fn is_allowed(
  user_id: Str,
  rank: Int,
  repair: Repair,
  standing: Standing,
  step: Step,
) -> Bool {
  (is_author, is_lead) = (user_id == repair.author_id, rank >= Role.lead.rank())
  is_own = is_own_repair(user_id, repair)
  is_runnable = repair.run is none and repair.withdrawal is none
  is_pending = is_runnable and repair.start is none
  is_approved = repair.approval is not none
  is_clear = not (standing.is_held or standing.is_unawaited)
  is_confirmed = repair.trial is some(trial)
    and not is_own_repair(trial.by, repair)
    and counts.agree(repair.plan.expected, trial.counts)

  match step {
    :revise => is_author and is_pending
    :record_trial => not is_own and is_pending and not is_approved
    :approve =>
      is_lead and not is_own and is_pending and is_confirmed and not is_approved and is_clear
    :take_back_approval => is_lead and is_pending and is_approved
    :start_run =>
      is_author and is_pending and is_approved and is_clear and not standing.has_running_rival
    :call_off_run | :record_run =>
      (is_author or is_lead) and is_runnable and repair.start is not none
    :explain => (is_author or is_lead) and any table: TableName { repair.has_open_mismatch(table) }
    :decide => is_lead and not is_own and any table: TableName {
      repair.waiting_on(table) is some(offer) and offer.by != user_id
    }
    :correct => any table: TableName { repair.awaits(table) is some(:correction) }
    :hand_over => is_lead and is_pending
    :withdraw => (is_author or is_lead) and is_pending
    :comment => true
  }
}

pub spec fn is_own_repair(user_id: Str, repair: Repair) -> Bool {
  user_id == repair.author_id or repair.first_author_id == user_id or repair.editor_ids.has(user_id)
}

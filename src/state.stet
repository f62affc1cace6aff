// What the server saves, and the rules that it follows. Rows are held in memory, and each change is
// synced to a log on disk before the reply is sent.
part access
part closing
part closing_proofs
part history_rules
part holds
part knowing
part obstacles
part rules
part saving
part specs

import calls { Seen }
import unicode
import server/backend { Tx, User }
import server/members { Member }
import server/saved_state
import server/store
import ../share/counts { Counts, TableName }
import ../share/findings { Finding }
import ../share/sql_writes
import ../share/stages { Stage }
import ./events { Entry, Event }
import ./permissions { Standing, Step }
import ./repair { Explanation, Hold, Obstacles, Offer, Plan, Prose, Repair, Run, Stamp }
import ./roles { Role }
import ./script_names

// A form shows the message that follows each `where`.
pub type UserName = Text
  where not it.is_blank() and it.char_count() <= 100, "Enter a name of up to 100 characters."

// Two names are the same if they have the same key, which ignores capitals and extra spaces.
pub fn name_key(name: Str) -> Text { unicode.words(unicode.name_key(name)).join(" ") }

pub data RepairIndexes { stage: store.Index<Text>, corrects: store.Index<Int> }

pub RepairIndexes is store.Indexes<Int, Repair> {
  fn add_keys(edit self, _number: Int, repair: Repair) {
    @stage.add(repair.stage().name)
    if repair.corrects is some(original) { @corrects.add(original) }
  }
}

// The scripts are what would hurt most to leak, so their tables are private to this module. Other
// code reads them through access.stet, and writes them through saving.stet.
pub type State {
  // By user id. Show these to others, and not email addresses.
  pub names: store.Table<Text, UserName> = store.Table(),
  repairs: store.Table<Int, Repair, store.InMemory, RepairIndexes> = store.Table(),  // by number
  history: store.Table<(Int, Int), Entry> = store.Table(),  // by repair, and then in order

  // By user id and repair: the version that they first opened, or last went on with.
  known_versions: store.Table<(Text, Int), Int> = store.Table(),
}

pub State is store.Tables

pub const database = saved_state.Database<State>.new()

// Users sign in with an email address that they've shown is theirs. Their session is in a cookie.
pub const store_options: saved_state.Options = saved_state.Options {
  members: members.Options {
    token_transport: :cookie,
    names: :confirmed_emails,
    // So that an admin who leaves can be removed by another. Any admin can then demote or disable
    // the rest.
    top_role: Role.admin.rank(),
  },
}

pub State is saved_state.Stored {
  keeps_members = true
  keeps_jobs = true
  staff_role = Role.lead.rank()  // The lowest rank for an export that takes `Staff`.

  // This runs after every change, whichever mutation, job or sign-up made it. If a rule is broken,
  // nothing is saved. Each `proved require` has the prover show that no mutation breaks its rule.
  fn rules(before: State, after: State, edit tx: saved_state.Tx) {
    // A new table won't compile until it's listed here. Give it a rule, or write `name: _`.
    State { names, repairs, history, known_versions } = after

    only_own_name = names.all_changes(before.names, (member_id, _, _) => member_id == tx.user_id)
    kept_names = tx.keeps_rule(
      "only an admin gives, changes or removes someone else's name",
      only_own_name or tx.role >= Role.admin.rank(),
    )
    proved require kept_names

    // Only the admin whom the settings add names their own new account, and they're never refused.
    // So this isn't an invariant, and accounts that already share a name can keep it.
    is_unshared = names.all_changes(before.names, (member_id, was, now) => {
      given = name_key(now else return true)
      (was is none and member_id == tx.user_id)
        or (was is some(earlier) and name_key(earlier) == given)
        or names.all().to_list().all(((id, name)) => id == member_id or name_key(name) != given)
    })

    kept_apart = tx.keeps_rule("no account is given a name that another has", is_unshared)
    proved require kept_apart

    is_kept = repairs.all_changes(before.repairs, (_, _, repair) => repair is not none)
    kept_repairs = tx.keeps_rule("no repair is deleted", is_kept)
    proved require kept_repairs

    by_author = repairs.all_changes(before.repairs, (_, was, now) => {
      is_written_by(tx.user_id, was, now else return true)
    })

    kept_authors = tx.keeps_rule("only its author writes or edits a repair", by_author)
    proved require kept_authors

    by_lead_in_time = repairs.all_changes(before.repairs, (_, was, now) => {
      is_handed_over_by_lead(tx.role, was else return true, now else return true)
    })

    kept_handovers =
      tx.keeps_rule("only a lead hands a repair over, before its run starts", by_lead_in_time)
    proved require kept_handovers

    is_intact = repairs.all_changes(before.repairs, (_, was, now) => {
      handover_keeps_the_rest(was else return true, now else return true)
    })

    kept_the_rest = tx.keeps_rule("a handover changes only the author", is_intact)
    proved require kept_the_rest

    is_remembered = repairs.all_changes(before.repairs, (_, was, now) => {
      remembers_writers(tx.user_id, was, now else return true)
    })

    kept_writers = tx.keeps_rule("a repair remembers just who wrote its versions", is_remembered)
    proved require kept_writers

    is_listed = repairs.all_changes(before.repairs, (_, was, now) => {
      lists_its_tables(was, now else return true)
    })

    kept_lists = tx.keeps_rule("a write-up lists the tables found in its script", is_listed)
    proved require kept_lists

    by_colleague = repairs.all_changes(before.repairs, (_, was, now) => {
      is_tried_by_colleague(tx.user_id, was, now else return true)
    })

    kept_trials = tx.keeps_rule("a trial is entered by someone other than the author", by_colleague)
    proved require kept_trials

    by_lead = repairs.all_changes(before.repairs, (_, was, now) => {
      is_approved_by_lead(tx.user_id, tx.role, was, now else return true)
    })

    kept_leads = tx.keeps_rule("only a lead approves, and never their own repair", by_lead)
    proved require kept_leads

    is_canceled = repairs.all_changes(before.repairs, (_, was, now) => {
      edit_cancels(was else return true, now else return true)
    })

    kept_canceling = tx.keeps_rule("an edit cancels the trial and the approval", is_canceled)
    proved require kept_canceling

    waits_for_holds = repairs.all_changes(before.repairs, (_, was, now) => {
      respects_holds(after, was, now else return true)
    })

    kept_holds =
      tx.keeps_rule("no repair is approved or started while its table is held", waits_for_holds)
    proved require kept_holds

    is_linked = repairs.all_changes(before.repairs, (_, was, now) => {
      link_is_fixed(before, was, now else return true)
    })

    kept_links =
      tx.keeps_rule("a correction is linked for good to a repair that awaited one", is_linked)
    proved require kept_links

    is_awaited = repairs.all_changes(before.repairs, (_, was, now) => {
      is_still_awaited(after, was, now else return true)
    })

    kept_awaiting =
      tx.keeps_rule("a correction is approved or started only while it's awaited", is_awaited)
    proved require kept_awaiting

    is_alone = repairs.all_changes(before.repairs, (number, was, now) => {
      starts_alone(after, number, was, now else return true)
    })

    kept_turns = tx.keeps_rule("no start leaves two corrections of one repair running", is_alone)
    proved require kept_turns

    as_approved = repairs.all_changes(before.repairs, (_, was, now) => {
      runs_as_approved(tx.user_id, was, now else return true)
    })

    kept_runs = tx.keeps_rule("a repair is run only as it was approved", as_approved)
    proved require kept_runs

    is_final = repairs.all_changes(before.repairs, (_, was, now) => {
      run_is_final(tx.user_id, tx.role, was, now else return true)
    })

    kept_counts =
      tx.keeps_rule("a run's counts are recorded once, by its author or a lead", is_final)
    proved require kept_counts

    by_author_or_lead = repairs.all_changes(before.repairs, (_, was, now) => {
      is_offered_by_author_or_lead(tx.user_id, tx.role, was, now else return true)
    })

    kept_explanations = tx.keeps_rule("the author or a lead explains a mismatch", by_author_or_lead)
    proved require kept_explanations

    by_second_lead = repairs.all_changes(before.repairs, (_, was, now) => {
      is_decided_by_second_lead(tx.user_id, tx.role, was else return true, now else return true)
    })

    kept_decisions =
      tx.keeps_rule("a lead who wrote neither decides on an explanation", by_second_lead)
    proved require kept_decisions

    by_correction = repairs.all_changes(before.repairs, (number, was, now) => {
      is_corrected_fairly(after, number, was, now else return true)
    })

    kept_corrections =
      tx.keeps_rule("a table is corrected once, by a correction that put it right", by_correction)
    proved require kept_corrections

    is_passed_on = repairs.all_changes(before.repairs, (_, was, now) => {
      closes_its_original(after, was else return true, now else return true)
    })

    kept_closing =
      tx.keeps_rule("putting a table right closes the original's mismatch", is_passed_on)
    proved require kept_closing

    is_closed = repairs.all_changes(before.repairs, (_, was, now) => {
      withdrawal_is_final(tx.user_id, tx.role, was, now else return true)
    })

    kept_withdrawals = tx.keeps_rule(
      "the author or a lead withdraws a repair, before its run and for good",
      is_closed,
    )
    proved require kept_withdrawals

    by_lead_or_edit = repairs.all_changes(before.repairs, (_, was, now) => {
      approval_stands(tx.role, was else return true, now else return true)
    })

    kept_approvals = tx.keeps_rule("only a lead or an edit ends an approval", by_lead_or_edit)
    proved require kept_approvals

    before_counts = repairs.all_changes(before.repairs, (_, was, now) => {
      start_stands(tx.user_id, tx.role, was else return true, now else return true)
    })

    kept_starts =
      tx.keeps_rule("the author or a lead calls off a run, before it's recorded", before_counts)
    proved require kept_starts

    by_edit_or_trial = repairs.all_changes(before.repairs, (_, was, now) => {
      trial_stands(was else return true, now else return true)
    })

    kept_latest_trial =
      tx.keeps_rule("a trial stands until an edit, or a new one before approval", by_edit_or_trial)
    proved require kept_latest_trial

    had_mismatch = repairs.all_changes(before.repairs, (_, was, now) => {
      explains_only_mismatches(was, now else return true)
    })

    kept_mismatches = tx.keeps_rule("only an open mismatch is explained", had_mismatch)
    proved require kept_mismatches

    is_timely = repairs.all_changes(before.repairs, (_, was, now) => {
      is_dated(tx.now, was, now else return true)
    })

    kept_times = tx.keeps_rule("each step carries the time that it was saved", is_timely)
    proved require kept_times

    is_logged = repairs.all_changes(before.repairs, (number, _, _) => {
      history.count_under(number) > before.history.count_under(number)
    })

    kept_log = tx.keeps_rule("every change to a repair is in its history", is_logged)
    proved require kept_log

    only_grows = history.all_changes(before.history, (_, was, now) => {
      was is none and now is some(entry) and entry.by == tx.user_id and entry.at == tx.now
    })

    kept_history = tx.keeps_rule("the history is only added to, in one's own name", only_grows)
    proved require kept_history

    // A job or a visitor has the id "", which would pass for anyone's colleague. This is only
    // guarded, since the prover doesn't know that a signed-in caller's id is never "".
    is_signed = history.all_changes(before.history, (_, _, _) => tx.user_id != "")
    tx.guard_rule("only someone who is signed in takes a step", is_signed)

    is_true = history.all_changes(before.history, ((number, position), _, entry) => {
      before.history.count_under(number) < position <= history.count_under(number)
        and repairs.get(number) is some(now)
        and is_true_of(entry else return true, before.repairs.get(number), now)
    })

    kept_truth = tx.keeps_rule("an entry goes last in the history, and is true", is_true)
    proved require kept_truth

    is_told = repairs.all_changes(before.repairs, (number, was, now) => {
      tells_all(added_events(before, after, number), was, now else return true)
    })

    kept_telling = tx.keeps_rule("each step has an entry of its own", is_told)
    proved require kept_telling

    only_advances = known_versions.all_changes(before.known_versions, ((id, number), was, now) => {
      id == tx.user_id
        and now is some(version)
        and repairs.get(number) is some(repair)
        and (was else 1) <= version <= repair.plan.version
    })

    kept_knowing =
      tx.keeps_rule("only its reader moves a known version on, to one that exists", only_advances)
    proved require kept_knowing

    is_known = repairs.all_changes(before.repairs, (number, was, now) => {
      signs_known_version(before, tx.user_id, number, was, now else return true)
    })

    kept_reading =
      tx.keeps_rule("nobody tries, approves or starts a newer version than they know", is_known)
    proved require kept_reading

    // The rules above imply this, and the proofs in as_shown.stet rest on it.
    proved require tx.skips_proof or after.follows(before)

    // They imply this too.
    proved require tx.skips_proof or after.eases_no_hold_alone(before, tx.user_id, tx.role)
  }

  // These are true of every repair, so a release also tests them on the ones that it starts with.
  fn invariants(before: State, after: State, edit checks: saved_state.Checks) {
    // A proof starts from any rows at all, so it has to pass over one that was already wrong.
    is_backed = after.repairs.all_changes(before.repairs, (_, was, now) => {
      approval_is_backed(now else return true)
        or (was is some(earlier) and not approval_is_backed(earlier))
    })

    kept_backing =
      checks.keeps_rule("an approved repair has a colleague's trial that matches", is_backed)
    proved require kept_backing

    is_witnessed = after.repairs.all_changes(before.repairs, (_, was, now) => {
      has_second_person(now else return true)
        or (was is some(earlier) and not has_second_person(earlier))
    })

    kept_witness = checks.keeps_rule("nothing is run on its author's word alone", is_witnessed)
    proved require kept_witness
  }
}

// What the server saves, and the rules that it follows. Rows are held in memory, and each change is
// synced to a log on disk before the reply is sent.
part access
part closing
part closing_proofs
part holds
part knowing
part obstacles
part saving
part specs
part rules/approvals
part rules/corrections
part rules/explanations
part rules/handovers
part rules/history
part rules/holds
part rules/known_versions
part rules/names
part rules/runs
part rules/terms
part rules/trials
part rules/withdrawals
part rules/write_ups

import calls { Seen }
import unicode
import server/backend { Tx, User }
import server/members { Member }
import server/saved_state
import server/store
import ../share/counts { Counts, TableName }
import ../share/findings { Finding }
import ../share/sql_writes
import ../share/stages { Stage }
import ./events { Entry, Event }
import ./permissions { Standing, Step }
import ./repair { Explanation, Hold, Obstacles, Offer, Plan, Prose, Repair, Run, Stamp }
import ./roles { Role }
import ./script_names

// A form shows the message that follows each `where`.
pub type UserName = Text
  where not it.is_blank() and it.char_count() <= 100, "Enter a name of up to 100 characters."

// Two names are the same if they have the same key, which ignores capitals and extra spaces.
pub fn name_key(name: Str) -> Text { unicode.words(unicode.name_key(name)).join(" ") }

pub data RepairIndexes { stage: store.Index<Text>, corrects: store.Index<Int> }

pub RepairIndexes is store.Indexes<Int, Repair> {
  fn add_keys(edit self, _number: Int, repair: Repair) {
    @stage.add(repair.stage().name)
    if repair.corrects is some(original) { @corrects.add(original) }
  }
}

// The scripts are what would hurt most to leak, so their tables are private to this module. Other
// code reads them through access.stet, and writes them through saving.stet.
pub type State {
  // By user id. Show these to others, and not email addresses.
  pub names: store.Table<Text, UserName> = store.Table(),
  repairs: store.Table<Int, Repair, store.InMemory, RepairIndexes> = store.Table(),  // by number
  history: store.Table<(Int, Int), Entry> = store.Table(),  // by repair, and then in order

  // By user id and repair: the version that they first opened, or last went on with.
  known_versions: store.Table<(Text, Int), Int> = store.Table(),
}

pub State is store.Tables

pub const database = saved_state.Database<State>.new()

// Users sign in with an email address that they've shown is theirs. Their session is in a cookie.
pub const store_options: saved_state.Options = saved_state.Options {
  members: members.Options {
    token_transport: :cookie,
    names: :confirmed_emails,
    // So that an admin who leaves can be removed by another. Any admin can then demote or disable
    // the rest.
    top_role: Role.admin.rank(),
  },
}

pub State is saved_state.Stored {
  keeps_members = true
  keeps_jobs = true
  staff_role = Role.lead.rank()  // The lowest rank for an export that takes `Staff`.

  // This runs after every change, whichever mutation, job or sign-up made it. If a rule is broken,
  // nothing is saved, and the log names the first. Each subject has a file in rules/, where each
  // `proved require` has the prover show that no mutation breaks its rule.
  fn rules(before: State, after: State, edit tx: saved_state.Tx) {
    // A new table won't compile until it's listed here, so that it isn't left without rules.
    State { names: _, repairs: _, history: _, known_versions: _ } = after

    keep_name_rules(before, after, edit tx)
    keep_write_up_rules(before, after, edit tx)
    keep_handover_rules(before, after, edit tx)
    keep_withdrawal_rules(before, after, edit tx)
    keep_trial_rules(before, after, edit tx)
    keep_approval_rules(before, after, edit tx)
    keep_run_rules(before, after, edit tx)
    keep_hold_rules(before, after, edit tx)
    keep_explanation_rules(before, after, edit tx)
    keep_correction_rules(before, after, edit tx)
    keep_history_rules(before, after, edit tx)
    keep_known_version_rules(before, after, edit tx)

    // The rules above imply this, and the proofs in as_shown.stet rest on it.
    proved require tx.skips_proof or after.follows(before)

    // They imply this too.
    proved require tx.skips_proof or after.eases_no_hold_alone(before, tx.user_id, tx.role)
  }

  // These are true of every repair, so a release also tests them on the ones that it starts with. A
  // proof starts from any rows at all, so each has to pass over a repair that was already wrong.
  fn invariants(before: State, after: State, edit checks: saved_state.Checks) {
    is_backed = checks.keeps_rule(
      "an approved repair has a colleague's trial that matches",
      all_saved(before, after, (was, now) => {
        approval_is_backed(now) or (was is some(earlier) and not approval_is_backed(earlier))
      }),
    )
    proved require is_backed

    is_witnessed = checks.keeps_rule(
      "nothing is run on its author's word alone",
      all_saved(before, after, (was, now) => {
        has_second_person(now) or (was is some(earlier) and not has_second_person(earlier))
      }),
    )
    proved require is_witnessed
  }
}

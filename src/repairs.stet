// One repair, as its page shows it.
import server/backend { User }
import ../share/counts { Counts, TableName, rows_in }
import ../share/findings { Finding }
import ../share/stages { Stage }
import ./account
import ./events { Entry }
import ./permissions { Step }
import ./repair { Hold, Obstacles, Repair }
import ./state { Revision, State }

// Who did something, and when.
pub data Signature { name: Text, at: Moment }

// The counts that someone got.
pub data Result { by: Signature, counts: Counts }

// An explanation, or why one was sent back. One from before they needed accepting has no finding.
pub data Remark { by: Signature, text: Text, finding: Finding?, accepted_by: Signature? = none }

// A table whose real count wasn't the expected one.
pub data Mismatch {
  table: TableName,
  expected: Int,
  got: Int,
  is_open: Bool,
  explanation: Remark?,  // the latest that was accepted
  waiting: Remark?,
  sent_back: Remark?,  // until there's a new explanation
  may_decide: Bool,
  corrected_by: Int?,
}

// A correction, or its original.
pub data Link { key number: Int, title: Text, stage: Stage }

pub data Detail {
  number: Int,
  title: Text,
  reason: Text,
  author: Text,
  written_up: Signature,
  version: Int,
  known_version: Int?,  // none until the reader writes one, or their first opening is saved
  script: Text,
  fingerprint: Text,
  expected: Counts,
  stage: Stage,
  trial: Result?,
  differing_trials: Int,  // of this version
  approval: Signature?,
  run: Result?,
  mismatches: List<Mismatch>,
  corrects: Link?,
  corrections: List<Link>,
  holds: List<Hold>,
  unawaited_by: Int?,
  running_correction: Int?,
  revision: Revision,
  allowed: List<Step>,
}

export query one(user: User, db: State, number: Int) -> Detail {
  repair = db.repair(user, number)
  history = db.history_of(user, number)
  Obstacles { holds, unawaited_by, running_correction } = db.obstacles_if_runnable(user, repair)
  Detail {
    number,
    title: repair.title,
    reason: repair.reason,
    author: account.name_of(db, repair.author_id),
    written_up: signature(db, repair.written_up_by(), repair.written_at),
    version: repair.plan.version,
    known_version: db.known_version(user, number, repair),
    script: repair.plan.script,
    fingerprint: repair.plan.fingerprint(),
    expected: repair.plan.expected,
    stage: repair.stage(),
    trial: repair.trial.map(it => Result { by: signature(db, it.by, it.at), counts: it.counts }),
    differing_trials: count_differing_trials(history),
    approval: repair.approval.map(it => signature(db, it.by, it.at)),
    run: repair.run.map(it => Result { by: signature(db, it.by, it.at), counts: it.counts }),
    mismatches: mismatches(db, user, repair, history),
    corrects: repair.corrects.map(original => link(original, db.repair(user, original))),
    corrections: db.corrections_of(user, number).map(((other, it)) => link(other, it)),
    holds,
    unawaited_by,
    running_correction,
    revision: db.revision(user, number),
    allowed: db.allowed_steps(user, repair),
  }
}

fn signature(db: State, user_id: Str, at: Moment) -> Signature {
  Signature { name: account.name_of(db, user_id), at }
}

fn link(number: Int, repair: Repair) -> Link {
  Link { number, title: repair.title, stage: repair.stage() }
}

fn mismatches(db: State, user: User, repair: Repair, history: [Entry]) -> List<Mismatch> {
  claim every table: TableName {
    if repair.waiting_on(table) is some(offer) {
      result.any(
        it => it.table == table
          and it.waiting?.text == offer.text
          and it.waiting?.finding == offer.finding
      )
    }
  }

  run = repair.run else return []
  counts.differing(repair.plan.expected, run.counts).map(table => Mismatch {
    table,
    expected: rows_in(repair.plan.expected, table),
    got: rows_in(run.counts, table),
    is_open: repair.has_open_mismatch(table),
    explanation: run.explanations.get(table).map(it => Remark {
      by: signature(db, it.by, it.at),
      text: it.text,
      finding: it.acceptance?.finding,
      accepted_by: it.acceptance.map(lead => signature(db, lead.by, lead.at)),
    }),
    waiting: repair.waiting_on(table)
      .map(it => Remark { by: signature(db, it.by, it.at), text: it.text, finding: it.finding }),
    sent_back: if repair.has_open_mismatch(table) {
      why_sent_back(db, history, table)
    } else {
      none
    },
    may_decide: state.may_decide_on(user, repair, table),
    corrected_by: run.corrected_by.get(table),
  })
}

fn why_sent_back(db: State, history: [Entry], table: TableName) -> Remark? {
  for entry in reverse history {
    match entry.event {
      :offered(about, _, _) if about == table => return none
      :sent_back(about, text) if about == table => return Remark {
        by: signature(db, entry.by, entry.at),
        text,
        finding: none,
      }
      else => {}
    }
  }

  none
}

fn count_differing_trials(history: [Entry]) -> Int {
  latest_plan = history.find_last_where(entry => entry.event is :planned(_)) else 0
  history[latest_plan..].count(entry => entry.event is :tried(_, false))
}

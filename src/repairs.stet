// One repair, as its page shows it.
import codec
import sha256
import server/backend { User }
import ../share/counts { Counts }
import ../share/stages { Stage }
import ./account
import ./permissions { Step }
import ./state { State }

// Who did something, and when.
pub data Signature { name: Text, at: Moment }

// The counts that someone got.
pub data Result { by: Signature, counts: Counts }

pub data Detail {
  number: Int,
  title: Text,
  reason: Text,
  author: Signature,
  version: Int,
  script: Text,
  fingerprint: Text,
  expected: Counts,
  stage: Stage,
  trial: Result?,
  allowed: List<Step>,
}

export query one(user: User, db: State, number: Int) -> Detail {
  repair = db.repair(user, number)
  Detail {
    number,
    title: repair.title,
    reason: repair.reason,
    author: signature(db, repair.author_id, repair.written_at),
    version: repair.plan.version,
    script: repair.plan.script,
    fingerprint: codec.hex(sha256.sha256(repair.plan.script)),
    expected: repair.plan.expected,
    stage: repair.stage(),
    trial: repair.trial.map(it => Result { by: signature(db, it.by, it.at), counts: it.counts }),
    allowed: state.allowed_steps(user, repair),
  }
}

fn signature(db: State, user_id: Str, at: Moment) -> Signature {
  Signature { name: account.name_of(db, user_id), at }
}

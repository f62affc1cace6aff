// One repair, as its page shows it.
import codec
import sha256
import server/backend { User }
import ../share/counts { Counts }
import ./account
import ./permissions { Step }
import ./state { State }

// Who did something, and when.
pub data Signature { name: Text, at: Moment }

pub data Detail {
  number: Int,
  title: Text,
  reason: Text,
  author: Signature,
  version: Int,
  script: Text,
  fingerprint: Text,
  expected: Counts,
  allowed: List<Step>,
}

export query one(user: User, db: State, number: Int) -> Detail {
  repair = db.repair(user, number)
  Detail {
    number,
    title: repair.title,
    reason: repair.reason,
    author: Signature { name: account.name_of(db, repair.author_id), at: repair.written_at },
    version: repair.plan.version,
    script: repair.plan.script,
    fingerprint: codec.hex(sha256.sha256(repair.plan.script)),
    expected: repair.plan.expected,
    allowed: state.allowed_steps(user, repair),
  }
}

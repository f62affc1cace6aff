// Trying a colleague's repair on another database.
import calls { Seen }
import server/backend { Tx }
import ../share/counts
import ./count_lines { CountLine }
import ./repair { Place, Trial }
import ./state { State }

// The script that was tried. Nothing else that happens to the repair meanwhile spoils a trial.
pub data Version { number: Int, version: Int }

// Counts that differ are saved too, so that the author can see them.
export mutation record(
  edit db: State,
  edit tx: Tx,
  seen: Seen<Version>,
  lines: List<CountLine>,
  place: Place,
) {
  claim if succeeds {
    db.row(seen.value.number)?.trial is some(saved) and count_lines.are_typed(saved.counts, lines)
  }

  claim if (old db).permits(old tx, seen.value.number, :record_trial)
      and (old db).row(seen.value.number)?.plan.version == seen.value.version
      and not (old db).is_behind(old tx, seen.value.number)
      and count_lines.read_results never failed {
    succeeds
  }

  number = seen.value.number
  var repair = db.repair_for(tx, number, :record_trial)
  seen.check_unchanged(
    Version { number, version: repair.plan.version },
    message: "The author has edited this repair. Try the new version, and enter those counts.",
  )

  trial = Trial {
    by: tx.user_id,
    at: tx.now,
    place,
    counts: count_lines.read_results(lines, repair.plan.expected),
  }

  repair.trial = trial
  db.sign_off(tx, number, repair, :tried(trial, counts.agree(repair.plan.expected, trial.counts)))
}

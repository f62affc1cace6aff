// Says why a correction mustn't be run, and links to the repair that's the cause.
import ../../share/corrections
import ../../src/repairs { Detail }

pub view CorrectionNotice(repair: Detail) {
  if repair.unawaited_by is some(original) {
    <div class="alert warning correction-notice">
      <p>
        <a href="/repairs/{original}">"Repair #{original}"</a>
        " awaits no correction in any table that this one lists."
        if repair.stage is :running { " If the script hasn't been run yet, call off the run." }
      </p>
    </div>
  } else if corrections.waits_for(repair.stage, repair.running_correction) is some(other) {
    <div class="alert warning correction-notice">
      <p>
        <a href="/repairs/{other}">"Repair #{other}"</a>
        ", another correction of the same repair, is running."
      </p>
    </div>
  }
}

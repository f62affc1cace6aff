// What there is to do from an approval until the real run is recorded.
import calls
import locale
import widgets/dialog
import ../../share/counts { rows_in, table_name }
import ../../src/count_lines { CountLine }
import ../../src/repairs { Detail }
import ../../src/runs
import ./reason_button { ReasonButton }
import ./result_fields { ResultFields }

pub view StartPanel(repair: Detail) {
  live decision = calls.deciding_on(repair.revision)

  if repair.allowed.has(:start_run) {
    <h2>"Ready to run"</h2>
    <p>
      "Start the run here before you touch the real database. That checks for holds one last time, and locks the script."
    </p>
    <button class="primary" on.click={await Server.runs.start(@decision.seen)}>
      "Start the run"
    </button>
  } else if not repair.holds.is_empty() {
    <h2>"Don't run it yet"</h2>
    <p>"It keeps its approval, and can be started once the hold is lifted."</p>
  } else if repair.running_correction is some(other) {
    <h2>"Don't run it yet"</h2>
    <p>"It keeps its approval, but repair #{other} may put the same rows right."</p>
  } else {
    <h2>"Waiting for the run"</h2>
    <p>"{repair.author} can now run version {repair.version} on the real database."</p>
  }
}

pub view RunningPanel(repair: Detail) {
  live decision = calls.deciding_on(repair.revision)

  // The counts are final, so a slip of the finger gets a second look.
  action record(lines: List<CountLine>) {
    skip if running

    surprises = lines.filter_map(line => surprise(repair, line))
    if not surprises.is_empty() {
      detail = "{surprises.join(" ")} These counts can't be changed afterward, and other repairs will be held at least until a lead accepts an explanation."
      if not await dialog.confirm(
        "Record a mismatch?",
        detail: detail,
        accept: "Record the mismatch",
        decline: "Check again",
      ) {
        return
      }
    }

    await Server.runs.record(@decision.seen, lines)
  }

  <h2>"The run has started"</h2>
  if repair.allowed.has(:record_run) {
    <p>"Enter the rows that version {repair.version} changed in the real database."</p>
    if not repair.holds.is_empty() {
      <p class="alert warning">
        "A hold began after the start. If the script hasn't been run yet, call off the run."
      </p>
    }
    <form on.submit={record(form)}>
      <ResultFields expected={repair.expected}/>
      <button class="primary">"Record the run"</button>
    </form>
    <ReasonButton
      label="Call off the run"
      question="Call off this run?"
      detail="Do this only if the script never ran, or was rolled back. The repair stays approved."
      accept="Call it off"
      on.send={await Server.runs.call_off(@decision.seen, value)}
    />
  } else {
    <p>"{repair.author} is running it on the real database, and will record the counts."</p>
  }
}

fn surprise(repair: Detail, line: CountLine) -> Text? {
  table = try table_name(line.table)
  expected = rows_in(repair.expected, table)
  if line.rows == expected { return none }
  "{table} changed {locale.number(line.rows)}, not {locale.number(expected)}."
}

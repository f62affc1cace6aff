// What there is to do when a real run's counts weren't the expected ones.
import calls
import locale
import ../../share/findings { Finding }
import ../../src/repairs { Detail, Mismatch, Remark }
import ../../src/runs
import ./reason_button { ReasonButton }

pub view MismatchPanel(repair: Detail) {
  // This is kept here, since an explanation's buttons go when it's sent back, and come back for
  // another.
  live decision = calls.deciding_on(repair.revision)

  if repair.stage is :explained {
    <h2>"Explained"</h2>
    <p>"The real run's counts differed, and each difference has been explained."</p>
  } else if repair.stage is :corrected {
    <h2>"Corrected"</h2>
    <p>"The real run's counts differed, and each difference has been corrected or explained."</p>
  } else if repair.stage is :needs_correcting {
    <h2>"This needs correcting"</h2>
    <p>
      "Only a correction can be approved or started on a table that awaits one. If the data has been put right some other way, explain it again."
    </p>
  } else {
    <h2>"This needs an accepted explanation"</h2>
    <p>
      "{repair.author} or a lead explains each table's count. Until a lead who wrote neither that nor the repair accepts it, no other repair to that table can be approved or started."
    </p>
  }
  for mismatch in repair.mismatches key mismatch.table {
    <div class="mismatch stack" class.open={mismatch.is_open}>
      <p class="summary">
        <strong class="table-name">{mismatch.table}</strong>
        " changed {locale.number(mismatch.got)}, not {locale.number(mismatch.expected)}"
      </p>
      if mismatch.explanation is some(explanation) { <ExplanationText explanation={explanation}/> }
      if mismatch.corrected_by is some(correction) {
        <a href="/repairs/{correction}">"Corrected by repair #{correction}"</a>
      }
      if mismatch.waiting is some(waiting) {
        <div class="offer stack">
          <span class="badge warning">"Waiting for a lead"</span>
          <ExplanationText explanation={waiting}/>
          if mismatch.may_decide {
            <div class="row">
              <button
                class="primary"
                aria-label="Accept the explanation for {mismatch.table}"
                on.click={await Server.runs.accept(@decision.seen, mismatch.table)}
              >
                "Accept"
              </button>
              // The dialog quotes the explanation, since it would hide one that replaced it.
              <ReasonButton
                label="Send back"
                aria-label="Send back the explanation for {mismatch.table}"
                question="Send this explanation back?"
                detail="{waiting.by.name} wrote: {waiting.finding?.label else ""}. {waiting.text}"
                accept="Send it back"
                on.send={await Server.runs.send_back(@decision.seen, mismatch.table, value)}
              />
            </div>
          }
        </div>
      }
      if mismatch.sent_back is some(reason) {
        <p class="alert warning prose sent-back">
          "{reason.by.name} sent the last explanation back: {reason.text}"
        </p>
      }
      if mismatch.is_open and repair.allowed.has(:explain) {
        is_first = mismatch.waiting is none and mismatch.explanation is none

        // The form is folded and not replaced, so someone else's explanation loses no typing.
        <details open={is_first}>
          <summary hidden={is_first}>"Explain {mismatch.table} again"</summary>
          <ExplanationForm number={repair.number} mismatch={mismatch}/>
        </details>
      }
    </div>
  }
}

view ExplanationText(explanation: Remark) {
  if explanation.finding is some(finding) { <strong class="finding">{finding.label}</strong> }
  <p class="prose">{explanation.text}</p>
  <small class="muted">"Explained by {explanation.by.name}"</small>
  if explanation.accepted_by is some(lead) {
    <small class="muted">"Accepted by {lead.name}"</small>
  }
}

view ExplanationForm(number: Int, mismatch: Mismatch) {
  <form
    on.submit={
      await Server.runs.explain(number, mismatch.table, form)
      form.reset()
    }
  >
    <div>
      <textarea
        name="text"
        aria-label="Explanation for {mismatch.table}"
        placeholder="What happened?"
        required
      ></textarea>
    </div>
    <fieldset>
      <legend>"Finding"</legend>
      for finding in Finding.all {
        <label>
          <input type="radio" name="finding" value={finding.name} required/>{finding.label}
        </label>
      }
    </fieldset>
    if mismatch.waiting is not none {
      <small class="muted">"This replaces the one that's waiting."</small>
    }
    <button class="primary" aria-label="Explain {mismatch.table}">"Save the explanation"</button>
  </form>
}
